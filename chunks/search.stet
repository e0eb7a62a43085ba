// Searches a chunk's offsets or runs.

import masks
import ../model/words { low_bits_are_counted }
import ./offsets { Edge, chunk_size }

const row_size = 32

// Counts the items that come before a place in the chunk, which are the first ones in the list.
//
// Each probe of a binary search waits for the last, and a list is seldom in the cache. So this
// first looks at the rows that the place would be in if the items were evenly spread.
pub inline fn count_before<rows, T: Plain>(
  items: [T],
  place: Edge,
  is_before: fn(T) -> Bool,
) -> Size {
  claim result <= items.size
  claim if items.is_partitioned(is_before) {
    every i in 0..items.size { is_before(items[i]) == (i < result) }
  }

  window_size = rows * row_size
  if items.size < window_size { return items.partition_point(item => is_before(item)) }
  guess = place * min(items.size, chunk_size) / chunk_size  // Any guess gives the same answer.
  start = (guess - window_size / 2).clamp(0, items.size - window_size)
  window = items[start..start + window_size]
  var count = 0
  for row in 0..rows {
    invariant 0 <= count <= row * row_size
    invariant if items.is_partitioned(is_before) {
      every i in start..start + row * row_size { is_before(items[i]) == (i < start + count) }
    }

    mask = masks.bitmask_x32(k => is_before(window[row * row_size + k]))
    prove every i in start + row * row_size..start + (row + 1) * row_size {
      is_before(items[i]) == has_bit(mask, i - start - row * row_size)
    }

    proof low_bits_are_counted(mask)
    count += mask.count_ones()
  }

  if count == 0 {
    return items[..start].partition_point(item => is_before(item))
  }

  if count < window_size { return start + count }
  start + count + items[start + count..].partition_point(item => is_before(item))
}
