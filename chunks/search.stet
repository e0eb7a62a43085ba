// Searches a chunk's offsets or runs.

import masks
import ./offsets { Edge, chunk_size }

const row_size = 32

// Counts the items that come before a place in the chunk, which are the first ones in the list.
//
// Each probe of a binary search waits for the last, and a list is seldom in the cache. So this
// first looks at the rows that the place would be in if the items were evenly spread.
pub inline fn count_before<rows, T: Plain>(
  items: [T],
  place: Edge,
  is_before: fn(T) -> Bool,
) -> Size {
  window_size = rows * row_size
  if items.size < window_size { return items.partition_point(item => is_before(item)) }
  start = (place * items.size / chunk_size - window_size / 2).clamp(0, items.size - window_size)
  window = items[start..start + window_size]
  var count = 0
  for row in 0..rows {
    count += masks.bitmask_x32(k => is_before(window[row * row_size + k])).count_ones()
  }

  if count == 0 {
    return items[..start].partition_point(item => is_before(item))
  }

  if count < window_size { return start + count }
  start + count + items[start + count..].partition_point(item => is_before(item))
}
