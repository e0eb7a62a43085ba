// A bitmap with running counts of its points, so that a rank only has to read one block of it.

import ./bitmap { Words, run_starts, word_count }
import ./offsets { Run, Tally }
import ./operation { Operation }

const block_words = 16
const block_size = 64 * block_words
const block_count = word_count / block_words

// The words are in a box, since editing a Frozen moves all that it holds directly.
pub type Indexed {
  pub readonly words: Box<Words>,
  pub readonly tally: Tally,
  below: [u16; block_count],  // How many points are in the blocks before each.
}

Indexed is Equal

pub fn Indexed.of(take words: Box<Words>) -> Indexed {
  var below = [u16(0); block_count]
  tally = count_all(words, edit below)
  Indexed { words, tally, below }
}

// Masks all of the block's words, since a loop up to the offset would be mispredicted.
pub inline fn Indexed.count_below(self, offset: u16) -> Size {
  block = Int(offset) / block_size
  (word_at, start) = (Int(offset) / 64, block * block_words)
  var count = Int(@below[block]) + (@words[word_at] & (bitmap.bit_of(offset) - 1)).count_ones()
  var row = [u64(0); block_words]
  for k in 0..block_words { row[k] = @words[start + k] }
  for k in 0..block_words {
    row[k] = if k < word_at - start { row[k] } else { 0 }
  }

  for k in 0..block_words { count += row[k].count_ones() }
  count
}

// Adds, removes or flips a run's offsets in place.
pub simd fn Indexed.edit_run(edit self, operation: Operation, run: Run) {
  points_before = @tally.points
  bitmap.edit_run(edit @words, edit @tally, operation, run)
  (first, last) = (Int(run.first) / block_size, Int(run.last) / block_size)
  for block in first..last {
    var count = Int(@below[block])
    for k in 0..block_words { count += @words[block * block_words + k].count_ones() }
    @below[block + 1] = u16(count)
  }

  change = i32(@tally.points - points_before)
  for block in 0..block_count {
    @below[block] = u16(i32(@below[block]) + if block > last { change } else { 0 })
  }
}

// Adding up a vector's lanes is slow. So four blocks are counted in the four quarters of each lane,
// and one sum serves them all.
simd fn count_all(words: Words, edit below: [u16; block_count]) -> Tally {
  var points = 0
  for group in 0..block_count / 4 {
    var lanes = [u64(0); 8], sum: u64 = 0
    for row in 0..4 * block_words / 8 {
      at = group * 4 * block_words + row * 8
      for k in 0..8 {
        lanes[k] += u64(words[at + k].count_ones()) << (row * 8 / block_words * 16)
      }
    }

    for k in 0..8 { sum += lanes[k] }
    for quarter in 0..4 {
      below[group * 4 + quarter] = u16(points)
      points += Int((sum >> (16 * quarter)) & 0xffff)
    }
  }

  var runs = run_starts(words[0], 0).count_ones()
  for at in 1..word_count { runs += run_starts(words[at], words[at - 1]).count_ones() }
  Tally { points, runs }
}
