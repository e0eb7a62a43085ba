// A bitmap with running counts of its points, so that a rank only has to read one block of it.

import ./bitmap { Words, run_starts, word_count }
import ./offsets { Run, Tally }
import ./operation { Operation }

const block_words = 16
const block_size = 64 * block_words
const block_count = word_count / block_words

// The words are in a box, since editing a Frozen moves all that it holds directly.
pub type Indexed {
  pub readonly words: Box<Words>,
  pub readonly tally: Tally,
  below: [u16; block_count],  // How many points are in the blocks before each.
}

Indexed is Equal

pub fn Indexed.of(take words: Box<Words>) -> Indexed {
  var below = [u16(0); block_count]
  tally = count_all(words, edit below)
  Indexed { words, tally, below }
}

// Masks all of the block's words, since a loop up to the offset would be mispredicted.
pub inline fn Indexed.count_below(self, offset: u16) -> Size {
  block = Int(offset) / block_size
  (word_at, start) = (Int(offset) / 64, block * block_words)
  var count = Int(@below[block]) + (@words[word_at] & (bitmap.bit_of(offset) - 1)).count_ones()
  var row = [u64(0); block_words]
  for k in 0..block_words { row[k] = @words[start + k] }
  for k in 0..block_words {
    row[k] = if k < word_at - start { row[k] } else { 0 }
  }

  for k in 0..block_words { count += row[k].count_ones() }
  count
}

// Adds, removes or flips a run's offsets in place.
pub simd fn Indexed.edit_run(edit self, operation: Operation, run: Run) {
  points_before = @tally.points
  bitmap.edit_run(edit @words, edit @tally, operation, run)
  (first, last) = (Int(run.first) / block_size, Int(run.last) / block_size)
  for block in first..last {
    var count = Int(@below[block])
    for k in 0..block_words { count += @words[block * block_words + k].count_ones() }
    @below[block + 1] = u16(count)
  }

  change = i32(@tally.points - points_before)
  for block in 0..block_count {
    @below[block] = u16(i32(@below[block]) + if block > last { change } else { 0 })
  }
}

simd fn count_all(words: Words, edit below: [u16; block_count]) -> Tally {
  var points = 0
  for block in 0..block_count {
    below[block] = u16(points)
    var row = [u64(0); block_words], count = 0
    for k in 0..block_words { row[k] = words[block * block_words + k] }
    for k in 0..block_words { count += row[k].count_ones() }
    points += count
  }

  Tally { points, runs: count_runs(words) }
}

// Most processors have no vector instruction that counts bits. So rows of run starts are added bit
// by bit, into binary digits, and only what carries out of those is counted.
inline fn count_runs(words: Words) -> Int {
  var ones = [u64(0); 8], twos = [u64(0); 8], fours = [u64(0); 8], eights = [u64(0); 8]
  var runs = run_starts(words[0], 0).count_ones()
  for start in 1..word_count - 63 by 64 {
    for k in 0..8 {
      at = start + k
      (one_a, two_a) = add_bits(ones[k], starts_at(words, at), starts_at(words, at + 8))
      (one_b, two_b) = add_bits(one_a, starts_at(words, at + 16), starts_at(words, at + 24))
      (one_c, two_c) = add_bits(one_b, starts_at(words, at + 32), starts_at(words, at + 40))
      (one_d, two_d) = add_bits(one_c, starts_at(words, at + 48), starts_at(words, at + 56))
      (two_e, four_a) = add_bits(twos[k], two_a, two_b)
      (two_f, four_b) = add_bits(two_e, two_c, two_d)
      (four_c, eight) = add_bits(fours[k], four_a, four_b)
      (ones[k], twos[k], fours[k]) = (one_d, two_f, four_c)
      eights[k] = eight
    }

    for k in 0..8 { runs += 8 * eights[k].count_ones() }
  }

  for at in word_count - 63..word_count { runs += starts_at(words, at).count_ones() }
  for k in 0..8 {
    runs += ones[k].count_ones() + 2 * twos[k].count_ones() + 4 * fours[k].count_ones()
  }

  runs
}

inline fn starts_at(words: Words, at: Int) -> u64 { run_starts(words[at], words[at - 1]) }

// Returns the sum and the carry at each bit.
inline fn add_bits(a: u64, b: u64, c: u64) -> (u64, u64) { (a ^ b ^ c, (a & b) | (c & (a ^ b))) }
