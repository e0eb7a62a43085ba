// Lemmas on the bits of a word.

import ./bits { rank }
import ./counting { rank_step }

// Counts the set bits below `end`, one at a time.
pub spec fn ones_below(word: u64, end: Int) -> Int {
  opaque

  decreases end
  claim 0 <= result <= max(end, 0)

  if end <= 0 { 0 } else { ones_below(word, end - 1) + Int(has_bit(word, end - 1)) }
}

pub proof fn counts_ones(word: u64) { claim word.count_ones() == ones_below(word, 64) }

// The word's first bits are the bitmap's from `start` on.
pub proof fn ones_in_bits(word: u64, bits: [Bool], start: Int, end: Int) {
  require 0 <= start, 0 <= end <= 64, start + end <= bits.size
  require every k in 0..end { has_bit(word, k) == bits[start + k] }
  decreases end
  claim rank(bits, start + end) == rank(bits, start) + ones_below(word, end)

  if end > 0 { ones_in_bits(word, bits, start, end - 1) }
}

pub proof fn no_ones_between(word: u64, start: Int, end: Int) {
  require 0 <= start <= end <= 64, every k in start..end { not has_bit(word, k) }
  claim ones_below(word, end) == ones_below(word, start)
}

// The word has `size` of the bitmap's bits, and no others.
pub proof fn word_in_bits(word: u64, bits: [Bool], start: Int, size: Int) {
  require 0 <= start, 0 <= size <= 64, start + size <= bits.size
  require every k in 0..64 { has_bit(word, k) == (k < size and bits[start + k]) }
  claim rank(bits, start + size) == rank(bits, start) + word.count_ones()

  counts_ones(word)
  no_ones_between(word, size, 64)
  ones_in_bits(word, bits, start, size)
}

// A test that holds for the first items of a row gives a mask with that many bits.
pub proof fn counts_low_bits(mask: u64, count: Int) {
  require 0 <= count <= 64, every k in 0..64 { has_bit(mask, k) == (k < count) }
  claim mask.count_ones() == count
}

pub proof fn low_bits_are_counted(mask: u64) {
  claim if every k in 1..64 { has_bit(mask, k - 1) or not has_bit(mask, k) } {
    every k in 0..64 { has_bit(mask, k) == (k < mask.count_ones()) }
  } by bits
}

pub proof fn same_bits(a: u64, b: u64) {
  require every k in 0..64 { has_bit(a, k) == has_bit(b, k) }
  claim a == b
}

// A carry-save adder loses no bits.
pub proof fn carries_add_up(a: u64, b: u64, c: u64, sum: u64, carry: u64) {
  require sum == a ^ b ^ c, carry == (a & b) | (c & (a ^ b))
  claim a.count_ones() + b.count_ones() + c.count_ones()
    == sum.count_ones() + 2 * carry.count_ones()

  carries_add_up_below(a, b, c, sum, carry, 64)
  counts_ones(a)
  counts_ones(b)
  counts_ones(c)
  counts_ones(sum)
  counts_ones(carry)
}

proof fn carries_add_up_below(a: u64, b: u64, c: u64, sum: u64, carry: u64, end: Int) {
  require 0 <= end <= 64
  require every k in 0..end {
    Int(has_bit(a, k)) + Int(has_bit(b, k)) + Int(has_bit(c, k))
      == Int(has_bit(sum, k)) + 2 * Int(has_bit(carry, k))
  }

  claim ones_below(a, end) + ones_below(b, end) + ones_below(c, end)
    == ones_below(sum, end) + 2 * ones_below(carry, end)
}
