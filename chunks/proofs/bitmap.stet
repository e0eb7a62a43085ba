part of bitmap

pub proof fn word_has_bits(words: [u64], at: Int) {
  require 0 <= at < words.size
  claim every k in 0..64 { has_bit(words[at], k) == bits_of(words)[64 * at + k] }
}

pub proof fn word_is_counted(words: [u64], at: Int) {
  require 0 <= at < words.size
  claim rank(bits_of(words), 64 * at + 64) == rank(bits_of(words), 64 * at) + words[at].count_ones()

  word_in_bits(words[at], bits_of(words), 64 * at, 64)
}

pub spec fn word_before(words: [u64], at: Int) -> u64 {
  if 0 < at <= words.size { words[at - 1] } else { 0 }
}

proof fn shift_has_bits(words: [u64], at: Int) {
  require 0 <= at < words.size
  claim every k in 0..64 {
    has_bit(shifted_up(words[at], word_before(words, at)), k)
      == is_set(bits_of(words), 64 * at + k - 1)
  }
}

pub proof fn starts_are_counted(words: [u64], at: Int) {
  require 0 <= at < words.size
  claim rank(starts(bits_of(words)), 64 * at + 64)
    == rank(starts(bits_of(words)), 64 * at)
      + run_starts(words[at], word_before(words, at)).count_ones()

  word_in_bits(run_starts(words[at], word_before(words, at)), starts(bits_of(words)), 64 * at, 64)
}

// So there's only one array of words for each bitmap.
pub proof fn same_bits_same_words(a: [u64], b: [u64]) {
  require bits_of(a) == bits_of(b)
  claim a == b

  prove every at in 0..a.size { a[at] == b[at] } by { same_bits(a[at], b[at]) }
}

// The operation has been applied below `end`, and the rest is as it was.
spec fn is_applied_below(
  words: [u64],
  was: [u64],
  operation: Operation,
  right: [Bool],
  end: Int,
) -> Bool {
  words.size == was.size and every at in 0..64 * words.size {
    bits_of(words)[at]
      == if at < end {
        operation.keeps(bits_of(was)[at], is_set(right, at))
      } else {
        bits_of(was)[at]
      }
  }
}

// The words have all of the bitmap's changes but the one at the very end.
proof fn lists_changes(words: Words, changed: Words) {
  require every i in 0..word_count {
    changed[i] == words[i] ^ shifted_up(words[i], word_before(words, i))
  }

  spec all = changes(bits_of(words))
  spec count = total(bits_of(changed))
  claim total(all) == 2 * total(starts(bits_of(words)))
  claim total(all) == count + Int(words[word_count - 1] >> 63)
  claim every i in 0..count { members(bits_of(changed))[i] == members(all)[i] }
  claim every i in count..total(all) { members(all)[i] == chunk_size }

  prove every at in 0..chunk_size { bits_of(changed)[at] == all[at] } by {
    shift_has_bits(words, at / 64)
  }

  two_changes_a_run(bits_of(words))
  same_members_between(bits_of(changed), all, 0, chunk_size)
  prove all[chunk_size] == has_bit(words[word_count - 1], 63)
  rank_step(all, chunk_size)
}
