part of indexed

// Counts the runs that start in the words before a position.
spec fn runs_before(words: Words, at: Int) -> Int { rank(starts(bits_of(words)), 64 * at) }

// Moving this along by one word adds the runs of a column, and by eight, those of 64 words.
spec fn across(words: Words, at: Int) -> Int {
  runs_before(words, at)
    + runs_before(words, at + 8)
    + runs_before(words, at + 16)
    + runs_before(words, at + 24)
    + runs_before(words, at + 32)
    + runs_before(words, at + 40)
    + runs_before(words, at + 48)
    + runs_before(words, at + 56)
}

spec fn worth(ones: u64, twos: u64, fours: u64) -> Int {
  ones.count_ones() + 2 * twos.count_ones() + 4 * fours.count_ones()
}

// Counts the bits of a row's first words.
spec fn ones_in(row: [u64], count: Int) -> Int {
  decreases count
  claim 0 <= result <= 64 * max(count, 0)

  if 0 < count <= row.size { ones_in(row, count - 1) + row[count - 1].count_ones() } else { 0 }
}

spec fn digits(ones: [u64], twos: [u64], fours: [u64], count: Int) -> Int {
  ones_in(ones, count) + 2 * ones_in(twos, count) + 4 * ones_in(fours, count)
}

proof fn one_changed(before: [u64], after: [u64], at: Int, count: Int) {
  require 0 <= at < before.size, before.size == after.size, 0 <= count <= before.size
  require every i in 0..before.size { i == at or before[i] == after[i] }
  claim ones_in(after, count) - ones_in(before, count)
    == if at < count { after[at].count_ones() - before[at].count_ones() } else { 0 }
}

// A bitmap's counts follow from its words.
pub proof fn same_bits_same_index(a: Indexed, b: Indexed) {
  require bits_of(a.words) == bits_of(b.words)
  claim a == b

  bitmap.same_bits_same_words(a.words, b.words)
}

// The words are the set's from `base` on.
proof fn word_is_part(set: [Bool], base: Int, words: [u64], at: Int) {
  require has_part(set, bits_of(words), base), 0 <= at < words.size
  claim every k in 0..64 { has_bit(words[at], k) == set[base + 64 * at + k] }
}

proof fn skips_empty_words(set: [Bool], base: Int, words: [u64], start: Int, end: Int) {
  require has_part(set, bits_of(words), base), 0 <= start <= end <= words.size
  require every at in start..end { words[at] == 0 }
  claim rank(set, base + 64 * start) == rank(set, base + 64 * end)

  none_between(bits_of(words), 64 * start, 64 * end)
}

spec fn has_empty_group(words: [u64], group: Int) -> Bool {
  rank(bits_of(words), 64 * group_words * group)
    == rank(bits_of(words), 64 * group_words * (group + 1))
}

// `place` is any offset in the group.
proof fn group_is_part(set: [Bool], base: Int, words: [u64], group: Int, place: Int) {
  spec start = 64 * group_words * group
  spec end = 64 * group_words * (group + 1)
  spec part = bits_of(words[group_words * group..group_words * (group + 1)])

  require has_part(set, bits_of(words), base), 0 <= group, end <= 64 * words.size
  require start <= place <= end

  claim has_part(set, part, base + start)
  claim if has_empty_group(words, group) { rank(set, base + place) == rank(set, base + end) }

  rank_grows(bits_of(words), start, place)
  rank_grows(bits_of(words), place, end)
  rank_in_part(set, bits_of(words), base, place)
  rank_in_part(set, bits_of(words), base, end)
}
