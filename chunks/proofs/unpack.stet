part of unpack

// The list begins with the `count` members that the bitmap has from `start` up to `end`.
spec fn lists_between(list: [u16], bits: [Bool], start: Int, end: Int, count: Int) -> Bool {
  count == rank(bits, end) - rank(bits, start)
    and count <= list.size
    and rank(bits, end) <= total(bits)
    and every i in 0..count { list[i] == members(bits)[rank(bits, start) + i] }
}

// The word without its first few set bits.
pub spec fn without_first(word: u64, count: Int) -> u64 {
  opaque

  decreases count

  if count <= 0 { word } else { masks.clear_first_set_bit(without_first(word, count - 1)) }
}

// Clearing a word's bits one by one visits its members in order. `from` is the place after the last
// that was cleared.
proof fn clears_in_order(word: u64, bits: [Bool], base: Int, from: Int) {
  require 0 <= base, 0 <= from <= 64, base + 64 <= bits.size
  require every k in 0..64 { has_bit(word, k) == bits[base + k] }
  decreases from

  spec count = rank(bits, base + from) - rank(bits, base)
  claim every k in 0..64 {
    has_bit(without_first(word, count), k) == (k >= from and has_bit(word, k))
  }

  if from > 0 {
    clears_in_order(word, bits, base, from - 1)
    rank_grows(bits, base, base + from - 1)
  }
}

proof fn lowest_bit(word: u64, place: Int) {
  require has_bit(word, place), every k in 0..place { not has_bit(word, k) }
  claim masks.first_set_bit(word) == place
  claim every k in 0..64 {
    has_bit(masks.clear_first_set_bit(word), k) == (k > place and has_bit(word, k))
  }
}

proof fn stays_empty(word: u64, count: Int, more: Int) {
  require 0 <= count <= more, without_first(word, count) == 0
  decreases more
  claim without_first(word, more) == 0

  if count < more { stays_empty(word, count, more - 1) }
}

// What's left of a word once some of its members have been written.
pub proof fn next_in_word(word: u64, bits: [Bool], base: Int, count: Int) {
  require 0 <= base, 0 <= count, base + 64 <= bits.size
  require every k in 0..64 { has_bit(word, k) == bits[base + k] }

  spec left = without_first(word, count)
  claim rank(bits, base + 64) == rank(bits, base) + word.count_ones()
  claim rank(bits, base + 64) <= total(bits)
  claim (left == 0) == (count >= word.count_ones())
  claim if count < word.count_ones() {
    members(bits)[rank(bits, base) + count] == base + masks.first_set_bit(left)
      and base + masks.first_set_bit(left) < bits.size
  }

  claim without_first(word, count + 1) == masks.clear_first_set_bit(left)

  word_in_bits(word, bits, base, 64)
  place_of(bits, base)
  place_of(bits, base + 64)
  if count < word.count_ones() {
    member_at(bits, rank(bits, base) + count)
    place = members(bits)[rank(bits, base) + count] - base
    clears_in_order(word, bits, base, place)
    lowest_bit(left, place)
  } else {
    clears_in_order(word, bits, base, 64)
    same_bits(without_first(word, word.count_ones()), 0)
    stays_empty(word, word.count_ones(), count)
  }
}

// `left` is the word without the bits below a place.
proof fn leaves_the_rest(word: u64, left: u64, bits: [Bool], base: Int, place: Int) {
  require 0 <= base, 0 <= place < 64, base + 64 <= bits.size
  require every k in 0..64 { has_bit(word, k) == bits[base + k] }
  require every k in 0..64 { has_bit(left, k) == (k >= place and has_bit(word, k)) }

  spec gone = rank(bits, base + place) - rank(bits, base)
  claim 0 <= gone and left == without_first(word, gone)
  claim left.count_ones() == word.count_ones() - gone
  claim rank(bits, base + 64) == rank(bits, base) + word.count_ones() <= total(bits)

  rank_grows(bits, base, base + place)
  clears_in_order(word, bits, base, place)
  same_bits(left, without_first(word, gone))
  next_in_word(word, bits, base, 0)
  counts_ones(left)
  ones_from(left, bits, base, place, 64)
}

proof fn ones_from(left: u64, bits: [Bool], base: Int, place: Int, end: Int) {
  require 0 <= base, 0 <= place, 0 <= end <= 64, base + 64 <= bits.size
  require every k in 0..64 { has_bit(left, k) == (k >= place and bits[base + k]) }
  decreases end
  claim ones_below(left, end) == rank(bits, base + max(end, place)) - rank(bits, base + place)

  if end > 0 { ones_from(left, bits, base, place, end - 1) }
}

// The byte has eight of the bitmap's bits, from `base` on.
spec fn is_byte_of(byte: u8, bits: [Bool], base: Int) -> Bool {
  0 <= base and base + 8 <= bits.size and every k in 0..8 { has_bit(byte, k) == bits[base + k] }
}

proof fn table_is_right(byte: u8, k: Int) {
  require 0 <= k < byte.count_ones()
  claim k < 8 and is_place_of(places_in_byte[byte][k], byte, k)

  prove has_right_places
}

proof fn member_in_byte(byte: u8, bits: [Bool], base: Int, k: Int) {
  require is_byte_of(byte, bits, base), 0 <= k < byte.count_ones()
  claim k < 8 and rank(bits, base) + k < total(bits) and places_in_byte[byte][k] < 8
  claim members(bits)[rank(bits, base) + k] == base + places_in_byte[byte][k]

  table_is_right(byte, k)
  place = Int(places_in_byte[byte][k])
  word_in_bits(u64(byte) & ((u64(1) << place) - 1), bits, base, place)
  member_by_rank(bits, base + place)
}

// Marks the words that have any bits.
spec fn in_use(words: [u64]) -> [Bool] {
  opaque

  claim result.size == words.size
  claim every at in 0..words.size { result[at] == (words[at] != 0) }

  words.map(word => word != 0)
}

spec fn word_after(words: [u64], count: Int) -> Int {
  if 0 < count <= total(in_use(words)) { members(in_use(words))[count - 1] + 1 } else { 0 }
}

// There are no bits between one word that's in use and the next.
proof fn skips_no_bits(words: [u64], count: Int) {
  require 0 <= count <= total(in_use(words))

  spec next = if count < total(in_use(words)) { members(in_use(words))[count] } else { words.size }
  claim 0 <= next <= words.size and (count == total(in_use(words)) or next < words.size)
  claim rank(bits_of(words), 64 * next) == rank(bits_of(words), 64 * word_after(words, count))

  members_rise(in_use(words))
  prove every at in word_after(words, count)..next { words[at] == 0 }

  none_between(bits_of(words), 64 * word_after(words, count), 64 * next)
}
