// Renumbers a bitmap's points, by closing up the offsets that a part lacks, or opening them again.

must not panic

part proofs/packing

import ../model/bits { is_set, narrowed, rank }
import ../model/listing { member_at, place_of }
import ../model/words { ones_below }
import ./bitmap { Words, bits_of, word_count, word_is_counted }
import ./offsets { chunk_size }
import ./pages { number_count }

type Nibble = u8 where it < 16

// What these functions give for every mask and nibble. Tables of whole bytes are nearly twice as
// fast, but they're too large for a proof to go through.
const packed_nibbles = table_of(pack_nibble)
const scattered_nibbles = table_of(scatter_nibble)

// Adds to `out` the layer's points that the part has. Each goes to `start` plus its rank in the
// part, and is left out if that isn't an offset.
pub simd fn narrow(edit out: Words, start: Int, layer: Words, part: Words) {
  spec goal = narrowed(bits_of(layer), bits_of(part))
  require -number_count <= start <= number_count
  claim every k in 0..chunk_size {
    bits_of(out)[k] == (bits_of(old out)[k] or is_set(goal, k - start))
  }

  var place = start
  for at in 0..word_count {
    invariant place == start + rank(bits_of(part), 64 * at)
    invariant every k in 0..chunk_size {
      bits_of(out)[k] == (bits_of(old out)[k] or (k < place and is_set(goal, k - start)))
    }

    proof word_is_counted(part, at)
    if layer[at] & part[at] != 0 and -64 < place < chunk_size {
      packed = pack(layer[at], part[at])
      proof packed_is_narrowed(packed, layer, part, at)
      add_word(edit out, place, packed)
    } else {
      proof if layer[at] & part[at] == 0 { packed_is_narrowed(0, layer, part, at) }
    }

    place += part[at].count_ones()
  }
}

// Adds to `out` each of the part's points for which the layer has `start` plus that point's rank.
pub simd fn widen(edit out: Words, start: Int, layer: Words, part: Words) {
  require -number_count <= start <= number_count
  claim every k in 0..chunk_size {
    bits_of(out)[k] == (bits_of(old out)[k] or is_picked(bits_of(layer), start, bits_of(part), k))
  }

  var place = start
  for at in 0..word_count {
    invariant place == start + rank(bits_of(part), 64 * at)
    invariant every k in 0..chunk_size {
      bits_of(out)[k]
        == (bits_of(old out)[k]
          or (k < 64 * at and is_picked(bits_of(layer), start, bits_of(part), k)))
    }

    proof {
      word_is_counted(part, at)
      ranks_in_word(part, at)
    }

    if part[at] != 0 and -64 < place < chunk_size {
      add_bits(edit out, at, scatter(word_from(layer, place), part[at]))
    }

    place += part[at].count_ones()
  }
}

pub spec fn is_picked(layer: [Bool], start: Int, part: [Bool], at: Int) -> Bool {
  is_set(part, at) and is_set(layer, start + rank(part, at))
}

// Adds the word's bits from a place on, apart from any that fall outside the bitmap.
inline fn add_word(edit words: Words, place: Int, word: u64) {
  require -64 < place < chunk_size
  claim every k in 0..chunk_size {
    bits_of(words)[k] == (bits_of(old words)[k] or has_bit(word, k - place))
  }

  (next, shift) = ((place + 64) / 64, (place + 64) % 64)
  (low, high) = split(word, shift)
  if next > 0 { add_bits(edit words, next - 1, low) }
  if next < word_count { add_bits(edit words, next, high) }
}

inline fn add_bits(edit words: Words, at: Int, word: u64) {
  require 0 <= at < word_count
  claim every k in 0..chunk_size {
    bits_of(words)[k] == (bits_of(old words)[k] or has_bit(word, k - 64 * at))
  }

  words[at] |= word
}

// Shifts a word up, into two.
inline fn split(word: u64, shift: Int) -> (u64, u64) {
  require 0 <= shift < 64
  claim every k in 0..64 { has_bit(result.0, k) == has_bit(word, k - shift) }
  claim every k in 0..64 { has_bit(result.1, k) == has_bit(word, 64 + k - shift) }

  (word <<% shift, word >> 1 >> (63 - shift))
}

// Returns the 64 bits from a place on. Any that are outside the bitmap are clear.
inline fn word_from(words: Words, place: Int) -> u64 {
  require -64 < place < chunk_size
  claim every k in 0..64 { has_bit(result, k) == is_set(bits_of(words), place + k) }

  (next, shift) = ((place + 64) / 64, (place + 64) % 64)
  low = if next > 0 { words[next - 1] } else { 0 }
  high = if next < word_count { words[next] } else { 0 }
  join(low, high, shift)
}

// Shifts two words down, into one.
inline fn join(low: u64, high: u64, shift: Int) -> u64 {
  require 0 <= shift < 64
  claim every k in 0..64 {
    has_bit(result, k) == (has_bit(low, k + shift) or has_bit(high, k + shift - 64))
  }

  (low >> shift) | (high <<% 1 <<% (63 - shift))
}

// Moves the bits that the mask picks out to the bottom of the word, in order.
inline fn pack(word: u64, mask: u64) -> u64 {
  claim is_packed(result, word, mask, 64)

  if mask == u64.max_value() { return word }
  var packed: u64 = 0, count = 0
  for at in 0..16 {
    invariant count == ones_below(mask, 4 * at) and is_packed(packed, word, mask, 4 * at)

    (bits, picked) = (nibble_from(word, 4 * at), nibble_from(mask, 4 * at))
    proof {
      tables_are_right(bits, picked)
      ones_in_nibble(mask, picked, 4 * at)
    }

    packed = with_nibble(packed, packed_nibbles[picked][bits], count)
    count += picked.count_ones()
  }

  packed
}

// Moves the word's lowest bits to the places that the mask picks out, in order.
inline fn scatter(word: u64, mask: u64) -> u64 {
  claim is_scattered(result, word, mask, 64)

  proof all_ones_below()
  if mask == u64.max_value() or word == 0 { return word }
  var scattered: u64 = 0, count = 0
  for at in 0..16 {
    invariant count == ones_below(mask, 4 * at) and is_scattered(scattered, word, mask, 4 * at)

    (bits, picked) = (nibble_from(word, count), nibble_from(mask, 4 * at))
    proof {
      tables_are_right(bits, picked)
      ones_in_nibble(mask, picked, 4 * at)
    }

    scattered = with_nibble(scattered, scattered_nibbles[picked][bits], 4 * at)
    count += picked.count_ones()
  }

  scattered
}

inline fn nibble_from(word: u64, place: Int) -> Nibble {
  require 0 <= place <= 60
  claim every k in 0..4 { has_bit(result, k) == has_bit(word, place + k) }

  u8((word >> place) & 0xf)
}

inline fn with_nibble(word: u64, nibble: u8, place: Int) -> u64 {
  require 0 <= place <= 60
  claim every k in 0..64 {
    has_bit(result, k) == (has_bit(word, k) or has_bit(nibble, k - place))
  }

  word | (u64(nibble) <<% place)
}

fn pack_nibble(bits: Nibble, mask: Nibble) -> u8 {
  var packed: u8 = 0, count = 0
  for bit in 0..4 {
    if (mask >> bit) & 1 == 0 { continue }
    packed |= ((bits >> bit) & 1) << count
    count += 1
  }

  packed
}

fn scatter_nibble(bits: Nibble, mask: Nibble) -> u8 {
  var scattered: u8 = 0, count = 0
  for bit in 0..4 {
    if (mask >> bit) & 1 == 0 { continue }
    scattered |= ((bits >> count) & 1) << bit
    count += 1
  }

  scattered
}

fn table_of(answer: fn(Nibble, Nibble) -> u8) -> [[u8; 16]; 16] {
  var answers = [[u8(0); 16]; 16]
  for mask in 0..16 {
    for bits in 0..16 { answers[mask][bits] = answer(u8(bits), u8(mask)) }
  }

  answers
}
