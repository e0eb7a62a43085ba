// Renumbers a bitmap's points, by closing up the offsets that a part lacks, or opening them again.

must not panic

import ./bitmap { Words, word_count }
import ./offsets { chunk_size }
import ./unpack { byte_of }

// What these functions give for every mask and byte.
const packed_bytes = table_of(pack_byte)
const scattered_bytes = table_of(scatter_byte)

// Adds to `out` the layer's points that the part has. Each goes to `start` plus its rank in the
// part, and is left out if that isn't an offset.
pub simd fn narrow(edit out: Words, start: Int, layer: Words, part: Words) {
  var place = start
  for at in 0..word_count {
    if layer[at] & part[at] != 0 and -64 < place < chunk_size {
      add_word(edit out, place, pack(layer[at], part[at]))
    }

    place += part[at].count_ones()
  }
}

// Adds to `out` each of the part's points for which the layer has `start` plus that point's rank.
pub simd fn widen(edit out: Words, start: Int, layer: Words, part: Words) {
  var place = start
  for at in 0..word_count {
    if part[at] != 0 and -64 < place < chunk_size {
      out[at] |= scatter(word_from(layer, place), part[at])
    }

    place += part[at].count_ones()
  }
}

// Adds the word's bits from a place on, apart from any that fall outside the bitmap.
inline fn add_word(edit words: Words, place: Int, word: u64) {
  require -64 < place < chunk_size

  (next, shift) = ((place + 64) / 64, (place + 64) % 64)
  if next > 0 { words[next - 1] |= word <<% shift }
  if next < word_count { words[next] |= word >> 1 >> (63 - shift) }
}

// Returns the 64 bits from a place on. Any that are outside the bitmap are clear.
inline fn word_from(words: Words, place: Int) -> u64 {
  require -64 < place < chunk_size

  (next, shift) = ((place + 64) / 64, (place + 64) % 64)
  low = if next > 0 { words[next - 1] >> shift } else { 0 }
  high = if next < word_count { words[next] <<% 1 <<% (63 - shift) } else { 0 }
  low | high
}

// Moves the bits that the mask picks out to the bottom of the word, in order.
inline fn pack(word: u64, mask: u64) -> u64 {
  if mask == u64.max_value() { return word }
  var packed: u64 = 0, count = 0
  for byte in 0..8 {
    packed |= u64(packed_bytes[byte_of(mask, byte)][byte_of(word, byte)]) <<% count
    count += byte_of(mask, byte).count_ones()
  }

  packed
}

// Moves the word's lowest bits to the places that the mask picks out, in order.
inline fn scatter(word: u64, mask: u64) -> u64 {
  if mask == u64.max_value() or word == 0 { return word }
  var scattered: u64 = 0, count = 0
  for byte in 0..8 {
    scattered |= u64(scattered_bytes[byte_of(mask, byte)][byte_of(word >> count, 0)]) << (8 * byte)
    count += byte_of(mask, byte).count_ones()
  }

  scattered
}

fn pack_byte(byte: u8, mask: u8) -> u8 {
  var packed: u8 = 0, count = 0
  for bit in 0..8 {
    if (mask >> bit) & 1 == 0 { continue }
    packed |= ((byte >> bit) & 1) << count
    count += 1
  }

  packed
}

fn scatter_byte(byte: u8, mask: u8) -> u8 {
  var scattered: u8 = 0, count = 0
  for bit in 0..8 {
    if (mask >> bit) & 1 == 0 { continue }
    scattered |= ((byte >> count) & 1) << bit
    count += 1
  }

  scattered
}

fn table_of(answer: fn(u8, u8) -> u8) -> [[u8; 256]; 256] {
  var answers = [[u8(0); 256]; 256]
  for mask in 0..256 {
    for byte in 0..256 { answers[mask][byte] = answer(u8(byte), u8(mask)) }
  }

  answers
}
