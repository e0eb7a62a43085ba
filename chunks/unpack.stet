// Lists the offsets of a bitmap's set bits.
//
// A loop over each word's bits would be mispredicted at almost every word. So each routine here
// writes a fixed number of offsets at a time, and the next ones overwrite any that were too many.

import masks
import ./bitmap { Words, word_count }
import ./offsets { Count }

// How many items past the last offset may be written over.
pub const overrun = 64

// The most bits for which each of the first two routines is the fastest.
const few_bits = 1600
const some_bits = 6000

// The places of each byte's set bits, lowest first, followed by zeros.
const places_in_byte = places_in_every_byte()

// `count` is the number of set bits.
pub fn write_offsets(words: Words, count: Count, edit out: [u16]) {
  require out.size >= count + overrun

  if count <= few_bits {
    skipping_empty_words(words, edit out)
  } else if count <= some_bits {
    word_by_word(words, edit out)
  } else {
    byte_by_byte(words, edit out)
  }
}

simd fn skipping_empty_words(words: Words, edit out: [u16]) {
  var used = [u16(0); word_count + 8], used_count: Size = 0, end: Size = 0
  for group in 0..word_count / 8 {
    var mask: u32 = 0
    for k in 0..8 {
      mask |= if words[8 * group + k] != 0 { u32(1) << k } else { 0 }
    }

    used_count += write_byte(u8(mask), u16(8 * group), edit used[used_count..used_count + 8])
  }

  for at in used[..used_count] { end = write_word<3>(words[at], at, end, edit out) }
}

simd fn word_by_word(words: Words, edit out: [u16]) {
  var end: Size = 0
  for at in 0..word_count { end = write_word<7>(words[at], at, end, edit out) }
}

simd fn byte_by_byte(words: Words, edit out: [u16]) {
  var end: Size = 0
  for at in 0..word_count {
    edit window = out[end..end + 64]
    var used = 0
    for byte in 0..8 {
      bits = u8((words[at] >> (8 * byte)) & 0xff)
      used += write_byte(bits, u16(64 * at + 8 * byte), edit window[used..used + 8])
    }

    end += used
  }
}

// Writes the offsets of the word at a position, from `start` on, and returns where they end.
inline fn write_word<at_once>(word: u64, at: Int, start: Size, edit out: [u16]) -> Size {
  require 0 <= at < word_count

  var left = word, next = start
  loop {
    edit group = out[next..next + at_once]
    for i in 0..at_once {
      // Once the last word has no bits left, this gives 65,536, which is written over or cut off.
      group[i] = u16.wrap(at * 64 + masks.first_set_bit(left))
      left = masks.clear_first_set_bit(left)
    }

    if left == 0 { return start + word.count_ones() }
    next += at_once
  }
}

// `base` is a multiple of 8. Returns how many of the eight items are real.
inline fn write_byte(bits: u8, base: u16, edit out: [u16]) -> Int {
  require out.size == 8

  var row = [u16(0); 8]
  for k in 0..8 { row[k] = places_in_byte[bits][k] | base }
  for k in 0..8 { out[k] = row[k] }
  bits.count_ones()
}

fn places_in_every_byte() -> [[u16; 8]; 256] {
  var places = [[u16(0); 8]; 256]
  for byte in 0..256 {
    var count = 0
    for bit in 0..8 {
      if (byte >> bit) & 1 == 0 { continue }
      places[byte][count] = u16(bit)
      count += 1
    }
  }

  places
}
