// Lists the offsets of a bitmap's set bits.
//
// A loop over each word's bits would be mispredicted at almost every word. So each routine here
// writes a fixed number of offsets at a time, and the next ones overwrite any that were too many.

part proofs/unpack

import masks
import ../model/bits { members, rank, total }
import ../model/counting { none_between, rank_grows, rank_step }
import ../model/listing { lists_below, member_at, member_by_rank, members_rise, place_of }
import ../model/words { counts_ones, ones_below, same_bits, word_in_bits }
import ./batch { batch_row, has_room, is_batch }
import ./bitmap { Words, bits_of, word_count, word_has_bits, without_lowest }
import ./offsets { Count, Goal, chunk_size }

// How many items past the last offset may be written over.
pub const overrun = 64

// The most bits for which each of the first two routines is the fastest.
const few_bits = 1600
const some_bits = 6000

// The places of each byte's set bits, lowest first, followed by zeros.
const places_in_byte = places_in_every_byte()

// The build checks the whole table, which is how proofs know what it holds.
const has_right_places: Bool = are_right_places(places_in_byte)

// `count` is the number of set bits.
pub fn write_offsets(words: Words, count: Count, edit out: [u16]) {
  require out.size >= count + overrun
  proved require count == total(bits_of(words))
  claim lists_below(out, bits_of(words), chunk_size)

  if count <= few_bits {
    skipping_empty_words(words, edit out)
  } else if count <= some_bits {
    word_by_word(words, edit out)
  } else {
    byte_by_byte(words, edit out)
  }
}

simd fn skipping_empty_words(words: Words, edit out: [u16]) {
  proved require out.size >= total(bits_of(words)) + overrun
  claim lists_below(out, bits_of(words), chunk_size)

  var used = [u16(0); word_count + 8], used_count: Size = 0, end: Size = 0
  for group in 0..word_count / 8 {
    invariant used_count == rank(in_use(words), 8 * group)
    invariant lists_below(used, in_use(words), 8 * group)

    var mask: u32 = 0
    for k in 0..8 {
      invariant mask < 256
      invariant every j in 0..8 { has_bit(mask, j) == (j < k and words[8 * group + j] != 0) }

      mask |= if words[8 * group + k] != 0 { u32(1) << k } else { 0 }
    }

    spec listed = used
    count = write_byte(
      u8(mask),
      u16(8 * group),
      edit used[used_count..used_count + 8],
      proof_only(in_use(words)),
    )
    prove every i in 0..used_count { used[i] == listed[i] }
    used_count += count
  }

  for i, at in used[..used_count] {
    invariant end == rank(bits_of(words), 64 * word_after(words, i))
    invariant lists_below(out, bits_of(words), 64 * word_after(words, i))

    proof {
      skips_no_bits(words, i)
      word_has_bits(words, at)
    }

    end = write_word<3>(words[at], at, end, edit out, proof_only(bits_of(words)))
  }

  proof skips_no_bits(words, used_count)
}

simd fn word_by_word(words: Words, edit out: [u16]) {
  proved require out.size >= total(bits_of(words)) + overrun
  claim lists_below(out, bits_of(words), chunk_size)

  var end: Size = 0
  for at in 0..word_count {
    end = write_word<7>(words[at], at, end, edit out, proof_only(bits_of(words)))
  }
}

simd fn byte_by_byte(words: Words, edit out: [u16]) {
  proved require out.size >= total(bits_of(words)) + overrun
  claim lists_below(out, bits_of(words), chunk_size)

  var end: Size = 0
  for at in 0..word_count {
    invariant end == rank(bits_of(words), 64 * at) and lists_below(out, bits_of(words), 64 * at)

    end += write_bytes(words[at], at, edit out[end..end + 64], proof_only(bits_of(words)))
  }
}

// Writes the offsets of the word at a position, and returns how many there are.
inline fn write_bytes(word: u64, at: Int, edit window: [u16], goal: Goal) -> Int {
  require 0 <= at < word_count, window.size == 64
  proved require goal.size == chunk_size
    and every k in 0..64 { has_bit(word, k) == goal[64 * at + k] }
  claim lists_between(window, goal, 64 * at, 64 * at + 64, result)

  var used = 0
  for byte in 0..8 {
    invariant 0 <= used <= 8 * byte
      and lists_between(window, goal, 64 * at, 64 * at + 8 * byte, used)

    bits = byte_of(word, byte)
    used += write_byte(bits, u16(64 * at + 8 * byte), edit window[used..used + 8], goal)
  }

  used
}

inline fn byte_of(word: u64, byte: Int) -> u8 {
  require 0 <= byte < 8
  claim every k in 0..8 { has_bit(result, k) == has_bit(word, 8 * byte + k) }

  u8((word >> (8 * byte)) & 0xff)
}

// Writes the offsets of the word at a position, from `start` on, and returns where they end.
inline fn write_word<at_once>(
  word: u64,
  at: Int,
  start: Size,
  edit out: [u16],
  goal: Goal,
) -> Size {
  require 0 <= at < word_count
  proved require goal.size == chunk_size
    and every k in 0..64 { has_bit(word, k) == goal[64 * at + k] }
  proved require start == rank(goal, 64 * at) and lists_below(out, goal, 64 * at)
  proved require out.size >= total(goal) + overrun
  claim result == rank(goal, 64 * at + 64) and lists_below(out, goal, 64 * at + 64)

  var left = word, next = start
  loop {
    invariant every i in 0..next { out[i] == members(goal)[i] }
    decreases out.size - next

    write_group<at_once>(
      edit left,
      at,
      edit out[next..next + at_once],
      goal,
      proof_only((word, next - start)),
    )
    proof next_in_word(word, goal, 64 * at, next - start + at_once)
    if left == 0 { return start + word.count_ones() }
    next += at_once
  }
}

// Moves a few of a word's bits to a list. For proofs, `progress` has the whole word, and how many
// of its bits have gone.
inline fn write_group<at_once>(
  edit left: u64,
  at: Int,
  edit group: [u16],
  goal: Goal,
  progress: ProofOnly<(u64, Int)>,
) {
  require 0 <= at < word_count, group.size == at_once
  spec word = progress.0
  spec gone = progress.1
  spec first = rank(goal, 64 * at) + gone
  proved require goal.size == chunk_size
    and every k in 0..64 { has_bit(word, k) == goal[64 * at + k] }
  proved require 0 <= gone and left == without_first(word, gone)
  claim left == without_first(word, gone + at_once)
  claim every i in 0..min(at_once, word.count_ones() - gone) {
    first + i < total(goal) and group[i] == members(goal)[first + i]
  }

  for i in 0..at_once {
    invariant left == without_first(word, gone + i)

    proof next_in_word(word, goal, 64 * at, gone + i)

    // Once the last word has no bits left, this gives 65,536, which is written over or cut off.
    group[i] = u16.wrap(at * 64 + masks.first_set_bit(left))
    left = masks.clear_first_set_bit(left)
  }
}

// Returns how many of the eight items are real.
inline fn write_byte(bits: u8, base: u16, edit out: [u16], goal: Goal) -> Int {
  require out.size == 8
  proved require base % 8 == 0 and is_byte_of(bits, goal, base)
  claim 0 <= result <= 8 and lists_between(out, goal, base, base + 8, result)

  var row = [u16(0); 8]
  for k in 0..8 { row[k] = places_in_byte[bits][k] | base }
  for k in 0..8 { out[k] = row[k] }
  proof {
    word_in_bits(bits, goal, base, 8)
    place_of(goal, base + 8)
  }

  prove every k in 0..bits.count_ones() { out[k] == members(goal)[rank(goal, base) + k] } by {
    member_in_byte(bits, goal, base, k)
  }

  bits.count_ones()
}

// Writes a word's first points, leaving out its lowest `skipped` numbers. `base` is its first
// number.
pub inline fn write_batch(word: u64, base: u32, skipped: Size, edit out: [u32], set: Goal) -> Size {
  proved require skipped < 64 and base + 64 <= set.size and has_room(out, set)
  proved require every k in 0..64 { has_bit(word, k) == set[base + k] }
  claim is_batch(out, result, set, base + skipped, base + 64)

  spec gone = rank(set, base + skipped) - rank(set, base)
  var left = without_lowest(word, skipped), done: Size = 0
  proof leaves_the_rest(word, left, set, base, skipped)
  count = min(left.count_ones(), out.size - batch_row)
  loop {
    invariant every i in 0..done { out[i] == members(set)[rank(set, base + skipped) + i] }
    decreases count - done

    write_points(edit left, base, edit out[done..done + 4], set, proof_only((word, gone + done)))

    done += 4
    if done >= count { return count }
  }
}

// Does for a batch what `write_group` does for a chunk's offsets.
inline fn write_points(
  edit left: u64,
  base: u32,
  edit group: [u32],
  set: Goal,
  progress: ProofOnly<(u64, Int)>,
) {
  require group.size == 4
  spec word = progress.0
  spec gone = progress.1
  spec first = rank(set, base) + gone
  proved require base + 64 <= set.size == 1 << 32
    and every k in 0..64 { has_bit(word, k) == set[base + k] }
  proved require 0 <= gone and left == without_first(word, gone)
  claim left == without_first(word, gone + 4)
  claim every i in 0..min(4, word.count_ones() - gone) {
    first + i < total(set) and group[i] == members(set)[first + i]
  }

  for i in 0..4 {
    invariant left == without_first(word, gone + i)

    proof next_in_word(word, set, base, gone + i)
    group[i] = base +% u32(masks.first_set_bit(left))  // Only those past the last bit can wrap.
    left = masks.clear_first_set_bit(left)
  }
}

fn are_right_places(places: [[u16; 8]; 256]) -> Bool {
  every byte in 0..256 {
    every k in 0..8 {
      k >= u8(byte).count_ones() or is_place_of(places[byte][k], u8(byte), k)
    }
  }
}

// Whether a place has the byte's set bit with this number.
fn is_place_of(place: u16, byte: u8, k: Int) -> Bool {
  place < 8 and (byte >> place) & 1 == 1 and (u64(byte) & ((u64(1) << place) - 1)).count_ones() == k
}

fn places_in_every_byte() -> [[u16; 8]; 256] {
  var places = [[u16(0); 8]; 256]
  for byte in 0..256 {
    var count = 0
    for bit in 0..8 {
      if (byte >> bit) & 1 == 0 { continue }
      places[byte][count] = u16(bit)
      count += 1
    }
  }

  places
}
