// Lemmas that show that a set has only one well-formed file.

import ../chunks/array
import ../chunks/bitmap
import ../chunks/form { Kind }
import ../chunks/runs
import ./format {
  are_good_items, bits_saved_in, byte_at, count_in, has_frame, has_good_items, has_point,
  is_well_formed, item_bits, items_of, key_of, kind_of, offsets_in, runs_in, start_of, u16_at,
  words_in,
}
import ./listing { member_at }

pub proof fn same_bits_same_file(a: [u8], b: [u8]) {
  require is_well_formed(a), is_well_formed(b), bits_saved_in(a) == bits_saved_in(b)
  claim a == b

  count = min(count_in(a), count_in(b))
  same_first_chunks(a, b, count)
  no_earlier_chunk(a, b, count)
  no_earlier_chunk(b, a, count)
}

spec fn are_alike(a: [u8], b: [u8]) -> Bool {
  is_well_formed(a) and is_well_formed(b) and bits_saved_in(a) == bits_saved_in(b)
}

spec fn bits_of(bytes: [u8], i: Int) -> [Bool] { item_bits(kind_of(bytes, i), items_of(bytes, i)) }

proof fn all_keys_rise(bytes: [u8]) {
  require is_well_formed(bytes)
  claim every j in 0..count_in(bytes) {
    every i in 0..j { key_of(bytes, i) < key_of(bytes, j) }
  }
}

proof fn chunk_is_part(bytes: [u8], i: Int) {
  spec base = key_of(bytes, i) * 65_536

  require is_well_formed(bytes), 0 <= i < count_in(bytes)

  claim every at in 0..65_536 { bits_of(bytes, i)[at] == bits_saved_in(bytes)[base + at] } by {
    all_keys_rise(bytes)
  }
}

// If the chunks before it have the same keys, one file can't have a chunk that the other skips.
proof fn no_earlier_chunk(a: [u8], b: [u8], i: Int) {
  require are_alike(a, b), 0 <= i <= min(count_in(a), count_in(b))
  require i == 0 or key_of(a, i - 1) == key_of(b, i - 1)
  claim if i < count_in(a) { i < count_in(b) and key_of(b, i) <= key_of(a, i) }

  if i < count_in(a) {
    member_at(bits_of(a, i), 0)
    chunk_is_part(a, i)
    all_keys_rise(b)
  }
}

proof fn same_first_chunks(a: [u8], b: [u8], count: Int) {
  require are_alike(a, b), 0 <= count <= min(count_in(a), count_in(b))
  decreases count
  claim start_of(a, count) == start_of(b, count)
  claim count == 0 or key_of(a, count - 1) == key_of(b, count - 1)
  claim every at in 9..start_of(a, count) { byte_at(a, at) == byte_at(b, at) }

  if count > 0 {
    i = count - 1
    same_first_chunks(a, b, i)
    no_earlier_chunk(a, b, i)
    no_earlier_chunk(b, a, i)
    chunk_is_part(a, i)
    chunk_is_part(b, i)
    same_items(kind_of(a, i), items_of(a, i), kind_of(b, i), items_of(b, i))
    same_frame(a, b, i)
  }
}

proof fn same_frame(a: [u8], b: [u8], i: Int) {
  spec start = start_of(a, i)

  require 0 <= i, has_frame(a, i), has_frame(b, i), start_of(b, i) == start
  require key_of(a, i) == key_of(b, i),
    kind_of(a, i) == kind_of(b, i),
    items_of(a, i) == items_of(b, i)

  claim start_of(a, i + 1) == start_of(b, i + 1)
  claim every at in start..start_of(a, i + 1) { byte_at(a, at) == byte_at(b, at) }
}

proof fn same_items(kind: Kind, a: [u8], other_kind: Kind, b: [u8]) {
  require are_good_items(kind, a),
    are_good_items(other_kind, b),
    item_bits(kind, a) == item_bits(other_kind, b)
  claim kind == other_kind
  claim if are_whole(kind, a) and are_whole(kind, b) { a == b }

  unfold item_bits(kind, a)
  unfold item_bits(other_kind, b)
  if are_whole(kind, a) and are_whole(kind, b) {
    match kind {
      :array => {
        array.lists_its_bits(offsets_in(a))
        array.lists_its_bits(offsets_in(b))
      }
      :bitmap => {
        bitmap.same_bits_same_words(words_in(a), words_in(b))
        prove every at in 0..8192 { a[at] == b[at] } by { loads_same(a, at / 8 * 8, b, at / 8 * 8) }
      }
      :runs => {
        runs.lists_its_changes(runs_in(a))
        runs.lists_its_changes(runs_in(b))
        prove every i in 0..a.size / 2 { a.load_le16(2 * i) == b.load_le16(2 * i) } by {
          prove runs_in(a)[i / 2] == runs_in(b)[i / 2]
        }

        same_pairs(a, b)
      }
    }
  }
}

spec fn are_whole(kind: Kind, items: [u8]) -> Bool {
  items.size % (if kind is :runs { 4 } else { 2 }) == 0
}

proof fn same_pairs(a: [u8], b: [u8]) {
  require a.size == b.size, a.size % 2 == 0
  require every i in 0..a.size / 2 { a.load_le16(2 * i) == b.load_le16(2 * i) }
  claim a == b
}
