// The saved format that's described at the top of saving/layout.stet, as the claims speak of it.
// It's written from that description, and shares no code with `save` or `load`.

import crc
import ../chunks/array
import ../chunks/bitmap
import ../chunks/form { Kind }
import ../chunks/offsets { Run }
import ../chunks/runs
import ./bits { is_rising, starts, total }

pub spec fn is_well_formed(bytes: [u8]) -> Bool {
  is_framed(bytes) and every i in 0..count_in(bytes) { has_good_items(bytes, i) }
}

// The plain bitmap that a file stands for.
pub spec fn bits_saved_in(bytes: [u8]) -> [Bool] {
  opaque

  claim result.size == 1 << 32
  claim every at in 0..1 << 32 {
    result[at] == any i in 0..count_in(bytes) { has_point(bytes, i, at) }
  }

  range_list(0, 1 << 32).map(at => any i in 0..count_in(bytes) { has_point(bytes, i, at) })
}

// Everything but the chunks' items is as it should be.
pub spec fn is_framed(bytes: [u8]) -> Bool {
  has_header(bytes)
    and (every i in 0..count_in(bytes) { has_frame(bytes, i) })
    and start_of(bytes, count_in(bytes)) + 4 == bytes.size
    and has_right_checksum(bytes)
}

pub spec fn has_header(bytes: [u8]) -> Bool {
  bytes.size >= 9 and bytes[..4] == "PSET".bytes and bytes[4] == 1
}

// The last four bytes are the checksum of all the others.
pub spec fn has_right_checksum(bytes: [u8]) -> Bool {
  bytes.size >= 4 and bytes.load_le32(bytes.size - 4) == crc.crc32_of(0, bytes[..bytes.size - 4])
}

// How many chunks the file says that it has.
pub spec fn count_in(bytes: [u8]) -> Int {
  if bytes.size < 9 { 0 } else { Int(bytes.load_le32(5)) }
}

// Where the chunk with this index starts, which is also where the one before it ends.
pub spec fn start_of(bytes: [u8], i: Int) -> Int {
  opaque

  decreases i
  claim result >= 9

  if i <= 0 { return 9 }
  start = start_of(bytes, i - 1)
  start + 5 + items_size(kind_at(bytes, start), u16_at(bytes, start + 3))
}

pub spec fn has_frame(bytes: [u8], i: Int) -> Bool {
  start_of(bytes, i + 1) <= bytes.size
    and byte_at(bytes, start_of(bytes, i) + 2) <= 2
    and (i == 0 or key_of(bytes, i - 1) < key_of(bytes, i))
}

pub spec fn key_of(bytes: [u8], i: Int) -> Int { u16_at(bytes, start_of(bytes, i)) }

pub spec fn kind_of(bytes: [u8], i: Int) -> Kind { kind_at(bytes, start_of(bytes, i)) }

pub spec fn items_of(bytes: [u8], i: Int) -> [u8] {
  (start, end) = (start_of(bytes, i) + 5, start_of(bytes, i + 1))
  if start <= end <= bytes.size { bytes[start..end] } else { [] }
}

pub spec fn has_good_items(bytes: [u8], i: Int) -> Bool {
  are_good_items(kind_of(bytes, i), items_of(bytes, i))
}

pub spec fn has_point(bytes: [u8], i: Int, at: Int) -> Bool {
  0 <= at
    and at / 65_536 == key_of(bytes, i)
    and item_bits(kind_of(bytes, i), items_of(bytes, i))[at % 65_536]
}

// The items are in order, there are some points, and no other form would be smaller.
pub spec fn are_good_items(kind: Kind, items: [u8]) -> Bool {
  opaque

  bits = item_bits(kind, items)
  are_in_order(kind, items) and total(bits) > 0 and kind == saved_kind(bits)
}

pub spec fn are_in_order(kind: Kind, items: [u8]) -> Bool {
  match kind {
    :array => is_rising(offsets_in(items))
    :bitmap => items.size == 8192
    :runs => runs.are_spaced(runs_in(items))
      and every i in 0..items.size / 4 { items.load_le16(4 * i) <= items.load_le16(4 * i + 2) }
  }
}

pub spec fn item_bits(kind: Kind, items: [u8]) -> [Bool] {
  opaque

  claim result.size == 65_536

  match kind {
    :array => array.bits_of(offsets_in(items))
    :bitmap => bitmap.bits_of(words_in(items))
    :runs => runs.bits_of(runs_in(items))
  }
}

// The form with the fewest bytes. A tie goes to an array, and then to a bitmap.
pub spec fn saved_kind(bits: [Bool]) -> Kind {
  (as_array, as_bitmap, as_runs) = (2 * total(bits), 8192, 4 * total(starts(bits)))
  if as_array <= min(as_bitmap, as_runs) { return :array }
  if as_bitmap <= as_runs { :bitmap } else { :runs }
}

pub spec fn offsets_in(items: [u8]) -> [u16] {
  opaque

  claim result.size == items.size / 2
  claim every i in 0..items.size / 2 { result[i] == items.load_le16(2 * i) }

  range_list(0, items.size / 2).map(i => u16(u16_at(items, 2 * i)))
}

pub spec fn words_in(items: [u8]) -> [u64] {
  opaque

  claim result.size == 1024
  claim if items.size == 8192 {
    every i in 0..1024 { result[i] == items.load_le64(8 * i) }
  }

  range_list(0, 1024).map(i => if 0 <= i < items.size / 8 { items.load_le64(8 * i) } else { 0 })
}

pub spec fn runs_in(items: [u8]) -> [Run] {
  opaque

  claim result.size == items.size / 4
  claim every i in 0..items.size / 4 {
    result[i].first == items.load_le16(4 * i)
      and result[i].last == max(items.load_le16(4 * i), items.load_le16(4 * i + 2))
  }

  range_list(0, items.size / 4).map(i => run_at(items, 4 * i))
}

// A run that's backward is never well formed, so any run can stand for it.
spec fn run_at(items: [u8], at: Int) -> Run {
  (first, last) = (u16(u16_at(items, at)), u16(u16_at(items, at + 2)))
  Run { first, last: max(first, last) }
}

pub spec fn items_size(kind: Kind, count: Int) -> Int {
  match kind {
    :array => 2 * count
    :bitmap => 8 * count
    :runs => 4 * count
  }
}

pub spec fn kind_at(bytes: [u8], start: Int) -> Kind {
  match byte_at(bytes, start + 2) {
    0 => :array
    1 => :bitmap
    else => :runs
  }
}

pub spec fn u16_at(bytes: [u8], at: Int) -> Int {
  byte_at(bytes, at) + 256 * byte_at(bytes, at + 1)
}

pub spec fn byte_at(bytes: [u8], at: Int) -> Int {
  if 0 <= at < bytes.size { Int(bytes[at]) } else { 0 }
}
