part of pointset

// Whether a walk in its first two stages has given all that it unpacked, and goes on from `start`.
spec fn Points.is_waiting_at(self, start: Int) -> Bool {
  @at == @end and @stage is :first_point(from) | :batches(from, _) and from == start
}

// The first number of a slot in the first of some pages, or `point_limit` if there are none.
spec fn place_in(rest: [Entry], slot: Int) -> Int {
  pages.key_or_end(rest, 0) * page_size + slot * chunk_size
}

// How many of the bitmap's points come before that.
spec fn unpacked(rest: [Entry], slot: Int, bits: [Bool]) -> Int { rank(bits, place_in(rest, slot)) }

// Whether these are the bitmap's last pages.
spec fn is_rest_of(rest: [Entry], slot: Int, bits: [Bool]) -> Bool {
  bits.size == point_limit
    and pages.are_in_order(rest)
    and 0 <= slot <= (if rest.size == 0 { 0 } else { slot_count })
    and every at in place_in(rest, 0)..point_limit { bits[at] == pages.bits_of(rest)[at] }
}

proof fn next_slot(rest: [Entry], slot: Int, bits: [Bool]) {
  spec part = rest[0].page.slot_bits(slot)
  spec passed = unpacked(rest, slot, bits)

  require is_rest_of(rest, 0, bits), rest.size > 0, 0 <= slot < slot_count

  claim unpacked(rest, slot + 1, bits) == passed + total(part) <= total(bits)
  claim has_bit(rest[0].page.occupied, slot) == (total(part) > 0)
  claim every i in 0..total(part) {
    members(bits)[passed + i] == place_in(rest, slot) + members(part)[i]
  }

  pages.entry_is_part(rest, 0)
  slot_is_part(rest[0].page.occupied, rest[0].page.chunks, slot)

  members_of_part(bits, part, place_in(rest, slot))
}

proof fn next_page(rest: [Entry], bits: [Bool]) {
  require is_rest_of(rest, 0, bits), rest.size > 0
  claim is_rest_of(rest[1..], 0, bits)
  claim unpacked(rest[1..], 0, bits) == unpacked(rest, slot_count, bits)
}

// `at` is where the page of `start` is, or would be.
proof fn starts_from(entries: [Entry], at: Int, start: u32) {
  spec bits = pages.bits_of(entries)
  spec rest = entries[at..]

  require pages.are_in_order(entries), 0 <= at <= entries.size
  require every i in 0..entries.size { (entries[i].key < key_of(start)) == (i < at) }

  claim is_rest_of(rest, 0, bits) and unpacked(rest, 0, bits) <= total(bits)
  claim rank(bits, start) <= total(bits)
  claim every i in 0..total(bits) { (members(bits)[i] < start) == (i < rank(bits, start)) }
  claim if pages.key_or_end(rest, 0) == key_of(start) {
    unpacked(rest, slot_of(start), bits)
        <= rank(bits, start)
        <= unpacked(rest, slot_of(start) + 1, bits)
      and (has_bit(rest[0].page.occupied, slot_of(start))
        or unpacked(rest, slot_of(start), bits) == rank(bits, start))
  } else {
    unpacked(rest, 0, bits) == rank(bits, start)
  }

  place_of(bits, start)
  place_of(bits, place_in(rest, 0))
  if pages.key_or_end(rest, 0) == key_of(start) { next_slot(rest, slot_of(start), bits) }
}

// `next` is one past a full batch's last point, or else the end of the set.
proof fn batch_comes_next(list: [Int], count: Int, set: [Bool], start: Int, next: Int) {
  require 0 <= start <= set.size, list.size > batch_row, is_batch(list, count, set, start, set.size)
  require next == if count < list.size - batch_row { set.size } else { list[count - 1] + 1 }
  claim 0 <= next <= set.size and rank(set, next) == rank(set, start) + count
  claim members(set)[rank(set, start)..] == list[..count] + members(set)[rank(set, next)..]
}
