part of page

proof fn positions_rise(occupied: u32, slot: Int, later: Int) {
  require 0 <= slot < later <= slot_count
  decreases later
  claim ones_below(occupied, slot) + Int(has_bit(occupied, slot)) <= ones_below(occupied, later)

  if slot + 1 < later { positions_rise(occupied, slot, later - 1) }
}

proof fn counts_slots_below(occupied: u32, slot: Slot) {
  claim (occupied & ((u32(1) << slot) - 1)).count_ones() == ones_below(occupied, slot)

  lower = occupied & ((u32(1) << slot) - 1)
  counts_ones(lower)
  no_ones_between(lower, slot, 64)
  positions_move(occupied, lower, slot_count, slot)
}

// Setting or clearing one slot's bit moves the chunks after it.
proof fn positions_move(before: u32, after: u32, slot: Int, end: Int) {
  require 0 <= slot, 0 <= end <= slot_count
  require every k in 0..end { k == slot or has_bit(before, k) == has_bit(after, k) }
  decreases end
  claim ones_below(after, end) - ones_below(before, end)
    == if slot < end { Int(has_bit(after, slot)) - Int(has_bit(before, slot)) } else { 0 }

  if end > 0 { positions_move(before, after, slot, end - 1) }
}

pub proof fn slot_is_part(occupied: u32, chunks: [Chunk], slot: Slot) {
  claim has_part(
    bits_of(occupied, chunks),
    bits_in(chunk_in(occupied, chunks, slot)),
    slot * chunk_size,
  )
}

// One slot's chunk has been added, changed or removed, and `now` has it if there is one.
proof fn slot_changed(page: Page, occupied: u32, chunks: [Chunk], slot: Slot, now: [Chunk]) {
  spec at = ones_below(page.occupied, slot)
  spec after = at + Int(has_bit(page.occupied, slot))
  spec bits = bits_of(occupied, chunks)
  spec change = total(bits_in(now.first())) - total(page.slot_bits(slot))

  require every k in 0..slot_count {
    k == slot or has_bit(occupied, k) == has_bit(page.occupied, k)
  }

  require now.size == Int(has_bit(occupied, slot))
  require after <= page.chunks.size, chunks == page.chunks[..at] + now + page.chunks[after..]

  claim chunks.size == ones_below(occupied, slot_count)
  claim every k in 0..slot_count {
    chunk_in(occupied, chunks, k)
      == if k == slot { now.first() } else { chunk_in(page.occupied, page.chunks, k) }
  }

  claim total(bits) == page.size + change
  claim every k in 0..slot_count {
    rank(bits, k * chunk_size) == page.below[k] + if k > slot { change } else { 0 }
  }

  positions_move(page.occupied, occupied, slot, slot_count)
  prove every k in 0..slot_count {
    chunk_in(occupied, chunks, k)
      == if k == slot { now.first() } else { chunk_in(page.occupied, page.chunks, k) }
  } by {
    positions_move(page.occupied, occupied, slot, k)
    positions_rise(page.occupied, k, slot_count)
  }

  part_replaced(page.bits(), bits, page.slot_bits(slot), bits_in(now.first()), slot * chunk_size)
}

// A slot has a chunk exactly when it has points.
pub proof fn slot_has_points(page: Page, slot: Slot) {
  claim has_bit(page.occupied, slot) == (total(page.slot_bits(slot)) > 0)
  claim has_bit(page.occupied, slot) == (page.chunk_in(slot) is not none)

  positions_rise(page.occupied, slot, slot_count)
}

// The page is the set's at `base`, and `slots` has its occupied slots from `done` on. There are no
// points before the first of those, leaving out whatever is below `start`.
proof fn next_chunk(page: Page, slots: u64, done: Int, set: [Bool], base: Int, start: Int) {
  spec slot = if slots == 0 { slot_count } else { masks.first_set_bit(slots) }
  spec at = ones_below(page.occupied, done)

  require has_part(set, page.bits(), base), 0 <= done <= slot_count, 0 <= start < page_size
  require every k in 0..64 {
    has_bit(slots, k) == (k >= done and has_bit(page.occupied, k))
  }

  claim done <= slot <= slot_count and (slots != 0) == (at < page.chunks.size)
  claim rank(set, base + max(done * chunk_size, start))
    == rank(set, base + max(slot * chunk_size, start))
  claim if slots != 0 {
    slot < slot_count
      and ones_below(page.occupied, slot + 1) == at + 1
      and has_part(set, page.chunks[at].bits(), base + slot * chunk_size)
  }

  no_ones_between(page.occupied, done, slot)
  none_between(page.bits(), max(done * chunk_size, start), max(slot * chunk_size, start))
  rank_in_part(set, page.bits(), base, max(done * chunk_size, start))
  rank_in_part(set, page.bits(), base, max(slot * chunk_size, start))
  if slots != 0 {
    positions_rise(page.occupied, slot, slot_count)
    slot_is_part(page.occupied, page.chunks, slot)
  }
}

proof fn same_first_chunks(a: Page, b: Page, end: Int) {
  require a.bits() == b.bits(), 0 <= end <= slot_count
  decreases end
  claim every k in 0..end { has_bit(a.occupied, k) == has_bit(b.occupied, k) }
  claim ones_below(a.occupied, end) == ones_below(b.occupied, end)
  claim every i in 0..ones_below(a.occupied, end) { a.chunks.get(i) == b.chunks.get(i) }

  if end > 0 {
    same_first_chunks(a, b, end - 1)
    slot_is_part(a.occupied, a.chunks, end - 1)
    slot_is_part(b.occupied, b.chunks, end - 1)
    slot_has_points(a, end - 1)
    slot_has_points(b, end - 1)
    if a.chunk_in(end - 1) is some(left) and b.chunk_in(end - 1) is some(right) {
      same_bits_same_chunk(left, right)
    }
  }
}

pub proof fn same_bits_same_page(a: Page, b: Page) {
  require a.bits() == b.bits()
  claim a == b

  same_first_chunks(a, b, slot_count)
  same_bits(a.occupied, b.occupied)
}
