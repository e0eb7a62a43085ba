// The chunks that a set has among 32 consecutive ones. A page is what sets share, and what a rank
// skips over.

must not panic

part proofs/page

import masks
import ../model/bits { members, of_range, rank, total }
import ../model/counting {
  empty_or_full, empty_or_full_between, has_part, none_between, part_replaced, rank_in_part,
}
import ../model/listing { members_of_part }
import ../model/words { counts_ones, no_ones_between, ones_below, same_bits }
import ./batch { batch_continued, batch_row, has_room, is_batch }
import ./bitmap
import ./chunk { Chunk, bits_in, is_chunk_of, no_bits, same_bits_same_chunk }
import ./holder { has_shrunk }
import ./offsets { Goal, Run, chunk_size }
import ./operation { Operation }

pub const slot_count = 32
pub const page_size = slot_count * chunk_size

// A chunk's place in its page.
pub type Slot = Int where 0 <= it < slot_count

// The start or the end of a range within a page.
pub type PageEdge = Int where 0 <= it <= page_size

pub type Page {
  pub readonly occupied: u32 = 0,         // A bit for each slot that has a chunk.
  pub readonly chunks: List<Chunk> = [],  // In the order of their slots.
  pub readonly size: PageEdge = 0,
  below: [i32; slot_count] = [0; slot_count],  // How many points are in the slots before each.
}
  claim @chunks.size == ones_below(@occupied, slot_count)
  claim every chunk in @chunks { chunk.tally.points > 0 }
  claim @size == total(bits_of(@occupied, @chunks))
  claim every slot in 0..slot_count {
    @below[slot] == rank(bits_of(@occupied, @chunks), slot * chunk_size)
  }

Page is Equal

pub spec fn chunk_in(occupied: u32, chunks: [Chunk], slot: Int) -> Chunk? {
  if has_bit(occupied, slot) { chunks.get(ones_below(occupied, slot)) } else { none }
}

pub spec fn bits_of(occupied: u32, chunks: [Chunk]) -> [Bool] {
  opaque

  claim result.size == page_size
  claim every at in 0..page_size {
    result[at] == bits_in(chunk_in(occupied, chunks, at / chunk_size))[at % chunk_size]
  }

  range_list(0, page_size)
    .map(at => bits_in(chunk_in(occupied, chunks, at / chunk_size))[at % chunk_size])
}

pub spec fn Page.bits(self) -> [Bool] { bits_of(@occupied, @chunks) }

pub spec fn Page.chunk_in(self, slot: Int) -> Chunk? { chunk_in(@occupied, @chunks, slot) }

pub spec fn Page.slot_bits(self, slot: Int) -> [Bool] { bits_in(@chunk_in(slot)) }

pub spec fn Page.is_empty_from(self, slot: Int) -> Bool {
  every later in slot..slot_count { not has_bit(@occupied, later) }
}

// `room` is how many chunks it may be given.
pub fn Page.empty(room: Size = 0) -> Page {
  require room <= slot_count
  claim result.occupied == 0 and result.is_empty_from(0) and result.size == 0

  var chunks = List<Chunk>()
  chunks.reserve_exact(room)
  Page { chunks }
}

pub fn Page.full() -> Page {
  claim every at in 0..page_size { result.bits()[at] }

  var page = Page.empty(room: slot_count)
  for slot in 0..slot_count {
    invariant every k in 0..slot { page.slot_bits(k) == of_range(0, chunk_size, chunk_size) }

    page.push(slot, Chunk.full())
  }

  page
}

// Adds a chunk that has points, after all of the others.
pub simd fn Page.push(edit self, slot: Slot, take chunk: Chunk) {
  proved require @is_empty_from(slot) and chunk.tally.points > 0
  claim @is_empty_from(slot + 1) and @size > 0
  claim every k in 0..slot_count {
    @chunk_in(k) == if k == slot { some(old chunk) } else { (old self).chunk_in(k) }
  }

  proof {
    no_ones_between(@occupied, slot, slot_count)
    slot_has_points(self, slot)
    slot_changed(self, @occupied | bit_of(slot), @chunks + [chunk], slot, [chunk])
  }

  @size += chunk.tally.points
  count_change(edit @below, slot, chunk.tally.points)
  @chunks.push(chunk)
  @occupied |= bit_of(slot)
}

pub fn Page.release_spare_room(edit self) {
  claim identical(self, old self)

  @chunks.shrink_to_fit()
}

pub fn Page.has_slot(self, slot: Slot) -> Bool {
  claim result == has_bit(@occupied, slot)

  @occupied & bit_of(slot) != 0
}

pub inline fn Page.get(self, slot: Slot) -> read Chunk? {
  claim result == @chunk_in(slot)
  claim if result is some(chunk) { chunk.tally.points > 0 }

  proof positions_rise(@occupied, slot, slot_count)
  if @has_slot(slot) { @chunks[@position_of(slot)] } else { none }
}

// Counts the chunks in earlier slots, which is also where this slot's chunk belongs.
pub fn Page.position_of(self, slot: Slot) -> Size {
  claim result == ones_below(@occupied, slot)

  proof counts_slots_below(@occupied, slot)
  (@occupied & (bit_of(slot) - 1)).count_ones()
}

pub inline fn Page.has(self, slot: Slot, offset: u16) -> Bool {
  claim result == @bits()[slot * chunk_size + offset]

  @get(slot) is some(chunk) and chunk.form().has(offset)
}

pub inline fn Page.count_below(self, slot: Slot, offset: u16) -> Size {
  claim result == rank(@bits(), slot * chunk_size + offset)

  proof {
    rank_in_part(@bits(), @slot_bits(slot), slot * chunk_size, offset)
    none_between(no_bits(), 0, offset)
  }

  Int(@below[slot]) + if @get(slot) is some(chunk) { chunk.form().count_below(offset) } else { 0 }
}

// Returns the place of the point that has this many of the page's points below it.
pub inline fn Page.place_of_rank(self, wanted: Size) -> Size {
  proved require wanted < @size
  claim result == members(@bits())[wanted] and result < page_size

  slot = @below.partition_point(count => count <= wanted) - 1
  proof {
    slot_is_part(@occupied, @chunks, slot)
    members_of_part(@bits(), @slot_bits(slot), slot * chunk_size)
    slot_has_points(self, slot)
  }

  chunk = @chunks[@position_of(slot)]
  slot * chunk_size + chunk.form().offset_of_rank(wanted - @below[slot])
}

// Writes the first points from a place in the page on. `base` is the page's first number.
pub inline fn Page.write_batch(self, base: Size, start: Size, edit out: [u32], set: Goal) -> Size {
  require start < page_size
  proved require has_part(set, @bits(), base) and has_room(out, set)
  claim is_batch(out, result, set, base + start, base + page_size)

  first = start / chunk_size
  var slots = bitmap.without_lowest(@occupied, first), count: Size = 0
  spec var done = first

  for at in @position_of(first)..@chunks.size {
    invariant first <= done <= slot_count and at == ones_below(@occupied, done)
    invariant is_batch(out, count, set, base + start, base + max(done * chunk_size, start))

    // The prover can do without this, but it says how `slots` keeps step with `at`.
    invariant every k in 0..64 { has_bit(slots, k) == (k >= done and has_bit(@occupied, k)) }

    proof next_chunk(self, slots, done, set, base, start)
    slot = masks.first_set_bit(slots)
    slots = masks.clear_first_set_bit(slots)
    (chunk_base, offset) = (u32(base + slot * chunk_size), u16(max(start - slot * chunk_size, 0)))
    spec (before, part) = (out, (chunk_base + offset, chunk_base + chunk_size))
    more = @chunks[at].form().write_batch(chunk_base, offset, edit out[count..], set)
    proof batch_continued(before, out, count, more, set, base + start, part)
    count += more
    if count == out.size - batch_row { return count }
    spec done = slot + 1
  }

  proof next_chunk(self, slots, done, set, base, start)
  count
}

pub fn Page.is_full(self) -> Bool { @size == page_size }

pub fn Page.combine(self, operation: Operation, right: Page) -> Page {
  claim result.bits() == operation.applied(@bits(), right.bits())

  slots = slots_to_combine(operation, @occupied, right.occupied)
  var page = Page.empty(room: slots.count_ones()), rest = u64(slots)
  spec var done = 0
  while rest != 0 {
    invariant 0 <= done <= slot_count and page.is_empty_from(done)
    invariant every k in 0..64 { has_bit(rest, k) == (k >= done and has_bit(slots, k)) }
    invariant every k in 0..slot_count {
      has_bit(rest, k) or page.slot_bits(k) == operation.applied(@slot_bits(k), right.slot_bits(k))
    }

    decreases slot_count - done

    slot = masks.first_set_bit(rest)
    rest = masks.clear_first_set_bit(rest)
    spec done = slot + 1
    page.push(slot, @combine_slot(operation, right, slot) else continue)
  }

  page.release_spare_room()
  page
}

inline fn slots_to_combine(operation: Operation, left: u32, right: u32) -> u32 {
  claim every k in 0..slot_count {
    has_bit(result, k)
      == (has_bit(left, k) and has_bit(right, k)
        or operation.keeps(has_bit(left, k), has_bit(right, k)))
  }

  (left & right)
    | (if operation.keeps_left_only { left } else { 0 })
    | (if operation.keeps_right_only { right } else { 0 })
}

inline fn Page.combine_slot(self, operation: Operation, right: Page, slot: Slot) -> Chunk? {
  proved require has_bit(slots_to_combine(operation, @occupied, right.occupied), slot)
  claim is_chunk_of(result, operation.applied(@slot_bits(slot), right.slot_bits(slot)))

  proof {
    slot_has_points(self, slot)
    slot_has_points(right, slot)
  }

  a = @get(slot) else return copy right.get(slot)
  b = right.get(slot) else return copy a
  a.combine(operation, b)
}

// Whether an edit of a range would add or remove any point. Making an edit copies whatever it
// touches that's shared, so one that wouldn't has to be skipped.
pub simd fn Page.is_changed_by(self, operation: Operation, start: PageEdge, end: PageEdge) -> Bool {
  require start < end
  proved require operation.keeps_left_only
  claim result == any at in start..end { operation.keeps(@bits()[at], true) != @bits()[at] }

  // The first point usually settles it, without any counting.
  has_first = @has(start / chunk_size, u16(start % chunk_size))
  if operation.keeps(has_first, true) != has_first { return true }

  proof empty_or_full_between(@bits(), start, end)
  @rank(end) - @rank(start) != if has_first { end - start } else { 0 }
}

inline fn Page.rank(self, edge: PageEdge) -> Size {
  claim result == rank(@bits(), edge)

  if edge == page_size { @size } else { @count_below(edge / chunk_size, u16(edge % chunk_size)) }
}

// Adds, removes or flips a range, which may leave the page empty.
pub fn Page.edit_range(edit self, operation: Operation, start: PageEdge, end: PageEdge) {
  require start < end
  proved require operation.keeps_left_only
  claim every at in 0..page_size {
    @bits()[at] == operation.keeps((old self).bits()[at], start <= at < end)
  }

  for slot in start / chunk_size..(end - 1) / chunk_size + 1 {
    invariant every at in 0..page_size {
      @bits()[at]
        == operation.keeps((old self).bits()[at], start <= at < min(end, slot * chunk_size))
    }

    base = slot * chunk_size
    run = Run.between(max(start - base, 0), min(end - base, chunk_size))
    if @is_changed_by(operation, base + run.start(), base + run.end()) {
      @edit_chunk(slot, operation, run)
    }
  }
}

simd fn Page.edit_chunk(edit self, slot: Slot, operation: Operation, run: Run) {
  proved require operation.keeps_left_only
  claim every at in 0..page_size {
    @bits()[at] == operation.keeps((old self).bits()[at], run.covers(at - slot * chunk_size))
  }

  at = @position_of(slot)
  proof positions_rise(@occupied, slot, slot_count)
  spec after = at + Int(has_bit(@occupied, slot))
  if not @has_slot(slot) {
    @chunks.insert(at, Chunk.empty())
    @occupied |= bit_of(slot)
  }

  points_before = @chunks[at].tally.points
  prove @chunks[at].bits() == (old self).slot_bits(slot)
  @chunks[at].edit_run(operation, run)
  change = @chunks[at].tally.points - points_before
  spec edited = @chunks[at]
  prove @chunks == (old @chunks)[..at] + [edited] + (old @chunks)[after..]
  if @chunks[at].tally.points == 0 {
    @chunks.remove(at)
    @occupied ^= bit_of(slot)
    if has_shrunk(@chunks.size + 1, @chunks.size) { @chunks.shrink_to_fit() }
    proof empty_or_full(edited.bits())
  }

  spec now: [Chunk] = if edited.tally.points == 0 { [] } else { [edited] }
  prove bits_in(now.first()) == edited.bits()
  proof slot_changed(old self, @occupied, @chunks, slot, now)
  @size += change
  count_change(edit @below, slot, change)
}

// Goes through every slot, since that's a few vector instructions and no branch.
inline fn count_change(edit below: [i32; slot_count], slot: Slot, change: Int) {
  require -chunk_size <= change <= chunk_size
  proved require every k in 0..slot_count { 0 <= below[k] <= page_size }
  claim every k in 0..slot_count {
    below[k] == (old below)[k] + if k > slot { change } else { 0 }
  }

  for later in 0..slot_count {
    below[later] += if later > slot { i32(change) } else { 0 }
  }
}

fn bit_of(slot: Slot) -> u32 {
  claim every k in 0..64 { has_bit(result, k) == (k == slot) }

  u32(1) << slot
}
