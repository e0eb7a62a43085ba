// The chunks that a set has among 32 consecutive ones. A page is what sets share, and what a rank
// skips over.

import masks
import ./chunk { Chunk, has_shrunk }
import ./offsets { Run, chunk_size }
import ./operation { Operation }

pub const slot_count = 32
pub const page_size = slot_count * chunk_size

// A chunk's place in its page.
pub type Slot = Int where 0 <= it < slot_count

// The start or the end of a range within a page.
pub type PageEdge = Int where 0 <= it <= page_size

pub type Page {
  pub readonly occupied: u32 = 0,         // A bit for each slot that has a chunk.
  pub readonly chunks: List<Chunk> = [],  // In the order of their slots. None is empty.
  pub readonly size: PageEdge = 0,
  below: [i32; slot_count] = [0; slot_count],  // How many points are in the slots before each.
}

Page is Equal

pub fn Page.empty() -> Page { Page {} }

pub fn Page.full() -> Page { Page.of(u32.max_value(), _ => Chunk.full()) }

// Asks for the chunk in each slot whose bit is set, in rising order.
pub inline fn Page.of(slots: u32, chunk_in: fn(Slot) -> Chunk?) -> Page {
  var page = Page.empty(), rest = u64(slots)
  page.chunks.reserve_exact(slots.count_ones())
  while rest != 0 {
    slot = masks.first_set_bit(rest)
    rest = masks.clear_first_set_bit(rest)
    page.push(slot, chunk_in(slot) else continue)
  }

  page.release_spare_room()
  page
}

// Adds a chunk that has points, after all of the others.
pub simd fn Page.push(edit self, slot: Slot, take chunk: Chunk) {
  require @occupied >> slot == 0

  @count_change(slot, chunk.tally.points)
  @chunks.push(chunk)
  @occupied |= bit_of(slot)
}

pub fn Page.release_spare_room(edit self) { @chunks.shrink_to_fit() }

pub fn Page.has_slot(self, slot: Slot) -> Bool { @occupied & bit_of(slot) != 0 }

pub inline fn Page.get(self, slot: Slot) -> read Chunk? {
  if @has_slot(slot) { @chunks[@position_of(slot)] } else { none }
}

// Counts the chunks in earlier slots, which is also where this slot's chunk belongs.
pub fn Page.position_of(self, slot: Slot) -> Size { (@occupied & (bit_of(slot) - 1)).count_ones() }

pub inline fn Page.has(self, slot: Slot, offset: u16) -> Bool {
  @get(slot) is some(chunk) and chunk.form.has(offset)
}

pub inline fn Page.count_below(self, slot: Slot, offset: u16) -> Size {
  Int(@below[slot]) + if @get(slot) is some(chunk) { chunk.form.count_below(offset) } else { 0 }
}

pub fn Page.is_full(self) -> Bool { @size == page_size }

pub fn Page.combine(self, operation: Operation, right: Page) -> Page {
  slots = (@occupied & right.occupied)
    | (if operation.keeps_left_only { @occupied } else { 0 })
    | (if operation.keeps_right_only { right.occupied } else { 0 })
  Page.of(slots, slot => {
    a = @get(slot) else return copy right.get(slot)
    b = right.get(slot) else return copy a
    a.combine(operation, b)
  })
}

// Adds, removes or flips a range, which may leave the page empty.
pub fn Page.edit_range(edit self, operation: Operation, start: PageEdge, end: PageEdge) {
  require start < end

  for slot in start / chunk_size..=(end - 1) / chunk_size {
    base = slot * chunk_size
    @edit_chunk(slot, operation, Run.between(max(start - base, 0), min(end - base, chunk_size)))
  }
}

simd fn Page.edit_chunk(edit self, slot: Slot, operation: Operation, run: Run) {
  at = @position_of(slot)
  if not @has_slot(slot) {
    if operation is :difference { return }
    @chunks.insert(at, Chunk.empty())
    @occupied |= bit_of(slot)
  }

  points_before = @chunks[at].tally.points
  @chunks[at].edit_run(operation, run)
  @count_change(slot, @chunks[at].tally.points - points_before)
  if @chunks[at].tally.points == 0 {
    @chunks.remove(at)
    @occupied ^= bit_of(slot)
    if has_shrunk(@chunks.size + 1, @chunks.size) { @chunks.shrink_to_fit() }
  }
}

// Goes through every slot, since that's a few vector instructions and no branch.
inline fn Page.count_change(edit self, slot: Slot, change: Int) {
  require -chunk_size <= change <= chunk_size

  @size += change
  for later in 0..slot_count {
    @below[later] += if later > slot { i32(change) } else { 0 }
  }
}

fn bit_of(slot: Slot) -> u32 { u32(1) << slot }
