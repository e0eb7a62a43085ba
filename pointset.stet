// A compressed set of point numbers, for the selections and layers of a large scan.
//
// The numbers are divided into chunks of 65,536. Each chunk that has any points is stored as a
// sorted array, a bitmap or a list of runs, whichever suits its points. Chunks are grouped into
// pages.

pub module

import ./chunks/chunk { Chunk, has_shrunk }
import ./chunks/gather
import ./chunks/offsets { Count, chunk_size }
import ./chunks/operation { Operation }
import ./chunks/page { Page, page_size, slot_count }
import ./chunks/pages { Entry, key_of, offset_of, slot_of }
import ./model/format { is_well_formed }
import ./saved

// One more than the highest point number.
pub const point_limit = 1 << 32

// The start or the end of a range. A range includes its start, and leaves out its end.
pub type Bound = Int where 0 <= it <= point_limit

// Why `load` refused its bytes.
pub type Malformed = saved.Malformed

// A set is a value, so changing one never changes another. Two sets are equal if they have the same
// points.
pub type PointSet {
  pages: List<Entry>,
  below: List<u32>,         // How many points are in the pages before each.
  pub readonly size: Size,  // How many points it has.
}

PointSet is Equal

pub fn PointSet.new() -> PointSet { PointSet { pages: [], below: [], size: 0 } }

// Makes a set from points in any order, which may repeat.
pub fn PointSet.of(points: [u32]) -> PointSet { of_pages(gather.pages_of(points)) }

// Makes a set of every point from `start` up to `end`, which is left out.
pub fn PointSet.of_range(start: Bound, end: Bound) -> PointSet {
  require start <= end

  var set = PointSet.new()
  set.add_range(start, end)
  set
}

pub fn PointSet.is_empty(self) -> Bool { @size == 0 }

pub simd fn PointSet.has(self, point: u32) -> Bool {
  entry = @pages.get(pages.position_of(@pages, key_of(point))) else return false
  entry.key == key_of(point) and entry.page.has(slot_of(point), offset_of(point))
}

// Counts the points below a number. So the lowest point has rank 0, and the next has rank 1.
pub simd fn PointSet.rank(self, number: Bound) -> Size {
  point = u32.of(number) else return @size
  at = pages.position_of(@pages, key_of(point))
  entry = @pages.get(at) else return @size
  if entry.key != key_of(point) { return @below[at] }
  @below[at] + entry.page.count_below(slot_of(point), offset_of(point))
}

pub fn PointSet.count_range(self, start: Bound, end: Bound) -> Size {
  require start <= end

  @rank(end) - @rank(start)
}

// Returns true if the point is new to the set.
pub fn PointSet.add(edit self, point: u32) -> ignorable Bool {
  if @has(point) { return false }
  @edit_part_of_page(:union, point, Int(point) + 1)
  true
}

// Returns true if the set had the point.
pub fn PointSet.remove(edit self, point: u32) -> ignorable Bool {
  if not @has(point) { return false }
  @edit_part_of_page(:difference, point, Int(point) + 1)
  true
}

pub fn PointSet.add_range(edit self, start: Bound, end: Bound) {
  require start <= end

  @edit_range(:union, start, end)
}

pub fn PointSet.remove_range(edit self, start: Bound, end: Bound) {
  require start <= end

  @edit_range(:difference, start, end)
}

// Removes the range's points that the set has, and adds those that it lacks.
pub fn PointSet.flip_range(edit self, start: Bound, end: Bound) {
  require start <= end

  @edit_range(:symmetric_difference, start, end)
}

// Returns the points that are in either set.
pub fn PointSet.union(self, other: PointSet) -> PointSet { @combine(:union, other) }

// Returns the points that are in both sets.
pub fn PointSet.intersection(self, other: PointSet) -> PointSet { @combine(:intersection, other) }

// Returns the points that are in this set and not in the other.
pub fn PointSet.difference(self, other: PointSet) -> PointSet { @combine(:difference, other) }

// Returns the points that are in exactly one of the two sets.
pub fn PointSet.symmetric_difference(self, other: PointSet) -> PointSet {
  @combine(:symmetric_difference, other)
}

// Returns bytes that `load` turns back into this set. Equal sets give equal bytes.
pub fn PointSet.save(self) -> List<u8> { saved.encode(@pages) }

// Reads what `save` wrote, and refuses any other bytes.
pub fn PointSet.load(bytes: [u8]) -> PointSet fails Malformed {
  claim never panics
  claim terminates
  claim succeeds == is_well_formed(bytes)

  of_pages(saved.decode(bytes))
}

// The number of bytes that `save` would return.
pub fn PointSet.saved_size(self) -> Size { saved.encoded_size(@pages) }

// Returns the points in rising order, beginning with the lowest that's at least `start`.
pub fn PointSet.points(self, start: u32 = 0) -> Points {
  var points = Points { rest: @pages[pages.position_of(@pages, key_of(start))..] }
  if points.rest.first() is some(entry) and entry.key == key_of(start) {
    points.slot = slot_of(start)
    if entry.page.has_slot(slot_of(start)) {
      points.unpack_next_chunk()
      points.at = points.offsets[..points.end].partition_point(offset => offset < offset_of(start))
    }
  }

  points
}

// Goes through a set's points, and unpacks only one chunk at a time.
pub type Points {
  rest: [Entry],
  slot: Size = 0,  // The first slot of `rest[0]` that hasn't been unpacked.
  base: u32 = 0,   // The point number that the offsets count from.
  offsets: List<u16> = [],
  at: Size = 0,
  end: Count = 0,  // Any items after this are left over from earlier chunks.
} where end <= offsets.size

pub Points is Iterator {
  fn next(edit self) -> u32? {
    // With the usual case first and on its own, a caller's loop is twice as fast.
    if @at < @end {
      point = @base | u32(@offsets[@at])
      @at += 1
      return point
    }

    if not @unpack_next_chunk() { return none }
    @at = 1
    @base | u32(@offsets[0])
  }
}

// Returns false if there are no more.
fn Points.unpack_next_chunk(edit self) -> ignorable Bool {
  while @rest.first() is some(entry) {
    for slot in @slot..slot_count {
      chunk = entry.page.get(slot) else continue
      @end = 0
      var offsets = @offsets.take()
      chunk.form.write_offsets(chunk.tally.points, edit offsets)
      @offsets = offsets
      @end = chunk.tally.points
      (@slot, @base, @at) = (slot + 1, u32(Int(entry.key) * page_size + slot * chunk_size), 0)
      return true
    }

    (@rest, @slot) = (@rest[1..], 0)
  }

  false
}

// A range is the end of one page, some whole pages, and the start of another. Any of the three may
// be missing.
fn PointSet.edit_range(edit self, operation: Operation, start: Bound, end: Bound) {
  whole_start = min(start.round_up(page_size), end)
  whole_end = max(end.round_down(page_size), whole_start)
  if start < whole_start { @edit_part_of_page(operation, start, whole_start) }
  if whole_start < whole_end {
    @edit_whole_pages(operation, whole_start / page_size, whole_end / page_size)
  }

  if whole_end < end { @edit_part_of_page(operation, whole_end, end) }
}

fn PointSet.edit_whole_pages(edit self, operation: Operation, start_key: Size, end_key: Size) {
  (start, end) = (pages.position_of(@pages, start_key), pages.position_of(@pages, end_key))
  edited = pages.combine(operation, @pages[start..end], pages.full(start_key, end_key))
  @pages.replace_range(start, end, edited)
  self = of_pages(@pages.take())
}

simd fn PointSet.edit_part_of_page(edit self, operation: Operation, start: Bound, end: Bound) {
  key = key_of(u32(start))
  at = pages.position_of(@pages, key)
  if @pages.get(at)?.key != key {
    if operation is :difference { return }
    @pages.insert(at, Entry { key, page: Frozen.of(Page.empty()) })
    @below.insert(at, @below.get(at) else u32(@size))
  }

  if operation is :union and @pages[at].page.is_full() { return }
  base = Int(key) * page_size
  size_before = @pages[at].page.size
  @pages[at].page.edit_value(page => page.edit_range(operation, start - base, end - base))
  change = Int(@pages[at].page.size) - size_before
  @size += change
  for edit count in @below[at + 1..] { count = u32(count + change) }
  if @pages[at].page.is_full() { pages.share_one(edit @pages, at) }
  if @pages[at].page.size == 0 { @remove_page(at) }
}

fn PointSet.remove_page(edit self, at: Size) {
  @pages.remove(at)
  @below.remove(at)
  if has_shrunk(@pages.size + 1, @pages.size) {
    @pages.shrink_to_fit()
    @below.shrink_to_fit()
  }
}

fn PointSet.combine(self, operation: Operation, other: PointSet) -> PointSet {
  of_pages(pages.combine(operation, @pages, other.pages))
}

fn of_pages(take entries: List<Entry>) -> PointSet {
  proved require pages.are_sound(entries)
  claim result.pages == old entries

  pages.share_full(edit entries)
  proof pages.gap_before(entries, 0, 0)
  var below = List.filled(entries.size, u32(0)), size = 0
  for at, entry in entries {
    invariant below.size == entries.size and size == pages.points_before(entries, at)

    proof pages.page_is_counted(entries, at)
    below[at] = u32(size)
    size += entry.page.size
  }

  entries.shrink_to_fit()
  PointSet { pages: entries, below, size }
}
