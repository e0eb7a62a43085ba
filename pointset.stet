// A compressed set of point numbers, for the selections and layers of a large scan.
//
// The numbers are divided into chunks of 65,536. Each chunk that has any points is stored as a
// sorted array, a bitmap or a list of runs, whichever suits its points. Chunks are grouped into
// pages.
//
// This file has the calls that users make. The longer jobs behind them are in its parts.

pub module

must not panic

part editing, renumbering, walking
part proofs/editing, proofs/pointset, proofs/renumbering, proofs/walking

import ./chunks/batch { batch_row, is_batch }
import ./chunks/bitmap { Words }
import ./chunks/chunk { Chunk, bits_in }
import ./chunks/form { Form }
import ./chunks/gather
import ./chunks/holder { has_shrunk }
import ./chunks/offsets { Count, chunk_size }
import ./chunks/operation { Operation }
import ./chunks/packing
import ./chunks/page { Page, PageEdge, page_size, slot_count, slot_has_points, slot_is_part }
import ./chunks/pages { Entry, key_count, key_of, offset_of, points_before, slot_of }
import ./chunks/spread
import ./model/bits {
  is_rising, is_set, members, narrowed, of_list, of_range, rank, total, widened,
}
import ./model/counting {
  all_between, empty_or_full, empty_or_full_between, has_part, none_between, rank_grows,
  rank_in_part,
}
import ./model/format { bits_saved_in, is_well_formed }
import ./model/listing { member_at, member_by_rank, members_of_part, members_rise, place_of }
import ./saving/reading
import ./saving/writing

// One more than the highest point number.
pub const point_limit = 1 << 32

// The start or the end of a range. A range includes its start, and leaves out its end.
pub type Bound = Int where 0 <= it <= point_limit

// Why `load` or `load_range` refused its bytes.
pub type Malformed = reading.Malformed

// Why `widen_from` refused a layer. This is the layer's lowest number that isn't below the part's
// size.
pub data OutsidePart { number: u32 }

OutsidePart is Shown {
  fn text(self) -> Text {
    "the layer has number {@number}, and the part has no point of that rank"
  }
}

// A set is a value, so changing one never changes another. Two sets are equal if they have the same
// points.
pub type PointSet {
  pages: List<Entry>,
  below: List<u32>,         // How many points are in the pages before each.
  pub readonly size: Size,  // How many points it has.
}
  claim pages.are_sound(@pages) and are_counted(@pages, @below, @size)
  claim @size == total(pages.bits_of(@pages))

PointSet is Equal

// The plain bitmap that a set stands for, with a Bool for each point number.
pub spec fn PointSet.bits(self) -> [Bool] { pages.bits_of(@pages) }

// `==` compares the points of two sets, however they were built.
pub proof fn equal_if_same_points(a: PointSet, b: PointSet) {
  claim (a == b) == (a.bits() == b.bits())

  if a.bits() == b.bits() {
    pages.same_bits_same_pages(a.pages, b.pages)
    prove every i in 0..a.below.size { a.below[i] == b.below[i] } by {
      counts_are_ranks(a.pages, a.below, a.size, i)
    }
  }
}

pub fn PointSet.new() -> PointSet {
  claim every at in 0..point_limit { not result.bits()[at] }

  PointSet { pages: [], below: [], size: 0 }
}

// Makes a set from points in any order, which may repeat.
pub fn PointSet.of(points: [u32]) -> PointSet {
  claim terminates
  claim every at in 0..point_limit { result.bits()[at] == points.has(at) }

  of_pages(gather.pages_of(points))
}

// Makes a set of every point from `start` up to `end`, which is left out.
pub fn PointSet.of_range(start: Bound, end: Bound) -> PointSet {
  require start <= end
  claim terminates
  claim every at in 0..point_limit { result.bits()[at] == (start <= at < end) }

  var set = PointSet.new()
  set.add_range(start, end)
  set
}

pub fn PointSet.is_empty(self) -> Bool {
  claim result == every at in 0..point_limit { not @bits()[at] }

  proof empty_or_full(@bits())
  @size == 0
}

pub simd fn PointSet.has(self, point: u32) -> Bool {
  claim terminates
  claim result == @bits()[point]

  at = pages.position_of(@pages, key_of(point))
  entry = @pages.get(at) else return false
  entry.key == key_of(point) and entry.page.has(slot_of(point), offset_of(point))
}

// Counts the points below a number. So the lowest point has rank 0, and the next has rank 1.
pub simd fn PointSet.rank(self, number: Bound) -> Size {
  claim terminates
  claim result == rank(@bits(), number)

  point = u32.of(number) else return @size
  at = pages.position_of(@pages, key_of(point))
  proof {
    pages.find_number(@pages, at, point)
    counts_are_ranks(@pages, @below, @size, at)
  }

  entry = @pages.get(at) else return @size
  if entry.key != key_of(point) { return @below[at] }
  @below[at] + entry.page.count_below(slot_of(point), offset_of(point))
}

// Returns the point that has this many points below it, or none if the rank isn't below the size.
pub simd fn PointSet.point_of_rank(self, wanted: Bound) -> u32? {
  claim terminates
  claim match result {
    some(point) => wanted < @size and point == members(@bits())[wanted]
    none => wanted >= @size
  }

  claim if result is some(point) { @bits()[point] and rank(@bits(), point) == wanted }

  if wanted >= @size { return none }
  at = @below.partition_point(count => count <= wanted) - 1
  entry = @pages[at]
  proof {
    counts_are_ranks(@pages, @below, @size, at)
    members_of_part(@bits(), entry.page.bits(), entry.key * page_size)
    member_at(@bits(), wanted)
  }

  u32(Int(entry.key) * page_size + entry.page.place_of_rank(wanted - @below[at]))
}

pub fn PointSet.count_range(self, start: Bound, end: Bound) -> Size {
  require start <= end
  claim terminates
  claim result == rank(@bits(), end) - rank(@bits(), start)

  @rank(end) - @rank(start)
}

// Returns true if the point is new to the set.
pub fn PointSet.add(edit self, point: u32) -> ignorable Bool {
  claim terminates
  claim result == not (old self).bits()[point]
  claim every at in 0..point_limit { @bits()[at] == ((old self).bits()[at] or at == point) }

  if @has(point) { return false }
  @edit_part_of_page(:union, point, Int(point) + 1)
  true
}

// Returns true if the set had the point.
pub fn PointSet.remove(edit self, point: u32) -> ignorable Bool {
  claim terminates
  claim result == (old self).bits()[point]
  claim every at in 0..point_limit { @bits()[at] == ((old self).bits()[at] and at != point) }

  if not @has(point) { return false }
  @edit_part_of_page(:difference, point, Int(point) + 1)
  true
}

pub fn PointSet.add_range(edit self, start: Bound, end: Bound) {
  require start <= end
  claim terminates
  claim every at in 0..point_limit { @bits()[at] == ((old self).bits()[at] or start <= at < end) }

  @edit_range(:union, start, end)
}

pub fn PointSet.remove_range(edit self, start: Bound, end: Bound) {
  require start <= end
  claim terminates
  claim every at in 0..point_limit {
    @bits()[at] == ((old self).bits()[at] and not (start <= at < end))
  }

  @edit_range(:difference, start, end)
}

// Removes the range's points that the set has, and adds those that it lacks.
pub fn PointSet.flip_range(edit self, start: Bound, end: Bound) {
  require start <= end
  claim terminates
  claim every at in 0..point_limit {
    @bits()[at] == ((old self).bits()[at] != (start <= at < end))
  }

  @edit_range(:symmetric_difference, start, end)
}

// Returns the points that are in either set.
pub fn PointSet.union(self, other: PointSet) -> PointSet {
  claim terminates
  claim every at in 0..point_limit { result.bits()[at] == (@bits()[at] or other.bits()[at]) }

  @combine(:union, other)
}

// Returns the points that are in both sets.
pub fn PointSet.intersection(self, other: PointSet) -> PointSet {
  claim terminates
  claim every at in 0..point_limit { result.bits()[at] == (@bits()[at] and other.bits()[at]) }

  @combine(:intersection, other)
}

// Returns the points that are in this set and not in the other.
pub fn PointSet.difference(self, other: PointSet) -> PointSet {
  claim terminates
  claim every at in 0..point_limit { result.bits()[at] == (@bits()[at] and not other.bits()[at]) }

  @combine(:difference, other)
}

// Returns the points that are in exactly one of the two sets.
pub fn PointSet.symmetric_difference(self, other: PointSet) -> PointSet {
  claim terminates
  claim every at in 0..point_limit { result.bits()[at] == (@bits()[at] != other.bits()[at]) }

  @combine(:symmetric_difference, other)
}

// A part's points, in rising order, make a smaller scan, where they're numbered from 0. Returns the
// numbers that this set's points have there, and drops those that the part lacks.
pub fn PointSet.narrow_to(self, part: PointSet) -> PointSet {
  claim terminates
  claim result.bits() == narrowed(@bits(), part.bits())

  whole = PointSet.of_range(0, part.size)
  Renumbering { direction: :narrow, layer: self, part, whole }.carried()
}

// Goes the other way, so each of this set's numbers becomes the part's point of that rank. Fails if
// one of them isn't below the part's size.
pub fn PointSet.widen_from(self, part: PointSet) -> PointSet fails OutsidePart {
  claim terminates
  claim succeeds == every at in part.size..point_limit { not @bits()[at] }
  claim if succeeds { result.bits() == widened(@bits(), part.bits()) }
  claim if fails OutsidePart { number } {
    number >= part.size and @bits()[number] and every at in part.size..number { not @bits()[at] }
  }

  proof next_member(@bits(), part.size)
  if @point_of_rank(@rank(part.size)) is some(number) { fail OutsidePart { number } }
  Renumbering { direction: :widen, layer: self, part, whole: part }.carried()
}

// Returns bytes that `load` turns back into this set. Equal sets give equal bytes.
pub fn PointSet.save(self) -> List<u8> {
  claim terminates
  claim is_well_formed(result) and bits_saved_in(result) == @bits()
  claim result.size == @saved_size()

  writing.encode(@pages)
}

// Reads what `save` wrote, and refuses any other bytes.
pub fn PointSet.load(bytes: [u8]) -> PointSet fails Malformed {
  claim never panics
  claim terminates
  claim succeeds == is_well_formed(bytes)
  claim if succeeds { result.bits() == bits_saved_in(bytes) }

  of_pages(reading.decode(bytes, reading.all_numbers))
}

// Reads just the saved points from `start` up to `end`, without building the rest of the set. It
// refuses the same bytes as `load`, even if their fault is outside the range.
pub fn PointSet.load_range(bytes: [u8], start: Bound, end: Bound) -> PointSet fails Malformed {
  require start <= end
  claim never panics
  claim terminates
  claim succeeds == is_well_formed(bytes)
  claim if succeeds {
    every at in 0..point_limit {
      result.bits()[at] == (start <= at < end and bits_saved_in(bytes)[at])
    }
  }

  of_pages(reading.decode(bytes, reading.Range { start, end }))
}

// The number of bytes that `save` would return.
pub fn PointSet.saved_size(self) -> Size {
  claim terminates

  writing.encoded_size(@pages)
}

// Returns the points in rising order, beginning with the lowest that's at least `start`.
pub inline fn PointSet.points(self, start: Bound = 0) -> Points {
  claim terminates
  claim result.remaining() == members(@bits())[rank(@bits(), start)..]

  @walk_from(start)
}

fn PointSet.combine(self, operation: Operation, other: PointSet) -> PointSet {
  claim result.bits() == operation.applied(@bits(), other.bits())

  of_pages(pages.combine(operation, @pages, other.pages))
}

fn of_pages(take entries: List<Entry>) -> PointSet {
  proved require pages.are_sound(entries)
  claim result.pages == old entries

  pages.share_full(edit entries)
  proof pages.gap_before(entries, 0, 0)
  var below = List.filled(entries.size, u32(0)), size = 0
  for at, entry in entries {
    invariant below.size == entries.size and size == points_before(entries, at)
    invariant every i in 0..at { below[i] == points_before(entries, i) }

    proof pages.page_is_counted(entries, at)
    below[at] = u32(size)
    size += entry.page.size
  }

  prove every i in 0..entries.size {
    count_at(below, size, i + 1) == below[i] + entries[i].page.size
  }

  entries.shrink_to_fit()
  PointSet { pages: entries, below, size }
}
