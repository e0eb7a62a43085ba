// A compressed set of point numbers, for the selections and layers of a large scan.
//
// The numbers are divided into chunks of 65,536. Each chunk that has any points is stored as a
// sorted array, a bitmap or a list of runs, whichever is smallest.

pub module

import sorted/numbers
import ./chunks/chunk { Chunk, full_chunks, has_shrunk }
import ./chunks/offsets { Run, chunk_size }
import ./chunks/operation { Operation }
import ./saved

// One more than the highest point number.
pub const point_limit = 1 << 32

// The start or the end of a range. A range includes its start, and leaves out its end.
pub type Bound = Int where 0 <= it <= point_limit

// Why `load` refused its bytes.
pub type Malformed = saved.Malformed

// A set is a value, so changing one never changes another. Two sets are equal if they have the same
// points.
pub type PointSet {
  chunks: List<Chunk>,      // In rising order of their keys. None is empty.
  pub readonly size: Size,  // How many points it has.
}

PointSet is Equal

pub fn PointSet.new() -> PointSet { PointSet { chunks: [], size: 0 } }

// Makes a set from points in any order, which may repeat.
pub fn PointSet.of(points: [u32]) -> PointSet {
  if points.is_sorted() { return of_sorted(points) }
  var in_order = copy points
  numbers.sort_u32s(edit in_order)
  of_sorted(in_order)
}

// Makes a set of every point from `start` up to `end`, which is left out.
pub fn PointSet.of_range(start: Bound, end: Bound) -> PointSet {
  require start <= end

  var set = PointSet.new()
  set.add_range(start, end)
  set
}

pub fn PointSet.is_empty(self) -> Bool { @size == 0 }

pub fn PointSet.has(self, point: u32) -> Bool {
  at = @find(key_of(point)) else return false
  @chunks[at].form.value.has(offset_of(point))
}

// Counts the points below a number. So the lowest point has rank 0, and the next has rank 1.
pub fn PointSet.rank(self, number: Bound) -> Size {
  point = u32.of(number) else return @size
  at = @chunks_below(key_of(point))
  in_earlier_chunks = count_points(@chunks[..at])
  if @chunks.get(at) is some(chunk) and chunk.key == key_of(point) {
    in_earlier_chunks + chunk.form.value.count_below(offset_of(point))
  } else {
    in_earlier_chunks
  }
}

pub fn PointSet.count_range(self, start: Bound, end: Bound) -> Size {
  require start <= end

  @rank(end) - @rank(start)
}

// Returns true if the point is new to the set.
pub fn PointSet.add(edit self, point: u32) -> ignorable Bool {
  if @has(point) { return false }
  @edit_chunk(key_of(point), :union, Run { first: offset_of(point), last: offset_of(point) })
  true
}

// Returns true if the set had the point.
pub fn PointSet.remove(edit self, point: u32) -> ignorable Bool {
  if not @has(point) { return false }
  @edit_chunk(key_of(point), :difference, Run { first: offset_of(point), last: offset_of(point) })
  true
}

pub fn PointSet.add_range(edit self, start: Bound, end: Bound) {
  require start <= end

  @edit_range(:union, start, end)
}

pub fn PointSet.remove_range(edit self, start: Bound, end: Bound) {
  require start <= end

  @edit_range(:difference, start, end)
}

// Removes the range's points that the set has, and adds those that it lacks.
pub fn PointSet.flip_range(edit self, start: Bound, end: Bound) {
  require start <= end

  @edit_range(:symmetric_difference, start, end)
}

// Returns the points that are in either set.
pub fn PointSet.union(self, other: PointSet) -> PointSet { @combine(:union, other) }

// Returns the points that are in both sets.
pub fn PointSet.intersection(self, other: PointSet) -> PointSet { @combine(:intersection, other) }

// Returns the points that are in this set and not in the other.
pub fn PointSet.difference(self, other: PointSet) -> PointSet { @combine(:difference, other) }

// Returns the points that are in exactly one of the two sets.
pub fn PointSet.symmetric_difference(self, other: PointSet) -> PointSet {
  @combine(:symmetric_difference, other)
}

// Returns bytes that `load` turns back into this set. Equal sets give equal bytes.
pub fn PointSet.save(self) -> List<u8> { saved.encode(@chunks) }

// Reads what `save` wrote, and refuses any other bytes.
pub fn PointSet.load(bytes: [u8]) -> PointSet fails Malformed {
  claim never panics
  claim terminates

  of_chunks(saved.decode(bytes))
}

// The number of bytes that `save` would return.
pub fn PointSet.saved_size(self) -> Size { saved.encoded_size(@chunks) }

// Returns the points in rising order, beginning with the lowest that's at least `start`.
pub fn PointSet.points(self, start: u32 = 0) -> Points {
  var points = Points { rest: @chunks[@chunks_below(key_of(start))..] }
  if points.rest.first()?.key == key_of(start) {
    points.unpack_next_chunk()
    points.at = points.offsets.partition_point(offset => offset < offset_of(start))
  }

  points
}

// Goes through a set's points, and unpacks only one chunk at a time.
pub type Points { rest: [Chunk], key: u16 = 0, offsets: List<u16> = [], at: Size = 0 }

pub Points is Iterator {
  fn next(edit self) -> u32? {
    if @at == @offsets.size {
      if @rest.is_empty() { return none }
      @unpack_next_chunk()
    }

    @at += 1
    (u32(@key) << 16) | u32(@offsets[@at - 1])
  }
}

fn Points.unpack_next_chunk(edit self) {
  @key = @rest[0].key
  @offsets.clear()
  @rest[0].form.value.append_offsets(edit @offsets)
  @rest = @rest[1..]
  @at = 0
}

fn key_of(point: u32) -> u16 { u16(point / chunk_size) }

fn offset_of(point: u32) -> u16 { u16(point % chunk_size) }

// Counts the chunks with a lower key, which is also where a chunk with this key belongs.
fn PointSet.chunks_below(self, key: Int) -> Size {
  @chunks.partition_point(chunk => chunk.key < key)
}

fn PointSet.find(self, key: u16) -> Size? {
  at = @chunks_below(key)
  if @chunks.get(at)?.key == key { at } else { none }
}

// A range is the end of one chunk, some whole chunks, and the start of another. Any of the three
// may be missing.
fn PointSet.edit_range(edit self, operation: Operation, start: Bound, end: Bound) {
  whole_start = min(start.round_up(chunk_size), end)
  whole_end = max(end.round_down(chunk_size), whole_start)
  @edit_part_of_chunk(operation, start, whole_start)
  if whole_start < whole_end {
    @edit_whole_chunks(operation, whole_start / chunk_size, whole_end / chunk_size)
  }

  @edit_part_of_chunk(operation, whole_end, end)
}

fn PointSet.edit_part_of_chunk(edit self, operation: Operation, start: Bound, end: Bound) {
  if start == end { return }
  (first, last) = (u32(start), u32(end - 1))
  @edit_chunk(key_of(first), operation, Run { first: offset_of(first), last: offset_of(last) })
}

fn PointSet.edit_whole_chunks(edit self, operation: Operation, start_key: Size, end_key: Size) {
  (start, end) = (@chunks_below(start_key), @chunks_below(end_key))
  edited = if operation is :difference {
    List<Chunk>()
  } else {
    combine_chunks(operation, @chunks[start..end], full_chunks(start_key, end_key))
  }

  @size += count_points(edited) - count_points(@chunks[start..end])
  chunks_before = @chunks.size
  @chunks.replace_range(start, end, edited)
  if has_shrunk(chunks_before, @chunks.size) { @chunks.shrink_to_fit() }
}

fn PointSet.edit_chunk(edit self, key: u16, operation: Operation, run: Run) {
  at = @chunks_below(key)
  if @chunks.get(at)?.key != key {
    if operation is :difference { return }
    @chunks.insert(at, Chunk.empty(key))
  }

  points_before = @chunks[at].tally.points
  @chunks[at].edit_run(operation, run)
  @size += @chunks[at].tally.points - points_before
  if @chunks[at].tally.points == 0 {
    @chunks.remove(at)
    if has_shrunk(@chunks.size + 1, @chunks.size) { @chunks.shrink_to_fit() }
  }
}

fn PointSet.combine(self, operation: Operation, other: PointSet) -> PointSet {
  of_chunks(combine_chunks(operation, @chunks, other.chunks))
}

// A chunk that only one side has is shared with the result, and not copied.
fn combine_chunks(operation: Operation, all_left: [Chunk], all_right: [Chunk]) -> List<Chunk> {
  var chunks = List<Chunk>(), left = all_left, right = all_right
  while left.first() is some(a) and right.first() is some(b) {
    decreases left.size + right.size

    if a.key < b.key {
      if operation.keeps_left_only { chunks.push(a) }
      left = left[1..]
    } else if b.key < a.key {
      if operation.keeps_right_only { chunks.push(b) }
      right = right[1..]
    } else {
      if a.combine(operation, b) is some(chunk) { chunks.push(chunk) }
      (left, right) = (left[1..], right[1..])
    }
  }

  if operation.keeps_left_only { chunks.extend(left) }
  if operation.keeps_right_only { chunks.extend(right) }
  chunks
}

fn count_points(chunks: [Chunk]) -> Size { chunks.sum(chunk => chunk.tally.points) }

fn of_chunks(take chunks: List<Chunk>) -> PointSet {
  size = count_points(chunks)
  chunks.shrink_to_fit()
  PointSet { chunks, size }
}

fn of_sorted(points: [u32]) -> PointSet {
  var chunks = List<Chunk>(), rest = points
  while rest.first() is some(first) {
    decreases rest.size

    key = key_of(first)
    count = 1 + rest[1..].partition_point(point => key_of(point) == key)
    var offsets = rest[..count].map(offset_of)
    offsets.dedup()
    if Chunk.of(key, :array(offsets)) is some(chunk) { chunks.push(chunk) }
    rest = rest[count..]
  }

  of_chunks(chunks)
}
