// Laws about several calls. This file is only here for its proofs, and users can't import it.

import ./model/bits { is_rising, is_set, members, rank }
import ./model/listing { member_at, member_by_rank, members_rise, place_of }
import ./model/one_file { same_bits_same_file }
import ./pointset { Bound, PointSet, equal_if_same_points, point_limit }

// A saved set is never refused, and loads back identical.
pub fn saved_and_loaded(set: PointSet) -> PointSet? {
  claim never panics
  claim terminates
  claim result == set

  loaded = PointSet.load(set.save()) catch _ { return none }
  proof equal_if_same_points(loaded, set)
  loaded
}

// `load` accepts no bytes but those that `save` writes.
pub fn loaded_and_saved(bytes: [u8]) -> List<u8>? {
  claim if result is some(again) { again == bytes }

  again = (PointSet.load(bytes) catch _ { return none }).save()
  proof same_bits_same_file(again, bytes)
  again
}

// A range of a saved set is never refused, and is the set that cutting it down would give.
pub fn range_of_saved(set: PointSet, start: Bound, end: Bound) -> Bool {
  require start <= end
  claim result

  loaded = PointSet.load_range(set.save(), start, end) catch _ { return false }
  cut = set.intersection(PointSet.of_range(start, end))
  proof equal_if_same_points(loaded, cut)
  loaded == cut
}

// Opening a layer as two stations loses no point, and puts none in both, wherever they meet.
pub fn opened_as_stations(set: PointSet, edge: Bound) -> Bool {
  claim result

  bytes = set.save()
  first = PointSet.load_range(bytes, 0, edge) catch _ { return false }
  second = PointSet.load_range(bytes, edge, point_limit) catch _ { return false }
  joined = first.union(second)
  proof equal_if_same_points(joined, set)
  joined == set and first.intersection(second).is_empty()
}

// No choice of range lets a damaged file pass for a good one.
pub fn refused_alike(bytes: [u8], start: Bound, end: Bound) -> Bool {
  require start <= end
  claim result

  whole: PointSet? = PointSet.load(bytes) catch _ { none }
  range: PointSet? = PointSet.load_range(bytes, start, end) catch _ { none }
  (whole is none) == (range is none)
}

// Sets with the same points save to the same bytes, however they were built, and no others do.
pub fn save_alike(a: PointSet, b: PointSet) -> Bool {
  claim result == (a.bits() == b.bits())

  (saved_a, saved_b) = (a.save(), b.save())
  proof if a.bits() == b.bits() { same_bits_same_file(saved_a, saved_b) }
  saved_a == saved_b
}

// A loop over a set's points meets each of them once, in rising order, and nothing else.
pub fn visited(set: PointSet) -> List<Int> {
  claim result.size == set.size and is_rising(result)
  claim every at in 0..point_limit { result.has(at) == set.bits()[at] }

  var seen = List<Int>()
  for point in set.points() {
    invariant seen + _rest.remaining() == members(set.bits())

    seen.push(point)
  }

  proof members_rise(set.bits())
  seen
}

// From any bound, it meets just the points that are at least that bound.
pub fn visited_from(set: PointSet, start: Bound) -> List<Int> {
  claim is_rising(result) and every point in result { start <= point < point_limit }
  claim every at in start..point_limit { result.has(at) == set.bits()[at] }

  var seen = List<Int>()
  for point in set.points(start) {
    invariant seen + _rest.remaining() == members(set.bits())[rank(set.bits(), start)..]

    seen.push(point)
  }

  proof {
    members_rise(set.bits())
    place_of(set.bits(), start)
  }

  seen
}

// Cutting one set by another loses no point and makes none up, and the two pieces share none.
pub fn cut_and_joined(set: PointSet, knife: PointSet) -> Bool {
  claim result

  (inside, outside) = (set.intersection(knife), set.difference(knife))
  joined = inside.union(outside)
  proof equal_if_same_points(joined, set)
  joined == set and inside.intersection(outside).is_empty()
}

// Narrowing a layer and widening it again is never refused, and gives just its points that the part
// has.
pub fn narrowed_and_widened(layer: PointSet, part: PointSet) -> Bool {
  claim result

  again = layer.narrow_to(part).widen_from(part) catch _ { return false }
  inside = layer.intersection(part)
  prove every at in 0..point_limit { again.bits()[at] == inside.bits()[at] } by {
    member_by_rank(part.bits(), at)
  }

  proof equal_if_same_points(again, inside)
  again == inside
}

// Widening loses no number and makes none up. Unless it's refused, narrowing gives the layer back.
pub fn widened_and_narrowed(layer: PointSet, part: PointSet) -> Bool {
  claim result

  again = (layer.widen_from(part) catch _ { return true }).narrow_to(part)
  prove every at in 0..point_limit { again.bits()[at] == layer.bits()[at] } by {
    if at < part.size { member_at(part.bits(), at) }
  }

  proof equal_if_same_points(again, layer)
  again == layer
}

// A deletion never puts a point that remains into a layer, or takes one out. Its new number is its
// rank, and leads back to it.
pub fn keeps_its_layer(layer: PointSet, remaining: PointSet, point: u32) -> Bool {
  claim result

  if not remaining.has(point) { return true }
  proof member_by_rank(remaining.bits(), point)
  number = remaining.rank(point)
  layer.narrow_to(remaining).has(u32(number)) == layer.has(point)
    and remaining.point_of_rank(number) == point
}
