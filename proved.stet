// Laws about several calls. This file is only here for its proofs, and users can't import it.

import ./model/bits { is_rising, is_set, members, rank }
import ./model/listing { members_rise, place_of }
import ./model/one_file { same_bits_same_file }
import ./pointset { Bound, PointSet, equal_if_same_points, point_limit }

// A saved set is never refused, and loads back identical.
pub fn saved_and_loaded(set: PointSet) -> PointSet? {
  claim never panics
  claim terminates
  claim result == set

  loaded = PointSet.load(set.save()) catch _ { return none }
  proof equal_if_same_points(loaded, set)
  loaded
}

// `load` accepts no bytes but those that `save` writes.
pub fn loaded_and_saved(bytes: [u8]) -> List<u8>? {
  claim if result is some(again) { again == bytes }

  again = (PointSet.load(bytes) catch _ { return none }).save()
  proof same_bits_same_file(again, bytes)
  again
}

// Sets with the same points save to the same bytes, however they were built, and no others do.
pub fn save_alike(a: PointSet, b: PointSet) -> Bool {
  claim result == (a.bits() == b.bits())

  (saved_a, saved_b) = (a.save(), b.save())
  proof if a.bits() == b.bits() { same_bits_same_file(saved_a, saved_b) }
  saved_a == saved_b
}

// A loop over a set's points meets each of them once, in rising order, and nothing else.
pub fn visited(set: PointSet) -> List<Int> {
  claim result.size == set.size and is_rising(result)
  claim every at in 0..point_limit { result.has(at) == set.bits()[at] }

  var seen = List<Int>()
  for point in set.points() {
    invariant seen + _rest.remaining() == members(set.bits())

    seen.push(point)
  }

  proof members_rise(set.bits())
  seen
}

// From any bound, it meets just the points that are at least that bound.
pub fn visited_from(set: PointSet, start: Bound) -> List<Int> {
  claim is_rising(result) and every point in result { start <= point < point_limit }
  claim every at in start..point_limit { result.has(at) == set.bits()[at] }

  var seen = List<Int>()
  for point in set.points(start) {
    invariant seen + _rest.remaining() == members(set.bits())[rank(set.bits(), start)..]

    seen.push(point)
  }

  proof {
    members_rise(set.bits())
    place_of(set.bits(), start)
  }

  seen
}

// Cutting one set by another loses no point and makes none up, and the two pieces share none.
pub fn cut_and_joined(set: PointSet, knife: PointSet) -> Bool {
  claim result

  (inside, outside) = (set.intersection(knife), set.difference(knife))
  joined = inside.union(outside)
  proof equal_if_same_points(joined, set)
  joined == set and inside.intersection(outside).is_empty()
}
