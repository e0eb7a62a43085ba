// Which points `load_range` gives. What it refuses is in saving.tests.

import pointset { Bound, PointSet, point_limit }
import sim
import tasks
import ../chunks/offsets { chunk_size }
import ../chunks/page { page_size }
import ./layers { SmallBound, SmallLayer, limit, specks }

test "a range includes its start, and leaves out its end" {
  bytes = PointSet.of([3, 5, 8, 9, 70_000]).save()
  expect PointSet.load_range(bytes, 5, 9) == PointSet.of([5, 8])
  expect PointSet.load_range(bytes, 9, 70_001) == PointSet.of([9, 70_000])
  expect PointSet.load_range(bytes, 10, 70_000) == PointSet.new()
  expect PointSet.load_range(bytes, 5, 5) == PointSet.new()
}

test "a range of an unbroken scan" {
  bytes = PointSet.of_range(0, 100_000_000).save()
  expect PointSet.load_range(bytes, 20_000_000, 55_000_000)
    == PointSet.of_range(20_000_000, 55_000_000)
  expect PointSet.load_range(bytes, 99_999_990, point_limit).points().list()
    == List.filled_by(10, i => u32(99_999_990 + i))
}

test "a range of the full set, and of the empty one" {
  bytes = PointSet.of_range(0, point_limit).save()
  expect PointSet.load_range(bytes, 4_294_967_295, point_limit) == PointSet.of([4_294_967_295])
  expect PointSet.load_range(bytes, point_limit, point_limit) == PointSet.new()
  expect PointSet.load_range(PointSet.new().save(), 0, point_limit) == PointSet.new()
}

test "a range that's backward or out of bounds is the caller's mistake" {
  sim.allow_panics(1)
  (start, end) = each((6, 5), (-1, 5), (5, point_limit + 1))
  bytes = PointSet.of([5]).save()
  expect tasks.isolated(() => PointSet.load_range(bytes, start, end)) fails tasks.StopReport { .. }
}

fn expect_just_the_range(points: [u32], start: Bound, end: Bound) {
  expected = PointSet.of(points.filter(point => start <= point < end))
  loaded = PointSet.load_range(PointSet.of(points).save(), start, end)
  expect loaded == expected and loaded.save() == expected.save()
}

// The layer's last chunk is in another page.
test "a range of a layer has just its points there" (
  layer: SmallLayer,
  a: SmallBound,
  b: SmallBound,
) {
  base = page_size - 2 * chunk_size
  points = layer.plain().points().map(point => u32(base + point))
  expect_just_the_range(points, base + min(a, b), base + max(a, b))
}

test "a range of scattered points has just those" (points: List<u32>, a: Bound, b: Bound) {
  expect_just_the_range(points, min(a, b), max(a, b))
}

test "a range can start and end on either side of a chunk's edge, or a page's" {
  bounds = [0, chunk_size, page_size, point_limit]
    .flat_map(edge => [edge - 1, edge, edge + 1])
    .filter(bound => 0 <= bound <= point_limit)
  points = bounds.filter_map(bound => u32.of(bound))
  for i, start in bounds {
    for end in bounds[i..] { expect_just_the_range(points, start, end) }
  }
}

test "a station can be narrowed to its range, and widened again" {
  station = PointSet.load_range(specks().save(), 60_000, 140_000)
  expect station.size == 4706
  expect station.point_of_rank(0) == 60_010 and station.point_of_rank(4705) == 139_995

  range = PointSet.of_range(60_000, 140_000)
  narrowed = station.narrow_to(range)
  expect narrowed.size == 4706
  expect narrowed.point_of_rank(0) == 10 and narrowed.point_of_rank(4705) == 79_995
  expect narrowed.widen_from(range) == station
}
