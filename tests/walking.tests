// Walks through a set's points: where they start, how they go on and how they end.

import pointset { Bound, PointSet, point_limit }
import sim
import tasks
import ../chunks/offsets { chunk_size }
import ../chunks/page { page_size }
import ./layers { SmallBound, SmallLayer, Texture, limit, specks }

// A number's neighbors wrap around, so the two ends of the numbers are next to each other.
test "a walk can start at any bound" (points: List<u32>, number: u32, start: Bound) {
  in_order = Set.of(points).keys().sorted()
  set = PointSet.of(points)
  near = (points + [number]).flat_map(point => [point -% 1, point, point +% 1])
  for from in near.map(point => Int(point)) + [0, start, point_limit] {
    expect set.points(from).list() == in_order.filter(point => point >= from)
  }
}

test "a walk can start on either side of the highest point number" {
  set = PointSet.of([5, 0xffff_ffff])
  expect set.points(each(0, 5)).list() == [5, 0xffff_ffff]
  expect set.points(each(6, 0xffff_ffff)).list() == [0xffff_ffff]
  expect set.points(point_limit).list() == []
  expect PointSet.of_range(0, point_limit).points(point_limit - 2).list()
    == [0xffff_fffe, 0xffff_ffff]
}

test "a walk from point_limit gives nothing, however often it's asked" {
  set = each([PointSet.new(), PointSet.of_range(0, point_limit)])
  var points = set.points(point_limit)
  for _ in 0..3 { expect points.next() is none }
}

test "a start that isn't a bound is the caller's mistake" {
  sim.allow_panics(1)
  start = each(-1, point_limit + 1)
  expect tasks.isolated(() => PointSet.of([5]).points(start).count()) fails tasks.StopReport { .. }
}

test "a caller can go on from one past the last point shown" {
  set = PointSet.of([0, 65_535, 65_536, 0xffff_ffff])
  var shown = List<u32>(), start: Bound = 0
  while set.points(start).first() is some(point) {
    shown.push(point)
    start = point + 1
  }

  expect shown == [0, 65_535, 65_536, 0xffff_ffff]
}

// A walk unpacks its points into a list, so its memory shows how far ahead it has worked.
test "a walk unpacks little more than is taken from it" (layer: SmallLayer, start: SmallBound) {
  set = PointSet.of(layer.plain().points())
  for (wanted, allowed) in [(1, 1024), (100, 8192)] {
    var taken = 0
    bytes = sim.bytes_allocated(() => {
      for _ in set.points(start) {
        taken += 1
        if taken == wanted { break }
      }
    })

    expect taken == min(wanted, set.count_range(start, limit)) and bytes <= allowed
  }
}

// The layer's last chunk is in another page, or is the last of all.
const bases = [page_size - 2 * chunk_size, point_limit - limit]

test "a walk from any place gives the points that are left" (layer: SmallLayer, place: SmallBound) {
  base = each(bases)
  points = layer.plain().points().map(point => u32(base + point))
  expect PointSet.of(points).points(base + place).list()
    == points.filter(point => point >= base + place)
}

test "going on a few points at a time gives each point once, whatever the chunk's form" {
  texture = each(Texture.all)
  points = SmallLayer { textures: [:dust, :empty, texture], seed: 1 }.plain()
    .points()
    .map(point => u32(point_limit - limit + point))
  (set, step) = (PointSet.of(points), each(7, 100))
  var seen = List<u32>(), start = 0
  for _ in 0..points.size.ceil_div(step) {
    var walk = set.points(start)
    for _ in 0..step { seen.push(walk.next() else break) }
    start = Int(seen[seen.size - 1]) + 1
  }

  expect seen == points and set.points(start).first() is none
}

// A walk's first point, first batch and last batch end after 1, 105 and 1,041 points.
test "a walk can end with any batch, and stays ended" {
  count = each(1, 105, 1041) + each(-1, 0, 1)
  step = each(1, 2, 5000, page_size)
  last = point_limit - each(1, 2)
  points = List.filled_by(count, i => u32(last - step * (count - 1 - i)))
  set = PointSet.of(points)
  var walk = set.points()
  for point in points { expect walk.next() == point }
  for _ in 0..3 { expect walk.next() is none }
}

test "a walk crosses a bitmap's empty stretches" {
  far = each(2304, 4095, 4096, 40_000, 65_535)
  points = List.filled_by(1100, i => u32(2 * i)) + [u32(far), 70_000]
  set = PointSet.of(points)
  for start in [2190, 2199, far - 300, far, far + 1] {
    expect set.points(start).list() == points.filter(point => point >= start)
  }
}

test "two walks of one set can take turns" {
  set = specks()
  var first = set.points(0), second = set.points(100_000)
  pairs = List.filled_by(2000, _ => (first.next(), second.next()))
  expect pairs == List.filled_by(2000, i => (some(u32(17 * i)), some(u32(100_011 + 17 * i))))
  expect pairs[1999] == (some(u32(33_983)), some(u32(133_994)))
}

test "a walk of a copy goes on after the original is emptied" {
  var original = specks()
  kept = copy original
  var walk = kept.points()
  expect List.filled_by(1100, _ => walk.next())[1099] == 18_683

  original.remove_range(0, 200_000)
  rest = (take walk).list()
  expect rest == List.filled_by(10_665, i => u32(18_700 + 17 * i)) and rest.last() == 199_988
  expect original.is_empty()
}
