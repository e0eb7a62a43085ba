import random
import ./plain/bitmap { PlainBitmap }
import ./tests/layers { Layer, Texture, limit }

fn PointSet.kinds(self) -> List<Str> { @chunks.map(chunk => chunk.form.value.kind().name) }

// Comparing with a set that's built afresh also checks each chunk's form and tally.
fn check_same(set: PointSet, plain: PlainBitmap) {
  points = plain.points()
  expect set.size == points.size and set.points().list() == points
  expect set == PointSet.of(points)
}

test "an empty set has no points" {
  set = PointSet.new()
  expect set.is_empty() and set.size == 0 and not set.has(0)
  expect set.points().list() == [] and set.points(start: 7).list() == []
  expect set == PointSet.of([])
}

test "points can come in any order, and repeat" {
  set = PointSet.of([70_000, 5, 0xffff_ffff, 5, 0])
  expect set.points().list() == [0, 5, 70_000, 0xffff_ffff]
  expect set.size == 4 and set.has(0xffff_ffff) and not set.has(0xffff_fffe)
  expect set == PointSet.of([0, 0, 5, 70_000, 0xffff_ffff])
  expect set != PointSet.of([0, 6, 70_000, 0xffff_ffff])
}

test "each chunk takes the form that suits it" {
  plain = Layer { textures: [:scatter, :noise, :patches], seed: 1 }.plain()
  expect PointSet.of(plain.points()).kinds() == ["array", "bitmap", "runs"]
}

test "a set has the points of its plain bitmap, in order" (layer: Layer) {
  plain = layer.plain()
  points = plain.points()
  set = PointSet.of(points)
  expect set.size == plain.size() and set.points().list() == points

  var rng = random.new(layer.seed)
  for _ in 0..200 {
    point = rng.below(limit)
    expect set.has(u32(point)) == plain.has(point)
  }
}

test "iteration can start at any number" (points: List<u32>, start: u32) {
  in_order = Set.of(points).keys().sorted()
  set = PointSet.of(points)
  for from in points + [start] {
    for near in [from -% 1, from, from +% 1] {
      expect set.points(near).list() == in_order.filter(point => point >= near)
    }
  }
}

test "rank counts the points below a number" {
  set = PointSet.of([0, 10, 11, 12, 65_536, 0xffff_ffff])
  ranks = [0, 1, 10, 11, 13, 65_536, 65_537, point_limit - 1, point_limit].map(n => set.rank(n))
  expect ranks == [0, 1, 1, 2, 4, 4, 5, 5, 6]
  expect set.count_range(10, 12) == 2 and set.count_range(11, 11) == 0
  expect set.count_range(0, point_limit) == 6 and PointSet.new().rank(9) == 0
}

test "ranks and counts agree with a plain bitmap" (layer: Layer) {
  plain = layer.plain()
  set = PointSet.of(plain.points())
  var rng = random.new(layer.seed)
  for start in [0, 63, 64, 65_535, 65_536, limit] + List.filled_by(20, _ => rng.below(limit)) {
    end = start + rng.below(limit - start + 1)
    expect set.rank(start) == plain.rank(start)
    expect set.count_range(start, end) == plain.rank(end) - plain.rank(start)
  }
}

test "the four operations, worked by hand" {
  a = PointSet.of([1, 2, 70_000, 200_000])
  b = PointSet.of([2, 3, 140_000, 200_000, 0xffff_ffff])
  expect a.union(b).points().list() == [1, 2, 3, 70_000, 140_000, 200_000, 0xffff_ffff]
  expect a.intersection(b).points().list() == [2, 200_000]
  expect a.difference(b).points().list() == [1, 70_000]
  expect b.difference(a).points().list() == [3, 140_000, 0xffff_ffff]
  expect a.symmetric_difference(b).points().list() == [1, 3, 70_000, 140_000, 0xffff_ffff]
  expect a.difference(a) == PointSet.new() and a.symmetric_difference(a) == PointSet.new()
}

fn check_operations(left: PlainBitmap, right: PlainBitmap) {
  (a, b) = (PointSet.of(left.points()), PointSet.of(right.points()))
  check_same(a.union(b), left.union(right))
  check_same(a.intersection(b), left.intersection(right))
  check_same(a.difference(b), left.difference(right))
  check_same(a.symmetric_difference(b), left.symmetric_difference(right))
}

test "the four operations agree with a plain bitmap" (left: Layer, right: Layer) {
  check_operations(left.plain(), right.plain())
}

test "every texture of chunk combines with every other" {
  left = Layer { textures: [:empty, each(Texture.all), :dust], seed: 1 }
  right = Layer { textures: [:dust, each(Texture.all), :empty], seed: 2 }
  check_operations(left.plain(), right.plain())
}

test "adding and removing say whether they changed anything" {
  var set = PointSet.new()
  expect set.add(0xffff_ffff) and set.add(7) and not set.add(7)
  expect set == PointSet.of([7, 0xffff_ffff])
  expect not set.remove(8) and not set.remove(70_000)
  expect set.remove(7) and set.remove(0xffff_ffff)
  expect set == PointSet.new()
}

test "one point can change a chunk from any form to any other" {
  var dots = PointSet.of(List.filled_by(4096, i => u32(2 * i)))
  var stripes = PointSet.of(List.filled_by(3 * 2047, i => u32(i / 3 * 4 + i % 3)))
  var pair = PointSet.of([9998, 9999])
  expect dots.kinds() + stripes.kinds() + pair.kinds() == ["array", "runs", "array"]
  expect dots.add(10_000) and stripes.add(10_000) and pair.add(10_000)
  expect dots.kinds() + stripes.kinds() + pair.kinds() == ["bitmap", "bitmap", "runs"]
  expect dots.remove(10_000) and stripes.remove(10_000) and pair.remove(10_000)
  expect dots.kinds() + stripes.kinds() + pair.kinds() == ["array", "runs", "array"]
}

test "edits of single points agree with a plain bitmap" (layer: Layer) {
  var plain = layer.plain(), rng = random.new(layer.seed)
  var set = PointSet.of(plain.points())
  for _ in 0..300 {
    // The edits are near the edge of a chunk, so that they touch each other.
    point = (rng.below(3) * 65_536 + rng.below(40) - 20).floor_mod(limit)
    is_in = rng.chance(0.5)
    has_changed = if is_in { set.add(u32(point)) } else { set.remove(u32(point)) }
    expect has_changed == (plain.has(point) != is_in)
    plain.put(point, is_in)
  }

  check_same(set, plain)
}
