// Narrowing a layer to a part, and widening one from it.

import pointset { OutsidePart, PointSet, point_limit }
import ../plain/bitmap { PlainBitmap }
import ./layers { FarPlace, SmallLayer, Texture, limit }

// Comparing with a set that's built afresh also checks each chunk's form and tally.
fn expect_points(set: PointSet, points: [u32]) {
  afresh = PointSet.of(points)
  expect set.size == points.size and set == afresh and set.save() == afresh.save()
}

fn refusal(layer: PointSet, part: PointSet) -> u32? {
  _ = layer.widen_from(part) catch e { return e.number }
  none
}

fn check_carried(layer: PlainBitmap, part: PlainBitmap) {
  (layer_set, part_set) = (PointSet.of(layer.points()), PointSet.of(part.points()))
  narrowed = layer_set.narrow_to(part_set)
  expect_points(narrowed, layer.narrow_to(part).points())
  expect_points(narrowed.widen_from(part_set), layer.intersection(part).points())

  if layer.points().first_where(number => number >= part_set.size) is some(lowest) {
    expect refusal(layer_set, part_set) == lowest
  }

  var inside = copy layer
  inside.put_range(part_set.size, limit, false)
  widened = PointSet.of(inside.points()).widen_from(part_set)
  expect_points(widened, inside.widen_from(part).points())
  expect_points(widened.narrow_to(part_set), inside.points())
}

test "a small part, worked by hand" {
  part = PointSet.of([2, 3, 5, 8, 9])
  expect_points(PointSet.of([0, 3, 4, 8, 9, 20]).narrow_to(part), [1, 3, 4])
  expect_points(PointSet.of([1, 3, 4]).widen_from(part), [3, 8, 9])
}

test "widening is refused with the lowest number that isn't below the part's size" {
  part = PointSet.of([2, 3, 5, 8, 9])
  expect PointSet.of([1, 5, 7]).widen_from(part) fails OutsidePart { number: 5 }
  expect PointSet.of([1, 7, 9]).widen_from(part) fails OutsidePart { number: 7 }
  expect PointSet.of([0]).widen_from(PointSet.new()) fails OutsidePart { number: 0 }
  expect "{OutsidePart { number: 5 }}"
    == "the layer has number 5, and the part has no point of that rank"
}

test "the empty part makes an empty scan" {
  layer = each([PointSet.new(), PointSet.of([0, 70_000]), PointSet.of_range(0, point_limit)])
  expect layer.narrow_to(PointSet.new()) == PointSet.new()
  expect PointSet.new().narrow_to(layer) == PointSet.new()
  expect PointSet.new().widen_from(layer) == PointSet.new()
}

test "deleting two ranges" {
  var part = PointSet.of_range(0, 100_000_000)
  part.remove_range(10_000_000, 10_000_003)
  part.remove_range(40_000_000, 41_000_000)
  narrowed = PointSet.of_range(20_000_000, 55_000_000).narrow_to(part)
  expected = PointSet.of_range(19_999_997, 53_999_997)
  expect narrowed == expected and narrowed.save() == expected.save()
  expect narrowed.widen_from(part)
    == PointSet.of_range(20_000_000, 40_000_000).union(PointSet.of_range(41_000_000, 55_000_000))
}

test "appending a scan" {
  part = PointSet.of_range(100_000_000, point_limit)
  var layer = PointSet.of([0, 65_536, 4_194_967_295])
  expect_points(layer.widen_from(part), [100_000_000, 100_065_536, 4_294_967_295])
  layer.add(4_194_967_296)
  expect layer.widen_from(part) fails OutsidePart { number: 4_194_967_296 }
}

test "a part can have all 2^32 numbers, or all but one" {
  all = PointSet.of_range(0, point_limit)
  expect all.narrow_to(all) == all and all.widen_from(all) == all

  part = all.difference(PointSet.of([7]))
  expect all.narrow_to(part) == PointSet.of_range(0, 4_294_967_295)
  expect PointSet.of_range(0, 4_294_967_295).widen_from(part) == part
  expect all.widen_from(part) fails OutsidePart { number: 4_294_967_295 }
  expect_points(PointSet.of([6, 7, 8, 0xffff_ffff]).narrow_to(part), [6, 7, 0xffff_fffe])
}

test "a layer that's its own part is the whole of the smaller scan" (layer: SmallLayer) {
  part = PointSet.of(layer.plain().points())
  whole = PointSet.of_range(0, part.size)
  expect part.narrow_to(part) == whole and whole.widen_from(part) == part
}

test "any layer and part agree with plain bitmaps" (
  layer: SmallLayer,
  part: SmallLayer,
  is_deleted: Bool,
) {
  var plain = part.plain()
  if is_deleted { plain.flip_range(0, limit) }
  check_carried(layer.plain(), plain)
}

test "every texture of layer is carried by every texture of part" {
  set_time_limit(120s)
  (layer, part) = (each(Texture.all), each(Texture.all))
  check_carried(
    SmallLayer { textures: [layer, layer, :dust], seed: 1 }.plain(),
    SmallLayer { textures: [part, part, :full], seed: 2 }.plain(),
  )
}

// These are at either end of the number range.
const page_keys = [0, 1, 2, 2046, 2047, 2048]

type FarPlaces = List<FarPlace> where it.size <= 12

// The set changes at each of the places, so it's made of ranges of any length.
fn changing_at(places: [FarPlace]) -> PointSet {
  var set = PointSet.new()
  for place in places { set.flip_range(place.bound(page_keys), point_limit) }
  set
}

// No plain bitmap has room for these. But between two neighboring places, the part's points are all
// in the layer or all out of it, and they keep together.
test "ranges are carried across pages" (layer_places: FarPlaces, part_places: FarPlaces) {
  (layer, part) = (changing_at(layer_places), changing_at(part_places))
  places = (layer_places + part_places).map(place => place.bound(page_keys))
  bounds = Set.of(places + [point_limit]).keys().sorted()
  var expected = PointSet.new(), count = 0
  for at in 0..bounds.size - 1 {
    (first, size) = (u32(bounds[at]), bounds[at + 1] - bounds[at])
    if not part.has(first) { continue }
    if layer.has(first) { expected.add_range(count, count + size) }
    count += size
  }

  expect layer.narrow_to(part) == expected
  expect expected.widen_from(part) == layer.intersection(part)
  expect refusal(layer, part) == layer.points(part.size).first()
}

type FewPoints = List<u32> where it.size <= 16

test "a part can be spread thinly over the whole number range" (
  kept: FewPoints,
  others: FewPoints,
) {
  part = Set.of(kept + others).keys().sorted()
  ranks = List.filled_by(part.size, at => u32(at)).filter(at => kept.has(part[at]))
  expect_points(PointSet.of(kept).narrow_to(PointSet.of(part)), ranks)
  expect PointSet.of(ranks).widen_from(PointSet.of(part)) == PointSet.of(kept)
}
