import random
import sim
import tasks
import ./chunks/holder { most_offsets, most_runs }
import ./plain/bitmap as plain_bitmap { PlainBitmap }
import ./tests/layers { FarPlace, SmallLayer, Texture, limit }

fn PointSet.kinds(self) -> List<Str> {
  @pages.flat_map(entry => entry.page.chunks.map(chunk => chunk.form().kind().name))
}

// Comparing with a set that's built afresh also checks each chunk's form and tally. Every set that
// comes here is saved and loaded too.
fn expect_matches_plain(set: PointSet, plain: PlainBitmap) {
  points = plain.points()
  expect set.size == points.size and set.points().list() == points
  expect set == PointSet.of(points)
  bytes = set.save()
  expect PointSet.load(bytes) == set and bytes.size == set.saved_size()
}

test "an empty set has no points" {
  set = PointSet.new()
  expect set.is_empty() and set.size == 0 and not set.has(0)
  expect set.points().list() == [] and set.points(start: 7).list() == []
  expect set == PointSet.of([])
}

test "points can come in any order, and repeat" {
  set = PointSet.of([70_000, 5, 0xffff_ffff, 5, 0])
  expect set.points().list() == [0, 5, 70_000, 0xffff_ffff]
  expect set.size == 4 and set.has(0xffff_ffff) and not set.has(0xffff_fffe)
  expect set == PointSet.of([0, 0, 5, 70_000, 0xffff_ffff])
  expect set != PointSet.of([0, 6, 70_000, 0xffff_ffff])
}

test "each chunk takes the form that suits it" {
  plain = SmallLayer { textures: [:scatter, :noise, :patches], seed: 1 }.plain()
  expect PointSet.of(plain.points()).kinds() == ["array", "bitmap", "runs"]
}

test "a set has the points of its plain bitmap, in order" (layer: SmallLayer) {
  plain = layer.plain()
  points = plain.points()
  set = PointSet.of(points)
  expect set.size == plain.size() and set.points().list() == points

  var rng = random.new(layer.seed)
  for _ in 0..200 {
    point = rng.below(limit)
    expect set.has(u32(point)) == plain.has(point)
  }
}

test "rank counts the points below a number" {
  set = PointSet.of([0, 10, 11, 12, 65_536, 0xffff_ffff])
  ranks = [0, 1, 10, 11, 13, 65_536, 65_537, point_limit - 1, point_limit].map(n => set.rank(n))
  expect ranks == [0, 1, 1, 2, 4, 4, 5, 5, 6]
  expect set.count_range(10, 12) == 2 and set.count_range(11, 11) == 0
  expect set.count_range(0, point_limit) == 6 and PointSet.new().rank(9) == 0
}

test "a number to rank that isn't a bound is the caller's mistake" {
  sim.allow_panics(1)
  number = each(-1, point_limit + 1)
  expect tasks.isolated(() => PointSet.of([5]).rank(number)) fails tasks.StopReport { .. }
}

test "ranks and counts agree with a plain bitmap" (layer: SmallLayer) {
  plain = layer.plain()
  set = PointSet.of(plain.points())
  var rng = random.new(layer.seed)
  for start in [0, 63, 64, 65_535, 65_536, limit] + List.filled_by(20, _ => rng.below(limit)) {
    end = start + rng.below(limit - start + 1)
    expect set.rank(start) == plain.rank(start)
    expect set.count_range(start, end) == plain.rank(end) - plain.rank(start)
  }
}

test "the point of a rank, worked by hand" {
  set = PointSet.of([2, 3, 5, 8, 9])
  expect set.point_of_rank(0) == 2 and set.point_of_rank(4) == 9
  expect set.point_of_rank(each(5, point_limit)) is none
  expect PointSet.new().point_of_rank(0) is none
}

test "the highest point number can have either of the highest ranks" {
  var set = PointSet.of_range(0, point_limit)
  expect set.point_of_rank(4_294_967_295) == 4_294_967_295
  expect set.point_of_rank(point_limit) is none
  set.remove(7)
  expect set.point_of_rank(4_294_967_294) == 4_294_967_295
  expect set.point_of_rank(4_294_967_295) is none
}

test "a rank that isn't a bound is the caller's mistake" {
  sim.allow_panics(1)
  wanted = each(-1, point_limit + 1)
  expect tasks.isolated(() => PointSet.of([5]).point_of_rank(wanted)) fails tasks.StopReport { .. }
}

test "every rank has the point that a plain bitmap lists there" {
  texture = each(Texture.all)
  points =
    SmallLayer { textures: [texture, each(:empty, :dust), texture], seed: 1 }.plain().points()
  set = PointSet.of(points)
  for at, point in points { expect set.point_of_rank(at) == point }
  expect set.point_of_rank(points.size) is none
}

test "the four operations, worked by hand" {
  a = PointSet.of([1, 2, 70_000, 200_000])
  b = PointSet.of([2, 3, 140_000, 200_000, 0xffff_ffff])
  expect a.union(b).points().list() == [1, 2, 3, 70_000, 140_000, 200_000, 0xffff_ffff]
  expect a.intersection(b).points().list() == [2, 200_000]
  expect a.difference(b).points().list() == [1, 70_000]
  expect b.difference(a).points().list() == [3, 140_000, 0xffff_ffff]
  expect a.symmetric_difference(b).points().list() == [1, 3, 70_000, 140_000, 0xffff_ffff]
  expect a.difference(a) == PointSet.new() and a.symmetric_difference(a) == PointSet.new()
}

fn check_operations(left: PlainBitmap, right: PlainBitmap) {
  (a, b) = (PointSet.of(left.points()), PointSet.of(right.points()))
  expect_matches_plain(a.union(b), left.union(right))
  expect_matches_plain(a.intersection(b), left.intersection(right))
  expect_matches_plain(a.difference(b), left.difference(right))
  expect_matches_plain(a.symmetric_difference(b), left.symmetric_difference(right))
}

test "the four operations agree with a plain bitmap" (left: SmallLayer, right: SmallLayer) {
  check_operations(left.plain(), right.plain())
}

test "every texture of chunk combines with every other" {
  left = SmallLayer { textures: [:empty, each(Texture.all), :dust], seed: 1 }
  right = SmallLayer { textures: [:dust, each(Texture.all), :empty], seed: 2 }
  check_operations(left.plain(), right.plain())
}

test "adding and removing say whether they changed anything" {
  var set = PointSet.new()
  expect set.add(0xffff_ffff) and set.add(7) and not set.add(7)
  expect set == PointSet.of([7, 0xffff_ffff])
  expect not set.remove(8) and not set.remove(70_000)
  expect set.remove(7) and set.remove(0xffff_ffff)
  expect set == PointSet.new()
}

test "one point can change a chunk from any form to any other" {
  var dots = PointSet.of(List.filled_by(most_offsets, i => u32(2 * i)))
  var stripes = PointSet.of(List.filled_by(7 * most_runs, i => u32(i / 7 * 8 + i % 7)))
  var pair = PointSet.of([9998, 9999])
  expect dots.kinds() + stripes.kinds() + pair.kinds() == ["array", "runs", "array"]
  expect dots.add(10_000) and stripes.add(10_000) and pair.add(10_000)
  expect dots.kinds() + stripes.kinds() + pair.kinds() == ["bitmap", "bitmap", "runs"]
  expect dots.remove(10_000) and stripes.remove(10_000) and pair.remove(10_000)
  expect dots.kinds() + stripes.kinds() + pair.kinds() == ["array", "runs", "array"]
}

test "edits of single points agree with a plain bitmap" (layer: SmallLayer) {
  var plain = layer.plain(), rng = random.new(layer.seed)
  var set = PointSet.of(plain.points())
  for _ in 0..300 {
    // The edits are near the edge of a chunk, so that they touch each other.
    point = (rng.below(3) * 65_536 + rng.below(40) - 20).floor_mod(limit)
    is_in = rng.chance(0.5)
    has_changed = if is_in { set.add(u32(point)) } else { set.remove(u32(point)) }
    expect has_changed == (plain.has(point) != is_in)
    plain.put(point, is_in)
  }

  expect_matches_plain(set, plain)
}

test "range edits, worked by hand" {
  var set = PointSet.of_range(65_533, 65_540)
  set.remove_range(65_535, 65_537)
  set.flip_range(65_538, 65_542)
  set.add_range(3, 5)
  set.add_range(9, 9)
  expect set == PointSet.of([3, 4, 65_533, 65_534, 65_537, 65_540, 65_541])
}

type RangeCall = of_range | count_range | add_range | remove_range | flip_range

fn RangeCall.make(self, start: Bound, end: Bound) {
  var set = PointSet.of([5])
  match self {
    :of_range => _ = PointSet.of_range(start, end)
    :count_range => _ = set.count_range(start, end)
    :add_range => set.add_range(start, end)
    :remove_range => set.remove_range(start, end)
    :flip_range => set.flip_range(start, end)
  }
}

test "a range that ends before it starts is the caller's mistake" {
  sim.allow_panics(1)
  call = each(RangeCall.all)
  call.make(5, 6)
  expect tasks.isolated(() => call.make(6, 5)) fails tasks.StopReport { .. }
}

test "a range that ends where it starts makes the empty set" {
  bound = each(5, point_limit)
  set = PointSet.of_range(bound, bound)
  expect set == PointSet.new() and set.save().size == 13
}

test "a range can cover every point number" {
  var set = PointSet.of([0, 70_000, 0xffff_ffff])
  set.flip_range(0, point_limit)
  expect set.size == point_limit - 3 and set.rank(point_limit - 1) == point_limit - 3
  expect set.points(start: 0xffff_fffd).list() == [0xffff_fffd, 0xffff_fffe]
  set.add_range(0, point_limit)
  set.flip_range(point_limit, point_limit)
  expect set == PointSet.of_range(0, point_limit) and set.size == point_limit
  set.remove_range(1, point_limit - 1)
  expect set == PointSet.of([0, 0xffff_ffff])
}

// A place in a small layer, near the edge of a chunk or near a fixed spot inside one.
type NearPlace { chunk: Int where 0 <= it <= 3, inside: Inside, shift: i8 }
type Inside = Int where 0 <= it <= 2

fn NearPlace.bound(self) -> Bound {
  (@chunk * 65_536 + [0, 1000, 30_000][@inside] + @shift).clamp(0, limit)
}

type Slot = Int where 0 <= it < 3

type Action =
  | add(NearPlace)
  | remove(NearPlace)
  | add_range(NearPlace, NearPlace)
  | remove_range(NearPlace, NearPlace)
  | flip_range(NearPlace, NearPlace)
  | copy_of(Slot)
  | combine(Operation, Slot, Slot)

type Steps = List<(Slot, Action)> where it.size <= 12

fn in_order(a: NearPlace, b: NearPlace) -> (Bound, Bound) {
  (min(a.bound(), b.bound()), max(a.bound(), b.bound()))
}

fn take_step(edit sets: [PointSet], edit plains: [PlainBitmap], slot: Slot, action: Action) {
  match action {
    :add(place) => {
      point = place.bound() % limit
      expect sets[slot].add(u32(point)) == not plains[slot].has(point)
      plains[slot].put(point, true)
    }
    :remove(place) => {
      point = place.bound() % limit
      expect sets[slot].remove(u32(point)) == plains[slot].has(point)
      plains[slot].put(point, false)
    }
    :add_range(a, b) => {
      (start, end) = in_order(a, b)
      sets[slot].add_range(start, end)
      plains[slot].put_range(start, end, true)
    }
    :remove_range(a, b) => {
      (start, end) = in_order(a, b)
      sets[slot].remove_range(start, end)
      plains[slot].put_range(start, end, false)
    }
    :flip_range(a, b) => {
      (start, end) = in_order(a, b)
      sets[slot].flip_range(start, end)
      plains[slot].flip_range(start, end)
    }
    :copy_of(other) => (sets[slot], plains[slot]) = (copy sets[other], copy plains[other])
    :combine(operation, a, b) => (sets[slot], plains[slot]) = match operation {
      :union => (sets[a].union(sets[b]), plains[a].union(plains[b]))
      :intersection => (sets[a].intersection(sets[b]), plains[a].intersection(plains[b]))
      :difference => (sets[a].difference(sets[b]), plains[a].difference(plains[b]))
      :symmetric_difference =>
        (sets[a].symmetric_difference(sets[b]), plains[a].symmetric_difference(plains[b]))
    }
  }
}

// Results become the operands of later steps, and all three sets are checked at the end, so an edit
// that reached a chunk shared with another set would show.
test "any series of steps agrees with plain bitmaps" (layers: [SmallLayer; 3], steps: Steps) {
  var plains = layers.map(layer => layer.plain())
  var sets = plains.map(plain => PointSet.of(plain.points()))
  for (slot, action) in steps {
    take_step(edit sets, edit plains, slot, action)
    expect sets[slot].size == plains[slot].size()
  }

  for slot, set in sets { expect_matches_plain(set, plains[slot]) }
}

test "a result and the sets that it came from never change each other" {
  plain = SmallLayer { textures: [:scatter, :noise, :patches], seed: 1 }.plain()
  var source = PointSet.of(plain.points())
  var results = [
    source.union(PointSet.new()),
    source.intersection(PointSet.of_range(0, limit)),
    source.difference(PointSet.new()),
    PointSet.new().symmetric_difference(source),
    copy source,
  ]

  for edit result in results {
    for key in 0..3 { result.flip_range(key * 65_536 + 5, key * 65_536 + 90) }
    expect_matches_plain(source, plain)
  }

  kept = source.union(PointSet.new())
  for key in 0..3 { source.flip_range(key * 65_536 + 5, key * 65_536 + 90) }
  expect_matches_plain(kept, plain)
  expect results.all(result => result == source)
}

test "removing a point from a full chunk leaves the other full chunks alone" {
  var set = PointSet.of_range(0, limit)
  set.remove(70_000)
  expect set.has(70_000 - 65_536) and set.has(70_000 + 65_536) and set.size == limit - 1
}

test "full pages come to share their memory, but are edited one by one" {
  var set = PointSet.new()
  for start in 0..3 * page_size by page_size / 2 { set.add_range(start, start + page_size / 2) }
  if each(false, true) { set = PointSet.load(set.save()) }
  expect set == PointSet.of_range(0, 3 * page_size)

  set.remove(page_size + 7)
  expect set.has(7) and set.has(2 * page_size + 7) and set.size == 3 * page_size - 1
  set.add(page_size + 7)
  set.remove(7)
  expect set.has(page_size + 7) and set.rank(2 * page_size) == 2 * page_size - 1
}

type FarRanges = List<(Operation, FarPlace, FarPlace)> where it.size <= 6

// No plain bitmap has room for every page. So this one has a bit for each stretch between two
// neighboring bounds, whose points are all in a set or all out of it.
fn far_set(ranges: FarRanges, page_keys: [Int; 6], bounds: [Bound]) -> (PointSet, PlainBitmap) {
  var set = PointSet.new(), plain = PlainBitmap.new(bounds.size)
  for (operation, a, b) in ranges {
    (one, other) = (a.bound(page_keys), b.bound(page_keys))
    (start, end) = (min(one, other), max(one, other))
    (first, last) = (bounds.count(bound => bound < start), bounds.count(bound => bound < end))
    match operation {
      :union | :intersection => {
        set.add_range(start, end)
        plain.put_range(first, last, true)
      }
      :difference => {
        set.remove_range(start, end)
        plain.put_range(first, last, false)
      }
      :symmetric_difference => {
        set.flip_range(start, end)
        plain.flip_range(first, last)
      }
    }
  }

  (set, plain)
}

fn check_stretches(set: PointSet, plain: PlainBitmap, bounds: [Bound]) {
  var rank = 0, afresh = PointSet.new()
  for at in 0..bounds.size - 1 {
    (start, end) = (bounds[at], bounds[at + 1])
    expect set.has(u32(start)) == plain.has(at) and set.has(u32(end - 1)) == plain.has(at)
    expect set.rank(start) == rank
    next = plain.points().first_where(later => later >= at).map(later => u32(bounds[later]))
    expect set.points(u32(start)).first() == next and set.point_of_rank(rank) == next
    if plain.has(at) {
      rank += end - start
      expect set.point_of_rank(rank - 1) == u32(end - 1)
      afresh.add_range(start, end)
    }
  }

  expect set.size == rank and set == afresh
}

test "edits, operations and ranks agree across pages" (left: FarRanges, right: FarRanges) {
  // Some of the pages have others between them, and they're at either end of the number range.
  page_keys = each([0, 1, 2, 5, 8, 9], [2039, 2040, 2041, 2044, 2047, 2048])
  places = (left + right).flat_map(((_, a, b)) => [a.bound(page_keys), b.bound(page_keys)])
  bounds = Set.of(places + [0, point_limit]).keys().sorted()
  (a, plain_a) = far_set(left, page_keys, bounds)
  (b, plain_b) = far_set(right, page_keys, bounds)
  check_stretches(a.union(b), plain_a.union(plain_b), bounds)
  check_stretches(a.intersection(b), plain_a.intersection(plain_b), bounds)
  check_stretches(a.difference(b), plain_a.difference(plain_b), bounds)
  check_stretches(a.symmetric_difference(b), plain_a.symmetric_difference(plain_b), bounds)
  check_stretches(a, plain_a, bounds)
  check_stretches(b, plain_b, bounds)
}

// The sizes are on each side of those at which a list is gathered in another way.
test "a list gives the same set in any order" {
  set_time_limit(120s)
  var rng = random.new(1), plain = PlainBitmap.new(3 * page_size)
  span = each(100, chunk_size, 3 * page_size)
  var points = List.filled_by(each(2, 64, 65, 200, 3000, 70_000), _ => u32(rng.below(span)))
  for point in points { plain.put(point, true) }
  set = PointSet.of(points)
  expect_matches_plain(set, plain)
  points.sort()
  expect PointSet.of(points) == set

  // A list that's nearly in order can look sorted to a binary search.
  for _ in 0..3 {
    var nearly = copy points
    nearly.swap(rng.below(points.size), rng.below(points.size))
    expect PointSet.of(nearly) == set
  }

  points.reverse()
  expect PointSet.of(points) == set
}

type Pick = Int where 0 <= it < 7

test "a few points at the edges of chunks and pages can come in any order" (picks: List<Pick>) {
  places = [0, 1, chunk_size, page_size - 1, page_size, 2 * page_size, point_limit - 1]
  points = picks.map(pick => u32(places[pick]))
  expect PointSet.of(points).points().list() == Set.of(points).keys().sorted()
}

test "a chunk combines with itself, with part of itself, and with another of the same size" {
  whole = SmallLayer { textures: [:scatter, :noise, :patches], seed: 1 }.plain()
  var part = copy whole, shifted = PlainBitmap.new(limit)
  for key in 0..3 { part.put_range(key * 65_536, key * 65_536 + 9000, false) }
  for point in whole.points() { shifted.put(point ^ 0xffff, true) }
  other = each([copy whole, part, shifted])
  check_operations(whole, other)
  check_operations(other, whole)
}
