// Made-up layers over a scan of a hundred million points, for tests and benchmarks.

import pointset { PointSet }
import random { Rng }
import ./bitmap { PlainBitmap }

pub const scan_size = 100_000_000

// The sizes that each layer is drawn with.
pub table ScanLayer | longest_stretch: Int | longest_gap: Int {
  stalactites       | 1                    | 20_000
  scatter           | 1                    | 200
  thick_spray       | 1                    | 32
  noise             | 3                    | 3
  floor             | 400                  | 1200
  scan_lines        | 30                   | 60
  chambers          | 10_000_000           | 10_000_000
}

pub fn ScanLayer.plain(self, seed: Int) -> PlainBitmap {
  var rng = random.stream(seed, Int(self))
  first = rng.below(@longest_gap)
  drawn(first, @longest_stretch, @longest_gap, edit rng)
}

// A series of stretches and gaps from `first` on, each of a random size up to these.
pub fn drawn(first: Int, longest_stretch: Int, longest_gap: Int, edit rng: Rng) -> PlainBitmap {
  var plain = PlainBitmap.new(scan_size), start = first
  while start < scan_size {
    end = min(start + 1 + rng.below(longest_stretch), scan_size)
    plain.put_range(start, end, true)
    start = end + 1 + rng.below(longest_gap)
  }

  plain
}

// Picks each of the scan's points with these odds.
pub fn one_in(odds: Int, edit rng: Rng) -> List<u32> {
  var points = List<u32>()
  for point in 0..scan_size {
    if rng.below(odds) == 0 { points.push(u32(point)) }
  }

  points
}

// Some points from anywhere in the scan, in no order.
pub fn scattered(count: Int) -> List<u32> {
  var rng = random.new(1)
  List.filled_by(count, _ => u32(rng.below(scan_size)))
}

// This needs no large list, whose release would be mistaken for a saving.
pub fn multiples(step: Int, end: Int) -> PointSet {
  var set = PointSet.new()
  for point in 0..end by step { set.add(u32(point)) }
  set
}

// The points below `end` whose remainder by `period` is under `width`.
pub fn stripes(width: Int, period: Int, end: Int) -> PointSet {
  var set = PointSet.new()
  for start in 0..end by period { set.add_range(start, min(start + width, end)) }
  set
}

pub table Operation    | sign: Str {
  union                | "or"
  intersection         | "and"
  difference           | "minus"
  symmetric_difference | "xor"
}

pub fn Operation.of_sets(self, a: PointSet, b: PointSet) -> PointSet {
  match self {
    :union => a.union(b)
    :intersection => a.intersection(b)
    :difference => a.difference(b)
    :symmetric_difference => a.symmetric_difference(b)
  }
}

pub fn Operation.of_plain(self, a: PlainBitmap, b: PlainBitmap) -> PlainBitmap {
  match self {
    :union => a.union(b)
    :intersection => a.intersection(b)
    :difference => a.difference(b)
    :symmetric_difference => a.symmetric_difference(b)
  }
}

// Panics unless the set has exactly the bitmap's points, in order, and loads back.
pub fn check_against_plain(what: Str, set: PointSet, plain: PlainBitmap) {
  var count = 0, previous = -1
  for point in set.points() {
    if point <= previous or not plain.has(point) { panic("{what}: point {point} is wrong") }
    previous = point
    count += 1
  }

  if count != plain.size() or count != set.size { panic("{what}: the count is wrong") }
  if PointSet.load(set.save()) != set { panic("{what}: it doesn't load back") }
}
