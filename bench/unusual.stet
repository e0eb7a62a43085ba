// Times tiny sets, and sets that are unlike a scan's layers, since tuning can make those slower.

import pointset { PointSet, point_limit }
import random

// Calls work with each number up to `calls`, and prints its answers' total so that it isn't
// dropped.
fn time(what: Str, calls: Int, work: fn(Int) -> Int) {
  var total = 0
  start = Clock.monotonic()
  for call in 0..calls { total += work(call) }
  micros = (Clock.monotonic() - start).float_seconds() * 1e6 / F64(calls)
  Console.print("{what.pad_end(50)}{micros.to_fixed(3).pad_start(12)} us   ({total})")
}

fn round_trip(set: PointSet) -> Int {
  PointSet.load(set.save()).size catch e { panic("{e}") }
}

fn time_tiny_sets() {
  (a, b) = (PointSet.of([1, 5, 9]), PointSet.of([5, 6, 7, 8]))
  time("tiny: build from three points", 1_000_000, i => PointSet.of([u32(i), 7, 3]).size)
  time("tiny: build from a range", 1_000_000, i => PointSet.of_range(i, i + 10).size)
  time("tiny: union", 1_000_000, _ => a.union(b).size)
  time("tiny: rank", 1_000_000, i => a.rank(i % 12))
  time("tiny: iterate", 1_000_000, i => a.points(u32(i % 2)).count())
  time("tiny: save and load", 1_000_000, _ => round_trip(a))
}

fn time_wide_sets() {
  var rng = random.new(1), set = PointSet.new()
  points = List.filled_by(200_000, _ => u32(rng.below(point_limit)))
  (few, others) = (PointSet.of(points[..500]), PointSet.of(points[500..1000]))
  time("all 2^32 numbers: build from 200,000 points", 20, _ => PointSet.of(points).size)
  time("all 2^32 numbers: build from 500 points", 1000, _ => PointSet.of(points[..500]).size)
  time("all 2^32 numbers: union of 500 and 500", 1000, _ => few.union(others).size)
  time("all 2^32 numbers: add, from the top down", 65_536, i => {
    Int(set.add(u32((65_535 - i) * 65_536)))
  })

  time("all 2^32 numbers: add at random", points.size, i => Int(set.add(points[i])))
  time("all 2^32 numbers: rank", 20_000, i => set.rank(points[i]))
  time("all 2^32 numbers: save and load", 20, _ => round_trip(set))
}

fn time_edits() {
  for count in [1024, 4096] {
    var set = PointSet.of(List.filled_by(count, i => u32(3 * i)))
    time("toggle a chunk's point number {count + 1}", 100_000, _ => {
      Int(set.add(60_000) or set.remove(60_000))
    })
  }

  var set = PointSet.new()
  time("add every third point, in order", 3_000_000, i => Int(set.add(u32(3 * i))))
  time("find the first point from a place", 20_000, i => set.points(u32(400 * i)).first() else 0)
}

fn main() {
  time_tiny_sets()
  time_wide_sets()
  time_edits()
}
