// Measures what a step of undo adds to the memory of its sources, on a layer of each form. A second
// copy of the dense layer would take 13 MB, of the thin one 3.2 MB, and of the striped one 1.4 MB.

import pointset { PointSet }
import ../plain/scan { multiples, scan_size, stripes }
import ./gauge { Gauge, with_gauge }

// What a step may take if it changed two chunks at most, or 48 of them. Each of the thin layer's
// becomes a bitmap.
const shared_bytes = 200_000
const striped_bytes = 300_000
const thin_bytes = 600_000

// What a step should give, and the bytes that it may take.
data Expected { outcome: Outcome, allowed: Int }
type Outcome = equals(read PointSet) | size(Int)

fn Expected.check(self, edit gauge: Gauge, what: Str, make: fn() -> PointSet) {
  is_right = match @outcome {
    :equals(layer) => make() == layer
    :size(size) => make().size == size
  }

  if not is_right { panic("{what} has the wrong points") }
  gauge.check(what, @allowed, make)
}

fn check_bitmaps(edit gauge: Gauge) {
  (dense, inside) = (multiples(17, scan_size), multiples(17_000, scan_size))
  var outside = PointSet.of(inside.points().map(mark => mark + 1))
  more = dense.union(outside)
  if (dense.size, more.size) != (5_882_353, 5_888_236) { panic("the sources are wrong") }

  same = Expected { outcome: :equals(dense), allowed: shared_bytes }
  same.check(edit gauge, "dense minus outside", () => dense.difference(outside))
  same.check(edit gauge, "dense or inside", () => dense.union(inside))
  same.check(edit gauge, "inside or dense", () => inside.union(dense))
  same.check(edit gauge, "dense and more", () => dense.intersection(more))
  same.check(edit gauge, "more and dense", () => more.intersection(dense))

  outside.add(17)
  one_fewer = Expected { outcome: :size(5_882_352), allowed: shared_bytes }
  two_fewer = Expected { outcome: :size(5_882_351), allowed: shared_bytes }
  one_fewer.check(edit gauge, "dense minus outside, with 17", () => dense.difference(outside))
  two_fewer.check(edit gauge, "the same, with a point removed", () => {
    var result = dense.difference(outside)
    result.remove(1_700_000)
    result
  })

  if not (dense.has(17) and dense.has(1_700_000)) { panic("a result has changed its source") }
  gauge.keep([dense, inside, outside, more])
}

fn check_arrays(edit gauge: Gauge, marks: PointSet, extras: PointSet) {
  thin = multiples(64, scan_size)
  gauge.check("the thin layer itself", 4_000_000, () => multiples(64, scan_size))

  same = Expected { outcome: :equals(thin), allowed: shared_bytes }
  more = Expected { outcome: :size(1_562_548), allowed: thin_bytes }
  more.check(edit gauge, "thin or extras", () => thin.union(extras))
  more.check(edit gauge, "extras or thin", () => extras.union(thin))
  more.check(edit gauge, "thin xor extras", () => thin.symmetric_difference(extras))
  more.check(edit gauge, "thin, with extras added", () => one_by_one(thin, extras))
  same.check(edit gauge, "thin or marks", () => thin.union(marks))
  same.check(edit gauge, "thin minus extras", () => thin.difference(extras))

  if thin.size != 1_562_500 { panic("the thin layer is wrong") }
  gauge.keep([thin])
}

fn check_runs(edit gauge: Gauge, marks: PointSet, extras: PointSet) {
  striped = stripes(200, 300, scan_size)
  same = Expected { outcome: :equals(striped), allowed: shared_bytes }
  more = Expected { outcome: :size(66_666_748), allowed: striped_bytes }
  fewer = Expected { outcome: :size(66_666_652), allowed: striped_bytes }
  more.check(edit gauge, "striped or extras", () => striped.union(extras))
  fewer.check(edit gauge, "striped minus marks", () => striped.difference(marks))
  more.check(edit gauge, "striped, with extras added", () => one_by_one(striped, extras))
  same.check(edit gauge, "striped or marks", () => striped.union(marks))

  if striped.size != 66_666_700 { panic("the striped layer is wrong") }
  gauge.keep([striped])
}

fn one_by_one(layer: PointSet, extras: PointSet) -> PointSet {
  var set = copy layer
  for point in extras.points() { set.add(point) }
  set
}

fn main() {
  with_gauge((edit gauge) => {
    marks = multiples(2_112_000, scan_size)
    extras = PointSet.of(marks.points().map(mark => mark + 251))
    check_arrays(edit gauge, marks, extras)
    check_runs(edit gauge, marks, extras)
    check_bitmaps(edit gauge)
    if marks.size != 48 { panic("the marks are wrong") }
  })
}
