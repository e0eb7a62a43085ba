// Measures what a step of undo adds to the memory of its sources, on a layer of each form. A second
// copy of the dense layer would take 13 MB, of the thin one 3.2 MB, and of the striped one 1.4 MB.

import pointset { PointSet }
import ../plain/scan { multiples, scan_size, stripes }
import ./gauge { Gauge, with_gauge }

// What a step may take if it changed two chunks at most, or 48 of them. Each of the thin layer's
// becomes a bitmap.
const shared_bytes = 200_000
const striped_bytes = 300_000
const thin_bytes = 600_000

// What a step should give.
type Outcome = equals(read PointSet) | size(Int)

fn check_step(
  edit gauge: Gauge,
  what: Str,
  allowed: Int,
  outcome: Outcome,
  make: fn() -> PointSet,
) {
  is_right = match outcome {
    :equals(layer) => make() == layer
    :size(size) => make().size == size
  }

  if not is_right { panic("{what} has the wrong points") }
  gauge.check(what, allowed, make)
}

fn check_bitmaps(edit gauge: Gauge) {
  (dense, inside) = (multiples(17, scan_size), multiples(17_000, scan_size))
  var outside = PointSet.of(inside.points().map(mark => mark + 1))
  more = dense.union(outside)
  if (dense.size, more.size) != (5_882_353, 5_888_236) { panic("the sources are wrong") }

  same = Outcome.equals(dense)
  check_step(edit gauge, "dense minus outside", shared_bytes, same, () => dense.difference(outside))
  check_step(edit gauge, "dense or inside", shared_bytes, same, () => dense.union(inside))
  check_step(edit gauge, "inside or dense", shared_bytes, same, () => inside.union(dense))
  check_step(edit gauge, "dense and more", shared_bytes, same, () => dense.intersection(more))
  check_step(edit gauge, "more and dense", shared_bytes, same, () => more.intersection(dense))

  outside.add(17)
  check_step(edit gauge, "dense minus outside, with 17", shared_bytes, :size(5_882_352), () => {
    dense.difference(outside)
  })

  check_step(edit gauge, "the same, with a point removed", shared_bytes, :size(5_882_351), () => {
    var result = dense.difference(outside)
    result.remove(1_700_000)
    result
  })

  if not (dense.has(17) and dense.has(1_700_000)) { panic("a result has changed its source") }
  gauge.keep([dense, inside, outside, more])
}

fn check_arrays(edit gauge: Gauge, marks: PointSet, extras: PointSet) {
  thin = multiples(64, scan_size)
  gauge.check("the thin layer itself", 4_000_000, () => multiples(64, scan_size))

  (same, more) = (Outcome.equals(thin), Outcome.size(1_562_548))
  check_step(edit gauge, "thin or extras", thin_bytes, more, () => thin.union(extras))
  check_step(edit gauge, "extras or thin", thin_bytes, more, () => extras.union(thin))
  check_step(
    edit gauge,
    "thin xor extras",
    thin_bytes,
    more,
    () => thin.symmetric_difference(extras),
  )
  check_step(
    edit gauge,
    "thin, with extras added",
    thin_bytes,
    more,
    () => one_by_one(thin, extras),
  )
  check_step(edit gauge, "thin or marks", shared_bytes, same, () => thin.union(marks))
  check_step(edit gauge, "thin minus extras", shared_bytes, same, () => thin.difference(extras))

  if thin.size != 1_562_500 { panic("the thin layer is wrong") }
  gauge.keep([thin])
}

fn check_runs(edit gauge: Gauge, marks: PointSet, extras: PointSet) {
  striped = stripes(200, 300, scan_size)
  (same, more, fewer) =
    (Outcome.equals(striped), Outcome.size(66_666_748), Outcome.size(66_666_652))
  check_step(edit gauge, "striped or extras", striped_bytes, more, () => striped.union(extras))
  check_step(
    edit gauge,
    "striped minus marks",
    striped_bytes,
    fewer,
    () => striped.difference(marks),
  )
  check_step(edit gauge, "striped, with extras added", striped_bytes, more, () => {
    one_by_one(striped, extras)
  })

  check_step(edit gauge, "striped or marks", shared_bytes, same, () => striped.union(marks))

  if striped.size != 66_666_700 { panic("the striped layer is wrong") }
  gauge.keep([striped])
}

fn one_by_one(layer: PointSet, extras: PointSet) -> PointSet {
  var set = copy layer
  for point in extras.points() { set.add(point) }
  set
}

fn main() {
  with_gauge((edit gauge) => {
    marks = multiples(2_112_000, scan_size)
    extras = PointSet.of(marks.points().map(mark => mark + 251))
    check_arrays(edit gauge, marks, extras)
    check_runs(edit gauge, marks, extras)
    check_bitmaps(edit gauge)
    if marks.size != 48 { panic("the marks are wrong") }
  })
}
