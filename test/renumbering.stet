// Narrows and widens layers of a hundred million points, checks their points, and measures what
// the results add to the memory of their sources.

import pointset { PointSet }
import ../plain/scan { ScanLayer, check_against_plain, multiples, scan_size }
import ./gauge { Gauge, sparse_bytes, unbroken_bytes, with_gauge }

const late_deletion_bytes = 400_000

// Widening may take as much, but here it also shares the later chunks, since they repeat.
const restored_bytes = 80_000

fn check(is_right: Bool, what: Str) {
  if not is_right { panic("{what} is wrong") }
}

fn widened(layer: PointSet, part: PointSet) -> PointSet {
  layer.widen_from(part) catch e { panic("{e}") }
}

fn check_preview(dense: PointSet) {
  part = multiples(20, scan_size)
  narrowed = dense.narrow_to(part)
  check(narrowed.size == 294_118 and narrowed == multiples(17, 5_000_000), "the preview's layer")
  painted = widened(PointSet.of_range(1000, 1003), part)
  check(painted == PointSet.of([20_000, 20_020, 20_040]), "the painted range")
}

fn check_outliers(edit gauge: Gauge, scan: PointSet, dense: PointSet) {
  outliers = multiples(128, scan_size)
  part = scan.difference(outliers)
  check(part.point_of_rank(126) == 127 and part.point_of_rank(127) == 129, "the point of a rank")
  check(scan.narrow_to(part) == PointSet.of_range(0, 99_218_750), "the scan without outliers")

  narrowed = dense.narrow_to(part)
  check(narrowed.size == 5_836_397, "the count without outliers")
  ends = [0, 1, 2, 5_836_396].map(rank => narrowed.point_of_rank(rank))
  check(ends == [16, 33, 50, 99_218_734], "dense without outliers")
  check(widened(narrowed, part) == dense.difference(outliers), "dense, widened again")

  // The part is broken in every chunk, and these results aren't.
  gauge.check("the scan, narrowed", unbroken_bytes, () => scan.narrow_to(part))
  sparse = outliers.union(multiples(10_001, scan_size))
  gauge.check("10,000 points, narrowed", sparse_bytes, () => sparse.narrow_to(part))
  gauge.keep([outliers, part, narrowed, sparse])
}

fn check_late_deletion(edit gauge: Gauge, scan: PointSet, dense: PointSet) {
  part = scan.difference(PointSet.of([99_000_000]))
  var narrowed = dense.narrow_to(part), restored = widened(narrowed, part)
  check(narrowed.size == 5_882_353, "the count after a late deletion")
  check(narrowed.point_of_rank(5_882_352) == 99_999_983, "the last point")
  check(restored == dense, "the restored layer")

  gauge.check("a late deletion", late_deletion_bytes, () => dense.narrow_to(part))
  gauge.check("the same, undone", restored_bytes, () => widened(narrowed, part))
  check(narrowed.remove(17) and restored.remove(17) and dense.has(17), "the source of an edit")
}

// Unlike a test, a script really shares its work among the cores.
fn check_with_plain(layer: ScanLayer, part: ScanLayer) {
  (plain_layer, plain_part) = (layer.plain(1), part.plain(2))
  part_set = PointSet.of(plain_part.points())
  narrowed = PointSet.of(plain_layer.points()).narrow_to(part_set)
  what = "{layer.name} in {part.name}"
  check_against_plain("{what}, narrowed", narrowed, plain_layer.narrow_to(plain_part))
  check_against_plain(
    "{what}, widened",
    widened(narrowed, part_set),
    plain_layer.intersection(plain_part),
  )
}

fn main() {
  with_gauge((edit gauge) => {
    (scan, dense) = (PointSet.of_range(0, scan_size), multiples(17, scan_size))
    check_late_deletion(edit gauge, scan, dense)
    check_outliers(edit gauge, scan, dense)
    check_preview(dense)
    check_with_plain(:thick_spray, :scan_lines)
  })
}
