// Measures the memory that an unbroken selection really holds, however it was reached. A plain
// bitmap of the same scan takes 12,500,000 bytes.

import pointset { PointSet }
import ../plain/scan { multiples, scan_size, scattered }
import ./gauge { Gauge, unbroken_bytes, with_gauge }

fn check_unbroken(edit gauge: Gauge) {
  (sparse, dense) = (scattered(10_000), multiples(17, scan_size))
  whole = PointSet.of_range(0, scan_size)
  (inverse, saved) = (whole.difference(dense), whole.save())

  gauge.check("the whole scan", unbroken_bytes, () => PointSet.of_range(0, scan_size))
  gauge.check("the same, loaded", unbroken_bytes, () => PointSet.load(saved))
  gauge.check("the same, from a dense layer and its inverse", unbroken_bytes, () => {
    dense.union(inverse)
  })

  gauge.check("the same, painted in strokes", unbroken_bytes, () => {
    var set = PointSet.new()
    for start in 0..scan_size by 500_000 { set.add_range(start, start + 500_000) }
    set
  })

  gauge.check("the same, painted over a dense layer", unbroken_bytes, () => {
    var set = copy dense
    set.add_range(0, scan_size)
    set
  })

  gauge.check("the same, with holes made and mended", unbroken_bytes, () => {
    var set = PointSet.of_range(0, scan_size)
    for point in sparse[..200] { set.remove(point) }
    for point in sparse[..200] { set.add(point) }
    set
  })

  gauge.keep([dense, inverse])
}

fn main() { with_gauge(check_unbroken) }
