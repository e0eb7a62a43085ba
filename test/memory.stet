// Measures the memory that sparse and unbroken selections really hold. A plain bitmap of the same
// scan takes 12,500,000 bytes.

import pointset { PointSet }
import random
import ../plain/scan { multiples, scan_size }
import ./gauge { Gauge, sparse_bytes, unbroken_bytes, with_gauge }

fn check_selections(edit gauge: Gauge) {
  var rng = random.new(1)
  sparse = List.filled_by(10_000, _ => u32(rng.below(scan_size)))
  dense = multiples(17, scan_size)
  nearly_dense = dense.symmetric_difference(PointSet.of(sparse))
  whole = PointSet.of_range(0, scan_size)
  inverse = whole.difference(dense)
  (saved_whole, saved_sparse) = (whole.save(), PointSet.of(sparse).save())

  gauge.check("the whole scan", unbroken_bytes, () => PointSet.of_range(0, scan_size))
  gauge.check("the same, loaded", unbroken_bytes, () => loaded(saved_whole))
  gauge.check("the same, from a dense layer and its inverse", unbroken_bytes, () => {
    dense.union(inverse)
  })

  gauge.check("the same, painted in strokes", unbroken_bytes, () => {
    var set = PointSet.new()
    for start in 0..scan_size by 500_000 { set.add_range(start, start + 500_000) }
    set
  })

  gauge.check("the same, painted over a dense layer", unbroken_bytes, () => {
    var set = copy dense
    set.add_range(0, scan_size)
    set
  })

  gauge.check("the same, with holes made and mended", unbroken_bytes, () => {
    var set = PointSet.of_range(0, scan_size)
    for point in sparse[..200] { set.remove(point) }
    for point in sparse[..200] { set.add(point) }
    set
  })

  gauge.check("10,000 scattered points", sparse_bytes, () => PointSet.of(sparse))
  gauge.check("the same, loaded", sparse_bytes, () => loaded(saved_sparse))
  gauge.check("the same, left over from two dense layers", sparse_bytes, () => {
    dense.symmetric_difference(nearly_dense)
  })

  gauge.check("a dense layer, erased down to a few points", sparse_bytes, () => {
    var set = copy dense
    for start in 0..scan_size by 1000 { set.remove_range(start + 1, start + 1000) }
    set
  })

  gauge.keep([dense, nearly_dense, inverse])
}

fn loaded(bytes: [u8]) -> PointSet {
  PointSet.load(bytes) catch e { panic("{e}") }
}

fn main() { with_gauge(check_selections) }
