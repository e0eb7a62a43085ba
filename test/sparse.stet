// Measures the memory that a sparse selection really holds, however it was reached.

import pointset { PointSet }
import ../plain/scan { multiples, scan_size, scattered }
import ./gauge { Gauge, sparse_bytes, with_gauge }

fn check_sparse(edit gauge: Gauge) {
  (sparse, dense) = (scattered(10_000), multiples(17, scan_size))
  nearly_dense = dense.symmetric_difference(PointSet.of(sparse))
  saved = PointSet.of(sparse).save()

  gauge.check("10,000 scattered points", sparse_bytes, () => PointSet.of(sparse))
  gauge.check("the same, loaded", sparse_bytes, () => PointSet.load(saved))
  gauge.check("the same, left over from two dense layers", sparse_bytes, () => {
    dense.symmetric_difference(nearly_dense)
  })

  gauge.check("a dense layer, erased down to a few points", sparse_bytes, () => {
    var set = copy dense
    for start in 0..scan_size by 1000 { set.remove_range(start + 1, start + 1000) }
    set
  })

  gauge.keep([dense, nearly_dense])
}

fn main() { with_gauge(check_sparse) }
