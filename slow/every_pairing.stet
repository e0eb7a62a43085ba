// Runs each operation on each pair of layers over a hundred million points, and compares the result
// with a plain bitmap's, point by point.

import pointset { PointSet }
import ../plain/scan { Operation, ScanLayer, check_against_plain }

fn main() {
  plains = ScanLayer.all.map(layer => layer.plain(1))
  sets = plains.map(plain => PointSet.of(plain.points()))
  for right in ScanLayer.all {
    right_plain = right.plain(2)
    right_set = PointSet.of(right_plain.points())
    for i, left in ScanLayer.all {
      for operation in Operation.all {
        set = operation.of_sets(sets[i], right_set)
        plain = operation.of_plain(plains[i], right_plain)
        check_against_plain("{left.name} {operation.sign} {right.name}", set, plain)
      }
    }
  }

  Console.print("Every pairing agrees with a plain bitmap.")
}
