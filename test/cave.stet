// Builds a cave scan's layers at full size, and compares them and every operation on them with
// plain bitmaps. Unlike a test, a script really shares its work among the cores.

import pointset { PointSet }
import random
import ../plain/bitmap { PlainBitmap }
import ../plain/cave { CaveLayer, Source }
import ../plain/scan { Operation, check_against_plain, scan_size }

fn plain_of(source: Source) -> PlainBitmap {
  var plain = PlainBitmap.new(scan_size)
  match source {
    :points(points) => {
      for point in points { plain.put(point, true) }
    }
    :ranges(ranges) => {
      for (start, end) in ranges { plain.put_range(start, end, true) }
    }
  }

  plain
}

fn main() {
  var sets = List<PointSet>(), plains = List<PlainBitmap>(), rng = random.new(1)
  for layer in CaveLayer.all {
    var source = layer.source()
    (set, plain) = (source.set(), plain_of(source))
    check_against_plain(layer.name, set, plain)
    if set.save() != plain.saved() { panic("{layer.name}: the saved bytes are wrong") }
    if edit source is :points(points) {
      rng.shuffle(edit points)
      if PointSet.of(points) != set { panic("{layer.name}: shuffling changed the set") }
    }

    sets.push(set)
    plains.push(plain)
  }

  for i, left in CaveLayer.all {
    for j, right in CaveLayer.all {
      for operation in Operation.all {
        set = operation.of_sets(sets[i], sets[j])
        plain = operation.of_plain(plains[i], plains[j])
        number = rng.below(scan_size)
        if set.size != plain.size() or set.rank(number) != plain.rank(number) {
          panic("{left.name} {operation.sign} {right.name}: a count is wrong")
        }
      }
    }
  }

  Console.print("Every layer and every operation agrees with a plain bitmap.")
}
