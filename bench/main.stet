// Times the package on made-up layers over a hundred million points, beside a plain bitmap.

import pointset { PointSet }
import random
import ../plain/scan { Operation, ScanLayer, scan_size }

// Returns the time that some work takes, and adds its answer to a total so that it isn't dropped.
fn time(edit total: Int, work: fn() -> Int) -> Duration {
  start = Clock.monotonic()
  total += work()
  Clock.monotonic() - start
}

fn cell(time: Duration) -> Text { (time.float_seconds() * 1e3).to_fixed(2).pad_start(9) }

fn time_operations(edit total: Int) {
  left_plains = ScanLayer.all.map(layer => layer.plain(1))
  right_plains = ScanLayer.all.map(layer => layer.plain(2))
  lefts = left_plains.map(plain => PointSet.of(plain.points()))
  rights = right_plains.map(plain => PointSet.of(plain.points()))

  Console.print("\nms for an operation and its count")
  Console.print(" ".repeat(26) + Operation.all.map(each => each.sign.pad_start(9)).join(""))
  var set_time = 0s, plain_time = 0s
  for i, left in ScanLayer.all {
    for j, right in ScanLayer.all {
      var line = "{left.name}, {right.name}".pad_end(26)
      for operation in Operation.all {
        taken = time(edit total, () => operation.of_sets(lefts[i], rights[j]).size)
        set_time += taken
        line.add(cell(taken))
        plain_time += time(
          edit total,
          () => operation.of_plain(left_plains[i], right_plains[j]).size(),
        )
      }

      Console.print(line)
    }
  }

  count = ScanLayer.all.size * ScanLayer.all.size * Operation.all.size
  Console.print("{count} operations took {set_time}, and {plain_time} on plain bitmaps")
}

fn time_layer(edit total: Int, layer: ScanLayer) {
  var rng = random.new(1), points = layer.plain(1).points()
  places = List.filled_by(100_000, _ => u32(rng.below(scan_size)))
  var set = PointSet.of(points)
  bytes = set.save()

  var line = layer.name.pad_end(12) + set.size.with_commas().pad_start(11)
  line.add(bytes.size.with_commas().pad_start(11))
  line.add(cell(time(edit total, () => PointSet.of(points).size)))
  rng.shuffle(edit points)
  line.add(cell(time(edit total, () => PointSet.of(points).size)))
  line.add(cell(time(edit total, () => {
    var sum = 0
    for point in set.points() { sum += point }
    sum
  })))

  line.add(cell(time(edit total, () => set.save().size)))
  line.add(cell(time(edit total, () => PointSet.load(bytes).size catch e { panic("{e}") })))
  line.add(cell(time(edit total, () => places.count(place => set.has(place)))))
  line.add(cell(time(edit total, () => places.sum(place => set.rank(place)))))
  line.add(cell(time(edit total, () => places.count(place => set.add(place) or set.remove(place)))))
  line.add(cell(time(edit total, () => {
    for place in places { set.flip_range(place, Int(place) + 100) }
    set.size
  })))

  Console.print(line)
}

fn main() {
  var total = 0
  Console.print("ms for a whole layer, and in the last four columns for 100,000 calls")
  titles = ["build", "shuffled", "iterate", "save", "load", "has", "rank", "toggle", "flip 100"]
  Console.print(
    "points".pad_start(23)
      + "bytes".pad_start(11)
      + titles.map(title => title.pad_start(9)).join("")
  )
  for layer in ScanLayer.all { time_layer(edit total, layer) }
  time_operations(edit total)
  Console.print("The answers add up to {total}")
}
