// Times narrowing, widening and the point of a rank, and panics if one is over its limit.
// test/times.sh builds and runs it.

import pointset { PointSet, point_limit }
import random
import ../plain/scan { ScanLayer, scan_size, stripes }
import ./timing { Patience, check_time }

const call_allowed = 100ms
const lookup_allowed = 1us
const lookups = 10_000
const patience = Patience { least_tries: 5, most_tries: 200 }

fn cell(number: F64) -> Text { number.to_fixed(2).pad_start(9) }

fn time_both_ways(edit total: Int, what: Str, layer: PointSet, part: PointSet) {
  inside = layer.intersection(PointSet.of_range(0, part.size))
  narrowing = check_time("narrowing {what}", call_allowed, patience, () => {
    total += layer.narrow_to(part).size
  })

  widening = check_time("widening {what}", call_allowed, patience, () => {
    total += inside.widen_from(part).size catch e { panic("{e}") }
  })

  Console.print(
    what.pad_end(42) + cell(narrowing.float_seconds() * 1e3) + cell(widening.float_seconds() * 1e3)
  )
}

// Each try looks up new ranks, so that the last try's aren't waiting in the cache.
fn time_lookups(edit total: Int, what: Str, set: PointSet) {
  var rng = random.new(1)
  taken = check_time("finding points in {what}", lookup_allowed * lookups, patience, () => {
    for _ in 0..lookups {
      total += set.point_of_rank(rng.below(set.size)) else panic("no point")
    }
  })

  Console.print(what.pad_end(42) + cell(taken.float_seconds() * 1e6 / F64(lookups)))
}

fn main() {
  var total = 0
  layers = ScanLayer.all.map(layer => (layer.name, PointSet.of(layer.plain(1).points())))
  var parts = ScanLayer.all.map(layer => (layer.name, PointSet.of(layer.plain(2).points())))
  scan = PointSet.of_range(0, scan_size)
  parts.push(("all but scatter", scan.difference(parts[Int(ScanLayer.scatter)].1)))
  parts.push(("every other point", PointSet.of(List.filled_by(scan_size / 2, at => u32(2 * at)))))
  parts.push(("a scan's range", PointSet.of_range(12_345, scan_size + 12_345)))

  Console.print("ms for a layer and a part".pad_end(42) + "   narrow    widen")
  for (layer_name, layer) in layers {
    for (part_name, part) in parts {
      time_both_ways(edit total, "{layer_name}, {part_name}", layer, part)
    }
  }

  all = PointSet.of_range(0, point_limit)
  nearly_all = all.difference(PointSet.of([7]))
  time_both_ways(edit total, "all 2^32 numbers, all but one", all, nearly_all)
  time_both_ways(edit total, "all but one, all but one", nearly_all, nearly_all)

  Console.print("\nus for the point of a rank")
  for (name, part) in parts { time_lookups(edit total, name, part) }
  time_lookups(edit total, "all but one", nearly_all)

  // Each chunk has 256 runs, which is the slowest form to find a rank in.
  time_lookups(edit total, "the longest lists of runs", stripes(200, 256, scan_size))
  Console.print("The answers add up to {total}")
}
