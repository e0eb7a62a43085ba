// Measures what a step of undo adds to the memory of a layer whose chunks are lists. A second copy
// of the thin layer would take 3.2 MB, and one of the striped layer 1.4 MB.

import pointset { PointSet }
import ../plain/scan { multiples, scan_size, stripes }
import ./resident { check_memory, skip_without_proc }

// What a step may take if it changed no chunk, or 48 of them. Each of the thin layer's becomes a
// bitmap.
const unchanged_bytes = 200_000
const striped_bytes = 300_000
const thin_bytes = 600_000

fn check_thin(edit kept: List<PointSet>, what: Str, make: fn() -> PointSet) {
  if make().size != 1_562_548 { panic("{what} has the wrong size") }
  check_memory(edit kept, what, thin_bytes, make)
}

fn check_striped(edit kept: List<PointSet>, what: Str, size: Int, make: fn() -> PointSet) {
  if make().size != size { panic("{what} has the wrong size") }
  check_memory(edit kept, what, striped_bytes, make)
}

fn check_unchanged(edit kept: List<PointSet>, what: Str, layer: PointSet, make: fn() -> PointSet) {
  if make() != layer { panic("{what} has the wrong points") }
  check_memory(edit kept, what, unchanged_bytes, make)
}

fn one_by_one(layer: PointSet, extras: PointSet) -> PointSet {
  var set = copy layer
  for point in extras.points() { set.add(point) }
  set
}

fn main() {
  if skip_without_proc() { return }

  var kept = List<PointSet>()
  kept.reserve_exact(100_000)  // Moving this list would be mistaken for growth.
  marks = multiples(2_112_000, scan_size)
  extras = PointSet.of(marks.points().map(mark => mark + 251))
  (thin, striped) = (multiples(64, scan_size), stripes(200, 300, scan_size))

  check_memory(edit kept, "the thin layer itself", 4_000_000, () => multiples(64, scan_size))
  check_thin(edit kept, "thin or extras", () => thin.union(extras))
  check_thin(edit kept, "extras or thin", () => extras.union(thin))
  check_thin(edit kept, "thin xor extras", () => thin.symmetric_difference(extras))
  check_thin(edit kept, "thin, with extras added", () => one_by_one(thin, extras))
  check_unchanged(edit kept, "thin or marks", thin, () => thin.union(marks))
  check_unchanged(edit kept, "thin minus extras", thin, () => thin.difference(extras))

  check_striped(edit kept, "striped or extras", 66_666_748, () => striped.union(extras))
  check_striped(edit kept, "striped minus marks", 66_666_652, () => striped.difference(marks))
  check_striped(edit kept, "striped, with extras added", 66_666_748, () => {
    one_by_one(striped, extras)
  })

  check_unchanged(edit kept, "striped or marks", striped, () => striped.union(marks))
  if (marks.size, thin.size, striped.size) != (48, 1_562_500, 66_666_700) {
    panic("the sources are wrong")
  }

  // These would otherwise be freed at their last use, and hide what's allocated after it.
  kept.append([marks, extras, thin, striped])
  Console.print("{kept.sum(set => set.size)} points were held in all")
}
