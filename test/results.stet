// Measures what a result adds to the memory of its sources, when it leaves a dense layer's bitmaps
// as they were. A second copy of those would take 13 MB.

import pointset { PointSet }
import ../plain/scan { scan_size }
import ./resident { check_memory, skip_without_proc }

const shared_bytes = 200_000

fn check_result(edit kept: List<PointSet>, what: Str, expected: PointSet, make: fn() -> PointSet) {
  if make() != expected { panic("{what} has the wrong points") }
  check_memory(edit kept, what, shared_bytes, make)
}

fn main() {
  if skip_without_proc() { return }

  var kept = List<PointSet>()
  kept.reserve_exact(100_000)  // Moving this list would be mistaken for growth.

  // This is built without a large list, whose release would be mistaken for a saving.
  var dense = PointSet.new()
  for point in 0..scan_size by 17 { dense.add(u32(point)) }
  marks = List.filled_by(5883, i => u32(17_000 * i))
  inside = PointSet.of(marks)
  var outside = PointSet.of(marks.map(mark => mark + 1))
  more = dense.union(outside)
  if (dense.size, more.size) != (5_882_353, 5_888_236) { panic("the sources are wrong") }

  check_result(edit kept, "dense minus outside", dense, () => dense.difference(outside))
  check_result(edit kept, "dense or inside", dense, () => dense.union(inside))
  check_result(edit kept, "inside or dense", dense, () => inside.union(dense))
  check_result(edit kept, "dense and more", dense, () => dense.intersection(more))
  check_result(edit kept, "more and dense", dense, () => more.intersection(dense))

  outside.add(17)
  check_memory(edit kept, "dense minus outside, with 17", shared_bytes, () => {
    result = dense.difference(outside)
    if result.size != 5_882_352 { panic("the difference has {result.size} points") }
    result
  })

  check_memory(edit kept, "the same, with a point removed", shared_bytes, () => {
    var result = dense.difference(outside)
    result.remove(1_700_000)
    if result.size != 5_882_351 { panic("the edited difference has {result.size} points") }
    result
  })

  if not (dense.has(17) and dense.has(1_700_000)) { panic("a result has changed its source") }

  // These would otherwise be freed at their last use, and hide what's allocated after it.
  kept.append([dense, inside, outside, more])
  Console.print("{kept.sum(set => set.size)} points were held in all")
}
