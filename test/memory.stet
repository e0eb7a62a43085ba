// Measures the memory that sparse and unbroken selections really hold. A plain bitmap of the same
// scan takes 12,500,000 bytes.

import pointset { PointSet }
import random
import ../plain/scan { scan_size }
import ./resident { check_memory, skip_without_proc }

// What each kind of selection may take, however it was reached.
const unbroken_bytes = 8000
const sparse_bytes = 160_000

fn main() {
  if skip_without_proc() { return }

  var rng = random.new(1), kept = List<PointSet>()
  kept.reserve_exact(100_000)  // Moving this list would be mistaken for growth.
  sparse = List.filled_by(10_000, _ => u32(rng.below(scan_size)))

  // This is built without a large list, whose release would be mistaken for a saving.
  var dense = PointSet.new()
  for point in 0..scan_size by 17 { dense.add(u32(point)) }
  nearly_dense = dense.symmetric_difference(PointSet.of(sparse))
  whole = PointSet.of_range(0, scan_size)
  inverse = whole.difference(dense)
  (saved_whole, saved_sparse) = (whole.save(), PointSet.of(sparse).save())

  check_memory(edit kept, "the whole scan", unbroken_bytes, () => PointSet.of_range(0, scan_size))
  check_memory(edit kept, "the same, loaded", unbroken_bytes, () => loaded(saved_whole))
  check_memory(edit kept, "the same, from a dense layer and its inverse", unbroken_bytes, () => {
    dense.union(inverse)
  })

  check_memory(edit kept, "the same, painted in strokes", unbroken_bytes, () => {
    var set = PointSet.new()
    for start in 0..scan_size by 500_000 { set.add_range(start, start + 500_000) }
    set
  })

  check_memory(edit kept, "the same, painted over a dense layer", unbroken_bytes, () => {
    var set = copy dense
    set.add_range(0, scan_size)
    set
  })

  check_memory(edit kept, "the same, with holes made and mended", unbroken_bytes, () => {
    var set = PointSet.of_range(0, scan_size)
    for point in sparse[..200] { set.remove(point) }
    for point in sparse[..200] { set.add(point) }
    set
  })

  check_memory(edit kept, "10,000 scattered points", sparse_bytes, () => PointSet.of(sparse))
  check_memory(edit kept, "the same, loaded", sparse_bytes, () => loaded(saved_sparse))
  check_memory(edit kept, "the same, left over from two dense layers", sparse_bytes, () => {
    dense.symmetric_difference(nearly_dense)
  })

  check_memory(edit kept, "a dense layer, erased down to a few points", sparse_bytes, () => {
    var set = copy dense
    for start in 0..scan_size by 1000 { set.remove_range(start + 1, start + 1000) }
    set
  })

  // These would otherwise be freed at their last use, and hide what's allocated after it.
  kept.append([dense, nearly_dense, inverse])
  Console.print("{kept.sum(set => set.size)} points were held in all")
}

fn loaded(bytes: [u8]) -> PointSet {
  PointSet.load(bytes) catch e { panic("{e}") }
}
