// What it costs to keep a set for undo, which is whatever an edit of its copy allocates.

import pointset { PointSet }
import sim
import ../chunks/offsets { chunk_size }

fn bytes_to_edit(original: PointSet, change: fn(edit PointSet)) -> Int {
  var set = copy original
  bytes = sim.bytes_allocated(() => change(edit set))

  // Using the original here keeps it until the edit is over.
  expect set.symmetric_difference(original).is_empty() == (set == original)
  bytes
}

// Every 17th number, which makes each chunk a bitmap.
fn speckled(chunks: Int) -> PointSet {
  PointSet.of(List.filled_by(chunks * chunk_size / 17, i => u32(17 * i)))
}

test "a stroke that changes nothing copies nothing" {
  specks = speckled(1)
  expect bytes_to_edit(specks, (edit set) => set.remove_range(1, 17)) == 0

  gaps = PointSet.of_range(0, chunk_size).difference(specks)
  expect bytes_to_edit(gaps, (edit set) => set.add_range(1, 17)) == 0
}
