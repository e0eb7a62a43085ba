// What it costs to keep a set for undo, which is whatever an edit of its copy allocates.

import pointset { PointSet }
import sim
import ../chunks/offsets { chunk_size }
import ../chunks/page { page_size, slot_count }
import ./layers { Layer, limit }

const bitmap_bytes = chunk_size / 8

fn bytes_to_edit(original: PointSet, change: fn(edit PointSet)) -> Int {
  var set = copy original
  bytes = sim.bytes_allocated(() => change(edit set))

  // Using the original here keeps it until the edit is over.
  expect set.symmetric_difference(original).is_empty() == (set == original)
  bytes
}

// Every 17th number, which makes each chunk a bitmap.
fn speckled(chunks: Int) -> PointSet {
  PointSet.of(List.filled_by(chunks * chunk_size / 17, i => u32(17 * i)))
}

test "a stroke that changes nothing copies nothing" {
  specks = speckled(1)
  expect bytes_to_edit(specks, (edit set) => set.remove_range(1, 17)) == 0

  gaps = PointSet.of_range(0, chunk_size).difference(specks)
  expect bytes_to_edit(gaps, (edit set) => set.add_range(1, 17)) == 0
}

type Brush = paint | erase

fn Brush.stroke(self, edit set: PointSet, start: Int, end: Int) {
  if self is :paint { set.add_range(start, end) } else { set.remove_range(start, end) }
}

// The stroke goes over three chunks, of which the last is in another page. In the chunks that are
// `done`, it has been made once already.
test "a stroke pays only for the chunks that it changes" (
  layer: Layer,
  brush: Brush,
  margins: (u16, u16),
  done: [Bool; 3],
) {
  base = page_size - 2 * chunk_size
  edges = [base + margins.0, base + chunk_size, page_size, base + limit - margins.1]
  var original = PointSet.of(layer.plain().points().map(point => u32(base + point)))
  for at in 0..3 {
    if done[at] { brush.stroke(edit original, edges[at], edges[at + 1]) }
  }

  changed = [0, 1, 2].filter(at => {
    var set = copy original
    brush.stroke(edit set, edges[at], edges[at + 1])
    set != original
  })

  needed = bytes_to_edit(original, (edit set) => {
    for at in changed { brush.stroke(edit set, edges[at], edges[at + 1]) }
  })

  expect bytes_to_edit(original, (edit set) => brush.stroke(edit set, edges[0], edges[3])) <= needed
}

test "an edit of one point copies one bitmap and one page, however large the set is" {
  bytes = bytes_to_edit(speckled(slot_count), (edit set) => { set.add(1) })
  expect bitmap_bytes <= bytes < 2 * bitmap_bytes

  // The list of pages is copied too.
  expect bytes_to_edit(speckled(4 * slot_count), (edit set) => { set.add(1) }) <= bytes + 100
}
