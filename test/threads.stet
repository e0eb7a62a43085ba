// Edits copies of one set on all of the cores at once, while they share its pages and bitmaps.

import parallel
import pointset { PointSet }

const copies = 50_000
const stride = 131  // So the copies' edits are spread over a hundred chunks.

fn is_edited_alone(source: PointSet, start: Int) -> Bool {
  var set = copy source
  set.flip_range(start, start + stride)
  set.size == source.size + stride - 2 * source.count_range(start, start + stride)
    and set.has(u32(start)) != (start % 17 == 0)
    and set.has(u32(start + stride)) == ((start + stride) % 17 == 0)
}

fn main() {
  points = List.filled_by(copies * stride / 17 + 1, i => u32(17 * i))
  source = PointSet.of(points)
  checks = parallel.filled_by(copies, i => is_edited_alone(source, i * stride))
  if checks.find(false) is some(i) { panic("copy {i} has the wrong points") }
  if source.points().list() != points { panic("the source has changed") }
}
