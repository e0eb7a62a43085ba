// Edits copies of one set on all of the cores at once, while they share its pages and chunks.

import parallel
import pointset { PointSet }

const copies = 50_000
const stride = 131  // So the copies' edits are spread over a hundred chunks.

// Its points are those whose remainder by `period` is under `width`.
table Pattern | width: Int | period: Int {
  bitmaps     | 1          | 17
  arrays      | 1          | 100
  runs        | 20         | 500
}

fn Pattern.has(self, point: Size) -> Bool { point % @period < @width }

fn is_edited_alone(source: PointSet, pattern: Pattern, start: Size) -> Bool {
  var set = copy source
  set.flip_range(start, start + stride)
  set.size == source.size + stride - 2 * source.count_range(start, start + stride)
    and set.has(u32(start)) != pattern.has(start)
    and set.has(u32(start + stride)) == pattern.has(start + stride)
}

fn main() {
  for pattern in Pattern.all {
    points = List.filled_by(copies * stride + 1, i => u32(i)).filter(point => pattern.has(point))
    source = PointSet.of(points)
    checks = parallel.filled_by(copies, i => is_edited_alone(source, pattern, i * stride))
    if checks.find(false) is some(i) { panic("copy {i} has the wrong points") }
    if source.points().list() != points { panic("the source has changed") }
  }
}
