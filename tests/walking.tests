// Walks that start inside a chunk, or stop early.

import pointset { PointSet }
import sim
import ./layers { Layer, limit }

type Place = Int where 0 <= it <= limit

// A walk unpacks its points into a list, so its memory shows how far ahead it has worked.
test "a walk unpacks little more than is taken from it" (layer: Layer, start: Place) {
  set = PointSet.of(layer.plain().points())
  for (wanted, allowed) in [(1, 1024), (100, 8192)] {
    var taken = 0
    bytes = sim.bytes_allocated(() => {
      for _ in set.points(start) {
        taken += 1
        if taken == wanted { break }
      }
    })

    expect taken == min(wanted, set.count_range(start, limit)) and bytes <= allowed
  }
}
