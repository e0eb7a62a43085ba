// Made-up layers over three chunks, for comparing a PointSet with a plain bitmap.

import random
import ../plain/bitmap { PlainBitmap }

pub const limit = 3 * 65_536

// What one chunk of a layer looks like. The last two are a few points from a change of form.
pub type Texture = empty | full | dust | scatter | noise | patches | most_dots | most_stripes

pub data Layer { textures: [Texture; 3], seed: u16 }

pub fn Layer.plain(self) -> PlainBitmap {
  var plain = PlainBitmap.new(limit), rng = random.new(@seed)
  for key, texture in @textures {
    // Each stretch has this many points at most, and is followed by a gap.
    (count, size, gap) = match texture {
      :empty => (0, 1, 1)
      :full => (1, 65_536, 1)
      :dust => (5, 1, 20_000)
      :scatter => (3000, 1, 40)
      :noise => (5000, 3, 20)
      :patches => (60, 300, 1800)
      :most_dots => (4094 + rng.below(5), 1, 10)
      :most_stripes => (2045 + rng.below(5), 4, 10)
    }

    var start = key * 65_536 + rng.below(2) * (gap - 1)
    for _ in 0..count {
      end = min(start + size, (key + 1) * 65_536)
      for point in start..end { plain.put(point, true) }
      start = end + 1 + rng.below(gap)
    }
  }

  plain
}
