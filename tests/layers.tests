// Made-up layers over three chunks, for comparing a PointSet with a plain bitmap, and bounds to
// try.

import pointset { Bound, PointSet, point_limit }
import random
import ../chunks/holder { most_offsets, most_runs }
import ../chunks/offsets { chunk_size }
import ../chunks/page { page_size }
import ../plain/bitmap { PlainBitmap }

pub const limit = 3 * 65_536

// What one chunk of a layer looks like. The last four are a few points from a change of form, in
// memory or when it's saved.
pub type Texture =
  | empty
  | full
  | dust
  | scatter
  | noise
  | patches
  | most_dots
  | most_stripes
  | most_saved_dots
  | most_saved_stripes

pub data SmallLayer { textures: [Texture; 3], seed: u16 }

pub fn SmallLayer.plain(self) -> PlainBitmap {
  var plain = PlainBitmap.new(limit), rng = random.new(@seed)
  for key, texture in @textures {
    // Each stretch has this many points at most, and is followed by a gap.
    (count, size, gap) = match texture {
      :empty => (0, 1, 1)
      :full => (1, 65_536, 1)
      :dust => (5, 1, 20_000)
      :scatter => (600, 1, 200)
      :noise => (5000, 3, 20)
      :patches => (60, 300, 1800)
      :most_dots => (most_offsets - 2 + rng.below(5), 1, 10)
      :most_stripes => (most_runs - 2 + rng.below(5), 7, 10)
      :most_saved_dots => (4094 + rng.below(5), 1, 10)
      :most_saved_stripes => (2045 + rng.below(5), 4, 10)
    }

    var start = key * 65_536 + rng.below(2) * (gap - 1)
    for _ in 0..count {
      end = min(start + size, (key + 1) * 65_536)
      for point in start..end { plain.put(point, true) }
      start = end + 1 + rng.below(gap)
    }
  }

  plain
}

// The 11,765 multiples of 17 below 200,000.
pub fn specks() -> PointSet { PointSet.of(List.filled_by(11_765, i => u32(17 * i))) }

// Any bound of a small layer.
pub type SmallBound = Int where 0 <= it <= limit

// A place near the edge of a word, a chunk or a page, in one of six pages that may be far apart.
pub data FarPlace { page: Int where 0 <= it < 6, slot: Int where 0 <= it < 3, shift: i8 }

pub fn FarPlace.bound(self, page_keys: [Int; 6]) -> Bound {
  base = page_keys[@page] * page_size + [0, 1, 31][@slot] * chunk_size
  (base + @shift).clamp(0, point_limit)
}
