// One plain, uncompressed bitmap, which says what each of a PointSet's answers should be. It's only
// for tests and benchmarks, and shares no code with the package.

pub type PlainBitmap { words: List<u64> }

// Makes an empty bitmap with room for the points below a limit.
pub fn PlainBitmap.new(limit: Size) -> PlainBitmap {
  PlainBitmap { words: List.filled(limit.ceil_div(64), u64(0)) }
}

pub fn PlainBitmap.has(self, point: Size) -> Bool { (@words[point / 64] >> (point % 64)) & 1 == 1 }

pub fn PlainBitmap.put(edit self, point: Size, is_in: Bool) {
  if @has(point) != is_in { @words[point / 64] ^= u64(1) << (point % 64) }
}

pub fn PlainBitmap.put_range(edit self, start: Size, end: Size, is_in: Bool) {
  for point in start..end { @put(point, is_in) }
}

pub fn PlainBitmap.flip_range(edit self, start: Size, end: Size) {
  for point in start..end { @put(point, not @has(point)) }
}

pub fn PlainBitmap.union(self, other: PlainBitmap) -> PlainBitmap { @zip(other, (a, b) => a | b) }

pub fn PlainBitmap.intersection(self, other: PlainBitmap) -> PlainBitmap {
  @zip(other, (a, b) => a & b)
}

pub fn PlainBitmap.difference(self, other: PlainBitmap) -> PlainBitmap {
  @zip(other, (a, b) => a & ~b)
}

pub fn PlainBitmap.symmetric_difference(self, other: PlainBitmap) -> PlainBitmap {
  @zip(other, (a, b) => a ^ b)
}

pub fn PlainBitmap.size(self) -> Size { @words.sum(word => word.count_ones()) }

pub fn PlainBitmap.rank(self, number: Size) -> Size {
  var count = @words[..number / 64].sum(word => word.count_ones())
  for point in number / 64 * 64..number { count += Int(@has(point)) }
  count
}

pub fn PlainBitmap.points(self) -> List<u32> {
  var points = List<u32>()
  for at, word in @words {
    if word == 0 { continue }
    for point in at * 64..at * 64 + 64 {
      if @has(point) { points.push(u32(point)) }
    }
  }

  points
}

fn PlainBitmap.zip(self, other: PlainBitmap, combine: fn(u64, u64) -> u64) -> PlainBitmap {
  require @words.size == other.words.size

  PlainBitmap { words: List.filled_by(@words.size, at => combine(@words[at], other.words[at])) }
}
