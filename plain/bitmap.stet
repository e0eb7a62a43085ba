// One plain, uncompressed bitmap, which says what each of a PointSet's answers should be. It's only
// for tests and benchmarks, and shares no code with the package.

import crc

pub type PlainBitmap { words: List<u64> }

// Makes an empty bitmap with room for the points below a limit.
pub fn PlainBitmap.new(limit: Size) -> PlainBitmap {
  PlainBitmap { words: List.filled(limit.ceil_div(64), u64(0)) }
}

pub fn PlainBitmap.has(self, point: Size) -> Bool { (@words[point / 64] >> (point % 64)) & 1 == 1 }

pub fn PlainBitmap.put(edit self, point: Size, is_in: Bool) {
  if @has(point) != is_in { @words[point / 64] ^= u64(1) << (point % 64) }
}

pub fn PlainBitmap.put_range(edit self, start: Size, end: Size, is_in: Bool) {
  for point in start..end { @put(point, is_in) }
}

pub fn PlainBitmap.flip_range(edit self, start: Size, end: Size) {
  for point in start..end { @put(point, not @has(point)) }
}

pub fn PlainBitmap.union(self, other: PlainBitmap) -> PlainBitmap { @zip(other, (a, b) => a | b) }

pub fn PlainBitmap.intersection(self, other: PlainBitmap) -> PlainBitmap {
  @zip(other, (a, b) => a & b)
}

pub fn PlainBitmap.difference(self, other: PlainBitmap) -> PlainBitmap {
  @zip(other, (a, b) => a & ~b)
}

pub fn PlainBitmap.symmetric_difference(self, other: PlainBitmap) -> PlainBitmap {
  @zip(other, (a, b) => a ^ b)
}

pub fn PlainBitmap.narrow_to(self, part: PlainBitmap) -> PlainBitmap {
  var narrowed = PlainBitmap.new(64 * part.words.size)
  for rank, point in part.points() { narrowed.put(rank, @has(point)) }
  narrowed
}

// Panics if this has a number that isn't below the part's size.
pub fn PlainBitmap.widen_from(self, part: PlainBitmap) -> PlainBitmap {
  points = part.points()
  var widened = PlainBitmap.new(64 * part.words.size)
  for number in @points() { widened.put(points[number], true) }
  widened
}

pub fn PlainBitmap.size(self) -> Size { @words.sum(word => word.count_ones()) }

pub fn PlainBitmap.rank(self, number: Size) -> Size {
  var count = @words[..number / 64].sum(word => word.count_ones())
  for point in number / 64 * 64..number { count += Int(@has(point)) }
  count
}

pub fn PlainBitmap.points(self) -> List<u32> {
  var points = List<u32>()
  for at, word in @words {
    if word == 0 { continue }
    for point in at * 64..at * 64 + 64 {
      if @has(point) { points.push(u32(point)) }
    }
  }

  points
}

// The bytes of version 1 of the saved format, worked out a point at a time.
pub fn PlainBitmap.saved(self) -> List<u8> {
  points = @points()
  chunks = points.chunks_by(point => point >> 16)
  var out = concat(["PSET", [1], u32(chunks.size).le_bytes()])
  for chunk in chunks {
    out.put_le16(u16(chunk[0] >> 16))
    (code, count, numbers) = smallest_items(chunk.map(point => u16(point & 0xffff)))
    out.push(code)
    out.put_le16(u16(count))
    for number in numbers { out.put_le16(number) }
  }

  out.put_le32(crc.crc32(0, out))
  out
}

// Returns the code of a chunk's smallest form, its number of items, and the items in 16-bit pieces.
fn smallest_items(offsets: [u16]) -> (u8, Size, List<u16>) {
  var bits = List.filled(4096, u16(0)), runs = List<u16>()
  for offset in offsets {
    bits[offset / 16] |= u16(1) << (offset % 16)
    if runs.last() is some(last) and Int(last) + 1 == offset {
      runs[runs.size - 1] = offset
    } else {
      runs.extend([offset, offset])
    }
  }

  if offsets.size <= min(bits.size, runs.size) { return (0, offsets.size, offsets) }
  if bits.size <= runs.size { (1, 1024, bits) } else { (2, runs.size / 2, runs) }
}

fn PlainBitmap.zip(self, other: PlainBitmap, combine: fn(u64, u64) -> u64) -> PlainBitmap {
  require @words.size == other.words.size

  PlainBitmap { words: List.filled_by(@words.size, at => combine(@words[at], other.words[at])) }
}
