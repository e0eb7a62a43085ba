import crc
import pointset { Bound, Malformed, PointSet, point_limit }
import ./layers { SmallLayer }

fn sealed(body: [u8]) -> List<u8> { concat([body, crc.crc32(0, body).le_bytes()]) }

// Builds a file by hand, with a checksum that's right, so that only its chunks can be at fault.
fn file_of(chunks: [List<u8>]) -> List<u8> {
  sealed(concat(["PSET", [1], u32(chunks.size).le_bytes(), chunks.flatten()]))
}

fn chunk(key: u16, code: u8, count: Int, numbers: [u16]) -> List<u8> {
  var bytes = concat([key.le_bytes(), [code], u16(count).le_bytes()])
  bytes.put_le16s(numbers, number => number)
  bytes
}

fn small_set() -> PointSet {
  PointSet.of([1, 258, 131_075, 131_076, 131_077, 131_078, 131_079])
}

test "the format, worked by hand" {
  body: List<u8> =
    ['P', 'S', 'E', 'T', 1, 2, 0, 0, 0] + [0, 0, 0, 2, 0, 1, 0, 2, 1] + [2, 0, 2, 1, 0, 3, 0, 7, 0]
  expect small_set().save() == sealed(body) and PointSet.load(sealed(body)) == small_set()

  evens = PointSet.of(List.filled_by(32_768, i => u32(65_536 + 2 * i)))
  bytes = file_of([chunk(1, 1, 1024, List.filled(4096, u16(0x5555)))])
  expect evens.save() == bytes and PointSet.load(bytes) == evens
}

test "the empty set and the full one load back" {
  expect PointSet.new().save() == file_of([])
  for set in [PointSet.new(), PointSet.of_range(0, point_limit)] {
    expect PointSet.load(set.save()) == set
  }
}

test "a saved set loads back identical" (layer: SmallLayer, more: List<u32>) {
  set = PointSet.of(layer.plain().points() + more)
  expect PointSet.load(set.save()) == set
}

test "a set is saved as the plain version saves it" (layer: SmallLayer) {
  plain = layer.plain()
  expect PointSet.of(plain.points()).save() == plain.saved()
}

test "a refusal says what's wrong" {
  bytes = small_set().save()
  expect PointSet.load("PNG") fails :not_a_set
  expect PointSet.load(sealed(concat(["PSET", [2, 0, 0, 0, 0]]))) fails :unknown_version(2)
  expect PointSet.load(bytes + [0]) fails :trailing_bytes
  expect PointSet.load(concat([bytes[..bytes.size - 4], [0, 0, 0, 0]])) fails :bad_checksum
  expect PointSet.load(concat(["PSET", [1, 255, 255, 255, 255]])) fails :truncated
  for size in 4..bytes.size { expect PointSet.load(bytes[..size]) fails :truncated }
}

test "a refusal can be shown to a person" {
  expect "{Malformed.bad_chunk(9)}" == "the point set's chunk at byte 9 is invalid"
  expect "{Malformed.truncated}" == "the point set is cut short"
  expect "{Malformed.unknown_version(2)}" == "the point set was saved in version 2 of the format"
  expect "{Malformed.bad_checksum}" == "the point set doesn't match its checksum"
  expect "{Malformed.trailing_bytes}" == "there's more data after the point set"
}

test "fewer than four bytes aren't a set" {
  text = each("", "PSE")
  expect PointSet.load(text) fails :not_a_set
  expect PointSet.load_range(text, 0, 10) fails :not_a_set
}

test "a chunk that save would never write is refused, even with the right checksum" {
  bad = each([
    chunk(0, 3, 1, [5]),  // An unknown form.
    chunk(0, 0, 0, []),   // No points.
    chunk(0, 2, 0, []),
    chunk(0, 1, 1024, List.filled(4096, u16(0))),
    chunk(0, 0, 2, [7, 5]),  // Offsets that are out of order, or repeat.
    chunk(0, 0, 2, [5, 5]),
    chunk(0, 2, 1, [9, 5]),  // Runs that are backward, out of order, overlap or touch.
    chunk(0, 2, 2, [20, 29, 0, 9]),
    chunk(0, 2, 2, [0, 65_535, 0, 65_535]),
    chunk(0, 2, 2, [0, 9, 10, 19]),
    chunk(0, 1, 1023, List.filled(4092, u16(0x5555))),  // A bitmap of the wrong size.
    chunk(0, 0, 3, [1, 2, 3]),                          // Forms that aren't the smallest.
    chunk(0, 0, 4097, List.filled_by(4097, i => u16(2 * i))),
    chunk(0, 1, 1024, List.filled(4096, u16(0xffff))),
    chunk(0, 2, 1, [5, 5]),
  ])

  expect PointSet.load(file_of([bad])) fails :bad_chunk(9)
  expect_ranges_agree(file_of([bad]))
}

test "chunks that are out of order, or repeat, are refused" {
  bytes = file_of([chunk(4, 0, 1, [5]), chunk(each(3, 4), 0, 1, [6])])
  expect PointSet.load(bytes) fails :bad_chunk(16)
  expect_ranges_agree(bytes)
}

fn try_load(bytes: [u8]) -> PointSet? {
  PointSet.load(bytes) catch _ { none }
}

test "any one damaged byte is noticed" {
  bytes = small_set().save()
  for at in 0..bytes.size {
    for change in 1..256 {
      var damaged = copy bytes
      damaged[at] ^= u8(change)
      expect try_load(damaged) is none
    }
  }
}

// The checksum is mended after the damage, as someone who forged a file would mend it.
test "whatever loads is a sound set, with just those bytes" (layer: SmallLayer, at: u16, byte: u8) {
  for set in [small_set(), PointSet.of(layer.plain().points())] {
    var body = set.save()
    body.truncate(body.size - 4)
    body[at % body.size] = byte
    expect_ranges_agree(sealed(body))
    loaded = try_load(sealed(body)) else continue
    expect loaded == PointSet.of(loaded.points().list()) and loaded.save() == sealed(body)
  }
}

test "the first thing that's wrong is the one reported, among many pages" {
  var chunks = List.filled_by(200, at => chunk(u16(5 * at), 0, 2, [5, 7]))
  expect PointSet.load(file_of(chunks)).save() == file_of(chunks)

  chunks[70] = chunk(350, 0, 2, [7, 5])
  chunks[150] = each([chunk(750, 0, 2, [7, 5]), chunk(750, 3, 2, [5, 7]), chunk(0, 0, 2, [5, 7])])
  bytes = file_of(chunks)
  expect PointSet.load(bytes[..bytes.size - each(0, 1, 20)]) fails :bad_chunk(639)
}

// These are bitmaps in memory.
test "a long array or a long list of runs is still saved as one" {
  dots = List.filled_by(4096, i => u16(3 * i))
  stripes = List.filled_by(2 * 2047, i => u16(i / 2 * 10 + i % 2 * 3))
  bytes = file_of([chunk(0, 0, 4096, dots), chunk(1, 2, 2047, stripes)])
  points =
    dots.map(dot => u32(dot)) + List.filled_by(4 * 2047, i => u32(65_536 + i / 4 * 10 + i % 4))
  expect PointSet.of(points).save() == bytes and PointSet.load(bytes) == PointSet.of(points)
}

// Some numbers at a fixed distance from each other, which wrap around if there are too many.
data Series { first: u16, step: u8, size: Int where 0 <= it <= 9000 }

type Forgery = List<Series> where it.size <= 3

test "a forged chunk of any size is refused, or is a sound set" (forgery: Forgery, key: u16) {
  numbers = forgery.flat_map(series => {
    List.filled_by(series.size, i => u16.wrap(series.first + i * (series.step % 16)))
  })

  for (code, per_item) in [(u8(0), 1), (1, 4), (2, 2)] {
    count = numbers.size / per_item
    bytes = file_of([chunk(key, code, count, numbers[..count * per_item])])
    expect_ranges_agree(bytes)
    loaded = try_load(bytes) else continue
    expect loaded == PointSet.of(loaded.points().list()) and loaded.save() == bytes
  }
}

test "the longest lists that a chunk can hold are refused" {
  bad = each([
    chunk(0, 0, 65_535, List.filled_by(65_535, i => u16(i))),
    chunk(0, 0, 32_768, List.filled_by(32_768, i => u16(2 * i + 1))),
    chunk(0, 2, 32_768, List.filled_by(65_536, i => u16(i | 1))),
    chunk(0, 2, 65_535, List.filled(2 * 65_535, u16(0xffff))),
  ])

  expect PointSet.load(file_of([bad])) fails :bad_chunk(9)
  expect_ranges_agree(file_of([bad]))
}

test "a whole file with an impossible count isn't said to be cut short" {
  var bytes = PointSet.of(List.filled_by(32_768, i => u32(2 * i))).save()
  bytes.store_le16(12, 1025)  // A bitmap always has 1,024 words.
  expect PointSet.load(bytes) fails :bad_chunk(9)
}

// An array is saved with at most 4,096 offsets, and a list with at most 2,047 runs.
test "a bad field of a chunk's header is reported wherever the file ends after it" (drawn: u16) {
  for key in [u16(3), 4, 5] {
    for code in [u8(0), 1, 2, 3, 255] {
      for count in [0, 1, 1023, 1024, 1025, 2047, 2048, 4096, 4097, Int(drawn)] {
        is_possible = [1 <= count <= 4096, count == 1024, 1 <= count <= 2047].get(code) else false
        bytes = file_of([chunk(4, 0, 1, [5]), chunk(key, code, count, [])])
        for kept in 0..=6 {
          is_bad =
            (kept >= 2 and key <= 4) or (kept >= 3 and code > 2) or (kept >= 5 and not is_possible)
          expect fault_in(bytes[..16 + kept])
            == if is_bad { Malformed.bad_chunk(16) } else { Malformed.truncated }
        }
      }
    }
  }
}

test "a good file that's cut anywhere is said to be cut short" (layer: SmallLayer, at: u16) {
  bytes = PointSet.of(layer.plain().points()).save()
  expect fault_in(bytes[..4 + at % (bytes.size - 4)]) == Malformed.truncated
}

fn fault_in(bytes: [u8]) -> Malformed? {
  _ = PointSet.load(bytes) catch e { return e }
  none
}

fn fault_in_range(bytes: [u8], start: Bound, end: Bound) -> Malformed? {
  _ = PointSet.load_range(bytes, start, end) catch e { return e }
  none
}

// Any chunk is inside one of these ranges, and outside another.
fn expect_ranges_agree(bytes: [u8]) {
  fault = fault_in(bytes)
  for (start, end) in [(0, 0), (7, 7), (65_536, 70_000), (0, point_limit)] {
    expect fault_in_range(bytes, start, end) == fault
  }
}

test "a range of bytes that aren't a set is refused" {
  expect PointSet.load_range("hello", 0, 10) fails :not_a_set
  expect "{Malformed.not_a_set}" == "this isn't a saved point set"
}

test "a range of a file that's damaged, cut or too long is refused as the whole file is" {
  bytes = small_set().save()
  expect_ranges_agree(bytes + [0])
  for at in 0..bytes.size {
    expect_ranges_agree(bytes[..at])
    for bit in 0..8 {
      var damaged = copy bytes
      damaged[at] ^= u8(1) << bit
      expect_ranges_agree(damaged)
    }
  }
}

test "the first thing that's wrong is reported, whether it's before a range, in it or after it" {
  places = [0, 255, 256, 299, 300, 309, 310, 521, 522, 777, 778, 799]
  good = List.filled_by(800, at => chunk(u16(at), 0, 2, [5, 7]))
  for i, first in places {
    for second in places[i..] {
      var chunks = copy good
      for at in [first, second] { chunks[at] = chunk(u16(at), 0, 2, [7, 5]) }
      bytes = file_of(chunks)
      for cut in [0, 1] {
        expect fault_in_range(bytes[..bytes.size - cut], 300 * 65_536, 310 * 65_536)
          == Malformed.bad_chunk(9 + 9 * first)
      }
    }
  }
}

// A file is read in rounds of whole pages. This one's first ends with the chunk at 2,074, whose
// key is the last of its page.
test "a fault is found, and a page kept whole, on either side of the end of a round" {
  good = List.filled_by(2200, at => chunk(u16(at + 5), 0, 2, [5, 7]))
  expect PointSet.load(file_of(good)).save() == file_of(good)
  expect PointSet.load_range(file_of(good), 2045 * 65_536, 2105 * 65_536).save()
    == file_of(good[2040..2100])

  places = [0, 2047, 2048, 2074, 2075, 2199]
  for i, first in places {
    for second in places[i..] {
      var chunks = copy good
      for at in [first, second] { chunks[at] = chunk(u16(at + 5), 0, 2, [7, 5]) }
      bytes = file_of(chunks)
      expect fault_in(bytes[..bytes.size - 1]) == Malformed.bad_chunk(9 + 9 * first)
      expect_ranges_agree(bytes)
    }
  }
}
