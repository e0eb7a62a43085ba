// Loads ranges of layers of a hundred million points. Unlike a test, a script really shares its
// work among the cores.

import crc
import pointset { Malformed, PointSet, point_limit }
import ../plain/scan { ScanLayer, check_against_plain, multiples, scan_size }

fn check(is_right: Bool, what: Str) {
  if not is_right { panic("{what} is wrong") }
}

fn check_dense(dense: PointSet, bytes: [u8]) {
  check(bytes.size == 11_772_349, "the saved layer's size")

  station = PointSet.load_range(bytes, 20_000_000, 25_000_000)
  check(station.size == 294_118 and station.save().size == 588_634, "the station's size")
  check(
    station == PointSet.of(List.filled_by(294_118, i => u32(20_000_007 + 17 * i))),
    "the station",
  )
  check(station.point_of_rank(294_117) == 24_999_996, "the station's last point")

  short = PointSet.load_range(bytes, 65_501, 65_569)
  check(short == PointSet.of([65_501, 65_518, 65_535, 65_552]), "a range over a chunk's edge")

  whole = PointSet.load_range(bytes, 0, point_limit)
  check(whole == dense and whole.save() == bytes, "the whole range")
}

// Spoils more and more of the dense layer's arrays, from the last back, and mends the checksum.
// Any core may be the first to find a fault, and the earliest is still the one to name.
fn check_faults(take bytes: List<u8>) {
  end = bytes.size - 4
  var positions = List<Int>(), position = 9
  while position < end {
    positions.push(position)
    position += 5 + 2 * Int(bytes.load_le16(position + 3))
  }

  for key, at in reverse positions {
    if key % 25 != 0 { continue }
    bytes.store_le32(at + 5, 0)  // The first offset now repeats.
    bytes.store_le32(end, crc.crc32(0, bytes[..end]))
    check(station_fault(bytes) == Malformed.bad_chunk(at), "the fault in chunk {key}")
  }
}

fn station_fault(bytes: [u8]) -> Malformed? {
  _ = PointSet.load_range(bytes, 20_000_000, 25_000_000) catch e { return e }
  none
}

fn check_with_plain(layer: ScanLayer) {
  var plain = layer.plain(1)
  station = PointSet.load_range(PointSet.of(plain.points()).save(), 20_000_000, 25_000_000)
  plain.put_range(0, 20_000_000, false)
  plain.put_range(25_000_000, scan_size, false)
  check_against_plain("a station of {layer.name}", station, plain)
}

fn main() {
  dense = multiples(17, scan_size)
  bytes = dense.save()
  check_dense(dense, bytes)
  check_faults(bytes)
  for layer in [ScanLayer.scatter, :noise, :floor] { check_with_plain(layer) }
}
