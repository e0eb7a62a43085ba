// Measures `load_range`, and panics if it's over a limit. test/load_range.sh builds and runs it.
//
//   save FOLDER                     saves some layers there
//   memory FILE START END ALLOWED   measures the peak of one call, in bytes
//   time FILE START END             times the call beside `load`
//   narrow                          does so for two layers that span a tenth of the scan
//   widths                          and for layers of many textures and widths

import io
import pointset { Bound, Malformed, PointSet, point_limit }
import ../chunks/offsets { chunk_size }
import ../plain/scan { ScanLayer, multiples, scan_size, stripes }
import ../test/gauge { peak_bytes, resident_bytes }
import ./timing { Patience, keep_trying }

// Where a station and its layer take about as long, a tenth more counts as timing noise.
table Limit | percent: Int | tries: Int | most_tries: Int {
  strict    | 100          | 20         | 500
  close     | 110          | 500        | 5000
}

fn Limit.allows(self, range: Duration, whole: Duration) -> Bool { range * 100 <= whole * @percent }

fn save_layers(folder: Path) {
  for layer in ScanLayer.all {
    io.save("{folder}/{layer.name}", PointSet.of(layer.plain(1).points()).save())
  }

  io.save("{folder}/dense", multiples(17, scan_size).save())
  io.save("{folder}/scan", PointSet.of_range(0, scan_size).save())
  io.save("{folder}/all_numbers", PointSet.of_range(0, point_limit).save())
  io.save("{folder}/every_chunk", multiples(chunk_size, point_limit).save())
}

// This needs a new process, which has no earlier peak, and no freed memory for the call to reuse.
fn check_peak(bytes: [u8], start: Bound, end: Bound, allowed: Int) {
  before = resident_bytes()
  set = PointSet.load_range(bytes, start, end)
  peak = peak_bytes() - before
  Console.print("{set.size} points of {bytes.size} bytes: {peak} bytes at the peak")
  if peak > allowed { panic("the call takes more than {allowed} bytes") }
}

// The clock counts microseconds, so a small file is loaded several times over.
fn time(edit total: Int, bytes: [u8], load: fn() -> PointSet fails Malformed) -> Duration {
  start = Clock.monotonic()
  sets = List.filled_by((20_000 / bytes.size).clamp(1, 30), _ => load())
  taken = Clock.monotonic() - start
  total += sets.sum(set => set.size)
  taken
}

// Compares the best times, each time that it has made `limit.tries` more tries.
fn check_beside_whole(bytes: [u8], start: Bound, end: Bound, limit: Limit) {
  var whole = 1h, range = 1h, total = 0
  patience = Patience { least_tries: limit.tries, most_tries: limit.most_tries }
  is_met = keep_trying(patience, tries => {
    // One lucky time for the whole would otherwise spoil all of the later tries.
    if tries % 500 == 1 { (whole, range) = (1h, 1h) }
    whole = min(whole, time(edit total, bytes, () => PointSet.load(bytes)))
    range = min(range, time(edit total, bytes, () => PointSet.load_range(bytes, start, end)))
    tries % limit.tries == 0 and limit.allows(range, whole)
  })

  Console.print("{range} for the range and {whole} for the whole, with {total} points in all")
  if not is_met { panic("the range takes longer than the whole layer") }
}

// `expected` has the station's size, and its first and last points.
fn check_station(bytes: [u8], start: Bound, end: Bound, expected: (Int, u32, u32)) {
  station = PointSet.load_range(bytes, start, end)
  (size, first, last) = expected
  if station.size != size
      or station.point_of_rank(0) != first
      or station.point_of_rank(size - 1) != last {
    panic("the station has the wrong points")
  }

  check_beside_whole(bytes, start, end, :close)
}

fn check_narrow_layers() {
  (striped, dense) = (stripes(30, 60, 10_000_000), multiples(17, 10_000_000))
  if (striped.size, striped.saved_size(), dense.size, dense.saved_size())
      != (5_000_010, 667_730, 588_236, 1_177_250) {
    panic("the layers are wrong")
  }

  check_station(striped.save(), 2_000_000, 6_000_000, (1_999_990, 2_000_000, 5_999_969))
  check_station(dense.save(), 3_000_000, 7_000_000, (235_294, 3_000_007, 6_999_988))
}

// The widths are on each side of those at which loading is shared among the cores.
fn check_every_width(name: Str, layer: PointSet) {
  for width in [2_000_000, 4_000_000, 4_300_000, 6_000_000, 10_000_000, 13_000_000, 25_000_000] {
    bytes = layer.intersection(PointSet.of_range(0, width)).save()
    for (start, end) in [(width * 3 / 10, width * 7 / 10), (width / 10, width / 5)] {
      Console.print("{name} below {width}, from {start} to {end}:")
      check_beside_whole(bytes, start, end, :close)
    }
  }
}

fn check_every_texture() {
  for layer in [ScanLayer.stalactites, :scatter, :thick_spray, :noise, :floor, :scan_lines] {
    check_every_width(layer.name, PointSet.of(layer.plain(1).points()))
  }

  check_every_width("the scan", PointSet.of_range(0, scan_size))
  for (width, period) in [(200, 300), (128, 257)] {
    striped = stripes(width, period, scan_size)
    check_every_width("{width} of every {period}", striped)
    check_beside_whole(striped.save(), 20_000_000, 24_000_000, :close)
  }
}

fn number(argument: Setting) -> Int { argument.to_int() else panic("{argument} isn't a number") }

fn main() {
  match Env.args() {
    ["save", folder] => save_layers("{folder}")
    ["memory", file, start, end, allowed] => {
      check_peak(io.read("{file}"), number(start), number(end), number(allowed))
    }
    ["time", file, start, end] =>
      check_beside_whole(io.read("{file}"), number(start), number(end), :strict)
    ["narrow"] => check_narrow_layers()
    ["widths"] => check_every_texture()
    else => panic("unknown arguments")
  }
}
