// Measures `load_range`, and panics if it's over a limit. test/load_range.sh builds and runs it.
//
//   save FOLDER                     saves some layers there
//   memory FILE START END ALLOWED   measures the peak of one call, in bytes
//   time FILE START END             times the call beside `load`

import io
import pointset { Bound, Malformed, PointSet, point_limit }
import ../chunks/offsets { chunk_size }
import ../plain/scan { Layer, multiples, scan_size }
import ../test/resident { peak_bytes, resident_bytes }

fn save_layers(folder: Path) {
  for layer in Layer.all {
    io.save("{folder}/{layer.name}", PointSet.of(layer.plain(1).points()).save())
  }

  io.save("{folder}/dense", multiples(17, scan_size).save())
  io.save("{folder}/scan", PointSet.of_range(0, scan_size).save())
  io.save("{folder}/all_numbers", PointSet.of_range(0, point_limit).save())
  io.save("{folder}/every_chunk", multiples(chunk_size, point_limit).save())
}

// This needs a new process, which has no earlier peak, and no freed memory for the call to reuse.
fn check_peak(bytes: [u8], start: Bound, end: Bound, allowed: Int) {
  before = resident_bytes()
  set = PointSet.load_range(bytes, start, end)
  peak = peak_bytes() - before
  Console.print("{set.size} points of {bytes.size} bytes: {peak} bytes at the peak")
  if peak > allowed { panic("the call takes more than {allowed} bytes") }
}

fn time(edit total: Int, load: fn() -> PointSet fails Malformed) -> Duration {
  start = Clock.monotonic()
  set = load()
  taken = Clock.monotonic() - start
  total += set.size
  taken
}

// Compares the best of twenty times each. If the range's is longer, it keeps trying for a while, so
// that a busy machine isn't mistaken for slow code.
fn check_time(bytes: [u8], start: Bound, end: Bound) {
  var whole = 1h, range = 1h, total = 0
  for tries in 1..=500 {
    whole = min(whole, time(edit total, () => PointSet.load(bytes)))
    range = min(range, time(edit total, () => PointSet.load_range(bytes, start, end)))
    if tries >= 20 and range <= whole { break }
  }

  Console.print("{range} for the range and {whole} for the whole, with {total} points in all")
  if range > whole { panic("the range takes longer than the whole layer") }
}

fn number(argument: Setting) -> Int { argument.to_int() else panic("{argument} isn't a number") }

fn main() {
  match Env.args() {
    ["save", folder] => save_layers("{folder}")
    ["memory", file, start, end, allowed] => {
      check_peak(io.read("{file}"), number(start), number(end), number(allowed))
    }
    ["time", file, start, end] => check_time(io.read("{file}"), number(start), number(end))
    else => panic("unknown arguments")
  }
}
