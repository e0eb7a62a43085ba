// Measures `load_range`, and panics if it's over a limit. test/load_range.sh builds and runs it.
//
//   save FOLDER                     saves some layers there
//   memory FILE START END ALLOWED   measures the peak of one call, in bytes

import io
import pointset { Bound, PointSet, point_limit }
import ../chunks/offsets { chunk_size }
import ../plain/scan { Layer, multiples, scan_size }
import ../test/resident { peak_bytes, resident_bytes }

fn save_layers(folder: Path) {
  for layer in Layer.all {
    io.save("{folder}/{layer.name}", PointSet.of(layer.plain(1).points()).save())
  }

  io.save("{folder}/dense", multiples(17, scan_size).save())
  io.save("{folder}/scan", PointSet.of_range(0, scan_size).save())
  io.save("{folder}/all_numbers", PointSet.of_range(0, point_limit).save())
  io.save("{folder}/every_chunk", multiples(chunk_size, point_limit).save())
}

// This needs a new process, which has no earlier peak, and no freed memory for the call to reuse.
fn check_peak(bytes: [u8], start: Bound, end: Bound, allowed: Int) {
  before = resident_bytes()
  set = PointSet.load_range(bytes, start, end)
  peak = peak_bytes() - before
  Console.print("{set.size} points of {bytes.size} bytes: {peak} bytes at the peak")
  if peak > allowed { panic("the call takes more than {allowed} bytes") }
}

fn number(argument: Setting) -> Int { argument.to_int() else panic("{argument} isn't a number") }

fn main() {
  match Env.args() {
    ["save", folder] => save_layers("{folder}")
    ["memory", file, start, end, allowed] => {
      check_peak(io.read("{file}"), number(start), number(end), number(allowed))
    }
    else => panic("unknown arguments")
  }
}
