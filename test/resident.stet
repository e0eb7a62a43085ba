// Measures the memory that sets really hold, by how much the process grows.

import io
import pointset { PointSet }

// Enough that the steps in which the allocator grows are a small part of it.
const growth = 16_000_000

pub fn resident_bytes() -> Int { status_bytes("VmRSS") }

// The most that the process has ever held.
pub fn peak_bytes() -> Int { status_bytes("VmHWM") }

fn status_bytes(name: Str) -> Int {
  status = io.read("/proc/self/status").utf8_lossy()
  line = status.lines().first_where(line => line.starts_with("{name}:")) else panic("no {name}")
  1024 * (line.words().get(1)?.to_int() else panic("{name} isn't a number"))
}

// Keeps new sets until the process has grown by some bytes, and returns its growth for each set.
fn grow(edit kept: List<PointSet>, bytes: Int, make: fn() -> PointSet) -> Int {
  (bytes_before, sets_before) = (resident_bytes(), kept.size)
  loop {
    kept.push(make())
    grown = resident_bytes() - bytes_before
    if grown >= bytes { return grown / (kept.size - sets_before) }
  }
}

// The sets are kept until the end, so that a later measure can't reuse their memory.
pub fn check_memory(edit kept: List<PointSet>, what: Str, allowed: Int, make: fn() -> PointSet) {
  kept.push(make())  // This grows the heap by whatever scratch space it needs.

  // Sets that fit in freed memory seem to take none, so use that up first.
  _ = grow(edit kept, growth / 4, make)
  bytes = grow(edit kept, growth, make)
  Console.print("{what}: {bytes} bytes")
  if bytes > allowed { panic("{what} takes more than {allowed} bytes") }
  if bytes < allowed / 4 {
    panic("{what} takes so little that the measure or its limit is wrong")
  }
}

// Returns true, and marks the script as skipped, if memory can't be measured here.
pub fn skip_without_proc() -> Bool {
  if io.exists("/proc/self/status") { return false }
  skip_file = Env.get("SKIP_FILE") else panic("no SKIP_FILE")
  io.save("{skip_file}", "there's no /proc to read memory from")
  true
}
