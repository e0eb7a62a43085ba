// Measures the memory that sets really hold, by how much the process grows.

import io
import pointset { PointSet }

// What each kind of selection may take, however it was reached.
pub const unbroken_bytes = 8000
pub const sparse_bytes = 160_000

// Enough that the steps in which the allocator grows are a small part of it.
const growth = 16_000_000

pub fn resident_bytes() -> Int { status_bytes("VmRSS") }

// The most that the process has ever held.
pub fn peak_bytes() -> Int { status_bytes("VmHWM") }

fn status_bytes(name: Str) -> Int {
  status = io.read("/proc/self/status").utf8_lossy()
  line = status.lines().first_where(line => line.starts_with("{name}:")) else panic("no {name}")
  1024 * (line.words().get(1)?.to_int() else panic("{name} isn't a number"))
}

// Keeps every set that it measures until the end, so that a later measure can't reuse its memory.
pub type Gauge { kept: List<PointSet> }

// Runs some checks, or marks the script as skipped if memory can't be measured here.
pub fn with_gauge<E>(checks: fn(edit Gauge) fails E) {
  if not io.exists("/proc/self/status") {
    skip_file = Env.get("SKIP_FILE") else panic("no SKIP_FILE")
    io.save("{skip_file}", "there's no /proc to read memory from")
    return
  }

  var gauge = Gauge { kept: [] }
  gauge.kept.reserve_exact(100_000)  // Moving this list would be mistaken for growth.
  checks(edit gauge)
  Console.print("{gauge.kept.sum(set => set.size)} points were held in all")
}

// Panics if a set that's made in this way adds more than is allowed to the memory of its sources.
pub fn Gauge.check<E>(edit self, what: Str, allowed: Int, make: fn() -> PointSet fails E) {
  @kept.push(make())  // This grows the heap by whatever scratch space it needs.

  // Sets that fit in freed memory seem to take none, so use that up first.
  _ = @grow(growth / 4, make)
  bytes = @grow(growth, make)
  Console.print("{what}: {bytes} bytes")
  if bytes > allowed { panic("{what} takes more than {allowed} bytes") }
  if bytes < allowed / 4 {
    panic("{what} takes so little that the measure or its limit is wrong")
  }
}

// A check's sources would otherwise be freed at their last use, and hide what's allocated after it.
pub fn Gauge.keep(edit self, take sources: List<PointSet>) { @kept.append(sources) }

// Keeps new sets until the process has grown by some bytes, and returns its growth for each set.
fn Gauge.grow<E>(edit self, bytes: Int, make: fn() -> PointSet fails E) -> Int {
  (bytes_before, sets_before) = (resident_bytes(), @kept.size)
  loop {
    @kept.push(make())
    grown = resident_bytes() - bytes_before
    if grown >= bytes { return grown / (@kept.size - sets_before) }
  }
}
