// Measures the memory that sparse and unbroken selections really hold. A plain bitmap of the same
// scan takes 12,500,000 bytes.

import io
import pointset { PointSet }
import random
import ../plain/scan { scan_size }

// Enough copies that the allocator's own overhead is a small part of the total.
const copies = 100

fn resident_bytes() -> Int {
  status = io.read("/proc/self/status").utf8_lossy()
  line = status.lines().first_where(line => line.starts_with("VmRSS:")) else panic("no VmRSS")
  1024 * (line.words().get(1)?.to_int() else panic("VmRSS isn't a number"))
}

// The sets are kept until the end, so that a later measure can't reuse their memory.
fn check_memory(edit kept: List<PointSet>, what: Str, allowed: Int, make: fn() -> PointSet) {
  kept.push(make())  // This grows the heap by whatever scratch space it needs.
  before = resident_bytes()
  for _ in 0..copies { kept.push(make()) }
  bytes = (resident_bytes() - before) / copies
  Console.print("{what}: {bytes} bytes")
  if bytes > allowed { panic("{what} takes more than {allowed} bytes") }
}

fn main() {
  if not io.exists("/proc/self/status") {
    io.save(
      "{Env.get("SKIP_FILE") else panic("no SKIP_FILE")}",
      "there's no /proc to read memory from",
    )
    return
  }

  var rng = random.new(1), kept = List<PointSet>()
  sparse = List.filled_by(10_000, _ => u32(rng.below(scan_size)))

  // This is built without a large list, whose release would be mistaken for a saving.
  var dense = PointSet.new()
  for point in 0..scan_size by 17 { dense.add(u32(point)) }
  nearly_dense = dense.symmetric_difference(PointSet.of(sparse))

  check_memory(edit kept, "the whole scan", 100_000, () => PointSet.of_range(0, scan_size))
  check_memory(edit kept, "10,000 scattered points", 300_000, () => PointSet.of(sparse))
  check_memory(edit kept, "the same, left over from two dense layers", 300_000, () => {
    dense.symmetric_difference(nearly_dense)
  })

  check_memory(edit kept, "a dense layer, erased down to a few points", 300_000, () => {
    var set = copy dense
    for start in 0..scan_size by 1000 { set.remove_range(start + 1, start + 1000) }
    set
  })

  check_memory(edit kept, "a dense layer, painted over", 100_000, () => {
    var set = copy dense
    set.add_range(0, scan_size)
    set
  })

  // These would otherwise be freed at their last use, and hide what's allocated after it.
  kept.append([dense, nearly_dense])
  Console.print("{kept.sum(set => set.size)} points were held in all")
}
