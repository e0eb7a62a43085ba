// Measures the memory that sparse and unbroken selections really hold. A plain bitmap of the same
// scan takes 12,500,000 bytes.

import io
import pointset { PointSet }
import random
import ../plain/scan { scan_size }

// What each kind of selection may take, however it was reached.
const unbroken_bytes = 8000
const sparse_bytes = 160_000

// Enough that the steps in which the allocator grows are a small part of it.
const growth = 16_000_000

fn resident_bytes() -> Int {
  status = io.read("/proc/self/status").utf8_lossy()
  line = status.lines().first_where(line => line.starts_with("VmRSS:")) else panic("no VmRSS")
  1024 * (line.words().get(1)?.to_int() else panic("VmRSS isn't a number"))
}

// Keeps new sets until the process has grown by some bytes, and returns its growth for each set.
fn grow(edit kept: List<PointSet>, bytes: Int, make: fn() -> PointSet) -> Int {
  (bytes_before, sets_before) = (resident_bytes(), kept.size)
  loop {
    kept.push(make())
    grown = resident_bytes() - bytes_before
    if grown >= bytes { return grown / (kept.size - sets_before) }
  }
}

// The sets are kept until the end, so that a later measure can't reuse their memory.
fn check_memory(edit kept: List<PointSet>, what: Str, allowed: Int, make: fn() -> PointSet) {
  kept.push(make())  // This grows the heap by whatever scratch space it needs.

  // Sets that fit in freed memory seem to take none, so use that up first.
  _ = grow(edit kept, growth / 4, make)
  bytes = grow(edit kept, growth, make)
  Console.print("{what}: {bytes} bytes")
  if bytes > allowed { panic("{what} takes more than {allowed} bytes") }
  if bytes < allowed / 4 {
    panic("{what} takes so little that the measure or its limit is wrong")
  }
}

fn main() {
  if not io.exists("/proc/self/status") {
    io.save(
      "{Env.get("SKIP_FILE") else panic("no SKIP_FILE")}",
      "there's no /proc to read memory from",
    )
    return
  }

  var rng = random.new(1), kept = List<PointSet>()
  kept.reserve_exact(100_000)  // Moving this list would be mistaken for growth.
  sparse = List.filled_by(10_000, _ => u32(rng.below(scan_size)))

  // This is built without a large list, whose release would be mistaken for a saving.
  var dense = PointSet.new()
  for point in 0..scan_size by 17 { dense.add(u32(point)) }
  nearly_dense = dense.symmetric_difference(PointSet.of(sparse))
  whole = PointSet.of_range(0, scan_size)
  inverse = whole.difference(dense)
  (saved_whole, saved_sparse) = (whole.save(), PointSet.of(sparse).save())

  check_memory(edit kept, "the whole scan", unbroken_bytes, () => PointSet.of_range(0, scan_size))
  check_memory(edit kept, "the same, loaded", unbroken_bytes, () => loaded(saved_whole))
  check_memory(edit kept, "the same, from a dense layer and its inverse", unbroken_bytes, () => {
    dense.union(inverse)
  })

  check_memory(edit kept, "the same, painted in strokes", unbroken_bytes, () => {
    var set = PointSet.new()
    for start in 0..scan_size by 500_000 { set.add_range(start, start + 500_000) }
    set
  })

  check_memory(edit kept, "the same, painted over a dense layer", unbroken_bytes, () => {
    var set = copy dense
    set.add_range(0, scan_size)
    set
  })

  check_memory(edit kept, "the same, with holes made and mended", unbroken_bytes, () => {
    var set = PointSet.of_range(0, scan_size)
    for point in sparse[..200] { set.remove(point) }
    for point in sparse[..200] { set.add(point) }
    set
  })

  check_memory(edit kept, "10,000 scattered points", sparse_bytes, () => PointSet.of(sparse))
  check_memory(edit kept, "the same, loaded", sparse_bytes, () => loaded(saved_sparse))
  check_memory(edit kept, "the same, left over from two dense layers", sparse_bytes, () => {
    dense.symmetric_difference(nearly_dense)
  })

  check_memory(edit kept, "a dense layer, erased down to a few points", sparse_bytes, () => {
    var set = copy dense
    for start in 0..scan_size by 1000 { set.remove_range(start + 1, start + 1000) }
    set
  })

  // These would otherwise be freed at their last use, and hide what's allocated after it.
  kept.append([dense, nearly_dense, inverse])
  Console.print("{kept.sum(set => set.size)} points were held in all")
}

fn loaded(bytes: [u8]) -> PointSet {
  PointSet.load(bytes) catch e { panic("{e}") }
}
