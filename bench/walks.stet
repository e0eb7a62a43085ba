// Times walks that stop and go on, and panics if one is over its limit. test/walks.sh builds and
// runs it.

import pointset { Bound, PointSet }
import random
import ../plain/scan { multiples, scan_size }

// Takes the best of three times. If that's over the limit, it keeps trying for a while, so that a
// busy machine isn't mistaken for slow code.
fn check_time(what: Str, allowed: Duration, work: fn()) {
  var best = 1h, tries = 0
  give_up = Clock.monotonic() + 20s
  while tries < 3 or best >= allowed {
    start = Clock.monotonic()
    if tries > 0 and start > give_up { break }
    work()
    best = min(best, Clock.monotonic() - start)
    tries += 1
  }

  Console.print("{what}: {best}, and it's allowed {allowed}")
  if best >= allowed { panic("a walk is too slow") }
}

// The points that were met. The digest depends on each of them, and on their order.
data Seen { count: Int = 0, next: Bound = 0, digest: u64 = 0 }

inline fn Seen.add(edit self, point: u32) {
  (@count, @next, @digest) = (@count + 1, Int(point) + 1, (@digest *% 3) +% u64(point))
}

// Starts a walk, and takes up to `batch` points from it.
inline fn Seen.add_from(edit self, set: PointSet, start: Bound, batch: Int) {
  end = @count + batch
  for point in set.points(start) {
    @add(point)
    if @count == end { break }
  }
}

// Goes on from one past the last point, with a new walk for each batch.
fn stepped(set: PointSet, batch: Int, count: Int) -> Seen {
  var seen = Seen {}
  for _ in 0..count.ceil_div(batch) { seen.add_from(set, seen.next, batch) }
  seen
}

fn unbroken(set: PointSet, count: Int) -> Seen {
  var seen = Seen {}
  seen.add_from(set, 0, count)
  seen
}

fn check_steps(what: Str, set: PointSet, batch: Int, expected: Seen, allowed: Duration) {
  check_time(what, allowed, () => {
    if stepped(set, batch, expected.count) != expected { panic("{what} gave the wrong points") }
  })
}

fn series(first: Int, step: Int, count: Int) -> Seen {
  var seen = Seen {}
  for i in 0..count { seen.add(u32(first + step * i)) }
  seen
}

// Has each of the scan's points with even odds.
fn coin_flips() -> PointSet {
  var rng = random.new(1), points = List<u32>()
  for point in 0..scan_size {
    if rng.below(2) == 0 { points.push(u32(point)) }
  }

  PointSet.of(points)
}

fn main() {
  chamber = PointSet.of_range(20_000_000, 55_000_000)
  check_steps("stepping through a chamber", chamber, 1, series(20_000_000, 1, 2_000_000), 600ms)

  (dense, in_dense) = (multiples(17, scan_size), series(0, 17, 5_882_353))
  if dense.size != in_dense.count or in_dense.next != 99_999_985 { panic("the layer is wrong") }
  check_steps("stepping through the multiples of 17", dense, 1, in_dense, 1.8s)

  noise = coin_flips()
  check_steps("going through noise 100 at a time", noise, 100, unbroken(noise, noise.size), 750ms)
}
