// Times walks that stop and go on, and panics if one is over its limit. test/times.sh builds and
// runs it.

import pointset { Bound, PointSet }
import random
import ../chunks/offsets { chunk_size }
import ../plain/scan { drawn, multiples, one_in, scan_size }
import ./timing { Patience, check_time }

// How many walks a layer's average is taken over.
const walks = 20_000

const patience = Patience { least_tries: 3, most_time: 20s }

fn check_walks(what: Str, allowed: Duration, work: fn()) {
  Console.print("{what}: {check_time(what, allowed, patience, work)}, and it's allowed {allowed}")
}

// The points that were met. The digest depends on each of them, and on their order.
data Seen { count: Int = 0, next: Bound = 0, digest: u64 = 0 }

inline fn Seen.add(edit self, point: u32) {
  (@count, @next, @digest) = (@count + 1, Int(point) + 1, (@digest *% 3) +% u64(point))
}

// Starts a walk, and takes up to `batch` points from it.
inline fn Seen.add_from(edit self, set: PointSet, start: Bound, batch: Int) {
  end = @count + batch
  for point in set.points(start) {
    @add(point)
    if @count == end { break }
  }
}

// Goes on from one past the last point, with a new walk for each batch.
fn stepped(set: PointSet, batch: Int, count: Int) -> Seen {
  var seen = Seen {}
  for _ in 0..count.ceil_div(batch) { seen.add_from(set, seen.next, batch) }
  seen
}

fn unbroken(set: PointSet, count: Int) -> Seen {
  var seen = Seen {}
  seen.add_from(set, 0, count)
  seen
}

fn check_steps(what: Str, set: PointSet, batch: Int, expected: Seen, allowed: Duration) {
  check_walks(what, allowed, () => {
    if stepped(set, batch, expected.count) != expected { panic("{what} gave the wrong points") }
  })
}

fn series(first: Int, step: Int, count: Int) -> Seen {
  var seen = Seen {}
  for i in 0..count { seen.add(u32(first + step * i)) }
  seen
}

// Times a viewer that goes on from where it was, and one that jumps about. Each try starts in new
// places, so that the last try's aren't waiting in the cache.
fn check_starts(edit total: u64, name: Str, set: PointSet) {
  var rng = random.new(1), seen = Seen {}
  for (batch, allowed_ns) in [(1, 300), (100, 1500)] {
    allowed = walks * allowed_ns / 1000 * 1us
    check_walks("{name}, going on by {batch}", allowed, () => {
      for _ in 0..walks {
        before = seen.count
        seen.add_from(set, seen.next, batch)
        if seen.count < before + batch { seen.next = 0 }
      }
    })

    check_walks("{name}, {batch} from anywhere", allowed, () => {
      for _ in 0..walks { seen.add_from(set, rng.below(scan_size), batch) }
    })
  }

  total +%= seen.digest
}

// Each chunk is a bitmap, with most of its points at its start, and then only every so many.
fn lopsided(step: Int) -> PointSet {
  var set = multiples(step, scan_size)
  for base in 0..scan_size by chunk_size {
    for point in base..base + 2100 by 2 { set.add(u32(point)) }
  }

  set
}

// These reach each form, from its emptiest to its fullest, and leave out chunks and pages.
fn check_every_texture(edit total: u64) {
  for stretch in [1, 4, 40, 1000] {
    for gap in [1, 20, 120, 140, 600, 10_000, 100_000, 1_000_000] {
      var rng = random.new(1)
      set = PointSet.of(drawn(0, stretch, gap, edit rng).points())
      check_starts(edit total, "stretches to {stretch} and gaps to {gap}", set)
    }
  }

  for step in [63, 64, chunk_size] {
    check_starts(edit total, "every {step}", multiples(step, scan_size))
  }

  for step in [700, chunk_size] {
    check_starts(edit total, "lopsided, then every {step}", lopsided(step))
  }

  check_starts(edit total, "the whole scan", PointSet.of_range(0, scan_size))
}

fn main() {
  var total: u64 = 0
  check_every_texture(edit total)
  Console.print("The answers add up to {total}")

  chamber = PointSet.of_range(20_000_000, 55_000_000)
  check_steps("stepping through a chamber", chamber, 1, series(20_000_000, 1, 2_000_000), 600ms)

  (dense, in_dense) = (multiples(17, scan_size), series(0, 17, 5_882_353))
  if dense.size != in_dense.count or in_dense.next != 99_999_985 { panic("the layer is wrong") }
  check_steps("stepping through the multiples of 17", dense, 1, in_dense, 1.8s)

  var rng = random.new(1)
  noise = PointSet.of(one_in(2, edit rng))
  check_steps("going through noise 100 at a time", noise, 100, unbroken(noise, noise.size), 750ms)
}
