// Shares work among the processor's cores, where there's enough of it.

import parallel

// Handing out the work on fewer chunks than this can cost more than it saves.
const chunks_worth_sharing = 64

// Returns the results of the jobs numbered up to `count`, which work on `chunks` chunks in all.
pub inline fn results<T: Owned, E>(
  count: Size,
  chunks: Int,
  job: pure fn(Int) -> T fails E,
) -> List<T> fails E {
  if chunks < chunks_worth_sharing {
    List.filled_by(count, at => job(at))
  } else {
    parallel.filled_by(count, at => job(at))
  }
}

// Runs a job on each part of a list, from one of the bounds up to the next.
pub inline fn parts(edit bytes: [u8], bounds: [Int], chunks: Int, job: pure fn(Int, edit [u8])) {
  require every k in 1..bounds.size { 0 <= bounds[k - 1] <= bounds[k] <= bytes.size }

  if chunks < chunks_worth_sharing {
    for at in 0..bounds.size - 1 { job(at, edit bytes[bounds[at]..bounds[at + 1]]) }
  } else {
    parallel.parts(edit bytes, bounds, (at, edit part) => job(at, edit part))
  }
}
