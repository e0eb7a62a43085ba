// The form for scattered points: their offsets, in rising order and without repeats.

import ./offsets { Edge, Run, Tally }

pub fn has(offsets: [u16], offset: u16) -> Bool {
  at = count_below(offsets, offset)
  at < offsets.size and offsets[at] == offset
}

pub fn count_below(offsets: [u16], edge: Edge) -> Size {
  offsets.partition_point(offset => offset < edge)
}

pub simd fn tally(offsets: [u16]) -> Tally {
  var joined = 0
  for i in 1..offsets.size { joined += Int(offsets[i] -% offsets[i - 1] == 1) }
  Tally { points: offsets.size, runs: offsets.size - joined }
}

pub fn to_runs(offsets: [u16]) -> List<Run> {
  var runs = List<Run>()
  var first = offsets.first() else return runs
  runs.reserve_exact(tally(offsets).runs)
  var last = first
  for offset in offsets[1..] {
    if offset - last > 1 {
      runs.push(Run { first, last })
      first = offset
    }

    last = offset
  }

  runs.push(Run { first, last })
  runs
}
