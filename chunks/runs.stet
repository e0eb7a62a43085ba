// The form for unbroken stretches: runs in rising order, with a gap between each and the next.

import ./offsets { Run, Tally }

pub fn has(runs: [Run], offset: u16) -> Bool {
  at = runs.partition_point(run => run.last < offset)
  at < runs.size and runs[at].first <= offset
}

pub fn count_below(runs: [Run], offset: u16) -> Size {
  at = runs.partition_point(run => run.last < offset)
  whole = runs[..at].sum(run => run.size())
  if runs.get(at) is some(run) and run.first < offset { whole + offset - run.first } else { whole }
}

pub fn tally(runs: [Run]) -> Tally {
  Tally { points: runs.sum(run => run.size()), runs: runs.size }
}

pub simd fn append_offsets(runs: [Run], edit out: List<u16>) {
  for run in runs {
    for offset in run.start()..run.end() { out.push(u16(offset)) }
  }
}
