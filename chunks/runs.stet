// The form for unbroken stretches: runs in rising order, with a gap between each and the next.

import ./array
import ./offsets { Run, Tally, chunk_size }
import ./operation { Operation }

pub fn has(runs: [Run], offset: u16) -> Bool {
  at = runs.partition_point(run => run.last < offset)
  at < runs.size and runs[at].first <= offset
}

pub fn count_below(runs: [Run], offset: u16) -> Size {
  at = runs.partition_point(run => run.last < offset)
  whole = runs[..at].sum(run => run.size())
  if runs.get(at) is some(run) and run.first < offset { whole + offset - run.first } else { whole }
}

pub fn tally(runs: [Run]) -> Tally {
  Tally { points: runs.sum(run => run.size()), runs: runs.size }
}

pub simd fn append_offsets(runs: [Run], edit out: List<u16>) {
  for run in runs {
    for offset in run.start()..run.end() { out.push(u16(offset)) }
  }
}

// Adds, removes or flips a run's offsets in place, and keeps the list's tally up to date.
pub fn edit_run(edit runs: List<Run>, edit total: Tally, operation: Operation, run: Run) {
  // The window has the runs that overlap this one, or touch it.
  start = runs.partition_point(other => other.end() < run.start())
  end = start + runs[start..].partition_point(other => other.start() <= run.end())
  edited = combine(operation, runs[start..end], [run])
  total = total.after_edit(tally(runs[start..end]), tally(edited))
  runs.replace_range(start, end, edited)
}

pub fn combine(operation: Operation, left: [Run], right: [Run]) -> List<Run> {
  // Each call is compiled to a loop of its own, with the operation folded in.
  match operation {
    :union => sweep(:union, left, right)
    :intersection => sweep(:intersection, left, right)
    :difference => sweep(:difference, left, right)
    :symmetric_difference => sweep(:symmetric_difference, left, right)
  }
}

// Visits the starts and ends of both lists in order, and keeps those at which the result changes.
// After an odd number of a list's edges, the sweep is inside one of its runs. Like an array's
// merge, it doesn't branch on which list is ahead.
inline fn sweep(operation: Operation, left: [Run], right: [Run]) -> List<Run> {
  var edges = List.filled(2 * (left.size + right.size), u32(0))
  var i: Size = 0, j: Size = 0, kept: Size = 0
  while i + j < edges.size {
    (a, b) = (edge_at(left, i), edge_at(right, j))
    i += Int(a <= b)
    j += Int(b <= a)
    edges[kept] = min(a, b)
    kept += Int(operation.keeps(i % 2 == 1, j % 2 == 1) != (kept % 2 == 1))
  }

  List.filled_by(kept / 2, at => Run.between(edges[2 * at], edges[2 * at + 1]))
}

// Numbers the starts and ends of the runs from 0. Past the last, it returns a place above any edge.
inline fn edge_at(runs: [Run], number: Size) -> u32 {
  run = runs.get(number / 2) else return chunk_size + 1
  u32(if number % 2 == 0 { run.start() } else { run.end() })
}

// Returns the offsets that are inside the runs, or else those that are outside. Searches in the two
// lists take turns, so the shorter list limits the number of passes.
pub fn filter(runs: [Run], offsets: [u16], keeps_inside: Bool) -> List<u16> {
  var out = List<u16>(), runs_left = runs, rest = offsets
  while rest.first() is some(offset) {
    runs_left = runs_left[runs_left.partition_point(run => run.last < offset)..]
    run = runs_left.first() else break
    start = array.count_below(rest, run.start())
    end = array.count_below(rest, run.end())
    out.extend(if keeps_inside { rest[start..end] } else { rest[..start] })
    rest = rest[end..]
    runs_left = runs_left[1..]
  }

  if not keeps_inside { out.extend(rest) }
  out
}
