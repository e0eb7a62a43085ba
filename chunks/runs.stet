// The form for unbroken stretches: runs in rising order, with a gap between each and the next.

import ./array
import ./offsets { Run, Tally, chunk_size }
import ./operation { Operation }

// An edit in place takes about as long as sweeping this many runs.
const patch_ratio = 32

pub fn has(runs: [Run], offset: u16) -> Bool {
  at = runs.partition_point(run => run.last < offset)
  at < runs.size and runs[at].first <= offset
}

pub fn count_below(runs: [Run], offset: u16) -> Size {
  at = runs.partition_point(run => run.last < offset)
  whole = runs[..at].sum(run => run.size())
  if runs.get(at) is some(run) and run.first < offset { whole + offset - run.first } else { whole }
}

pub fn tally(runs: [Run]) -> Tally {
  Tally { points: runs.sum(run => run.size()), runs: runs.size }
}

// Writes a row of offsets at a time, so it may write over some items past the last of them.
pub simd fn write_offsets(runs: [Run], edit out: [u16]) {
  var end: Size = 0
  for run in runs {
    for done in 0..run.size() by 32 {
      edit row = out[end + done..end + done + 32]
      first = u16(run.start() + done)
      for k in 0..32 { row[k] = first +% u16(k) }  // Only those past the run's end can wrap.
    }

    end += run.size()
  }
}

// Adds, removes or flips a run's offsets in place, and keeps the list's tally up to date.
pub fn edit_run(edit runs: List<Run>, edit total: Tally, operation: Operation, run: Run) {
  // The window has the runs that overlap this one, or touch it.
  start = runs.partition_point(other => other.end() < run.start())
  end = start + runs[start..].partition_point(other => other.start() <= run.end())
  edited = combine(operation, runs[start..end], [run])
  total = total.after_edit(tally(runs[start..end]), tally(edited))
  runs.replace_range(start, end, edited)
}

pub fn is_worth_patching(many: [Run], patch_count: Size) -> Bool {
  patch_count * patch_ratio <= many.size
}

// Combines many runs with a few by editing a copy, which moves the runs between edits in bulk.
pub fn patched(operation: Operation, many: [Run], few: [Run]) -> List<Run> {
  require operation.keeps_left_only

  var runs = copy many, total = tally(many)
  for run in few { edit_run(edit runs, edit total, operation, run) }
  runs
}

pub simd fn combine(operation: Operation, left: [Run], right: [Run]) -> List<Run> {
  (a, b) = (edges_of(left), edges_of(right))

  // Each call is compiled to a loop of its own, with the operation folded in.
  edges = match operation {
    :union => sweep(:union, a, b)
    :intersection => sweep(:intersection, a, b)
    :difference => sweep(:difference, a, b)
    :symmetric_difference => sweep(:symmetric_difference, a, b)
  }

  List.filled_by(edges.size / 2, at => Run.between(edges[2 * at], edges[2 * at + 1]))
}

// Lists each run's start and end, and then a place above any edge, which a sweep never passes.
inline fn edges_of(runs: [Run]) -> List<u32> {
  var edges = List.filled(2 * runs.size + 1, u32(chunk_size + 1))
  for at, run in runs {
    (edges[2 * at], edges[2 * at + 1]) = (u32(run.start()), u32(run.end()))
  }

  edges
}

// Visits both lists' edges in order, and keeps those at which the result changes. After an odd
// number of a list's edges, the sweep is inside one of its runs. Like an array's merge, it doesn't
// branch on which list is ahead.
inline fn sweep(operation: Operation, left: [u32], right: [u32]) -> List<u32> {
  var edges = List.filled(left.size + right.size - 2, u32(0))
  var i: Size = 0, j: Size = 0, kept: Size = 0
  while i + j < edges.size {
    (a, b) = (left[i], right[j])
    i += Int(a <= b)
    j += Int(b <= a)
    edges[kept] = min(a, b)
    kept += Int(operation.keeps(i % 2 == 1, j % 2 == 1) != (kept % 2 == 1))
  }

  edges.truncate(kept)
  edges
}

// Returns the offsets that are inside the runs, or else those that are outside. Searches in the two
// lists take turns, so the shorter list limits the number of passes.
pub fn filter(runs: [Run], offsets: [u16], keeps_inside: Bool) -> List<u16> {
  var out = List<u16>(), runs_left = runs, rest = offsets
  while rest.first() is some(offset) {
    runs_left = runs_left[runs_left.partition_point(run => run.last < offset)..]
    run = runs_left.first() else break
    start = array.count_below(rest, run.start())
    end = array.count_below(rest, run.end())
    out.extend(if keeps_inside { rest[start..end] } else { rest[..start] })
    rest = rest[end..]
    runs_left = runs_left[1..]
  }

  if not keeps_inside { out.extend(rest) }
  out
}
