// The form for unbroken stretches: runs in rising order, with a gap between each and the next.

import masks
import ./array
import ./offsets { Goal, Run, Tally, chunk_size }
import ./operation { Operation, filtered }
import ./search

// How many edges or runs are worked on at once.
const row_size = 16

pub spec fn bits_of(runs: [Run]) -> [Bool] {
  opaque

  claim result.size == chunk_size
  claim every at in 0..chunk_size { result[at] == runs.any(run => run.covers(at)) }

  range_list(0, chunk_size).map(at => runs.any(run => run.covers(at)))
}

pub inline fn has(runs: [Run], offset: u16) -> Bool {
  at = search.count_before<1, Run>(runs, offset, run => run.last < offset)
  runs.get(at) is some(run) and run.first <= offset
}

// Goes through every run, since that takes vector instructions and needs no search.
pub inline fn count_below(runs: [Run], offset: u16) -> Size {
  if runs.size < row_size { return runs.sum(run => part_below(run, offset)) }
  var count: Size = 0
  for start in 0..runs.size by row_size {
    // The last row may overlap the one before it.
    overlap = i32(max(start + row_size - runs.size, 0))
    row = runs[start - overlap..start - overlap + row_size]
    var parts = [i32(0); row_size], sum: i32 = 0
    for k in 0..row_size { parts[k] = part_below(row[k], offset) }
    for k in 0..row_size {
      parts[k] = if i32(k) >= overlap { parts[k] } else { 0 }
    }

    for k in 0..row_size { sum += parts[k] }
    count += sum
  }

  count
}

inline fn part_below(run: Run, offset: u16) -> i32 {
  max(min(i32(run.last) + 1, i32(offset)) - i32(run.first), 0)
}

pub fn tally(runs: [Run]) -> Tally {
  Tally { points: runs.sum(run => run.size()), runs: runs.size }
}

// Writes a row of offsets at a time, so it may write over some items past the last of them.
pub simd fn write_offsets(runs: [Run], edit out: [u16]) {
  var end: Size = 0
  for run in runs {
    for done in 0..run.size() by 32 {
      edit row = out[end + done..end + done + 32]
      first = u16(run.start() + done)
      for k in 0..32 { row[k] = first +% u16(k) }  // Only those past the run's end can wrap.
    }

    end += run.size()
  }
}

// Adds, removes or flips a run's offsets in place, and keeps the list's tally up to date.
pub fn edit_run(edit runs: List<Run>, edit total: Tally, operation: Operation, run: Run) {
  // A layer is usually built in the scanner's order, so the run often belongs at the end.
  if runs.last() is some(last) and last.end() < run.start() {
    if operation is :difference { return }
    runs.push(run)
    total = Tally { points: total.points + run.size(), runs: total.runs + 1 }
    return
  }

  // The window has the runs that overlap this one, or touch it.
  start = runs.partition_point(other => other.end() < run.start())
  end = start + runs[start..].partition_point(other => other.start() <= run.end())
  if start == end {
    if operation is :difference { return }
    runs.insert(start, run)
    total = Tally { points: total.points + run.size(), runs: total.runs + 1 }
    return
  }

  edited = combine(operation, runs[start..end], [run])
  total = total.after_edit(tally(runs[start..end]), tally(edited))
  runs.replace_range(start, end, edited)
}

pub simd fn combine(operation: Operation, left: [Run], right: [Run]) -> List<Run> {
  edges = if left.size <= right.size {
    splice(left, right, (in_few, in_many) => operation.keeps(in_few, in_many))
  } else {
    splice(right, left, (in_few, in_many) => operation.keeps(in_many, in_few))
  }

  List.filled_by(edges.size / 2, at => Run.between(edges[2 * at], edges[2 * at + 1]))
}

// Returns the starts and ends of the result's runs. Between two edges of the shorter list, the
// result has either all of the longer list's edges or none of them. So this takes one step for each
// edge of the shorter list, and copies a row of the other's edges without looking at them singly.
// After an odd number of a list's edges, it's inside one of that list's runs.
inline fn splice(few: [Run], many: [Run], keeps: fn(Bool, Bool) -> Bool) -> List<i32> {
  edges = padded_edges(many)
  var out = List.filled(2 * few.size + edges.size, i32(0)), passed: Size = 0, kept: Size = 0
  for run in few {
    for side in 0..2 {
      (edge, was_in_few) = (i32(if side == 0 { run.start() } else { run.end() }), side == 1)
      is_copied = keeps(was_in_few, false) != keeps(was_in_few, true)
      loop {
        row = edges[passed..passed + row_size]
        out[kept..kept + row_size].copy_from(row)
        below = masks.bitmask_x16(k => row[k] < edge).count_ones()
        passed += masks.bitmask_x16(k => row[k] <= edge).count_ones()
        kept += if is_copied { below } else { 0 }
        if below < row_size { break }
      }

      out[kept] = edge
      kept += Int(keeps(not was_in_few, passed % 2 == 1) != (kept % 2 == 1))
    }
  }

  out.truncate(kept)
  if keeps(false, true) { out.extend(edges[passed..2 * many.size]) }
  out
}

// Lists each run's start and end, and then a row of places above any edge.
inline fn padded_edges(runs: [Run]) -> List<i32> {
  var edges = List.filled(2 * runs.size + row_size, i32(chunk_size + 1))
  for at, run in runs {
    (edges[2 * at], edges[2 * at + 1]) = (i32(run.start()), i32(run.end()))
  }

  edges
}

// Returns the offsets that are inside the runs, or else those that are outside. It takes a step for
// each item of the shorter list.
pub simd fn filter(runs: [Run], offsets: [u16], keeps_inside: Bool) -> List<u16> {
  if offsets.size <= runs.size {
    return array.filter(offsets, at => has(runs, at) == keeps_inside)
  }

  goal: Goal = proof_only(filtered(array.bits_of(offsets), bits_of(runs), keeps_inside))
  var walk = array.Walk.of(offsets, 0, goal)
  for run in runs {
    walk.pass_below(run.first, not keeps_inside)
    walk.pass_below(run.last, keeps_inside)
    walk.pass_at(run.last, is_there => is_there & keeps_inside)
  }

  walk.finish(not keeps_inside)
}
