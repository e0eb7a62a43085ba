// The form for scattered points: their offsets, in rising order and without repeats.

import ./offsets { Edge, Run, Tally }
import ./operation { Operation }

// Once one array is this many times as long as the other, searching it beats walking through it.
const lopsided_ratio = 16

pub fn has(offsets: [u16], offset: u16) -> Bool {
  at = count_below(offsets, offset)
  at < offsets.size and offsets[at] == offset
}

pub fn count_below(offsets: [u16], edge: Edge) -> Size {
  offsets.partition_point(offset => offset < edge)
}

pub simd fn tally(offsets: [u16]) -> Tally {
  var joined = 0
  for i in 1..offsets.size { joined += Int(offsets[i] -% offsets[i - 1] == 1) }
  Tally { points: offsets.size, runs: offsets.size - joined }
}

pub fn to_runs(offsets: [u16]) -> List<Run> {
  var first = offsets.first() else return []
  var runs = List.filled(tally(offsets).runs, Run { first, last: first }), at: Size = 0

  // Each offset rewrites its run, which avoids a branch on whether it starts a new one.
  for i in 1..offsets.size {
    is_new = offsets[i] - offsets[i - 1] > 1
    at += Int(is_new)
    first = if is_new { offsets[i] } else { first }
    runs[at] = Run { first, last: offsets[i] }
  }

  runs
}

// Adds, removes or flips a run's offsets in place, and keeps the array's tally up to date.
pub fn edit_run(edit offsets: List<u16>, edit total: Tally, operation: Operation, run: Run) {
  start = count_below(offsets, run.start())
  end = start + count_below(offsets[start..].first_items(run.size()), run.end())
  window_start = max(start - 1, 0)
  after_window = max(offsets.size - end - 1, 0)
  before = tally(offsets[window_start..offsets.size - after_window])

  if operation is :difference {
    offsets.remove_range(start, end)
  } else if run.size() == 1 and start == end {
    offsets.insert(start, run.first)
  } else {
    in_run = List.filled_by(run.size(), i => u16(run.start() + i))
    offsets.replace_range(start, end, combine(operation, offsets[start..end], in_run))
  }

  total = total.after_edit(before, tally(offsets[window_start..offsets.size - after_window]))
}

pub fn is_lopsided(left: [u16], right: [u16]) -> Bool {
  min(left.size, right.size) * lopsided_ratio <= max(left.size, right.size)
}

pub fn combine(operation: Operation, left: [u16], right: [u16]) -> List<u16> {
  if is_lopsided(left, right) {
    if left.size < right.size {
      return search(left, right, (in_few, in_many) => operation.keeps(in_few, in_many))
    }

    return search(right, left, (in_few, in_many) => operation.keeps(in_many, in_few))
  }

  // Each call is compiled to a loop of its own, with the operation folded in.
  match operation {
    :union => merge(:union, left, right)
    :intersection => merge(:intersection, left, right)
    :difference => merge(:difference, left, right)
    :symmetric_difference => merge(:symmetric_difference, left, right)
  }
}

// Walks through both arrays at once. Which one is ahead can't be predicted, so it doesn't branch on
// that: it writes every offset, and only moves past those that it keeps.
inline fn merge(operation: Operation, left: [u16], right: [u16]) -> List<u16> {
  var out = List.filled(left.size + right.size, u16(0))
  var i: Size = 0, j: Size = 0, kept: Size = 0
  while i < left.size and j < right.size {
    (a, b) = (left[i], right[j])
    out[kept] = min(a, b)
    kept += Int(operation.keeps(a <= b, b <= a))
    i += Int(a <= b)
    j += Int(b <= a)
  }

  out.truncate(kept)
  if operation.keeps_left_only { out.extend(left[i..]) }
  if operation.keeps_right_only { out.extend(right[j..]) }
  out
}

// Finds each of a few offsets in a long array, and copies or skips the stretches between them.
inline fn search(few: [u16], many: [u16], keeps: fn(Bool, Bool) -> Bool) -> List<u16> {
  keeps_stretches = keeps(false, true)
  var out = List<u16>(), rest = many
  out.reserve_exact(few.size + if keeps_stretches { many.size } else { 0 })
  for offset in few {
    at = count_below(rest, offset)
    is_in_many = rest.get(at) == offset
    if keeps_stretches { out.extend(rest[..at]) }
    if keeps(true, is_in_many) { out.push(offset) }
    rest = rest[at + Int(is_in_many)..]
  }

  if keeps_stretches { out.extend(rest) }
  out
}
