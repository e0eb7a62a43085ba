// The form for scattered points: their offsets, in rising order and without repeats.

import masks
import ./offsets { Run, Tally }
import ./operation { Operation }
import ./search

// How many offsets are compared and copied at once.
const row_size = 32

pub inline fn has(offsets: [u16], offset: u16) -> Bool {
  offsets.get(count_below(offsets, offset)) == offset
}

pub inline fn count_below(offsets: [u16], offset: u16) -> Size {
  search.count_before<2, u16>(offsets, offset, other => other < offset)
}

pub simd fn tally(offsets: [u16]) -> Tally {
  var joined = 0
  for i in 1..offsets.size { joined += Int(offsets[i] -% offsets[i - 1] == 1) }
  Tally { points: offsets.size, runs: offsets.size - joined }
}

pub fn to_runs(offsets: [u16]) -> List<Run> {
  var first = offsets.first() else return []
  var runs = List.filled(tally(offsets).runs, Run { first, last: first }), at: Size = 0

  // Each offset rewrites its run, which avoids a branch on whether it starts a new one.
  for i in 1..offsets.size {
    is_new = offsets[i] - offsets[i - 1] > 1
    at += Int(is_new)
    first = if is_new { offsets[i] } else { first }
    runs[at] = Run { first, last: offsets[i] }
  }

  runs
}

// Adds, removes or flips a run's offsets in place, and keeps the array's tally up to date.
pub simd fn edit_run(edit offsets: List<u16>, edit total: Tally, operation: Operation, run: Run) {
  start = count_below(offsets, run.first)
  end = start + offsets[start..].first_items(run.size()).partition_point(other => other <= run.last)
  window_start = max(start - 1, 0)
  after_window = max(offsets.size - end - 1, 0)
  before = tally(offsets[window_start..offsets.size - after_window])

  if operation is :difference {
    offsets.remove_range(start, end)
  } else if run.size() == 1 and start == end {
    offsets.insert(start, run.first)
  } else {
    in_run = List.filled_by(run.size(), i => u16(run.start() + i))
    offsets.replace_range(start, end, combine(operation, offsets[start..end], in_run))
  }

  total = total.after_edit(before, tally(offsets[window_start..offsets.size - after_window]))
}

// Returns the offsets that pass a test. It doesn't branch on the test: it writes every offset, and
// only moves past those that it keeps.
pub inline fn filter(offsets: [u16], keeps: fn(u16) -> Bool) -> List<u16> {
  var out = List.filled(offsets.size, u16(0)), kept: Size = 0
  for offset in offsets {
    out[kept] = offset
    kept += Int(keeps(offset))
  }

  out.truncate(kept)
  out
}

pub simd fn combine(operation: Operation, left: [u16], right: [u16]) -> List<u16> {
  if left.size <= right.size {
    splice(left, right, (in_few, in_many) => operation.keeps(in_few, in_many))
  } else {
    splice(right, left, (in_few, in_many) => operation.keeps(in_many, in_few))
  }
}

// Takes a step for each offset of the shorter array, and copies or skips the stretches of the
// longer one between them.
inline fn splice(few: [u16], many: [u16], keeps: fn(Bool, Bool) -> Bool) -> List<u16> {
  var walk = Walk.of(many, few.size)
  for offset in few {
    walk.pass_below(offset, keeps(false, true))
    walk.pass_at(offset, is_in_many => keeps(true, is_in_many))
  }

  walk.finish(keeps(false, true))
}

// Goes through an array a row at a time, and builds another from parts of it.
pub type Walk {
  padded: List<u16>,  // The array, and then a row that's below no offset.
  passed: Size = 0,
  out: List<u16>,
  kept: Size = 0,
}

// `room` is the most offsets that the result can have besides the array's.
pub inline fn Walk.of(offsets: [u16], room: Size) -> Walk {
  var padded = List.filled(offsets.size + row_size, u16.max_value())
  padded[..offsets.size].copy_from(offsets)
  Walk { out: List.filled(padded.size + room, u16(0)), padded }
}

// Passes the array's offsets that are below a limit.
pub inline fn Walk.pass_below(edit self, limit: u16, keeps_them: Bool) {
  loop {
    row = @padded[@passed..@passed + row_size]
    @out[@kept..@kept + row_size].copy_from(row)
    below = masks.bitmask_x32(k => row[k] < limit).count_ones()
    @passed += below
    @kept += if keeps_them { below } else { 0 }
    if below < row_size { return }
  }
}

// Passes an offset if it's the array's next. `keeps` is told whether it was.
pub inline fn Walk.pass_at(edit self, offset: u16, keeps: fn(Bool) -> Bool) {
  is_there = (@padded[@passed] == offset) & (@passed < @padded.size - row_size)
  @out[@kept] = offset
  @passed += Int(is_there)
  @kept += Int(keeps(is_there))
}

pub inline fn Walk.finish(take self, keeps_rest: Bool) -> List<u16> {
  var out = take @out
  out.truncate(@kept)
  if keeps_rest { out.extend(@padded[@passed..@padded.size - row_size]) }
  out
}
