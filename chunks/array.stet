// The form for scattered points: their offsets, in rising order and without repeats.

must not panic

part proofs/array

import masks
import ../model/bits { changes, is_rising, members, of_list, rank, starts, total }
import ../model/counting {
  has_part, none_between, rank_grows, rank_in_part, rank_of_cover, rank_step, two_changes_a_run,
}
import ../model/listing {
  lists_below, member_at, member_by_rank, members_of_part, members_rise, place_of,
  rising_is_members, same_members_between,
}
import ../model/words { counts_low_bits }
import ./batch { batch_row, has_room, is_batch }
import ./offsets { Goal, Run, Tally, chunk_size }
import ./operation { Operation }
import ./runs
import ./search

// How many offsets are compared and copied at once.
const row_size = 32

pub spec fn bits_of(offsets: [u16]) -> [Bool] { of_list(offsets, chunk_size) }

// Whether these are the offsets of a chunk that has just these bits.
pub spec fn holds(offsets: [u16], bits: [Bool]) -> Bool {
  is_rising(offsets) and bits_of(offsets) == bits
}

pub inline fn has(offsets: [u16], offset: u16) -> Bool {
  proved require is_rising(offsets)
  claim result == bits_of(offsets)[offset]

  offsets.get(count_below(offsets, offset)) == offset
}

pub inline fn count_below(offsets: [u16], offset: u16) -> Size {
  proved require is_rising(offsets)
  claim result == rank(bits_of(offsets), offset)

  proof {
    lists_its_bits(offsets)
    place_of(bits_of(offsets), offset)
  }

  search.count_before<2, u16>(offsets, offset, other => other < offset)
}

pub inline fn write_batch(
  offsets: [u16],
  base: u32,
  start: u16,
  edit out: [u32],
  set: Goal,
) -> Size {
  proved require is_rising(offsets)
  proved require has_part(set, bits_of(offsets), base) and has_room(out, set)
  claim is_batch(out, result, set, base + start, base + chunk_size)

  proof {
    lists_its_bits(offsets)
    place_of(bits_of(offsets), start)
    members_of_part(set, bits_of(offsets), base)
    rank_in_part(set, bits_of(offsets), base, start)
  }

  // A very sparse set would spend most of a batch's time on starting the loop below.
  if offsets is [only] {
    out[0] = base + only
    return Int(only >= start)
  }

  passed = if start == 0 { 0 } else { count_below(offsets, start) }
  count = min(offsets.size - passed, out.size - batch_row)
  for i in 0..count { out[i] = base + u32(offsets[passed + i]) }

  count
}

pub simd fn tally(offsets: [u16]) -> Tally {
  proved require is_rising(offsets)
  claim result.counts(bits_of(offsets))

  proof lists_its_bits(offsets)
  var joined = 0
  for i in 1..offsets.size {
    invariant min(i, offsets.size) - joined == runs_in(offsets[..min(i, offsets.size)])

    joined += Int(offsets[i] -% offsets[i - 1] == 1)
  }

  Tally { points: offsets.size, runs: offsets.size - joined }
}

pub fn to_runs(offsets: [u16]) -> List<Run> {
  proved require is_rising(offsets)
  claim runs.holds(result, bits_of(offsets))

  spec bits = bits_of(offsets)
  var first = offsets.first() else return []
  var list = List.filled(tally(offsets).runs, Run { first, last: first }), at: Size = 0
  proof {
    two_changes_a_run(bits)
    changes_around_gap(offsets, 0)
  }

  // Each offset rewrites its run, which avoids a branch on whether it starts a new one.
  for i in 1..offsets.size {
    invariant rank(changes(bits), offsets[i - 1] + 1) == 2 * at + 1
    invariant list[at].first == first and first == members(changes(bits))[2 * at]
    invariant list[at].last == offsets[i - 1]
    invariant every j in 0..at { runs.is_run_of(list[j], bits, j) }

    proof changes_around_gap(offsets, i)
    is_new = offsets[i] - offsets[i - 1] > 1
    at += Int(is_new)
    first = if is_new { offsets[i] } else { first }
    list[at] = Run { first, last: offsets[i] }
  }

  proof {
    changes_around_gap(offsets, offsets.size)
    runs.made_from_changes(list, bits)
  }

  list
}

// Adds, removes or flips a run's offsets in place, and keeps the array's tally up to date.
pub simd fn edit_run(edit offsets: List<u16>, edit total: Tally, operation: Operation, run: Run) {
  proved require operation.keeps_left_only and is_rising(offsets) and total.counts(bits_of(offsets))
  claim holds(offsets, operation.applied(bits_of(old offsets), run.bits()))
  claim total.counts(bits_of(offsets))

  start = count_below(offsets, run.first)
  spec was = offsets
  proof {
    lists_its_bits(was)
    place_of(bits_of(was), run.first)
  }

  end = start + offsets[start..].first_items(run.size()).partition_point(other => other <= run.last)
  prove every i in 0..was.size { (was[i] <= run.last) == (i < end) } by {
    place_of(bits_of(was), run.end())
    rank_grows(bits_of(was), run.first, run.end())
  }

  window_start = max(start - 1, 0)
  after_window = max(offsets.size - end - 1, 0)
  before = tally(offsets[window_start..offsets.size - after_window])
  proof lists_its_bits(offsets[window_start..offsets.size - after_window])

  if operation is :difference {
    proof replaces_a_run(was, start, end, [], operation, run)
    offsets.remove_range(start, end)
  } else if run.size() == 1 and start == end {
    proof replaces_a_run(was, start, end, [run.first], operation, run)
    offsets.insert(start, run.first)
  } else {
    in_run = List.filled_by(run.size(), i => u16(run.start() + i))
    prove every at in run.start()..run.end() { in_run[at - run.start()] == at }
    prove every at in 0..chunk_size { in_run.has(at) == run.covers(at) }
    edited = combine(operation, offsets[start..end], in_run)
    proof replaces_a_run(was, start, end, edited, operation, run)
    offsets.replace_range(start, end, edited)
  }

  proof {
    lists_its_bits(offsets)
    lists_its_bits(offsets[window_start..offsets.size - after_window])
    window_shows_edit(was, offsets, start, was.size - end)
  }

  total = total.after_edit(before, tally(offsets[window_start..offsets.size - after_window]))
}

// Returns the offsets that pass a test. It doesn't branch on the test: it writes every offset, and
// only moves past those that it keeps.
pub inline fn filter(offsets: [u16], goal: Goal, keeps: fn(u16) -> Bool) -> List<u16> {
  proved require is_rising(offsets) and goal.size == chunk_size
  proved require every at in 0..chunk_size { goal[at] == (bits_of(offsets)[at] and keeps(u16(at))) }
  claim holds(result, goal)

  var out = List.filled(offsets.size, u16(0)), kept: Size = 0
  for i, offset in offsets {
    invariant kept <= i and kept == rank(goal, place_after(offsets, i)) and out.size == offsets.size
    invariant lists_below(out, goal, place_after(offsets, i))

    proof {
      none_between(goal, place_after(offsets, i), offset)
      member_by_rank(goal, offset)
    }

    out[kept] = offset
    kept += Int(keeps(offset))
  }

  proof {
    none_between(goal, place_after(offsets, offsets.size), chunk_size)
    members_rise(goal)
  }

  out.truncate(kept)
  out
}

pub simd fn combine(operation: Operation, left: [u16], right: [u16]) -> List<u16> {
  proved require is_rising(left) and is_rising(right)
  claim holds(result, operation.applied(bits_of(left), bits_of(right)))

  goal: Goal = proof_only(operation.applied(bits_of(left), bits_of(right)))
  if left.size <= right.size {
    splice(left, right, goal, (in_few, in_many) => operation.keeps(in_few, in_many))
  } else {
    splice(right, left, goal, (in_few, in_many) => operation.keeps(in_many, in_few))
  }
}

// Takes a step for each offset of the shorter array, and copies or skips the stretches of the
// longer one between them.
inline fn splice(few: [u16], many: [u16], goal: Goal, keeps: fn(Bool, Bool) -> Bool) -> List<u16> {
  proved require is_rising(few) and is_rising(many) and goal.size == chunk_size
  proved require not keeps(false, false)
  proved require every at in 0..chunk_size {
    goal[at] == keeps(bits_of(few)[at], bits_of(many)[at])
  }

  claim holds(result, goal)

  proof {
    lists_its_bits(few)
    lists_its_bits(many)
    rank_of_cover(goal, bits_of(few), bits_of(many), chunk_size)
  }

  var splicer = Splicer.of(many, few.size, goal)
  for i, offset in few {
    invariant splicer.source == bits_of(many) and splicer.goal == goal
    invariant splicer.place == place_after(few, i)

    prove every at in splicer.place..offset { not bits_of(few)[at] }
    splicer.pass_below(offset, keeps(false, true))
    splicer.pass_at(offset, is_in_many => keeps(true, is_in_many))
  }

  splicer.finish(keeps(false, true))
}

// Goes through an array a row at a time, and builds another from parts of it.
pub type Splicer {
  padded: List<u16>,  // The array, and then a row that's below no offset.
  passed: Size = 0,
  out: List<u16>,
  kept: Size = 0,
  pub readonly source: Goal,  // The array's bits.
  pub readonly goal: Goal,
  pub readonly place: ProofOnly<Int>,  // The result is finished below this offset.
}
  claim @source.size == chunk_size and @goal.size == chunk_size and 0 <= @place <= chunk_size
  claim @padded.size == total(@source) + row_size and @out.size >= total(@goal) + row_size
  claim every i in 0..@padded.size {
    @padded[i] == if i < total(@source) { members(@source)[i] } else { chunk_size - 1 }
  }
  claim @passed == rank(@source, @place) and @passed <= total(@source)
  claim @kept == rank(@goal, @place) and lists_below(@out, @goal, @place)

// `room` is the most offsets that the result can have besides the array's.
pub inline fn Splicer.of(offsets: [u16], room: Size, goal: Goal) -> Splicer {
  proved require is_rising(offsets) and room <= chunk_size
  proved require goal.size == chunk_size and total(goal) <= offsets.size + room
  claim result.source == bits_of(offsets) and result.goal == goal and result.place == 0

  proof lists_its_bits(offsets)
  var padded = List.filled(offsets.size + row_size, u16.max_value())
  padded[..offsets.size].copy_from(offsets)
  Splicer {
    out: List.filled(padded.size + room, u16(0)),
    padded,
    source: proof_only(bits_of(offsets)),
    goal,
    place: proof_only(0),
  }
}

// Passes the array's offsets that are below a limit.
pub inline fn Splicer.pass_below(edit self, limit: u16, keeps_them: Bool) {
  proved require @place <= limit
  proved require every at in @place..limit { @goal[at] == (keeps_them and @source[at]) }
  claim @place == limit and @source == old @source and @goal == old @goal

  proof {
    place_of(@source, limit)
    if keeps_them {
      same_members_between(@goal, @source, @place, limit)
    } else {
      none_between(@goal, @place, limit)
    }
  }

  @place = proof_only(Int(limit))
  loop {
    invariant old @passed <= @passed <= rank(@source, limit) and @out.size == old @out.size
    invariant @kept == old @kept + if keeps_them { @passed - old @passed } else { 0 }
    invariant every i in 0..@kept { @out[i] == members(@goal)[i] }
    decreases @padded.size - @passed

    row = @padded[@passed..@passed + row_size]
    @out[@kept..@kept + row_size].copy_from(row)
    mask = masks.bitmask_x32(k => row[k] < limit)
    proof counts_low_bits(mask, min(rank(@source, limit) - @passed, row_size))
    below = mask.count_ones()
    @passed += below
    @kept += if keeps_them { below } else { 0 }
    if below < row_size { return }
  }
}

// Passes an offset if it's the array's next. `keeps` is told whether it was.
pub inline fn Splicer.pass_at(edit self, offset: u16, keeps: fn(Bool) -> Bool) {
  proved require @place == offset and @goal[offset] == keeps(@source[offset])
  claim @place == offset + 1 and @source == old @source and @goal == old @goal

  proof member_by_rank(@source, offset)

  is_there = (@padded[@passed] == offset) & (@passed < @padded.size - row_size)
  @out[@kept] = offset
  @passed += Int(is_there)
  @kept += Int(keeps(is_there))
  @place = proof_only(Int(offset) + 1)
}

pub inline fn Splicer.finish(take self, keeps_rest: Bool) -> List<u16> {
  proved require every at in @place..chunk_size { @goal[at] == (keeps_rest and @source[at]) }
  claim holds(result, old @goal)

  spec goal = @goal
  proof {
    members_rise(goal)
    if keeps_rest {
      same_members_between(goal, @source, @place, chunk_size)
    } else {
      none_between(goal, @place, chunk_size)
    }
  }

  var out = take @out
  out.truncate(@kept)
  if keeps_rest { out.extend(@padded[@passed..@padded.size - row_size]) }
  out
}
