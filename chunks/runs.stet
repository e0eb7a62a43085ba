// The form for unbroken stretches: runs in rising order, with a gap between each and the next.

must not panic

part proofs/runs

import masks
import ../model/bits { changes, is_rising, is_set, members, of_list, rank, starts, total }
import ../model/counting {
  all_between, changes_pair_up, has_part, none_between, rank_grows, rank_of_subset, rank_step,
  two_changes_a_run,
}
import ../model/listing {
  lists_below, member_at, member_by_rank, members_rise, place_of, rising_is_members,
  same_members_between,
}
import ../model/words { counts_low_bits }
import ./array
import ./batch { batch_row, has_room, is_batch }
import ./offsets { Goal, Run, Tally, chunk_size }
import ./operation { Operation, filtered }
import ./search

// How many edges or runs are worked on at once.
const row_size = 16

pub spec fn are_spaced(runs: [Run]) -> Bool {
  every j in 0..runs.size {
    every i in 0..j { runs[i].last + 1 < runs[j].first }
  }
}

pub spec fn bits_of(runs: [Run]) -> [Bool] {
  opaque

  claim result.size == chunk_size
  claim every at in 0..chunk_size { result[at] == runs.any(run => run.covers(at)) }

  range_list(0, chunk_size).map(at => runs.any(run => run.covers(at)))
}

// Whether these are the runs of a chunk that has just these bits.
pub spec fn holds(runs: [Run], bits: [Bool]) -> Bool { are_spaced(runs) and bits_of(runs) == bits }

pub inline fn has(runs: [Run], offset: u16) -> Bool {
  claim if are_spaced(runs) { result == bits_of(runs)[offset] }

  at = search.count_before<1, Run>(runs, offset, run => run.last < offset)
  runs.get(at) is some(run) and run.first <= offset
}

// Goes through every run, since that takes vector instructions and needs no search.
pub inline fn count_below(runs: [Run], offset: u16) -> Size {
  proved require are_spaced(runs)
  claim result == rank(bits_of(runs), offset)

  proof rank_by_runs(runs, offset)

  if runs.size < row_size { return runs.sum(run => part_below(run, offset)) }
  var count: Size = 0
  for start in 0..runs.size by row_size {
    invariant count == runs[..min(start, runs.size)].sum(run => size_below(run, offset))

    // The last row may overlap the one before it.
    overlap = i32(max(start + row_size - runs.size, 0))
    row = runs[start - overlap..start - overlap + row_size]
    var parts = [i32(0); row_size], sum: i32 = 0
    for k in 0..row_size { parts[k] = part_below(row[k], offset) }

    for k in 0..row_size {
      invariant every j in 0..row_size {
        parts[j] == if j < k and j < overlap { 0 } else { size_below(row[j], offset) }
      }

      parts[k] = if i32(k) >= overlap { parts[k] } else { 0 }
    }

    for k in 0..row_size {
      invariant count + sum
        == runs[..start + max(k - overlap, 0)].sum(run => size_below(run, offset))

      sum += parts[k]
    }

    count += sum
  }

  count
}

inline fn part_below(run: Run, offset: u16) -> i32 {
  max(min(i32(run.last) + 1, i32(offset)) - i32(run.first), 0)
}

pub inline fn offset_of_rank(runs: [Run], wanted: Size) -> u16 {
  proved require are_spaced(runs) and wanted < total(bits_of(runs))
  claim result == members(bits_of(runs))[wanted]

  var at: Size = 0, left = wanted
  while left >= runs[at].size() {
    invariant at < runs.size and left == wanted - rank(bits_of(runs), gap_start(runs, at))
    decreases runs.size - at

    proof members_of_run(runs, at)
    left -= runs[at].size()
    at += 1
  }

  proof members_of_run(runs, at)
  u16(runs[at].start() + left)
}

pub fn tally(runs: [Run]) -> Tally {
  proved require are_spaced(runs)
  claim result.counts(bits_of(runs))

  proof has_its_tally(runs)
  Tally { points: runs.sum(run => run.size()), runs: runs.size }
}

// Writes a row of offsets at a time, so it may write over some items past the last of them.
pub simd fn write_offsets(runs: [Run], edit out: [u16]) {
  proved require are_spaced(runs) and out.size >= total(bits_of(runs)) + 32
  claim lists_below(out, bits_of(runs), chunk_size)

  spec bits = bits_of(runs)
  var end: Size = 0
  for i, run in runs {
    invariant end == rank(bits, gap_start(runs, i)) and lists_below(out, bits, gap_start(runs, i))

    proof members_of_run(runs, i)
    for done in 0..run.size() by 32 {
      invariant every j in 0..end + min(done, run.size()) { out[j] == members(bits)[j] }

      write_row(u16(run.start() + done), edit out[end + done..end + done + 32])
    }

    end += run.size()
  }

  proof {
    gap_then_run(runs, runs.size)
    none_between(bits, gap_start(runs, runs.size), chunk_size)
  }
}

inline fn write_row(first: u16, edit row: [u16]) {
  require row.size == 32
  claim every k in 0..32 { first + k >= chunk_size or row[k] == first + k }

  for k in 0..32 { row[k] = first +% u16(k) }  // Only those past the run's end can wrap.
}

pub inline fn write_batch(runs: [Run], base: u32, start: u16, edit out: [u32], set: Goal) -> Size {
  proved require are_spaced(runs)
  proved require has_part(set, bits_of(runs), base) and has_room(out, set)
  claim is_batch(out, result, set, base + start, base + chunk_size)

  passed = if start == 0 {
    0
  } else {
    search.count_before<1, Run>(runs, start, run => run.last < start)
  }

  var count: Size = 0
  for i in passed..runs.size {
    invariant is_batch(out, count, set, base + start, base + max(gap_start(runs, i), start))

    first = max(runs[i].first, start)
    proof gap_then_run_in(set, base, runs, i, start)
    more = write_stretch(base + first, runs[i].end() - first, edit out[count..], set)
    count += more
    if count == out.size - batch_row { return count }
  }

  proof gap_then_run_in(set, base, runs, runs.size, start)
  count
}

inline fn write_stretch(first: u32, size: Size, edit out: [u32], set: Goal) -> Size {
  proved require first + size <= set.size and every at in first..first + size { set[at] }
  proved require has_room(out, set)
  claim is_batch(out, result, set, first, first + size)

  proof members_of_stretch(set, first, size)
  count = min(size, out.size - batch_row)
  for done in 0..count by batch_row {
    invariant every i in 0..min(done, count) { out[i] == first + i }

    write_point_row(u32(first + done), edit out[done..done + batch_row])
  }

  count
}

inline fn write_point_row(first: u32, edit row: [u32]) {
  require row.size == batch_row
  claim every k in 0..batch_row { first + k >= 1 << 32 or row[k] == first + k }

  for k in 0..batch_row { row[k] = first +% u32(k) }  // Only those past the run's end can wrap.
}

// Adds, removes or flips a run's offsets in place, and keeps the list's tally up to date.
pub fn edit_run(edit runs: List<Run>, edit total: Tally, operation: Operation, run: Run) {
  proved require operation.keeps_left_only and are_spaced(runs) and total.counts(bits_of(runs))
  claim holds(runs, operation.applied(bits_of(old runs), run.bits()))
  claim total.counts(bits_of(runs))

  // A layer is usually built in the scanner's order, so the run often belongs at the end.
  if runs.last() is some(last) and last.end() < run.start() {
    edit_gap(edit runs, edit total, runs.size, operation, run)
    return
  }

  // The window has the runs that overlap this one, or touch it.
  start = runs.partition_point(other => other.end() < run.start())
  end = start + runs[start..].partition_point(other => other.start() <= run.end())
  if start == end {
    edit_gap(edit runs, edit total, start, operation, run)
    return
  }

  edited = combine(operation, runs[start..end], [run])
  proof {
    replaces_a_window(runs, start, end, edited, operation, run)
    has_its_tally(runs[start..end])
    has_its_tally(edited)
  }

  total = total.after_edit(tally(runs[start..end]), tally(edited))
  runs.replace_range(start, end, edited)
}

// Makes an edit that touches no run, and comes before the one at a position.
inline fn edit_gap(
  edit runs: List<Run>,
  edit total: Tally,
  at: Size,
  operation: Operation,
  run: Run,
) {
  proved require operation.keeps_left_only and are_spaced(runs) and total.counts(bits_of(runs))
  proved require at <= runs.size and every i in 0..runs.size {
    if i < at { runs[i].last + 1 < run.first } else { run.last + 1 < runs[i].first }
  }

  claim holds(runs, operation.applied(bits_of(old runs), run.bits()))
  claim total.counts(bits_of(runs))

  if operation is :difference { return }

  proof replaces_a_window(runs, at, at, [run], operation, run)

  runs.insert(at, run)
  total = Tally { points: total.points + run.size(), runs: total.runs + 1 }
}

pub simd fn combine(operation: Operation, left: [Run], right: [Run]) -> List<Run> {
  proved require are_spaced(left) and are_spaced(right)
  claim holds(result, operation.applied(bits_of(left), bits_of(right)))

  goal: Goal = proof_only(operation.applied(bits_of(left), bits_of(right)))
  edges = if left.size <= right.size {
    splice(left, right, goal, (in_few, in_many) => operation.keeps(in_few, in_many))
  } else {
    splice(right, left, goal, (in_few, in_many) => operation.keeps(in_many, in_few))
  }

  proof {
    members_rise(changes(goal))
    two_changes_a_run(goal)
  }

  prove every at in 0..edges.size / 2 { 0 <= edges[2 * at] < edges[2 * at + 1] <= chunk_size }
  runs = List.filled_by(edges.size / 2, at => Run.between(edges[2 * at], edges[2 * at + 1]))
  proof made_from_changes(runs, goal)
  runs
}

// Returns the starts and ends of the result's runs. Between two edges of the shorter list, the
// result has either all of the longer list's edges or none of them. So this takes one step for each
// edge of the shorter list, and copies a row of the other's edges without looking at them singly.
// After an odd number of a list's edges, it's inside one of that list's runs.
inline fn splice(few: [Run], many: [Run], goal: Goal, keeps: fn(Bool, Bool) -> Bool) -> List<i32> {
  proved require are_spaced(few) and are_spaced(many) and goal.size == chunk_size
  proved require not keeps(false, false)
  proved require every at in 0..chunk_size {
    goal[at] == keeps(bits_of(few)[at], bits_of(many)[at])
  }

  claim result == members(changes(goal))

  spec (few_bits, many_bits) = (bits_of(few), bits_of(many))
  spec (from, to) = (changes(many_bits), changes(goal))
  proof {
    lists_its_changes(few)
    lists_its_changes(many)
  }

  prove every at in -1..chunk_size + 1 {
    is_set(goal, at) == keeps(is_set(few_bits, at), is_set(many_bits, at))
  }

  edges = padded_edges(many)
  var out = List.filled(2 * few.size + edges.size, i32(0)), passed: Size = 0, kept: Size = 0
  spec var place = 0  // The result's edges below this are finished.
  for i, run in few {
    invariant 0 <= place <= chunk_size + 1 and rank(changes(few_bits), place) == 2 * i
    invariant passed == rank(from, place) and passed <= 2 * many.size and kept <= passed + 2 * i
    invariant kept == rank(to, place) and lists_below(out, to, place)
    invariant out.size == 2 * few.size + edges.size

    for side in 0..2 {
      invariant 0 <= place <= chunk_size + 1 and rank(changes(few_bits), place) == 2 * i + side
      invariant passed == rank(from, place) and passed <= 2 * many.size
      invariant kept == rank(to, place) and lists_below(out, to, place)
      invariant out.size == 2 * few.size + edges.size and kept <= passed + 2 * i + side

      (edge, was_in_few) = (i32(if side == 0 { run.start() } else { run.end() }), side == 1)
      is_copied = keeps(was_in_few, false) != keeps(was_in_few, true)
      proof {
        prove edge == members(changes(few_bits))[2 * i + side]
        place_of(changes(few_bits), place)
        steady_until_change(few_bits, 2 * i + side, place, edge)
        prove every at in place..edge { to[at] == (is_copied and from[at]) }
      }

      pass_edges(
        edges,
        edit passed,
        edit out,
        edit kept,
        edge,
        is_copied,
        proof_only((from, to, place)),
      )
      proof {
        changes_pair_up(many_bits, edge + 1)
        changes_pair_up(goal, edge)
        member_by_rank(to, edge)
        rank_step(to, edge)
      }

      out[kept] = edge
      kept += Int(keeps(not was_in_few, passed % 2 == 1) != (kept % 2 == 1))
      spec place = edge + 1
    }
  }

  proof {
    steady_until_change(few_bits, 2 * few.size, place, chunk_size + 1)
    prove every at in place..chunk_size + 1 { to[at] == (keeps(false, true) and from[at]) }
    if keeps(false, true) {
      same_members_between(to, from, place, chunk_size + 1)
    } else {
      none_between(to, place, chunk_size + 1)
    }
  }

  out.truncate(kept)
  if keeps(false, true) { out.extend(edges[passed..2 * many.size]) }
  out
}

// Passes the edges up to and including a place, and may copy those that are below it. For proofs,
// `progress` has the changes that are read, those that are written, and how far both have got.
inline fn pass_edges(
  edges: [i32],
  edit passed: Size,
  edit out: [i32],
  edit kept: Size,
  edge: i32,
  is_copied: Bool,
  progress: ProofOnly<(List<Bool>, List<Bool>, Int)>,
) {
  spec from = progress.0
  spec to = progress.1
  spec place = progress.2
  proved require from.size == chunk_size + 1 and to.size == from.size
  proved require 0 <= place <= edge <= chunk_size and is_padded(edges, members(from))
  proved require every at in place..edge { to[at] == (is_copied and from[at]) }
  proved require passed == rank(from, place) and kept == rank(to, place)
  proved require lists_below(out, to, place) and out.size - kept >= edges.size - passed
  claim passed == rank(from, edge + 1) and passed <= total(from)
  claim kept == rank(to, edge) and lists_below(out, to, edge)
  claim kept - old kept <= passed - old passed

  proof {
    place_of(from, edge)
    place_of(from, edge + 1)
    rank_step(from, edge)
    if is_copied {
      same_members_between(to, from, place, edge)
    } else {
      none_between(to, place, edge)
    }
  }

  loop {
    invariant kept == old kept + if is_copied { passed - old passed } else { 0 }
    invariant every i in 0..kept { out[i] == members(to)[i] }
    decreases edges.size - passed

    row = edges[passed..passed + row_size]
    out[kept..kept + row_size].copy_from(row)
    are_below = masks.bitmask_x16(k => row[k] < edge)
    are_passed = masks.bitmask_x16(k => row[k] <= edge)
    proof {
      counts_low_bits(are_below, min(rank(from, edge) - passed, row_size))
      counts_low_bits(are_passed, min(rank(from, edge + 1) - passed, row_size))
    }

    below = are_below.count_ones()
    kept += if is_copied { below } else { 0 }
    if below < row_size {
      passed += are_passed.count_ones()
      return
    }

    passed += row_size
  }
}

spec fn is_padded(padded: [i32], edges: [Int]) -> Bool {
  padded.size == edges.size + row_size and every i in 0..padded.size {
    padded[i] == if i < edges.size { edges[i] } else { chunk_size + 1 }
  }
}

// Lists each run's start and end, and then a row of places above any edge.
inline fn padded_edges(runs: [Run]) -> List<i32> {
  proved require runs.size <= chunk_size
  claim is_padded(result, edges_of(runs))

  var edges = List.filled(2 * runs.size + row_size, i32(chunk_size + 1))
  for at, run in runs {
    (edges[2 * at], edges[2 * at + 1]) = (i32(run.start()), i32(run.end()))
  }

  edges
}

// Returns the offsets that are inside the runs, or else those that are outside. It takes a step for
// each item of the shorter list.
pub simd fn filter(runs: [Run], offsets: [u16], keeps_inside: Bool) -> List<u16> {
  proved require are_spaced(runs) and is_rising(offsets)
  claim array.holds(result, filtered(array.bits_of(offsets), bits_of(runs), keeps_inside))

  goal: Goal = proof_only(filtered(array.bits_of(offsets), bits_of(runs), keeps_inside))
  proof array.lists_its_bits(offsets)
  if offsets.size <= runs.size {
    return array.filter(offsets, goal, at => has(runs, at) == keeps_inside)
  }

  var splicer = array.Splicer.of(offsets, 0, goal)
  for i, run in runs {
    invariant splicer.source == array.bits_of(offsets) and splicer.goal == goal
    invariant splicer.place == gap_start(runs, i)

    proof gap_then_run(runs, i)
    splicer.pass_below(run.first, not keeps_inside)
    splicer.pass_below(run.last, keeps_inside)
    splicer.pass_at(run.last, is_there => is_there & keeps_inside)
  }

  proof gap_then_run(runs, runs.size)
  splicer.finish(not keeps_inside)
}
