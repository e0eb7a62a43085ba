part of runs

// Each run's start and then its end.
pub spec fn edges_of(runs: [Run]) -> [Int] {
  opaque

  claim result.size == 2 * runs.size
  claim every i in 0..2 * runs.size {
    result[i] == if i % 2 == 0 { Int(runs[i / 2].first) } else { runs[i / 2].last + 1 }
  }

  range_list(0, 2 * runs.size).map(i => {
    if i % 2 == 0 { Int(runs[i / 2].first) } else { runs[i / 2].last + 1 }
  })
}

// The run is the bitmap's run with this number.
pub spec fn is_run_of(run: Run, bits: [Bool], i: Int) -> Bool {
  0 <= i
    and 2 * i + 1 < total(changes(bits))
    and members(changes(bits))[2 * i] == run.first
    and members(changes(bits))[2 * i + 1] == run.last + 1
}

// Runs that are made from a bitmap's changes, two at a time, hold that bitmap.
pub proof fn made_from_changes(runs: [Run], bits: [Bool]) {
  require bits.size == chunk_size, 2 * runs.size == total(changes(bits))
  require every i in 0..runs.size { is_run_of(runs[i], bits, i) }
  claim holds(runs, bits)

  members_rise(changes(bits))
  prove every at in 0..chunk_size { bits_of(runs)[at] == bits[at] } by {
    changes_pair_up(bits, at + 1)
    place_of(changes(bits), at + 1)
    passed = rank(changes(bits), at + 1)
    if bits[at] { prove runs[passed / 2].covers(at) }
  }
}

proof fn edges_are_changes(runs: [Run], at: Int) {
  require are_spaced(runs), 0 <= at <= chunk_size
  claim edges_of(runs).has(at) == changes(bits_of(runs))[at]

  if edges_of(runs).find(at) is none {
    prove every i in 0..runs.size { runs[i].covers(at) == runs[i].covers(at - 1) } by {
      prove edges_of(runs)[2 * i] != at and edges_of(runs)[2 * i + 1] != at
    }
  }
}

// So there's only one list of runs for each bitmap.
pub proof fn lists_its_changes(runs: [Run]) {
  require are_spaced(runs)
  claim edges_of(runs) == members(changes(bits_of(runs)))
  claim runs.size == total(starts(bits_of(runs))), runs.size <= chunk_size
  claim every i in 0..runs.size { is_run_of(runs[i], bits_of(runs), i) }

  prove every at in 0..chunk_size + 1 {
    of_list(edges_of(runs), chunk_size + 1)[at] == changes(bits_of(runs))[at]
  } by {
    edges_are_changes(runs, at)
  }

  rising_is_members(edges_of(runs), chunk_size + 1)
  two_changes_a_run(bits_of(runs))
}

// Where the gap before the run at a position starts.
pub spec fn gap_start(runs: [Run], i: Int) -> Int {
  if 0 < i <= runs.size { runs[i - 1].last + 1 } else { 0 }
}

pub spec fn gap_end(runs: [Run], i: Int) -> Int {
  if 0 <= i < runs.size { Int(runs[i].first) } else { chunk_size }
}

pub proof fn gap_then_run(runs: [Run], i: Int) {
  require are_spaced(runs), 0 <= i <= runs.size
  claim gap_start(runs, i) <= gap_end(runs, i)
  claim every at in gap_start(runs, i)..gap_end(runs, i) { not bits_of(runs)[at] }
  claim if i < runs.size {
    every at in gap_end(runs, i)..gap_start(runs, i + 1) { bits_of(runs)[at] }
  }
}

spec fn size_below(run: Run, at: Int) -> Int { max(min(run.last + 1, at) - run.first, 0) }

proof fn rank_by_runs(runs: [Run], at: Int) {
  require are_spaced(runs), 0 <= at <= chunk_size
  claim rank(bits_of(runs), at) == runs.sum(run => size_below(run, at))
}

pub spec fn points_in(runs: [Run]) -> Int { runs.sum(run => run.last + 1 - run.first) }

pub proof fn has_its_tally(runs: [Run]) {
  require are_spaced(runs)
  claim total(bits_of(runs)) == points_in(runs)
  claim total(starts(bits_of(runs))) == runs.size, runs.size <= chunk_size

  rank_by_runs(runs, chunk_size)
  lists_its_changes(runs)
}

proof fn members_of_run(runs: [Run], i: Int) {
  require are_spaced(runs), 0 <= i < runs.size

  spec bits = bits_of(runs)
  spec before = rank(bits, gap_start(runs, i))
  claim rank(bits, gap_start(runs, i + 1)) == before + runs[i].size()
  claim before + runs[i].size() <= total(bits)
  claim every k in before..before + runs[i].size() {
    members(bits)[k] == runs[i].first + k - before
  }

  gap_then_run(runs, i)
  none_between(bits, gap_start(runs, i), runs[i].first)
  all_between(bits, runs[i].first, runs[i].last + 1)
  place_of(bits, runs[i].last + 1)
  prove every k in before..before + runs[i].size() {
    members(bits)[k] == runs[i].first + k - before
  } by {
    all_between(bits, runs[i].first, runs[i].first + k - before)
    member_by_rank(bits, runs[i].first + k - before)
  }
}

// The runs are those of the set's chunk at `base`. This leaves out whatever is below `start`.
proof fn gap_then_run_in(set: [Bool], base: Int, runs: [Run], i: Int, start: Int) {
  require are_spaced(runs), has_part(set, bits_of(runs), base)
  require 0 <= i <= runs.size, 0 <= start < chunk_size
  claim rank(set, base + max(gap_start(runs, i), start))
    == rank(set, base + max(gap_end(runs, i), start))
  claim if i < runs.size {
    every at in base + runs[i].first..base + runs[i].last + 1 { set[at] }
  }
}

proof fn members_of_stretch(set: [Bool], first: Int, size: Int) {
  require 0 <= first,
    0 <= size,
    first + size <= set.size,
    every at in first..first + size { set[at] }
  claim rank(set, first + size) == rank(set, first) + size <= total(set)
  claim every i in 0..size { members(set)[rank(set, first) + i] == first + i }

  all_between(set, first, first + size)
  prove every i in 0..size { members(set)[rank(set, first) + i] == first + i } by {
    all_between(set, first, first + i)
    member_by_rank(set, first + i)
  }
}

// The window from `start` up to `end` has the runs that overlap the edit, or touch it.
proof fn replaces_a_window(
  runs: [Run],
  start: Int,
  end: Int,
  middle: [Run],
  operation: Operation,
  run: Run,
) {
  require operation.keeps_left_only, are_spaced(runs), 0 <= start <= end <= runs.size
  require every i in 0..start { runs[i].last + 1 < run.first }
  require every i in end..runs.size { run.last + 1 < runs[i].first }
  require holds(middle, operation.applied(bits_of(runs[start..end]), run.bits()))

  spec edited = runs[..start] + middle + runs[end..]
  claim holds(edited, operation.applied(bits_of(runs), run.bits()))
  claim total(bits_of(edited))
    == total(bits_of(runs)) - points_in(runs[start..end]) + points_in(middle)
  claim total(starts(bits_of(edited))) == total(starts(bits_of(runs))) - (end - start) + middle.size

  window = runs[start..end]
  prove every k in 0..middle.size {
    (every i in 0..start { runs[i].last + 1 < middle[k].first })
      and every i in end..runs.size { middle[k].last + 1 < runs[i].first }
  } by {
    prove bits_of(middle)[middle[k].first] and bits_of(middle)[middle[k].last]
  }

  prove runs == runs[..start] + window + runs[end..]
  prove every at in 0..chunk_size {
    bits_of(edited)[at] == operation.keeps(bits_of(runs)[at], run.covers(at))
  }

  has_its_tally(runs)
  has_its_tally(edited)
}

// Before a bitmap's change with some number, and since the last, its bits are set if that's odd.
proof fn steady_until_change(bits: [Bool], count: Int, start: Int, end: Int) {
  require 0 <= start <= end <= bits.size + 1, rank(changes(bits), start) == count
  require if count < total(changes(bits)) {
    end == members(changes(bits))[count]
  } else {
    end == bits.size + 1
  }

  claim every at in start - 1..end { is_set(bits, at) == (count % 2 == 1) }
  claim if end <= bits.size {
    is_set(bits, end) == (count % 2 == 0) and rank(changes(bits), end + 1) == count + 1
  }

  if count < total(changes(bits)) { member_at(changes(bits), count) }

  prove every at in start - 1..end { is_set(bits, at) == (count % 2 == 1) } by {
    rank_grows(changes(bits), start, at + 1)
    rank_grows(changes(bits), at + 1, end)
    changes_pair_up(bits, at + 1)
  }
}
