part of array

// Counts the numbers that don't follow straight on from the one before.
spec fn runs_in(list: [Int]) -> Int {
  opaque

  decreases list.size
  claim min(list.size, 1) <= result <= list.size

  if list.size <= 1 { return list.size }
  runs_in(list[..list.size - 1]) + Int(list[list.size - 2] + 1 != list[list.size - 1])
}

proof fn runs_in_members(bits: [Bool], end: Int) {
  require 0 <= end <= bits.size
  decreases end
  claim rank(bits, end) <= total(bits)
  claim runs_in(members(bits)[..rank(bits, end)]) == rank(starts(bits), end)

  if end > 0 {
    runs_in_members(bits, end - 1)
    member_by_rank(bits, end - 1)
    count = rank(bits, end - 1)
    if end > 1 { member_by_rank(bits, end - 2) }

    if bits[end - 1] and count > 0 { member_at(bits, count - 1) }
  }
}

// A rising array has the tally of its bitmap.
pub proof fn lists_its_bits(offsets: [u16]) {
  require is_rising(offsets)
  claim offsets == members(bits_of(offsets)), offsets.size <= chunk_size
  claim runs_in(offsets) == total(starts(bits_of(offsets)))

  rising_is_members(offsets, chunk_size)
  runs_in_members(bits_of(offsets), chunk_size)
}

proof fn runs_around_window(list: [Int], start: Int, end: Int) {
  require 0 <= start <= end <= list.size, start < end or (start == 0 and end == list.size)
  claim runs_in(list)
    == runs_in(list[..start])
      + runs_in(list[start..end])
      + runs_in(list[end..])
      - Int(start > 0 and list[start - 1] + 1 == list[start])
      - Int(end < list.size and list[end - 1] + 1 == list[end])
}

// Replacing the offsets in a run with others in that run changes the runs only in a window that has
// one more offset on each side.
proof fn window_shows_edit(before: [Int], after: [Int], start: Int, kept: Int) {
  require 0 <= start, 0 <= kept, start + kept <= min(before.size, after.size)
  require before[..start] == after[..start]
  require before[before.size - kept..] == after[after.size - kept..]
  claim runs_in(after) - runs_in(before)
    == runs_in(after[max(start - 1, 0)..after.size - max(kept - 1, 0)])
      - runs_in(before[max(start - 1, 0)..before.size - max(kept - 1, 0)])

  (first, rest) = (max(start - 1, 0), max(kept - 1, 0))
  runs_around_window(before, first, before.size - rest)
  runs_around_window(after, first, after.size - rest)
}

proof fn replaces_a_run(
  offsets: [u16],
  start: Int,
  end: Int,
  middle: [u16],
  operation: Operation,
  run: Run,
) {
  require operation.keeps_left_only, is_rising(offsets), is_rising(middle)
  require 0 <= start <= end <= offsets.size
  require every i in 0..offsets.size {
    (offsets[i] < run.first) == (i < start) and (offsets[i] <= run.last) == (i < end)
  }

  require every at in 0..chunk_size {
    middle.has(at) == operation.keeps(offsets[start..end].has(at), run.covers(at))
  }

  claim is_rising(offsets[..start] + middle + offsets[end..])
  claim bits_of(offsets[..start] + middle + offsets[end..])
    == operation.applied(bits_of(offsets), run.bits())

  prove every i in 0..middle.size { run.covers(middle[i]) } by { prove middle.has(middle[i]) }
}

// The place just after the first few offsets.
pub spec fn place_after(offsets: [u16], count: Int) -> Int {
  if 0 < count <= offsets.size { offsets[count - 1] + 1 } else { 0 }
}

// A gap between two offsets ends one run and starts another.
proof fn changes_around_gap(offsets: [u16], i: Int) {
  require is_rising(offsets), 0 <= i <= offsets.size, offsets.size > 0

  spec edges = changes(bits_of(offsets))
  spec start = place_after(offsets, i)
  spec passed = rank(edges, start)
  spec is_gap = i == 0 or i == offsets.size or start < offsets[i]
  claim if is_gap and i > 0 { passed < total(edges) and members(edges)[passed] == start }
  claim if i == offsets.size { total(edges) == passed + 1 }
  claim if i < offsets.size and not is_gap { rank(edges, offsets[i] + 1) == passed }
  claim if i < offsets.size and is_gap {
    rank(edges, offsets[i] + 1) == passed + Int(i > 0) + 1
      and passed + Int(i > 0) < total(edges)
      and members(edges)[passed + Int(i > 0)] == offsets[i]
  }

  bits = bits_of(offsets)
  end = if i < offsets.size { Int(offsets[i]) } else { chunk_size + 1 }
  prove every at in start..min(end, chunk_size) { not bits[at] }
  member_by_rank(edges, start)
  if is_gap { none_between(edges, start + Int(i > 0), end) }
}
