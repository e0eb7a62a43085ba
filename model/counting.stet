// Lemmas on counting a plain bitmap's numbers.

import ./bits { changes, is_set, rank, starts, total }

pub proof fn rank_step(bits: [Bool], at: Int) {
  require 0 <= at
  claim rank(bits, at + 1) == rank(bits, at) + Int(is_set(bits, at))
}

pub proof fn rank_grows(bits: [Bool], start: Int, end: Int) {
  require 0 <= start <= end
  claim 0 <= rank(bits, end) - rank(bits, start) <= end - start
}

pub proof fn none_between(bits: [Bool], start: Int, end: Int) {
  require 0 <= start <= end <= bits.size, every at in start..end { not bits[at] }
  claim rank(bits, end) == rank(bits, start)
}

pub proof fn all_between(bits: [Bool], start: Int, end: Int) {
  require 0 <= start <= end <= bits.size, every at in start..end { bits[at] }
  claim rank(bits, end) == rank(bits, start) + end - start
}

// A range's count shows whether none of its numbers is set, and whether all of them are.
pub proof fn empty_or_full_between(bits: [Bool], start: Int, end: Int) {
  spec count = rank(bits, end) - rank(bits, start)

  require 0 <= start <= end <= bits.size

  claim (count == 0) == every at in start..end { not bits[at] }
  claim (count == end - start) == every at in start..end { bits[at] }
}

pub proof fn same_between(a: [Bool], b: [Bool], start: Int, end: Int) {
  require 0 <= start <= end <= min(a.size, b.size), every at in start..end { a[at] == b[at] }
  claim rank(a, end) - rank(a, start) == rank(b, end) - rank(b, start)
}

// `part` is what `whole` has from `start` on.
pub proof fn rank_in_part(whole: [Bool], part: [Bool], start: Int, end: Int) {
  require 0 <= start, 0 <= end <= part.size, start + end <= whole.size
  require every at in 0..end { part[at] == whole[start + at] }
  decreases end
  claim rank(whole, start + end) == rank(whole, start) + rank(part, end)

  if end > 0 { rank_in_part(whole, part, start, end - 1) }
}

// An edit leaves the ranks before it alone, and moves all of those after it by the same amount.
pub proof fn ranks_around_edit(before: [Bool], after: [Bool], start: Int, end: Int) {
  require 0 <= start <= end <= before.size, before.size == after.size
  require every at in 0..before.size { start <= at < end or before[at] == after[at] }
  claim every at in 0..start + 1 { rank(after, at) == rank(before, at) }

  claim every at in end..before.size + 1 {
    rank(after, at) - rank(before, at) == total(after) - total(before)
  }
}

// `part` is what `whole` has from `start` on.
pub spec fn has_part(whole: [Bool], part: [Bool], start: Int) -> Bool {
  0 <= start
    and start + part.size <= whole.size
    and every at in 0..part.size { part[at] == whole[start + at] }
}

// Replacing a part moves the ranks after it by the change in its total.
pub proof fn part_replaced(before: [Bool], after: [Bool], was: [Bool], now: [Bool], start: Int) {
  require has_part(before, was, start), has_part(after, now, start)
  require before.size == after.size, was.size == now.size
  require every at in 0..before.size { start <= at < start + was.size or before[at] == after[at] }
  claim total(after) - total(before) == total(now) - total(was)
  claim every at in 0..start + 1 { rank(after, at) == rank(before, at) }
  claim every at in start + was.size..before.size + 1 {
    rank(after, at) - rank(before, at) == total(now) - total(was)
  }

  ranks_around_edit(before, after, start, start + was.size)
  rank_in_part(before, was, start, was.size)
  rank_in_part(after, now, start, now.size)
}

proof fn starts_in_part(whole: [Bool], part: [Bool], start: Int, end: Int) {
  require 0 <= start, 1 <= end <= part.size, start + part.size <= whole.size
  require every at in 0..part.size { part[at] == whole[start + at] }
  decreases end

  claim rank(starts(part), end)
    == rank(starts(whole), start + end)
      - rank(starts(whole), start)
      + Int(whole[start] and is_set(whole, start - 1))

  if end > 1 { starts_in_part(whole, part, start, end - 1) }
}

// An edit changes a bitmap's points and runs by as much as it changes those of a window, if that
// has one more bit on each side.
pub proof fn window_shows_edit(
  before: [Bool],
  after: [Bool],
  was: [Bool],
  now: [Bool],
  start: Int,
) {
  require before.size == after.size, was.size == now.size, 0 <= start, 0 < was.size
  require start + was.size <= before.size
  require every at in 0..was.size { was[at] == before[start + at] }
  require every at in 0..now.size { now[at] == after[start + at] }
  require every at in 0..before.size {
    if (start > 0 and at <= start)
        or (start + was.size < before.size and at >= start + was.size - 1) {
      before[at] == after[at]
    }
  }

  claim total(after) - total(before) == total(now) - total(was)
  claim total(starts(after)) - total(starts(before)) == total(starts(now)) - total(starts(was))

  end = start + was.size
  rank_in_part(before, was, start, was.size)
  rank_in_part(after, now, start, was.size)
  starts_in_part(before, was, start, was.size)
  starts_in_part(after, now, start, was.size)
  same_between(before, after, 0, start)
  same_between(before, after, end, before.size)
  same_between(starts(before), starts(after), 0, start)
  same_between(starts(before), starts(after), end, before.size)
}

pub proof fn empty_or_full(bits: [Bool]) {
  claim (total(bits) == 0) == every at in 0..bits.size { not bits[at] }
  claim (total(bits) == bits.size) == every at in 0..bits.size { bits[at] }
}

pub proof fn rank_of_cover(bits: [Bool], a: [Bool], b: [Bool], end: Int) {
  require 0 <= end <= bits.size, a.size == bits.size, b.size == bits.size
  require every at in 0..end {
    if bits[at] { a[at] or b[at] }
  }

  claim rank(bits, end) <= rank(a, end) + rank(b, end)
}

// If one set contains another and they're the same size, they're the same set.
pub proof fn rank_of_subset(part: [Bool], whole: [Bool], end: Int) {
  require 0 <= end <= part.size, part.size == whole.size
  require every at in 0..end {
    if part[at] { whole[at] }
  }

  decreases end
  claim rank(part, end) <= rank(whole, end)
  claim if rank(part, end) == rank(whole, end) {
    every at in 0..end { part[at] == whole[at] }
  }

  if end > 0 { rank_of_subset(part, whole, end - 1) }
}

// Each run that has ended has made two changes, and one that's still going has made one.
pub proof fn changes_pair_up(bits: [Bool], end: Int) {
  require 0 <= end <= bits.size + 1
  decreases end
  claim rank(changes(bits), end) == 2 * rank(starts(bits), end) - Int(is_set(bits, end - 1))

  if end > 0 { changes_pair_up(bits, end - 1) }
}

pub proof fn two_changes_a_run(bits: [Bool]) {
  claim total(changes(bits)) == 2 * total(starts(bits))

  changes_pair_up(bits, bits.size + 1)
}
