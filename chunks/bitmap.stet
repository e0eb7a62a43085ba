// The form for dense, broken selections: one bit for each offset, lowest first.

must not panic

part proofs/bitmap

import ../model/bits { changes, is_rising, is_set, members, rank, starts, total }
import ../model/counting { rank_step, two_changes_a_run, window_shows_edit }
import ../model/listing { member_by_rank, members_rise, same_members_between }
import ../model/words { same_bits, word_in_bits }
import ./array
import ./offsets { Count, Edge, Goal, Run, Tally, chunk_size }
import ./operation { Operation, filtered }
import ./runs { are_spaced, gap_start, gap_then_run }
import ./unpack

pub const word_count = chunk_size / 64

pub type Words = [u64; word_count]

const all_bits = u64.max_value()

pub spec fn bits_of(words: [u64]) -> [Bool] {
  opaque

  claim result.size == 64 * words.size
  claim every at in 0..64 * words.size { result[at] == has_bit(words[at / 64], at % 64) }

  range_list(0, 64 * words.size).map(at => has_bit(words[at / 64], at % 64))
}

pub fn empty() -> Box<Words> {
  claim every at in 0..chunk_size { not bits_of(result)[at] }

  Box.of([u64(0); word_count])
}

pub fn of_offsets(offsets: [u16]) -> Box<Words> {
  claim bits_of(result) == array.bits_of(offsets)

  var words = empty()
  add_all(edit words, offsets)
  words
}

// The offsets can be in any order.
pub inline fn add_all(edit words: Words, offsets: [u16]) {
  claim every at in 0..chunk_size {
    bits_of(words)[at] == (bits_of(old words)[at] or array.bits_of(offsets)[at])
  }

  for i, offset in offsets {
    invariant every at in 0..chunk_size {
      bits_of(words)[at] == (bits_of(old words)[at] or offsets[..i].has(at))
    }

    add(edit words, offset)
  }
}

pub fn of_runs(list: [Run]) -> Box<Words> {
  claim bits_of(result) == runs.bits_of(list)

  var words = empty()
  for run in list { apply_run(edit words, :union, run) }

  words
}

pub fn add(edit words: Words, offset: u16) {
  claim every at in 0..chunk_size {
    bits_of(words)[at] == (bits_of(old words)[at] or at == offset)
  }

  words[offset / 64] = combine_words(:union, words[offset / 64], bit_of(offset))
}

pub fn has(words: Words, offset: u16) -> Bool {
  claim result == bits_of(words)[offset]

  words[offset / 64] & bit_of(offset) != 0
}

// Takes all of a bitmap's words, or a window of them.
pub inline fn tally(words: [u64]) -> Tally {
  require 1 <= words.size <= word_count
  claim result.counts(bits_of(words))

  proof {
    word_is_counted(words, 0)
    starts_are_counted(words, 0)
  }

  var points = words[0].count_ones(), run_count = run_starts(words[0], 0).count_ones()
  for at in 1..words.size {
    invariant points == rank(bits_of(words), 64 * at)
    invariant run_count == rank(starts(bits_of(words)), 64 * at)

    proof starts_are_counted(words, at)

    points += words[at].count_ones()
    run_count += run_starts(words[at], words[at - 1]).count_ones()
  }

  Tally { points, runs: run_count }
}

pub simd fn to_runs(words: Words, run_count: Count) -> List<Run> {
  proved require run_count == total(starts(bits_of(words)))
  claim runs.holds(result, bits_of(words))

  // The bits that differ from the one before are the starts and ends of runs, in turn. A run that
  // reaches the end of the chunk has no such bit to end it.
  var changed = [u64(0); word_count]
  changed[0] = words[0] ^ shifted_up(words[0], 0)
  for at in 1..word_count {
    invariant every i in 0..at {
      changed[i] == words[i] ^ shifted_up(words[i], word_before(words, i))
    }

    changed[at] = words[at] ^ shifted_up(words[at], words[at - 1])
  }

  proof lists_changes(words, changed)
  edge_count = 2 * run_count - Int(words[word_count - 1] >> 63)
  var edges = List.filled(edge_count + unpack.overrun, u16(0))
  unpack.write_offsets(changed, edge_count, edit edges)

  // So it's given 65,536 as its end, which wraps to 0, and back again when 1 is subtracted.
  edges[edge_count] = 0
  spec ends = members(changes(bits_of(words)))
  proof members_rise(changes(bits_of(words)))
  prove every at in 0..run_count {
    edges[2 * at] == ends[2 * at]
      and (edges[2 * at + 1] -% 1) + 1 == ends[2 * at + 1]
      and ends[2 * at] < ends[2 * at + 1]
  }

  list = List.filled_by(run_count, at => Run { first: edges[2 * at], last: edges[2 * at + 1] -% 1 })
  proof runs.made_from_changes(list, bits_of(words))
  list
}

// Reading both sides at once is faster than editing a copy of one, since their waits overlap.
pub simd fn combine(operation: Operation, left: Words, right: Words) -> Box<Words> {
  claim bits_of(result) == operation.applied(bits_of(left), bits_of(right))

  var words = empty()
  for at in 0..word_count { words[at] = combine_words(operation, left[at], right[at]) }

  words
}

// Makes `words` the result of an operation that leaves alone whatever isn't on its right.
pub fn apply_offsets(edit words: Words, operation: Operation, right: [u16]) {
  require operation.keeps_left_only
  proved require is_rising(right)
  claim bits_of(words) == operation.applied(bits_of(old words), array.bits_of(right))

  for i, offset in right {
    invariant is_applied_below(
      words,
      old words,
      operation,
      array.bits_of(right),
      array.place_after(right, i),
    )

    apply_offset(edit words, operation, offset)
  }

  prove every at in array.place_after(right, right.size)..chunk_size {
    not array.bits_of(right)[at]
  }
}

inline fn apply_offset(edit words: Words, operation: Operation, offset: u16) {
  proved require operation.keeps_left_only
  claim every at in 0..chunk_size {
    bits_of(words)[at] == operation.keeps(bits_of(old words)[at], at == offset)
  }

  words[offset / 64] = combine_words(operation, words[offset / 64], bit_of(offset))
}

// Makes `words` the result of the operation, with itself on the left.
pub simd fn apply_runs(edit words: Words, operation: Operation, right: [Run]) {
  proved require are_spaced(right)
  claim bits_of(words) == operation.applied(bits_of(old words), runs.bits_of(right))

  if operation is :intersection {
    clear_gaps(edit words, right)
    return
  }

  for i, run in right {
    invariant is_applied_below(
      words,
      old words,
      operation,
      runs.bits_of(right),
      gap_start(right, i),
    )

    apply_run(edit words, operation, run)
  }
}

// Clears each stretch of the chunk that the runs leave out.
inline fn clear_gaps(edit words: Words, list: [Run]) {
  proved require are_spaced(list)
  claim is_applied_below(words, old words, :intersection, runs.bits_of(list), chunk_size)

  var start: Edge = 0
  for i, run in list {
    invariant start == gap_start(list, i)
    invariant is_applied_below(words, old words, :intersection, runs.bits_of(list), start)

    if start < run.start() {
      apply_run(edit words, :difference, Run.between(start, run.start()))
    }

    start = run.end()
  }

  if start < chunk_size {
    apply_run(edit words, :difference, Run.between(start, chunk_size))
  }
}

// Adds, removes or flips a run's offsets in place, and keeps the bitmap's tally up to date.
pub inline fn edit_run(edit words: Words, edit total: Tally, operation: Operation, run: Run) {
  proved require operation.keeps_left_only and total.counts(bits_of(words))
  claim bits_of(words) == operation.applied(bits_of(old words), run.bits())
  claim total.counts(bits_of(words))

  start = max(run.start() - 1, 0) / 64
  end = min(run.end() / 64 + 1, word_count)
  before = tally(words[start..end])
  apply_run(edit words, operation, run)
  proof {
    window_shows_edit(
      bits_of(old words),
      bits_of(words),
      bits_of((old words)[start..end]),
      bits_of(words[start..end]),
      64 * start,
    )
  }

  total = total.after_edit(before, tally(words[start..end]))
}

pub simd fn invert(edit words: Words) {
  claim every at in 0..chunk_size { bits_of(words)[at] == not bits_of(old words)[at] }

  for edit word in words { word = ~word }
}

// Returns the offsets whose bits are set, or else those whose bits are clear, without branching.
pub simd fn filter(words: Words, offsets: [u16], keeps_inside: Bool) -> List<u16> {
  proved require is_rising(offsets)
  claim array.holds(result, filtered(array.bits_of(offsets), bits_of(words), keeps_inside))

  goal: Goal = proof_only(filtered(array.bits_of(offsets), bits_of(words), keeps_inside))
  array.filter(offsets, goal, offset => has(words, offset) == keeps_inside)
}

inline fn apply_run(edit words: Words, operation: Operation, run: Run) {
  proved require operation.keeps_left_only
  claim every at in 0..chunk_size {
    bits_of(words)[at] == operation.keeps(bits_of(old words)[at], run.covers(at))
  }

  (first_word, last_word) = (Int(run.first) / 64, Int(run.last) / 64)
  (first_mask, last_mask) = (bits_from(run.first % 64), bits_through(run.last % 64))
  if first_word == last_word {
    words[first_word] = combine_words(operation, words[first_word], first_mask & last_mask)
    return
  }

  words[first_word] = combine_words(operation, words[first_word], first_mask)
  spec after_first = words
  for at in first_word + 1..last_word {
    invariant every i in 0..word_count {
      words[i]
        == if first_word < i < at {
          combine_words(operation, after_first[i], all_bits)
        } else {
          after_first[i]
        }
    }

    words[at] = combine_words(operation, words[at], all_bits)
  }

  words[last_word] = combine_words(operation, words[last_word], last_mask)
}

// Clears a word's bits below a place.
pub inline fn without_lowest(word: u64, place: Int) -> u64 {
  require 0 <= place < 64
  claim every k in 0..64 { has_bit(result, k) == (k >= place and has_bit(word, k)) }

  word & bits_from(u16(place))
}

inline fn bits_from(first: u16) -> u64 {
  require first < 64
  claim every k in 0..64 { has_bit(result, k) == (k >= first) }

  all_bits <<% first
}

inline fn bits_through(last: u16) -> u64 {
  require last < 64
  claim every k in 0..64 { has_bit(result, k) == (k <= last) }

  all_bits >> (63 - last)
}

inline fn combine_words(operation: Operation, left: u64, right: u64) -> u64 {
  claim every bit in 0..64 {
    has_bit(result, bit) == operation.keeps(has_bit(left, bit), has_bit(right, bit))
  }

  match operation {
    :union => left | right
    :intersection => left & right
    :difference => left & ~right
    :symmetric_difference => left ^ right
  }
}

pub fn bit_of(offset: u16) -> u64 {
  claim every k in 0..64 { has_bit(result, k) == (k == offset % 64) }

  u64(1) << (offset % 64)
}

// Moves each bit up by one place, and brings in the top bit of the previous word.
fn shifted_up(word: u64, previous: u64) -> u64 {
  claim every k in 0..64 {
    has_bit(result, k) == if k == 0 { has_bit(previous, 63) } else { has_bit(word, k - 1) }
  }

  (word <<% 1) | (previous >> 63)
}

pub fn run_starts(word: u64, previous: u64) -> u64 { word & ~shifted_up(word, previous) }
