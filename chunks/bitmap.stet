// The form for dense, broken selections: one bit for each offset, lowest first.

import ./array
import ./offsets { Count, Edge, Run, Tally, chunk_size }
import ./operation { Operation }
import ./unpack

pub const word_count = chunk_size / 64

pub type Words = [u64; word_count]

const all_bits = u64.max_value()

pub fn empty() -> Box<Words> { Box.of([u64(0); word_count]) }

pub fn of_offsets(offsets: [u16]) -> Box<Words> {
  var words = empty()
  for offset in offsets { add(edit words, offset) }
  words
}

pub fn of_runs(runs: [Run]) -> Box<Words> {
  var words = empty()
  for run in runs {
    each_word(run, (at, mask) => { words[at] |= mask })
  }

  words
}

pub fn add(edit words: Words, offset: u16) { words[offset / 64] |= bit_of(offset) }

pub fn has(words: Words, offset: u16) -> Bool { words[offset / 64] & bit_of(offset) != 0 }

// Takes all of a bitmap's words, or a window of them.
pub inline fn tally(words: [u64]) -> Tally {
  require 1 <= words.size <= word_count

  var points = words[0].count_ones(), runs = run_starts(words[0], 0).count_ones()
  for at in 1..words.size {
    points += words[at].count_ones()
    runs += run_starts(words[at], words[at - 1]).count_ones()
  }

  Tally { points, runs }
}

pub simd fn to_runs(words: Words, run_count: Count) -> List<Run> {
  // The bits that differ from the one before are the starts and ends of runs, in turn. A run that
  // reaches the end of the chunk has no such bit to end it.
  var changes = [u64(0); word_count]
  changes[0] = words[0] ^ shifted_up(words[0], 0)
  for at in 1..word_count {
    changes[at] = words[at] ^ shifted_up(words[at], words[at - 1])
  }

  edge_count = 2 * run_count - Int(words[word_count - 1] >> 63)
  var edges = List.filled(edge_count + unpack.overrun, u16(0))
  unpack.write_offsets(changes, edge_count, edit edges)

  // So it's given 65,536 as its end, which wraps to 0, and back again when 1 is subtracted.
  edges[edge_count] = 0
  List.filled_by(run_count, at => Run { first: edges[2 * at], last: edges[2 * at + 1] -% 1 })
}

// Makes `words` the result of the operation, with itself on the left.
pub simd fn apply(edit words: Words, operation: Operation, right: Words) {
  for at in 0..word_count { words[at] = combine_words(operation, words[at], right[at]) }
}

// Makes `words` the result of an operation that leaves alone whatever isn't on its right.
pub fn apply_offsets(edit words: Words, operation: Operation, right: [u16]) {
  require operation.keeps_left_only

  for offset in right {
    words[offset / 64] = combine_words(operation, words[offset / 64], bit_of(offset))
  }
}

// Makes `words` the result of the operation, with itself on the left.
pub simd fn apply_runs(edit words: Words, operation: Operation, right: [Run]) {
  if operation is :intersection {
    each_gap(right, gap => apply_run(edit words, :difference, gap))
  } else {
    for run in right { apply_run(edit words, operation, run) }
  }
}

// Adds, removes or flips a run's offsets in place, and keeps the bitmap's tally up to date.
pub inline fn edit_run(edit words: Words, edit total: Tally, operation: Operation, run: Run) {
  start = max(run.start() - 1, 0) / 64
  end = min(run.end() / 64 + 1, word_count)
  before = tally(words[start..end])
  apply_run(edit words, operation, run)
  total = total.after_edit(before, tally(words[start..end]))
}

pub simd fn invert(edit words: Words) {
  for edit word in words { word = ~word }
}

// Returns the offsets whose bits are set, or else those whose bits are clear, without branching.
pub simd fn filter(words: Words, offsets: [u16], keeps_inside: Bool) -> List<u16> {
  array.filter(offsets, proof_only([]), offset => has(words, offset) == keeps_inside)
}

inline fn apply_run(edit words: Words, operation: Operation, run: Run) {
  each_word(run, (at, mask) => { words[at] = combine_words(operation, words[at], mask) })
}

inline fn combine_words(operation: Operation, left: u64, right: u64) -> u64 {
  claim every bit in 0..64 {
    has_bit(result, bit) == operation.keeps(has_bit(left, bit), has_bit(right, bit))
  }

  match operation {
    :union => left | right
    :intersection => left & right
    :difference => left & ~right
    :symmetric_difference => left ^ right
  }
}

pub fn bit_of(offset: u16) -> u64 { u64(1) << (offset % 64) }

// Moves each bit up by one place, and brings in the top bit of the previous word.
fn shifted_up(word: u64, previous: u64) -> u64 { (word <<% 1) | (previous >> 63) }

pub fn run_starts(word: u64, previous: u64) -> u64 { word & ~shifted_up(word, previous) }

// Calls visit with the position of each word that a run reaches, and the run's bits in that word.
inline fn each_word(run: Run, visit: fn(Int, u64)) {
  first_word = Int(run.first) / 64
  last_word = Int(run.last) / 64
  first_mask = all_bits <<% (run.first % 64)
  last_mask = all_bits >> (63 - run.last % 64)
  if first_word == last_word {
    visit(first_word, first_mask & last_mask)
    return
  }

  visit(first_word, first_mask)
  for at in first_word + 1..last_word { visit(at, all_bits) }
  visit(last_word, last_mask)
}

// Calls visit with each stretch of the chunk that the runs leave out.
inline fn each_gap(runs: [Run], visit: fn(Run)) {
  var start: Edge = 0
  for run in runs {
    if start < run.start() { visit(Run.between(start, run.start())) }
    start = run.end()
  }

  if start < chunk_size { visit(Run.between(start, chunk_size)) }
}
