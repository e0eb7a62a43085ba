// The terms that all three forms of a chunk share.
//
// A chunk covers 65,536 consecutive point numbers. A point's offset is its place in its chunk.

import ../model/bits { of_range, starts, total }

pub const chunk_size = 65_536

// A place between offsets, such as the start or the end of a range.
pub type Edge = Int where 0 <= it <= chunk_size

pub type Count = Int where 0 <= it <= chunk_size

// The bits that a routine is working toward. Only proofs read it.
pub type Goal = ProofOnly<List<Bool>>

// Consecutive offsets. It holds its last offset and not its end, which wouldn't always fit a u16.
pub data Run { first: u16, last: u16 } where first <= last

pub fn Run.between(start: Edge, end: Edge) -> Run {
  require start < end

  Run { first: u16(start), last: u16(end - 1) }
}

pub fn Run.start(self) -> Edge { Int(@first) }

pub fn Run.end(self) -> Edge { Int(@last) + 1 }

pub fn Run.size(self) -> Count { @end() - @start() }

pub spec fn Run.covers(self, at: Int) -> Bool { @first <= at <= @last }

pub spec fn Run.bits(self) -> [Bool] { of_range(@first, @last + 1, chunk_size) }

// How many points a chunk has, and how many runs they make. Those decide which form is smallest.
pub data Tally { points: Count, runs: Count }

pub spec fn Tally.counts(self, bits: [Bool]) -> Bool {
  @points == total(bits) and @runs == total(starts(bits))
}

// Updates a chunk's tally after an edit, from the tallies of a window around it. The window has to
// include any point that's next to the edit, since runs may have joined or split there.
pub fn Tally.after_edit(self, window_before: Tally, window_after: Tally) -> Tally {
  proved require 0 <= @points - window_before.points + window_after.points <= chunk_size
  proved require 0 <= @runs - window_before.runs + window_after.runs <= chunk_size

  Tally {
    points: @points - window_before.points + window_after.points,
    runs: @runs - window_before.runs + window_after.runs,
  }
}
