// Sample chunks, and plain ways to build each form of them, for the tests to compare with.

import ./form { Form, Kind }
import ./offsets { Run, Tally, chunk_size }
import ./operation { Operation }

// A short pattern, placed where mistakes are likely: at either end of the chunk, or across words.
pub type Stretches = List<Stretch> where it.size <= 8
pub data Stretch { region: Region, shift: u8, size: u8, is_dotted: Bool }

pub table Region | start: Int {
  bottom         | 0
  middle         | 32_700
  top            | 65_336
}

pub fn offsets_of(stretches: [Stretch]) -> List<u16> {
  var offsets = List<u16>()
  for stretch in stretches {
    start = stretch.region.start + stretch.shift
    step = if stretch.is_dotted { 2 } else { 1 }
    for offset in start..min(start + stretch.size, chunk_size) by step { offsets.push(u16(offset)) }
  }

  offsets.sort()
  offsets.dedup()
  offsets
}

pub fn plain_combine(operation: Operation, left: [u16], right: [u16]) -> List<u16> {
  (a, b) = (Set.of(left), Set.of(right))
  combined = match operation {
    :union => a.union(b)
    :intersection => a.intersection(b)
    :difference => a.difference(b)
    :symmetric_difference => a.union(b).difference(a.intersection(b))
  }

  combined.keys().sorted()
}

// The offsets that a small number's bits stand for, beginning at `start`.
pub fn offsets_of_bits(bits: Int, start: Int) -> List<u16> {
  var offsets = List<u16>()
  for bit in 0..bits.bit_width() {
    if (bits >> bit) & 1 == 1 { offsets.push(u16(start + bit)) }
  }

  offsets
}

pub fn plain_runs(offsets: [u16]) -> List<Run> {
  var runs = List<Run>()
  for offset in offsets {
    if runs.last() is some(run) and Int(run.last) + 1 == offset {
      runs[runs.size - 1] = Run { first: run.first, last: offset }
    } else {
      runs.push(Run { first: offset, last: offset })
    }
  }

  runs
}

pub fn plain_words(offsets: [u16]) -> [u64; 1024] {
  var words = [u64(0); 1024]
  for offset in offsets { words[offset / 64] += u64(1) << (offset % 64) }
  words
}

pub fn plain_tally(offsets: [u16]) -> Tally {
  Tally { points: offsets.size, runs: plain_runs(offsets).size }
}

// Builds any kind of form, even one that isn't the smallest, without the package's conversions.
pub fn plain_form(offsets: [u16], kind: Kind) -> Form {
  match kind {
    :array => :array(offsets)
    :runs => :runs(plain_runs(offsets))
    :bitmap => Form.of_words(Box.of(plain_words(offsets)))
  }
}
