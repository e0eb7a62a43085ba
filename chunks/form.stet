// The three ways to store a chunk's points, and the rule that chooses among them.

import ./array
import ./bitmap { Words }
import ./indexed { Indexed }
import ./offsets { Count, Run, Tally, chunk_size }
import ./operation { Operation }
import ./runs
import ./unpack

pub type Kind = array | bitmap | runs

// Sets that have a bitmap in common share its memory, until one of them changes it. A list is
// small enough to copy.
pub type Form = array(List<u16>) | bitmap(Frozen<Indexed>) | runs(List<Run>)

pub fn Form.of_words(take words: Box<Words>) -> Form { :bitmap(Frozen.of(Indexed.of(words))) }

// The bytes that points with this tally would take in one kind of form.
pub fn Kind.bytes_for(self, tally: Tally) -> Size {
  match self {
    :array => 2 * tally.points
    :bitmap => 8 * bitmap.word_count
    :runs => 4 * tally.runs
  }
}

// A list that's longer than these is smaller than a bitmap, but much slower to work on.
pub const most_offsets = 1024
pub const most_runs = 256

// The kind of form that a chunk has in memory.
pub fn working_kind(tally: Tally) -> Kind {
  // A list never gets long, and a bitmap is never spent on a few points or a few runs.
  claim match result {
    :array => tally.points <= 1024
    :bitmap => tally.points > 1024 and tally.runs > 256
    :runs => tally.runs <= 256
  }

  claim every kind: Kind { result.bytes_for(tally) <= 8 * kind.bytes_for(tally) }

  if tally.runs <= most_runs and 2 * tally.runs < tally.points { return :runs }
  if tally.points <= most_offsets { :array } else { :bitmap }
}

// The kind of form that a chunk is saved in. A tie goes to an array, and then to a bitmap.
pub fn smallest_kind(tally: Tally) -> Kind {
  claim every kind: Kind { result.bytes_for(tally) <= kind.bytes_for(tally) }

  // No chunk's data outgrows a plain bitmap of it, a list of its offsets or a list of its runs.
  claim match result {
    :array => tally.points <= 4096 and tally.points <= 2 * tally.runs
    :bitmap => tally.points >= 4096 and tally.runs >= 2048
    :runs => tally.runs <= 2048 and 2 * tally.runs <= tally.points
  }

  if tally.points <= min(4096, 2 * tally.runs) { return :array }
  if tally.runs < 2048 { :runs } else { :bitmap }
}

pub fn Form.kind(self) -> Kind {
  match self {
    :array(_) => :array
    :bitmap(_) => :bitmap
    :runs(_) => :runs
  }
}

// Whether the form has no more points than a chunk has room for, so that they can be tallied.
pub spec fn Form.fits(self) -> Bool {
  match self {
    :array(offsets) => offsets.size <= chunk_size
    :bitmap(_) => true
    :runs(list) => list.size <= chunk_size and list.sum(run => run.size()) <= chunk_size
  }
}

pub fn Form.tally(self) -> Tally {
  match self {
    :array(offsets) => array.tally(offsets)
    :bitmap(bits) => bits.tally
    :runs(list) => runs.tally(list)
  }
}

pub inline fn Form.has(self, offset: u16) -> Bool {
  match self {
    :array(offsets) => array.has(offsets, offset)
    :bitmap(bits) => bitmap.has(bits.words, offset)
    :runs(list) => runs.has(list, offset)
  }
}

pub inline fn Form.count_below(self, offset: u16) -> Size {
  match self {
    :array(offsets) => array.count_below(offsets, offset)
    :bitmap(bits) => bits.count_below(offset)
    :runs(list) => runs.count_below(list, offset)
  }
}

// Writes the offsets at the start of a buffer, in rising order. The buffer grows if it has to, and
// never shrinks, so that it needn't be cleared when it's used again.
pub fn Form.write_offsets(self, points: Count, edit out: List<u16>) {
  claim out.size >= points

  out.grow_to(points + unpack.overrun, 0)
  match self {
    :array(offsets) => out[..points].copy_from(offsets)
    :bitmap(bits) => unpack.write_offsets(bits.words, points, edit out)
    :runs(list) => runs.write_offsets(list, edit out)
  }
}

// Returns the same points in the given kind of form.
pub fn Form.converted(self, kind: Kind) -> Form {
  match (self, kind) {
    (:array(offsets), :bitmap) => Form.of_words(bitmap.of_offsets(offsets))
    (:array(offsets), :runs) => :runs(array.to_runs(offsets))
    (:bitmap(bits), :runs) => :runs(bitmap.to_runs(bits.words, bits.tally.runs))
    (:runs(list), :bitmap) => Form.of_words(bitmap.of_runs(list))
    (_, :array) => {
      var offsets = List<u16>()
      points = @tally().points
      @write_offsets(points, edit offsets)
      offsets.truncate(points)
      :array(offsets)
    }
    (:bitmap(_), :bitmap) | (:runs(_), :runs) => self
  }
}

// Adds, removes or flips a run's offsets in place, and keeps the form's tally up to date.
pub fn Form.edit_run(edit self, edit tally: Tally, operation: Operation, run: Run) {
  require operation.keeps_left_only

  match edit self {
    :array(offsets) => array.edit_run(edit offsets, edit tally, operation, run)
    :bitmap(bits) => {
      bits.edit_value(unshared => unshared.edit_run(operation, run))
      tally = bits.tally
    }
    :runs(list) => runs.edit_run(edit list, edit tally, operation, run)
  }
}

pub fn Form.release_spare_room(edit self) {
  match edit self {
    :array(offsets) => offsets.shrink_to_fit()
    :bitmap(_) => {}
    :runs(list) => list.shrink_to_fit()
  }
}
