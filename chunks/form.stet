// The three ways to store a chunk's points. holder.stet chooses among them for a chunk in memory.

must not panic

import ../model/bits { is_rising, members, rank, total }
import ../model/counting { has_part }
import ../model/listing { lists_below, members_rise }
import ./array
import ./batch { has_room, is_batch }
import ./bitmap { Words }
import ./indexed { Indexed }
import ./offsets { Count, Goal, Run, Tally, chunk_size }
import ./operation { Operation }
import ./runs
import ./unpack

pub type Kind = array | bitmap | runs

// holder.stet says why a bitmap is frozen here, and a list isn't.
pub type Form = array(List<u16>) | bitmap(Frozen<Indexed>) | runs(List<Run>)

pub spec fn Form.bits(self) -> [Bool] {
  claim result.size == chunk_size

  match self {
    :array(offsets) => array.bits_of(offsets)
    :bitmap(bits) => bitmap.bits_of(bits.words)
    :runs(list) => runs.bits_of(list)
  }
}

// Whether a list's items are in order. A bitmap's type says all that it needs.
pub spec fn Form.is_sound(self) -> Bool {
  match self {
    :array(offsets) => is_rising(offsets)
    :bitmap(_) => true
    :runs(list) => runs.are_spaced(list)
  }
}

pub spec fn Form.holds(self, bits: [Bool]) -> Bool { @is_sound() and @bits() == bits }

// Each kind of form has only one way to hold some points.
pub proof fn same_bits_same_form(a: Form, b: Form) {
  require a.is_sound(), b.holds(a.bits()), a.kind() == b.kind()
  claim a == b

  if a is :array(left) and b is :array(right) {
    array.lists_its_bits(left)
    array.lists_its_bits(right)
  }

  if a is :bitmap(left) and b is :bitmap(right) { indexed.same_bits_same_index(left, right) }
  if a is :runs(left) and b is :runs(right) {
    runs.lists_its_changes(left)
    runs.lists_its_changes(right)
  }
}

pub fn Form.of_words(take words: Box<Words>) -> Form {
  claim result is :bitmap(_) and result.holds(bitmap.bits_of(old words))

  :bitmap(Frozen.of(Indexed.of(words)))
}

// The bytes that points with this tally would take in one kind of form.
pub fn Kind.bytes_for(self, tally: Tally) -> Size {
  match self {
    :array => 2 * tally.points
    :bitmap => 8 * bitmap.word_count
    :runs => 4 * tally.runs
  }
}

// The kind of form that a chunk is saved in. A tie goes to an array, and then to a bitmap.
pub fn smallest_kind(tally: Tally) -> Kind {
  claim every kind: Kind { result.bytes_for(tally) <= kind.bytes_for(tally) }

  // No chunk's data outgrows a plain bitmap of it, a list of its offsets or a list of its runs.
  claim match result {
    :array => tally.points <= 4096 and tally.points <= 2 * tally.runs
    :bitmap => tally.points >= 4096 and tally.runs >= 2048
    :runs => tally.runs <= 2048 and 2 * tally.runs <= tally.points
  }

  if tally.points <= min(4096, 2 * tally.runs) { return :array }
  if tally.runs < 2048 { :runs } else { :bitmap }
}

pub fn Form.kind(self) -> Kind {
  match self {
    :array(_) => :array
    :bitmap(_) => :bitmap
    :runs(_) => :runs
  }
}

pub fn Form.tally(self) -> Tally {
  proved require @is_sound()
  claim result.counts(@bits())

  match self {
    :array(offsets) => array.tally(offsets)
    :bitmap(bits) => bits.tally
    :runs(list) => runs.tally(list)
  }
}

pub inline fn Form.has(self, offset: u16) -> Bool {
  proved require @is_sound()
  claim result == @bits()[offset]

  match self {
    :array(offsets) => array.has(offsets, offset)
    :bitmap(bits) => bitmap.has(bits.words, offset)
    :runs(list) => runs.has(list, offset)
  }
}

pub inline fn Form.count_below(self, offset: u16) -> Size {
  proved require @is_sound()
  claim result == rank(@bits(), offset)

  match self {
    :array(offsets) => array.count_below(offsets, offset)
    :bitmap(bits) => bits.count_below(offset)
    :runs(list) => runs.count_below(list, offset)
  }
}

// Returns the offset that has this many others below it.
pub inline fn Form.offset_of_rank(self, wanted: Size) -> u16 {
  proved require @is_sound() and wanted < total(@bits())
  claim result == members(@bits())[wanted]

  proof if self is :array(offsets) { array.lists_its_bits(offsets) }
  match self {
    :array(offsets) => offsets[wanted]
    :bitmap(bits) => bits.offset_of_rank(wanted)
    :runs(list) => runs.offset_of_rank(list, wanted)
  }
}

// Writes the offsets at the start of a buffer, in rising order. The buffer grows if it has to, and
// never shrinks, so that it needn't be cleared when it's used again.
pub fn Form.write_offsets(self, points: Count, edit out: List<u16>) {
  proved require @is_sound() and points == total(@bits())
  claim out.size >= points and lists_below(out, @bits(), chunk_size)

  proof if self is :array(offsets) { array.lists_its_bits(offsets) }
  out.grow_to(points + unpack.overrun, 0)
  match self {
    :array(offsets) => out[..points].copy_from(offsets)
    :bitmap(bits) => unpack.write_offsets(bits.words, points, edit out)
    :runs(list) => runs.write_offsets(list, edit out)
  }
}

// Writes the first points from an offset on, and reads little more of the chunk than those. `base`
// is the chunk's first number.
pub inline fn Form.write_batch(self, base: u32, start: u16, edit out: [u32], set: Goal) -> Size {
  proved require @is_sound()
  proved require has_part(set, @bits(), base) and has_room(out, set)
  claim is_batch(out, result, set, base + start, base + chunk_size)

  match self {
    :array(offsets) => array.write_batch(offsets, base, start, edit out, set)
    :bitmap(bits) => bits.write_batch(base, start, edit out, set)
    :runs(list) => runs.write_batch(list, base, start, edit out, set)
  }
}

pub fn Form.to_words(self) -> Box<Words> {
  claim bitmap.bits_of(result) == @bits()

  match self {
    :array(offsets) => bitmap.of_offsets(offsets)
    :bitmap(bits) => bits.words
    :runs(list) => bitmap.of_runs(list)
  }
}

// Returns the same points in the given kind of form.
pub fn Form.converted(self, kind: Kind) -> Form {
  proved require @is_sound()
  claim result.holds(@bits()) and result.kind() == kind

  match (self, kind) {
    (:array(offsets), :bitmap) => Form.of_words(bitmap.of_offsets(offsets))
    (:array(offsets), :runs) => :runs(array.to_runs(offsets))
    (:bitmap(bits), :runs) => :runs(bitmap.to_runs(bits.words, bits.tally.runs))
    (:runs(list), :bitmap) => Form.of_words(bitmap.of_runs(list))
    (_, :array) => {
      var offsets = List<u16>()
      points = @tally().points
      @write_offsets(points, edit offsets)
      offsets.truncate(points)
      proof members_rise(@bits())
      :array(offsets)
    }
    (:bitmap(_), :bitmap) | (:runs(_), :runs) => self
  }
}

// Adds, removes or flips a run's offsets in place, and keeps the form's tally up to date.
pub fn Form.edit_run(edit self, edit tally: Tally, operation: Operation, run: Run) {
  require operation.keeps_left_only
  proved require @is_sound() and tally.counts(@bits())
  claim @holds(operation.applied((old self).bits(), run.bits())) and tally.counts(@bits())

  match edit self {
    :array(offsets) => array.edit_run(edit offsets, edit tally, operation, run)
    :bitmap(bits) => {
      bits.edit_value(unshared => unshared.edit_run(operation, run))
      tally = bits.tally
    }
    :runs(list) => runs.edit_run(edit list, edit tally, operation, run)
  }
}

pub fn Form.release_spare_room(edit self) {
  claim identical(self, old self)

  match edit self {
    :array(offsets) => offsets.shrink_to_fit()
    :bitmap(_) => {}
    :runs(list) => list.shrink_to_fit()
  }
}
