// The points that a set has among 65,536 consecutive point numbers.

must not panic

import ../model/bits { of_range, total }
import ../model/counting { empty_or_full, rank_of_subset }
import ./array
import ./form { Form, same_bits_same_form }
import ./holder { Holder, is_shared, working_kind }
import ./offsets { Count, Run, Tally, chunk_size }
import ./operation { Operation }
import ./pairing
import ./runs

// Writing out a longer run's offsets in an array costs more than making a new chunk does.
const long_run = 1024

// A chunk's form depends only on its points, so two chunks with the same points are equal part by
// part.
pub type Chunk { pub readonly tally: Tally, holder: Holder }
  claim @holder.form().is_sound() and @tally.counts(@holder.form().bits())
  claim @holder.form().kind() == working_kind(@tally)
  claim (@holder is :shared(_)) == is_shared(@tally)

Chunk is Equal

pub inline fn Chunk.form(self) -> read Form { @holder.form() }

pub spec fn Chunk.bits(self) -> [Bool] { @form().bits() }

pub spec fn no_bits() -> [Bool] { of_range(0, 0, chunk_size) }

pub spec fn bits_in(chunk: Chunk?) -> [Bool] {
  if chunk is some(present) { present.bits() } else { no_bits() }
}

// Whether this is the chunk with these bits, or none if none of them is set.
pub spec fn is_chunk_of(chunk: Chunk?, bits: [Bool]) -> Bool {
  bits_in(chunk) == bits and if chunk is some(present) { present.tally.points > 0 } else { true }
}

pub proof fn same_bits_same_chunk(a: Chunk, b: Chunk) {
  require a.bits() == b.bits()
  claim a == b

  same_bits_same_form(a.form(), b.form())
}

// Takes a form of any kind. Returns none if it has no points.
pub fn Chunk.of(take form: Form) -> Chunk? {
  proved require form.is_sound()
  claim is_chunk_of(result, (old form).bits())

  tally = form.tally()
  proof empty_or_full(form.bits())
  if tally.points == 0 { return none }
  Chunk.of_counted(form, tally)
}

pub fn Chunk.empty() -> Chunk {
  claim result.bits() == no_bits() and result.tally.points == 0

  Chunk { tally: Tally { points: 0, runs: 0 }, holder: Holder.empty() }
}

pub fn Chunk.of_run(run: Run) -> Chunk {
  claim result.bits() == run.bits() and result.tally.points == run.size()

  proof runs.has_its_tally([run])

  Chunk.of_counted(:runs([run]), Tally { points: run.size(), runs: 1 })
}

pub fn Chunk.full() -> Chunk { Chunk.of_run(Run.between(0, chunk_size)) }

// Adds, removes or flips a run's offsets, which may leave the chunk empty.
pub fn Chunk.edit_run(edit self, operation: Operation, run: Run) {
  proved require operation.keeps_left_only
  claim @bits() == operation.applied((old self).bits(), run.bits())

  if run.size() == chunk_size and operation is not :symmetric_difference {
    self = if operation is :union { Chunk.full() } else { Chunk.empty() }
    return
  }

  if run.size() > long_run and @form() is :array(_) {
    self = @combine(operation, Chunk.of_run(run)) else Chunk.empty()
    return
  }

  @holder.edit_run(edit @tally, operation, run)
}

// Returns none if no points are left.
pub fn Chunk.combine(self, operation: Operation, right: Chunk) -> Chunk? {
  claim bits_in(result) == operation.applied(@bits(), right.bits())
  claim if result is some(chunk) and @tally.points > 0 and right.tally.points > 0 {
    chunk.tally.points > 0
  }

  proof {
    empty_or_full(@bits())
    empty_or_full(right.bits())
  }

  match operation {
    :union if @is_full() => self
    :union if right.is_full() => right
    :intersection if @is_full() => right
    :intersection if right.is_full() => self
    :difference if right.is_full() => none
    :union | :intersection if self == right => self
    :difference | :symmetric_difference if self == right => none
    else => {
      form = pairing.combine(operation, @form(), right.form())
      tally = form.tally()
      proof empty_or_full(form.bits())
      if tally.points == 0 { return none }
      @same_side(operation, right, tally.points) else Chunk.of_counted(form, tally)
    }
  }
}

// Returns the side that a result with this many points must equal, so that they can share memory.
// If one set contains another and they're the same size, they're the same set.
fn Chunk.same_side(self, operation: Operation, right: Chunk, points: Count) -> Chunk? {
  spec goal = operation.applied(@bits(), right.bits())
  proved require points == total(goal)
  claim if result is some(side) { side.bits() == goal and (side == self or side == right) }

  proof {
    if operation is :union {
      rank_of_subset(@bits(), goal, chunk_size)
      rank_of_subset(right.bits(), goal, chunk_size)
    }

    if operation is :intersection | :difference { rank_of_subset(goal, @bits(), chunk_size) }
    if operation is :intersection { rank_of_subset(goal, right.bits(), chunk_size) }
  }

  match operation {
    :union | :intersection | :difference if points == @tally.points => self
    :union | :intersection if points == right.tally.points => right
    else => none
  }
}

fn Chunk.is_full(self) -> Bool { @tally.points == chunk_size }

pub inline fn Chunk.of_counted(take form: Form, tally: Tally) -> Chunk {
  proved require form.is_sound() and tally.counts(form.bits())
  claim result.bits() == (old form).bits() and result.tally == tally

  Chunk { tally, holder: Holder.of(form, tally) }
}
