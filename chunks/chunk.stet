// The points that a set has among 65,536 consecutive point numbers.

import ./form { Form, working_kind }
import ./offsets { Count, Run, Tally, chunk_size }
import ./operation { Operation }
import ./pairing

// Writing out a longer run's offsets in an array costs more than making a new chunk does.
const long_run = 1024

// A chunk's form depends only on its points, so two chunks with the same points are equal part by
// part.
pub type Chunk { pub readonly tally: Tally, pub readonly form: Form }
  claim @form.kind() == working_kind(@tally)

// Takes a form of any kind. Returns none if it has no points.
pub fn Chunk.of(take form: Form) -> Chunk? {
  tally = form.tally()
  if tally.points == 0 { return none }
  Chunk { tally, form: working_form(form, tally) }
}

pub fn Chunk.empty() -> Chunk {
  Chunk { tally: Tally { points: 0, runs: 0 }, form: :array([]) }
}

pub fn Chunk.of_run(run: Run) -> Chunk {
  tally = Tally { points: run.size(), runs: 1 }
  Chunk { tally, form: working_form(:runs([run]), tally) }
}

pub fn Chunk.full() -> Chunk { Chunk.of_run(Run.between(0, chunk_size)) }

// Adds, removes or flips a run's offsets, which may leave the chunk empty.
pub fn Chunk.edit_run(edit self, operation: Operation, run: Run) {
  if run.size() == chunk_size and operation is not :symmetric_difference {
    self = if operation is :union { Chunk.full() } else { Chunk.empty() }
    return
  }

  if run.size() > long_run and @form is :array(_) {
    self = @combine(operation, Chunk.of_run(run)) else Chunk.empty()
    return
  }

  bytes_before = @form.kind().bytes_for(@tally)
  @form.edit_run(edit @tally, operation, run)
  kind = working_kind(@tally)
  if kind != @form.kind() {
    @form = @form.converted(kind)
    @form.release_spare_room()
  } else if has_shrunk(bytes_before, kind.bytes_for(@tally)) {
    @form.release_spare_room()
  }
}

// Whether a list should give back its spare room. Doing that whenever its size falls below a power
// of two keeps its memory in proportion to its items, without a copy on every removal.
pub fn has_shrunk(size_before: Size, size_after: Size) -> Bool {
  size_after.bit_width() < size_before.bit_width()
}

// Returns none if no points are left.
pub fn Chunk.combine(self, operation: Operation, right: Chunk) -> Chunk? {
  match operation {
    :union if @is_full() => self
    :union if right.is_full() => right
    :intersection if @is_full() => right
    :intersection if right.is_full() => self
    :difference if right.is_full() => none
    :union | :intersection if self == right => self
    :difference | :symmetric_difference if self == right => none
    else => {
      form = pairing.combine(operation, @form, right.form)
      if form is :bitmap(bits) and @same_side(operation, right, bits.tally.points) is some(side) {
        return side
      }

      Chunk.of(form)
    }
  }
}

// Returns the side that a result with this many points must equal, so that they can share a bitmap.
// If one set contains another and they're the same size, they're the same set.
fn Chunk.same_side(self, operation: Operation, right: Chunk, points: Count) -> Chunk? {
  match operation {
    :union | :intersection | :difference if points == @tally.points => self
    :union | :intersection if points == right.tally.points => right
    else => none
  }
}

fn Chunk.is_full(self) -> Bool { @tally.points == chunk_size }

fn working_form(take form: Form, tally: Tally) -> Form {
  kind = working_kind(tally)
  var best = if form.kind() == kind { form } else { form.converted(kind) }
  best.release_spare_room()
  best
}
