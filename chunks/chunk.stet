// The points that a set has among 65,536 consecutive point numbers.

import ./form { Form, smallest_kind }
import ./offsets { Tally, chunk_size }
import ./operation { Operation }
import ./pairing

// A chunk is never empty, and is always in its smallest form. So two chunks with the same points
// are equal part by part.
pub type Chunk {
  pub readonly key: u16,  // The high half of each of its point numbers.
  pub readonly tally: Tally,

  // Sets that have a chunk in common share its memory, until one of them changes it.
  pub readonly form: Frozen<Form>,
}

// Takes a form of any kind. Returns none if it has no points.
pub fn Chunk.of(key: u16, take form: Form) -> Chunk? {
  tally = form.tally()
  if tally.points == 0 { return none }
  Chunk { key, tally, form: Frozen.of(smallest(form, tally)) }
}

// Returns none if no points are left.
pub fn Chunk.combine(self, operation: Operation, right: Chunk) -> Chunk? {
  require @key == right.key

  match operation {
    :union if @is_full() => self
    :union if right.is_full() => right
    :intersection if @is_full() => right
    :intersection if right.is_full() => self
    :difference if right.is_full() => none
    else => Chunk.of(@key, pairing.combine(operation, @form.value, right.form.value))
  }
}

fn Chunk.is_full(self) -> Bool { @tally.points == chunk_size }

fn smallest(take form: Form, tally: Tally) -> Form {
  kind = smallest_kind(tally)
  var best = if form.kind() == kind { form } else { form.converted(kind) }
  best.release_spare_room()
  best
}
