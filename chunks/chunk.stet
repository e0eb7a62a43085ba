// The points that a set has among 65,536 consecutive point numbers.

import ./form { Form, smallest_kind }
import ./offsets { Tally }

// A chunk is never empty, and is always in its smallest form. So two chunks with the same points
// are equal part by part.
pub type Chunk {
  pub readonly key: u16,  // The high half of each of its point numbers.
  pub readonly tally: Tally,

  // Sets that have a chunk in common share its memory, until one of them changes it.
  pub readonly form: Frozen<Form>,
}

// Takes a form of any kind. Returns none if it has no points.
pub fn Chunk.of(key: u16, take form: Form) -> Chunk? {
  tally = form.tally()
  if tally.points == 0 { return none }
  Chunk { key, tally, form: Frozen.of(smallest(form, tally)) }
}

fn smallest(take form: Form, tally: Tally) -> Form {
  kind = smallest_kind(tally)
  var best = if form.kind() == kind { form } else { form.converted(kind) }
  best.release_spare_room()
  best
}
