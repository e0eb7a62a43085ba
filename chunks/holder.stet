// Decides how a chunk is kept in memory: which form it has, whether that keeps its spare room, and
// how it's shared between sets.
//
// Copying a page copies whatever its chunks own. So anything large is frozen, and sets share it
// until one of them changes it. For speed, there are two places where that's done:
//
//   a bitmap      is frozen by its form. Its index is too large to sit in a page, so it's behind a
//                 pointer anyway, and a frozen holder would add another to every lookup.
//   a long list   is frozen by its holder. If its form did that, then every tiny list, and every
//                 list that an operation makes and drops, would cost a second allocation.
//   a tiny list   isn't frozen, and is copied with its page.

must not panic

import ./form { Form, Kind }
import ./offsets { Run, Tally }
import ./operation { Operation }

// A list that's longer than these is smaller than a bitmap, but much slower to work on.
pub const most_offsets = 1024
pub const most_runs = 256

// Sharing a list of up to this many bytes would take more memory than a copy does.
const tiny_bytes = 32

// The kind of form that a chunk has in memory.
pub fn working_kind(tally: Tally) -> Kind {
  // A list never gets long, and a bitmap is never spent on a few points or a few runs.
  claim match result {
    :array => tally.points <= 1024
    :bitmap => tally.points > 1024 and tally.runs > 256
    :runs => tally.runs <= 256
  }

  claim every kind: Kind { result.bytes_for(tally) <= 8 * kind.bytes_for(tally) }

  if tally.runs <= most_runs and 2 * tally.runs < tally.points { return :runs }
  if tally.points <= most_offsets { :array } else { :bitmap }
}

// Whether a chunk's holder freezes its form.
pub fn is_shared(tally: Tally) -> Bool {
  kind = working_kind(tally)
  kind is not :bitmap and kind.bytes_for(tally) > tiny_bytes
}

// Whether a list should give back its spare room. Doing that whenever its size falls below a power
// of two keeps its memory in proportion to its items, without a copy on every removal.
pub fn has_shrunk(size_before: Size, size_after: Size) -> Bool {
  size_after.bit_width() < size_before.bit_width()
}

// Gives some points the form that they're kept in. A list that's being edited keeps its spare room
// until it has shrunk. If it lost that, it would go on to double from an odd size, and overshoot.
inline fn fit(edit form: Form, tally: Tally, keeps_room: Bool) {
  proved require form.is_sound()
  claim form.holds((old form).bits()) and form.kind() == working_kind(tally)

  kind = working_kind(tally)
  is_converted = form.kind() != kind
  if is_converted { form = form.converted(kind) }
  if is_converted or not keeps_room { form.release_spare_room() }
}

pub type Holder = owned(Form) | shared(Frozen<Form>)

// Takes a form of any kind.
pub inline fn Holder.of(take form: Form, tally: Tally) -> Holder {
  proved require form.is_sound()
  claim result.form().holds((old form).bits()) and result.suits(tally)

  fit(edit form, tally, keeps_room: false)
  Holder.around(form, tally)
}

pub inline fn Holder.empty() -> Holder { :owned(:array([])) }

pub inline fn Holder.form(self) -> read Form {
  match self {
    :owned(form) => form
    :shared(form) => form.value
  }
}

// Whether it's kept as a chunk with this tally should be.
pub spec fn Holder.suits(self, tally: Tally) -> Bool {
  @form().kind() == working_kind(tally) and (self is :shared(_)) == is_shared(tally)
}

// Adds, removes or flips a run's offsets. The form is edited where it is, since taking it out and
// freezing it again would cost every edit an allocation.
pub inline fn Holder.edit_run(edit self, edit tally: Tally, operation: Operation, run: Run) {
  proved require operation.keeps_left_only and @form().is_sound() and tally.counts(@form().bits())
  claim @form().holds(operation.applied((old self).form().bits(), run.bits()))
  claim tally.counts(@form().bits()) and @suits(tally)

  match edit self {
    :owned(form) => edit_form(edit form, edit tally, operation, run)
    :shared(frozen) => frozen.edit_value(form => edit_form(edit form, edit tally, operation, run))
  }

  if (self is :shared(_)) != is_shared(tally) { self = Holder.around(@take_form(), tally) }
}

fn edit_form(edit form: Form, edit tally: Tally, operation: Operation, run: Run) {
  proved require operation.keeps_left_only and form.is_sound() and tally.counts(form.bits())
  claim form.holds(operation.applied((old form).bits(), run.bits())) and tally.counts(form.bits())
  claim form.kind() == working_kind(tally)

  kind = form.kind()
  bytes_before = kind.bytes_for(tally)
  form.edit_run(edit tally, operation, run)
  fit(edit form, tally, keeps_room: not has_shrunk(bytes_before, kind.bytes_for(tally)))
}

inline fn Holder.around(take form: Form, tally: Tally) -> Holder {
  claim result.form() == old form and (result is :shared(_)) == is_shared(tally)

  if is_shared(tally) { :shared(Frozen.of(form)) } else { :owned(form) }
}

// Moves the form out with its spare room, which a copy would lose, and leaves the holder empty.
inline fn Holder.take_form(edit self) -> Form {
  claim result == (old self).form()

  match replace(edit self, Holder.empty()) {
    :owned(form) => form
    :shared(frozen) => frozen.into_owned()
  }
}
