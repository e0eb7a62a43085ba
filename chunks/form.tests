import ./samples { Stretches, offsets_of, plain_combine, plain_form, plain_runs, plain_tally }

test smallest_kind {
  Tally { points: 1, runs: 1 }           => :array
  Tally { points: 2, runs: 1 }           => :array
  Tally { points: 3, runs: 1 }           => :runs
  Tally { points: 4096, runs: 2048 }     => :array
  Tally { points: 4096, runs: 2047 }     => :runs
  Tally { points: 4097, runs: 2048 }     => :bitmap
  Tally { points: 60_000, runs: 2047 }   => :runs
  Tally { points: 32_768, runs: 32_768 } => :bitmap
  Tally { points: 65_536, runs: 1 }      => :runs
}

fn check_every_form(offsets: [u16]) {
  for kind in Kind.all {
    form = plain_form(offsets, kind)
    expect form.tally() == plain_tally(offsets)
    for other in Kind.all { expect form.converted(other) == plain_form(offsets, other) }
  }
}

test "each form converts to the others, and counts its points and runs" (stretches: Stretches) {
  check_every_form(offsets_of(stretches))
}

test "empty, full and alternating chunks convert too" {
  check_every_form([])
  check_every_form(List.filled_by(65_536, i => u16(i)))
  check_every_form(List.filled_by(32_768, i => u16(2 * i + 1)))
}

test "each form finds and ranks its points and their neighbors" (stretches: Stretches, kind: Kind) {
  offsets = offsets_of(stretches)
  members = Set.of(offsets)
  form = plain_form(offsets, kind)
  for offset in offsets + [0, 65_535] {
    for near in [offset -% 1, offset, offset +% 1] {
      expect form.has(near) == members.has(near)
      expect form.count_below(near) == offsets.partition_point(other => other < near)
    }
  }
}

test "an edit in place keeps a form and its tally right" (stretches: Stretches, edits: Stretches) {
  for operation in [Operation.union, :difference, :symmetric_difference] {
    for kind in Kind.all {
      var offsets = offsets_of(stretches)
      var form = plain_form(offsets, kind), tally = plain_tally(offsets)
      for stretch in edits {
        run = plain_runs(offsets_of([stretch])).first() else continue
        form.edit_run(edit tally, operation, run)
        offsets =
          plain_combine(operation, offsets, List.filled_by(run.size(), i => run.first + u16(i)))
        expect form == plain_form(offsets, kind) and tally == plain_tally(offsets)
      }
    }
  }
}
