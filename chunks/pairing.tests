import ./form { Kind }
import ./samples { Stretch, Stretches, offsets_of, plain_combine, plain_form }

fn check_every_pairing(left: [u16], right: [u16]) {
  lefts = Kind.all.map(kind => plain_form(left, kind))
  rights = Kind.all.map(kind => plain_form(right, kind))
  for operation in Operation.all {
    points = plain_combine(operation, left, right)
    expected = Kind.all.map(kind => plain_form(points, kind))
    for a in lefts {
      for b in rights { expect expected.has(combine(operation, a, b)) }
    }
  }
}

test "all 36 routines give the points that plain sets do" (left: Stretches, right: Stretches) {
  check_every_pairing(offsets_of(left), offsets_of(right))
}

test "so do lists on each side of the sizes at which the routine changes" {
  sizes = [0, 1, short_list, short_list + 1, long_lists, 4096]
  left = List.filled_by(each(sizes), i => u16(6 * i))
  right = List.filled_by(each(sizes), i => u16(10 * i))
  check_every_pairing(left, right)
}

test "a few stretches are spliced into many runs" (stretches: Stretches) {
  few = offsets_of(stretches.map(stretch => Stretch { ..stretch, is_dotted: false }))
  many = List.filled_by(3 * 400, i => u16(i / 3 * 164 + i % 3))
  check_every_pairing(many, few)
  check_every_pairing(few, many)
}
