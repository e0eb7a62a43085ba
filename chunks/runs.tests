import ./samples { Stretches, offsets_of, offsets_of_bits, plain_combine, plain_runs }

fn check_operations(left: [u16], right: [u16]) {
  for operation in Operation.all {
    expected = plain_runs(plain_combine(operation, left, right))
    expect combine(operation, plain_runs(left), plain_runs(right)) == expected
  }

  expect filter(plain_runs(right), left, true) == plain_combine(:intersection, left, right)
  expect filter(plain_runs(right), left, false) == plain_combine(:difference, left, right)
}

test "runs combine, and filter an array, as plain sets do" (left: Stretches, right: Stretches) {
  check_operations(offsets_of(left), offsets_of(right))
}

test "every way for runs to touch or overlap, at each end of a chunk" {
  start = each(0, 65_531)
  for left in 0..32 {
    for right in 0..32 {
      check_operations(offsets_of_bits(left, start), offsets_of_bits(right, start))
    }
  }
}
