import ./samples { Stretches, offsets_of, offsets_of_bits, plain_combine }

fn check_operations(left: [u16], right: [u16]) {
  for operation in Operation.all {
    expect combine(operation, left, right) == plain_combine(operation, left, right)
    expect combine(operation, right, left) == plain_combine(operation, right, left)
  }
}

test "two arrays combine as plain sets do" (left: Stretches, right: Stretches) {
  check_operations(offsets_of(left), offsets_of(right))
}

test "a few offsets are found at the ends of a long array, and between its items" {
  many = List.filled_by(80, i => u16(100 + 2 * i))
  for start in [97, 150, 160, 256] {
    for bits in 0..32 { check_operations(offsets_of_bits(bits, start), many) }
  }
}
