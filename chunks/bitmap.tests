import ./samples { Stretches, offsets_of, plain_combine, plain_runs, plain_words }

test "a bitmap combines with each form as plain sets do" (a: Stretches, b: Stretches) {
  (left, right) = (offsets_of(a), offsets_of(b))
  for operation in Operation.all {
    expected = plain_words(plain_combine(operation, left, right))
    by_words = combine(operation, plain_words(left), plain_words(right)).value
    var by_runs = plain_words(left), by_offsets = plain_words(left)
    apply_runs(edit by_runs, operation, plain_runs(right))
    expect by_words == expected and by_runs == expected

    if operation is :intersection { continue }
    apply_offsets(edit by_offsets, operation, right)
    expect by_offsets == expected
  }
}

test "a bitmap filters an array" (a: Stretches, b: Stretches) {
  (left, right) = (offsets_of(a), offsets_of(b))
  expect filter(plain_words(right), left, true) == plain_combine(:intersection, left, right)
  expect filter(plain_words(right), left, false) == plain_combine(:difference, left, right)
}

test "inverting a bitmap flips every bit" {
  var words = plain_words([0, 65_535])
  invert(edit words)
  expect to_runs(words, 1) == [Run { first: 1, last: 65_534 }]
}
