test "a word is packed as it would be a bit at a time" (word: u64, mask: u64) {
  var expected: u64 = 0
  for bit in reverse 0..64 {
    if (mask >> bit) & 1 == 1 { expected = 2 * expected + ((word >> bit) & 1) }
  }

  expect pack(word, mask) == expected
}

test "scattering undoes packing" (word: u64, mask: u64) {
  expect scatter(pack(word, mask), mask) == word & mask
  expect scatter(word, mask) & ~mask == 0
}
