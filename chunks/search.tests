test "a place is found whether the items are spread evenly or crowded at one end" {
  size = each(0, 31, 32, 33, 64, 65, 300)
  (start, step) = each((0, 1), (0, 218), (65_536 - size, 1), (30_000, 3))
  items = List.filled_by(size, i => start + step * i)
  for place in items + items.map(item => item + 1) + [0, chunk_size] {
    expected = items.count(item => item < place)
    expect count_before<1, Int>(items, place, item => item < place) == expected
    expect count_before<2, Int>(items, place, item => item < place) == expected
  }
}
