import random
import ./samples { plain_tally, plain_words }

test "every block's points and runs are counted, at any density" {
  var rng = random.new(1)
  chance = each(0.0, 0.01, 0.5, 0.99, 1.0)
  offsets = List.filled_by(65_536, i => u16(i)).filter(_ => rng.chance(chance))
  indexed = Indexed.of(Box.of(plain_words(offsets)))
  expect indexed.tally == plain_tally(offsets)
  for at, offset in offsets {
    expect indexed.count_below(offset) == at and indexed.offset_of_rank(at) == offset
  }
}
