import random
import ./samples { Stretches, offsets_of, plain_words }

fn check_every_routine(offsets: [u16]) {
  words = plain_words(offsets)
  var outs = List.filled(4, List.filled(offsets.size + overrun, u16(7)))
  skipping_empty_words(words, edit outs[0])
  word_by_word(words, edit outs[1])
  byte_by_byte(words, edit outs[2])
  write_offsets(words, offsets.size, edit outs[3])
  for out in outs { expect out[..offsets.size] == offsets }
}

test "each routine lists the bits of a few stretches" (stretches: Stretches) {
  check_every_routine(offsets_of(stretches))
}

test "each routine lists bits at any density" {
  var rng = random.new(1)
  odds = each(1, 2, 10, 40, 1000)
  check_every_routine(List.filled_by(65_536, i => u16(i)).filter(_ => rng.below(odds) == 0))
}
