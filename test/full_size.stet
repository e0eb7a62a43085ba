// An editing session on a hundred million points, which is compared with a plain bitmap. One
// selection is combined with a layer and then edited, over and over.

import pointset { PointSet }
import random { Rng }
import ../plain/bitmap { PlainBitmap }
import ../plain/scan { Operation, ScanLayer, check_against_plain, scan_size }

const steps = 200

// The operations take a second or two, so this leaves room for a slow, busy machine.
const time_allowed = 20s

fn edit_a_range(edit rng: Rng, edit set: PointSet, edit plain: PlainBitmap) {
  start = rng.below(scan_size)
  end = min(start + rng.below(1 << rng.below(23)), scan_size)
  match rng.below(3) {
    0 => {
      set.add_range(start, end)
      plain.put_range(start, end, true)
    }
    1 => {
      set.remove_range(start, end)
      plain.put_range(start, end, false)
    }
    else => {
      set.flip_range(start, end)
      plain.flip_range(start, end)
    }
  }
}

fn main() {
  plains = ScanLayer.all.map(layer => layer.plain(1))
  sets = plains.map(plain => PointSet.of(plain.points()))
  var rng = random.new(3), set = PointSet.new(), plain = PlainBitmap.new(scan_size), spent = 0s
  for step in 0..steps {
    operation = Operation.all[rng.below(4)]
    layer = rng.below(sets.size)
    start = Clock.monotonic()
    set = operation.of_sets(set, sets[layer])
    spent += Clock.monotonic() - start
    plain = operation.of_plain(plain, plains[layer])
    for _ in 0..10 { edit_a_range(edit rng, edit set, edit plain) }

    number = rng.below(scan_size)
    if set.rank(number) != plain.rank(number) { panic("step {step}: rank {number} is wrong") }
    if set.size != plain.size() { panic("step {step}: the count is wrong") }
    if step % 10 == 9 { check_against_plain("step {step}", set, plain) }
  }

  for i, layer in ScanLayer.all {
    check_against_plain("{layer.name}, afterward", sets[i], plains[i])
  }

  Console.print("{steps} operations took {spent}")
  if spent > time_allowed { panic("that's more than {time_allowed}") }
}
