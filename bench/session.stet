// Times an editing session on a made-up cave scan, part by part. Its argument is how many sessions
// to run. The answers go to standard output and the times to standard error, so that `stet profile`
// can check that two builds agree.

import io
import pointset { PointSet }
import random { Rng }
import ../plain/cave { CaveLayer, Source, column_count, column_size, stretch }
import ../plain/scan { Operation, scan_size }

const steps = 300
const undo_depth = 20

type Part =
  | build
  | save_and_load
  | every_pair
  | combine
  | undo
  | brush
  | single_points
  | long_range
  | has
  | rank
  | count_range
  | iterate

type Meter { times: List<Duration>, digest: u64 = 0 }

// Does some work, and mixes its answer into the digest.
fn Meter.time(edit self, part: Part, work: fn() -> Int) {
  start = Clock.monotonic()
  answer = work()
  @times[Int(part)] += Clock.monotonic() - start
  @digest = (@digest *% 1_000_003) +% u64(answer)
}

fn save_and_load(edit set: PointSet) -> Int {
  bytes = set.save()
  set = PointSet.load(bytes) catch e { panic("{e}") }
  bytes.size + bytes.load_le32(bytes.size - 4)
}

fn edit_range(edit set: PointSet, how: Int, start: Int, end: Int) {
  match how {
    0 => set.add_range(start, end)
    1 => set.remove_range(start, end)
    else => set.flip_range(start, end)
  }
}

fn brush(edit rng: Rng, edit selection: PointSet) -> Int {
  (how, first_column, row) = (rng.below(3), rng.below(column_count - 100), rng.below(1800))
  for column in first_column..first_column + 100 {
    (start, end) = stretch(column, row, rng.between(20, 200))
    edit_range(edit selection, how, start, end)
  }

  selection.size
}

fn edit_single_points(edit rng: Rng, edit selection: PointSet) -> Int {
  var changed = 0
  for _ in 0..100 {
    point = u32(rng.below(scan_size))
    changed += Int(if rng.chance(0.5) { selection.add(point) } else { selection.remove(point) })
  }

  changed
}

fn edit_long_range(edit rng: Rng, edit selection: PointSet) -> Int {
  size = rng.between(50, 2500) * column_size
  start = rng.below(scan_size - size)
  edit_range(edit selection, rng.below(3), start, start + size)
  selection.size
}

fn ask(edit meter: Meter, edit rng: Rng, selection: PointSet) {
  places = List.filled_by(3000, _ => u32(rng.below(scan_size)))
  ends = places[2000..].map(start => rng.between(start, scan_size))
  meter.time(:has, () => places[..1000].count(place => selection.has(place)))
  meter.time(:rank, () => places[1000..2000].sum(place => selection.rank(place)))
  meter.time(:count_range, () => {
    var total = 0
    for at, end in ends { total += selection.count_range(places[2000 + at], end) }
    total
  })
}

fn sum_of_points(selection: PointSet) -> Int {
  var sum = 0
  for point in selection.points() { sum += point }
  sum
}

fn run_session(edit meter: Meter, edit rng: Rng, sources: [Source]) {
  var layers = List<PointSet>()
  for source in sources {
    var layer = PointSet.new()
    meter.time(:build, () => {
      layer = source.set()
      layer.size
    })

    meter.time(:save_and_load, () => save_and_load(edit layer))
    layers.push(layer)
  }

  for left in layers {
    for right in layers {
      for operation in Operation.all {
        meter.time(:every_pair, () => operation.of_sets(left, right).size)
      }
    }
  }

  var selection = copy layers[0], history = Deque<PointSet>()
  for step in 1..=steps {
    meter.time(:undo, () => {
      if history.size == undo_depth { _ = history.pop_front() }
      history.push_back(selection)
      history.size
    })

    meter.time(:combine, () => {
      selection = Operation.all[rng.below(4)].of_sets(selection, layers[rng.below(layers.size)])
      selection.size
    })

    meter.time(:brush, () => brush(edit rng, edit selection))
    meter.time(:single_points, () => edit_single_points(edit rng, edit selection))
    meter.time(:long_range, () => edit_long_range(edit rng, edit selection))
    ask(edit meter, edit rng, selection)
    if step % 30 == 0 {
      meter.time(:iterate, () => sum_of_points(selection))
      meter.time(:save_and_load, () => save_and_load(edit selection))
    }
  }

  meter.time(:undo, () => history.map(earlier => earlier.size).sum())
}

fn main() {
  sessions = Env.args().first()?.to_int() else 10
  sources = CaveLayer.all.map(layer => layer.source())
  var meter = Meter { times: List.filled(Part.all.size, 0s) }, rng = random.new(1), total = 0s
  for _ in 0..sessions { run_session(edit meter, edit rng, sources) }
  for part in Part.all {
    total += meter.times[Int(part)]
    io.print_error("{part.name.pad_end(14)}{ms(meter.times[Int(part)] / sessions)}")
  }

  io.print_error("{"a session".pad_end(14)}{ms(total / sessions)}")
  Console.print("The answers' digest is {meter.digest.hex(16)}")
}

fn ms(time: Duration) -> Text {
  (time.float_seconds() * 1e3).to_fixed(1).pad_start(8) + " ms"
}
