// A program that uses the package. It takes everything in a chamber of a made-up cave scan, removes
// the floor, adds some scattered stalactites, and prints the count after each step.

import pointset { PointSet }

const scan_size = 100_000_000

fn report(step: Str, set: PointSet) {
  count = set.size.with_commas().pad_start(10)
  Console.print("{step.pad_end(24)}{count} points, {set.saved_size().with_commas()} bytes")
}

fn main() {
  chamber = PointSet.of_range(20_000_000, 55_000_000)
  report("the chamber", chamber)

  // Each of the scanner's sweeps takes 5,000 points, and the first 1,200 of them are on the floor.
  var floor = PointSet.new()
  for sweep in 0..scan_size by 5000 { floor.add_range(sweep, sweep + 1200) }
  walls = chamber.difference(floor)
  report("without the floor", walls)

  stalactites = PointSet.of(List.filled_by(10_000, i => u32(i * 48_271 % scan_size)))
  var selection = walls.union(stalactites)
  report("with the stalactites", selection)

  // A copy shares its chunks with the original until one is changed, so it's a cheap way to undo.
  before = copy selection
  selection.flip_range(0, scan_size)
  report("inverted", selection)
  selection = before

  Console.print("{selection.rank(30_000_000).with_commas()} are below point 30,000,000")
  if selection.points(start: 30_000_000).first() is some(next) {
    Console.print("the next is point {Int(next).with_commas()}")
  }

  report("saved and loaded", PointSet.load(selection.save()))
}
