# pointset
A compressed set of point numbers, for the selections and layers of a large laser scan. It divides the numbers into chunks of 65,536, and stores each as a sorted array, a bitmap or a list of runs, whichever is smallest at the time.

Add it to a Stet program with `stet add DIR cave/pointset`, where DIR is this folder.

```stet
import cave/pointset { PointSet }

fn main() {
  chamber = PointSet.of_range(20_000_000, 55_000_000)
  floor = PointSet.of_range(0, 30_000_000)
  stalactites = PointSet.of([61_000_007, 42, 70_500_300])

  var selection = chamber.difference(floor).union(stalactites)
  selection.remove_range(40_000_000, 41_000_000)
  Console.print("{selection.size} points")  // 24000003 points

  for point in selection.points(start: 55_000_000) { Console.print("{point}") }  // The last two.

  loaded = PointSet.load(selection.save())  // This fails if the bytes are malformed.
  Console.print("{loaded == selection}")    // true
}
```

demo/main.stet is a longer example. Build it with `stet build demo/main.stet -o tmp/demo`, and run `tmp/demo`.

| Call | What it does |
|-|-|
| `PointSet.new()`, `of(points)`, `of_range(start, end)` | Makes a set. The points can be in any order, and can repeat. |
| `size`, `is_empty()`, `has(point)` | Reads it. `size` is kept up to date, so it costs nothing. |
| `rank(number)`, `count_range(start, end)` | Counts the points below a number, or in a range. |
| `points()`, `points(start)` | Goes through the points in rising order. |
| `add(point)`, `remove(point)` | Edits one point, and returns whether that changed the set. |
| `add_range`, `remove_range`, `flip_range` | Edits the points from `start` up to `end`. |
| `union`, `intersection`, `difference`, `symmetric_difference` | Returns a new set. |
| `save()`, `saved_size()`, `PointSet.load(bytes)` | Converts to and from bytes, in the format at the top of saved.stet. `load` fails with a `Malformed`, which says what's wrong. |

A point is a `u32`. A range leaves out its end, which can be up to `point_limit`, or 2^32. A range that ends before it starts is the caller's mistake, and panics.

A set is a value, and `==` compares its points. A copy or a result shares the chunks that it has in common with its sources until one of them is edited, so keeping old selections for undo is cheap.

## Speed and memory
These are for a hundred million points, on one core of a shared server. bench/main.stet measures the times, and test/memory.stet the memory.

| | |
|-|-|
| 196 operations, which are all four on each pair of seven kinds of layer | 1 to 2 s in all |
| One operation with an unbroken selection, or on two sparse ones | 0.02 to 17 ms |
| The slowest, on two layers of two million short runs each | 30 to 80 ms |
| `has`, `rank`, or an edit of a point or a short range | 0.03 to 1.5 µs |
| Going through the points | 1 to 4 ns each |
| The whole scan as one selection | 55 KB |
| 10,000 scattered points | 175 KB |
| Random noise | 12.5 MB, as for a plain bitmap |

On layers that are broken up all over, an operation is slower than a plain bitmap's, which takes about 4 ms. An edit that changes a chunk's form takes about 8 µs.

## What's proved
- No bytes can make `load` panic or run forever, short of running out of memory. It accepts none whose checksum is wrong.
- Each chunk is in the form that takes the fewest bytes for the numbers of points and runs that it records. Keeping those numbers right is only tested.
- The step that combines two 64-bit words of a bitmap is right for each operation and each bit.

## What's only tested
- **Answers.** Generated layers and series of edits are compared with a plain bitmap, and each of the 36 pairings of an operation and two forms with plain sets. test/full_size.stet does that for a session on a hundred million points, and slow/every_pairing.stet for all 196 operations.
- **Independence.** Changing a result doesn't alter its sources. That follows from the language's rules for values, and is tested where chunks are shared.
- **Saving.** A saved set loads back identical. `load` refuses bytes that are cut short or damaged, and any chunk that `save` wouldn't write, even if its checksum is right.
- **Time and memory,** by the two scripts in test/.

Outside `load`, the indexes and sums that aren't proved safe are checked at run time.
