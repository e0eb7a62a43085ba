# pointset
A compressed set of point numbers, for the selections and layers of a large laser scan. It divides the numbers into chunks of 65,536, and stores each as a sorted array, a bitmap or a list of runs, switching as its contents change.

Add it to a Stet program with `stet add DIR cave/pointset`, where DIR is this folder.

**The first build takes about three minutes on four cores,** or twelve minutes of processor time, nearly all of it in `stet add`. The package promises that it won't panic, so Stet proves that again on your machine. It keeps the result in its cache, and later builds take a few seconds at most. So does adding the same version to another program.

```stet
import cave/pointset { PointSet }

fn main() {
  chamber = PointSet.of_range(20_000_000, 55_000_000)
  floor = PointSet.of_range(0, 30_000_000)
  stalactites = PointSet.of([61_000_007, 42, 70_500_300])

  var selection = chamber.difference(floor).union(stalactites)
  selection.remove_range(40_000_000, 41_000_000)
  Console.print("{selection.size} points")  // 24000003 points

  for point in selection.points(start: 55_000_000) { Console.print("{point}") }  // The last two.

  loaded = PointSet.load(selection.save())  // This fails if the bytes are malformed.
  Console.print("{loaded == selection}")    // true

  station = PointSet.load_range(selection.save(), 50_000_000, 65_000_000)
  Console.print("{station.size} points")  // 5000001 points
}
```

demo/main.stet is a longer example. Build it with `stet build demo/main.stet -o tmp/demo`, and run `tmp/demo`.

| Call | What it does |
|-|-|
| `PointSet.new()`, `of(points)`, `of_range(start, end)` | Makes a set. The points can be in any order, and can repeat. |
| `size`, `is_empty()`, `has(point)` | Reads it. `size` is kept up to date, so it costs nothing. |
| `rank(number)`, `count_range(start, end)` | Counts the points below a number, or in a range. |
| `point_of_rank(rank)` | Finds the point that has that many below it, or none if the rank isn't below `size`. |
| `points()`, `points(start)` | Goes through the points in rising order, leaving out any below `start`. |
| `add(point)`, `remove(point)` | Edits one point, and returns whether that changed the set. |
| `add_range`, `remove_range`, `flip_range` | Edits the points from `start` up to `end`. |
| `union`, `intersection`, `difference`, `symmetric_difference` | Returns a new set. |
| `narrow_to(part)`, `widen_from(part)` | Returns a new set, renumbered as below. `widen_from` can fail with an `OutsidePart`. |
| `save()`, `saved_size()`, `PointSet.load(bytes)` | Converts to and from bytes, in the format at the top of saved/layout.stet. `load` fails with a `Malformed`, which says what's wrong. |
| `PointSet.load_range(bytes, start, end)` | Loads just the saved points in a range, with the same numbers, and doesn't build the rest. It still checks all of the bytes, so it fails just as `load` would, even if the range is empty. |

A point is a `u32`. A range leaves out its end, which can be up to `point_limit`, or 2^32. `rank`, `point_of_rank` and `points` take any such `Bound`, so you can go on from a range's end, or from one past the last point that you saw. Starting a walk is cheap, whatever form its chunk has. From `point_limit`, `points` gives nothing. A bound below 0 or above `point_limit` is the caller's mistake, and panics, as does a range that ends before it starts.

A set is a value, and `==` compares its points. A copy shares its memory with the original until one of them is edited. Even then they share every page of 32 chunks, and every chunk, that the edit left alone, so keeping old selections for undo is cheap. So is keeping a result of the four operations: it shares with its sources every chunk that the operation left as it was, whatever its form and whichever side it came from.

A kept step pays for the chunks that changed, and for bookkeeping: about 2 KB for each page that was edited or that both sources have, or 100 KB for all of a scan's. **A chunk whose contents take at most 32 bytes is copied** with its page, and isn't shared. That's up to 16 scattered points, or 8 runs.

The four operations, narrowing, widening, `of`, `save`, `load`, `load_range` and long range edits use all of the cores on a large set. Set `STET_CORES` to limit that. The answers are the same on any number.

## Deleting points and appending a scan
Any set can be a *part*. Its points, in rising order, make a smaller scan, where they're numbered from 0. `narrow_to` carries a layer to that scan, and drops the points that the part lacks. `widen_from` brings a layer back, as from a preview or an export, and `point_of_rank` does that for one point.

```stet
import cave/pointset { PointSet }

fn main() {
  scan = PointSet.of_range(0, 100_000_000)
  chamber = PointSet.of_range(20_000_000, 55_000_000)

  // To delete points, narrow each layer to the points that remain.
  remaining = scan.difference(PointSet.of([7, 30_000_000, 30_000_001]))
  cleaned = chamber.narrow_to(remaining)
  Console.print("{cleaned == PointSet.of_range(19_999_999, 54_999_997)}")  // true

  // The point that's now number 7 used to be number 8.
  if remaining.point_of_rank(7) is some(point) { Console.print("{point}") }

  // To append a scan, widen each of its layers from the range that it will occupy.
  place = PointSet.of_range(remaining.size, remaining.size + 5_000_000)
  appended = PointSet.of([0, 42]).widen_from(place) catch e {
    Console.print("the new scan has no point {e.number}")
    return
  }

  for point in appended.points() { Console.print("{point}") }  // 99999997 and 100000039
}
```

A number that isn't below the part's size doesn't belong to the smaller scan. If the layer has any, `widen_from` fails with an `OutsidePart`, whose `number` is the lowest. Narrowing never fails.

Nothing is renumbered below the first number that the part lacks. A result shares the layer's bitmaps that lie wholly below it, so a deletion late in the scan is cheap to undo.

## Speed and memory
These are for a hundred million points, on four cores of a shared server with AVX-512. bench/session.stet times an editing session, bench/main.stet single calls, limits/walks.stet walks that stop and go on, limits/renumbering.stet narrowing, widening and `point_of_rank`, and bench/unusual.stet tiny and unusual sets. test/unbroken.stet, test/sparse.stet, test/undo.stet and test/renumbering.stet measure the memory, and test/load_range.sh both for `load_range`.

| | |
|-|-|
| An editing session with 556 operations, 1.2 million lookups and 230 million points visited | 0.56 s, or 1.1 s on one core |
| One operation with an unbroken selection, or on two sparse ones | 0.01 to 1.5 ms |
| One operation on layers that are broken up all over | 0.4 to 3 ms |
| Narrowing or widening, when the layer and the part are broken up all over | 3 to 25 ms |
| The same, on unbroken sets over all 2^32 numbers | 0.3 ms |
| The same, on sets that are broken up over all 2^32 numbers | up to 0.8 s |
| `has` or `rank` | 15 to 60 ns |
| `point_of_rank` | 20 to 300 ns |
| An edit of a point or a short range | 0.1 to 0.4 µs, and about 1 µs more if it changes a chunk's form |
| Going through the points | 0.4 to 3 ns each |
| Starting a walk and taking its first point | 40 to 80 ns, and up to 0.3 µs in a bitmap that isn't in the cache |
| The same, taking 100 | 0.2 to 0.9 µs, and up to 1.4 µs in such a bitmap |
| Building a set from a list | 0.25 ns a point if it's dense and in order, and 2 ns if it's shuffled |
| Loading one station of a dense layer, which is a twentieth of the scan | 1.4 ms, against 3.3 ms for the whole layer |
| The same, of random noise | 1.1 ms, against 1.3 ms |
| Either of those at its peak, with its result, beyond the saved bytes | 1.3 MB, of which each core's thread takes about 0.1 |
| Loading two fifths of a dense layer that spans a tenth of the scan | 0.2 ms, against 0.3 ms |
| The peak for an unbroken set over all 2^32 numbers | 0.6 MB for a station, and 5.4 MB for the whole range |
| The whole scan as one selection, whether it was a range, loaded, painted or a union | 5.4 to 7 KB |
| 10,000 scattered points | 126 KB |
| A result that left a dense, thin or striped layer as it was, while that layer is kept | 100 KB more |
| The same, with 48 points added along every 64th point | 560 KB more, since those chunks become bitmaps |
| The same, along 200 of every 300 points | 145 to 190 KB more |
| A dense layer after a deletion at point 99,000,000, while the old one is kept | 170 KB more |
| Random noise | 12.9 MB, against a plain bitmap's 12.5 |

Speed comes before size. A chunk with more than 1,024 points and more than 256 runs is a bitmap in memory, even where a list would be smaller. It's always saved in its smallest form.

**So a thin layer can cost as much as a plain bitmap.** That begins just past one point in 64: every 64th point of the scan takes under 4 MB, and every 63rd takes 14 MB.

**A file can load to about nine times its size,** and `load` has no limit that you can set. A 68 MB file over all 2^32 numbers can take 630 MB. A file with only a point or a run in each chunk can grow by more than that, but never past about 6 MB.

## What's proved
These hold for every set and every input. The *plain bitmap* is the one that a set stands for, with a Bool for each of the 2^32 numbers. The claims are in pointset.stet, which calls it `bits()`, and in proved.stet. model/bits.stet says what it is to count or list it.

- **Answers.** `has`, `size`, `is_empty`, `rank` and `count_range` give the plain bitmap's answer. `new`, `of`, `of_range`, each edit and the four operations give just the points that it would have, whichever forms the chunks take. From any bound, `point_limit` included, `points` gives just the points that are at least that bound, once each and in rising order.
- **Renumbering.** `narrow_to`, `widen_from` and `point_of_rank` give the plain bitmaps' answers. `widen_from` fails exactly when the layer has a number that isn't below the part's size, and gives the lowest. Narrowing a layer and widening it again is never refused, and gives just its points that the part has. Widening a layer, unless it's refused, and narrowing it again gives back that layer.
- **Equality.** Two sets are `==` exactly when they have the same points.
- **Forms.** However a set was made or loaded, it keeps no empty chunk. An array has at most 1,024 points, a list at most 256 runs, and a bitmap more than both. A chunk's contents take at most eight times the bytes that they would in its smallest form. That leaves out bookkeeping and spare room, which can be most of a sparse set, so the memory that a set really takes is only tested.
- **Saving.** `save` writes a well-formed file with just the set's points, each chunk in its smallest form, and `saved_size` is its size. That file always loads, and gives back an identical set. Sets with the same points save to the same bytes.
- **Loading.** `load` accepts exactly the well-formed files, which are the ones that `save` writes, and gives just the file's points. model/format.stet says what's well formed, which includes the checksum. A file that was changed into another well-formed one, checksum and all, loads as that other set.
- **Loading a range.** `load_range` accepts exactly the files that `load` does, whatever the range, and gives just the file's points in that range. So from a saved set, it always gives that set's intersection with the range.
- **No call panics or runs forever,** and that includes `load` and `load_range` on any bytes. The exceptions are a caller's mistakes, which are checked at run time: a range that ends before it starts, a bound or a rank that's below 0 or above `point_limit`, and a point that doesn't fit a `u32`.

The proofs take the claims of Stet's own libraries as given, such as those of its sort, its CRC-32 and its parallel loops. They say nothing about running out of memory. Some indexes and sums that they show to be safe are still checked at run time.

The proof that no call panics is made here, and doesn't all carry over to a program that adds the package. Under its own `must not panic`, `stet prove` rejects most of the calls, including those in the first example. `must only panic explicitly` accepts them.

## What's only tested
- **Which fault `load` names,** by the rules in NOTES.md, and that `load_range` names the same one. The proofs only say whether they refuse.
- **Time.** test/full_size.stet limits the time of the four operations. test/times.sh allows narrowing or widening a tenth of a second, on a scan's layers and on unbroken sets over all 2^32 numbers, and `point_of_rank` a microsecond on average. test/times.sh allows starting a walk 0.3 µs on average with its first point, and 1.5 µs with 100, on 38 layers, whether it goes on or jumps about. tests/walking.tests limits the memory that such a walk asks for. test/load_range.sh allows a station no longer than loading its whole layer, for three dense layers that span the scan. It allows a tenth more, for timing noise, on nine textures of layer at seven widths from 2,000,000 points. For a layer of just a few chunks, cutting a station's two ends can make it up to half a microsecond slower than the whole. The other calls are timed by the benchmarks, which have no limits.
- **Memory.** test/sparse.stet checks that spare room is given back, and test/unbroken.stet that full pages are shared. It reaches the whole scan in six ways, and allows 8 KB for each. tests/sharing.tests checks that an edit of a copy pays only for the pages and chunks that it changes, and that a result shares the chunks that it left alone, for each operation, side and form. On a hundred million points, test/undo.stet allows such a result 200 KB, for a dense layer, a thin one and a striped one, and at most 600 KB if 48 chunks changed. For narrowing and widening, tests/sharing.tests checks which bitmaps a result shares, and test/renumbering.stet measures an unbroken result, a sparse one and a late deletion. test/load_range.sh allows `load_range` a peak of 2 MB beyond its result, on four cores, for a station of each of eleven layers and for nearly all of two dense ones.
- **Independence.** Changing a result doesn't alter its sources. That follows from the language's rules for values, so it has no claim of its own, and is tested where chunks are shared. test/threads.stet does so on several cores at once.
- **Installing.** slow/install.sh adds the package to a new program, with no error and no warning of unproved guards, and checks what the two examples on this page print. It takes as long as a first build, so `stet test --scripts` leaves it out. **Run it before you land any change to the package's code, its proofs or those examples, and after you upgrade Stet,** since `stet add` can reject what `stet prove` accepts.

Tests also check what's proved, in case a claim says the wrong thing. Generated layers and series of edits are compared with a plain bitmap that really runs, and saved bytes with a plain version's and with files worked by hand. test/full_size.stet does that for a session on a hundred million points, test/cave.stet for a cave's eight layers, test/renumbering.stet for narrowing and widening, test/stations.stet for loading a range, and slow/every_pairing.stet for every point of 196 operations.
