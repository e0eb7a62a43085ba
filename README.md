# pointset
This Stet package holds the selections and layers of a large laser scan, as sets of point numbers. With it, an editor can take everything in a chamber, remove the floor, add some scattered stalactites and show the count at once, even on a hundred million points. The sets are compressed, so sparse and unbroken ones take little memory, and old ones are cheap to keep for undo.

## Getting started
Add the package to a Stet program with `stet add DIR cave/pointset`, where DIR is this folder.

**The first build takes about three minutes on four cores,** or twelve minutes of processor time, nearly all of it in `stet add`. The package promises that it won't panic, so Stet proves that again on your machine. It keeps the result in its cache, and later builds take a few seconds at most. So does adding the same version to another program.

The program below makes a selection from three layers, edits it and counts it. It then lists the last points, saves the selection, and loads it twice: once whole, and once for just a *station*, which is a range of the scan. Put it in your program's src/main.stet, and run it with `stet run`. The comments show what it prints.

```stet
import cave/pointset { PointSet }

fn main() {
  chamber = PointSet.of_range(20_000_000, 55_000_000)
  floor = PointSet.of_range(0, 30_000_000)
  stalactites = PointSet.of([61_000_007, 42, 70_500_300])

  var selection = chamber.difference(floor).union(stalactites)
  selection.remove_range(40_000_000, 41_000_000)
  Console.print("{selection.size} points")  // 24000003 points

  for point in selection.points(start: 55_000_000) { Console.print("{point}") }  // The last two.

  loaded = PointSet.load(selection.save())  // This fails if the bytes are malformed.
  Console.print("{loaded == selection}")    // true

  station = PointSet.load_range(selection.save(), 50_000_000, 65_000_000)
  Console.print("{station.size} points")  // 5000001 points
}
```

demo/main.stet is a longer example. Build it with `stet build demo/main.stet -o tmp/demo`, and run `tmp/demo`.

## The calls
| Call | What it does |
|-|-|
| `PointSet.new()`, `of(points)`, `of_range(start, end)` | Makes a set. The points can be in any order, and can repeat. |
| `size`, `is_empty()`, `has(point)` | Reads it. `size` is kept up to date, so it costs nothing. |
| `rank(number)`, `count_range(start, end)` | Counts the points below a number, or in a range. |
| `point_of_rank(rank)` | Finds the point that has that many below it, or none if the rank isn't below `size`. |
| `points()`, `points(start)` | Goes through the points in rising order, leaving out any below `start`. |
| `add(point)`, `remove(point)` | Edits one point, and returns whether that changed the set. |
| `add_range`, `remove_range`, `flip_range` | Edits the points from `start` up to `end`. |
| `union`, `intersection`, `difference`, `symmetric_difference` | Returns a new set. |
| `narrow_to(part)`, `widen_from(part)` | Returns a new set, renumbered as below. `widen_from` can fail with an `OutsidePart`. |
| `save()`, `saved_size()`, `PointSet.load(bytes)` | Converts to and from bytes, in the format at the top of saving/layout.stet. `load` fails with a `Malformed`, which says what's wrong. |
| `PointSet.load_range(bytes, start, end)` | Loads just the saved points in a range, with the same numbers, and doesn't build the rest. It still checks all of the bytes, so it fails just as `load` would, even if the range is empty. |

A point is a `u32`. A range leaves out its end, which can be up to `point_limit`, or 2^32. `rank`, `point_of_rank` and `points` take any such `Bound`, so you can go on from a range's end, or from one past the last point that you saw. Starting such a *walk* through the points is cheap, and from `point_limit` it gives nothing. A bound below 0 or above `point_limit` is the caller's mistake, and panics, as does a range that ends before it starts.

A set is a value, so changing one never changes another, and `==` compares their points.

The four operations, narrowing, widening, `of`, `save`, `load`, `load_range` and long range edits use all of the cores on a large set. Set `STET_CORES` to limit that. The answers are the same on any number.

## Deleting points and appending a scan
Any set can be a *part*. Its points, in rising order, make a smaller scan, where they're numbered from 0. `narrow_to` carries a layer to that scan, and drops the points that the part lacks. `widen_from` brings a layer back, as from a preview or an export, and `point_of_rank` does that for one point. The program below deletes three points from a scan, and then appends another scan to it.

```stet
import cave/pointset { PointSet }

fn main() {
  scan = PointSet.of_range(0, 100_000_000)
  chamber = PointSet.of_range(20_000_000, 55_000_000)

  // To delete points, narrow each layer to the points that remain.
  remaining = scan.difference(PointSet.of([7, 30_000_000, 30_000_001]))
  cleaned = chamber.narrow_to(remaining)
  Console.print("{cleaned == PointSet.of_range(19_999_999, 54_999_997)}")  // true

  // The point that's now number 7 used to be number 8.
  if remaining.point_of_rank(7) is some(point) { Console.print("{point}") }

  // To append a scan, widen each of its layers from the range that it will occupy.
  place = PointSet.of_range(remaining.size, remaining.size + 5_000_000)
  appended = PointSet.of([0, 42]).widen_from(place) catch e {
    Console.print("the new scan has no point {e.number}")
    return
  }

  for point in appended.points() { Console.print("{point}") }  // 99999997 and 100000039
}
```

A number that isn't below the part's size doesn't belong to the smaller scan. If the layer has any, `widen_from` fails with an `OutsidePart`, whose `number` is the lowest. Narrowing never fails.

Nothing is renumbered below the first number that the part lacks. A result shares the layer's bitmaps that lie wholly below it, so a deletion late in the scan is cheap to undo.

## Speed and memory
A set divides the numbers into *chunks* of 65,536, and groups those into *pages* of 32. Each chunk that has points takes one of three *forms*, and switches as its contents change. It's a sorted array, a bitmap or a list of runs.

These figures are for a scan of a hundred million points, on four cores of a shared server with AVX-512. A plain bitmap of that scan takes 12.5 MB.

| Job | Cost |
|-|-|
| One of the four operations | 0.01 to 3 ms |
| `has`, `rank`, `point_of_rank`, or an edit of a point or a short range | 15 to 400 ns, and about 1 µs more if a chunk changes its form |
| Going through the points | 0.4 to 3 ns each, and up to 0.3 µs to start |
| Narrowing or widening a layer that's broken up all over | 3 to 25 ms, and about 60 ms for a thin preview |
| Loading a dense layer | 3.3 ms, or 1.4 ms for a twentieth of it |
| Holding the whole scan as one selection | 5 to 7 KB |
| Holding 10,000 scattered points | 126 KB |
| Holding random noise | 12.9 MB |

**Undo is cheap.** To keep a step, keep a copy of the set. An edited copy, or a result of the four operations, shares with its sources every chunk that was left as it was. So a step pays for the chunks that changed, and for bookkeeping: about 2 KB for each page that was edited or that both sources have, or 100 KB for all of a scan's. A chunk whose contents take at most 32 bytes is copied with its page, and isn't shared. That's up to 16 scattered points, or 8 runs.

**A thin layer can cost as much as a plain bitmap.** Speed comes before size, so a chunk with more than 1,024 points and more than 256 runs is a bitmap in memory, even where a list would be smaller. That begins just past one point in 64: every 64th point of the scan takes under 4 MB, and every 63rd takes 14 MB. A chunk is always saved in its smallest form.

**A file can load to about nine times its size,** and `load` has no limit that you can set. A 68 MB file over all 2^32 numbers can take 630 MB. A file with only a point or a run in each chunk can grow by more than that, but never past about 6 MB.

## What's proved
These hold for every set and every input. The *plain bitmap* is the one that a set stands for, with a Bool for each of the 2^32 numbers. The main claims are on the calls in pointset.stet and walking.stet, which call it `bits()`, and in proved.stet.

- **Answers.** `has`, `size`, `is_empty`, `rank` and `count_range` give the plain bitmap's answer. `new`, `of`, `of_range`, each edit and the four operations give just the points that it would have, whichever forms the chunks take. From any bound, `point_limit` included, `points` gives just the points that are at least that bound, once each and in rising order.
- **Renumbering.** `narrow_to`, `widen_from` and `point_of_rank` give the plain bitmaps' answers. `widen_from` fails exactly when the layer has a number that isn't below the part's size, and gives the lowest. Narrowing a layer and widening it again is never refused, and gives just its points that the part has. Widening a layer, unless it's refused, and narrowing it again gives back that layer.
- **Equality.** Two sets are `==` exactly when they have the same points.
- **Forms.** However a set was made or loaded, it keeps no empty chunk. An array has at most 1,024 points, a list at most 256 runs, and a bitmap more than both. A chunk's contents take at most eight times the bytes that they would in its smallest form. That leaves out bookkeeping and spare room, which can be most of a sparse set, so the memory that a set really takes is only tested.
- **Saving.** `save` writes a well-formed file with just the set's points, each chunk in its smallest form, and `saved_size` is its size. That file always loads, and gives back an identical set. Sets with the same points save to the same bytes.
- **Loading.** `load` accepts exactly the well-formed files, which are the ones that `save` writes, and gives just the file's points. model/format.stet says what's well formed, which includes the checksum. A file that was changed into another well-formed one, checksum and all, loads as that other set.
- **Loading a range.** `load_range` accepts exactly the files that `load` does, whatever the range, and gives just the file's points in that range. So from a saved set, it always gives that set's intersection with the range.
- **No call panics or runs forever,** and that includes `load` and `load_range` on any bytes. The exceptions are a caller's mistakes, which are checked at run time: a range that ends before it starts, a bound or a rank that's below 0 or above `point_limit`, and a point that doesn't fit a `u32`.

The proofs take the claims of Stet's own libraries as given, such as those of its sort, its CRC-32 and its parallel loops. They say nothing about running out of memory. Some indexes and sums that they show to be safe are still checked at run time.

The proof that no call panics is made here, and doesn't all carry over to a program that adds the package. Under its own `must not panic`, `stet prove` rejects most of the calls, including those in the first example. `must only panic explicitly` accepts them.

## What's only tested
NOTES.md gives the rules that these tests check, and the scripts in test/ and limits/ have the exact limits.

- **Which fault is named.** When bytes are refused, `load` and `load_range` name the same fault, which is the earliest. The proofs only say whether they refuse.
- **Time.** The four operations, narrowing, widening, `point_of_rank`, starting a walk and loading a station are each held to a limit, on layers of many kinds. Stations are timed on layers that are at least 2,000,000 points wide. The other calls are timed by the benchmarks, which have no limits.
- **Memory.** Sparse and unbroken selections, steps of undo and the peak of `load_range` are measured at full size, and held to limits. Smaller tests check just which chunks a result shares.
- **Independence.** Changing a result doesn't alter its sources. That follows from the language's rules for values, so it has no claim of its own. It's tested where chunks are shared, and on several cores at once.
- **Installing.** A script adds the package to a new program, and checks what the two examples on this page print.

Tests also check what's proved, in case a claim says the wrong thing. They compare the package with a plain bitmap that really runs, both on small generated layers and on a hundred million points, and compare saved bytes with files that were worked by hand.

## Working on the package
Start at pointset.stet, which has the public calls. editing.stet, renumbering.stet and walking.stet are its parts, and proved.stet has the laws about several calls. A .tests file beside a module has that module's tests.

| Folder | What it's for |
|-|-|
| chunks/ | It has the chunks, their three forms and the pages. |
| saving/ | It has the saved format, with its writer and its reader. |
| model/ | It defines the terms that claims use, such as a bitmap's rank and a well-formed file. Only the prover reads it. |
| proofs/ | It has the lemmas for the code beside it, as do chunks/proofs/ and saving/proofs/. Stet keeps its long searches in proofs/found/. |
| plain/ | It has a plain bitmap that really runs, and made-up layers, for the tests and benchmarks. |
| tests/ | It has small tests of the public calls, by topic, which `stet test` runs. |
| test/ | It has scripts that work at full size, which `stet test --scripts` runs too. |
| limits/ | It has programs that fail if a call is over its limit. Scripts in test/ build and run them. |
| bench/ | It has programs that only print times. |
| slow/ | It has checks that take minutes, which you run by hand. |
| demo/ | It has the longer example. |

model/ and plain/bitmap.stet repeat the package's rules on purpose. Don't merge them with the code that they check, since one slip would then change both.

Before you land a change, run `stet prove --thorough` and `stet test --thorough --scripts`. **Also run slow/install.sh if you changed the package's code, its proofs or this page's examples, and after you upgrade Stet,** since `stet add` can reject what `stet prove` accepts. It takes as long as a first build.
