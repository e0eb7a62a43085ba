# Reviews

## 2027-01-07, at c72acdc
I found no wrong answer, lost point or panic. There's one small bug, in a rule about time.

### What I tried
All of it ran in optimized builds, mostly of a separate program that added the package.
- **Answers.** 400 random sessions of 150 calls matched an independent model and writer of the format, on one core and on four. They mixed all of the edits, operations, renumbering and loading, with chunks on both sides of each change of form, edges of chunks and pages, 2^32, repeated and shuffled points, and a set as both arguments. Copies that were edited on several cores at once left their source alone.
- **Damaged files.** `load` and `load_range` matched an independent reader on 30,000 files, down to which fault they named. Most were damaged, cut short or doubled, and half had their checksum mended.
- **Time and memory.** I ran the four operations and renumbering on every pair of 29 layers, loaded a station of each, and reached sparse or unbroken sets in 13 ways. All were within NOTES.md's limits, but for the bug below.
- **Installing.** slow/install.sh passes. A caller of every call is proved and released under `must only panic explicitly`.

### Bugs
1. **A station can take longer than its whole layer, if the layer is only about two stations wide.** It's minor, since the difference is about 0.1 ms.
   - *Input:* save the 5,000,010 points below 10,000,000 whose remainder by 60 is under 30, which takes 667,730 bytes. On four cores, load from 2,000,000 to 6,000,000. bench/load_range.stet shows it, with `time FILE 2000000 6000000`.
   - *Right answer:* it takes no longer than `load`, by NOTES.md's rule 17 and the ticket. Neither says that the layer has to span the scan.
   - *What it did:* 0.37 to 0.41 ms, against 0.27 to 0.29 ms for `load`, in all of eight runs. Each is the best of 500 tries, and the benchmark panics with "the range takes longer than the whole layer". The multiples of 17 below 10,000,000 do the same from 3,000,000 to 7,000,000, at 0.37 ms against 0.32. A station of a layer that spans the whole scan was always faster than `load`.

### For the owner to decide
README.md or NOTES.md names each of these gaps, and they look deliberate.
- **Should a thin layer cost as much as a plain bitmap?** Loading every 64th point of the scan peaks at 3.9 MB. Every 63rd peaks at 14.4 MB, against a plain bitmap's 12.5, though it's 1.6% of the points and saves to 3.2 MB. Rule 5 doesn't say where "sparse" ends. In the same way, a 68 MB file over all 2^32 numbers loads to 630 MB, and a caller can't set a limit.
- **Should damage elsewhere in a file lock up a good station?** One wrong byte anywhere makes `load_range` refuse every range, so no call can rescue the rest of a layer. The format has only one checksum, so nothing could vouch for such a station.
- **Should a caller be able to say `must not panic`?** Mine was rejected, with 25 unproved guards. Under `must only panic explicitly`, its first `stet prove` took three minutes, on top of those for `stet add`.

### Also noticed
- README.md gives 3 to 25 ms for narrowing, when the layer and the part are broken up all over. Narrowing to a preview of every 48th or 64th point took up to 62 ms. That's still within rule 14.
- README.md says that each core's thread adds 0.1 MB to a peak, so rule 16's 2 MB may not hold on twenty cores or more. I couldn't try that, since this machine has four and `STET_CORES` doesn't go past them.

## 2027-01-07, a second review, at 1b6f73b
I looked where the review above didn't, and found no wrong answer, lost point, leak or panic. There's one new bug, about time. The code hasn't changed since that review, so its bug and its questions are still open.

### What I tried
Nearly all of it ran in a separate program that added the package.
- **Other builds.** 200 sessions of edits, operations, renumbering and loading matched a list of Bools, near 0, a page's edge, 2^31 and 2^32. They did so in a plain build, with `--no-avx512`, `--dev` and `--min`, in JavaScript and in Wasm, and the saved bytes had the same digest in all six. `stet release` of the package passes. I couldn't try ARM, or an x86 without AVX2.
- **Several callers.** 64 jobs that load, combine, edit, renumber and save the same layers gave the same answers in turn, as tasks and inside a parallel loop. 4,500 calls that were stopped part of the way by a CPU limit left their sources as they were.
- **Long runs.** Memory stayed level through those stops, 11,000 refused loads, 50,000 refused widenings, 500,000 abandoned walks, and 50,000 steps with undo on a hundred million points.
- **Files.** A set whose bitmap spells out another saved set loads as itself. Every cut of that file, every flipped bit, and a newer save that stopped at any byte over it were refused, by `load` and `load_range` alike. Files of up to 79 MB with oversized chunks cost `load_range` under 1 MB to refuse.
- **A caller's mistakes.** Each call that takes a bound panics on one below 0 or above `point_limit`, or on a range that ends before it starts, and accepts `point_limit` itself.
- **Time.** Narrowing and widening kept rule 14 on 48 pairs of layers and thin previews, with and without AVX-512, at 45 ms or less. I also timed stations on one, two and four cores, and walks that stop and go on.

### Bugs
1. **Stepping through a selection with `points(start)` takes minutes where seconds would do.** The answers are right.
   - *Input:* take README.md's chamber, `PointSet.of_range(20_000_000, 55_000_000)`. Starting with `from` at 0, call `chamber.points(from).first()`, set `from` to one past that point, and repeat until there's none.
   - *Right answer:* it takes a few seconds at most. README.md says that you can go on "from one past the last point that you saw", and gives 0.4 to 3 ns a point, with no cost for starting. The same loop with `chamber.point_of_rank(chamber.rank(from))` takes 2.4 s, and one unbroken walk takes 27 ms.
   - *What it did:* 284 s, or 8 µs a call. Taking 100 points from each call still takes 2.9 s, and 6.4 s for noise over half of the scan's points, against 67 ms for one walk. So it hurts a caller that skips ahead or works in small batches, and not one that starts only a few walks.

### For the owner to decide
- **Should a kept result be cheap if its layer isn't dense?** README.md calls keeping a result cheap, but it and rule 8 only promise to share bitmaps. Each kept union of every 64th point of the scan with 48 points, spread along the scan, costs 3.6 MB, which is the whole layer again. It costs 3.2 MB if the layer already had those points. For every 63rd point, the same two cost 0.5 MB and 82 KB. A layer with 200 of every 300 points costs 1.4 MB either way. So a hundred such steps of undo can take 360 MB. Edits in place stayed cheap, at 55 KB or less for one point.

### Also noticed
- Rule 17 has almost no margin on some layers that do span the scan, which adds to the first review's bug. With 200 of every 300 points, on four cores, a station and the whole layer both take about 0.27 ms, and either can win. bench/load_range.stet panicked in one of 120 runs on ten striped layers. That was for 128 of every 257 points, from 20,000,000 to 24,000,000, at 0.30 ms against 0.28.
