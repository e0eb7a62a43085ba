# Reviews

## 2027-01-07, at c72acdc
I found no wrong answer, lost point or panic. There's one small bug, in a rule about time.

### What I tried
All of it ran in optimized builds, mostly of a separate program that added the package.
- **Answers.** 400 random sessions of 150 calls matched an independent model and writer of the format, on one core and on four. They mixed all of the edits, operations, renumbering and loading, with chunks on both sides of each change of form, edges of chunks and pages, 2^32, repeated and shuffled points, and a set as both arguments. Copies that were edited on several cores at once left their source alone.
- **Damaged files.** `load` and `load_range` matched an independent reader on 30,000 files, down to which fault they named. Most were damaged, cut short or doubled, and half had their checksum mended.
- **Time and memory.** I ran the four operations and renumbering on every pair of 29 layers, loaded a station of each, and reached sparse or unbroken sets in 13 ways. All were within NOTES.md's limits, but for the bug below.
- **Installing.** slow/install.sh passes. A caller of every call is proved and released under `must only panic explicitly`.

### Bugs
1. **A station can take longer than its whole layer, if the layer is only about two stations wide.** It's minor, since the difference is about 0.1 ms.
   - *Input:* save the 5,000,010 points below 10,000,000 whose remainder by 60 is under 30, which takes 667,730 bytes. On four cores, load from 2,000,000 to 6,000,000. bench/load_range.stet shows it, with `time FILE 2000000 6000000`.
   - *Right answer:* it takes no longer than `load`, by NOTES.md's rule 17 and the ticket. Neither says that the layer has to span the scan.
   - *What it did:* 0.37 to 0.41 ms, against 0.27 to 0.29 ms for `load`, in all of eight runs. Each is the best of 500 tries, and the benchmark panics with "the range takes longer than the whole layer". The multiples of 17 below 10,000,000 do the same from 3,000,000 to 7,000,000, at 0.37 ms against 0.32. A station of a layer that spans the whole scan was always faster than `load`.

### For the owner to decide
README.md or NOTES.md names each of these gaps, and they look deliberate.
- **Should a thin layer cost as much as a plain bitmap?** Loading every 64th point of the scan peaks at 3.9 MB. Every 63rd peaks at 14.4 MB, against a plain bitmap's 12.5, though it's 1.6% of the points and saves to 3.2 MB. Rule 5 doesn't say where "sparse" ends. In the same way, a 68 MB file over all 2^32 numbers loads to 630 MB, and a caller can't set a limit.
- **Should damage elsewhere in a file lock up a good station?** One wrong byte anywhere makes `load_range` refuse every range, so no call can rescue the rest of a layer. The format has only one checksum, so nothing could vouch for such a station.
- **Should a caller be able to say `must not panic`?** Mine was rejected, with 25 unproved guards. Under `must only panic explicitly`, its first `stet prove` took three minutes, on top of those for `stet add`.

### Also noticed
- README.md gives 3 to 25 ms for narrowing, when the layer and the part are broken up all over. Narrowing to a preview of every 48th or 64th point took up to 62 ms. That's still within rule 14.
- README.md says that each core's thread adds 0.1 MB to a peak, so rule 16's 2 MB may not hold on twenty cores or more. I couldn't try that, since this machine has four and `STET_CORES` doesn't go past them.
