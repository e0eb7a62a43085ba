# Notes

## Rules that must always hold
1. Every answer I get is the one that a plain, uncompressed bitmap would give, whichever forms the chunks have taken. That includes a walk from any bound, narrowing, widening, the point of a rank, and a range that I load from a saved set.
2. Changing a result never alters the sets that it came from, and changing those never alters the result.
3. A set that I save loads back identical.
4. Malformed bytes are refused. They never crash my program, or give me a set that misbehaves later.
5. If I narrow a layer and widen it again, I get back just its points that the part has. If I widen a layer and it isn't refused, narrowing it again gives me back that layer.
6. Widening refuses a layer that has a number that isn't below the part's size, and tells me the lowest. It never drops such a number or wraps it round.
7. A sparse or unbroken selection takes little memory, however I arrived at it.
8. A step that I keep for undo costs me about what it changed, and never the whole layer again. A result of the four operations, or an edited copy, pays for bookkeeping and for the chunks that changed. It has no second copy of a chunk that was left as it was, whatever its form and whichever side it came from, unless its contents take at most 32 bytes. A narrowed or widened layer shares the layer's bitmaps that lie wholly below the first number that the part lacks.
9. Opening one station of a layer never costs me the memory of the whole layer. On a scan of a hundred million points, `load_range` needs at most 2 MB more than its result, beyond the bytes that I pass in.
10. Hundreds of operations on layers of a hundred million points take seconds at most.
11. On four cores, narrowing or widening takes under a tenth of a second on a scan of a hundred million points, and on unbroken sets over all 2^32 numbers. On such a scan, the point of a rank takes under a microsecond.
12. Loading a station takes no longer than loading its layer, however wide the layer is. Where the two are close, a tenth more counts as timing noise, but not for a dense layer that spans the scan. A station of a layer of a few chunks may take half a microsecond longer than the whole.
13. Going on from one past the last point that I saw is cheap, whatever form its chunk has. On any layer of a scan of a hundred million points, starting a walk and taking its first point takes under 0.3 µs on average, and taking 100 takes under 1.5 µs.
14. I can add the package to a new program, and README.md's examples run as shown.

## Other rules
- A range whose start equals its end is empty, and editing it does nothing.
- If saved bytes have several faults, `load` reports the earliest. If they end inside a chunk, its key, form and count are checked, but its items aren't.
- Bytes that end too soon are `truncated`, unless there are fewer than four, which are `not_a_set`. A count that's damaged into another possible one can look the same.
- `load` takes exactly one set, so it refuses bytes that have anything after it.
- The checksum catches accidents. It doesn't show who wrote a file, since anyone can work it out.
