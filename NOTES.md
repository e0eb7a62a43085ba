# Notes

## Rules that must always hold
1. Every answer I get is the one that a plain, uncompressed bitmap would give, whichever forms the chunks have taken.
2. Changing a result never alters the sets that it came from, and changing those never alters the result.
3. A set that I save loads back identical.
4. Malformed bytes are refused. They never crash my program, or give me a set that misbehaves later.
5. A sparse or unbroken selection takes little memory, however I arrived at it.
6. Hundreds of operations on layers of a hundred million points take seconds at most.
7. I can add the package to a new program, and README.md's example runs as shown.
8. A result that I keep costs me no second copy of a bitmap that the operation left as it was, whichever side it came from.
9. From any bound, `points` gives just the points that are at least that bound, once each and in rising order. From `point_limit`, that's none.

## Other rules
- `rank` doesn't count the number itself, so the lowest point has rank 0.
- A range whose start equals its end is empty, and editing it does nothing.
- Sets with the same points save to the same bytes, however they were built.
- If saved bytes have several faults, `load` reports the earliest. If they end inside a chunk, its key, form and count are checked, but its items aren't.
- Bytes that end too soon are `truncated`, unless there are fewer than four, which are `not_a_set`. A count that's damaged into another possible one can look the same.
- `load` takes exactly one set, so it refuses bytes that have anything after it.
- The checksum catches accidents. It doesn't show who wrote a file, since anyone can work it out.
