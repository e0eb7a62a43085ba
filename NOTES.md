# Notes

## Open questions
- **How high do point numbers go?** SPEC.md speaks of a hundred million points and gives no limit. A point number here is a `u32`, which is enough for 42 such scans. A scan of more than 4,294,967,296 points would need wider chunk keys and a new version of the saved format.
- **Will a program under `must not panic` use this?** SPEC.md doesn't ask for that, and today such a program can't be released (README.md, What's proved). The package's own proof passes, but repeating it from the caller's side would take more work on the proofs.
- **Should `points` take any range's end as its start?** It takes a `u32`, so `points(start: point_limit)` is a caller's mistake, though `rank` and the ranges accept that number. It could take a `Bound`, and give no points there.

## Rules that must always hold
1. Every answer I get is the one that a plain, uncompressed bitmap would give, whichever forms the chunks have taken.
2. Changing a result never alters the sets that it came from, and changing those never alters the result.
3. A set that I save loads back identical.
4. Malformed bytes are refused. They never crash my program, or give me a set that misbehaves later.
5. A sparse or unbroken selection takes little memory, however I arrived at it.
6. Hundreds of operations on layers of a hundred million points take seconds at most.

## Other rules
- `rank` doesn't count the number itself, so the lowest point has rank 0.
- A range whose start equals its end is empty, and editing it does nothing.
- Sets with the same points save to the same bytes, however they were built.
- If saved bytes have several faults, `load` reports the earliest. If they end inside a chunk, its key, form and count are checked, but its items aren't.
- Bytes that end too soon are `truncated`, unless there are fewer than four, which are `not_a_set`. A count that's damaged into another possible one can look the same.
- `load` takes exactly one set, so it refuses bytes that have anything after it.
- The checksum catches accidents. It doesn't show who wrote a file, since anyone can work it out.
