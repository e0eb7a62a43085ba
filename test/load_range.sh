#!/bin/sh
# Holds `load_range` to its limits. A script that's written in Stet isn't optimized, so this builds
# the check as a user's program would be.

set -eu

# A peak includes starting the threads, so it depends on how many there are.
export STET_CORES=4

if [ ! -e /proc/self/status ]; then
  echo "there's no /proc to read memory from" >"$SKIP_FILE"
  exit 0
fi

work=$(mktemp -d)
trap 'rm -rf "$work"' EXIT

stet build limits/load_range.stet -o "$work/check"
mkdir "$work/layers"
"$work/check" save "$work/layers"

# A station's result is small enough to fit in the 2 MB that are allowed beside it.
for file in "$work"/layers/*; do
  printf '%s: ' "${file##*/}"
  "$work/check" memory "$file" 20000000 25000000 2000000
done

# These results are nearly all of a layer of bitmaps, and take at least 12.9 MB.
for name in dense noise; do
  printf '%s: ' "$name"
  "$work/check" memory "$work/layers/$name" 1 99999999 14900000
done

# These dense layers are saved as arrays, as bitmaps and as runs.
for name in dense noise scan_lines; do
  printf '%s: ' "$name"
  "$work/check" time "$work/layers/$name" 20000000 25000000
done

"$work/check" narrow
"$work/check" widths
