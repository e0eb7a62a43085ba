#!/bin/sh
# Holds narrowing, widening and the point of a rank to their time limits. A script that's written in
# Stet isn't optimized, so this builds the benchmark as a user's program would be.

set -eu

work=$(mktemp -d)
trap 'rm -rf "$work"' EXIT

stet build bench/renumbering.stet -o "$work/renumbering"
"$work/renumbering"
