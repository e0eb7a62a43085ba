#!/bin/sh
# Holds walks that stop and go on to their time limits. A script that's written in Stet isn't
# optimized, so this builds the benchmark as a user's program would be.

set -eu

work=$(mktemp -d)
trap 'rm -rf "$work"' EXIT

stet build bench/walks.stet -o "$work/walks"
"$work/walks"
