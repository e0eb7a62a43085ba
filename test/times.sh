#!/bin/sh
# Holds walks, narrowing, widening and the point of a rank to their time limits. A script that's
# written in Stet isn't optimized, so this builds each check as a user's program would be.

set -eu

work=$(mktemp -d)
trap 'rm -rf "$work"' EXIT

for name in walks renumbering; do
  stet build "limits/$name.stet" -o "$work/$name"
  "$work/$name"
done
