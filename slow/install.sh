#!/bin/sh
# Does what a new user does: adds the package to an empty program, and runs README.md's examples.
# `stet add` can reject a guard that `stet prove` accepts here, so no other test covers this.

set -eu

package=$(cd "$(dirname "$0")/.." && pwd)
work=$(mktemp -d)
trap 'rm -rf "$work"' EXIT

fail() {
  echo "install: $1" >&2
  exit 1
}

stet new "$work/program" tool empty >/dev/null
cd "$work/program"

status=0
stet add "$package" cave/pointset >"$work/added" 2>&1 || status=$?
cat "$work/added"
[ "$status" = 0 ] || fail "the package can't be added"

# A package with no `must not panic` is added anyway, with a warning.
if grep -qi unproved "$work/added"; then fail "adding the package warns of unproved guards"; fi

# Takes the example's number, and then the lines that it should print.
check_example() {
  number=$1
  shift
  awk -v wanted="$number" '/^```$/ && seen == wanted { exit } seen == wanted; /^```stet$/ { seen++ }' \
    "$package/README.md" >src/main.stet
  stet build -o "$work/example" || fail "README.md's example $number doesn't build"
  "$work/example" >"$work/printed" || fail "README.md's example $number fails"

  printf '%s\n' "$@" >"$work/expected"
  diff "$work/expected" "$work/printed" || fail "README.md's example $number prints something else"
}

check_example 1 '24000003 points' 61000007 70500300 true '5000001 points'
check_example 2 true 8 99999997 100000039

echo "The package installs, and README.md's examples run as shown."
