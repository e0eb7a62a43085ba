#!/bin/sh
# Does what a new user does: adds the package to an empty program, and runs README.md's example.
# `stet add` can reject a guard that `stet prove` accepts here, so no other test covers this.

set -eu

package=$(cd "$(dirname "$0")/.." && pwd)
work=$(mktemp -d)
trap 'rm -rf "$work"' EXIT

fail() {
  echo "install: $1" >&2
  exit 1
}

stet new "$work/program" tool empty >/dev/null
cd "$work/program"

status=0
stet add "$package" cave/pointset >"$work/added" 2>&1 || status=$?
cat "$work/added"
[ "$status" = 0 ] || fail "the package can't be added"

# A package with no `must not panic` is added anyway, with a warning.
if grep -qi unproved "$work/added"; then fail "adding the package warns of unproved guards"; fi

awk '/^```$/ && inside { exit } inside; /^```stet$/ { inside = 1 }' "$package/README.md" >src/main.stet
stet build -o "$work/example" || fail "README.md's example doesn't build"
"$work/example" >"$work/printed" || fail "README.md's example fails"

printf '%s\n' '24000003 points' 61000007 70500300 true >"$work/expected"
diff "$work/expected" "$work/printed" || fail "README.md's example prints something else"

echo "The package installs, and README.md's example runs as shown."
