#!/bin/sh
# Adds the package to a new program, and releases and runs the README's example there. A program
# has to prove any `proved require` on a `pub` function again, so those functions are `internal`.
set -e
package=$PWD
work=$(mktemp -d)
trap 'rm -rf "$work"' EXIT
stet new "$work/game" tool empty > /dev/null
cd "$work/game"
stet add "$package" games/lighting > /dev/null
sed -n '/^```stet$/,/^```$/p' "$package/README.md" | grep -v '^```' > src/main.stet
stet release --quiet
out/main > said
grep -q '^Under the lamp, the floor has 255 of red$' said
grep -q '^The hero is lit to 183 of 255$' said
grep -q '^Behind the wall, the floor has 14 of red$' said
grep -q '^In its shadow, the hero is lit to 25 of 255$' said
grep -q "^The lamp is at 100, 90, and the wall that's left is 12 high$" said
