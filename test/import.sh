#!/bin/sh
# Adds the package to a new program, and releases each of the README's examples there, to check that
# it prints what the README says. A program has to prove any `proved require` on a `pub` function
# again, so those functions are `internal`.
set -e
package=$PWD
work=$(mktemp -d)
trap 'rm -rf "$work"' EXIT
stet new "$work/game" tool empty > /dev/null
cd "$work/game"
stet add "$package" games/lighting > /dev/null

# Prints the README's nth block of this language.
block() {
  awk -v fence='```'"$1" -v n="$2" \
    '$0 == "```" { inside = 0 } inside; $0 == fence { inside = ++seen == n }' "$package/README.md"
}

for example in $(seq "$(grep -c '^```stet$' "$package/README.md")"); do
  block stet "$example" > src/main.stet
  block text "$example" > "$work/expected"
  stet release --quiet
  out/main > "$work/said"
  diff "$work/expected" "$work/said"
done

test -s "$work/said"
