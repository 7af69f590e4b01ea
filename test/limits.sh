#!/bin/sh
# Checks that README.md's table gives both ends of every range that a game has to keep to, and that
# they're right.
set -e
types=$(stet doc lighting.stet | sed -n -E 's/^pub type ([A-Za-z]+) = .* where .*[<>].*/\1/p')
test -n "$types"

# Takes a type, and then the least and the most that it should allow.
has_range() {
  stet eval lighting.stet \
    "[$1.of($(($2 - 1))), $1.of($2), $1.of($3), $1.of($(($3 + 1)))].map(n => n is not none)" |
    grep -q -F '[false, true, true, false]'
}

status=0
for type in $types; do
  set -- $(tr -d , < README.md | sed -n "s/^| .* | \(.*\) to \(.*\) | \`$type\` |\$/\1 \2/p")
  if [ $# -ne 2 ]; then
    echo "README.md doesn't give the range of $type" >&2
    status=1
  elif ! has_range "$type" "$1" "$2"; then
    echo "$type isn't from $1 to $2, as README.md says" >&2
    status=1
  fi
done

exit "$status"
