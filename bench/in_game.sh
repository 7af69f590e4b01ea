#!/bin/sh
# Builds bench/walls.stet as a game would, in a new program that adds the package. That can give
# other machine code than a build in the package's own folder does.
#
#     bench/in_game.sh PACKAGE PROGRAM [FLAGS FOR STET BUILD]
#
# PACKAGE is this folder, or a copy of another version to compare it with.
set -e
bench=$(cd "$(dirname "$0")" && pwd)
package=$(cd "$1" && pwd)
program=$2
shift 2
work=$(mktemp -d)
trap 'rm -rf "$work"' EXIT
stet new "$work/game" tool empty > /dev/null
(
  cd "$work/game"
  stet add "$package" games/lighting > /dev/null
  imports='s|^import lighting|import games/lighting|; s|^import \.\./test/|import ./|'
  sed "$imports" "$bench/walls.stet" > src/main.stet
  sed "$imports" "$bench/../test/fixtures.stet" > src/fixtures.stet
  stet build "$@" --quiet -o "$work/program"
)
mv "$work/program" "$program"
