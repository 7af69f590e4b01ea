#!/bin/sh
# Compares the SIMD answers with the plain ones in two builds. One has the widest vectors that this
# processor has, and the other has AVX-512 turned off, as on most players' machines.
set -e
work=$(mktemp -d)
trap 'wait; rm -rf "$work"' EXIT

# Takes a name for the build, and then its flags.
compare() {
  name=$1
  shift
  stet build compare/main.stet "$@" --quiet -o "$work/$name"
  "$work/$name" || { echo "in the $name build" >&2; return 1; }
}

compare widest &
widest=$!
compare avx2 --no-avx512
wait "$widest"
