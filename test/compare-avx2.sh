#!/bin/sh
# Compares the SIMD frame with the plain one, with AVX-512 turned off, as on most players' machines.
set -e
work=$(mktemp -d)
trap 'rm -rf "$work"' EXIT
stet build compare/main.stet --no-avx512 --quiet -o "$work/compare"
"$work/compare"
