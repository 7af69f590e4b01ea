#!/bin/sh
# Compares the SIMD frame with the plain one, with the widest vectors that this processor has.
set -e
work=$(mktemp -d)
trap 'rm -rf "$work"' EXIT
stet build compare/main.stet --quiet -o "$work/compare"
"$work/compare"
