#!/bin/sh
# Plays the night level, which is too much for the plain version, and checks a hash of all its
# answers. The hash came from the first SIMD version, before the package was tuned.
set -e
work=$(mktemp -d)
trap 'rm -rf "$work"' EXIT
stet build bench/night.stet --quiet -o "$work/night"
"$work/night" check | grep -q '^hash 3e181001eb403c43$'
