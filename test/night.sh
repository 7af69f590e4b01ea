#!/bin/sh
# Plays the night level, which is too much for the plain version, and checks a hash of all its
# answers. The hash only changes if one of the plain version's formulas does.
set -e
work=$(mktemp -d)
trap 'rm -rf "$work"' EXIT
stet build bench/night.stet --quiet -o "$work/night"
"$work/night" check | grep -q '^hash 51453e5e98bb8676$'
"$work/night" check far-walls | grep -q '^hash 51453e5e98bb8676$'
"$work/night" check walls | grep -q '^hash 9bc43ca5e6e7c8d2$'
