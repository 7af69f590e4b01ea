#!/bin/sh
# Draws the whole screens of bench/walls.stet, which are too much for the plain version, and checks
# what each one's bytes and its characters' brightness add up to.
set -e
work=$(mktemp -d)
trap 'rm -rf "$work"' EXIT
stet build bench/walls.stet --quiet -o "$work/walls"
"$work/walls" > "$work/said"
test "$(grep -c '^64 lamps, .* bytes 1477551960, levels 30547$' "$work/said")" -eq 6
grep -q '^no walls, lamps, sparks and far lamps .* bytes 1840638366, levels 42569$' "$work/said"
grep -q '^low walls, lamps and sparks .* bytes 1652339061, levels 36286$' "$work/said"
grep -q '^low walls, two far lamps .* bytes 771685998, levels 7806$' "$work/said"
grep -q '^low walls, all of those .* bytes 1682820555, levels 37250$' "$work/said"
grep -q '^tall walls, lamps and sparks .* bytes 1623866979, levels 35473$' "$work/said"
grep -q '^tall walls, two far lamps .* bytes 734031234, levels 6594$' "$work/said"
grep -q '^tall walls, all of those .* bytes 1628102505, levels 35608$' "$work/said"
