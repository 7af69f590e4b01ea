#!/bin/sh
# Builds the demo, and checks that the torch gives the slime away as it comes closer, unless a
# pillar is in the way.
set -e
work=$(mktemp -d)
trap 'rm -rf "$work"' EXIT
stet build demo/main.stet --quiet -o "$work/demo"
cd "$work"
./demo > said
grep -q '^torch-0: the slime is hidden (45/255)$' said
grep -q '^torch-2: the slime is seen' said
grep -q '^rounded-up: the slime is seen (118/255)$' said
grep -q '^shadows: the slime is hidden (58/255)$' said
for name in torch-0 torch-1 torch-2 flashlight dawn cartoon rounded-up shadows; do
  test "$(wc -c < "frames/$name.bmp")" -eq $((54 + 4 * 640 * 360))
done

# Prints the blue, green and red at a picture's x and y.
pixel() { echo $(od -An -tu1 -N3 -j $((54 + 4 * (640 * (359 - $3) + $2))) "frames/$1.bmp"); }

# The pillar, the crate and both walls are painted.
test "$(pixel shadows 412 254)" = '194 196 204'
test "$(pixel shadows 268 168)" = '62 133 192'
test "$(pixel shadows 479 100)" = '79 60 56'
test "$(pixel shadows 479 210)" = '115 102 103'

# With its bands rounded up, the lantern shows on the last pixel before its rim.
test "$(pixel rounded-up 269 220)" = '34 46 96'
test "$(pixel rounded-up 270 220)" = '21 17 27'
