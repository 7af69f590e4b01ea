# Notes

## Open questions
None.

## Rules that must always hold
These hold with any walls, or with none.

1. A pixel beyond every light's reach gets exactly the background lighting.
2. Skipping lights by tile never changes the picture.
3. Reordering the lights or the walls never changes the picture.
4. The SIMD frame matches the plain integer version byte for byte.
5. Adding a light never darkens a pixel, however many lights pile up.
6. A character's brightness agrees with how it's drawn.
7. Each pixel is exactly what it would be with no walls and only the lights that aren't hidden from
   it.
8. Walls that share an end leave no gap. No sunlight slips between them, and no lamp or cone strictly
   inside a closed loop of ordinary, full-height walls lights a pixel outside it, unless it ignores
   walls.
9. Rounding bands up never makes a pixel darker than rounding them to the nearest does.
10. A style that doesn't round its bands up spends no time on that.
11. A wall or a light reads back exactly the numbers that it was made from, apart from angles and
    softness, which can't be read.

## Other rules
- A pixel exactly on a lamp's rim or a cone's edge is beyond its reach, and so is a cone's own pixel.
  A radius or a spread of 0 lights nothing.
- A soft cone comes up to full strength gradually from its tip. At the default softness that takes a
  third to a half of its height, and at 100 it never quite gets there.
- A hard edge still fades, over a thousandth of the distance to the lamp, counting its height. That's
  4 to 6 pixels at most, and a beam that's narrower than two such fades is dim.
- Light is added to the stored bytes, with no gamma conversion, and each channel stops at 255.
- The light on a pixel stops adding up at about 16 times full white, so very dark paint can't be
  driven to white without shine.
- Banding leaves the background alone.
- A normal is scaled to length 1, unless it's shorter than about 0.87. Blue below 128 counts as 128,
  since no visible pixel faces away from the viewer. A normal map's alpha is ignored.
- Ridges in a normal map cast no shadows.
- The sun's ray follows its stored direction, which is rounded. So a shadow's edge can be a pixel to
  either side of the true one, and further for a very long shadow.
