# Notes

## Open questions
None.

## Rules that must always hold
1. A pixel beyond every light's reach gets exactly the background lighting.
2. Skipping lights by tile never changes the picture.
3. Reordering the lights never changes the picture.
4. The SIMD frame matches the plain integer version byte for byte.
5. Adding a light never darkens a pixel, however many lights pile up.
6. A character's brightness agrees with how it's drawn.
7. Each pixel is exactly what it would be with no walls and only the lights that aren't hidden from
   it.
8. No lamp or cone strictly inside a closed loop of ordinary, full-height walls lights a pixel outside
   it, even through a corner, unless it ignores walls.
9. No sunlight slips between two walls that share an end.
10. Reordering the walls never changes the picture, and rules 1 to 6 hold with any walls.
11. Rounding bands up never makes a pixel darker than rounding them to the nearest does.
12. A style that doesn't ask to round up pays nothing for it: its bytes and its speed are the same.
13. A wall or a light reads back exactly the numbers that it was made from, apart from angles and
    softness, which can't be read.

## Other rules
- A pixel exactly on a lamp's rim or a cone's edge is beyond its reach, and so is a cone's own pixel.
  A radius or a spread of 0 lights nothing.
- A soft cone comes up to full strength gradually from its tip. At the default softness that takes a
  third to a half of its height, and at 100 it never quite gets there.
- A hard edge still fades, over a thousandth of the distance to the lamp, counting its height. That's
  4 to 6 pixels at most, and a beam that's narrower than two such fades is dim.
- Light is added to the stored bytes, with no gamma conversion, and each channel stops at 255.
- The light on a pixel stops adding up at about 16 times full white, so very dark paint can't be
  driven to white without shine.
- Bands are evenly spaced from off to full strength.
- Banding rounds each light by itself, before its color and intensity are applied. It leaves the
  background alone, and overlapping lights show overlapping rings.
- Bands round to the nearest, unless the style asks for them to round up. Then any strength at all
  takes the next band, so the first band runs out to a lamp's rim and a cone's edges. The sun rounds
  up too, but highlights don't. With no bands, asking does nothing.
- Rounding up gives nothing to a pixel that faces away from the light, is side-on to it, or is hidden
  from it. Facing is judged in integers, so within 0.015° of side-on it can go either way. That
  widens to 0.4° for a normal that's nearly zero.
- A cone's edges are stored rounded, so rounding up leaves out a pixel that's too near one to be
  surely inside it. That's always less than a quarter of a pixel from the edge.
- A normal is scaled to length 1, unless it's shorter than about 0.87, when it catches less light.
  Blue below 128 counts as 128, since no visible pixel faces away from the viewer. A normal map's
  alpha is ignored.
- A character's brightness includes the background lighting and banding, but not shine.
- A character is a sprite with its own colors, normals and position, so it needn't be on the screen.
- A wall's ends are up to 16,384 pixels apart on each axis, and its height is 1 to 4,096, or 4,096 if
  it's not given. Anything else panics, as for a light.
- A wall hides a pixel from a light exactly when the two are strictly on opposite sides of its line,
  the ray between them meets it (its ends count), and the ray is no higher than the wall there.
- The sun's ray follows its stored direction, which is rounded. So a shadow's edge can be a pixel to
  either side of the true one, and further for a very long shadow.
- A one-way wall only blocks lights on its right, as you walk on the screen from its first end.
- A prop's top is lit as if it were on the floor, so only a lone, convex outline keeps it lit.
- A light of any kind can be marked to ignore walls.
- A hidden pixel gets nothing from that light, not even shine. Ridges in a normal map cast no shadows.
