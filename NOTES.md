# Notes

## Open questions
- SPEC.md doesn't mention shadows. Nothing blocks a light here: a ridge darkens its own far side, but
  casts nothing on its neighbors, and a character behind a wall counts as lit.
- SPEC.md doesn't say what a character is. Here it's a sprite with its own colors, normals and
  position, so it needn't be on the screen.

## Rules that must always hold
1. A pixel beyond every light's reach gets exactly the background lighting.
2. Skipping lights by tile never changes the picture.
3. Reordering the lights never changes the picture.
4. The SIMD frame matches the plain integer version byte for byte.
5. Adding a light never darkens a pixel, however many lights pile up.
6. A character's brightness agrees with how it's drawn.

## Other rules
- A pixel exactly on a lamp's rim or a cone's edge is beyond its reach, and so is a cone's own pixel.
  A radius or a spread of 0 lights nothing.
- A soft cone comes up to full strength gradually near its tip, over a distance that grows with its
  height.
- Light is added to the stored bytes, with no gamma conversion, and each channel stops at 255.
- The light on a pixel stops adding up at about 16 times full white, so very dark paint can't be
  driven to white without shine.
- Banding rounds each light by itself, before its color and intensity are applied. It leaves the
  background alone, and overlapping lights show overlapping rings.
- A normal is scaled to length 1, unless it's shorter than about 0.87, when it catches less light.
  Blue below 128 counts as 128, since no visible pixel faces away from the viewer. A normal map's
  alpha is ignored.
- A character's brightness includes the background lighting and banding, but not shine.
