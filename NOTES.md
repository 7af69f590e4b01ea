# Notes

## Open questions
- SPEC.md doesn't mention shadows. Nothing blocks a light here: a ridge darkens its own far side, but
  casts nothing on its neighbors, and a character behind a wall counts as lit.
- SPEC.md doesn't say what a character is. Here it's a sprite with its own colors, normals and
  position, so it needn't be on the screen.
- Should a cone's height dim it? Its fade is measured as an angle from the lamp, which hangs in front
  of the picture, so the higher it hangs, the wider its fade. 100 pixels along the middle of a 20°
  beam with a softness of 100, a cone gives 99% of a lamp's light at a height of 32, and 24% at 300.
  Measuring the angle flat on the picture would end that, but would change every soft cone's look,
  and cost a second length for each of its pixels.
- Are sharp highlights exact enough? A highlight's middle is flattened, and the ring around it is too
  bright, by up to about 10 steps of 255 at the default polish and 70 at a polish of 64. Working the
  lengths out more finely would shrink that, but would be slower, and shift every lit picture a little.
- Will many faint lights overlap? Each is rounded down by up to an eighth of a step, so 100 white
  lights at 1% show white paint as 244. Wider totals would keep that light, but would be slower.

## Rules that must always hold
1. A pixel beyond every light's reach gets exactly the background lighting.
2. Skipping lights by tile never changes the picture.
3. Reordering the lights never changes the picture.
4. The SIMD frame matches the plain integer version byte for byte.
5. Adding a light never darkens a pixel, however many lights pile up.
6. A character's brightness agrees with how it's drawn.

## Other rules
- A pixel exactly on a lamp's rim or a cone's edge is beyond its reach, and so is a cone's own pixel.
  A radius or a spread of 0 lights nothing.
- A soft cone comes up to full strength gradually from its tip. At the default softness that takes a
  third to a half of its height, and at 100 it never quite gets there.
- A hard edge still fades, over a thousandth of the distance to the lamp, counting its height. That's
  4 to 6 pixels at most, and a beam that's narrower than two such fades is dim.
- Light is added to the stored bytes, with no gamma conversion, and each channel stops at 255.
- The light on a pixel stops adding up at about 16 times full white, so very dark paint can't be
  driven to white without shine.
- Bands are evenly spaced from off to full strength.
- Banding rounds each light by itself, before its color and intensity are applied. It leaves the
  background alone, and overlapping lights show overlapping rings.
- A normal is scaled to length 1, unless it's shorter than about 0.87, when it catches less light.
  Blue below 128 counts as 128, since no visible pixel faces away from the viewer. A normal map's
  alpha is ignored.
- A character's brightness includes the background lighting and banding, but not shine.
