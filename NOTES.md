# Notes

## Open questions
- SPEC.md doesn't mention shadows. Nothing blocks a light here: a ridge darkens its own far side, but
  casts nothing on its neighbors, and a character behind a wall counts as lit.
- SPEC.md doesn't say what a character is. Here it's a sprite with its own colors, normals and
  position, so it needn't be on the screen.

## Rules that must always hold
1. A pixel beyond every light's reach gets exactly the background lighting.
2. Skipping lights by tile never changes the picture.
3. Reordering the lights never changes the picture.
4. The SIMD frame matches the plain integer version byte for byte.
5. Adding a light never darkens a pixel, however many lights pile up.
6. A character's brightness agrees with how it's drawn.
