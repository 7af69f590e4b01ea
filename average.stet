// What a character's brightness is, in terms of its lit pixels. The plain version and the meter are
// each proved to give this.
part proofs/average

import ./blocks { Window }
import ./lights { Light, Style }
import ./model { lit_byte, pixel_of }
import ./spots { Spot }
import ./surface { Extent, Surface }
import ./tiles { reaching }
import ./wall_search
import ./walls { Wall, unhidden }

// Brightness comes from four sums over the pixels. The first three are of alpha times the red,
// green or blue that the pixel would show if it were matte white, and the last is of alpha alone.
pub spec data Measure {
  character: Surface,
  lights: List<Light>,
  style: Style,
  walls: List<Wall>,
  part: Part,
}

pub type Part = Int where 0 <= it < 4

pub spec fn is_brightness(
  level: u8?,
  character: Surface,
  lights: [Light],
  style: Style,
  walls: [Wall],
) -> Bool {
  pixels = character.width * character.height
  coverage = coverage_of(character, lights, style, walls, pixels)
  luma = luma_of(character, lights, style, walls, pixels)
  if level is some(found) {
    coverage > 0 and found == (luma + 500 * coverage) / (1000 * coverage)
  } else {
    coverage == 0
  }
}

pub spec fn coverage_of(
  character: Surface,
  lights: [Light],
  style: Style,
  walls: [Wall],
  pixels: Int,
) -> Int {
  Measure { character, lights, style, walls, part: 3 }.of_first(pixels)
}

// In thousandths of a step. The weights of red, green and blue are Rec. 601's.
pub spec fn luma_of(
  character: Surface,
  lights: [Light],
  style: Style,
  walls: [Wall],
  pixels: Int,
) -> Int {
  299 * Measure { character, lights, style, walls, part: 0 }.of_first(pixels)
    + 587 * Measure { character, lights, style, walls, part: 1 }.of_first(pixels)
    + 114 * Measure { character, lights, style, walls, part: 2 }.of_first(pixels)
}

pub spec fn Measure.of_first(self, pixels: Int) -> Int {
  decreases pixels
  claim 0 <= result <= 65_025 * max(pixels, 0)

  if pixels <= 0 { 0 } else { @of_first(pixels - 1) + @of_pixel(pixels - 1) }
}

pub spec fn Measure.of_pixel(self, index: Int) -> Int {
  opaque

  claim 0 <= result <= 65_025

  if index < 0 or index >= @character.colors.size / 4 { return 0 }
  alpha = Int(@character.colors[4 * index + 3])
  if @part == 3 { return alpha }
  pixel = pixel_of(@character, index)
  seen = unhidden(@lights, pixel.x, pixel.y, @walls)
  alpha * lit_byte(255, @part, pixel, seen, Style { ..@style, shine: 0 })
}
