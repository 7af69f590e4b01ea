// Lemmas about the sums behind a brightness.
part of average

pub proof fn luma_is_at_most_white(
  character: Surface,
  lights: [Light],
  style: Style,
  walls: [Wall],
  pixels: Int,
) {
  decreases pixels
  claim luma_of(character, lights, style, walls, pixels)
    <= 255_000 * coverage_of(character, lights, style, walls, pixels)

  if pixels > 0 {
    luma_is_at_most_white(character, lights, style, walls, pixels - 1)
    prove every part in 0..3 {
      Measure { character, lights, style, walls, part }.of_pixel(pixels - 1)
        <= 255 * Measure { character, lights, style, walls, part: 3 }.of_pixel(pixels - 1)
    }
  }
}

pub proof fn skipping_keeps_measure(measure: Measure, found: [Wall], pixels: Int) {
  spec area = tiles.area_of(measure.character)
  spec nearby = Measure { ..measure, lights: reaching(area, measure.lights), walls: found }

  require wall_search.are_enough(found, measure.walls, area, reaching(area, measure.lights))
  decreases pixels

  claim nearby.of_first(pixels) == measure.of_first(pixels)

  if pixels > 0 {
    skipping_keeps_measure(measure, found, pixels - 1)
    unfold nearby.of_pixel(pixels - 1)
    unfold measure.of_pixel(pixels - 1)
    if 4 * (pixels - 1) < measure.character.colors.size and measure.part < 3 {
      model.pixel_is_in_area(measure.character, pixels - 1)
      (pixel, dull) = (pixel_of(measure.character, pixels - 1), Style { ..measure.style, shine: 0 })
      model.skipping_keeps_shaded_byte(
        255,
        measure.part,
        pixel,
        measure.lights,
        dull,
        measure.walls,
        area,
        found,
      )
    }
  }
}

// The sum over the pixels that are left of column x and above row y. Four of these give the sum
// over any rectangle, so rectangles add up by plain arithmetic.
pub spec fn Measure.of_corner(self, x: Int, y: Int) -> Int {
  decreases y

  if y <= 0 { return 0 }
  start = (y - 1) * @character.width
  @of_corner(x, y - 1) + @of_first(start + x) - @of_first(start)
}

pub spec fn Measure.of_rectangle(self, x: Int, y: Int, width: Int, height: Int) -> Int {
  @of_corner(x + width, y + height)
    - @of_corner(x, y + height)
    - @of_corner(x + width, y)
    + @of_corner(x, y)
}

// The sum over a tile's pixels that are left of its column x and above its row y.
pub spec fn Measure.of_tile(self, window: Window, spot: Spot, x: Int, y: Int) -> Int {
  opaque

  (row, column) = (spot.top - @character.top, spot.left - @character.left)
  @of_rectangle(column, row, min(x, window.width), min(y, window.height))
}

pub proof fn rectangle_of_one_pixel(measure: Measure, x: Extent, y: Extent) {
  claim measure.of_rectangle(x, y, 1, 1) == measure.of_pixel(y * measure.character.width + x)
}

pub proof fn corners_of_whole_rows(measure: Measure, y: Int) {
  require y >= 0
  decreases y
  claim measure.of_corner(0, y) == 0
  claim measure.of_corner(measure.character.width, y)
    == measure.of_first(y * measure.character.width)

  if y > 0 { corners_of_whole_rows(measure, y - 1) }
}

// One pixel of the plain version's white frame adds its part of each sum.
pub proof fn white_pixel_adds(
  character: Surface,
  white: [u8],
  lights: [Light],
  style: Style,
  walls: [Wall],
  frame: [u8],
  index: Int,
) {
  spec at = 4 * index
  spec alpha = Int(character.colors[at + 3])

  require white.size == character.colors.size, every byte in white { byte == 255 }
  require model.is_frame(
    frame,
    character.repainted(white),
    lights,
    Style { ..style, shine: 0 },
    walls,
  )
  require 0 <= at < frame.size

  claim at + 3 < frame.size
  claim coverage_of(character, lights, style, walls, index + 1)
    == coverage_of(character, lights, style, walls, index) + alpha
  claim luma_of(character, lights, style, walls, index + 1)
    == luma_of(character, lights, style, walls, index)
      + alpha * (299 * Int(frame[at]) + 587 * Int(frame[at + 1]) + 114 * Int(frame[at + 2]))
}
