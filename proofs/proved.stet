// Lemmas that only the package's rules use.
part of proved

proof fn same_walls_hide_the_same(
  lights: [Light],
  x: Int,
  y: Int,
  walls: [Wall],
  reordered: [Wall],
) {
  require every wall in walls { reordered.has(wall) }
  require every wall in reordered { walls.has(wall) }
  claim unhidden(lights, x, y, reordered) == unhidden(lights, x, y, walls)

  filter_same(
    lights,
    light => not is_hidden(light, x, y, reordered),
    light => not is_hidden(light, x, y, walls),
  )
}

proof fn drawing_has_the_same_sums(
  character: Surface,
  white: [u8],
  lights: [Light],
  style: Style,
  walls: [Wall],
  drawn: [u8],
  pixels: Int,
) {
  require white.size == character.colors.size, every byte in white { byte == 255 }
  require model.is_frame(
    drawn,
    character.repainted(white),
    lights,
    Style { ..style, shine: 0 },
    walls,
  )
  require 0 <= 4 * pixels <= drawn.size
  decreases pixels
  claim weighted_sum(character.colors, drawn, pixels).0
    == coverage_of(character, lights, style, walls, pixels)
  claim weighted_sum(character.colors, drawn, pixels).1
    == luma_of(character, lights, style, walls, pixels)

  if pixels > 0 {
    drawing_has_the_same_sums(character, white, lights, style, walls, drawn, pixels - 1)
    average.white_pixel_adds(character, white, lights, style, walls, drawn, pixels - 1)
  }
}
