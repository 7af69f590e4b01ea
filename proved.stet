// The package's rules, proved of the answers that a caller gets.
part proofs/proved

import ./average { coverage_of, luma_of }
import ./lighting { brightness, render }
import ./lights {
  Bands, Color, Height, Intensity, Lamp, Light, Radius, Style, reaches, surely_reaches,
}
import ./model
import ./plain { Channel, power, scale, shown }
import ./proofs/loops { Point, is_off_loop, is_walled, winding }
import ./proofs/overhead
import ./proofs/rounding
import ./surface { Coordinate, Extent, Surface }
import ./tiles { Area, lights_reaching }
import ./walls { Wall, is_hidden, unhidden }

// ---- The rules in SPEC.md

// A pixel beyond every light's reach gets exactly the background. The one in column x and row y
// keeps its alpha, and its colors are paint * ambient / 255, rounded to the nearest.
pub proof fn frame_beyond_reach_is_background(
  surface: Surface,
  lights: [Light],
  style: Style,
  walls: [Wall],
  x: Extent,
  y: Extent,
) {
  spec at = 4 * (y * surface.width + x)
  spec frame = render(surface, lights, style, walls)

  require x < surface.width, y < surface.height
  require every light in lights { not reaches(light, surface.left + x, surface.top + y) }

  claim every channel in 0..3 {
    -127 <= 255 * frame[at + channel] - surface.colors[at + channel] * style.ambient[channel] <= 127
  }

  claim frame[at + 3] == surface.colors[at + 3]

  model.place_of_pixel(surface, x, y)
}

// Skipping lights by tile never changes the picture. A byte is the same with just the lights that
// reach its pixel's tile, whatever the size of that.
pub proof fn frame_ignores_skipped_lights(
  surface: Surface,
  lights: [Light],
  style: Style,
  walls: [Wall],
  tile: Area,
  at: Size,
) {
  spec pixel = model.pixel_of(surface, at / 4)

  require at < surface.colors.size, tile.has(pixel.x, pixel.y)

  claim render(surface, lights_reaching(tile, lights), style, walls)[at]
    == render(surface, lights, style, walls)[at]

  if at % 4 < 3 {
    paint = surface.colors[at]
    model.skipping_keeps_shaded_byte(paint, at % 4, pixel, lights, style, walls, tile, walls)
  }
}

// Reordering the lights never changes the picture.
pub proof fn frame_ignores_order(
  surface: Surface,
  lights: [Light],
  style: Style,
  walls: [Wall],
  reordered: [Light],
) {
  require is_permutation(lights, reordered)
  claim render(surface, reordered, style, walls) == render(surface, lights, style, walls)
}

// The SIMD frame matches the plain version byte for byte. That's `claim same as plain.render`, on
// `render` itself in lighting.stet.

// ---- Light

// Taking any one light away never makes a byte brighter.
pub proof fn frame_never_darkens(
  surface: Surface,
  lights: [Light],
  style: Style,
  walls: [Wall],
  removed: Size,
  at: Size,
) {
  require removed < lights.size, at < surface.colors.size
  claim render(surface, lights, style, walls)[at]
    >= render(surface, lights.without(removed), style, walls)[at]
}

// A lamp reaches just the inside of the circle that its caller asked for.
pub proof fn lamp_reaches_its_circle(
  x: Coordinate,
  y: Coordinate,
  radius: Radius,
  height: Height,
  color: Color,
  intensity: Intensity,
  at_x: Int,
  at_y: Int,
) {
  claim reaches(Light.lamp(x, y, radius, height, color, intensity), at_x, at_y)
    == ((at_x - x) * (at_x - x) + (at_y - y) * (at_y - y) < radius * radius)
  claim surely_reaches(Light.lamp(x, y, radius, height, color, intensity), at_x, at_y)
    == ((at_x - x) * (at_x - x) + (at_y - y) * (at_y - y) < radius * radius)
}

// The other rules would all hold if lights did nothing. With no background and no shine, a white
// lamp at 100% shows the flat pixel right below it in just its painted color.
pub proof fn lamp_shows_the_paint_below_it(
  surface: Surface,
  x: Extent,
  y: Extent,
  radius: Radius,
  height: Height,
  bands: Bands?,
  rounds_up: Bool,
  walls: [Wall],
  channel: Channel,
) {
  spec at = 4 * (y * surface.width + x)
  spec lamp = Light.lamp(surface.left + x, surface.top + y, radius, height)
  spec style = Style { ambient: [0, 0, 0], bands, rounds_up }

  require x < surface.width, y < surface.height, radius > 0
  require surface.left + x < 1 << 31, surface.top + y < 1 << 31
  require surface.normals[at..at + 3] == [128, 128, 255]

  claim render(surface, [lamp], style, walls)[at + channel] == surface.colors[at + channel]

  model.place_of_pixel(surface, x, y)
  pixel = model.pixel_of(surface, at / 4)
  paint = surface.colors[at + channel]
  overhead.shows_paint(paint, channel, pixel, pixel.x, pixel.y, radius, height, style)
}

// A character's brightness is the average of its white, matte silhouette as `render` draws it,
// weighted by alpha and rounded to the nearest. It has none only if it's all transparent.
pub proof fn brightness_agrees_with_drawing(
  character: Surface,
  white: [u8],
  lights: [Light],
  style: Style,
  walls: [Wall],
) {
  spec pixels = character.colors.size / 4
  spec drawn = render(character.repainted(white), lights, Style { ..style, shine: 0 }, walls)
  spec coverage = weighted_sum(character.colors, drawn, pixels).0
  spec luma = weighted_sum(character.colors, drawn, pixels).1

  require white.size == character.colors.size, every byte in white { byte == 255 }

  claim (brightness(character, lights, style, walls) is none) == (coverage == 0)
  claim if brightness(character, lights, style, walls) is some(level) {
    (1000 * level * coverage - luma).abs() <= 500 * coverage
  }

  drawing_has_the_same_sums(character, white, lights, style, walls, drawn, pixels)
}

// Over the first pixels of a sprite: the sum of its alpha, and of that times the luma that's drawn.
spec fn weighted_sum(colors: [u8], drawn: [u8], pixels: Int) -> (Int, Int) {
  require 4 * pixels <= colors.size, colors.size == drawn.size
  decreases pixels

  if pixels <= 0 { return (0, 0) }
  at = 4 * (pixels - 1)
  (coverage, luma) = weighted_sum(colors, drawn, pixels - 1)
  alpha = Int(colors[at + 3])
  (
    coverage + alpha,
    luma + alpha * (299 * Int(drawn[at]) + 587 * Int(drawn[at + 1]) + 114 * Int(drawn[at + 2])),
  )
}

// ---- Bands that round up

// Rounding up never makes a byte darker. It changes nothing if there are no bands, or on black
// paint, which shows only the highlights.
pub proof fn rounding_up_never_darkens(
  surface: Surface,
  lights: [Light],
  style: Style,
  walls: [Wall],
  at: Size,
) {
  spec up = render(surface, lights, Style { ..style, rounds_up: true }, walls)
  spec nearest = render(surface, lights, Style { ..style, rounds_up: false }, walls)

  require at < surface.colors.size

  claim up[at] >= nearest[at]
  claim if style.bands is none or surface.colors[at] == 0 { up[at] == nearest[at] }

  if at % 4 < 3 {
    pixel = model.pixel_of(surface, at / 4)
    seen = unhidden(lights, pixel.x, pixel.y, walls)
    rounding.never_darkens(surface.colors[at], at % 4, pixel, seen, style)
  }
}

// When bands round up, a lamp or a cone gives at least its first band to every flat pixel that it
// surely reaches, whatever its height and softness.
pub proof fn first_band_fills_the_reach(
  surface: Surface,
  light: Light,
  style: Style,
  count: Bands,
  x: Extent,
  y: Extent,
  channel: Channel,
) {
  spec at = 4 * (y * surface.width + x)
  spec first_band = scale(65_535 / count, power(light, channel))

  require x < surface.width, y < surface.height, surface.normals[at..at + 3] == [128, 128, 255]
  require style.rounds_up, style.bands == count
  require light.kind is not :sun, surely_reaches(light, surface.left + x, surface.top + y)

  claim render(surface, [light], style)[at + channel]
    >= shown(surface.colors[at + channel], style.ambient[channel], first_band, 0)

  model.place_of_pixel(surface, x, y)
  pixel = model.pixel_of(surface, at / 4)
  rounding.flat_pixel_gets_a_band(surface.colors[at + channel], channel, pixel, light, style, count)
}

// ---- Walls

// The pixel in column x and row y is what it would be with no walls, and only the lights that
// aren't hidden from it.
pub proof fn pixel_has_just_its_unhidden_lights(
  surface: Surface,
  lights: [Light],
  style: Style,
  walls: [Wall],
  x: Extent,
  y: Extent,
  seen: [Light],
) {
  spec at = 4 * (y * surface.width + x)

  require x < surface.width, y < surface.height
  require seen
    == lights.filter(light => not is_hidden(light, surface.left + x, surface.top + y, walls))

  claim every channel in 0..4 {
    render(surface, lights, style, walls)[at + channel]
      == render(surface, seen, style)[at + channel]
  }

  model.place_of_pixel(surface, x, y)
  filter_all(seen, light => not is_hidden(light, surface.left + x, surface.top + y, []))
}

// Neither the walls' order nor listing one twice changes the frame.
pub proof fn frame_ignores_order_of_walls(
  surface: Surface,
  lights: [Light],
  style: Style,
  walls: [Wall],
  reordered: [Wall],
) {
  require every wall in walls { reordered.has(wall) }
  require every wall in reordered { walls.has(wall) }
  claim render(surface, lights, style, reordered) == render(surface, lights, style, walls)

  prove every at in 0..surface.colors.size {
    model.frame_byte(surface, lights, style, reordered, at)
      == model.frame_byte(surface, lights, style, walls, at)
  } by {
    pixel = model.pixel_of(surface, at / 4)
    same_walls_hide_the_same(lights, pixel.x, pixel.y, walls, reordered)
  }
}

// A lamp or a cone that's inside a loop of ordinary, full-height walls is hidden from every pixel
// outside it, and the other way around. The loop can be any shape, and there can be other walls.
pub proof fn no_light_crosses_a_loop(
  corners: [Point],
  walls: [Wall],
  light: Light,
  lamp: Lamp,
  pixel: Point,
) {
  spec place = Point { x: lamp.x, y: lamp.y }

  require light.source() == :lamp(lamp), not light.ignores_walls(), is_walled(corners, walls)
  require is_off_loop(corners, place), is_off_loop(corners, pixel)
  require winding(corners, place) != winding(corners, pixel)

  claim is_hidden(light, pixel.x, pixel.y, walls)

  if corners.size > 0 and not is_hidden(light, pixel.x, pixel.y, walls) {
    loops.open_sides_cancel(corners, walls, light, lamp, pixel, corners.size)
  }
}

// That rule would also hold if no loop wound around anything, so this shows that a room's does.
pub proof fn room_winds_around_its_inside(
  left: Int,
  top: Int,
  right: Int,
  bottom: Int,
  point: Point,
) {
  spec corners = [
    Point { x: left, y: top },
    Point { x: right, y: top },
    Point { x: right, y: bottom },
    Point { x: left, y: bottom },
  ]

  require left < right, top < bottom

  claim if left < point.x < right and top < point.y < bottom {
    winding(corners, point) == 1 and is_off_loop(corners, point)
  }

  claim if not (left <= point.x <= right and top <= point.y <= bottom) {
    winding(corners, point) == 0 and is_off_loop(corners, point)
  }

  unfold loops.crossings(corners, point, 4) 5
}

// ---- Comparing walls and lights

// A game can tell two walls apart exactly when they read back differently.
pub proof fn walls_are_equal_by_their_numbers(a: Wall, b: Wall) {
  claim (a == b)
    == (a.x1() == b.x1()
      and a.y1() == b.y1()
      and a.x2() == b.x2()
      and a.y2() == b.y2()
      and a.height() == b.height()
      and a.one_way() == b.one_way())
}

// Lights that read back differently are never equal.
pub proof fn equal_lights_read_alike(a: Light, b: Light) {
  require a == b
  claim a.kind == b.kind, a.color == b.color, a.intensity() == b.intensity()
  claim a.ignores_walls() == b.ignores_walls()
  claim a.position() == b.position(), a.radius() == b.radius(), a.height() == b.height()
}
