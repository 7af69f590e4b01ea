// The package's rules, proved for whole frames, and below those for one channel of one pixel.
import ./lights { Light, Style, reaches }
import ./model { frame_byte, lit_byte, pixel_of }
import ./plain { Channel, Pixel, gloss_light, lit, matte_light, render }
import ./surface { Extent, Surface }
import ./tiles { Area, lights_reaching, may_reach }

// The pixel in column x and row y keeps its alpha, and its colors are paint * ambient / 255,
// rounded to the nearest.
pub proof fn frame_beyond_reach_is_background(
  surface: Surface,
  lights: [Light],
  style: Style,
  x: Extent,
  y: Extent,
) {
  spec at = 4 * (y * surface.width + x)
  spec frame = render(surface, lights, style)

  require x < surface.width, y < surface.height
  require every light in lights { not reaches(light, surface.left + x, surface.top + y) }

  claim every channel in 0..3 {
    -127 <= 255 * frame[at + channel] - surface.colors[at + channel] * style.ambient[channel] <= 127
  }

  claim frame[at + 3] == surface.colors[at + 3]

  model.place_of_pixel(surface, x, y)
}

pub proof fn frame_ignores_order(
  surface: Surface,
  lights: [Light],
  style: Style,
  reordered: [Light],
) {
  require is_permutation(lights, reordered)
  claim render(surface, reordered, style) == render(surface, lights, style)
}

// Taking any one light away never makes a byte brighter.
pub proof fn frame_never_darkens(
  surface: Surface,
  lights: [Light],
  style: Style,
  removed: Size,
  at: Size,
) {
  require removed < lights.size, at < surface.colors.size
  claim render(surface, lights, style)[at] >= render(surface, lights.without(removed), style)[at]
}

// The background is paint * ambient / 255, rounded to the nearest.
pub proof fn beyond_reach_is_background(
  paint: u8,
  channel: Channel,
  pixel: Pixel,
  lights: [Light],
  style: Style,
) {
  require every light in lights { not reaches(light, pixel.x, pixel.y) }
  claim -127
    <= 255 * lit(paint, channel, pixel, lights, style) - paint * style.ambient[channel]
    <= 127
}

pub proof fn skipping_by_tile_changes_nothing(
  paint: u8,
  channel: Channel,
  pixel: Pixel,
  lights: [Light],
  style: Style,
  tile: Area,
) {
  require tile.has(pixel.x, pixel.y)
  claim lit(paint, channel, pixel, lights_reaching(tile, lights), style)
    == lit(paint, channel, pixel, lights, style)

  // A light that's skipped adds 0 to the pixel's total.
  spec kept = lights_reaching(tile, lights)
  filter_sum(
    lights,
    light => may_reach(light, tile),
    light => matte_light(light, channel, pixel, style),
  )
  prove kept.sum(light => matte_light(light, channel, pixel, style))
    == lights.sum(light => matte_light(light, channel, pixel, style))
}

pub proof fn order_changes_nothing(
  paint: u8,
  channel: Channel,
  pixel: Pixel,
  lights: [Light],
  style: Style,
  reordered: [Light],
) {
  require is_permutation(lights, reordered)
  claim lit(paint, channel, pixel, reordered, style) == lit(paint, channel, pixel, lights, style)
}

pub proof fn another_light_never_darkens(
  paint: u8,
  channel: Channel,
  pixel: Pixel,
  lights: [Light],
  style: Style,
) {
  require lights.size > 0
  claim lit(paint, channel, pixel, lights, style)
    >= lit(paint, channel, pixel, lights[..lights.size - 1], style)
}
