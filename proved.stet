// The package's rules, proved for each channel of each pixel of the plain version.
import ./lights { Light, Style, reaches }
import ./plain { Channel, Pixel, gloss_light, lit, matte_light }
import ./tiles { Area, lights_reaching, may_reach }

// The background is paint * ambient / 255, rounded to the nearest.
pub proof fn beyond_reach_is_background(
  paint: u8,
  channel: Channel,
  pixel: Pixel,
  lights: [Light],
  style: Style,
) {
  require every light in lights { not reaches(light, pixel.x, pixel.y) }
  claim -127
    <= 255 * lit(paint, channel, pixel, lights, style) - paint * style.ambient[channel]
    <= 127
}

pub proof fn skipping_by_tile_changes_nothing(
  paint: u8,
  channel: Channel,
  pixel: Pixel,
  lights: [Light],
  style: Style,
  tile: Area,
) {
  require tile.has(pixel.x, pixel.y)
  claim lit(paint, channel, pixel, lights_reaching(tile, lights), style)
    == lit(paint, channel, pixel, lights, style)

  // A light that's skipped adds 0 to the pixel's total.
  spec kept = lights_reaching(tile, lights)
  filter_sum(
    lights,
    light => may_reach(light, tile),
    light => matte_light(light, channel, pixel, style),
  )
  prove kept.sum(light => matte_light(light, channel, pixel, style))
    == lights.sum(light => matte_light(light, channel, pixel, style))
}

pub proof fn order_changes_nothing(
  paint: u8,
  channel: Channel,
  pixel: Pixel,
  lights: [Light],
  style: Style,
  reordered: [Light],
) {
  require is_permutation(lights, reordered)
  claim lit(paint, channel, pixel, reordered, style) == lit(paint, channel, pixel, lights, style)
}

pub proof fn another_light_never_darkens(
  paint: u8,
  channel: Channel,
  pixel: Pixel,
  lights: [Light],
  style: Style,
) {
  require lights.size > 0
  claim lit(paint, channel, pixel, lights, style)
    >= lit(paint, channel, pixel, lights[..lights.size - 1], style)
}
