// Lemmas about a frame's bytes.
part of model

pub proof fn place_of_pixel(surface: Surface, x: Int, y: Int) {
  spec index = y * surface.width + x

  require 0 <= x < surface.width, 0 <= y < surface.height

  claim 0 <= 4 * index and 4 * index + 4 <= surface.colors.size
  claim pixel_of(surface, index).x == surface.left + x
  claim pixel_of(surface, index).y == surface.top + y
}

pub proof fn pixel_is_in_area(surface: Surface, index: Int) {
  require 0 <= 4 * index < surface.colors.size
  claim tiles.area_of(surface).has(pixel_of(surface, index).x, pixel_of(surface, index).y)
}

// The lanes' totals give the same byte.
pub proof fn totals_give_lit_byte(
  paint: u8,
  channel: Channel,
  pixel: Pixel,
  lights: [Light],
  style: Style,
) {
  spec matte = matte_total(lights, channel, facet_of(pixel), style)
  spec gloss = gloss_total(lights, channel, facet_of(pixel), style)

  claim lit_byte(paint, channel, pixel, lights, style)
    == shown(paint, style.ambient[channel], matte, gloss)
  claim if style.shine == 0 { gloss == 0 }

  facet = facet_of(pixel)
  prove every light in lights {
    matte_share(light, channel, facet, style) == matte_light(light, channel, pixel, style)
      and gloss_share(light, channel, facet, style) == gloss_light(light, channel, pixel, style)
  } by {
    shares.shares_are_plain(light, channel, pixel, style)
  }

  sum_same(
    lights,
    light => matte_share(light, channel, facet, style),
    light => matte_light(light, channel, pixel, style),
  )
  sum_same(
    lights,
    light => gloss_share(light, channel, facet, style),
    light => gloss_light(light, channel, pixel, style),
  )
  if style.shine == 0 {
    prove every light in lights { gloss_share(light, channel, facet, style) == 0 }
  }
}

// The lights and the walls that were found for an area give the same byte as all of them.
pub proof fn skipping_keeps_shaded_byte(
  paint: u8,
  channel: Channel,
  pixel: Pixel,
  lights: [Light],
  style: Style,
  walls: [Wall],
  area: Area,
  found: [Wall],
) {
  spec seen = unhidden(lights, pixel.x, pixel.y, walls)
  spec seen_nearby = unhidden(reaching(area, lights), pixel.x, pixel.y, found)

  require area.has(pixel.x, pixel.y), are_enough(found, walls, area, reaching(area, lights))

  claim lit_byte(paint, channel, pixel, seen_nearby, style)
    == lit_byte(paint, channel, pixel, seen, style)

  wall_search.enough_leave_the_same_lights(
    found,
    walls,
    area,
    reaching(area, lights),
    pixel.x,
    pixel.y,
  )
  filters_commute(lights, area, pixel.x, pixel.y, walls)
  skipping_keeps_lit_byte(paint, channel, pixel, seen, style, area)
}

proof fn filters_commute(lights: [Light], area: Area, x: Int, y: Int, walls: [Wall]) {
  claim unhidden(reaching(area, lights), x, y, walls)
    == reaching(area, unhidden(lights, x, y, walls))

  if lights.size > 0 {
    filters_commute(lights[..lights.size - 1], area, x, y, walls)
  }
}

// A light that's skipped adds 0 to the pixel's totals.
pub proof fn skipping_keeps_lit_byte(
  paint: u8,
  channel: Channel,
  pixel: Pixel,
  lights: [Light],
  style: Style,
  area: Area,
) {
  require area.has(pixel.x, pixel.y)
  claim lit_byte(paint, channel, pixel, reaching(area, lights), style)
    == lit_byte(paint, channel, pixel, lights, style)

  filter_sum(
    lights,
    light => may_reach(light, area),
    light => matte_light(light, channel, pixel, style),
  )
  filter_sum(
    lights,
    light => may_reach(light, area),
    light => gloss_light(light, channel, pixel, style),
  )
  prove reaching(area, lights).sum(light => matte_light(light, channel, pixel, style))
    == lights.sum(light => matte_light(light, channel, pixel, style))
  prove reaching(area, lights).sum(light => gloss_light(light, channel, pixel, style))
    == lights.sum(light => gloss_light(light, channel, pixel, style))
}

pub proof fn skipping_keeps_frame_byte(
  surface: Surface,
  lights: [Light],
  style: Style,
  walls: [Wall],
  found: [Wall],
  at: Int,
) {
  spec area = tiles.area_of(surface)

  require are_enough(found, walls, area, reaching(area, lights))
  require 0 <= at < surface.colors.size

  claim frame_byte(surface, reaching(area, lights), style, found, at)
    == frame_byte(surface, lights, style, walls, at)

  pixel_is_in_area(surface, at / 4)
  if at % 4 < 3 {
    pixel = pixel_of(surface, at / 4)
    skipping_keeps_shaded_byte(surface.colors[at], at % 4, pixel, lights, style, walls, area, found)
  }
}
