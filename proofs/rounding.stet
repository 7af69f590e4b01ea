// Why rounding up never darkens a pixel, and why a flat one gets the first band however far it is
// from the lamp.
import ../lights {
  Bands, Edge, Height, Lamp, Light, Radius, Style, is_in_circle, is_surely_inside, surely_reaches,
}
import ../model { lit_byte }
import ../plain {
  Channel, Fraction, Pixel, arriving, banded, depth_inside, direction_to, direction_to_lamp, dot,
  gloss_light, matte_light, normalized, power, rounded_up, scale, shown, unit_normal,
}

pub proof fn never_darkens(
  paint: u8,
  channel: Channel,
  pixel: Pixel,
  lights: [Light],
  style: Style,
) {
  spec (up, nearest) = (Style { ..style, rounds_up: true }, Style { ..style, rounds_up: false })

  claim lit_byte(paint, channel, pixel, lights, up)
    >= lit_byte(paint, channel, pixel, lights, nearest)
  claim if style.bands is none or paint == 0 {
    lit_byte(paint, channel, pixel, lights, up) == lit_byte(paint, channel, pixel, lights, nearest)
  }

  prove every light in lights {
    matte_light(light, channel, pixel, nearest) <= matte_light(light, channel, pixel, up)
  } by {
    light_is_no_darker(light, channel, pixel, style)
  }

  sum_le(
    lights,
    light => matte_light(light, channel, pixel, nearest),
    light => matte_light(light, channel, pixel, up),
  )
  if style.bands is none {
    sum_same(
      lights,
      light => matte_light(light, channel, pixel, nearest),
      light => matte_light(light, channel, pixel, up),
    )
  }
}

proof fn more_light_shows_more(
  paint: u8,
  ambient: u8,
  less: Fraction,
  more: Fraction,
  gloss: Fraction,
) {
  require less <= more
  claim shown(paint, ambient, less, gloss) <= shown(paint, ambient, more, gloss)
}

proof fn light_is_no_darker(light: Light, channel: Channel, pixel: Pixel, style: Style) {
  claim matte_light(light, channel, pixel, Style { ..style, rounds_up: false })
    <= matte_light(light, channel, pixel, Style { ..style, rounds_up: true })

  if style.bands is some(count) {
    strength = scale(4 * facing_of(light, pixel).clamp(0, 16_383), arriving(light, pixel))
    band_is_no_lower(strength, count, power(light, channel))
    arriving_light_surely_reaches(light, pixel)
  }
}

spec fn facing_of(light: Light, pixel: Pixel) -> Int {
  normalized(dot(direction_to(light, pixel), unit_normal(pixel)), direction_to(light, pixel))
}

proof fn band_is_no_lower(strength: Fraction, count: Bands, full: Fraction) {
  claim scale(banded(strength, count), full) <= scale(rounded_up(strength, count), full)
  claim scale(65_535 / count, full) <= scale(rounded_up(strength, count), full)
}

// So the margin at a cone's edge takes away nothing that rounding to the nearest would show.
proof fn arriving_light_surely_reaches(light: Light, pixel: Pixel) {
  claim if arriving(light, pixel) > 0 { surely_reaches(light, pixel.x, pixel.y) }

  if light.source() is :lamp(lamp) and lamp.beam is some(beam) {
    deep_is_surely_inside(beam.first, lamp, pixel)
    deep_is_surely_inside(beam.second, lamp, pixel)
  }
}

proof fn deep_is_surely_inside(edge: Edge, lamp: Lamp, pixel: Pixel) {
  spec (x, y) = (lamp.x - pixel.x, lamp.y - pixel.y)

  claim if depth_inside(edge, direction_to_lamp(lamp, pixel)) > 0 { is_surely_inside(edge, x, y) }

  stretch = 32_767 / max(max(x.abs(), y.abs()), lamp.height)

  // A depth of 1 needs a stretched sum of 2^16, and the stretched parts add up to less than that.
  prove stretch * (x.abs() + y.abs()) < 65_536
  prove if depth_inside(edge, direction_to_lamp(lamp, pixel)) > 0 {
    stretch * (edge.x * x + edge.y * y) >= 65_536
  }
}

pub proof fn flat_pixel_gets_a_band(
  paint: u8,
  channel: Channel,
  pixel: Pixel,
  light: Light,
  style: Style,
  count: Bands,
) {
  require style.rounds_up, style.bands == count, pixel.normal == [128, 128, 255]
  require light.kind is not :sun, surely_reaches(light, pixel.x, pixel.y)
  claim lit_byte(paint, channel, pixel, [light], style)
    >= shown(paint, style.ambient[channel], scale(65_535 / count, power(light, channel)), 0)

  flat_pixel_faces_lamp(light, pixel)
  strength = scale(4 * facing_of(light, pixel).clamp(0, 16_383), arriving(light, pixel))
  band_is_no_lower(strength, count, power(light, channel))
  more_light_shows_more(
    paint,
    style.ambient[channel],
    scale(65_535 / count, power(light, channel)),
    matte_light(light, channel, pixel, style),
    0,
  )
}

// Even at the rim of the widest and lowest lamp, the ray's z isn't rounded away.
proof fn flat_pixel_faces_lamp(light: Light, pixel: Pixel) {
  require pixel.normal == [128, 128, 255]
  require light.kind is not :sun, surely_reaches(light, pixel.x, pixel.y)
  claim facing_of(light, pixel) > 0

  (direction, normal) = (direction_to(light, pixel), unit_normal(pixel))
  prove normal.x == 0 and normal.y == 0 and normal.z >= 16_000
  if light.source() is :lamp(lamp) {
    (x, y) = (lamp.x - pixel.x, lamp.y - pixel.y)
    ray_rises(x, y, lamp.radius, lamp.height)
  }

  prove direction.z >= 7
}

proof fn ray_rises(x: Int, y: Int, radius: Radius, height: Height) {
  require is_in_circle(x, y, radius)
  claim height * (32_767 / max(max(x.abs(), y.abs()), height)) >= 7
}
