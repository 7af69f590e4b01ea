// One light's share of one pixel, cut into the stages that the lanes work through. It's
// plain.stet's formula, restated for a normal that's already decoded, and `shares_are_plain` proves
// that it is.
import ./bounds { correction, is_unit, mirror, square_of }
import ../lights { Bands, Beam, Color, Height, Light, Polish, Radius, Style, surely_reaches }
import ../plain { Channel, Fraction, Pixel, Vector, banded, dot, high, scale, times }
import ../surface { Green, Position }
import ../walls { Wall, is_hidden, unhidden }

// A pixel whose normal has been decoded.
pub spec data Facet { x: Int, y: Int, normal: Vector }

pub spec fn facet_of(pixel: Pixel) -> Facet {
  Facet { x: pixel.x, y: pixel.y, normal: normal_of(pixel.normal, pixel.green) }
}

pub spec fn normal_of(color: Color, green: Green) -> Vector {
  opaque

  claim is_unit(result)

  pixel = Pixel { x: 0, y: 0, normal: color, green }
  proof bounds.unit_normal_is_unit(pixel)
  plain.unit_normal(pixel)
}

pub spec fn matte_share(light: Light, channel: Channel, facet: Facet, style: Style) -> Fraction {
  opaque

  facing =
    over_length(dot(ray(light, facet.x, facet.y), facet.normal), ray(light, facet.x, facet.y))
  (arriving, power) = (arrival(light, facet.x, facet.y), plain.power(light, channel))
  if style.rounds_up and style.bands is some(count) {
    rounded_up_share(facing, arriving, surely_reaches(light, facet.x, facet.y), count, power)
  } else {
    share(matte_strength(facing, arriving), style.bands, power)
  }
}

pub spec fn rounded_up_share(
  facing: Int,
  arriving: Fraction,
  is_reached: Bool,
  count: Bands,
  power: Fraction,
) -> Fraction {
  opaque

  claim if not is_reached { result == 0 }

  if not is_reached or facing <= 0 { return 0 }
  scale(plain.rounded_up(matte_strength(facing, arriving), count), power)
}

pub spec fn gloss_share(light: Light, channel: Channel, facet: Facet, style: Style) -> Fraction {
  opaque

  mirrored =
    over_length(mirror(ray(light, facet.x, facet.y), facet.normal), ray(light, facet.x, facet.y))
  strength = gloss_strength(mirrored, arrival(light, facet.x, facet.y), style.polish)
  share(strength, style.bands, gloss_power(light, channel, style))
}

pub spec fn gloss_power(light: Light, channel: Channel, style: Style) -> Fraction {
  plain.power(light, channel) * style.shine / 100
}

pub spec fn over_length(value: Int, vector: Vector) -> Int {
  opaque

  value + ((value * correction(square_of(vector)) + 16_384) >> 15)
}

pub spec fn matte_strength(facing: Int, arriving: Fraction) -> Fraction {
  opaque

  claim result <= arriving

  scale(4 * facing.clamp(0, 16_383), arriving)
}

pub spec fn gloss_strength(mirrored: Int, arriving: Fraction, polish: Polish) -> Fraction {
  opaque

  claim result <= arriving
  claim if mirrored <= 16_383 - 16_383 / polish { result == 0 }

  rim = 16_383 - 16_383 / polish
  t = (mirrored.clamp(rim, 16_383) - rim) * 4 * polish
  scale(scale(t, t), arriving)
}

pub spec fn share(strength: Fraction, bands: Bands?, power: Fraction) -> Fraction {
  opaque

  claim if is_too_faint(strength, bands) or power == 0 { result == 0 }

  scale(banded(strength, bands), power)
}

// It's no light at all, or it's rounded down to none by the bands.
pub spec fn is_too_faint(strength: Fraction, bands: Bands?) -> Bool {
  strength == 0 or (bands is some(count) and strength <= 32_767 / count)
}

pub spec fn ray(light: Light, x: Int, y: Int) -> Vector {
  opaque

  match light.source() {
    :lamp(lamp) => lamp_ray(lamp.x - x, lamp.y - y, lamp.height)
    :sun(sun) => Vector { x: sun.x, y: sun.y, z: sun.z }
  }
}

pub spec fn arrival(light: Light, x: Int, y: Int) -> Fraction {
  opaque

  :lamp(lamp) = light.source() else return 65_535
  faded = fade(lamp.x - x, lamp.y - y, lamp.radius)
  beam = lamp.beam else return faded
  scale(faded, beam_share(beam, lamp_ray(lamp.x - x, lamp.y - y, lamp.height)))
}

// From here on, x and y go from the pixel to the lamp.
pub spec fn lamp_ray(x: Int, y: Int, height: Height) -> Vector {
  opaque

  stretch = 32_767 / max(max(x.abs(), y.abs()), height)
  Vector { x: x * stretch, y: y * stretch, z: height * stretch }
}

pub spec fn fade(x: Int, y: Int, radius: Radius) -> Fraction {
  opaque

  scale(nearness(x, y, radius), nearness(x, y, radius))
}

// 1 - distance² / radius².
pub spec fn nearness(x: Int, y: Int, radius: Radius) -> Fraction {
  max(65_535 - squared_ratio(x.abs(), radius) - squared_ratio(y.abs(), radius), 0)
}

pub spec fn squared_ratio(distance: Int, radius: Radius) -> Fraction {
  opaque

  require distance >= 0
  claim if distance >= radius { result == 65_535 }

  if distance >= radius { 65_535 } else { plain.squared_ratio(distance, radius) }
}

pub spec fn beam_share(beam: Beam, direction: Vector) -> Fraction {
  opaque

  smoothed(min(max(over_length(beam_depth(beam, direction), direction), 0) * beam.gain, 65_535))
}

pub spec fn beam_depth(beam: Beam, direction: Vector) -> Int {
  opaque

  claim 0 <= result <= 32_767

  first = high(direction.x, beam.first.x) + high(direction.y, beam.first.y)
  max(min(first, high(direction.x, beam.second.x) + high(direction.y, beam.second.y)), 0)
}

pub spec fn smoothed(t: Fraction) -> Fraction {
  opaque

  scale(t, t) + 2 * scale(scale(t, t), 65_535 - t)
}

pub proof fn shares_are_plain(light: Light, channel: Channel, pixel: Pixel, style: Style) {
  claim matte_share(light, channel, facet_of(pixel), style)
    == plain.matte_light(light, channel, pixel, style)
  claim gloss_share(light, channel, facet_of(pixel), style)
    == plain.gloss_light(light, channel, pixel, style)

  (direction, normal) = (plain.direction_to(light, pixel), plain.unit_normal(pixel))
  prove normal_of(pixel.normal, pixel.green) == normal

  ray_is_plain(light, pixel)
  arrival_is_plain(light, pixel)
  over_length_is_plain(dot(direction, normal), direction)
  over_length_is_plain(mirror(direction, normal), direction)
  unfold matte_share(light, channel, facet_of(pixel), style)
  unfold gloss_share(light, channel, facet_of(pixel), style)
}

proof fn ray_is_plain(light: Light, pixel: Pixel) {
  claim ray(light, pixel.x, pixel.y) == plain.direction_to(light, pixel)
}

pub proof fn arrival_is_plain(light: Light, pixel: Pixel) {
  claim arrival(light, pixel.x, pixel.y) == plain.arriving(light, pixel)

  if light.source() is :lamp(lamp) {
    (x, y) = (lamp.x - pixel.x, lamp.y - pixel.y)
    prove fade(x, y, lamp.radius) == plain.falloff(x, y, lamp.radius)
    if lamp.beam is some(beam) { beam_share_is_plain(beam, lamp_ray(x, y, lamp.height)) }
  }
}

pub proof fn beam_share_is_plain(beam: Beam, direction: Vector) {
  claim beam_share(beam, direction) == plain.inside_beam(beam, direction)

  unfold beam_share(beam, direction)
  over_length_is_plain(beam_depth(beam, direction), direction)
}

pub proof fn over_length_is_plain(value: Int, vector: Vector) {
  require -(1 << 20) <= value <= 1 << 20
  claim over_length(value, vector) == plain.normalized(value, vector)
}

// So little of the light arrives here that it adds nothing.
pub spec fn is_unlit(light: Light, x: Int, y: Int, style: Style) -> Bool {
  is_too_faint(arrival(light, x, y), style.bands)
    and if style.rounds_up and style.bands is not none { not surely_reaches(light, x, y) }
}

pub proof fn unlit_has_no_share(light: Light, channel: Channel, facet: Facet, style: Style) {
  require is_unlit(light, facet.x, facet.y, style)
  claim matte_share(light, channel, facet, style) == 0
  claim gloss_share(light, channel, facet, style) == 0
}

pub proof fn faint_is_unlit(light: Light, x: Int, y: Int, style: Style, faintest: Int) {
  require 0 < faintest <= 65_535, is_too_faint(scale(faintest - 1, faintest - 1), style.bands)
  require light.source() is :lamp(lamp) and nearness(lamp.x - x, lamp.y - y, lamp.radius) < faintest
  require not style.rounds_up or style.bands is none
  claim is_unlit(light, x, y, style)

  if light.source() is :lamp(lamp) {
    left = nearness(lamp.x - x, lamp.y - y, lamp.radius)
    prove left * left <= (faintest - 1) * (faintest - 1)
  }
}

pub proof fn beyond_reach_is_unlit(light: Light, x: Position, y: Position, style: Style) {
  require not lights.reaches(light, x, y)
  claim is_unlit(light, x, y, style)

  arrival_is_plain(light, Pixel { x, y, normal: [0, 0, 0], green: :up })
}

pub spec fn matte_total(lights: [Light], channel: Channel, facet: Facet, style: Style) -> Fraction {
  opaque

  claim if lights.size == 0 { result == 0 }

  min(lights.sum(light => matte_share(light, channel, facet, style)), 65_535)
}

pub spec fn gloss_total(lights: [Light], channel: Channel, facet: Facet, style: Style) -> Fraction {
  opaque

  claim if lights.size == 0 { result == 0 }

  min(lights.sum(light => gloss_share(light, channel, facet, style)), 65_535)
}

// Stopping at the limit after each light gives the same total as stopping once, at the end.
pub proof fn totals_of_one_more(
  lights: [Light],
  done: Int,
  walls: [Wall],
  channel: Channel,
  facet: Facet,
  style: Style,
) {
  spec before = unhidden(lights[..done], facet.x, facet.y, walls)
  spec after = unhidden(lights[..done + 1], facet.x, facet.y, walls)
  spec is_lit = not is_hidden(lights[done], facet.x, facet.y, walls)
  spec matte = if is_lit { matte_share(lights[done], channel, facet, style) } else { 0 }
  spec gloss = if is_lit { gloss_share(lights[done], channel, facet, style) } else { 0 }

  require 0 <= done < lights.size

  claim matte_total(after, channel, facet, style)
    == min(matte_total(before, channel, facet, style) + matte, 65_535)
  claim gloss_total(after, channel, facet, style)
    == min(gloss_total(before, channel, facet, style) + gloss, 65_535)

  // The prover finds this by itself, but only after a long search.
  prove lights[..done + 1] == lights[..done] + [lights[done]]
  filter_join(
    lights[..done],
    [lights[done]],
    light => not is_hidden(light, facet.x, facet.y, walls),
  )
  prove after == if is_lit { before + [lights[done]] } else { before }
  sum_join(before, [lights[done]], light => matte_share(light, channel, facet, style))
  sum_join(before, [lights[done]], light => gloss_share(light, channel, facet, style))
}
