// Why a flat pixel right below a lamp gets all of its light, for all that's rounded on the way.
import ../lights { Bands, Height, Light, Radius, Style }
import ../model { lit_byte }
import ../plain {
  Channel, Fraction, Pixel, Vector, arriving, banded, direction_to, dot, gloss_light, matte_light,
  normalized, power, scale, shown, times, unit_normal,
}
import ../surface { Coordinate }

// The z of a ray that points straight up, once it's been stretched.
type Rise = Int where 28_672 <= it <= 32_767

// How squarely a flat pixel faces each such ray. There are so few that the build can try them all.
const facings: List<Int> = List.filled_by(4096, at => facing_for(28_672 + at))

const flat = unit_normal(Pixel { x: 0, y: 0, normal: [128, 128, 255], green: :up })

fn facing_for(rise: Rise) -> Int {
  normalized(times(rise, flat.z), Vector { x: 0, y: 0, z: rise })
}

proof fn faces_squarely(rise: Rise) {
  claim facing_for(rise) >= 16_375

  prove facings[rise - 28_672] == facing_for(rise)
}

proof fn bands_keep_full_strength(strength: Fraction, bands: Bands?) {
  require strength >= 65_490
  claim banded(strength, bands) >= 65_490
}

proof fn full_light_shows_paint(paint: u8, matte: Fraction) {
  require 4075 <= matte <= 4080
  claim shown(paint, 0, matte, 0) == paint
}

pub proof fn shows_paint(
  paint: u8,
  channel: Channel,
  pixel: Pixel,
  x: Coordinate,
  y: Coordinate,
  radius: Radius,
  height: Height,
  style: Style,
) {
  spec lamp = Light.lamp(x, y, radius, height)

  require pixel.x == x, pixel.y == y, pixel.normal == [128, 128, 255], radius > 0
  require style.ambient == [0, 0, 0], style.shine == 0

  claim lit_byte(paint, channel, pixel, [lamp], style) == paint

  (direction, rise) = (direction_to(lamp, pixel), height * (32_767 / height))
  prove direction == Vector { x: 0, y: 0, z: rise }
  prove unit_normal(pixel) == flat
  faces_squarely(rise)
  prove arriving(lamp, pixel) == 65_534 and power(lamp, channel) == 4080
  bands_keep_full_strength(scale(4 * facing_for(rise).clamp(0, 16_383), 65_534), style.bands)
  full_light_shows_paint(paint, matte_light(lamp, channel, pixel, style))
}
