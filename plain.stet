// The plain integer version, which defines every byte of a frame. It tries every light and wall on
// every pixel, with no tiles, vectors or wrapping, and shares no arithmetic with the fast version.
//
// A fraction is written "in Qn" when 2^n stands for 1.
import ./average { coverage_of, is_brightness, luma_of }
import ./lights {
  Bands, Beam, Color, Edge, Lamp, Light, Radius, Style, is_in_circle, is_inside, reaches,
  surely_reaches,
}
import ./model { frame_byte, is_frame, lit_byte, pixel_of }
import ./surface { Green, Position, Surface }
import ./walls { Wall, hides, unhidden }

pub type Channel = Int where 0 <= it < 3

// A fraction from 0 to 1, in Q16.
pub type Fraction = Int where 0 <= it <= 65_535

// x is to the right, y is down, and z is toward the viewer.
pub data Vector { x: VectorPart, y: VectorPart, z: VectorPart }
pub type VectorPart = Int where -32_768 <= it <= 32_768

// A place in the world, and the color of the normal map there.
pub data Pixel { x: Position, y: Position, normal: Color, green: Green }

pub fn render(surface: Surface, lights: [Light], style: Style, walls: [Wall]) -> List<u8> {
  claim is_frame(result, surface, lights, style, walls)
  claim never panics
  claim terminates

  var frame = List<u8>()
  for index in 0..surface.width * surface.height {
    invariant frame.size == 4 * index
    invariant every i in 0..frame.size { frame[i] == frame_byte(surface, lights, style, walls, i) }

    at = 4 * index
    pixel = Pixel {
      x: surface.left + index % surface.width,
      y: surface.top + index / surface.width,
      normal: [surface.normals[at], surface.normals[at + 1], surface.normals[at + 2]],
      green: surface.green,
    }

    prove pixel == pixel_of(surface, index)
    seen = visible_lights(pixel.x, pixel.y, lights, walls)
    for channel in 0..3 {
      frame.push(lit(surface.colors[at + channel], channel, pixel, seen, style))
    }

    frame.push(surface.colors[at + 3])
  }

  frame
}

// The average brightness that a sprite would have if it were painted matte white, with each pixel
// counting by its alpha. The weights of red, green and blue are Rec. 601's.
pub fn brightness(character: Surface, lights: [Light], style: Style, walls: [Wall]) -> u8? {
  claim is_brightness(result, character, lights, style, walls)
  claim never panics
  claim terminates

  white = List.filled(character.colors.size, u8(255))
  frame = render(character.repainted(white), lights, Style { ..style, shine: 0 }, walls)
  var total = i128(0), coverage = i128(0)
  for at in 0..frame.size by 4 {
    invariant coverage == coverage_of(character, lights, style, walls, at / 4)
    invariant total == luma_of(character, lights, style, walls, at / 4)

    proof average.white_pixel_adds(character, white, lights, style, walls, frame, at / 4)
    alpha = Int(character.colors[at + 3])
    total += alpha * (299 * Int(frame[at]) + 587 * Int(frame[at + 1]) + 114 * Int(frame[at + 2]))
    coverage += alpha
  }

  proof average.luma_is_at_most_white(character, lights, style, walls, frame.size / 4)
  if coverage == 0 { return none }
  u8((total + 500 * coverage) / (1000 * coverage))
}

// The lights that no wall hides a pixel from.
pub fn visible_lights(x: Position, y: Position, lights: [Light], walls: [Wall]) -> List<Light> {
  claim result == unhidden(lights, x, y, walls)

  lights.filter(light => not walls.any(wall => is_in_the_way(wall, light, x, y)))
}

// Finds where the ray's line crosses the wall's, as exact fractions of the way along each.
pub fn is_in_the_way(wall: Wall, light: Light, x: Position, y: Position) -> Bool {
  claim never panics
  claim result == hides(wall, light, x, y)

  if light.ignores_walls() { return false }
  (ray_x, ray_y, ray_z) = match light.source() {
    :lamp(lamp) => (i128(lamp.x - x), i128(lamp.y - y), i128(lamp.height))
    :sun(sun) => (i128(sun.x), i128(sun.y), i128(sun.z))
  }

  segment = wall.segment()
  (to_x, to_y) = (segment.x - x, segment.y - y)
  var whole = segment.across * ray_y - segment.down * ray_x
  var along_ray = i128(segment.across * to_y - segment.down * to_x)
  var along_wall = ray_x * to_y - ray_y * to_x

  // The ray crosses from the wall's right to its left, so the light is on the left.
  if whole < 0 {
    if segment.is_one_way { return false }
    (whole, along_ray, along_wall) = (-whole, -along_ray, -along_wall)
  }

  whole > 0
    and along_ray > 0
    and (along_ray < whole or light.kind is :sun)
    and 0 <= along_wall <= whole
    and along_ray * ray_z <= whole * segment.height
}

// Lights one channel of one pixel.
pub fn lit(paint: u8, channel: Channel, pixel: Pixel, lights: [Light], style: Style) -> u8 {
  claim result == lit_byte(paint, channel, pixel, lights, style)

  var matte = 0, gloss = 0
  for done, light in lights {
    invariant matte
      == min(lights[..done].sum(other => matte_light(other, channel, pixel, style)), 65_535)
    invariant gloss
      == min(lights[..done].sum(other => gloss_light(other, channel, pixel, style)), 65_535)

    matte = min(matte + matte_light(light, channel, pixel, style), 65_535)
    gloss = min(gloss + gloss_light(light, channel, pixel, style), 65_535)
  }

  shown(paint, style.ambient[channel], matte, gloss)
}

// Adds light, which is counted in sixteenths of a step of color, to the background.
pub fn shown(paint: u8, ambient: u8, matte: Fraction, gloss: Fraction) -> u8 {
  background = (Int(paint) * ambient + 127) / 255
  u8(min(background + (scale(Int(paint) * 257, matte) + gloss + 8) / 16, 255))
}

// The light that a pixel scatters, which takes on its painted color.
pub fn matte_light(light: Light, channel: Channel, pixel: Pixel, style: Style) -> Fraction {
  claim never panics
  claim if not reaches(light, pixel.x, pixel.y) { result == 0 }

  direction = direction_to(light, pixel)
  facing = normalized(dot(direction, unit_normal(pixel)), direction)
  strength = scale(4 * facing.clamp(0, 16_383), arriving(light, pixel))
  if style.rounds_up and style.bands is some(count) {
    // A strength of 0 can't tell faint light from none.
    if facing <= 0 or not is_reached(light, pixel) { return 0 }
    return scale(rounded_up(strength, count), power(light, channel))
  }

  scale(banded(strength, style.bands), power(light, channel))
}

// The light that a pixel mirrors toward the viewer, as in Phong's model. It's brightest where the
// mirrored ray comes straight out, and ends where that ray's z is down to 1 - 1 / polish.
pub fn gloss_light(light: Light, channel: Channel, pixel: Pixel, style: Style) -> Fraction {
  claim never panics
  claim if not reaches(light, pixel.x, pixel.y) { result == 0 }

  (direction, normal) = (direction_to(light, pixel), unit_normal(pixel))
  mirrored = normalized(4 * times(dot(direction, normal), normal.z) - (direction.z >> 1), direction)
  rim = 16_383 - 16_383 / style.polish
  t = (mirrored.clamp(rim, 16_383) - rim) * 4 * style.polish
  strength = scale(scale(t, t), arriving(light, pixel))
  scale(banded(strength, style.bands), power(light, channel) * style.shine / 100)
}

// Rounds to the nearest band. Doing so before the light is colored keeps its hue, and leaves the
// background alone.
pub fn banded(strength: Fraction, bands: Bands?) -> Fraction {
  claim if bands is some(count) {
    is_band(result, count) and (result - strength).abs() <= 32_768 / count + 2
  } else {
    result == strength
  }

  count = bands else return strength
  band = (scale(strength, 2 * count) + 1) / 2
  proof band_is_one(band, count)
  band * 65_535 / count
}

// Rounds a light up to its next band. Its strength has been rounded down, so even 0 takes the
// first.
pub fn rounded_up(strength: Fraction, count: Bands) -> Fraction {
  claim is_band(result, count) and result >= 65_535 / count
  claim strength - 1 <= result <= strength + 65_535 / count + 1

  band = scale(strength, count) + 1
  proof band_is_one(band, count)
  band * 65_535 / count
}

// The bands are evenly spaced from off to full strength, to within rounding.
spec fn is_band(strength: Fraction, count: Bands) -> Bool {
  any band in 0..=count { (strength * count - band * 65_535).abs() < count }
}

proof fn band_is_one(band: Int, count: Bands) {
  require 0 <= band <= count
  claim is_band(band * 65_535 / count, count)
}

pub fn power(light: Light, channel: Channel) -> Fraction {
  16 * Int(light.color[channel]) * light.intensity() / 100
}

// Whether any of a light gets as far as the pixel, even if it's too little for `arriving` to count.
pub fn is_reached(light: Light, pixel: Pixel) -> Bool {
  claim never panics
  claim result == surely_reaches(light, pixel.x, pixel.y)

  :lamp(lamp) = light.source() else return true
  (x, y) = (i128(lamp.x - pixel.x), i128(lamp.y - pixel.y))
  if x * x + y * y >= lamp.radius * lamp.radius { return false }
  beam = lamp.beam else return true

  // Each stored component may be off by a half, which mustn't let light past the true edge.
  depth = min(beam.first.x * x + beam.first.y * y, beam.second.x * x + beam.second.y * y)
  2 * depth > x.abs() + y.abs()
}

// How much of a light gets as far as the pixel.
pub fn arriving(light: Light, pixel: Pixel) -> Fraction {
  claim if not reaches(light, pixel.x, pixel.y) { result == 0 }

  match light.source() {
    :lamp(lamp) => {
      faded = falloff(lamp.x - pixel.x, lamp.y - pixel.y, lamp.radius)
      beam = lamp.beam else return faded
      scale(faded, inside_beam(beam, direction_to_lamp(lamp, pixel)))
    }
    :sun(_) => 65_535
  }
}

// Goes from 0 at a cone's edge to 1 inside it, along the curve 3t² - 2t³.
pub fn inside_beam(beam: Beam, direction: Vector) -> Fraction {
  claim if not is_inside(beam.first, direction.x, direction.y) { result == 0 }
  claim if not is_inside(beam.second, direction.x, direction.y) { result == 0 }

  depth = max(min(depth_inside(beam.first, direction), depth_inside(beam.second, direction)), 0)
  t = min(normalized(depth, direction) * beam.gain, 65_535)
  square = scale(t, t)
  square + 2 * scale(square, 65_535 - t)
}

// Rounding down means that a pixel outside the edge never has a depth above 0.
pub fn depth_inside(edge: Edge, direction: Vector) -> Int {
  claim if result > 0 { is_inside(edge, direction.x, direction.y) }

  high(direction.x, edge.x) + high(direction.y, edge.y)
}

// (1 - distance² / radius²)², which comes down to 0 with no visible rim.
pub fn falloff(x: Int, y: Int, radius: Radius) -> Fraction {
  claim if not is_in_circle(x, y, radius) { result == 0 }

  left = max(65_535 - squared_ratio(x.abs(), radius) - squared_ratio(y.abs(), radius), 0)
  proof if x.abs() < radius and y.abs() < radius and not is_in_circle(x, y, radius) {
    prove x.abs() * x.abs() == x * x and y.abs() * y.abs() == y * y
    rim_uses_up_the_light(squared_ratio(x.abs(), radius) + squared_ratio(y.abs(), radius), radius)
  }

  scale(left, left)
}

// The prover finds this by itself, but only after a long search.
proof fn rim_uses_up_the_light(ratios: Int, radius: Int) {
  require radius > 0, (ratios + 12) * radius * radius >= 65_536 * radius * radius
  claim ratios >= 65_524
}

pub fn squared_ratio(distance: Int, radius: Radius) -> Fraction {
  require distance >= 0
  claim if distance >= radius {
    result == 65_535
  } else {
    (result + 6) * radius * radius >= 65_536 * distance * distance
  }

  if distance >= radius { return 65_535 }
  ratio = (distance * (0xffff_ffff / radius)) >> 16

  // Rounding down twice loses less than 2 from the ratio, and so less than 6 from its square.
  prove (distance * (0xffff_ffff / radius) + distance) * radius >= distance * (1 << 32)
  prove (ratio + 2) * radius >= 65_536 * distance
  prove (ratio + 2) * (ratio + 2) * radius * radius >= 65_536 * 65_536 * distance * distance
  scale(ratio, ratio)
}

// A vector in Q15 that points at the light. Its squared length is from 3/4 to 3.
pub fn direction_to(light: Light, pixel: Pixel) -> Vector {
  match light.source() {
    :lamp(lamp) => direction_to_lamp(lamp, pixel)
    :sun(sun) => Vector { x: sun.x, y: sun.y, z: sun.z }
  }
}

// Stretching the longest component to nearly 1 keeps as much precision beside the lamp as far away.
pub fn direction_to_lamp(lamp: Lamp, pixel: Pixel) -> Vector {
  (x, y) = (lamp.x - pixel.x, lamp.y - pixel.y)
  stretch = 32_767 / max(max(x.abs(), y.abs()), lamp.height)
  Vector { x: x * stretch, y: y * stretch, z: lamp.height * stretch }
}

// The way that a pixel faces, in Q14. Bytes are too coarse to hold a length of exactly 1, so the
// length is corrected here.
pub fn unit_normal(pixel: Pixel) -> Vector {
  x = (Int(pixel.normal[0]) - 128) * 128
  y = (Int(pixel.normal[1]) - 128) * if pixel.green is :up { -128 } else { 128 }
  z = max(Int(pixel.normal[2]) - 128, 0) * 128
  long = Vector { x: 2 * x, y: 2 * y, z: 2 * z }
  Vector { x: normalized(x, long), y: normalized(y, long), z: normalized(z, long) }
}

// The dot product of a direction and a unit vector, in Q14.
pub fn dot(direction: Vector, unit: Vector) -> Int {
  times(direction.x, unit.x) + times(direction.y, unit.y) + times(direction.z, unit.z)
}

// Divides a value by the length of a vector in Q15.
pub fn normalized(value: Int, vector: Vector) -> Int {
  require -(1 << 20) <= value <= 1 << 20
  claim never panics
  claim if value >= 0 { 0 <= result <= 2 * value } else { 2 * value <= result <= 0 }

  squared = high(vector.x, vector.x) + high(vector.y, vector.y) + high(vector.z, vector.z)
  value + times(value, correction_for(max(squared, 12_288)))
}

// A squared length from 3/4 to 3, in Q14.
pub type Square = Int where 12_288 <= it <= 49_152

// 1 / sqrt(s) - 1, in Q15. The polynomial is a minimax fit in powers of (s - 15/8) / 2, and is
// within 0.07%.
pub fn correction_for(squared: Square) -> Int {
  claim never panics
  claim -27_255 <= result <= 9609

  t = squared - 30_720
  upper = horner(horner(times(-15_198, t) + 14_338, t, -7802), t, 9415)
  horner(horner(upper, t, -12_816), t, -8823)
}

// One step in working out a polynomial of t.
fn horner(so_far: Int, t: Int, coefficient: i16) -> Int {
  require -(1 << 15) <= so_far <= 1 << 15, -18_432 <= t <= 18_432
  claim -18_432 <= result - coefficient <= 18_432

  times(so_far, t) + coefficient
}

// Any two of these can be multiplied without overflow.
type Factor = Int where -(1 << 20) <= it <= 1 << 20

// Multiplies by a number in Q15, and rounds to the nearest.
pub fn times(a: Factor, b: Factor) -> Int { (a * b + 16_384) >> 15 }

// Multiplies two numbers in Q15 to give one in Q14, and rounds down.
pub fn high(a: Factor, b: Factor) -> Int { (a * b) >> 16 }

pub fn scale(a: Fraction, b: Fraction) -> Fraction { (a * b) >> 16 }
