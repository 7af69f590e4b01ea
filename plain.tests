import ./lights { Height, Intensity, Percent, Polish, Radius }

type Offset = Int where -1000 <= it <= 1000
type Tenths = Int where 0 <= it <= 1800

const dark = Style { ambient: [0, 0, 0] }

fn pixel_at(x: Int, y: Int, normal: Color = [128, 128, 255]) -> Pixel {
  Pixel { x, y, normal, green: :up }
}

test "the background is the paint times the ambient light, to the nearest step" {
  for paint in 0..256 {
    for ambient in 0..256 {
      shown = lit(u8(paint), 1, pixel_at(0, 0), [], Style { ambient: [0, u8(ambient), 0] })
      expect F64(shown) == (F64(paint * ambient) / 255.0).round()
    }
  }
}

test "a white lamp shows the painted color straight below it" (height: Height) {
  for paint in 0..256 {
    expect lit(u8(paint), 0, pixel_at(5, 7), [Light.lamp(5, 7, 50, height)], dark) == paint
  }
}

test "a ridge is lit on the side that faces the lamp" {
  lamps = [Light.lamp(-30, 0, 200, height: 10)]
  expect lit(255, 0, pixel_at(0, 0, [38, 128, 218]), lamps, dark) > 200
  expect lit(255, 0, pixel_at(0, 0, [218, 128, 218]), lamps, dark) == 0
}

test "green can mean up or down" {
  above = [Light.lamp(0, -30, 200, height: 10)]
  pixel = pixel_at(0, 0, [128, 218, 218])
  expect lit(255, 0, pixel, above, dark) > 200
  expect lit(255, 0, Pixel { ..pixel, green: :down }, above, dark) == 0
}

test "a frame has each pixel's lit color, and keeps its alpha" {
  colors: [u8] = [200, 100, 50, 7, 200, 100, 50, 8]
  normals: [u8] = [128, 128, 255, 0, 128, 128, 255, 0]
  surface = Surface(1, 2, colors, normals, left: -4, top: 9)
  frame = render(surface, [Light.lamp(-4, 10, 1, color: [255, 0, 255])], dark, [])
  expect frame == [0, 0, 0, 7, 200, 0, 50, 8]
}

test "a cone's aim goes clockwise from the right, and may be any number of turns" {
  (aim, x, y) = each((0.0, 40, 0), (90.0, 0, 40), (180.0, -40, 0), (-90.0, 0, -40), (3.6e17, 40, 0))
  cone = [Light.cone(0, 0, 100, aim, 60.0)]
  expect lit(255, 0, pixel_at(x, y), cone, dark)
    == lit(255, 0, pixel_at(x, y), [Light.lamp(0, 0, 100)], dark)
  for pixel in [pixel_at(-x, -y), pixel_at(y, x), pixel_at(-y, -x)] {
    expect lit(255, 0, pixel, cone, dark) == 0
  }
}

test "a cone with no spread lights nothing" {
  cone = [Light.cone(0, 0, 4096, each(0.0, 45.0, 90.0, 225.0), 0.0, intensity: 1600)]
  for x in -9..=9 {
    for y in -9..=9 { expect lit(255, 0, pixel_at(x, y), cone, dark) == 0 }
  }
}

// The stored edges are rounded, so each of these cones is aimed to put its true edge on the pixel.
test "rounding never lets light past the edge that a cone was given" (
  spread_tenths: Tenths,
  softness: Percent,
  across: Offset,
  down: Offset,
) {
  spread = F64(spread_tenths) / 10.0
  for x in across..across + 20 {
    for turn in [-spread / 2.0, spread / 2.0] {
      aim = F64(down).atan2(F64(x)).to_degrees() + turn
      cone = Light.cone(0, 0, 4096, aim, spread, softness, height: 1)
      expect arriving(cone, pixel_at(x, down)) == 0
      expect not is_reached(cone, pixel_at(x, down))
    }
  }
}

// Here each true edge passes a quarter of a pixel outside the pixel.
test "a cone reaches to within a quarter of a pixel of the edge that it was given" (
  spread_tenths: Tenths,
  softness: Percent,
  across: Offset,
  down: Offset,
) {
  (spread, y) = (F64(spread_tenths) / 10.0, 28 * down / 10)
  for x in 28 * across / 10..28 * across / 10 + 20 {
    inset = (0.25 / F64(x).hypot(F64(y))).asin().to_degrees()
    if (x == 0 and y == 0) or 2.0 * inset > spread { continue }
    for turn in [inset - spread / 2.0, spread / 2.0 - inset] {
      aim = F64(y).atan2(F64(x)).to_degrees() + turn
      expect is_reached(Light.cone(0, 0, 4096, aim, spread, softness), pixel_at(x, y))
    }
  }
}

test "a soft cone is dimmer than a lamp near its tip, the more so the higher it hangs" {
  (softness, height, percent) =
    each((0, 1000, 100), (30, 32, 100), (30, 600, 57), (100, 32, 99), (100, 300, 24))
  pixel = pixel_at(100, 0)
  whole = arriving(Light.lamp(0, 0, 280, height), pixel)
  share = arriving(Light.cone(0, 0, 280, 0.0, 20.0, softness, height), pixel)
  expect (100 * share + whole / 2) / whole == percent
}

test "a highlight has the light's color, even on black paint" {
  lamp = [Light.lamp(0, 0, 100, color: [255, 128, 0])]
  style = Style { ..dark, shine: 50, polish: 1 }
  expect [0, 1, 2].map(channel => lit(0, channel, pixel_at(0, 0), lamp, style)) == [127, 64, 0]
}

test "a pixel that faces away from a light has no highlight" (normal: Color, polish: Polish) {
  away = pixel_at(0, 0, [max(normal[0], 130), normal[1], normal[2]])
  expect lit(255, 0, away, [Light.sun(180.0, 0.0)], Style { ..dark, shine: 100, polish }) == 0
}

test "banding leaves a lamp with evenly spaced rings" {
  (bands, expected) =
    each((1, [255, 0][..]), (3, [255, 170, 85, 0][..]), (5, [255, 204, 153, 102, 51, 0][..]))
  lamp = [Light.lamp(0, 0, 200, height: 100)]
  var rings =
    List.filled_by(210, x => Int(lit(255, 0, pixel_at(x, 0), lamp, Style { ..dark, bands })))
  rings.dedup()
  expect rings == expected
}

test "banding rounds to the nearest band" (strength: u16, bands: Bands) {
  nearest = (F64(strength) * F64(bands) / 65_536.0).round()
  expect F64(banded(strength, bands)) == (65_535.0 * nearest / F64(bands)).floor()
}

test "a wall's ends count, but a pixel or a lamp on its line is never hidden" {
  (wall, lamp) = (Wall(50, -20, 50, 20), Light.lamp(0, 0, 200))
  for (x, y) in [(51, 0), (100, 40), (100, -40)] { expect is_in_the_way(wall, lamp, x, y) }
  for (x, y) in [(49, 0), (50, 0), (100, 41)] { expect not is_in_the_way(wall, lamp, x, y) }
  expect not is_in_the_way(wall, Light.lamp(50, each(0, 30), 200), each(0, 100), 0)
}

test "a low wall's shadow ends where the ray clears it" {
  wall = Wall(50, -20, 50, 20, height: 16)
  (light, last) = each((Light.lamp(0, 0, 200), 100), (Light.sun(180.0, 45.0), 66))
  expect is_in_the_way(wall, light, last, 0) and not is_in_the_way(wall, light, last + 1, 0)
}

test "a one-way wall only blocks the lights on its right" {
  // Walking down the screen, the right hand is toward the screen's left.
  (down, up) = (Wall(50, -20, 50, 20, one_way: true), Wall(50, 20, 50, -20, one_way: true))
  from_the_left = each(Light.lamp(0, 0, 200), Light.sun(180.0, 45.0))
  expect is_in_the_way(down, from_the_left, 60, 0) and not is_in_the_way(up, from_the_left, 60, 0)
}

test "a level sun's shadow crosses the world, and an overhead sun casts none" {
  wall = Wall(-(1 << 31), -20, -(1 << 31), 20, height: 1)
  expect is_in_the_way(wall, Light.sun(180.0, 0.0), 1 << 32, 0)
  expect not is_in_the_way(Wall(0, -20, 0, 20), Light.sun(180.0, 90.0), 1, 0)
}

test "a pixel keeps the lights that are on its side of the walls, or that ignore them" {
  (near, far) = (Light.lamp(90, 0, 200), Light.cone(0, 0, 200, 0.0, 90.0))
  glow = Light.lamp(0, 0, 200, ignores_walls: true)
  walls = [Wall(500, 0, 600, 0), Wall(50, -20, 50, 20)]
  expect visible_lights(60, 0, [near, far, glow], walls) == [near, glow]
}

// The tests below compare the integers with the textbook formulas, in floating point.

fn unit(x: F64, y: F64, z: F64) -> [F64; 3] {
  length = (x * x + y * y + z * z).sqrt()
  [x / length, y / length, z / length]
}

fn cosine(a: [F64; 3], b: [F64; 3]) -> F64 { a[0] * b[0] + a[1] * b[1] + a[2] * b[2] }

fn true_normal(color: Color) -> [F64; 3] {
  unit(F64(color[0]) - 128.0, 128.0 - F64(color[1]), F64(color[2]) - 128.0)
}

// What a paint program would store for a pixel that leans right and up by these amounts.
fn normal_color(right: i8, up: i8) -> Color { color_for(unit(F64(right), F64(up), 40.0)) }

fn color_for(vector: [F64; 3]) -> Color {
  [byte_for(vector[0]), byte_for(vector[1]), byte_for(vector[2])]
}

fn byte_for(part: F64) -> u8 { u8(((part + 1.0) * 127.5).round().to_int_clamped(0, 255)) }

// The offsets are in thousandths of the radius, so that most pixels are within reach.
test "a lamp follows Lambert's law to within a step" (
  radius: Radius,
  height: Height,
  across: Offset,
  down: Offset,
  right: i8,
  up: i8,
  paint: u8,
) {
  (x, y) = (across * radius / 1000, down * radius / 1000)
  normal = normal_color(right, up)
  fade = if radius == 0 { 0.0 } else { max(1.0 - F64(x * x + y * y) / F64(radius * radius), 0.0) }
  facing = max(cosine(unit(F64(x), F64(y), F64(height)), true_normal(normal)), 0.0)
  shown = lit(paint, 0, pixel_at(0, 0, normal), [Light.lamp(x, y, radius, height)], dark)
  expect (F64(shown) - F64(paint) * facing * fade * fade).abs() <= 1.0
}

test "the sun follows Lambert's law to within a step, anywhere in the world" (
  from: i16,
  tilt: Tenths,
  x: i32,
  y: i32,
  right: i8,
  up: i8,
) {
  elevation = 90.0 - F64(tilt) / 20.0
  normal = normal_color(right, up)
  facing = max(cosine(toward_sun(F64(from), elevation), true_normal(normal)), 0.0)
  shown = lit(255, 0, pixel_at(x, y, normal), [Light.sun(F64(from), elevation)], dark)
  expect (F64(shown) - 255.0 * facing).abs() <= 1.0
}

// Near a boundary between bands, or near side-on, the integers may take either side.
test "a lamp that's rounded up takes the band above Lambert's law" (
  radius: Radius,
  height: Height,
  across: Offset,
  down: Offset,
  right: i8,
  up: i8,
  bands: Bands,
) {
  (x, y) = (across * radius / 1000, down * radius / 1000)
  normal = normal_color(right, up)
  style = Style { ..dark, bands, rounds_up: true }
  shown = F64(lit(255, 0, pixel_at(0, 0, normal), [Light.lamp(x, y, radius, height)], style))
  facing = cosine(unit(F64(x), F64(y), F64(height)), true_normal(normal))
  side_on = (0.015).to_radians()
  if x * x + y * y >= radius * radius or facing < -side_on {
    expect shown == 0.0
    return
  }

  strength = facing * (1.0 - F64(x * x + y * y) / F64(radius * radius)).powi(2)
  lowest = max(((strength - 0.002) * F64(bands)).ceil(), if facing > side_on { 1.0 } else { 0.0 })
  highest = ((strength + 0.002) * F64(bands)).ceil()
  expect 255.0 * lowest / F64(bands) - 1.0 <= shown <= 255.0 * highest / F64(bands) + 1.0
}

// Each light is rounded down, by up to an eighth of a step, before they're added.
test "lights add up by their color and intensity, and then scale the paint" (
  color: Color,
  intensity: Intensity,
  count: u8,
  paint: u8,
) {
  suns = List.filled(count, Light.sun(0.0, 90.0, color, intensity))
  for channel in 0..3 {
    light = min(F64(count) * F64(color[channel]) * F64(intensity) / 100.0, 4096.0)
    exact = min(F64(paint) * light / 255.0, 255.0)
    shown = F64(lit(paint, channel, pixel_at(0, 0), suns, dark))
    expect exact - 1.0 - F64(count) / 8.0 <= shown <= exact + 1.0
  }
}

test "the sun's highlight is where its mirrored ray points at the viewer" (
  from: i16,
  tilt: Tenths,
  polish: Polish,
) {
  elevation = 90.0 - F64(tilt) / 20.0
  expect_highlight(Light.sun(F64(from), elevation), toward_sun(F64(from), elevation), 1.0, polish)
}

test "a lamp's highlight is where its mirrored ray points at the viewer, and fades with the lamp" (
  x: Offset,
  y: Offset,
  height: Height,
  polish: Polish,
) {
  fade = (1.0 - F64(x * x + y * y) / F64(1500 * 1500)).powi(2)
  expect_highlight(Light.lamp(x, y, 1500, height), unit(F64(x), F64(y), F64(height)), fade, polish)
}

// Each pixel leans about halfway toward the light, so that it's in or near the highlight.
fn expect_highlight(light: Light, ray: [F64; 3], fade: F64, polish: Polish) {
  for miss in 0..30 {
    leaning = unit(ray[0] + F64(miss) / 50.0, -ray[1], ray[2] + 1.0)
    color = color_for(leaning)
    normal = true_normal(color)
    mirrored = mirrored_z(ray, normal)
    style = Style { ..dark, shine: 100, polish }
    shown = F64(lit(0, 0, pixel_at(0, 0, color), [light], style))

    // Each length may be 0.07% off, and the normal's counts up to four times.
    expect fade * highlight(mirrored - 0.004, polish) - 1.0
      <= shown
      <= fade * highlight(mirrored + 0.004, polish) + 1.0
  }
}

test "the sharpest highlight can be 95 steps off, on a normal that's a little short" {
  (normal, style) = ([u8(133), 132, 248], Style { ..dark, shine: 100, polish: 64 })
  expect lit(0, 0, pixel_at(0, 0, normal), [Light.sun(8.0, 84.0)], style) == 249
  expect highlight(mirrored_z(toward_sun(8.0, 84.0), true_normal(normal)), 64).round() == 154.0
}

// Filtering leaves normals short, and a careless tool may leave them long.
test "a highlight is within the README's steps, for any normal that's 0.87 long or more" (
  right: i8,
  up: i8,
  length: Tenths,
) {
  [x, y, z] = unit(F64(right), F64(up), 300.0)
  size = 0.88 + F64(length) / 6000.0
  color = color_for([size * x, size * y, size * z])
  normal = true_normal(color)

  // The sun moves through the pixel's highlight.
  from = normal[1].atan2(normal[0]).to_degrees()
  for step in -60..=60 {
    elevation = (90.0 - 2.0 * normal[2].acos().to_degrees() + F64(step) / 2.0).clamp(0.0, 90.0)
    mirrored = mirrored_z(toward_sun(from, elevation), normal)
    for (polish, steps) in [(8, 17.0), (64, 115.0)] {
      style = Style { ..dark, shine: 100, polish }
      shown = F64(lit(0, 0, pixel_at(0, 0, color), [Light.sun(from, elevation)], style))
      expect (shown - highlight(mirrored, polish)).abs() <= steps
    }
  }
}

test "facing is right beyond 0.015 degrees of side-on, or 0.4 for a normal that's too short" (
  right: i8,
  up: i8,
  out: u8,
  turn: i16,
) {
  shrink = each(1, 4, 16, 64, 128)
  (x, y, z) = (Int(right) / shrink, Int(up) / shrink, Int(out) / 2 / shrink)
  if x == 0 and y == 0 and z == 0 { return }
  color = [u8(128 + x), u8(128 + y), u8(128 + z)]
  margin = if x * x + y * y + z * z >= 111 * 111 { 0.015 } else { 0.4 }

  // The sun is side-on at this elevation, if there is one.
  (normal, from) = (true_normal(color), F64(turn) / 90.0)
  side_on = (-cosine(toward_sun(from, 0.0), normal)).atan2(normal[2]).to_degrees()
  for step in -30..=30 {
    elevation = (side_on + margin * F64(step) / 10.0).clamp(0.0, 90.0)
    degrees = cosine(toward_sun(from, elevation), normal).asin().to_degrees()
    if degrees.abs() > margin {
      expect faces(color, Light.sun(from, elevation)) == (degrees > 0.0)
    }
  }
}

test "a level sun misses the shortest normal as far as 0.19 degrees from side-on" {
  expect not faces([129, 128, 128], Light.sun(90.0 - 0.19, 0.0))
  expect faces([129, 128, 128], Light.sun(90.0 - 0.2, 0.0))
}

// With one band that rounds up, a pixel is lit exactly when it's judged to face the sun.
fn faces(normal: Color, sun: Light) -> Bool {
  lit(255, 0, pixel_at(0, 0, normal), [sun], Style { ..dark, bands: 1, rounds_up: true }) > 0
}

fn mirrored_z(ray: [F64; 3], normal: [F64; 3]) -> F64 {
  2.0 * cosine(ray, normal) * normal[2] - ray[2]
}

fn highlight(mirrored: F64, polish: Polish) -> F64 {
  255.0 * (1.0 - (1.0 - mirrored) * F64(polish)).clamp(0.0, 1.0).powi(2)
}

fn toward_sun(from: F64, elevation: F64) -> [F64; 3] {
  unit(from.to_radians().cos(), from.to_radians().sin(), elevation.to_radians().tan())
}

// The integers can put an edge a fiftieth of a degree off, so the answer is held between two
// others.
test "a cone fades smoothly between the angles that it was given" (
  aim: i16,
  spread_tenths: Tenths,
  softness: Percent,
  across: Offset,
  down: Offset,
) {
  (x, y, spread) = (F64(across), F64(down), F64(spread_tenths) / 10.0)
  off_axis = ((y.atan2(x).to_degrees() - F64(aim) + 180.0).floor_mod(360.0) - 180.0).abs()
  depth = (spread / 2.0 - off_axis).to_radians().sin() * x.hypot(y) / x.hypot(y).hypot(32.0)
  fade = max((spread / 2.0 * F64(softness) / 100.0).to_radians().sin(), 1.0 / 1024.0)
  slack = (0.02).to_radians()

  pixel = pixel_at(across, down)
  whole = F64(arriving(Light.lamp(0, 0, 4096), pixel))
  share = F64(arriving(Light.cone(0, 0, 4096, F64(aim), spread, softness), pixel)) / whole
  expect smoothstep((depth - slack) / fade) - 0.002 <= share
  expect share <= smoothstep((depth + slack) / fade) + 0.002
  if off_axis > spread / 2.0 { expect share == 0.0 }
}

fn smoothstep(x: F64) -> F64 {
  t = x.clamp(0.0, 1.0)
  t * t * (3.0 - 2.0 * t)
}
