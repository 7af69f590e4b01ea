// The frames that `render` and `render_into` give, as a game sees them.
import random
import ../lighting { Color, Light, Style, Surface, WrongSize, brightness, render, render_into }
import ../compare/scenes { Scene, any_scene }
import ../plain
import ./fixtures { flat_normals }
import ./sheets { dark, gray_at, gray_facing }

test "the SIMD frame matches the plain one, which skips no lights" (seed: Int) {
  scene = any_scene(seed)
  expected = plain.render(scene.surface(), scene.lights, scene.style, [])
  expect render(scene.surface(), scene.lights, scene.style) == expected
}

test "with walls, the SIMD frame and the brightness match the plain ones" (seed: Int) {
  scene = any_scene(seed)
  Scene { lights, style, walls, .. } = scene
  expect render(scene.surface(), lights, style, walls)
    == plain.render(scene.surface(), lights, style, walls)
  expect brightness(scene.surface(), lights, style, walls)
    == plain.brightness(scene.surface(), lights, style, walls)
}

test "with bands that round up, the SIMD frame and the brightness match the plain ones" (
  seed: Int,
  has_walls: Bool,
) {
  scene = any_scene(seed)
  (style, walls) = (scene.rounding_up(), if has_walls { scene.walls[..] } else { scene.walls[..0] })
  expect render(scene.surface(), scene.lights, style, walls)
    == plain.render(scene.surface(), scene.lights, style, walls)
  expect brightness(scene.surface(), scene.lights, style, walls)
    == plain.brightness(scene.surface(), scene.lights, style, walls)
}

test "each pixel is what it would be with no walls, and only the lights it can see" (seed: Int) {
  scene = any_scene(seed)
  frame = render(scene.surface(), scene.lights, scene.style, scene.walls)
  var rng = random.new(seed)
  for _ in 0..20 {
    (x, y) = (rng.below(scene.width), rng.below(scene.height))
    seen = plain.visible_lights(scene.left + x, scene.top + y, scene.lights, scene.walls)
    at = 4 * (y * scene.width + x)
    expect frame[at..][..4] == render(scene.surface(), seen, scene.style)[at..][..4]
  }
}

test "reordering the lights changes nothing" (seed: Int) {
  scene = any_scene(seed)
  var shuffled = copy scene.lights, rng = random.new(seed)
  rng.shuffle(edit shuffled)
  expected = render(scene.surface(), scene.lights, scene.style)
  expect render(scene.surface(), shuffled, scene.style) == expected
}

test "adding a light never darkens a pixel" (seed: Int) {
  scene = any_scene(seed)
  before = render(scene.surface(), scene.lights[1..], scene.style)
  after = render(scene.surface(), scene.lights, scene.style)
  for at, byte in before { expect after[at] >= byte }
}

test "a normal's green means up, unless the surface says that it means down" {
  sun = Light.sun(270.0, 30.0, intensity: 50)
  expect gray_facing([128, 218, 218], 0, 0, sun) == 155
  expect gray_facing([128, 218, 218], 0, 0, sun, green: :down) == 32
  expect gray_facing([128, 38, 218], 0, 0, sun, green: :down) == 155
}

test "a normal's blue counts as 128 if it's any less" {
  expect gray_facing([255, 128, each(128, 0)], 0, 0, Light.sun(0.0, 30.0, intensity: 50)) == 142
}

test "a short normal catches less light, and one with no length catches none" {
  expect gray_facing([128, 128, 192], 0, 0, Light.sun(0.0, 90.0)) == 179
  expect gray_facing([128, 128, 128], 0, 0, Light.sun(0.0, 90.0)) == 32
}

test "a pixel is lit the same whatever its alpha, which it keeps" {
  alpha = u8(each(0, 255))
  (colors, normals) = ([200, 100, 50, alpha], flat_normals(1))
  expect render(Surface(1, 1, colors, normals, 50, 0), [Light.lamp(0, 0, 200)])
    == [120, 60, 30, alpha]
}

test "the widest hard cone lights the pixels just inside its edges, but not those on them" {
  cones = [Light.cone(0, 0, 200, aim: 0.0, spread: 180.0, softness: 0)]
  for y in [100, -100] { expect gray_at(1, y, cones, []) == 76 }
  for (x, y) in [(0, 100), (-1, 100), (0, 0)] { expect gray_at(x, y, cones, []) == 32 }
}

test "a pile of lights stays white" {
  (colors, normals) = (List.filled(4, u8(255)), flat_normals(1))
  lamps = List.filled(each(1, 2, 17, 1000), Light.lamp(0, 0, 9, intensity: each(100, 1600)))
  expect render(Surface(1, 1, colors, normals), lamps) == colors
}

test "full light shows white paint as white, however many bands there are" {
  (colors, normals) = (List.filled(4, u8(255)), flat_normals(1))
  for bands in 1..=255 {
    style = Style { ..dark, bands }
    expect render(Surface(1, 1, colors, normals), [Light.lamp(0, 0, 9)], style) == colors
    expect brightness(Surface(1, 1, colors, normals), [Light.lamp(0, 0, 9)], style) == 255
  }
}

test "highlights in every block from many lights are all added" {
  (colors, normals) = (List.filled(4 * 64 * 16, u8(0)), flat_normals(64 * 16))
  tile = Surface(64, 16, colors, normals)
  radii = [each(12, 500), each(12, 500), each(12, 500)]
  lamps = List.filled_by(9, n => Light.lamp(8 * n, n, radii[n % 3], height: 200, intensity: 9))
  style = Style { shine: 100, polish: 1 }
  expect render(tile, lamps, style) == plain.render(tile, lamps, style, [])
}

test "a pixel beyond a lamp's radius gets exactly the background" {
  radius = each(0, 1, 5, 13, 25)
  ambient: Color = [10, 51, 255]
  (colors, normals) = (List.filled(4 * 70 * 40, u8(200)), flat_normals(70 * 40))
  lamps = List.filled(3, Light.lamp(30, 14, radius, intensity: 1600))
  style = each(Style { ambient }, Style { ambient, shine: 100, polish: 1, bands: 255 })
  frame = render(Surface(70, 40, colors, normals), lamps, style)
  for y in 0..40 {
    for x in 0..70 {
      is_background = frame[4 * (70 * y + x)..][..4] == [8, 40, 200, 200]
      squared = (x - 30).pow(2) + (y - 14).pow(2)
      if squared >= radius * radius { expect is_background }
      if squared < (radius - 1).pow(2) and radius > 0 { expect not is_background }
    }
  }
}

test "the widest lamp can reach a tile from any side" {
  width = each(32, 64)
  (x, y) = each((-4095, 8), (width - 1 + 4095, 8), (16, -4095), (16, 15 + 4095), (-4000, 0))
  (colors, normals) = (List.filled(4 * width * 16, u8(255)), flat_normals(width * 16))
  tile = Surface(width, 16, colors, normals)
  lamps = [Light.lamp(x, y, 4096, height: 4096, intensity: 1600)]
  expect render(tile, lamps) == plain.render(tile, lamps, Style {}, [])
}

test "a surface can run past the edge of the world" {
  (low, high) = (-(1 << 31), (1 << 31) - 1)
  corner = each(low, high)
  normals = flat_normals(40 * 20)
  edge = Surface(40, 20, normals, normals, left: corner, top: corner)
  lights = [Light.lamp(low, low, 4096), Light.cone(high, high, 4096, 45.0, 90.0)]
  frame = render(edge, lights)
  expect frame == plain.render(edge, lights, Style {}, [])
  expect frame != render(edge, [])
}

test "a surface with no pixels gives an empty frame" {
  (width, height) = each((0, 0), (0, 5), (5, 0), (0, (1 << 30) - 1))
  expect render(Surface(width, height, [], []), [Light.lamp(0, 0, 9)]) == []
}

test "a frame can be reused, whatever it held" (seed: Int, stale: u8) {
  scene = any_scene(seed)
  var frame = List.filled(scene.colors.size, stale)
  render_into(edit frame, scene.surface(), scene.lights, scene.style)
  expect frame == render(scene.surface(), scene.lights, scene.style)
  render_into(edit frame, scene.surface(), scene.lights, scene.style, scene.walls)
  expect frame == render(scene.surface(), scene.lights, scene.style, scene.walls)
}

test "a frame of the wrong size is refused" {
  normals = flat_normals(2)
  var frame = List.filled(each(0, 7, 12), u8(9))
  expect render_into(edit frame, Surface(2, 1, normals, normals), []) fails WrongSize {
    grid: :frame,
    expected: 8,
    ..,
  }
}
