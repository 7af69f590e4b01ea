// Bands that round up, as a game sees them. Unless a test says otherwise, pixels are flat, opaque
// and white, so the background shows as 32, and the first of four bands as 96.
import lighting { Light, Style, Surface, Wall }
import ../compare/scenes { any_scene }
import ./sheets { Sheet, gray_at, gray_facing }

const lamp = Light.lamp(0, 0, 400)
const up = Style { bands: 4, rounds_up: true }

test "a lamp takes the next band up if the style rounds up, and the nearest if it doesn't" {
  places = [(0, 0), (20, 0), (40, 0), (80, 0), (150, 0), (300, 0), (399, 0), (282, 282)]
  expect places.map(((x, y)) => gray_at(x, y, [lamp], [], up))
    == [255, 255, 223, 159, 96, 96, 96, 96]
  expect places.map(((x, y)) => gray_at(x, y, [lamp], [], Style { bands: 4 }))
    == [255, 223, 159, 96, 96, 32, 32, 32]
}

test "rounded up, one band fills a lamp's circle, and is colored after it's rounded" {
  one = Style { ..up, bands: 1 }
  expect gray_at(each(53, 399), 0, [lamp], [], one) == 255
  orange = Light.lamp(0, 0, 400, color: [255, 128, 0], intensity: 50)
  expect lighting.render(Sheet(399, 0, 1, 1).surface(), [orange], one) == [159, 96, 32, 255]
}

test "rounded up, the widest and lowest lamp shows right out to its rim, and no further" {
  lamps = [Light.lamp(0, 0, 4096, height: 1)]
  for (x, y) in [(4095, 0), (4095, 90), (-2896, 2896)] { expect gray_at(x, y, lamps, [], up) == 96 }
  for (x, y) in [(4096, 0), (4095, 91), (-2896, 2897)] { expect gray_at(x, y, lamps, [], up) == 32 }
}

test "rounded up, the softest cone shows right out to its edges, and no further" {
  cones = [Light.cone(0, 0, 400, aim: 0.0, spread: 90.0, softness: 100)]
  for (x, y) in [(200, 0), (399, 0), (200, 199), (200, -199)] {
    expect gray_at(x, y, cones, [], up) == 96
  }

  for (x, y) in [(0, 0), (400, 0), (200, 200), (200, -200), (-1, 0)] {
    expect gray_at(x, y, cones, [], up) == 32
  }
}

test "the sun rounds up, but gives nothing side-on" {
  (elevation, gray) = each((5.0, 96), (35.0, 223), (90.0, 255), (0.0, 32))
  expect gray_at(0, 0, [Light.sun(180.0, elevation)], [], up) == gray
}

test "rounded up, a pixel that faces away from a lamp, or is side-on to it, gets none of it" {
  expect gray_facing([0, 128, 128], 100, 0, lamp, up) == 255
  expect gray_facing([255, 128, 128], 100, 0, lamp, up) == 32
  expect gray_facing([128, each(0, 255), 128], 100, 0, lamp, up) == 32
}

test "(127, 127, 255) isn't flat, so it faces away from a very low lamp on one side" {
  low = Light.lamp(0, 0, 400, height: 1)
  expect [300, -300].map(x => gray_facing([127, 127, 255], x, 0, low, up)) == [96, 32]
  expect [300, -300].map(x => gray_facing([128, 128, 255], x, 0, low, up)) == [96, 96]
}

test "rounded up, cones that share an edge leave a dark seam, and cones that overlap don't" {
  (spread, seam) = each((90.0, 32), (92.0, 159))
  cones = [Light.cone(0, 0, 400, 0.0, spread), Light.cone(0, 0, 400, 90.0, spread)]
  expect [80, 100, 120].map(y => gray_at(100, y, cones, [], up)) == [96, seam, 96]
}

test "each light is rounded by itself, and a faint highlight isn't rounded up" {
  expect gray_at(300, 0, [lamp], [], Style { ..up, shine: 100 }) == 96
  expect gray_at(300, 0, [lamp], [], Style { ..up, shine: 100, polish: 1 }) == 96
  expect gray_at(300, 0, [lamp, Light.lamp(600, 0, 400)], [], up) == 159
}

test "bands that round up raise a character's brightness" {
  expect lighting.brightness(Sheet(300, -4, 8, 8).surface(), [lamp], up) == 96
}

test "with no bands, rounding up does nothing" {
  (sheet, smooth) = (Sheet(-10, -10, 420, 20), Style { rounds_up: true })
  expect lighting.render(sheet.surface(), [lamp], smooth)
    == lighting.render(sheet.surface(), [lamp])
  expect gray_at(120, 0, [lamp], [], smooth) == 86
}

test "rounding up gives nothing to a lamp that has no intensity, or is black" {
  unlit = each(Light.lamp(0, 0, 200, intensity: 0), Light.lamp(0, 0, 200, color: [0, 0, 0]))
  expect gray_at(50, 0, [unlit], [], Style { ..up, shine: 100 }) == 32
}

test "a hidden pixel isn't rounded up" {
  (walls, style) = ([Wall(50, -20, 50, 20)], Style { ..up, shine: each(0, 100) })
  expect gray_at(300, 120, [lamp], walls, style) == 32
  expect gray_at(300, 121, [lamp], walls, style) == 96
}

test "rounded up, the first band covers just the inside of a lamp's circle, however high it hangs" {
  (radius, height) = (each(0, 1, 5, 13, 25), each(1, 32, 4096))
  lamps = [Light.lamp(0, 0, radius, height)]
  frame = lighting.render(Sheet(-39, -27, 70, 55).surface(), lamps, Style { ..up, bands: 1 })
  for y in -27..28 {
    for x in -39..31 {
      expected = if x * x + y * y < radius * radius { 255 } else { 32 }
      expect frame[4 * (70 * (y + 27) + x + 39)] == u8(expected)
    }
  }
}

test "rounded up, a cone with no spread lights nothing" {
  sheet = Sheet(-20, -20, 41, 41)
  cones = List.filled_by(48, turn => Light.cone(0, 0, 4096, 7.5 * F64(turn), 0.0))
  expect lighting.render(sheet.surface(), cones, up) == lighting.render(sheet.surface(), [])
}

test "rounding up never darkens a pixel" (seed: Int) {
  scene = any_scene(seed)
  style = scene.rounding_up()
  raised = lighting.render(scene.surface(), scene.lights, style, scene.walls)
  nearest =
    lighting.render(scene.surface(), scene.lights, Style { ..style, rounds_up: false }, scene.walls)
  for at, byte in nearest { expect raised[at] >= byte }
}

test "on black paint, which shows only highlights, rounding up changes nothing" (seed: Int) {
  scene = any_scene(seed)
  black = List.filled(scene.colors.size, u8(0))
  surface = Surface(scene.width, scene.height, black, scene.normals, scene.left, scene.top)
  style = scene.rounding_up()
  expect lighting.render(surface, scene.lights, style)
    == lighting.render(surface, scene.lights, Style { ..style, rounds_up: false })
}
