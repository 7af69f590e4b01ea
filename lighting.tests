import random
import ./scenes { any_scene }

fn flat_normals(pixels: Int) -> List<u8> {
  List.filled_by(4 * pixels, i => if i % 4 < 2 { u8(128) } else { u8(255) })
}

test "the SIMD frame matches the plain one, which skips no lights" (seed: Int) {
  scene = any_scene(seed)
  expected = plain.render(scene.surface(), scene.lights, scene.style)
  expect render(scene.surface(), scene.lights, scene.style) == expected
}

test "reordering the lights changes nothing" (seed: Int) {
  scene = any_scene(seed)
  var shuffled = copy scene.lights, rng = random.new(seed)
  rng.shuffle(edit shuffled)
  expected = render(scene.surface(), scene.lights, scene.style)
  expect render(scene.surface(), shuffled, scene.style) == expected
}

test "adding a light never darkens a pixel" (seed: Int) {
  scene = any_scene(seed)
  before = render(scene.surface(), scene.lights[1..], scene.style)
  after = render(scene.surface(), scene.lights, scene.style)
  for at, byte in before { expect after[at] >= byte }
}

test "a pile of lights stays white" {
  (colors, normals) = (List.filled(4, u8(255)), flat_normals(1))
  lamps = List.filled(each(1, 2, 17, 1000), Light.lamp(0, 0, 9, intensity: each(100, 1600)))
  expect render(Surface(1, 1, colors, normals), lamps) == colors
}

test "a pixel beyond a lamp's radius gets exactly the background" {
  radius = each(0, 1, 5, 13, 25)
  ambient: Color = [10, 51, 255]
  (colors, normals) = (List.filled(4 * 70 * 40, u8(200)), flat_normals(70 * 40))
  lamps = List.filled(3, Light.lamp(30, 14, radius, intensity: 1600))
  style = each(Style { ambient }, Style { ambient, shine: 100, polish: 1, bands: 255 })
  frame = render(Surface(70, 40, colors, normals), lamps, style)
  for y in 0..40 {
    for x in 0..70 {
      is_background = frame[4 * (70 * y + x)..][..4] == [8, 40, 200, 200]
      squared = (x - 30).pow(2) + (y - 14).pow(2)
      if squared >= radius * radius { expect is_background }
      if squared < (radius - 1).pow(2) and radius > 0 { expect not is_background }
    }
  }
}

test "the widest lamp can reach a tile from any side" {
  (x, y) = each((-4095, 8), (31 + 4095, 8), (16, -4095), (16, 15 + 4095), (-4000, 0))
  (colors, normals) = (List.filled(4 * 32 * 16, u8(255)), flat_normals(32 * 16))
  tile = Surface(32, 16, colors, normals)
  lamps = [Light.lamp(x, y, 4096, height: 4096, intensity: 1600)]
  expect render(tile, lamps) == plain.render(tile, lamps, Style {})
}

test "a surface with no pixels gives an empty frame" {
  (width, height) = each((0, 0), (0, 5), (5, 0))
  expect render(Surface(width, height, [], []), [Light.lamp(0, 0, 9)]) == []
}

test "a frame can be reused, whatever it held" (seed: Int, stale: u8) {
  scene = any_scene(seed)
  var frame = List.filled(scene.colors.size, stale)
  render_into(edit frame, scene.surface(), scene.lights, scene.style)
  expect frame == render(scene.surface(), scene.lights, scene.style)
}

test "a frame of the wrong size is refused" {
  normals = flat_normals(2)
  var frame = List.filled(each(0, 7, 12), u8(9))
  expect render_into(edit frame, Surface(2, 1, normals, normals), []) fails WrongSize {
    grid: :frame,
    expected: 8,
    ..,
  }
}
