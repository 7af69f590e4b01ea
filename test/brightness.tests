// A character's brightness, as a game sees it.
import ../lighting { Light, Style, Surface, brightness }
import ../compare/scenes { Scene, any_scene }
import ../plain
import ./fixtures { flat_normals }
import ./sheets { dark }

test "an unlit character is as bright as the background, whatever it wears" (paint: u8, level: u8) {
  (colors, normals) = ([paint, paint, paint, 255], flat_normals(1))
  style = Style { ambient: [level, level, level], shine: 100 }
  expect brightness(Surface(1, 1, colors, normals), [Light.lamp(50, 0, 50)], style) == level
}

test "green light looks brighter than red, and red than blue" {
  (color, expected) = each(([255, 0, 0], 76), ([0, 255, 0], 150), ([0, 0, 255], 29))
  normals = flat_normals(1)
  sun = Light.sun(0.0, 90.0, [u8(color[0]), u8(color[1]), u8(color[2])])
  expect brightness(Surface(1, 1, normals, normals), [sun], dark) == u8(expected)
}

test "a character's pixels count by their alpha" {
  normals = flat_normals(2)
  on_first_pixel = [Light.lamp(-900, 700, 1)]
  (first, second, expected) = each((255, 0, 255), (0, 255, 0), (255, 255, 128), (10, 40, 51))
  colors: [u8] = [0, 0, 0, u8(first), 0, 0, 0, u8(second)]
  character = Surface(2, 1, colors, normals, left: -900, top: 700)
  expect brightness(character, on_first_pixel, dark) == u8(expected)
}

test "a character that can't be seen has no brightness" {
  (colors, normals) = (List.filled(8, u8(0)), flat_normals(2))
  expect brightness(Surface(2, 1, colors, normals), [Light.sun(0.0, 90.0)]) is none
  expect brightness(Surface(0, 0, [], []), []) is none
}

test "a character's brightness is that of its white silhouette in the plain version" (seed: Int) {
  scene = any_scene(seed)
  white = List.filled(scene.colors.size, u8(255))
  silhouette = Scene { ..scene, colors: white }
  frame = plain.render(silhouette.surface(), scene.lights, Style { ..scene.style, shine: 0 }, [])
  var total = 0.0, coverage = 0.0
  for pixel in 0..scene.width * scene.height {
    shown = frame[4 * pixel..]
    alpha = F64(scene.colors[4 * pixel + 3])
    total += alpha * (0.299 * F64(shown[0]) + 0.587 * F64(shown[1]) + 0.114 * F64(shown[2]))
    coverage += alpha
  }

  level = brightness(scene.surface(), scene.lights, scene.style)
  expect (level is none) == (coverage == 0.0)
  if level is some(found) { expect (F64(found) - total / coverage).abs() <= 0.500_001 }
}
