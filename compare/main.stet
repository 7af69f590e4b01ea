// Compares the SIMD answers with the plain ones in a built program. The other tests run vector code
// a lane at a time, so this is what tries the processor's own instructions, and its threads.
import random
import ../demo/art
import ../lighting { Light, Style, Surface, Wall }
import ../plain
import ./scenes

const scene_count = 3000
const crowded_count = 200
const maze_count = 100
const rounding_up = Style { shine: 30, bands: 4, rounds_up: true }

type Mismatch { scene: Text, answer: Text }

Mismatch is Shown {
  fn text(self) -> Text { "the {@answer} of {@scene} differs from the plain version's" }
}

fn compare(scene: Str, surface: Surface, lights: [Light], style: Style, walls: [Wall] = []) {
  if lighting.render(surface, lights, style, walls) != plain.render(surface, lights, style, walls) {
    fail Mismatch { scene, answer: "frame" }
  }

  if lighting.brightness(surface, lights, style, walls)
      != plain.brightness(surface, lights, style, walls) {
    fail Mismatch { scene, answer: "brightness" }
  }
}

// A 4K screen, with every kind of light and every effect.
fn compare_large_screen() {
  var rng = random.new(1)
  (colors, normals) = (rng.bytes(4 * 3840 * 2160), rng.bytes(4 * 3840 * 2160))
  lights = [
    Light.lamp(0, 0, 4096, height: 300),
    Light.cone(3800, 1000, 3000, aim: 170.0, spread: 50.0, intensity: 1600),
    Light.sun(225.0, 10.0, intensity: 30),
  ]

  (screen, style) = (Surface(3840, 2160, colors, normals), Style { shine: 60, bands: 200 })
  compare("the 4K screen", screen, lights, style)
  walls = [Wall(-6000, 7000, 8000, -4000, height: 90), Wall(3000, 900, 3100, 1300)]
  compare("the walled 4K screen", screen, lights, style, walls)
  compare("the rounded 4K screen", screen, lights, Style { ..style, rounds_up: true }, walls)
}

// Random normals give nearly every block a highlight, and these give few.
fn compare_artwork() {
  var rng = random.new(2)
  var lights: List<Light> = [
    Light.sun(225.0, 35.0, intensity: 12),
    Light.lamp(-60, 40, 300, color: [255, 190, 110]),
    Light.cone(100, -200, 700, aim: 100.0, spread: 40.0, softness: 60),
  ]

  for _ in 0..40 {
    lights.push(Light.lamp(rng.below(200), rng.below(130), 8 + rng.below(33)))
  }

  for picture in [art.wall(200, 130), art.figure(48, 64), art.figure(45, 67)] {
    surface = Surface(picture.width, picture.height, picture.colors, picture.normals)
    compare("the artwork", surface, lights, Style { shine: 30 })
    compare("the banded artwork", surface, lights, Style { shine: 30, bands: 4 })
    compare("the rounded artwork", surface, lights, rounding_up)
  }
}

// The vector search wraps to 32 bits, where the world's corners are neighbors and its middle is as
// far from them as can be.
fn compare_corners() {
  var rng = random.new(3)
  (colors, normals) = (rng.bytes(4 * 70 * 20), rng.bytes(4 * 70 * 20))
  places = [-(1 << 31), -35, 0, (1 << 31) - 35, (1 << 31) - 1]
  var lights: List<Light> = [Light.sun(225.0, 35.0, intensity: 12)]
  var walls = List<Wall>()
  for from in [0.0, 45.0, 180.0, 225.0, 315.0] { lights.push(Light.sun(from, 0.0, intensity: 20)) }
  for x in places {
    for y in places {
      (across, down) = (if x < 0 { 1 } else { -1 }, if y < 0 { 1 } else { -1 })
      walls.push(Wall(x + 9 * across, y, x, y + 7 * down, 1 + rng.below(40)))
      walls.push(Wall(x + 20 * across, y + 3 * down, x + 16_384 * across, y + 9000 * down))
      lights.push(Light.lamp(x, y, 1 + rng.below(80), intensity: 30))
      lights.push(Light.cone(x, y, 4096, 360.0 * rng.float(), 120.0, intensity: 30))
    }
  }

  for left in places {
    for top in places {
      surface = Surface(70, 20, colors, normals, left, top)
      compare("the surface at {left}, {top}", surface, lights, Style { shine: 30 })
      compare("the walled surface at {left}, {top}", surface, lights, Style { shine: 30 }, walls)
      compare("the rounded surface at {left}, {top}", surface, lights, rounding_up, walls)
    }
  }
}

fn main() {
  for seed in 0..scene_count {
    scene = scenes.any_scene(seed)
    compare("seed {seed}", scene.surface(), scene.lights, scene.style)
    compare("walled seed {seed}", scene.surface(), scene.lights, scene.style, scene.walls)
    if seed % 3 != 0 { continue }
    compare("rounded seed {seed}", scene.surface(), scene.lights, scene.rounding_up(), scene.walls)
  }

  for seed in 0..crowded_count {
    scene = scenes.crowded_scene(seed)
    compare("crowded seed {seed}", scene.surface(), scene.lights, scene.style)
    compare("crowded, walled seed {seed}", scene.surface(), scene.lights, scene.style, scene.walls)
    if seed % 3 != 0 { continue }
    compare("crowded, rounded seed {seed}", scene.surface(), scene.lights, scene.rounding_up())
  }

  for seed in 0..maze_count {
    scene = scenes.maze_scene(seed)
    compare("maze seed {seed}", scene.surface(), scene.lights, scene.style, scene.walls)
  }

  compare_artwork()
  compare_corners()
  compare_large_screen()
  Console.print("{scene_count + crowded_count + maze_count} random scenes and the fixed ones match")
}
