import random
import ./compare/scenes
import ./corridors { toward }
import ./lights { Height }
import ./plain

const screen = Area { left: 0, top: 0, right: 639, bottom: 359 }

// The corners of the world are neighbors once they're wrapped to 32 bits.
fn any_place(edit rng: random.Rng) -> Int {
  [0, -(1 << 31) + 4096, (1 << 31) - 4200][rng.below(3)] + rng.below(100)
}

fn any_margin(edit rng: random.Rng) -> Int { [0, 0, 1, 40, 30_000, (1 << 29) - 1][rng.below(6)] }

test "a wall that hides one of an area's pixels is found, and touches its light's corridor" (
  seed: Int,
) {
  var rng = random.new(seed)
  for _ in 0..50 {
    (x, y) = (any_place(edit rng), any_place(edit rng))
    (left, right) = (x - any_margin(edit rng), x + any_margin(edit rng))
    area = Area { left, right, top: y - any_margin(edit rng), bottom: y + any_margin(edit rng) }
    lights = List.filled_by(3, _ => scenes.any_light(edit rng, x, y))
    wall = scenes.any_wall(edit rng, lights[1], x, y)
    if plain.is_in_the_way(wall, lights[1], x, y) {
      expect walls_shading(area, lights, [wall]) == [wall]
      expect touching([toward(area, lights[1])], [wall], 0) == 1
    }
  }
}

test "no wall is lost or repeated between groups" {
  walls = List.filled_by(each(1, 15, 16, 17, 31, 32, 33, 2000), n => Wall(n % 600, 0, 9, n / 600))
  expect walls_shading(screen, [Light.lamp(0, 0, 9), Light.sun(0.0, 45.0)], walls) == walls
}

test "walls that are beyond the lamps, or whose lights ignore them, are left out" {
  (between, beyond) = (Wall(-50, 0, -50, 90), Wall(-150, 0, -150, 90))
  expect walls_shading(screen, [Light.lamp(-100, 40, 900)], [between, beyond]) == [between]
  glow =
    each(Light.lamp(-100, 40, 900, ignores_walls: true), Light.sun(180.0, 9.0, ignores_walls: true))
  expect walls_shading(screen, [glow], [between, beyond]) == []
}

test "walls whose sun shadows fall short, beside or beyond are left out" {
  tall = Wall(-1000, -990, -990, -1000, height: 1500)
  (low, beside) = (Wall(-1000, -990, -990, -1000, height: 1300), Wall(-1000, 0, -990, 0))
  beyond = Wall(700, 400, 690, 410)
  expect walls_shading(screen, [Light.sun(225.0, 45.0)], [low, tall, beside, beyond]) == [tall]
  expect walls_shading(screen, [Light.sun(225.0, 0.0)], [low, beside, beyond]) == [low]
}

test "long, slanting walls that pass a corner of the screen are left out" {
  (sign_x, sign_y) = (each(1, -1), each(1, -1))
  (x, y) = (if sign_x > 0 { 0 } else { 1920 }, if sign_y > 0 { 0 } else { 1080 })
  walls = List.filled_by(2000, i => {
    Wall(x - sign_x * (4000 + i), y + sign_y * 3000, x + sign_x * (3000 - i), y - sign_y * 4000)
  })

  lamps = List.filled_by(64, n => Light.lamp(120 + 240 * (n % 8), 67 + 135 * (n / 8), 200))
  expect walls_shading(Area { left: 0, top: 0, right: 1919, bottom: 1079 }, lamps, walls).size == 0
  character = Area { left: 100, top: 40, right: 147, bottom: 103 }
  expect walls_shading(character, lamps[..1], walls).size == 0
}

// How far the rays from an area to a light get in the direction (a, b), while they're no higher
// than `height`. A lamp counts as far as the lamp itself.
fn furthest_along(a: F64, b: F64, area: Area, light: Light, height: Height) -> F64 {
  corner =
    max(a * F64(area.left), a * F64(area.right)) + max(b * F64(area.top), b * F64(area.bottom))
  match light.source() {
    :lamp(lamp) => max(corner, a * F64(lamp.x) + b * F64(lamp.y))
    :sun(sun) => corner + max(a * F64(sun.x) + b * F64(sun.y), 0.0) * F64(height) / F64(sun.z)
  }
}

// A long wall at any slant, whose line passes at least 150 pixels outside all of the lights' rays.
fn any_passing_wall(edit rng: random.Rng, area: Area, lights: [Light]) -> Wall {
  across = (1000 + rng.below(7193)) * (2 * rng.below(2) - 1)
  down = (1000 + rng.below(7193)) * (2 * rng.below(2) - 1)
  height = [1, 24, 300, 4096][rng.below(4)]
  (a, b) = (F64(down) / F64(across).hypot(F64(down)), F64(-across) / F64(across).hypot(F64(down)))
  start = a * F64(area.left) + b * F64(area.top)
  var offset = 0.0
  for light in lights {
    offset = max(offset, furthest_along(a, b, area, light, height) - start)
  }

  offset += 150.0 + 600.0 * rng.float()
  x = area.left + ((a * offset).to_int() else panic("the offset is finite"))
  y = area.top + ((b * offset).to_int() else panic("the offset is finite"))
  Wall(x - across, y - down, x + across, y + down, height, one_way: rng.chance(0.3))
}

test "a long wall that passes outside every ray is left out, whatever its slant and the lights" (
  seed: Int,
) {
  var rng = random.new(seed)
  (left, top) = (rng.below(4_000_000_000) - 2_000_000_000, rng.below(4_000_000_000) - 2_000_000_000)
  (width, height) = [(1, 1), (48, 64), (1920, 16), (3840, 2160)][rng.below(4)]
  area = Area { left, top, right: left + width - 1, bottom: top + height - 1 }
  lights = List.filled_by(1 + rng.below(6), _ => {
    if rng.chance(0.2) {
      return Light.sun(360.0 * rng.float(), 20.0 + 70.0 * rng.float())
    }

    radius = [24, 200, 4096][rng.below(3)]
    x = left - radius + rng.below(width + 2 * radius)
    Light.lamp(x, top - radius + rng.below(height + 2 * radius), radius, 1 + rng.below(400))
  })

  walls = List.filled_by(20, _ => any_passing_wall(edit rng, area, lights))
  expect walls_shading(area, lights, walls).size == 0

  // Nor does a light try a wall that only matters to the others.
  expect touching([toward(area, lights[0])], [any_passing_wall(edit rng, area, lights[..1])], 0)
    == 0
}
