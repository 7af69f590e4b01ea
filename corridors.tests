import random
import ./compare/scenes
import ./plain

const screen = Area { left: 0, top: 0, right: 639, bottom: 359 }

// The corners of the world are neighbors once they're wrapped to 32 bits.
fn any_place(edit rng: random.Rng) -> Int {
  [0, -(1 << 31) + 4096, (1 << 31) - 4200][rng.below(3)] + rng.below(100)
}

fn any_margin(edit rng: random.Rng) -> Int { [0, 0, 1, 40, 30_000, (1 << 29) - 1][rng.below(6)] }

test "a wall that hides one of an area's pixels is found, and touches its light's corridor" (
  seed: Int,
) {
  var rng = random.new(seed)
  for _ in 0..50 {
    (x, y) = (any_place(edit rng), any_place(edit rng))
    (left, right) = (x - any_margin(edit rng), x + any_margin(edit rng))
    area = Area { left, right, top: y - any_margin(edit rng), bottom: y + any_margin(edit rng) }
    lights = List.filled_by(3, _ => scenes.any_light(edit rng, x, y))
    wall = scenes.any_wall(edit rng, lights[1], x, y)
    if plain.is_in_the_way(wall, lights[1], x, y) {
      expect walls_shading(area, lights, [wall]) == [wall]
      expect touching([toward(area, lights[1])], [wall], 0) == 1
    }
  }
}

test "no wall is lost or repeated between groups" {
  walls = List.filled_by(each(1, 15, 16, 17, 31, 32, 33, 2000), n => Wall(n % 600, 0, 9, n / 600))
  expect walls_shading(screen, [Light.lamp(0, 0, 9), Light.sun(0.0, 45.0)], walls) == walls
}

test "walls that are beyond the lamps, or whose lights ignore them, are left out" {
  (between, beyond) = (Wall(-50, 0, -50, 90), Wall(-150, 0, -150, 90))
  expect walls_shading(screen, [Light.lamp(-100, 40, 900)], [between, beyond]) == [between]
  glow =
    each(Light.lamp(-100, 40, 900, ignores_walls: true), Light.sun(180.0, 9.0, ignores_walls: true))
  expect walls_shading(screen, [glow], [between, beyond]) == []
}

test "walls whose sun shadows fall short, beside or beyond are left out" {
  tall = Wall(-1000, -990, -990, -1000, height: 1500)
  (low, beside) = (Wall(-1000, -990, -990, -1000, height: 1300), Wall(-1000, 0, -990, 0))
  beyond = Wall(700, 400, 690, 410)
  expect walls_shading(screen, [Light.sun(225.0, 45.0)], [low, tall, beside, beyond]) == [tall]
  expect walls_shading(screen, [Light.sun(225.0, 0.0)], [low, beside, beyond]) == [low]
}

test "long, slanting walls that pass a corner of the screen are left out" {
  (sign_x, sign_y) = (each(1, -1), each(1, -1))
  (x, y) = (if sign_x > 0 { 0 } else { 1920 }, if sign_y > 0 { 0 } else { 1080 })
  walls = List.filled_by(2000, i => {
    Wall(x - sign_x * (4000 + i), y + sign_y * 3000, x + sign_x * (3000 - i), y - sign_y * 4000)
  })

  lamps = List.filled_by(64, n => Light.lamp(120 + 240 * (n % 8), 67 + 135 * (n / 8), 200))
  expect walls_shading(Area { left: 0, top: 0, right: 1919, bottom: 1079 }, lamps, walls).size == 0
  character = Area { left: 100, top: 40, right: 147, bottom: 103 }
  expect walls_shading(character, lamps[..1], walls).size == 0
}
