// Shadows, as a game sees them. Pixels are flat, opaque and white, so the background shows as 32.
import lighting { Light, Style, Wall }
import random { Rng }
import ../compare/scenes { any_scene }
import ./fixtures { closed_loop }
import ./sheets { Sheet, gray_at }

const lamp = Light.lamp(0, 0, 200)
const wall = Wall(50, -20, 50, 20)

test "a wall hides what's behind it, anywhere in the world" {
  (x, y) = each((0, 0), (2_000_000_000, -2_000_000_000))
  (lamps, walls) = ([Light.lamp(x, y, 200)], [Wall(x + 50, y - 20, x + 50, y + 20)])
  for (across, down, gray) in [(49, 0, 155), (50, 0, 153), (100, 41, 68)] {
    expect gray_at(x + across, y + down, lamps, walls) == gray
    expect gray_at(x + across, y + down, lamps, []) == gray
  }

  for (across, down) in [(51, 0), (100, 40), (100, -40)] {
    for style in [Style {}, Style { shine: 100 }, Style { bands: 8 }] {
      expect gray_at(x + across, y + down, lamps, walls, style) == 32
    }
  }

  expect gray_at(x + 100, y, [lamps[0], Light.lamp(x + 150, y, 200)], walls) == 153
}

test "a low wall casts a short shadow" {
  expect gray_at(100, 0, [lamp], [Wall(50, -20, 50, 20, height: 16)]) == 32
  expect gray_at(101, 0, [lamp], [Wall(50, -20, 50, 20, height: 16)]) == 75
  expect gray_at(150, 0, [lamp], [Wall(50, -20, 50, 20, height: 32)]) == 32
  expect gray_at(150, 0, [lamp], []) == 42
}

test "the lowest wall still casts a shadow" {
  walls = [Wall(50, -20, 50, 20, height: 1)]
  expect [50, 51, 52].map(x => gray_at(x, 0, [lamp], walls)) == [153, 32, 148]
}

test "a low, one-way wall shades a cone's light from one side, as far as its height allows" {
  cones = [Light.cone(0, 0, 200, aim: 0.0, spread: 90.0, softness: 0)]
  facing = [Wall(50, -20, 50, 20, height: 16, one_way: true)]
  expect [100, 101].map(x => gray_at(x, 0, cones, facing)) == [32, 75]
  expect gray_at(100, 0, cones, [Wall(50, 20, 50, -20, height: 16, one_way: true)]) == 76
}

test "a room keeps its light in, unless the lamp is on a wall" {
  room = closed_loop([(-30, -30), (30, -30), (30, 30), (-30, 30)])
  expect gray_at(30, 30, [lamp], room) == 172
  expect gray_at(each(0, 60), 0, [Light.lamp(30, 0, 200)], room) == 210

  inside = each(lamp, Light.lamp(29, 29, 200))
  frame = lighting.render(Sheet(-200, -200, 430, 430).surface(), [inside], walls: room)
  for y in -200..230 {
    for x in -200..230 {
      if max(x.abs(), y.abs()) <= 30 { continue }
      expect frame[4 * (430 * (y + 200) + x + 200)..][..3] == [32, 32, 32]
    }
  }
}

test "a crate of one-way walls keeps its own artwork lit" {
  corners = [(40, -10), (60, -10), (60, 10), (40, 10)]
  (x, y, gray) = each((50, 0, 153), (60, 0, 131), (80, -21, 95), (61, 0, 32), (80, -20, 32))
  expect gray_at(x, y, [lamp], closed_loop(corners, one_way: true)) == gray
  expect gray_at(50, 0, [lamp], closed_loop(corners)) == 32
}

fn crate(left: Int, right: Int) -> List<Wall> {
  closed_loop([(left, -10), (right, -10), (right, 10), (left, 10)], height: 18, one_way: true)
}

test "crates that touch shade each other, unless they're outlined as one" {
  expect gray_at(70, 0, [lamp], crate(60, 80)) == 114
  expect gray_at(70, 0, [lamp], crate(40, 60) + crate(60, 80)) == 32
  expect [50, 70, 81].map(x => gray_at(x, 0, [lamp], crate(40, 80))) == [153, 114, 32]
}

test "an L-shaped prop shades its own arm, unless it's a sprite that's lit without its own walls" {
  own = closed_loop(
    [(40, -10), (50, -10), (50, 20), (90, 20), (90, 30), (40, 30)],
    height: 18,
    one_way: true,
  )
  others = [Wall(-50, -20, -50, 20)]
  level = own + others
  expect gray_at(70, 25, [lamp], level) == 32

  sprite = Sheet(40, -10, 50, 40)
  expect lighting.render(sprite.surface(), [lamp], walls: level.filter(other => not own.has(other)))
    == lighting.render(sprite.surface(), [lamp])
  expect gray_at(70, 25, [lamp], others) > 100
}

test "the sun casts a shadow as long as its elevation gives, even from off the surface" {
  (sun, walls) = ([Light.sun(180.0, 45.0)], [Wall(0, -50, 0, 50, height: 20)])
  for x in [1, 19] { expect gray_at(x, 0, sun, walls) == 32 }
  for (x, y) in [(-1, 0), (0, 0), (21, 0), (10, 51)] { expect gray_at(x, y, sun, walls) == 212 }
  expect lighting.render(Sheet(10, 0, 20, 1).surface(), sun, walls: walls)[4 * 9] == 32
  expect gray_at(1, 0, [Light.sun(180.0, 90.0)], walls) == 255
}

test "a character that a wall partly hides is measured pixel by pixel" {
  (hiding, peeking) = (Sheet(100, -4, 8, 8), Sheet(49, 0, 3, 1))
  glow = Light.lamp(0, 0, 200, ignores_walls: true)
  expect lighting.brightness(hiding.surface(), [lamp], walls: [wall]) == 32
  expect lighting.brightness(hiding.surface(), [glow], walls: [wall]) == 73
  expect lighting.brightness(peeking.surface(), [lamp], walls: [wall]) == 113
}

test "any kind of light can ignore walls" {
  (blocked, marked) = each(
    (lamp, Light.lamp(0, 0, 200, ignores_walls: true)),
    (Light.cone(0, 0, 200, 0.0, 60.0), Light.cone(0, 0, 200, 0.0, 60.0, ignores_walls: true)),
    (Light.sun(180.0, 45.0), Light.sun(180.0, 45.0, ignores_walls: true)),
  )

  expect gray_at(70, 0, [blocked], [wall]) == 32
  expect gray_at(70, 0, [blocked, marked], [wall]) == gray_at(70, 0, [blocked], []) > 32
}

test "a wall that's seen edge-on, or has no length, hides nothing" {
  (sheet, walls) = (Sheet(-10, -10, 130, 21), [Wall(20, 0, 40, 0), Wall(50, 0, 50, 0)])
  expect lighting.render(sheet.surface(), [lamp], walls: walls)
    == lighting.render(sheet.surface(), [lamp])
  expect gray_at(30, 0, [lamp], walls) == 210 and gray_at(60, 0, [lamp], walls) == 131
}

test "the longest wall hides what's behind it" {
  expect gray_at(51, 0, [lamp], [Wall(50, -8192, 50, 8192)]) == 32
}

test "a long, slanting wall hides what's behind it" {
  walls = [Wall(-8000, 8100, 8100, -8000)]
  expect [49, 50, 51].map(x => gray_at(x, 50, [lamp], walls)) == [114, 112, 32]
  expect [49, 50].map(x => gray_at(x, 50, [lamp], [])) == [114, 112]

  far = [Light.lamp(-600, -600, 4096, height: 300)]
  expect gray_at(0, 0, far, []) == 110
  expect gray_at(0, 0, far, [Wall(-4000, 3000, 3000, -4000)]) == 32
}

test "reordering the walls changes nothing, and adding one never brightens a pixel" (seed: Int) {
  scene = any_scene(seed)
  var shuffled = copy scene.walls, rng = random.new(seed)
  rng.shuffle(edit shuffled)
  frame = lighting.render(scene.surface(), scene.lights, scene.style, scene.walls)
  expect lighting.render(scene.surface(), scene.lights, scene.style, shuffled) == frame

  before = lighting.render(scene.surface(), scene.lights, scene.style, shuffled[1..])
  for at, byte in before { expect frame[at] <= byte }
}

// The corners are on a small grid, so that many rays go through one or along a wall. The loop may
// cross itself.
fn any_loop(edit rng: Rng) -> List<(Int, Int)> {
  List.filled_by(3 + rng.below(6), _ => (4 * rng.below(7) - 12, 4 * rng.below(7) - 12))
}

// Returns none for a point that's on the loop. No corner is level with the line that's counted
// along, which starts a hair below the point.
fn is_inside(corners: [(Int, Int)], x: Int, y: Int) -> Bool? {
  var crossings = 0
  for at, (x1, y1) in corners {
    (x2, y2) = corners[(at + 1) % corners.size]
    is_in_line = (x1 - x) * (y2 - y) == (x2 - x) * (y1 - y)
    if is_in_line and (x1 - x) * (x2 - x) + (y1 - y) * (y2 - y) <= 0 { return none }
    share = (F64(y - y1) + 1e-6) / F64(y2 - y1)
    if 0.0 < share < 1.0 and F64(x1) + share * F64(x2 - x1) > F64(x) { crossings += 1 }
  }

  crossings % 2 == 1
}

test "no light gets into or out of a loop of walls, even through a corner" (seed: Int) {
  var rng = random.new(seed)
  corners = any_loop(edit rng)
  (x, y) = (2 * rng.below(11) - 10, 2 * rng.below(11) - 10)
  lamp_is_inside = is_inside(corners, x, y) else return
  height = [1, 32, 4096][rng.below(3)]
  lights = [
    Light.lamp(x, y, 4096, height, intensity: 1600),
    Light.cone(x, y, 4096, 45.0 * F64(rng.below(8)), 180.0, 0, height, intensity: 1600),
  ]

  frame = lighting.render(Sheet(-16, -16, 33, 33).surface(), lights, walls: closed_loop(corners))
  for at in 0..33 * 33 {
    if is_inside(corners, at % 33 - 16, at / 33 - 16) == not lamp_is_inside {
      expect frame[4 * at] == 32
    }
  }
}

test "no sunlight slips between walls that share an end" (seed: Int) {
  var rng = random.new(seed)
  corners = any_loop(edit rng)
  from = if rng.chance(0.5) { 45.0 * F64(rng.below(8)) } else { 360.0 * rng.float() }
  sun = Light.sun(from, 1.0 + 88.0 * rng.float(), intensity: 1600)
  frame = lighting.render(Sheet(-16, -16, 33, 33).surface(), [sun], walls: closed_loop(corners))
  for at in 0..33 * 33 {
    if is_inside(corners, at % 33 - 16, at / 33 - 16) == true { expect frame[4 * at] == 32 }
  }
}
