// Plays 600 frames of a busy night level, as a game would, and says where the time went.
//
// With the argument `check`, it also hashes every byte that it gets, so that two builds can be
// compared. With `walls`, the level has 2,000 walls. With `far-walls`, they're all moved to where
// they can't shade anything.
import lighting { Color, Light, Style, Surface, Wall }
import random { Rng }
import ../demo/art { Art }
import ../test/fixtures { closed_loop, open_path }

const width = 1920
const height = 1080
const frame_count = 600

// Something that drifts across the screen, and comes back on the other side.
data Mover { x: Int, y: Int, right: Int, down: Int }

data Spark { mover: Mover, radius: Int, height: Int, color: Color }
data Character { mover: Mover, sprite: Art }

fn Mover.new(edit rng: Rng) -> Mover {
  Mover {
    x: rng.below(width),
    y: rng.below(height),
    right: rng.between(-4, 4),
    down: rng.between(-4, 4),
  }
}

fn Mover.place(self, tick: Int, camera: (Int, Int)) -> (Int, Int) {
  (
    camera.0 + (@x + @right * tick).floor_mod(width),
    camera.1 + (@y + @down * tick).floor_mod(height),
  )
}

fn any_color(edit rng: Rng) -> Color {
  [u8(rng.between(60, 255)), u8(rng.between(60, 255)), u8(rng.between(60, 255))]
}

// The lights that stay put, on a level that's three screens wide and three high.
fn fixed_lights(edit rng: Rng) -> List<Light> {
  var lights: List<Light> = [Light.sun(225.0, 35.0, color: [150, 170, 255], intensity: 12)]
  for _ in 0..240 {
    (x, y) = (rng.below(3 * width), rng.below(3 * height))
    (radius, above) = (rng.between(100, 400), rng.between(24, 96))
    lights.push(Light.lamp(x, y, radius, above, any_color(edit rng), rng.between(60, 160)))
  }

  for _ in 0..60 {
    (x, y) = (rng.below(3 * width), rng.below(3 * height))
    (radius, above) = (rng.between(300, 900), rng.between(24, 96))
    (aim, spread) = (360.0 * rng.float(), 30.0 + 50.0 * rng.float())
    softness = rng.between(30, 80)
    lights.push(Light.cone(x, y, radius, aim, spread, softness, above, any_color(edit rng), 150))
  }

  lights
}

// 100 rooms with two doorways each, 100 pillars, 200 crates and 200 low fences. All are moved down
// the world by `drop`.
fn level_walls(drop: Int) -> List<Wall> {
  var rng = random.new(2), walls = List<Wall>()
  for n in 0..600 {
    (x, y) = (rng.below(3 * width), drop + rng.below(3 * height))
    if n < 100 {
      (right, bottom) = (x + rng.between(150, 350), y + rng.between(120, 260))
      walls.extend(open_path([(x + 40, y), (x, y), (x, bottom), (right - 100, bottom)], 160))
      walls.extend(
        open_path([(right - 40, bottom), (right, bottom), (right, y), (x + 100, y)], 160)
      )
    } else if n < 200 {
      walls.extend(block(x, y, rng.between(12, 24), 4096))
    } else if n < 400 {
      walls.extend(block(x, y, rng.between(20, 48), rng.between(12, 40)))
    } else {
      (across, down) = (rng.between(-120, 120), rng.between(-120, 120))
      walls.push(Wall(x, y, x + across, y + down, rng.between(8, 24)))
    }
  }

  walls
}

// A square that's outlined clockwise, so that its own artwork stays lit.
fn block(x: Int, y: Int, size: Int, tall: Int) -> List<Wall> {
  closed_loop([(x, y), (x + size, y), (x + size, y + size), (x, y + size)], tall, one_way: true)
}

fn any_spark(edit rng: Rng) -> Spark {
  Spark {
    mover: Mover(edit rng),
    radius: rng.between(8, 40),
    height: rng.between(8, 32),
    color: [255, u8(rng.between(120, 220)), u8(rng.between(20, 90))],
  }
}

fn any_character(edit rng: Rng) -> Character {
  sprite = art.figure(rng.between(44, 52), rng.between(60, 68))
  Character { mover: Mover(edit rng), sprite }
}

// A screen of the demo's wall. Painting it is slow, so one patch is repeated.
fn brickwork() -> Art {
  patch = art.wall(320, 180)
  var screen = Art { width, height }
  screen.colors.reserve(4 * width * height)
  screen.normals.reserve(4 * width * height)
  for y in 0..height {
    start = 4 * patch.width * (y % patch.height)
    for _ in 0..width / patch.width {
      screen.colors.extend(patch.colors[start..][..4 * patch.width])
      screen.normals.extend(patch.normals[start..][..4 * patch.width])
    }
  }

  screen
}

fn mix(edit hash: u64, bytes: [u8]) {
  for at in 0..bytes.size by 4 { hash = (hash ^ bytes.load_le32(at)) *% 0x100_0000_01b3 }
}

fn report(name: Str, total: Duration) {
  each_frame = total.float_seconds() * 1000.0 / F64(frame_count)
  Console.print("{name.pad_end(20)}{each_frame.to_fixed(2).pad_start(6)} ms a frame")
}

fn main() {
  is_checking = Env.args().has("check")
  var walls = List<Wall>()
  if Env.args().has("walls") { walls = level_walls(0) }
  if Env.args().has("far-walls") { walls = level_walls(10 * height) }

  var rng = random.new(1)
  wall = brickwork()
  var lights = fixed_lights(edit rng)
  fixed_count = lights.size
  sparks = List.filled_by(1500, _ => any_spark(edit rng))
  characters = List.filled_by(200, _ => any_character(edit rng))

  var frame = List.filled(wall.colors.size, u8(0)), hash = u64(0)
  var on_screen = 0s, on_sprites = 0s, on_brightness = 0s
  start = Clock.monotonic()
  for tick in 0..frame_count {
    camera = (2 * width * tick / frame_count, 2 * height * tick / frame_count)
    style = Style { ambient: [20, 24, 40], shine: 30, bands: if tick % 4 == 3 { 4 } else { none } }
    lights.truncate(fixed_count)
    for spark in sparks {
      (x, y) = spark.mover.place(tick, camera)
      lights.push(Light.lamp(x, y, spark.radius, spark.height, spark.color, 120))
    }

    before_screen = Clock.monotonic()
    screen = Surface(width, height, wall.colors, wall.normals, camera.0, camera.1)
    lighting.render_into(edit frame, screen, lights, style, walls)
    on_screen += Clock.monotonic() - before_screen
    if is_checking { mix(edit hash, frame) }

    for character in characters {
      (x, y) = character.mover.place(tick, camera)
      sprite = character.sprite
      surface = Surface(sprite.width, sprite.height, sprite.colors, sprite.normals, x, y)
      before_sprite = Clock.monotonic()
      lit = lighting.render(surface, lights, style, walls)
      before_brightness = Clock.monotonic()
      level =
        lighting.brightness(surface, lights, style, walls) else panic("a figure is transparent")
      on_brightness += Clock.monotonic() - before_brightness
      on_sprites += before_brightness - before_sprite
      mix(edit hash, [level, lit[0], lit[lit.size / 2], frame[4 * width * (y - camera.1)]])
      if is_checking { mix(edit hash, lit) }
    }
  }

  report("the screen", on_screen)
  report("200 sprites", on_sprites)
  report("their brightness", on_brightness)
  report("all of it", Clock.monotonic() - start)
  Console.print("hash {hash.hex(16)}")
}
