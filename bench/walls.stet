// Times scenes where many walls can't matter to most of the lights, and adds up each frame's bytes.
// The screen and the characters are flat, opaque and white.
import lighting { Light, Surface, Wall }
import ../test/fixtures { flat_normals }

const width = 1920
const height = 1080

fn grid<T: Plain>(columns: Int, rows: Int, item_at: fn(Int, Int) -> T) -> List<T> {
  List.filled_by(columns * rows, n => item_at(n % columns, n / columns))
}

// They pass over 700 pixels from the screen's top left corner, or from another if they're mirrored.
fn slanting_walls(is_right: Bool, is_below: Bool) -> List<Wall> {
  List.filled_by(2000, i => {
    (x1, x2) = if is_right { (width + 4000 + i, width - 3000 + i) } else { (-4000 - i, 3000 - i) }
    (y1, y2) = if is_below { (height - 3000, height + 4000) } else { (3000, -4000) }
    Wall(x1, y1, x2, y2)
  })
}

// They cover three screens by three.
fn short_walls(tall: Int) -> List<Wall> {
  grid(60, 50, (i, j) => {
    (x, y) = (-1920 + 96 * i, -1080 + 64 * j)
    if (i + j) % 2 == 0 { Wall(x, y, x + 32, y, tall) } else { Wall(x, y, x, y + 32, tall) }
  })
}

fn best_time<E>(work: fn() fails E) -> Text {
  var best = 1h
  for _ in 0..21 {
    start = Clock.monotonic()
    work()
    best = min(best, Clock.monotonic() - start)
  }

  "{(best.float_seconds() * 1000.0).to_fixed(2).pad_start(7)} ms"
}

// Draws the screen, and then measures 200 characters that are spread over it.
fn time(name: Str, screen: Surface, lights: [Light], walls: [Wall]) {
  var frame = List.filled(screen.colors.size, u8(0)), levels = 0
  drawing = best_time(() => lighting.render_into(edit frame, screen, lights, walls: walls))
  (colors, normals) = (screen.colors[..4 * 48 * 64], screen.normals[..4 * 48 * 64])
  measuring = best_time(() => {
    levels = 0
    for n in 0..200 {
      character = Surface(48, 64, colors, normals, 96 * (n % 20), 108 * (n / 20))
      levels += lighting.brightness(character, lights, walls: walls) else panic("it's opaque")
    }
  })

  bytes = frame.sum(byte => Int(byte))
  Console.print("{name.pad_end(40)}{drawing}{measuring}  bytes {bytes}, levels {levels}")
}

fn main() {
  colors = List.filled(4 * width * height, u8(255))
  normals = flat_normals(width * height)
  screen = Surface(width, height, colors, normals)
  lamps = grid(8, 8, (i, j) => Light.lamp(120 + 240 * i, 67 + 135 * j, 200))
  time("64 lamps, no walls", screen, lamps, [])
  upright = List.filled_by(2000, i => Wall(-700 - i, 3000, -700 - i, -4000))
  time("64 lamps, upright walls", screen, lamps, upright)
  time("64 lamps, slanting at the top left", screen, lamps, slanting_walls(false, false))
  time("64 lamps, slanting at the top right", screen, lamps, slanting_walls(true, false))
  time("64 lamps, slanting at the bottom left", screen, lamps, slanting_walls(false, true))
  time("64 lamps, slanting at the bottom right", screen, lamps, slanting_walls(true, true))

  near = lamps + grid(50, 30, (i, j) => Light.lamp(19 + 38 * i, 18 + 36 * j, 24, height: 8))
  far = [Light.lamp(-1500, -1000, 4096, height: 300), Light.lamp(3400, 2000, 4096, height: 300)]
  all = near + far
  time("no walls, lamps, sparks and far lamps", screen, all, [])
  for (name, walls) in [("low", short_walls(24)), ("tall", short_walls(4096))] {
    time("{name} walls, lamps and sparks", screen, near, walls)
    time("{name} walls, two far lamps", screen, far, walls)
    time("{name} walls, all of those", screen, all, walls)
  }
}
