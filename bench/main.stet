// Times whole frames of several kinds, and checks one of them against the plain version.
import random
import ../lighting { Light, Style, Surface }
import ../plain

const width = 1920
const height = 1080

fn lamps(count: Int, radius: Int) -> List<Light> {
  var rng = random.new(count)
  List.filled_by(count, _ => Light.lamp(rng.below(width), rng.below(height), radius))
}

fn cones(count: Int, radius: Int) -> List<Light> {
  var rng = random.new(count)
  List.filled_by(count, _ => {
    Light.cone(rng.below(width), rng.below(height), radius, 360.0 * rng.float(), 50.0)
  })
}

// Prints the median time for a frame, and returns the frame.
fn time(name: Str, screen: Surface, lights: [Light], style: Style = Style {}) -> List<u8> {
  var frame = List.filled(screen.colors.size, u8(0)), times = List<Duration>()
  for _ in 0..21 {
    start = Clock.monotonic()
    lighting.render_into(edit frame, screen, lights, style)
    times.push(Clock.monotonic() - start)
  }

  report(name, times.sorted()[10])
  frame
}

fn report(name: Str, taken: Duration) {
  Console.print("{name.pad_end(44)}{(taken.float_seconds() * 1000.0).to_fixed(2).pad_start(9)} ms")
}

fn main() -> u8 {
  var rng = random.new(1)
  (colors, normals) = (rng.bytes(4 * width * height), rng.bytes(4 * width * height))
  screen = Surface(width, height, colors, normals)
  _ = time("no lights", screen, [])
  _ = time("the sun", screen, [Light.sun(225.0, 40.0)])
  _ = time("1 lamp over the whole screen", screen, lamps(1, 4096))
  _ = time("16 lamps over the whole screen", screen, lamps(16, 4096))
  _ = time("10,000 lamps of radius 16", screen, lamps(10_000, 16))
  _ = time("64 cones of radius 600", screen, cones(64, 600))

  lights = lamps(64, 200)
  _ = time("64 lamps of radius 200", screen, lights)
  style = Style { shine: 50, bands: 4 }
  _ = time("the same, with shine and bands rounded up", screen, lights, Style {
    ..style,
    rounds_up: true,
  })

  frame = time("the same, with shine and banding", screen, lights, style)
  start = Clock.monotonic()
  expected = plain.render(screen, lights, style, [])
  report("the same, by the plain version", Clock.monotonic() - start)
  if frame == expected { return 0 }
  Log.line("the frame differs from the plain version's")
  1
}
