// Random scenes for the tests and for main.stet. They favor the ends of each range.
import random { Rng }
import ../lighting { Color, Green, Light, Style, Surface, Wall }

pub data Scene {
  width: Int,
  height: Int,
  left: Int,
  top: Int,
  green: Green,
  colors: List<u8>,
  normals: List<u8>,
  lights: List<Light>,
  style: Style,
  walls: List<Wall>,
}

pub fn Scene.surface(self) -> Surface {
  Surface(@width, @height, @colors, @normals, @left, @top, @green)
}

// The scene's style with bands that round up. It has four if it had none.
pub fn Scene.rounding_up(self) -> Style {
  Style { ..@style, bands: @style.bands else 4, rounds_up: true }
}

// A scene of up to two tiles across and three down, whose last tiles and blocks are usually cut
// short.
pub fn any_scene(seed: Int) -> Scene { scene_up_to(seed, 70, 35, 6, 6) }

// A scene with enough lights and walls for the vector search, and with several tiles in each job.
pub fn crowded_scene(seed: Int) -> Scene { scene_up_to(seed, 140, 90, 50, 50) }

// A scene with enough walls for a tile's nearer lamps to get their own lists.
pub fn maze_scene(seed: Int) -> Scene { scene_up_to(seed, 140, 35, 20, 300) }

fn scene_up_to(
  seed: Int,
  max_width: Int,
  max_height: Int,
  max_lights: Int,
  max_walls: Int,
) -> Scene {
  var rng = random.new(seed)
  (width, height) = (any_int(edit rng, 1, max_width), any_int(edit rng, 1, max_height))
  far = (1 << 31) - 10_000
  (left, top) = (any_int(edit rng, -far, far), any_int(edit rng, -far, far))
  lights = List.filled_by(any_int(edit rng, 1, max_lights), _ => {
    any_light(edit rng, left + rng.below(width), top + rng.below(height))
  })

  Scene {
    width,
    height,
    left,
    top,
    green: if rng.chance(0.5) { :up } else { :down },
    colors: any_colors(edit rng, width * height),
    normals: List.filled_by(4 * width * height, _ => any_byte(edit rng)),
    lights,
    style: any_style(edit rng),
    walls: List.filled_by(any_int(edit rng, 1, max_walls), _ => {
      light = lights[rng.below(lights.size)]
      any_wall(edit rng, light, left + rng.below(width), top + rng.below(height))
    }),
  }
}

// Some pictures are nearly all transparent, so that whole blocks of them are.
fn any_colors(edit rng: Rng, pixels: Int) -> List<u8> {
  visible = if rng.chance(0.3) { 0.03 } else { 1.0 }
  List.filled_by(4 * pixels, at => if at % 4 < 3 or rng.chance(visible) {
    any_byte(edit rng)
  } else {
    0
  })
}

// A light that reaches this point, or only just misses it.
pub fn any_light(edit rng: Rng, near_x: Int, near_y: Int) -> Light {
  radius = any_int(edit rng, 0, any_limit(edit rng))
  x = near_x + rng.below(2 * radius + 1) - radius
  y = near_y + rng.below(2 * radius + 1) - radius
  height = any_int(edit rng, 1, any_limit(edit rng))
  color = any_color(edit rng)
  intensity = any_int(edit rng, 0, if rng.chance(0.3) { 1600 } else { 100 })
  is_glow = rng.chance(0.1)
  if rng.chance(0.1) {
    return Light.sun(any_angle(edit rng), F64(any_int(edit rng, 0, 90)), color, intensity, is_glow)
  }

  if rng.chance(0.5) {
    return Light.lamp(x, y, radius, height, color, intensity, is_glow)
  }

  // Most cones have the point somewhere between their edges.
  spread = F64(any_int(edit rng, 0, 1800)) / 10.0
  toward = F64(near_y - y).atan2(F64(near_x - x)).to_degrees()
  aim = if rng.chance(0.7) { toward + spread * (rng.float() - 0.5) } else { any_angle(edit rng) }
  Light.cone(
    x,
    y,
    radius,
    aim,
    spread,
    any_int(edit rng, 0, 100),
    height,
    color,
    intensity,
    is_glow,
  )
}

// A wall that crosses the ray from this point to the light, or only just misses it. Many have an
// end right on the ray, or are just as high as it is.
pub fn any_wall(edit rng: Rng, light: Light, near_x: Int, near_y: Int) -> Wall {
  (ray_x, ray_y, ray_z) = match light.source() {
    :lamp(lamp) => (lamp.x - near_x, lamp.y - near_y, lamp.height)
    :sun(sun) => {
      length = any_limit(edit rng)
      (sun.x * length / 32_767, sun.y * length / 32_767, sun.z * length / 32_767)
    }
  }

  share = any_int(edit rng, 0, 12)
  (x, y) = (near_x + ray_x * share / 12, near_y + ray_y * share / 12)
  most = any_of(edit rng, [2, 8, 60, 8192])
  (across, down) = (any_int(edit rng, -most, most), any_int(edit rng, -most, most))
  before = any_int(edit rng, 0, 2)
  height = if rng.chance(0.5) { 4096 } else { ray_z * share / 12 + any_int(edit rng, -1, 2) }
  (x1, y1) = (in_world(x - before * across), in_world(y - before * down))
  (x2, y2) = (in_world(x1 + 2 * across), in_world(y1 + 2 * down))
  Wall(x1, y1, x2, y2, height.clamp(1, 4096), one_way: rng.chance(0.3))
}

fn in_world(at: Int) -> Int { at.clamp(-(1 << 31), (1 << 31) - 1) }

fn any_angle(edit rng: Rng) -> F64 { F64(rng.below(48)) * 7.5 }

fn any_style(edit rng: Rng) -> Style {
  // A bright background would hide the lights.
  var ambient = any_color(edit rng)
  for edit part in ambient {
    if rng.chance(0.7) { part /= 4 }
  }

  Style {
    ambient,
    shine: if rng.chance(0.3) { 0 } else { any_int(edit rng, 0, 100) },
    polish: any_int(edit rng, 1, any_of(edit rng, [4, 64])),
    bands: if rng.chance(0.7) { none } else { any_int(edit rng, 1, any_of(edit rng, [6, 255])) },
  }
}

fn any_of(edit rng: Rng, numbers: [Int]) -> Int { numbers[rng.below(numbers.size)] }
fn any_limit(edit rng: Rng) -> Int { any_of(edit rng, [8, 40, 300, 4096]) }

fn any_color(edit rng: Rng) -> Color {
  [any_byte(edit rng), any_byte(edit rng), any_byte(edit rng)]
}

fn any_byte(edit rng: Rng) -> u8 { u8(any_int(edit rng, 0, 255)) }

// One time in five, this is an end of the range.
fn any_int(edit rng: Rng, low: Int, high: Int) -> Int {
  match rng.below(10) {
    0 => low
    1 => high
    else => rng.between(low, high)
  }
}
