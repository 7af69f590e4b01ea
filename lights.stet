// The lights, and the style that they're drawn in. Everything here is stored as integers.
import masks
import ./surface { Coordinate }

// Offsets from a lamp have to fit in 16-bit lanes with a few bits to spare.
pub const max_distance = 4096

pub type Radius = Int where 0 <= it <= max_distance
pub type Height = Int where 1 <= it <= max_distance

// A percentage. At 100, white light that falls squarely on a pixel shows its painted color. The
// limit is the most light that a 16-bit lane can hold.
pub type Intensity = Int where 0 <= it <= 1600

// Red, green and blue.
pub type Color = [u8; 3]

const white: Color = [255, 255, 255]

// An angle on the screen, clockwise from the right: 0 is right, 90 is down and 270 is up.
pub type Degrees = F64 where it.is_finite()

// The angle between a cone's two edges, in degrees.
pub type Spread = F64 where 0.0 <= it <= 180.0

// An angle above the picture, in degrees. 0 only grazes it, and 90 is from behind the viewer.
pub type Elevation = F64 where 0.0 <= it <= 90.0
pub type Percent = Int where 0 <= it <= 100

// One component of a vector in Q15, where 2^15 stands for 1.
pub type Component = Int where -32_767 <= it <= 32_767

// A straight side of a cone, as a vector that points squarely out of it.
pub data Edge { x: Component, y: Component }

// The part of a lamp's circle that's inside both edges. The light comes up to full strength at
// `gain` times the rate that a pixel's depth inside the nearer edge grows.
pub data Beam { first: Edge, second: Edge, gain: Gain }
pub type Gain = Int where 1 <= it <= 4096

// A cone is a lamp with a beam.
pub data Lamp { x: Coordinate, y: Coordinate, radius: Radius, height: Height, beam: Beam? = none }

// A unit vector that points at the sun. z is toward the viewer.
pub data Sun { x: Component, y: Component, z: Component }
pub type Source = lamp(Lamp) | sun(Sun)

// Where a lamp or a cone is, and how far it reaches. The sun is at (0, 0), with `sun_radius`.
pub data Place { x: i32, y: i32, radius: i32, height: i32 }

// Every call reads the caller's whole list to find the few lights that matter, so a light is packed
// into 32 bytes. `source` unpacks it.
pub type Light {
  // The Place, as an array so that one vector load gets all four numbers.
  packed_place: [i32; 4],
  pub readonly kind: Kind,
  pub readonly color: Color,

  // Twice the intensity, plus 1 if the light ignores walls.
  marked_intensity: u16 where it <= 3201,
  gain: u16 where 1 <= it <= 4096,

  // A cone's two edges, which `beam` reads, or the sun's x, y and z, which `toward_sun` reads.
  components: [PackedComponent; 4],
}
  where if kind is :sun {
    packed_place[2] == sun_radius
  } else {
    0 <= packed_place[2] <= max_distance
  },
    1 <= packed_place[3] <= max_distance

// Angles and softness are compared as they're stored, which is rounded.
Light is Equal

pub type Kind = lamp | cone | sun
type PackedComponent = i16 where it >= -32_767

// With this radius, the search for nearby lights always finds the sun.
const sun_radius = 0x7fff_ffff

internal fn Light.source(self) -> Source {
  if @kind is :sun { return :sun(@toward_sun()) }
  beam: Beam? = if @kind is :cone { @beam() } else { none }
  Place { x, y, radius, height } = @place()
  :lamp(Lamp { x, y, radius, height, beam })
}

pub inline fn Light.intensity(self) -> Intensity { @marked_intensity / 2 }
pub inline fn Light.ignores_walls(self) -> Bool { @marked_intensity % 2 == 1 }

// A lamp's or a cone's x and y. A sun has no position, radius or height.
pub fn Light.position(self) -> (Coordinate, Coordinate)? {
  :lamp(lamp) = @source() else return none
  (lamp.x, lamp.y)
}

pub fn Light.radius(self) -> Radius? {
  :lamp(lamp) = @source() else return none
  lamp.radius
}

pub fn Light.height(self) -> Height? {
  :lamp(lamp) = @source() else return none
  lamp.height
}

fn marked(intensity: Intensity, ignores_walls: Bool) -> u16 {
  u16(2 * intensity + Int(ignores_walls))
}

internal inline fn Light.place(self) -> Place { unpacked(@packed_place, 0) }

// The place whose numbers start at `at`.
inline fn unpacked<n>(numbers: [i32; n], at: Size) -> Place {
  require at + 4 <= n

  Place { x: numbers[at], y: numbers[at + 1], radius: numbers[at + 2], height: numbers[at + 3] }
}

// This only means anything for the sun.
internal inline fn Light.toward_sun(self) -> Sun {
  Sun { x: @components[0], y: @components[1], z: @components[2] }
}

// This only means anything for a cone.
internal inline fn Light.beam(self) -> Beam {
  Beam {
    first: Edge { x: @components[0], y: @components[1] },
    second: Edge { x: @components[2], y: @components[3] },
    gain: @gain,
  }
}

// How many lights or walls a vector tests at once.
pub const group_size = 16

// The places of a group of lights. They're in one array, which the compiler can shuffle into lanes.
pub type LightGroup { places: [i32; 4 * group_size] }

pub inline fn LightGroup.new(lights: [Light]) -> LightGroup {
  require lights.size == group_size
  claim never panics
  claim every k in 0..group_size { result.at(k) == lights[k].place() }

  var places = [i32(0); 4 * group_size]
  for index in 0..group_size {
    for k in 0..4 { places[4 * index + k] = lights[index].packed_place[k] }
  }

  prove every i in 0..group_size {
    every k in 0..4 { places[4 * i + k] == lights[i].packed_place[k] }
  }

  LightGroup { places }
}

pub inline fn LightGroup.at(self, k: masks.Lane16) -> Place { unpacked(@places, 4 * k) }

// What it means for a light to reach a pixel, in exact geometry. The rim and the edges are outside.
internal spec fn reaches(light: Light, x: Int, y: Int) -> Bool {
  match light.source() {
    :lamp(lamp) => is_in_circle(lamp.x - x, lamp.y - y, lamp.radius) and is_in_beam(lamp, x, y)
    :sun(_) => true
  }
}

internal spec fn is_in_circle(x: Int, y: Int, radius: Int) -> Bool {
  x * x + y * y < radius * radius
}

internal spec fn is_in_beam(lamp: Lamp, x: Int, y: Int) -> Bool {
  beam = lamp.beam else return true
  is_inside(beam.first, lamp.x - x, lamp.y - y) and is_inside(beam.second, lamp.x - x, lamp.y - y)
}

// x and y go from the pixel to the lamp.
internal spec fn is_inside(edge: Edge, x: Int, y: Int) -> Bool { edge.x * x + edge.y * y > 0 }

// Like `reaches`, but leaves out the pixels that may only be inside a cone because its edges were
// rounded when they were stored.
internal spec fn surely_reaches(light: Light, x: Int, y: Int) -> Bool {
  opaque

  claim if result { reaches(light, x, y) }

  :lamp(lamp) = light.source() else return true
  (across, down) = (lamp.x - x, lamp.y - y)
  is_in_circle(across, down, lamp.radius)
    and if lamp.beam is some(beam) {
      is_surely_inside(beam.first, across, down) and is_surely_inside(beam.second, across, down)
    }
}

// Rounding moved each of the edge's components by up to a half.
internal spec fn is_surely_inside(edge: Edge, x: Int, y: Int) -> Bool {
  2 * (edge.x * x + edge.y * y) > x.abs() + y.abs()
}

// Beyond this, a highlight would be narrower than a normal map's bytes can describe smoothly.
pub type Polish = Int where 1 <= it <= 64

// A byte of color can't show more steps than this.
pub type Bands = Int where 1 <= it <= 255

pub data Style {
  // The background lighting, which every pixel gets whichever way it faces.
  ambient: Color = [32, 32, 32],

  // How bright the highlights are. They have the light's color and not the paint's.
  shine: Percent = 0,

  // How small the highlights are, from 1 for a broad sheen to 64 for a sharp glint.
  polish: Polish = 8,

  // For a cartoon look, rounds each light and its highlight to this many strengths, besides off.
  bands: Bands? = none,

  // Takes each light up to its next band and not to the nearest, so that the faintest band runs
  // right out to its rim and edges. Highlights still take the nearest. It needs `bands`.
  rounds_up: Bool = false,
}

// A light that shines all around, and fades to nothing at `radius` pixels. It hangs `height` pixels
// in front of the picture, and the lower it is, the more it picks out ridges. Any kind of light can
// be marked with `ignores_walls`, for a glow or a fill light that casts no shadows.
pub fn Light.lamp(
  x: Coordinate,
  y: Coordinate,
  radius: Radius,
  height: Height = 32,
  color: Color = white,
  intensity: Intensity = 100,
  ignores_walls: Bool = false,
) -> Light {
  claim result.source() == :lamp(Lamp { x, y, radius, height })
  claim result.position() == (x, y), result.radius() == radius, result.height() == height
  claim result.kind is :lamp, result.color == color, result.intensity() == intensity
  claim result.ignores_walls() == ignores_walls
  claim never panics

  Light {
    packed_place: [i32(x), i32(y), i32(radius), i32(height)],
    kind: :lamp,
    color,
    marked_intensity: marked(intensity, ignores_walls),
    gain: 1,
    components: [0; 4],
  }
}

// A lamp that only shines toward `aim`, like a flashlight. `softness` is how far the fade at each
// edge comes in toward the middle, so 0 gives hard edges. The fade is an angle as the lamp sees it,
// so it covers more of the picture when the lamp hangs higher.
pub fn Light.cone(
  x: Coordinate,
  y: Coordinate,
  radius: Radius,
  aim: Degrees,
  spread: Spread,
  softness: Percent = 30,
  height: Height = 32,
  color: Color = white,
  intensity: Intensity = 100,
  ignores_walls: Bool = false,
) -> Light {
  claim result.source() == :lamp(Lamp { x, y, radius, height, beam: Beam(aim, spread, softness) })
  claim result.position() == (x, y), result.radius() == radius, result.height() == height
  claim result.kind is :cone, result.color == color, result.intensity() == intensity
  claim result.ignores_walls() == ignores_walls
  claim never panics

  Beam { first, second, gain } = Beam(aim, spread, softness)
  Light {
    ..Light.lamp(x, y, radius, height, color, intensity, ignores_walls),
    kind: :cone,
    gain: u16(gain),
    components: [i16(first.x), i16(first.y), i16(second.x), i16(second.y)],
  }
}

// Light that reaches every pixel with the same strength, and from the same side.
pub fn Light.sun(
  from: Degrees,
  elevation: Elevation,
  color: Color = white,
  intensity: Intensity = 100,
  ignores_walls: Bool = false,
) -> Light {
  spec turn = from.floor_mod(360.0).to_radians()
  spec rise = elevation.to_radians()

  claim result.source() is :sun(sun)
    and is_nearest(sun.x, turn.cos() * rise.cos())
    and is_nearest(sun.y, turn.sin() * rise.cos())
    and is_nearest(sun.z, rise.sin())
  claim result.position() is none, result.radius() is none, result.height() is none
  claim result.kind is :sun, result.color == color, result.intensity() == intensity
  claim result.ignores_walls() == ignores_walls
  claim never panics

  (around, up) = (from.floor_mod(360.0).to_radians(), elevation.to_radians())
  (x, y) = (component(around.cos() * up.cos()), component(around.sin() * up.cos()))
  Light {
    packed_place: [0, 0, sun_radius, 1],
    kind: :sun,
    color,
    marked_intensity: marked(intensity, ignores_walls),
    gain: 1,
    components: [i16(x), i16(y), i16(component(up.sin())), 0],
  }
}

fn Beam.new(aim: Degrees, spread: Spread, softness: Percent) -> Beam {
  // Each edge points a quarter turn further from the aim than its side of the cone does.
  spec heading = aim.floor_mod(360.0)
  spec outward = spread / 2.0 + 90.0

  // The light is at full strength once the sine of a ray's angle from the edge is this much.
  spec fade_sine = (spread / 2.0 * F64(softness) / 100.0).to_radians().sin()

  claim if fade_sine <= 1.0 {
    any size: F64 {
      0.79 <= size <= 1.0
        and points_toward(result.first, heading - outward, size)
        and points_toward(result.second, heading + outward, size)
        and (size * F64(result.gain) * max(fade_sine, 1.0 / 1024.0) - 4.0).abs() <= 0.001
    }
  }

  // A depth is a sine in Q14, and the gain has to turn the fade's own sine into 1 in Q16. It's a
  // whole number, so it's rounded up, and the edges are shortened to make up for that.
  fade = (spread / 2.0 * F64(softness) / 100.0).to_radians().sin()
  exact_gain = 4.0 / max(fade, 1.0 / 1024.0)
  gain = exact_gain.ceil().to_int_clamped(1, 4096)
  length = exact_gain / F64(gain)
  proof if fade <= 1.0 { rounding_up_shortens_little(exact_gain) }
  proof if fade <= 1.0 { shortening_undoes_rounding(max(fade, 1.0 / 1024.0), gain) }
  middle = aim.floor_mod(360.0)
  turn = spread / 2.0 + 90.0
  Beam { first: Edge(middle - turn, length), second: Edge(middle + turn, length), gain }
}

proof fn rounding_up_shortens_little(gain: F64) {
  require 3.999 <= gain <= 4096.0
  claim 0.79 <= gain / F64(gain.ceil().to_int_clamped(1, 4096)) <= 1.0
}

proof fn shortening_undoes_rounding(fade: F64, gain: Gain) {
  require 1.0 / 1024.0 <= fade <= 1.0
  claim (4.0 / fade / F64(gain) * F64(gain) * fade - 4.0).abs() <= 0.001
}

fn Edge.new(degrees: F64, length: F64) -> Edge {
  claim points_toward(result, degrees, length)

  angle = degrees.to_radians()
  Edge { x: component(length * angle.cos()), y: component(length * angle.sin()) }
}

fn component(value: F64) -> Component {
  claim is_nearest(result, value)

  (value * 32_767.0).round().to_int_clamped(-32_767, 32_767)
}

// std claims nothing about `sin` and `cos`, so these two take them to be from -1 to 1.
spec fn is_nearest(stored: Component, value: F64) -> Bool {
  if value.abs() <= 1.0 { (F64(stored) - 32_767.0 * value).abs() <= 0.501 }
}

spec fn points_toward(edge: Edge, degrees: F64, length: F64) -> Bool {
  angle = degrees.to_radians()
  is_nearest(edge.x, length * angle.cos()) and is_nearest(edge.y, length * angle.sin())
}
