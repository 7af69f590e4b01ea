// The lights, and the style that they're drawn in. Everything here is stored as integers.
import ./surface { Coordinate }

// Offsets from a lamp have to fit in 16-bit lanes with a few bits to spare.
pub const max_distance = 4096

pub type Radius = Int where 0 <= it <= max_distance
pub type Height = Int where 1 <= it <= max_distance

// A percentage. At 100, white light that falls squarely on a pixel shows its painted color. The
// limit is the most light that a 16-bit lane can hold.
pub type Intensity = Int where 0 <= it <= 1600

// Red, green and blue.
pub type Color = [u8; 3]

const white: Color = [255, 255, 255]

pub data Lamp { x: Coordinate, y: Coordinate, radius: Radius, height: Height }
pub type Source = lamp(Lamp)
pub type Light { internal source: Source, internal color: Color, internal intensity: Intensity }

pub data Style {
  // The background lighting, which every pixel gets whichever way it faces.
  ambient: Color = [32, 32, 32],
}

// A light that shines all around, and fades to nothing at `radius` pixels. It hangs `height` pixels
// in front of the picture, and the lower it is, the more it picks out ridges.
pub fn Light.lamp(
  x: Coordinate,
  y: Coordinate,
  radius: Radius,
  height: Height = 32,
  color: Color = white,
  intensity: Intensity = 100,
) -> Light {
  Light { source: :lamp(Lamp { x, y, radius, height }), color, intensity }
}
