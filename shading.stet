// Adds up the light on one tile, a row of 32 pixels at a time. plain.stet explains the formulas.
import ./lanes { Row, UnsignedRow, corrected, length_correction, scale, times }
import ./lights { Lamp, Light, max_distance }

pub const tile_width = lanes.count
pub const tile_height = 16

pub type RowIndex = Int where 0 <= it < tile_height

pub data Vectors { x: Row = [0; tile_width], y: Row = [0; tile_width], z: Row = [0; tile_width] }

// Red, green and blue light, in sixteenths of a step of color. Adding stops at the lane's limit,
// which gives the same total in any order, since no light is negative.
pub type Totals = [UnsignedRow; 3]

pub const no_light: Totals = [[0; tile_width]; 3]

// One row of a tile: the way that its pixels face, and the light that has fallen on them so far.
pub data Strip { normals: Vectors = Vectors {}, matte: Totals = no_light }

// A tile is small enough to stay in the first-level cache while all of its lights are added.
pub data Tile {
  left: Int = 0,
  top: Int = 0,
  strips: [Strip; tile_height] = [Strip {}; tile_height],
}

// The furthest that a pixel can be from a lamp, along one axis, if the lamp reaches its tile.
const max_offset = max_distance + tile_width

// For each offset from -max_offset up, the most that it can be multiplied by and still fit in a
// lane. A tile's columns are neighbors here, so a load stands in for 32 divisions.
const stretches: List<i16> =
  List.filled_by(2 * max_offset + 1, i => { i16(32_767 / max((i - max_offset).abs(), 1)) })

// What a lamp's formulas need to know about each column of a tile, or about each row.
data Axis { offsets: Row, stretches: Row, squared_ratios: UnsignedRow }

// The light must be one that may reach the tile.
pub fn Tile.add(edit self, light: Light) {
  power = [channel_power(light, 0), channel_power(light, 1), channel_power(light, 2)]
  match light.source {
    :lamp(lamp) => add_lamp(edit self, lamp, power)
  }
}

fn channel_power(light: Light, channel: Int) -> u16 {
  u16(16 * Int(light.color[channel]) * light.intensity / 100)
}

simd fn add_lamp(edit tile: Tile, lamp: Lamp, power: [u16; 3]) {
  require lamp.radius > 0

  columns = axis(lamp.x - tile.left, lamp)
  rows = axis(lamp.y - tile.top, lamp)
  height = i16(lamp.height)
  first_row = max(lamp.y - lamp.radius + 1 - tile.top, 0)
  end_row = min(lamp.y + lamp.radius - tile.top, tile_height)
  for row in first_row..end_row {
    var direction = Vectors {}, correction: Row = [0; tile_width]
    var arriving: UnsignedRow = [0; tile_width]
    for k in 0..tile_width {
      stretch = min(columns.stretches[k], rows.stretches[row])
      direction.x[k] = columns.offsets[k] *% stretch
      direction.y[k] = rows.offsets[row] *% stretch
      direction.z[k] = height *% stretch
      correction[k] = length_correction(direction.x[k], direction.y[k], direction.z[k])
      left = (~columns.squared_ratios[k]).saturating_sub(rows.squared_ratios[row])
      arriving[k] = scale(left, left)
    }

    shade(edit tile.strips[row], direction, correction, arriving, power)
  }
}

// `offset` is how far the lamp is past the tile's first column or row.
inline fn axis(offset: Int, lamp: Lamp) -> Axis {
  require -max_distance <= offset <= max_offset, lamp.radius > 0

  nearby = stretches[max_offset - offset..][..tile_width]
  height_stretch = stretches[max_offset + lamp.height]
  (first, radius) = (i16(offset), i16(lamp.radius))
  step = 0xffff_ffff / u32(lamp.radius)

  // distance * step >> 16 is done in halves, so that it stays in 16-bit lanes.
  (step_high, step_low) = (u16(step >> 16), u16.wrap(step))
  var out = Axis {
    offsets: [0; tile_width],
    stretches: [0; tile_width],
    squared_ratios: [0; tile_width],
  }

  for k in 0..tile_width {
    out.offsets[k] = first -% i16(k)
    out.stretches[k] = min(nearby[k], height_stretch)
    distance = out.offsets[k].abs()
    ratio = distance *% step_high +% scale(distance, step_low)
    out.squared_ratios[k] = if distance >= u16(radius) { 65_535 } else { scale(ratio, ratio) }
  }

  out
}

inline fn shade(
  edit strip: Strip,
  direction: Vectors,
  correction: Row,
  arriving: UnsignedRow,
  power: [u16; 3],
) {
  var matte: UnsignedRow = [0; tile_width]
  for k in 0..tile_width {
    dot = times(direction.x[k], strip.normals.x[k])
      +% times(direction.y[k], strip.normals.y[k])
      +% times(direction.z[k], strip.normals.z[k])
    facing = u16(corrected(dot, correction[k]).clamp(0, 16_383))
    matte[k] = scale(facing << 2, arriving[k])
  }

  accumulate(edit strip.matte, matte, power)
}

inline fn accumulate(edit totals: Totals, strength: UnsignedRow, power: [u16; 3]) {
  for channel in 0..3 {
    for k in 0..tile_width {
      totals[channel][k] = totals[channel][k].saturating_add(scale(strength[k], power[channel]))
    }
  }
}
