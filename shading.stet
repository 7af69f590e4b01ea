// Adds up the light on one tile, a row of 32 pixels at a time. plain.stet explains the formulas.
//
// Each light takes a few short passes over the tile. One long pass is slower, since its
// multiplications all wait for each other.
import ./lanes { Row, UnsignedRow, corrected, high, length_correction, scale, times }
import ./lights { Bands, Beam, Lamp, Light, Percent, Polish, Style, Sun, max_distance }

pub const tile_width = lanes.count
pub const tile_height = 16

// Some of a tile's rows, from `first` up to but not including `end`.
data Rows { first: Size, end: Size } where end <= tile_height

pub data Vectors { x: Row = [0; tile_width], y: Row = [0; tile_width], z: Row = [0; tile_width] }

// Red, green and blue light, in sixteenths of a step of color. Adding stops at the lane's limit,
// which gives the same total in any order, since no light is negative.
pub type Totals = [UnsignedRow; 3]

pub const no_light: Totals = [[0; tile_width]; 3]

// Where one light is, as each pixel of a row sees it, and how much of it gets that far.
pub data Rays {
  direction: Vectors = Vectors {},
  correction: Row = [0; tile_width],
  arriving: UnsignedRow = [0; tile_width],
}

// One row of a tile: the way that its pixels face, the light that's being added, and the light that
// has fallen on them so far.
pub data Strip {
  normals: Vectors = Vectors {},
  rays: Rays = Rays {},
  matte: Totals = no_light,
  gloss: Totals = no_light,
}

// A tile is small enough to stay in the first-level cache while all of its lights are added.
pub data Tile {
  left: Int = 0,
  top: Int = 0,
  strips: [Strip; tile_height] = [Strip {}; tile_height],
}

// The furthest that a pixel can be from a lamp, along one axis, if the lamp reaches its tile.
const max_offset = max_distance + tile_width

// For each offset from -max_offset up, the most that it can be multiplied by and still fit in a
// lane. A tile's columns are neighbors here, so a load stands in for 32 divisions.
const stretches: List<i16> =
  List.filled_by(2 * max_offset + 1, i => { i16(32_767 / max((i - max_offset).abs(), 1)) })

// What a lamp's formulas need to know about each column of a tile, or about each row.
data Axis { offsets: Row, stretches: Row, squared_ratios: UnsignedRow }

// How a light's strength at a pixel becomes red, green and blue. `half_bands` is twice the number
// of bands, or 0 for smooth light.
data Tint { power: [u16; 3], half_bands: u16 = 0, band_size: u16 = 0 }

fn Tint.new(light: Light, share: Percent, bands: Bands?) -> Tint {
  var power = [u16(0); 3]
  for channel, part in light.color {
    power[channel] = u16(16 * Int(part) * light.intensity / 100 * share / 100)
  }

  count = bands else return Tint { power }
  Tint { power, half_bands: u16(2 * count), band_size: u16(65_535 / count) }
}

// The light must be one that may reach the tile.
pub fn Tile.add(edit self, light: Light, style: Style) {
  rows = match light.source() {
    :lamp(lamp) => {
      reached = trace_lamp(edit self, lamp)
      if lamp.beam is some(beam) { narrow_to_beam(edit self, reached, beam) }
      reached
    }
    :sun(sun) => trace_sun(edit self, sun)
  }

  add_matte(edit self, rows, Tint(light, 100, style.bands))
  if style.shine > 0 {
    add_gloss(edit self, rows, Tint(light, style.shine, style.bands), style.polish)
  }
}

// Sets the rays of the rows that the lamp may reach, and returns those rows.
simd fn trace_lamp(edit tile: Tile, lamp: Lamp) -> Rows {
  (across, down) = (axis(lamp.x - tile.left, lamp), axis(lamp.y - tile.top, lamp))
  height = i16(lamp.height)
  rows = Rows {
    first: max(lamp.y - lamp.radius + 1 - tile.top, 0),
    end: min(lamp.y + lamp.radius - tile.top, tile_height),
  }

  for row in rows.first..rows.end {
    edit rays = tile.strips[row].rays
    for k in 0..tile_width {
      stretch = min(across.stretches[k], down.stretches[row])
      x = across.offsets[k] *% stretch
      y = down.offsets[row] *% stretch
      z = height *% stretch
      rays.direction.x[k] = x
      rays.direction.y[k] = y
      rays.direction.z[k] = z
      rays.correction[k] = length_correction(x, y, z)
      left = (~across.squared_ratios[k]).saturating_sub(down.squared_ratios[row])
      rays.arriving[k] = scale(left, left)
    }
  }

  rows
}

// `offset` is how far the lamp is past the tile's first column or row.
inline fn axis(offset: Int, lamp: Lamp) -> Axis {
  require -max_distance <= offset <= max_offset, lamp.radius > 0

  nearby = stretches[max_offset - offset..][..tile_width]
  height_stretch = stretches[max_offset + lamp.height]
  (first, radius) = (i16(offset), i16(lamp.radius))
  step = 0xffff_ffff / u32(lamp.radius)

  // distance * step >> 16 is done in halves, so that it stays in 16-bit lanes.
  (step_high, step_low) = (u16(step >> 16), u16.wrap(step))
  var out = Axis {
    offsets: [0; tile_width],
    stretches: [0; tile_width],
    squared_ratios: [0; tile_width],
  }

  for k in 0..tile_width {
    out.offsets[k] = first -% i16(k)
    out.stretches[k] = min(nearby[k], height_stretch)
    distance = out.offsets[k].abs()
    ratio = distance *% step_high +% scale(distance, step_low)
    out.squared_ratios[k] = if distance >= u16(radius) { 65_535 } else { scale(ratio, ratio) }
  }

  out
}

simd fn narrow_to_beam(edit tile: Tile, rows: Rows, beam: Beam) {
  (first_x, first_y) = (i16(beam.first.x), i16(beam.first.y))
  (second_x, second_y) = (i16(beam.second.x), i16(beam.second.y))
  gain = u16(beam.gain)
  fade_depth = 65_535 / gain
  for row in rows.first..rows.end {
    edit rays = tile.strips[row].rays
    for k in 0..tile_width {
      (x, y) = (rays.direction.x[k], rays.direction.y[k])
      first = high(x, first_x) +% high(y, first_y)
      second = high(x, second_x) +% high(y, second_y)
      depth = u16.wrap(corrected(max(min(first, second), 0), rays.correction[k]))
      t = if depth > fade_depth { 65_535 } else { depth *% gain }
      square = scale(t, t)
      rays.arriving[k] = scale(rays.arriving[k], square +% (scale(square, ~t) <<% 1))
    }
  }
}

simd fn trace_sun(edit tile: Tile, sun: Sun) -> Rows {
  (x, y, z) = (i16(sun.x), i16(sun.y), i16(sun.z))
  correction = length_correction(x, y, z)
  for edit strip in tile.strips {
    for k in 0..tile_width {
      strip.rays.direction.x[k] = x
      strip.rays.direction.y[k] = y
      strip.rays.direction.z[k] = z
      strip.rays.correction[k] = correction
      strip.rays.arriving[k] = 65_535
    }
  }

  Rows { first: 0, end: tile_height }
}

simd fn add_matte(edit tile: Tile, rows: Rows, tint: Tint) {
  for row in rows.first..rows.end {
    edit strip = tile.strips[row]
    var strength: UnsignedRow = [0; tile_width]
    for k in 0..tile_width {
      facing = corrected(dot(strip.rays.direction, strip.normals, k), strip.rays.correction[k])
      strength[k] = scale(u16(facing.clamp(0, 16_383)) << 2, strip.rays.arriving[k])
    }

    accumulate(edit strip.matte, strength, tint)
  }
}

simd fn add_gloss(edit tile: Tile, rows: Rows, tint: Tint, polish: Polish) {
  (rim, gain) = (i16(16_383 - 16_383 / polish), u16(4 * polish))
  for row in rows.first..rows.end {
    edit strip = tile.strips[row]
    var strength: UnsignedRow = [0; tile_width]
    for k in 0..tile_width {
      // The product can wrap, but the difference fits, so it comes out right.
      product = times(dot(strip.rays.direction, strip.normals, k), strip.normals.z[k]) *% 4
      mirrored = corrected(product -% (strip.rays.direction.z[k] >> 1), strip.rays.correction[k])
      t = u16.wrap(max(min(mirrored, 16_383), rim) -% rim) *% gain
      strength[k] = scale(scale(t, t), strip.rays.arriving[k])
    }

    accumulate(edit strip.gloss, strength, tint)
  }
}

inline fn dot(a: Vectors, b: Vectors, k: Int) -> i16 {
  times(a.x[k], b.x[k]) +% times(a.y[k], b.y[k]) +% times(a.z[k], b.z[k])
}

inline fn accumulate(edit totals: Totals, strength: UnsignedRow, tint: Tint) {
  var banded = strength
  if tint.half_bands > 0 {
    for k in 0..tile_width {
      banded[k] = ((scale(strength[k], tint.half_bands) +% 1) >> 1) *% tint.band_size
    }
  }

  for channel in 0..3 {
    for k in 0..tile_width {
      totals[channel][k] = totals[channel][k].saturating_add(scale(banded[k], tint.power[channel]))
    }
  }
}
