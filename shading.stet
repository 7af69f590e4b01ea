// Adds up the light on one tile, a block at a time. plain.stet explains the formulas.
import masks
import ./blocks {
  Index, Selection, block_height, block_width, tile_blocks, tile_columns, tile_height, tile_rows,
  tile_width,
}
import ./lanes { Row, UnsignedRow, corrected, high, length_correction, scale, times }
import ./lights { Light, Style, max_distance }

pub data Vectors { x: Row = [0; lanes.count], y: Row = [0; lanes.count], z: Row = [0; lanes.count] }

// Red, green and blue light, in sixteenths of a step of color. Adding stops at the lane's limit,
// which gives the same total in any order, since no light is negative.
pub type Totals = [UnsignedRow; 3]

// The way that a block's pixels face, and the light that has fallen on them so far.
pub data Block {
  normals: Vectors = Vectors {},
  matte: Totals = [[0; lanes.count]; 3],
  gloss: Totals = [[0; lanes.count]; 3],
}

// What a lamp's formulas need to know about 32 columns or rows.
data Axis {
  offsets: Row = [0; lanes.count],
  stretches: Row = [0; lanes.count],
  squared_ratios: UnsignedRow = [0; lanes.count],
}

// A tile is small enough to stay in the first-level cache while all of its lights are added.
pub type Tile { pub blocks: [Block; tile_blocks], columns: [Axis; 2], rows: [Axis; tile_rows] }

pub inline fn Tile.new() -> Tile {
  Tile { blocks: [Block {}; tile_blocks], columns: [Axis {}; 2], rows: [Axis {}; tile_rows] }
}

// Where a tile is in the world, and which of its blocks are wanted.
pub data Spot { left: Int, top: Int, wanted: Selection }

// A style, as the lanes use it. `half_bands` is twice the number of bands, or 0 for smooth light.
// A lamp adds nothing where 1 - distance² / radius² is below `faintest`, in Q16.
pub data Look {
  shine: u32,
  rim: i16,
  polish_gain: u16,
  half_bands: u16,
  band_size: u16,
  faintest: u16,
}

pub fn Look.new(style: Style) -> Look {
  bands = style.bands else 0
  Look {
    shine: u32(style.shine),
    rim: i16(16_383 - 16_383 / style.polish),
    polish_gain: u16(4 * style.polish),
    half_bands: u16(2 * bands),
    band_size: u16(65_535 / max(bands, 1)),
    faintest: if bands == 0 { 256 } else { u16(((1 << 31) / bands).isqrt()) },
  }
}

// A light's red, green and blue at full strength.
data Tint { matte: [u16; 3], gloss: [u16; 3] }

inline fn Tint.new(light: Light, look: Look) -> Tint {
  var tint = Tint { matte: [0; 3], gloss: [0; 3] }
  for channel in 0..3 {
    power = 16 * u32(light.color[channel]) * u32(light.intensity) / 100
    tint.matte[channel] = u16.wrap(power)
    tint.gloss[channel] = u16.wrap(power *% look.shine / 100)
  }

  tint
}

// Where one light is, as each pixel of a block sees it, and how much of it gets that far.
data Rays {
  direction: Vectors = Vectors {},
  correction: Row = [0; lanes.count],
  arriving: UnsignedRow = [0; lanes.count],
}

// The furthest that a pixel can be from a lamp, along one axis, if the lamp reaches its tile.
const max_offset = max_distance + tile_width

// For each offset from -max_offset up, the most that it can be multiplied by and still fit in a
// lane. A tile's columns are neighbors here, so a load stands in for 32 divisions.
const stretches: List<i16> =
  List.filled_by(2 * max_offset + 1, i => { i16(32_767 / max((i - max_offset).abs(), 1)) })

// A lamp, as one tile sees it. x and y are how far it is past the tile's first column and row.
data Lamp {
  x: i16,
  y: i16,
  radius: u16,
  height: i16,
  height_stretch: i16,
  step_high: u16,
  step_low: u16,
}

inline fn Lamp.new(light: Light, spot: Spot) -> Lamp {
  // distance * step >> 16 is done in halves, so that it stays in 16-bit lanes.
  step = 0xffff_ffff / u32(light.place[2])
  Lamp {
    x: i16(light.place[0] - spot.left),
    y: i16(light.place[1] - spot.top),
    radius: u16(light.place[2]),
    height: i16(light.place[3]),
    height_stretch: stretches[max_offset + Int(light.place[3])],
    step_high: u16(step >> 16),
    step_low: u16.wrap(step),
  }
}

// The light must be one that may reach the tile.
pub inline fn Tile.add(edit self, light: Light, spot: Spot, look: Look) {
  if light.kind is :sun {
    add_sun(edit self, light, spot, look)
  } else {
    add_lamp(edit self, light, spot, look)
  }
}

simd fn add_sun(edit tile: Tile, light: Light, spot: Spot, look: Look) {
  (x, y, z) = (light.components[0], light.components[1], light.components[2])
  rays = Rays {
    direction: Vectors { x: [x; lanes.count], y: [y; lanes.count], z: [z; lanes.count] },
    correction: [length_correction(x, y, z); lanes.count],
    arriving: [65_535; lanes.count],
  }

  tint = Tint(light, look)
  blocks.each_of(spot.wanted, index => shade(edit tile.blocks[index], rays, tint, look))
}

simd fn add_lamp(edit tile: Tile, light: Light, spot: Spot, look: Look) {
  lamp = Lamp(light, spot)
  var reached = spot.wanted & within_radius(lamp, look)
  if light.kind is :cone {
    reached &= partly_inside(lamp, light.components[0], light.components[1])
    reached &= partly_inside(lamp, light.components[2], light.components[3])
  }

  tile.columns[0] = axis(lamp.x, lamp)
  tile.columns[1] = axis(lamp.x -% lanes.count, lamp)
  down = axis(lamp.y, lamp)
  for row in 0..tile_rows {
    for k in 0..lanes.count {
      from = block_height * row + k / block_width
      tile.rows[row].offsets[k] = down.offsets[from]
      tile.rows[row].stretches[k] = down.stretches[from]
      tile.rows[row].squared_ratios[k] = ~down.squared_ratios[from]
    }
  }

  tint = Tint(light, look)
  if light.kind is :cone {
    blocks.each_of(reached, index => {
      var rays = trace_lamp(tile, index, lamp)
      narrow_to_beam(edit rays, light)
      shade(edit tile.blocks[index], rays, tint, look)
    })
  } else {
    blocks.each_of(reached, index => {
      rays = trace_lamp(tile, index, lamp)
      shade(edit tile.blocks[index], rays, tint, look)
    })
  }
}

// Where each block is in its tile.
const block_lefts: [i16; tile_blocks] = corners(block_width, 0)
const block_tops: [i16; tile_blocks] = corners(0, block_height)

fn corners(per_column: Int, per_row: Int) -> [i16; tile_blocks] {
  var out = [i16(0); tile_blocks]
  for index in 0..tile_blocks {
    out[index] = i16(index % tile_columns * per_column + index / tile_columns * per_row)
  }

  out
}

// The blocks whose nearest pixel may get enough light to show.
inline fn within_radius(lamp: Lamp, look: Look) -> Selection {
  var selection = u64(0)
  for half in 0..2 {
    bits = masks.bitmask_x32(k => {
      across = gap(lamp.x -% block_lefts[k], block_width)
      down = gap(lamp.y -% block_tops[32 * half + k], block_height)
      (x, y) =
        (min(across, lamp.radius) *% lamp.step_high, min(down, lamp.radius) *% lamp.step_high)
      (~look.faintest).saturating_sub(scale(x, x)) >= scale(y, y)
    })

    selection |= u64(bits) <<% (32 * half)
  }

  selection
}

// How far a lamp is from a run of pixels, when it's `offset` past the first of them.
inline fn gap(offset: i16, size: i16) -> u16 {
  u16.wrap(max(max(0 -% offset, offset -% (size -% 1)), 0))
}

// The blocks whose deepest corner may be inside an edge.
inline fn partly_inside(lamp: Lamp, edge_x: i16, edge_y: i16) -> Selection {
  x = if edge_x > 0 { lamp.x } else { lamp.x -% (block_width - 1) }
  y = if edge_y > 0 { lamp.y } else { lamp.y -% (block_height - 1) }
  var selection = u64(0)
  for half in 0..2 {
    bits = masks.bitmask_x32(k => {
      across = x *% 4 -% 4 *% block_lefts[k]
      down = y *% 4 -% 4 *% block_tops[32 * half + k]
      high(down, edge_y) > -2 -% high(across, edge_x)
    })

    selection |= u64(bits) <<% (32 * half)
  }

  selection
}

// `offset` is how far the lamp is past the first column or row.
inline fn axis(offset: i16, lamp: Lamp) -> Axis {
  nearby = stretches[max_offset - Int(offset)..][..lanes.count]
  var out = Axis {}
  for k in 0..lanes.count {
    out.offsets[k] = offset -% i16(k)
    out.stretches[k] = min(nearby[k], lamp.height_stretch)
    distance = min(out.offsets[k].abs(), lamp.radius)
    ratio = distance *% lamp.step_high +% scale(distance, lamp.step_low)
    out.squared_ratios[k] = scale(ratio, ratio)
  }

  out
}

inline fn trace_lamp(tile: Tile, index: Index, lamp: Lamp) -> Rays {
  across = tile.columns[index / 4 % 2]
  first = block_width * (index % 4)
  down = tile.rows[index / tile_columns]
  var rays = Rays {}
  for k in 0..lanes.count {
    column = first + k % block_width
    stretch = min(across.stretches[column], down.stretches[k])
    x = across.offsets[column] *% stretch
    y = down.offsets[k] *% stretch
    z = lamp.height *% stretch
    rays.direction.x[k] = x
    rays.direction.y[k] = y
    rays.direction.z[k] = z
    rays.correction[k] = lanes.correction_for(high(z, z) -% 30_720 +% high(x, x) +% high(y, y))
    left = down.squared_ratios[k].saturating_sub(across.squared_ratios[column])
    rays.arriving[k] = scale(left, left)
  }

  rays
}

inline fn narrow_to_beam(edit rays: Rays, cone: Light) {
  edges = cone.components
  fade_depth = 65_535 / cone.gain
  for k in 0..lanes.count {
    (x, y) = (rays.direction.x[k], rays.direction.y[k])
    first = high(x, edges[0]) +% high(y, edges[1])
    second = high(x, edges[2]) +% high(y, edges[3])
    depth = u16.wrap(corrected(max(min(first, second), 0), rays.correction[k]))
    t = if depth > fade_depth { 65_535 } else { depth *% cone.gain }
    square = scale(t, t)
    rays.arriving[k] = scale(rays.arriving[k], square +% (scale(square, ~t) <<% 1))
  }
}

inline fn shade(edit block: Block, rays: Rays, tint: Tint, look: Look) {
  var dots: Row = [0; lanes.count], strength: UnsignedRow = [0; lanes.count]
  for k in 0..lanes.count {
    dots[k] = dot(rays.direction, block.normals, k)
    facing = corrected(dots[k], rays.correction[k])
    strength[k] = scale(u16(facing.clamp(0, 16_383)) << 2, rays.arriving[k])
  }

  accumulate(edit block.matte, strength, tint.matte, look)
  if look.shine == 0 { return }
  for k in 0..lanes.count {
    // The product can wrap, but the difference fits, so it comes out right.
    product = times(dots[k], block.normals.z[k]) *% 4
    mirrored = corrected(product -% (rays.direction.z[k] >> 1), rays.correction[k])
    t = u16.wrap(max(min(mirrored, 16_383), look.rim) -% look.rim) *% look.polish_gain
    strength[k] = scale(scale(t, t), rays.arriving[k])
  }

  accumulate(edit block.gloss, strength, tint.gloss, look)
}

inline fn dot(a: Vectors, b: Vectors, k: Int) -> i16 {
  times(a.x[k], b.x[k]) +% times(a.y[k], b.y[k]) +% times(a.z[k], b.z[k])
}

inline fn accumulate(edit totals: Totals, strength: UnsignedRow, power: [u16; 3], look: Look) {
  var banded = strength
  if look.half_bands > 0 {
    for k in 0..lanes.count {
      banded[k] = u16((u32(scale(strength[k], look.half_bands)) + 1) >> 1) *% look.band_size
    }
  }

  for channel in 0..3 {
    for k in 0..lanes.count {
      totals[channel][k] = totals[channel][k].saturating_add(scale(banded[k], power[channel]))
    }
  }
}
