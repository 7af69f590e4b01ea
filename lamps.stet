// Traces a lamp's or a cone's light to the blocks of one tile. plain.stet explains the formulas.
import masks
import ./blocks {
  Index, Selection, block_height, block_width, tile_columns, tile_height, tile_rows, tile_width,
}
import ./lanes { Row, UnsignedRow, Vectors, high, middle_square, scale }
import ./lights { Light, max_distance }

// Where one light is, as each pixel of a block sees it, and how much of it gets that far.
pub data Rays {
  direction: Vectors = Vectors {},
  squared_lengths: Row = [0; lanes.count],
  arriving: UnsignedRow = [0; lanes.count],
}

// The furthest that a pixel can be from a lamp, along one axis, if the lamp reaches its tile.
const max_offset = max_distance + tile_width

// For each offset from -max_offset up, the most that it can be multiplied by and still fit in a
// lane. A tile's columns are neighbors here, so a load stands in for 32 divisions.
const stretches: List<i16> =
  List.filled_by(2 * max_offset + 1, i => { i16(32_767 / max((i - max_offset).abs(), 1)) })

// A lamp, as one tile sees it. x and y are how far it is past the tile's first column and row.
pub type Lamp {
  x: i16,
  y: i16,
  radius: u16,
  height: i16,
  height_stretch: i16,
  step_high: u16,
  step_low: u16,
}

// The light must be a lamp or a cone that may reach the tile with this corner.
pub inline fn Lamp.new(light: Light, left: Int, top: Int) -> Lamp {
  // distance * step >> 16 is done in halves, so that it stays in 16-bit lanes.
  step = 0xffff_ffff / u32(light.place[2])
  Lamp {
    x: i16(light.place[0] - left),
    y: i16(light.place[1] - top),
    radius: u16(light.place[2]),
    height: i16(light.place[3]),
    height_stretch: stretches[max_offset + Int(light.place[3])],
    step_high: u16(step >> 16),
    step_low: u16.wrap(step),
  }
}

// Where each block is in its tile.
const block_lefts: Row = blocks.numbered(index => index % tile_columns * block_width)
const block_tops: Row = blocks.numbered(index => index / tile_columns * block_height)

// The blocks where 1 - distance² / radius² may be as high as `faintest`, in Q16.
pub inline fn Lamp.blocks_within(self, faintest: u16) -> Selection {
  // Halving keeps the sum in 16 bits.
  most = ~faintest >> 1
  masks.bitmask_x32(k => {
    x = min(gap(@x -% block_lefts[k], block_width), @radius) *% @step_high
    y = min(gap(@y -% block_tops[k], block_height), @radius) *% @step_high
    (scale(x, x) >> 1) +% (scale(y, y) >> 1) <= most
  })
}

// How far a lamp is from a run of pixels, when it's `offset` past the first of them.
inline fn gap(offset: i16, size: i16) -> u16 {
  u16.wrap(max(max(0 -% offset, offset -% (size -% 1)), 0))
}

// The blocks whose deepest corner may be inside one of a cone's edges.
pub inline fn Lamp.blocks_inside(self, edge_x: i16, edge_y: i16) -> Selection {
  x = if edge_x > 0 { @x } else { @x -% (block_width - 1) }
  y = if edge_y > 0 { @y } else { @y -% (block_height - 1) }

  // Each product is rounded down, so a sum that's just above 0 can come out as -1.
  masks.bitmask_x32(k => {
    high((x -% block_lefts[k]) <<% 2, edge_x) +% high((y -% block_tops[k]) <<% 2, edge_y) >= -1
  })
}

// A ray's stretch is set by its longest component. If that's known for a whole tile, then most of
// the ray depends on just the pixel's column, or on just its row, and is worked out once for each.
pub type Lead = columns | rows | mixed

// Pixels beyond the radius get no light, so it doesn't matter what their stretch is.
pub inline fn Lamp.lead(self) -> Lead {
  (nearest_x, furthest_x) = @span(@x, tile_width)
  (nearest_y, furthest_y) = @span(@y, tile_height)
  if nearest_x >= furthest_y { :columns } else if nearest_y >= furthest_x { :rows } else { :mixed }
}

inline fn Lamp.span(self, offset: Int, size: Int) -> (Int, Int) {
  furthest = max(offset, size - 1 - offset)
  (max(furthest - (size - 1), @height), min(furthest, @radius))
}

// What a lamp's formulas need to know about some columns or rows.
data Axis<n> {
  // If this axis leads, these are already stretched.
  offsets: [i16; n] = [0; n],
  stretches: [i16; n] = [0; n],

  // distance² / radius² for rows, and 1 less that for columns.
  falloffs: [u16; n] = [0; n],

  // If this axis leads, each ray's z, and its squared length without the other axis.
  heights: [i16; n] = [0; n],
  squares: [i16; n] = [0; n],
}

const row_lanes = tile_rows * lanes.count

// The parts of a lamp's formulas that depend on just a column or a row. A block's columns are
// repeated down it as they're loaded, at no cost, but its rows are stored for every lane.
pub type Axes { columns: Axis<tile_width>, rows: Axis<row_lanes> }

pub inline fn Axes.new() -> Axes { Axes { columns: Axis {}, rows: Axis {} } }

pub inline fn Axes.set(edit self, lamp: Lamp, lead: Lead) {
  for half in 0..2 {
    across = lamp.axis(lamp.x -% i16(lanes.count * half), lead is :columns)
    for k in 0..lanes.count {
      column = lanes.count * half + k
      @columns.offsets[column] = across.offsets[k]
      @columns.falloffs[column] = ~across.falloffs[k]
      if lead is not :rows { @columns.stretches[column] = across.stretches[k] }
      if lead is :columns {
        @columns.heights[column] = across.heights[k]
        @columns.squares[column] = across.squares[k]
      }
    }
  }

  down = lamp.axis(lamp.y, lead is :rows)
  for row in 0..tile_rows {
    for k in 0..lanes.count {
      (lane, from) = (lanes.count * row + k, block_height * row + k / block_width)
      @rows.offsets[lane] = down.offsets[from]
      @rows.falloffs[lane] = down.falloffs[from]
      if lead is not :columns { @rows.stretches[lane] = down.stretches[from] }
      if lead is :rows {
        @rows.heights[lane] = down.heights[from]
        @rows.squares[lane] = down.squares[from]
      }
    }
  }
}

// `first` is how far the lamp is past the first column or row.
inline fn Lamp.axis(self, first: i16, is_leading: Bool) -> Axis<32> {
  nearby = stretches[max_offset - Int(first)..][..lanes.count]
  var axis = Axis<32> {}
  for k in 0..lanes.count {
    (offset, stretch) = (first -% i16(k), min(nearby[k], @height_stretch))
    (along, z) = (offset *% stretch, @height *% stretch)
    axis.offsets[k] = if is_leading { along } else { offset }
    axis.stretches[k] = stretch
    axis.heights[k] = z
    axis.squares[k] = high(z, z) -% middle_square +% high(along, along)

    // At the radius this comes to 65,534 and not 65,535, but what's left squares to 0 either way.
    distance = min(offset.abs(), @radius)
    ratio = distance *% @step_high +% scale(distance, @step_low)
    axis.falloffs[k] = scale(ratio, ratio)
  }

  axis
}

pub inline fn Axes.rays(self, index: Index, lamp: Lamp, lead: Lead) -> Rays {
  (first_column, first_lane) = (block_width * (index & 7), 4 * (index & 24))
  var rays = Rays {}
  for k in 0..lanes.count {
    (column, lane) = (first_column + k % block_width, first_lane + k)
    var x = @columns.offsets[column], y = @rows.offsets[lane], z = i16(0), squared = i16(0)
    match lead {
      :columns => {
        y *%= @columns.stretches[column]
        (z, squared) = (@columns.heights[column], @columns.squares[column] +% high(y, y))
      }
      :rows => {
        x *%= @rows.stretches[lane]
        (z, squared) = (@rows.heights[lane], @rows.squares[lane] +% high(x, x))
      }
      :mixed => {
        stretch = min(@columns.stretches[column], @rows.stretches[lane])
        (x, y, z) = (x *% stretch, y *% stretch, lamp.height *% stretch)
        squared = high(z, z) -% middle_square +% high(x, x) +% high(y, y)
      }
    }

    rays.direction.x[k] = x
    rays.direction.y[k] = y
    rays.direction.z[k] = z
    rays.squared_lengths[k] = squared
    left = @columns.falloffs[column].saturating_sub(@rows.falloffs[lane])
    rays.arriving[k] = scale(left, left)
  }

  rays
}

// How far inside a cone's nearer edge each ray is, times the ray's length.
pub inline fn Rays.depths(self, cone: Light) -> Row {
  edges = cone.components
  var depths: Row = [0; lanes.count]
  for k in 0..lanes.count {
    (x, y) = (@direction.x[k], @direction.y[k])
    first = high(x, edges[0]) +% high(y, edges[1])
    second = high(x, edges[2]) +% high(y, edges[3])
    depths[k] = max(min(first, second), 0)
  }

  depths
}

// Goes from 0 at a cone's edge to 1 inside it.
pub inline fn inside_beam(depth: i16, cone: Light) -> u16 {
  t = if u16.wrap(depth) > 65_535 / cone.gain { 65_535 } else { u16.wrap(depth) *% cone.gain }
  square = scale(t, t)
  square +% (scale(square, ~t) <<% 1)
}
