// Traces a lamp's or a cone's light to the blocks of one tile. plain.stet explains the formulas.
part proofs/lamps

import masks
import ./blocks {
  Index, Selection, block_height, block_lefts, block_tops, block_width, column_of, row_of,
  tile_blocks, tile_height, tile_rows, tile_width,
}
import ./lanes { Row, UnsignedRow, Vectors, high, middle_square, scale }
import ./lights { Beam, Edge, Light, is_in_circle, max_distance }
import ./plain { Vector }
import ./proofs/bounds { square_of }
import ./proofs/shares { beam_depth, fade, lamp_ray, nearness, smoothed, squared_ratio }

// Where one light is, as each pixel of a block sees it, and how much of it gets that far.
pub data Rays {
  direction: Vectors = Vectors {},
  squared_lengths: Row = [0; lanes.count],
  arriving: UnsignedRow = [0; lanes.count],
}

// One lane has the plain version's ray, for a pixel that the lamp is x and y past. Its direction
// doesn't matter outside the lamp's circle.
pub spec fn Rays.has_ray(self, k: Int, lamp: TileLamp, x: Int, y: Int) -> Bool {
  require 0 <= k < lanes.count

  is_ray(@direction.at(k), @squared_lengths[k], @arriving[k], lamp, x, y)
}

// The furthest that a pixel can be from a lamp, along one axis, if the lamp reaches its tile.
const max_offset = max_distance + tile_width

// For each offset from -max_offset up, the most that it can be multiplied by and still fit in a
// lane. A tile's columns are neighbors here, so a load stands in for 32 divisions.
const stretches: List<i16> =
  List.filled_by(2 * max_offset + 1, i => { i16(32_767 / max((i - max_offset).abs(), 1)) })

// A lamp, as one tile sees it. x and y are how far it is past the tile's first column and row.
pub type TileLamp {
  pub readonly x: i16,
  pub readonly y: i16,
  pub readonly radius: u16,
  pub readonly height: i16,
  height_stretch: i16,
  step_high: u16,
  step_low: u16,
}
  claim is_beside_tile(@x, @y, @radius), 1 <= @height <= max_distance
  claim @height_stretch == 32_767 / @height
  claim 65_536 * @step_high + @step_low == 0xffff_ffff / @radius

// The lamp's bounding square touches the tile.
pub spec fn is_beside_tile(x: Int, y: Int, radius: Int) -> Bool {
  1 <= radius <= max_distance
    and -radius < x < tile_width + radius
    and -radius < y < tile_height + radius
}

internal inline fn TileLamp.new(light: Light, left: Int, top: Int) -> TileLamp {
  proved require is_beside_tile(light.place().x - left, light.place().y - top, light.place().radius)
  claim never panics
  claim result.x == light.place().x - left, result.y == light.place().y - top
  claim result.radius == light.place().radius, result.height == light.place().height

  place = light.place()
  proof stretch_is_listed(place.height)

  // distance * step >> 16 is done in halves, so that it stays in 16-bit lanes.
  step = 0xffff_ffff / u32(place.radius)
  TileLamp {
    x: i16(place.x - left),
    y: i16(place.y - top),
    radius: u16(place.radius),
    height: i16(place.height),
    height_stretch: stretches[max_offset + Int(place.height)],
    step_high: u16(step >> 16),
    step_low: u16.wrap(step),
  }
}

// The blocks where 1 - distance² / radius² may be as high as `faintest`, in Q16.
internal inline fn TileLamp.blocks_within(self, faintest: u16) -> Selection {
  proved require faintest > 0
  claim never panics
  claim every index in 0..tile_blocks { has_bit32(result, index) or @is_below(faintest, index) }

  masks.bitmask_x32(k => @may_be_within(faintest, k))
}

pub spec fn TileLamp.is_below(self, faintest: Int, index: Int) -> Bool {
  opaque

  every k in 0..lanes.count {
    nearness(@x - column_of(index, k), @y - row_of(index, k), @radius) < faintest
  }
}

inline fn TileLamp.may_be_within(self, faintest: u16, index: Index) -> Bool {
  claim never panics
  claim if faintest > 0 { result or @is_below(faintest, index) }

  x = @least_ratio(gap(@x -% block_lefts[index], block_width))
  y = @least_ratio(gap(@y -% block_tops[index], block_height))

  // Halving keeps the sum in 16 bits.
  (x >> 1) +% (y >> 1) <= ~faintest >> 1
}

// distance² / radius², rounded down further than for any pixel that's at least this far away.
inline fn TileLamp.least_ratio(self, distance: u16) -> u16 {
  claim every further in distance..65_536 { result <= squared_ratio(further, @radius) }

  ratio = min(distance, @radius) *% @step_high
  prove every further in distance..65_536 {
    scale(ratio, ratio) <= squared_ratio(further, @radius)
  } by {
    least_ratio_is_least(self, distance, further)
  }

  scale(ratio, ratio)
}

// How far a lamp is from a run of pixels, when it's `offset` past the first of them.
inline fn gap(offset: i16, size: i16) -> u16 {
  u16.wrap(max(max(0 -% offset, offset -% (size -% 1)), 0))
}

// The blocks that have a pixel inside the lamp's circle, however faintly it's lit.
pub inline fn TileLamp.blocks_in_circle(self) -> Selection {
  claim never panics
  claim every index in 0..tile_blocks { has_bit32(result, index) or @is_beyond(index) }

  masks.bitmask_x32(k => @may_be_in_circle(k))
}

pub spec fn TileLamp.is_beyond(self, index: Int) -> Bool {
  opaque

  every k in 0..lanes.count {
    not is_in_circle(@x - column_of(index, k), @y - row_of(index, k), @radius)
  }
}

inline fn TileLamp.may_be_in_circle(self, index: Index) -> Bool {
  claim never panics
  claim result or @is_beyond(index)

  x = u32(gap(@x -% block_lefts[index], block_width))
  y = u32(gap(@y -% block_tops[index], block_height))
  prove every k in 0..lanes.count {
    (across, down) = (@x - column_of(index, k), @y - row_of(index, k))
    Int(x) * x + Int(y) * y <= across * across + down * down
  } by {
    nearer_has_smaller_square(x, @x - column_of(index, k))
    nearer_has_smaller_square(y, @y - row_of(index, k))
  }

  x * x +% y * y < u32(@radius) * u32(@radius)
}

// The blocks whose deepest corner may be inside one of a cone's edges.
pub inline fn TileLamp.blocks_inside(self, edge: Edge) -> Selection {
  claim never panics
  claim every index in 0..tile_blocks { has_bit32(result, index) or @is_outside(edge, index) }

  masks.bitmask_x32(k => @may_be_inside(edge, k))
}

pub spec fn TileLamp.is_outside(self, edge: Edge, index: Int) -> Bool {
  opaque

  every k in 0..lanes.count {
    edge.x * (@x - column_of(index, k)) + edge.y * (@y - row_of(index, k)) <= 0
  }
}

inline fn TileLamp.may_be_inside(self, edge: Edge, index: Index) -> Bool {
  claim never panics
  claim result or @is_outside(edge, index)

  x = if edge.x > 0 { @x } else { @x -% (block_width - 1) }
  y = if edge.y > 0 { @y } else { @y -% (block_height - 1) }
  (across, down) = (x -% block_lefts[index], y -% block_tops[index])
  proof block_is_listed(index)
  prove every k in 0..lanes.count { edge.y * (@y - row_of(index, k)) <= edge.y * down }
  prove across <<% 2 == 4 * across and down <<% 2 == 4 * down

  // Each product is rounded down, so a sum that's just above 0 can come out as -1.
  high(across <<% 2, i16(edge.x)) +% high(down <<% 2, i16(edge.y)) >= -1
}

// A ray's stretch is set by its longest component. If that's known for a whole tile, then most of
// the ray depends on just the pixel's column, or on just its row, and is worked out once for each.
pub type Lead = columns | rows | mixed

// Pixels beyond the radius get no light, so it doesn't matter what their stretch is.
pub inline fn TileLamp.lead(self) -> Lead {
  (nearest_x, furthest_x) = @span(@x, tile_width)
  (nearest_y, furthest_y) = @span(@y, tile_height)
  if nearest_x >= furthest_y { :columns } else if nearest_y >= furthest_x { :rows } else { :mixed }
}

inline fn TileLamp.span(self, offset: Int, size: Int) -> (Int, Int) {
  furthest = max(offset, size - 1 - offset)
  (max(furthest - (size - 1), @height), min(furthest, @radius))
}

// What a lamp's formulas need to know about some columns or rows.
data Axis<n> {
  // If this axis leads, these are already stretched.
  offsets: [i16; n] = [0; n],
  stretches: [i16; n] = [0; n],

  // distance² / radius² for rows, and 1 less that for columns.
  falloffs: [u16; n] = [0; n],

  // If this axis leads, each ray's z, and its squared length without the other axis.
  heights: [i16; n] = [0; n],
  squares: [i16; n] = [0; n],
}

const row_lanes = tile_rows * lanes.count

// The parts of a lamp's formulas that depend on just a column or a row. A block's columns are
// repeated down it as they're loaded, at no cost, but its rows are stored for every lane.
pub type Axes { columns: Axis<tile_width>, rows: Axis<row_lanes> }

pub inline fn Axes.new() -> Axes { Axes { columns: Axis {}, rows: Axis {} } }

pub spec fn Axes.are_set(self, lamp: TileLamp, lead: Lead) -> Bool {
  opaque

  (every column in 0..tile_width { @has_column(column, lamp, lead) })
    and (every lane in 0..row_lanes { @has_row(lane, lamp, lead) })
}

pub inline fn Axes.set(edit self, lamp: TileLamp, lead: Lead) {
  claim never panics
  claim @are_set(lamp, lead)

  for half in 0..2 {
    invariant every j in 0..lanes.count * half { @has_column(j, lamp, lead) }

    across = lamp.axis(lamp.x -% i16(lanes.count * half), lead is :columns)
    for k in 0..lanes.count {
      column = lanes.count * half + k
      @columns.offsets[column] = across.offsets[k]
      @columns.falloffs[column] = ~across.falloffs[k]
      if lead is not :rows { @columns.stretches[column] = across.stretches[k] }
      if lead is :columns {
        @columns.heights[column] = across.heights[k]
        @columns.squares[column] = across.squares[k]
      }
    }
  }

  down = lamp.axis(lamp.y, lead is :rows)
  for row in 0..tile_rows {
    invariant every j in 0..lanes.count * row { @has_row(j, lamp, lead) }

    for k in 0..lanes.count {
      (lane, from) = (lanes.count * row + k, block_height * row + k / block_width)
      @rows.offsets[lane] = down.offsets[from]
      @rows.falloffs[lane] = down.falloffs[from]
      if lead is not :columns { @rows.stretches[lane] = down.stretches[from] }
      if lead is :rows {
        @rows.heights[lane] = down.heights[from]
        @rows.squares[lane] = down.squares[from]
      }
    }
  }
}

// `first` is how far the lamp is past the first column or row.
inline fn TileLamp.axis(self, first: i16, is_leading: Bool) -> Axis<32> {
  proved require -max_distance - lanes.count <= first <= max_offset
  claim never panics
  claim every k in 0..lanes.count {
    result.holds(k, self, first - k, is_leading, false)
      and result.falloffs[k] == @falloff_at(first - k)
  }

  nearby = stretches[max_offset - Int(first)..][..lanes.count]
  var axis = Axis<32> {}
  for k in 0..lanes.count {
    (offset, stretch) = (first -% i16(k), min(nearby[k], @height_stretch))
    (along, z) = (offset *% stretch, @height *% stretch)
    proof stretch_is_listed(k - first)
    proof axis_is_exact(self, offset, stretch)
    axis.offsets[k] = if is_leading { along } else { offset }
    axis.stretches[k] = stretch
    axis.heights[k] = z
    axis.squares[k] = high(z, z) -% middle_square +% high(along, along)
    axis.falloffs[k] = @falloff(offset)
  }

  axis
}

// At the radius this comes to 65,534 and not 65,535, but what's left squares to 0 either way.
inline fn TileLamp.falloff(self, offset: i16) -> u16 {
  claim never panics
  claim result == @falloff_at(offset)

  distance = min(offset.abs(), @radius)
  ratio = distance *% @step_high +% scale(distance, @step_low)
  proof ratio_fits(self, distance)
  prove ratio == (Int(distance) * (0xffff_ffff / Int(@radius))) >> 16
  proof unfold @falloff_at(offset)
  proof unfold squared_ratio(offset.abs(), @radius)
  scale(ratio, ratio)
}

pub inline fn Axes.rays(self, index: Index, lamp: TileLamp, lead: Lead) -> Rays {
  claim never panics
  claim if @are_set(lamp, lead) and lead == lamp.lead() {
    every k in 0..lanes.count {
      result.has_ray(k, lamp, lamp.x - column_of(index, k), lamp.y - row_of(index, k))
    }
  }

  (first_column, first_lane) = (blocks.left_of(index), blocks.lanes_above(index))
  var rays = Rays {}
  for k in 0..lanes.count {
    (column, lane) = (first_column + k % block_width, first_lane + k)
    (x, y, z, squared, arriving) = @ray(column, lane, lamp, lead)
    rays.direction.x[k] = x
    rays.direction.y[k] = y
    rays.direction.z[k] = z
    rays.squared_lengths[k] = squared
    rays.arriving[k] = arriving
  }

  rays
}

// One lane of `rays`: its direction, its squared length, and how much light arrives.
inline fn Axes.ray(
  self,
  column: Int,
  lane: Int,
  lamp: TileLamp,
  lead: Lead,
) -> (i16, i16, i16, i16, u16) {
  spec across = lamp.x - column
  spec down = lamp.y - lane / block_width

  proved require 0 <= column < tile_width, 0 <= lane < row_lanes
  claim never panics
  claim if @are_set(lamp, lead) and lead == lamp.lead() {
    is_ray(Vector { x: result.0, y: result.1, z: result.2 }, result.3, result.4, lamp, across, down)
  }

  var x = @columns.offsets[column], y = @rows.offsets[lane], z = i16(0), squared = i16(0)
  match lead {
    :columns => {
      y *%= @columns.stretches[column]
      (z, squared) = (@columns.heights[column], @columns.squares[column] +% high(y, y))
    }
    :rows => {
      x *%= @rows.stretches[lane]
      (z, squared) = (@rows.heights[lane], @rows.squares[lane] +% high(x, x))
    }
    :mixed => {
      stretch = min(@columns.stretches[column], @rows.stretches[lane])
      (x, y, z) = (x *% stretch, y *% stretch, lamp.height *% stretch)
      squared = high(z, z) -% middle_square +% high(x, x) +% high(y, y)
    }
  }

  left = @columns.falloffs[column].saturating_sub(@rows.falloffs[lane])
  proof if @are_set(lamp, lead) and lead == lamp.lead() {
    prove @has_column(column, lamp, lead) and @has_row(lane, lamp, lead)

    fade_is_exact(lamp, across, down, left)
    if scale(left, left) > 0 or is_in_circle(across, down, lamp.radius) {
      stretch_is_shared(lamp, across, down)
      spec ray = lamp_ray(across, down, lamp.height)
      prove x == ray.x and y == ray.y and z == ray.z
    }
  }

  (x, y, z, squared, scale(left, left))
}

// How far inside a cone's nearer edge each ray is, times the ray's length.
pub inline fn Rays.depths(self, cone: Light) -> Row {
  claim never panics
  claim every k in 0..lanes.count { result[k] == beam_depth(cone.beam(), @direction.at(k)) }

  Beam { first, second, .. } = cone.beam()
  var depths: Row = [0; lanes.count]
  for k in 0..lanes.count {
    (x, y) = (@direction.x[k], @direction.y[k])
    depths[k] = max(min(depth_inside(first, x, y), depth_inside(second, x, y)), 0)
  }

  depths
}

inline fn depth_inside(edge: Edge, x: i16, y: i16) -> i16 {
  high(x, i16(edge.x)) +% high(y, i16(edge.y))
}

// Goes from 0 at a cone's edge to 1 inside it.
pub inline fn inside_beam(depth: i16, gain: u16) -> u16 {
  require gain > 0
  claim never panics
  claim result == smoothed(min(u16.wrap(depth) * gain, 65_535))

  t = if u16.wrap(depth) > 65_535 / gain { 65_535 } else { u16.wrap(depth) *% gain }
  square = scale(t, t)
  square +% (scale(square, ~t) <<% 1)
}
