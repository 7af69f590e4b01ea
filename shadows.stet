// Works out which of a tile's pixels are hidden from one light. A wall's shadow is a convex shape
// with up to four straight sides, so a pixel is in it if four exact sums are all at least 0.
part proofs/shadows

import masks
import ./blocks {
  Index, Selection, block_height, block_width, column_of, row_of, tile_blocks, tile_height,
  tile_width, wide_block_lefts, wide_block_tops, wide_lane_columns, wide_lane_rows,
}
import ./corridors { Corridor }
import ./lanes
import ./lights { Component, Light, group_size }
import ./spots { Spot }
import ./surface { Distance }
import ./walls { Segment, Wall, cross, hides, is_hidden }

// The blocks that are wholly hidden, and for each of the others, a bit for each hidden lane.
pub data Shadow { covered: Selection = 0, hidden: [u32; tile_blocks] = [0; tile_blocks] }

// It's right for each pixel of the wanted blocks.
pub spec fn Shadow.is_of(self, light: Light, spot: Spot) -> Bool {
  opaque

  every index in 0..tile_blocks, k in 0..lanes.count {
    if has_bit32(spot.wanted, index) {
      @has(index, k) == is_hidden(
        light,
        spot.left + column_of(index, k),
        spot.top + row_of(index, k),
        spot.walls,
      )
    }
  }
}

pub spec fn Shadow.has(self, index: Index, k: Int) -> Bool {
  has_bit32(@covered, index) or has_bit32(@hidden[index], k)
}

// `walls` may be a shorter list than the spot's. This is stage 5 in wall_search.stet.
internal inline fn cast(light: Light, spot: Spot, walls: [Wall]) -> Shadow {
  proved require spot.is_near(light), spot.needs_only(walls, light)
  claim never panics
  claim terminates
  claim result.is_of(light, spot)

  if walls.is_empty() or light.ignores_walls() { return Shadow {} }
  trace_walls(light, spot, walls)
}

simd fn trace_walls(light: Light, spot: Spot, walls: [Wall]) -> Shadow {
  proved require spot.is_near(light), spot.needs_only(walls, light), not light.ignores_walls()
  claim never panics
  claim terminates
  claim result.is_of(light, spot)

  var shadow = Shadow {}
  corridor = corridors.toward(spot.whole_tile(), light)
  spec var done = 0
  for group in 0..walls.size.ceil_div(group_size) {
    invariant done == group_size * group and shadow.is_of_first(done, walls, light, spot)

    start = group_size * group
    touching = corridors.touching([corridor], walls, start)

    blocks.each_of(touching, k => {
      invariant start <= done <= start + min(k, group_size)
        and shadow.is_of_first(done, walls, light, spot)
      invariant every at in done..start + k { not has_bit32(touching, at - start) }

      proof missing_walls_add_nothing(shadow, done, start + k, corridor, walls, light, spot)
      spec before = shadow
      if outline_of(walls[start + k], light, spot) is some(outline) {
        shadow.add(outline, spot.wanted)
      }

      proof one_more_wall_is_cast(shadow, before, start + k, walls, light, spot)
      spec done = start + k + 1
    })

    proof missing_walls_add_nothing(shadow, done, start + group_size, corridor, walls, light, spot)
    spec done = start + group_size
    if spot.wanted & ~shadow.covered == 0 { break }
  }

  proof shadow_is_finished(shadow, done, walls, light, spot)
  shadow
}

// Only the blocks on the outline are tested pixel by pixel.
inline fn Shadow.add(edit self, outline: Outline, wanted: Selection) {
  claim never panics
  claim terminates
  claim @has_added(old self, outline, wanted, tile_blocks)

  prove every index in 0..tile_blocks, k in 0..lanes.count {
    if outline.has(column_of(index, k), row_of(index, k)) {
      outline.may_touch(index)
    } else {
      not outline.covers(index)
    }
  } by {
    lanes_are_exact(outline, index, k)
  }

  touched = wanted & masks.bitmask_x32(index => outline.may_touch(index))
  if touched & ~@covered == 0 { return }
  @covered |= masks.bitmask_x32(index => outline.covers(index))
  partly = touched & ~@covered
  spec before = self
  blocks.each_of(partly, index => {
    invariant every i in 0..tile_blocks, k in 0..lanes.count {
      is_added = i < index and has_bit32(partly, i) and outline.has(column_of(i, k), row_of(i, k))
      @has(i, k) == (before.has(i, k) or is_added)
    }

    @add_to_block(outline, index)
  })
}

inline fn Shadow.add_to_block(edit self, outline: Outline, index: Index) {
  claim never panics
  claim every i in 0..tile_blocks, k in 0..lanes.count {
    @has(i, k)
      == ((old self).has(i, k) or (i == index and outline.has(column_of(i, k), row_of(i, k))))
  }

  inside = masks.bitmask_x32(k => outline.has_lane(index, k))
  prove every k in 0..lanes.count {
    has_bit32(inside, k) == outline.has(column_of(index, k), row_of(index, k))
  } by {
    lanes_are_exact(outline, index, k)
  }

  @hidden[index] |= inside
  @covered |= u32(@hidden[index] == 0xffff_ffff) << index
}

// The sides of one wall's shadow: the wall itself, the rays past its two ends, and the line where
// the rays clear its top.
data Outline { near: Side, first: Side, second: Side, far: Side }

inline fn Outline.least(self, value: fn(Side) -> i32) -> i32 {
  min(min(value(@near), value(@first)), min(value(@second), value(@far)))
}

inline fn Outline.may_touch(self, index: Index) -> Bool { @least(side => side.best_in(index)) >= 0 }
inline fn Outline.covers(self, index: Index) -> Bool { @least(side => side.worst_in(index)) >= 0 }

inline fn Outline.has_lane(self, index: Index, k: masks.Lane32) -> Bool {
  @least(side => side.at_lane(index, k)) >= 0
}

// Returns none if the wall plainly casts no shadow on the tile.
inline fn outline_of(wall: Wall, light: Light, spot: Spot) -> Outline? {
  claim never panics

  View(wall.segment(), light).outline(wall.segment(), spot)
}

// The way from each end of a wall to a light, and how fast the rays gain on the wall's top.
data View {
  first_x: Distance,
  first_y: Distance,
  second_x: Distance,
  second_y: Distance,
  climb: Component,
}

inline fn View.new(segment: Segment, light: Light) -> View {
  match light.source() {
    :lamp(lamp) => {
      (first_x, first_y) = (lamp.x - segment.x, lamp.y - segment.y)
      (second_x, second_y) = (first_x - segment.across, first_y - segment.down)
      View { first_x, first_y, second_x, second_y, climb: lamp.height - segment.height }
    }
    :sun(sun) => View {
      first_x: sun.x,
      first_y: sun.y,
      second_x: sun.x,
      second_y: sun.y,
      climb: sun.z,
    }
  }
}

// A wall that has an end any further from a lamp is all outside its circle.
inline fn View.is_short(self) -> Bool {
  max(max(@first_x.abs(), @first_y.abs()), max(@second_x.abs(), @second_y.abs())) <= 32_767
}

inline fn View.outline(self, segment: Segment, spot: Spot) -> Outline? {
  claim never panics

  if not @is_short() { return none }
  View { first_x, first_y, second_x, second_y, climb } = self
  Segment { x, y, across, down, height, is_one_way } = segment
  light_side = across * first_y - down * first_x
  if light_side == 0 or (light_side < 0 and is_one_way) { return none }

  // Each side faces the other way when the light is on the left.
  sign = if light_side > 0 { 1 } else { -1 }
  (start_x, start_y) = (x - spot.left, y - spot.top)
  far = if climb > 0 {
    Side(start_x, start_y, -sign * across, -sign * down, -(height * light_side.abs() / climb))
  } else {
    Side { at_corner: 0, per_column: 0, per_row: 0 }
  }

  // Most low walls between a lamp and a tile have shadows that fall short of it.
  if far.misses_tile() { return none }
  Outline {
    near: Side(start_x, start_y, sign * across, sign * down, 1),
    first: Side(start_x, start_y, sign * first_x, sign * first_y, 0),
    second: Side(start_x + across, start_y + down, -sign * second_x, -sign * second_y, 0),
    far,
  }
}

// A pixel of the tile is inside if at_corner + per_column * column + per_row * row is at least 0.
data Side { at_corner: Level, per_column: Slope, per_row: Slope }
type Level = i32 where -max_level <= it <= max_level
type Slope = i32 where -32_767 <= it <= 32_767

// A side's sum changes by less than this across a tile, so a larger one has the same sign all over.
const max_level = 1 << 22

type Depth = Int where -(1 << 43) <= it <= 1

// The pixels on the left of the line that goes through (x, y) in this direction, by at least
// `depth` over the direction's length.
inline fn Side.new(
  x: Distance,
  y: Distance,
  across: Component,
  down: Component,
  depth: Depth,
) -> Side {
  Side {
    at_corner: i32((across * y - down * x - depth).clamp(-max_level, max_level)),
    per_column: i32(down),
    per_row: i32(-across),
  }
}

inline fn Side.misses_tile(self) -> Bool {
  claim every column in 0..tile_width, row in 0..tile_height {
    if result { @sum(column, row) < 0 }
  }

  @at_corner + max(@per_column, 0) * (tile_width - 1) + max(@per_row, 0) * (tile_height - 1) < 0
}

inline fn Side.at_block(self, index: Index) -> i32 {
  @at_corner +% @per_column *% wide_block_lefts[index] +% @per_row *% wide_block_tops[index]
}

inline fn Side.at_lane(self, index: Index, k: masks.Lane32) -> i32 {
  @at_block(index) +% (@per_column *% wide_lane_columns[k] +% @per_row *% wide_lane_rows[k])
}

// The sum at the block's corner that's furthest inside.
inline fn Side.best_in(self, index: Index) -> i32 {
  @at_block(index)
    +% (max(@per_column, 0) * (block_width - 1) + max(@per_row, 0) * (block_height - 1))
}

inline fn Side.worst_in(self, index: Index) -> i32 {
  @at_block(index)
    +% (min(@per_column, 0) * (block_width - 1) + min(@per_row, 0) * (block_height - 1))
}
