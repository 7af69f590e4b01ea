// Why an outline has just the pixels that its wall hides, and a shadow has just its outlines'.
part of shadows

spec fn Side.sum(self, column: Int, row: Int) -> Int {
  @at_corner + @per_column * column + @per_row * row
}

spec fn Outline.has(self, column: Int, row: Int) -> Bool {
  opaque

  @near.sum(column, row) >= 0
    and @first.sum(column, row) >= 0
    and @second.sum(column, row) >= 0
    and @far.sum(column, row) >= 0
}

proof fn side_is_exact(
  x: Distance,
  y: Distance,
  across: Component,
  down: Component,
  depth: Depth,
  column: Int,
  row: Int,
) {
  require 0 <= column < tile_width, 0 <= row < tile_height
  claim (Side(x, y, across, down, depth).sum(column, row) >= 0)
    == (cross(across, down, x - column, y - row) >= depth)
}

// The sum in a lane is exact, and is between those at its block's worst and best corners.
proof fn lane_is_exact(side: Side, index: Index, k: masks.Lane32) {
  claim side.at_lane(index, k) == side.sum(column_of(index, k), row_of(index, k))
  claim side.worst_in(index) <= side.at_lane(index, k) <= side.best_in(index)

  prove wide_block_lefts[index] == index % 8 * 8 and wide_block_tops[index] == index / 8 * 4
}

proof fn lanes_are_exact(outline: Outline, index: Index, k: masks.Lane32) {
  spec has = outline.has(column_of(index, k), row_of(index, k))

  claim outline.has_lane(index, k) == has
  claim if has { outline.may_touch(index) } else { not outline.covers(index) }

  lane_is_exact(outline.near, index, k)
  lane_is_exact(outline.first, index, k)
  lane_is_exact(outline.second, index, k)
  lane_is_exact(outline.far, index, k)
}

spec fn is_outline_of(outline: Outline?, wall: Wall, light: Light, spot: Spot) -> Bool {
  opaque

  every column in 0..tile_width, row in 0..tile_height {
    hides(wall, light, spot.left + column, spot.top + row)
      == (outline is some(found) and found.has(column, row))
  }
}

proof fn outline_is_right(wall: Wall, light: Light, spot: Spot) {
  require spot.is_near(light), not light.ignores_walls()
  claim is_outline_of(outline_of(wall, light, spot), wall, light, spot)

  prove every column in 0..tile_width, row in 0..tile_height {
    hides(wall, light, spot.left + column, spot.top + row)
      == (outline_of(wall, light, spot) is some(found) and found.has(column, row))
  } by {
    (x, y) = (spot.left + column, spot.top + row)
    rule_is_four_sides(wall, light, x, y)
    if hides(wall, light, x, y) { walls.wall_is_beside_the_ray(wall, light, x, y) }
    outline_has_four_sides(wall.segment(), View(wall.segment(), light), spot, column, row)
  }
}

// The rule, as four tests that are each linear in x and y.
spec fn is_behind(segment: Segment, view: View, x: Int, y: Int) -> Bool {
  opaque

  light_side = cross(segment.across, segment.down, view.first_x, view.first_y)
  (to_x, to_y) = (segment.x - x, segment.y - y)
  depth = cross(segment.across, segment.down, to_x, to_y)
  first = cross(view.first_x, view.first_y, to_x, to_y)
  second = cross(view.second_x, view.second_y, to_x + segment.across, to_y + segment.down)
  view.climb * depth.abs() <= segment.height * light_side.abs()
    and if light_side > 0 {
      depth > 0 and first >= 0 and second <= 0
    } else {
      light_side < 0 and not segment.is_one_way and depth < 0 and first <= 0 and second >= 0
    }
}

proof fn rule_is_four_sides(wall: Wall, light: Light, x: Int, y: Int) {
  spec segment = wall.segment()
  spec view = View(segment, light)

  require not light.ignores_walls()

  claim hides(wall, light, x, y) == is_behind(segment, view, x, y)

  unfold hides(wall, light, x, y)
  unfold is_behind(segment, view, x, y)
  (to_x, to_y) = (segment.x - x, segment.y - y)
  light_side = cross(segment.across, segment.down, view.first_x, view.first_y)
  depth = cross(segment.across, segment.down, to_x, to_y)
  first = cross(view.first_x, view.first_y, to_x, to_y)
  second = cross(view.second_x, view.second_y, to_x + segment.across, to_y + segment.down)
  prove segment.side_of(x, y) == -depth
  match light.source() {
    :lamp(lamp) => {
      prove segment.side_of(lamp.x, lamp.y) == light_side
      prove first - second == light_side + depth
      prove segment.meets_line(x, y, lamp.x - x, lamp.y - y)
        == (min(first, second) <= 0 <= max(first, second))
    }
    :sun(sun) => {
      prove first - second == light_side
      prove segment.meets_line(x, y, sun.x, sun.y)
        == (min(first, second) <= 0 <= max(first, second))
    }
  }
}

proof fn outline_has_four_sides(segment: Segment, view: View, spot: Spot, column: Int, row: Int) {
  require 0 <= column < tile_width, 0 <= row < tile_height
  claim (view.outline(segment, spot) is some(found) and found.has(column, row))
    == (view.is_short() and is_behind(segment, view, spot.left + column, spot.top + row))

  if view.is_short() {
    Segment { across, down, height, .. } = segment
    (x, y) = (segment.x - spot.left, segment.y - spot.top)
    light_side = cross(across, down, view.first_x, view.first_y)
    depth = cross(across, down, x - column, y - row)
    most = if view.climb > 0 { height * light_side.abs() / view.climb } else { 0 }
    depth_is_limited(depth.abs(), view.climb, height * light_side.abs())
    if light_side > 0 {
      side_is_exact(x, y, across, down, 1, column, row)
      side_is_exact(x, y, view.first_x, view.first_y, 0, column, row)
      side_is_exact(x + across, y + down, -view.second_x, -view.second_y, 0, column, row)
      side_is_exact(x, y, -across, -down, -most, column, row)
    } else {
      side_is_exact(x, y, -across, -down, 1, column, row)
      side_is_exact(x, y, -view.first_x, -view.first_y, 0, column, row)
      side_is_exact(x + across, y + down, view.second_x, view.second_y, 0, column, row)
      side_is_exact(x, y, across, down, -most, column, row)
    }
  }
}

proof fn depth_is_limited(depth: Int, climb: Int, most: Int) {
  require depth >= 0, most >= 0
  claim (climb * depth <= most) == (climb <= 0 or depth <= most / climb)
}

// In the wanted blocks, it has what it had before and the outline's pixels in the blocks below
// `end`.
spec fn Shadow.has_added(
  self,
  before: Shadow,
  outline: Outline,
  wanted: Selection,
  end: Int,
) -> Bool {
  every index in 0..tile_blocks, k in 0..lanes.count {
    if has_bit32(wanted, index) {
      @has(index, k)
        == (before.has(index, k)
          or (index < end and outline.has(column_of(index, k), row_of(index, k))))
    }
  }
}

// It's right for the first `count` walls.
spec fn Shadow.is_of_first(self, count: Int, walls: [Wall], light: Light, spot: Spot) -> Bool {
  opaque

  every index in 0..tile_blocks, k in 0..lanes.count {
    if has_bit32(spot.wanted, index) {
      @has(index, k)
        == is_hidden_by_first(count, walls, light, spot, column_of(index, k), row_of(index, k))
    }
  }
}

spec fn is_hidden_by_first(
  count: Int,
  walls: [Wall],
  light: Light,
  spot: Spot,
  column: Int,
  row: Int,
) -> Bool {
  any at, wall in walls {
    at < count and hides(wall, light, spot.left + column, spot.top + row)
  }
}

// The walls that miss the corridor hide nothing.
proof fn missing_walls_add_nothing(
  shadow: Shadow,
  from: Int,
  to: Int,
  corridor: Corridor,
  walls: [Wall],
  light: Light,
  spot: Spot,
) {
  require from <= to,
    shadow.is_of_first(from, walls, light, spot),
    corridor.covers(spot.whole_tile(), light)
  require every at, wall in walls {
    if from <= at < to { not corridor.has(wall) }
  }

  claim shadow.is_of_first(to, walls, light, spot)
}

proof fn one_more_wall_is_cast(
  shadow: Shadow,
  before: Shadow,
  at: Int,
  walls: [Wall],
  light: Light,
  spot: Spot,
) {
  require 0 <= at < walls.size, spot.is_near(light), not light.ignores_walls()
  require before.is_of_first(at, walls, light, spot)
  require if outline_of(walls[at], light, spot) is some(outline) {
    shadow.has_added(before, outline, spot.wanted, tile_blocks)
  } else {
    shadow == before
  }

  claim shadow.is_of_first(at + 1, walls, light, spot)

  wall = walls[at]
  outline_is_right(wall, light, spot)
  unfold before.is_of_first(at, walls, light, spot)
  prove every column in 0..tile_width, row in 0..tile_height {
    is_hidden_by_first(at + 1, walls, light, spot, column, row)
      == (is_hidden_by_first(at, walls, light, spot, column, row)
        or hides(wall, light, spot.left + column, spot.top + row))
  }
}

// Once every wanted block is covered, the other walls can add nothing.
proof fn shadow_is_finished(shadow: Shadow, count: Int, walls: [Wall], light: Light, spot: Spot) {
  require shadow.is_of_first(count, walls, light, spot), spot.needs_only(walls, light)
  require count >= walls.size or spot.wanted & ~shadow.covered == 0
  claim shadow.is_of(light, spot)
}
