// Why a lamp's rays are the plain version's, and the margins that skip a block are safe.
part of lamps

pub spec fn is_ray(
  direction: Vector,
  t: i16,
  arriving: u16,
  lamp: TileLamp,
  x: Int,
  y: Int,
) -> Bool {
  opaque

  arriving == fade(x, y, lamp.radius)
    and if arriving > 0 or is_in_circle(x, y, lamp.radius) {
      direction == lamp_ray(x, y, lamp.height) and t == square_of(direction) - middle_square
    }
}

proof fn stretch_is_listed(offset: Int) {
  require -max_offset <= offset <= max_offset
  claim stretches.size == 2 * max_offset + 1
  claim stretches[max_offset + offset] == 32_767 / max(offset.abs(), 1)
}

proof fn least_ratio_is_least(lamp: TileLamp, distance: u16, further: Int) {
  spec ratio = min(distance, lamp.radius) *% lamp.step_high

  require further >= distance

  claim scale(ratio, ratio) <= squared_ratio(further, lamp.radius)

  if further < lamp.radius {
    exact = (further * (0xffff_ffff / Int(lamp.radius))) >> 16
    prove ratio * ratio <= exact * exact
  }
}

proof fn nearer_has_smaller_square(distance: Int, offset: Int) {
  require 0 <= distance <= offset.abs()
  claim distance * distance <= offset * offset
}

proof fn block_is_listed(index: Index) {
  claim block_lefts[index] == column_of(index, 0), block_tops[index] == row_of(index, 0)
}

// What an axis holds for a column or a row that the lamp is `offset` past.
spec fn TileLamp.stretch_at(self, offset: Int) -> Int {
  opaque

  32_767 / max(offset.abs(), @height)
}

spec fn TileLamp.offset_at(self, offset: Int, is_leading: Bool) -> Int {
  opaque

  if is_leading { offset * @stretch_at(offset) } else { offset }
}

spec fn TileLamp.height_at(self, offset: Int) -> Int {
  opaque

  @height * @stretch_at(offset)
}

spec fn TileLamp.square_at(self, offset: Int) -> Int {
  opaque

  (z, along) = (@height_at(offset), @offset_at(offset, true))
  ((z * z) >> 16) + ((along * along) >> 16) - middle_square
}

spec fn TileLamp.falloff_at(self, offset: Int) -> Int {
  opaque

  if offset.abs() >= @radius { 65_534 } else { squared_ratio(offset.abs(), @radius) }
}

// Holds what `rays` reads of an axis that leads, that follows, or (with neither) that's mixed.
spec fn Axis.holds(self, k: Int, lamp: TileLamp, offset: Int, leads: Bool, follows: Bool) -> Bool {
  require 0 <= k < n

  @offsets[k] == lamp.offset_at(offset, leads)
    and (follows or @stretches[k] == lamp.stretch_at(offset))
    and (not leads
      or (@heights[k] == lamp.height_at(offset) and @squares[k] == lamp.square_at(offset)))
}

spec fn Axes.has_column(self, column: Int, lamp: TileLamp, lead: Lead) -> Bool {
  require 0 <= column < tile_width

  @columns.holds(column, lamp, lamp.x - column, lead is :columns, lead is :rows)
    and @columns.falloffs[column] == 65_535 - lamp.falloff_at(lamp.x - column)
}

spec fn Axes.has_row(self, lane: Int, lamp: TileLamp, lead: Lead) -> Bool {
  require 0 <= lane < row_lanes

  @rows.holds(lane, lamp, lamp.y - lane / block_width, lead is :rows, lead is :columns)
    and @rows.falloffs[lane] == lamp.falloff_at(lamp.y - lane / block_width)
}

proof fn ratio_fits(lamp: TileLamp, distance: Int) {
  spec exact = distance * (0xffff_ffff / lamp.radius)

  require 0 <= distance <= lamp.radius

  claim exact == 65_536 * distance * lamp.step_high + distance * lamp.step_low
  claim 0 <= exact <= 0xffff_ffff
  claim if distance == lamp.radius { exact >= 0xffff_0000 }
}

proof fn larger_stretches_less(small: Int, large: Int) {
  require 1 <= small <= large
  claim 32_767 / large <= 32_767 / small
}

// A stretched part fits in a lane.
proof fn stretched_fits(part: Int, longest: Int) {
  require longest >= 1, part.abs() <= longest
  claim -32_767 <= part * (32_767 / longest) <= 32_767, 0 <= 32_767 / longest <= 32_767
}

proof fn axis_is_exact(lamp: TileLamp, offset: i16, stretch: i16) {
  spec (along, z) = (offset *% stretch, lamp.height *% stretch)

  require stretch == min(32_767 / max(offset.abs(), 1), lamp.height_stretch)

  claim stretch == lamp.stretch_at(offset)
  claim along == lamp.offset_at(offset, true), offset == lamp.offset_at(offset, false)
  claim z == lamp.height_at(offset)
  claim high(z, z) -% middle_square +% high(along, along) == lamp.square_at(offset)

  longest = max(offset.abs(), lamp.height)
  larger_stretches_less(lamp.height, longest)
}

proof fn fade_is_exact(lamp: TileLamp, x: Int, y: Int, left: u16) {
  require left == max(65_535 - lamp.falloff_at(x) - lamp.falloff_at(y), 0)
  claim scale(left, left) == fade(x, y, lamp.radius)
  claim if scale(left, left) > 0 or is_in_circle(x, y, lamp.radius) {
    x.abs() < lamp.radius and y.abs() < lamp.radius
  }
}

// Inside the radius, a ray's stretch is its leading axis's, or else the smaller of the two.
proof fn stretch_is_shared(lamp: TileLamp, x: Int, y: Int) {
  spec ray = lamp_ray(x, y, lamp.height)
  spec stretch = min(lamp.stretch_at(x), lamp.stretch_at(y))
  spec (xx, yy, zz) = (plain.high(ray.x, ray.x), plain.high(ray.y, ray.y), plain.high(ray.z, ray.z))

  require 0 <= lamp.x - x < tile_width, 0 <= lamp.y - y < tile_height
  require x.abs() < lamp.radius, y.abs() < lamp.radius

  claim ray.x == x * stretch, ray.y == y * stretch, ray.z == lamp.height * stretch
  claim bounds.longest(ray) <= 32_767
  claim square_of(ray) == xx + yy + zz
  claim lamp.offset_at(x, false) == x, lamp.offset_at(y, false) == y
  claim if lamp.lead() is :columns {
    stretch == lamp.stretch_at(x)
      and ray.x == lamp.offset_at(x, true)
      and ray.z == lamp.height_at(x)
      and lamp.square_at(x) == xx + zz - middle_square
  }

  claim if lamp.lead() is :rows {
    stretch == lamp.stretch_at(y)
      and ray.y == lamp.offset_at(y, true)
      and ray.z == lamp.height_at(y)
      and lamp.square_at(y) == yy + zz - middle_square
  }

  longest = max(max(x.abs(), y.abs()), lamp.height)
  larger_stretches_less(max(x.abs(), lamp.height), longest)
  larger_stretches_less(max(y.abs(), lamp.height), longest)
  prove stretch == 32_767 / longest
  stretched_fits(y, longest)

  // The longest part is stretched to within 4,096 of the limit, so the square is at least 3/4.
  prove longest * stretch >= 28_672
  prove bounds.longest(ray) >= 28_672
}
