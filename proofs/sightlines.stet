// Why the sightlines never miss a wall that hides one of their pixels.
part of sightlines

import ../surface

// The least that a wall's side is anywhere in the area.
spec fn least_side(segment: Segment, area: Area) -> Int {
  segment.side_of(area.left, area.top)
    + min(segment.across * (area.bottom - area.top), 0)
    - max(segment.down * (area.right - area.left), 0)
}

spec fn most_side(segment: Segment, area: Area) -> Int {
  segment.side_of(area.left, area.top)
    + max(segment.across * (area.bottom - area.top), 0)
    - min(segment.down * (area.right - area.left), 0)
}

proof fn side_is_between(segment: Segment, area: Area, x: Int, y: Int) {
  require area.has(x, y)
  claim least_side(segment, area) <= segment.side_of(x, y) <= most_side(segment, area)
}

proof fn product_fits(a: Int, b: Int) {
  require a.abs() <= walls.max_span, b.abs() <= max_short_distance
  claim (a * b).abs() <= walls.max_span * max_short_distance
}

// Nothing wraps for a wall that's in range.
proof fn sides_are_exact(
  segment: Segment,
  area: Area,
  x: Distance,
  y: Distance,
  z: Component,
  mask: i32,
) {
  spec lines = from(area, x, y, z, mask)
  spec sides = lines.sides_of(segment.narrowed())
  spec corner = segment.side_of(area.left, area.top)

  require lines.miss(segment.narrowed()), mask == 0 or mask == -1

  claim sides.least == least_side(segment, area), sides.most == most_side(segment, area)
  claim sides.least > -(1 << 31), sides.most > -(1 << 31)
  claim sides.light
    == walls.cross(segment.across, segment.down, x, y) + if mask == 0 { 0 } else { corner }

  product_fits(segment.across, area.top - segment.y)
  product_fits(segment.down, area.left - segment.x)
  product_fits(segment.across, area.bottom - area.top)
  product_fits(segment.down, area.right - area.left)
  product_fits(segment.across, y)
  product_fits(segment.down, x)
  prove lines.left == area.left and lines.top == area.top and lines.x == x and lines.y == y
  prove lines.area_width == area.right - area.left and lines.area_height == area.bottom - area.top
  prove i32(corner) & mask == if mask == 0 { 0 } else { corner }
}

// Rounding the depth down and the light's side up can't make a shadow seem to fall short.
proof fn shadow_only_seems_longer(depth: i32, light_side: i32, height: Height, climb: Component) {
  require depth >= 0
  claim if falls_short(depth, light_side, i32(height), i32(climb)) {
    climb * depth > height * light_side.abs()
  }

  prove (climb * (depth >> 15)).abs() < 1 << 31
  prove 0 < height * ((light_side.abs() >> 15) + 1) < 1 << 31
}

// The ray from any pixel that's behind the wall clears its top.
proof fn clear_sides_hide_nothing(sides: Sides, side: Int, height: Height, climb: Component) {
  require -(1 << 31) < sides.least <= side <= sides.most, sides.are_clear(i32(height), i32(climb))
  require (sides.light > 0 and side < 0) or (sides.light < 0 and side > 0)
  claim climb * side.abs() > height * sides.light.abs()

  nearest = if sides.light > 0 { -sides.most } else { sides.least }
  shadow_only_seems_longer(nearest, sides.light, height, climb)
}

internal proof fn hiding_wall_is_within(
  area: Area,
  light: Light,
  lamp: Lamp,
  wall: Wall,
  x: Int,
  y: Int,
) {
  require light.source() == :lamp(lamp), area.has(lamp.x, lamp.y)
  require area.has(x, y), hides(wall, light, x, y)
  claim not within(area).miss(wall.segment32())

  segment = wall.segment()
  side_is_between(segment, area, x, y)
  side_is_between(segment, area, lamp.x, lamp.y)
  if within(area).miss(segment.narrowed()) { sides_are_exact(segment, area, 0, 0, 0, 0) }
}

internal proof fn hiding_wall_is_before_lamp(
  area: Area,
  light: Light,
  lamp: Lamp,
  wall: Wall,
  x: Int,
  y: Int,
) {
  require light.source() == :lamp(lamp), area.has(x, y), hides(wall, light, x, y)
  claim not to_lamp(area, lamp).miss(wall.segment32())

  (segment, lines) = (wall.segment(), to_lamp(area, lamp))
  if lines.miss(segment.narrowed()) {
    side_is_between(segment, area, x, y)
    sides_are_exact(segment, area, lamp.x - area.left, lamp.y - area.top, lamp.height, -1)
    sides = lines.sides_of(segment.narrowed())
    prove sides.light == segment.side_of(lamp.x, lamp.y)
    clear_sides_hide_nothing(
      sides,
      segment.side_of(x, y),
      segment.height,
      lamp.height - segment.height,
    )
  }
}

internal proof fn hiding_wall_is_before_sun(
  area: Area,
  light: Light,
  sun: Sun,
  wall: Wall,
  x: Int,
  y: Int,
) {
  require light.source() == :sun(sun), area.has(x, y), hides(wall, light, x, y)
  claim not to_sun(area, sun).miss(wall.segment32())

  (segment, lines) = (wall.segment(), to_sun(area, sun))
  if lines.miss(segment.narrowed()) {
    side_is_between(segment, area, x, y)
    sides_are_exact(segment, area, sun.x, sun.y, sun.z, 0)
    clear_sides_hide_nothing(
      lines.sides_of(segment.narrowed()),
      segment.side_of(x, y),
      segment.height,
      sun.z,
    )
  }
}
