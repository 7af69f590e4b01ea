// Why a wall that hides a pixel touches its light's corridor, and so is found.
part of corridors

// Every wall that hides one of the area's pixels from the light touches it.
pub spec fn Corridor.covers(self, area: Area, light: Light) -> Bool {
  opaque

  every wall: Wall, x: Position, y: Position {
    if area.has(x, y) and hides(wall, light, x, y) { @has(wall) }
  }
}

pub spec fn Corridor.has(self, wall: Wall) -> Bool {
  opaque

  segment = wall.segment32()
  is_near = if @is_rectangle { @allows(segment, 0) } else { @touches(segment) }
  is_near and not (is_slanting(segment) and @sightlines.miss(segment))
}

pub spec fn touches_any(corridors: [Corridor], wall: Wall) -> Bool {
  any corridor in corridors { corridor.has(wall) }
}

spec fn has_lamp_in(area: Area, light: Light) -> Bool {
  light.source() is :lamp(lamp) and area.has(lamp.x, lamp.y)
}

proof fn limit_allows(edge: Distance, run: Component, rise: Component, at: i32, height: Height) {
  require at <= edge or (run > 0 and (at - edge) * rise <= height * run)
  claim Limit(edge, run, rise).allows(at, i32(height))

  if run > 0 and rise > 0 {
    slope = (16 * run).ceil_div(rise)
    prove height * slope * rise >= 16 * height * run
    prove 16 * (at - edge) <= height * slope
  }
}

proof fn sun_limit_allows(
  wall: Wall,
  light: Light,
  x: Position,
  y: Position,
  a: Int,
  b: Int,
  edge: Distance,
  at: i32,
) {
  require hides(wall, light, x, y), a.abs() + b.abs() == 1
  require at - edge <= wall.segment().least(a, b) - (a * x + b * y)
  claim if light.source() is :sun(sun) {
    Limit(edge, a * sun.x + b * sun.y, sun.z).allows(at, i32(wall.segment().height))
  }

  walls.wall_is_on_the_ray(wall, light, x, y, a, b)
  if light.source() is :sun(sun) {
    limit_allows(edge, a * sun.x + b * sun.y, sun.z, at, wall.segment().height)
  }
}

// The wall reaches across the line through one of the area's points, from both sides.
proof fn strip_has_wall(area: Area, x: Distance, y: Distance, segment: Segment) {
  require segment.least(y, -x) <= highest_in(area, y, -x)
  require segment.least(-y, x) <= highest_in(area, -y, x)
  require area.holds(area)
  claim Strip(area, x, y).touches(segment.narrowed())

  (low, high) = (-highest_in(area, -y, x), highest_in(area, y, -x))
  if max(x.abs(), y.abs()) <= 32_767 and high - low <= 1 << 31 {
    prove Strip(area, x, y)
      == Strip { per_x: i32(y), per_y: i32(-x), low: i32.wrap(low), width: u32(high - low) }
    change = y * segment.across - x * segment.down
    prove change.abs() < 1 << 30
  }
}

// The most that a * x + b * y is anywhere in the area.
spec fn highest_in(area: Area, a: Int, b: Int) -> Int {
  max(a * area.left, a * area.right) + max(b * area.top, b * area.bottom)
}

proof fn highest_is_highest(area: Area, x: Int, y: Int, a: Int, b: Int) {
  require area.has(x, y)
  claim a * x + b * y <= highest_in(area, a, b)
}

proof fn sun_corridor_has(
  area: Area,
  light: Light,
  sun: Sun,
  wall: Wall,
  x: Position,
  y: Position,
) {
  require light.source() == :sun(sun), area.has(x, y), hides(wall, light, x, y)
  claim toward_sun(area, sun).has(wall)

  segment = wall.segment()
  (left, top) = (segment.x + min(segment.across, 0), segment.y + min(segment.down, 0))
  (right, bottom) = (segment.x + max(segment.across, 0), segment.y + max(segment.down, 0))
  sun_limit_allows(wall, light, x, y, -1, 0, -area.left - 1, i32(-right - 1))
  sun_limit_allows(wall, light, x, y, 0, -1, -area.top - 1, i32(-bottom - 1))
  sun_limit_allows(wall, light, x, y, 1, 0, area.right, i32(left))
  sun_limit_allows(wall, light, x, y, 0, 1, area.bottom, i32(top))

  // The wall reaches the ray's line from both sides.
  walls.wall_is_on_the_ray(wall, light, x, y, sun.y, -sun.x)
  walls.wall_is_on_the_ray(wall, light, x, y, -sun.y, sun.x)
  highest_is_highest(area, x, y, sun.y, -sun.x)
  highest_is_highest(area, x, y, -sun.y, sun.x)
  strip_has_wall(area, sun.x, sun.y, segment)
  sightlines.hiding_wall_is_before_sun(area, light, sun, wall, x, y)
}

proof fn rectangle_has(around: Area, light: Light, wall: Wall, x: Int, y: Int) {
  require has_lamp_in(around, light), around.has(x, y), hides(wall, light, x, y)
  claim rectangle(around).has(wall)

  walls.wall_is_beside_the_ray(wall, light, x, y)
  if light.source() is :lamp(lamp) {
    sightlines.hiding_wall_is_within(around, light, lamp, wall, x, y)
  }
}

proof fn lamp_strip_has(area: Area, light: Light, lamp: Lamp, wall: Wall, x: Int, y: Int) {
  spec segment = wall.segment()
  spec (middle_x, middle_y) = ((area.left + area.right) / 2, (area.top + area.bottom) / 2)
  spec (ray_x, ray_y) = (lamp.x - middle_x, lamp.y - middle_y)

  require light.source() == :lamp(lamp), area.has(x, y), hides(wall, light, x, y)

  claim Strip(area, ray_x, ray_y).touches(segment.narrowed())

  // The lamp is in line with the area's middle.
  lamp_bounds_wall(area, light, lamp, wall, x, y, middle_x, middle_y, ray_y, -ray_x)
  lamp_bounds_wall(area, light, lamp, wall, x, y, middle_x, middle_y, -ray_y, ray_x)
  strip_has_wall(area, ray_x, ray_y, segment)
}

proof fn lamp_bounds_wall(
  area: Area,
  light: Light,
  lamp: Lamp,
  wall: Wall,
  x: Int,
  y: Int,
  middle_x: Int,
  middle_y: Int,
  a: Int,
  b: Int,
) {
  require light.source() == :lamp(lamp), area.has(x, y), hides(wall, light, x, y)
  require area.has(middle_x, middle_y), a * (lamp.x - middle_x) + b * (lamp.y - middle_y) == 0
  claim wall.segment().least(a, b) <= highest_in(area, a, b)

  walls.wall_is_on_the_ray(wall, light, x, y, a, b)
  highest_is_highest(area, x, y, a, b)
}

proof fn sun_corridor_covers(area: Area, light: Light, sun: Sun) {
  require light.source() == :sun(sun)
  claim toward_sun(area, sun).covers(area, light)

  prove every wall: Wall, x: Position, y: Position {
    if area.has(x, y) and hides(wall, light, x, y) { toward_sun(area, sun).has(wall) }
  } by {
    sun_corridor_has(area, light, sun, wall, x, y)
  }
}

proof fn rectangle_covers(around: Area, area: Area, light: Light) {
  require around.holds(area), has_lamp_in(around, light)
  claim rectangle(around).covers(area, light)

  prove every wall: Wall, x: Position, y: Position {
    if area.has(x, y) and hides(wall, light, x, y) { rectangle(around).has(wall) }
  } by {
    rectangle_has(around, light, wall, x, y)
  }
}

proof fn lamp_corridor_covers(area: Area, light: Light, lamp: Lamp) {
  require light.source() == :lamp(lamp)
  claim toward_lamp(area, lamp).covers(area, light)

  prove every wall: Wall, x: Position, y: Position {
    if area.has(x, y) and hides(wall, light, x, y) { toward_lamp(area, lamp).has(wall) }
  } by {
    lamp_strip_has(area, light, lamp, wall, x, y)
    walls.wall_is_beside_the_ray(wall, light, x, y)
    sightlines.hiding_wall_is_before_lamp(area, light, lamp, wall, x, y)
  }
}

pub spec fn is_covered(corridors: [Corridor], area: Area, light: Light) -> Bool {
  light.ignores_walls() or any corridor in corridors { corridor.covers(area, light) }
}
