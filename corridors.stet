// A wall can only shade an area if it touches the corridor that a light's rays run along, and a
// vector tests 16 walls for that at once. wall_search.stet says where this is used.
part proofs/corridors

import masks
import ./lights { Component, Height, Lamp, Light, Sun, group_size }
import ./sightlines { Sightlines, is_slanting }
import ./surface { Distance, Position }
import ./tiles { Area }
import ./walls { Segment, Segment32, Wall, WallGroup, hides }

// Each sun gets a corridor. There may be thousands of lamps, so they share a rectangle, apart from
// any that are further than `margin` from the area.
internal fn list_corridors(
  edit corridors: List<Corridor>,
  area: Area,
  lights: [Light],
  margin: Int?,
) {
  proved require area.holds(area)
  claim never panics
  claim every light in lights { is_covered(corridors, area, light) }

  corridors.clear()
  var around = area, has_lamp = false
  for done, light in lights {
    invariant every other in lights[..done] {
      is_covered(corridors, area, other) or (has_lamp and has_lamp_in(around, other))
    }

    if light.ignores_walls() { continue }
    if light.source() is :lamp(lamp)
        and (margin is not some(most) or area.distance_to(lamp) <= most) {
      (around, has_lamp) = (stretched(around, lamp), true)
    } else {
      corridors.push(toward(area, light))
    }
  }

  prove every light in lights {
    if has_lamp_in(around, light) { rectangle(around).covers(area, light) }
  } by {
    rectangle_covers(around, area, light)
  }

  if has_lamp { corridors.push(rectangle(around)) }
}

// Returns a bit for each of the 16 walls from `start` on that touches one of the corridors.
internal inline fn touching(corridors: [Corridor], walls: [Wall], start: Size) -> u32 {
  // Callers have to prove this, but only a plain `require` removes guards from the body.
  proved require start < walls.size
  require start < walls.size
  claim never panics
  claim every k in 0..32 {
    has_bit32(result, k)
      == (k < group_size and start + k < walls.size and touches_any(corridors, walls[start + k]))
  }

  count = min(walls.size - start, group_size)
  found = if walls.size >= group_size {
    // The last group overlaps the one before it.
    overlap = group_size - count
    u32(touching_in(corridors, walls[start - overlap..][..group_size])) >> overlap
  } else {
    var padded = [walls[start]; group_size]
    for k, wall in walls[start..] { padded[k] = wall }
    u32(touching_in(corridors, padded))
  }

  // This drops the padding's bits. Doing it for every group shows a build that each bit is one of
  // the walls, so the callers' loops over them need no guard.
  found & ((u32(1) << count) - 1)
}

inline fn touching_in(corridors: [Corridor], walls: [Wall]) -> u16 {
  require walls.size == group_size
  claim never panics
  claim every k in 0..group_size { has_bit32(result, k) == touches_any(corridors, walls[k]) }

  group = WallGroup(walls)
  slanting = masks.bitmask_x16(k => is_slanting(group.at(k)))
  var found = u16(0)
  for done, corridor in corridors {
    invariant every k in 0..group_size {
      has_bit32(found, k) == touches_any(corridors[..done], walls[k])
    }

    var near = if corridor.is_rectangle {
      masks.bitmask_x16(k => corridor.allows(group.at(k), 0))
    } else {
      masks.bitmask_x16(k => corridor.touches(group.at(k)))
    }

    if near & slanting != 0 {
      missed = masks.bitmask_x16(k => corridor.sightlines.miss(group.at(k)))
      near &= ~(slanting & missed)
    }

    found |= near
  }

  found
}

// The part of a strip that's within four limits. The left and top ones are for ~x and ~y. A
// slanting wall only touches it if the sightlines don't miss it.
pub type Corridor {
  left: Limit,
  top: Limit,
  right: Limit,
  bottom: Limit,
  strip: Strip,
  sightlines: Sightlines,

  // It has no slopes and no strip, so its limits are tested without multiplying.
  is_rectangle: Bool = false,
}

// Holds the rays from an area to any lamps that are inside it.
inline fn rectangle(area: Area) -> Corridor {
  Corridor {
    left: Limit(-area.left - 1),
    top: Limit(-area.top - 1),
    right: Limit(area.right),
    bottom: Limit(area.bottom),
    strip: Strip {},
    sightlines: sightlines.within(area),
    is_rectangle: true,
  }
}

// Holds the rays from an area to one light.
internal inline fn toward(area: Area, light: Light) -> Corridor {
  proved require area.holds(area)
  claim never panics
  claim result.covers(area, light)

  proof if light.source() is :lamp(lamp) { lamp_corridor_covers(area, light, lamp) }
  proof if light.source() is :sun(sun) { sun_corridor_covers(area, light, sun) }
  match light.source() {
    :lamp(lamp) => toward_lamp(area, lamp)
    :sun(sun) => toward_sun(area, sun)
  }
}

inline fn toward_lamp(area: Area, lamp: Lamp) -> Corridor {
  (x, y) = (lamp.x - (area.left + area.right) / 2, lamp.y - (area.top + area.bottom) / 2)
  Corridor {
    ..rectangle(stretched(area, lamp)),
    strip: Strip(area, x, y),
    sightlines: sightlines.to_lamp(area, lamp),
    is_rectangle: false,
  }
}

inline fn stretched(area: Area, lamp: Lamp) -> Area {
  Area {
    left: min(area.left, lamp.x),
    top: min(area.top, lamp.y),
    right: max(area.right, lamp.x),
    bottom: max(area.bottom, lamp.y),
  }
}

fn toward_sun(area: Area, sun: Sun) -> Corridor {
  Corridor {
    left: Limit(-area.left - 1, -sun.x, sun.z),
    top: Limit(-area.top - 1, -sun.y, sun.z),
    right: Limit(area.right, sun.x, sun.z),
    bottom: Limit(area.bottom, sun.y, sun.z),
    strip: Strip(area, sun.x, sun.y),
    sightlines: sightlines.to_sun(area, sun),
  }
}

inline fn Corridor.touches(self, wall: Segment32) -> Bool {
  @allows(wall, wall.height) & @strip.touches(wall)
}

// The wall's bounding rectangle is partly within all four limits, as they are at this height.
inline fn Corridor.allows(self, wall: Segment32, height: i32) -> Bool {
  Segment32 { x, y, across, down, .. } = wall
  @left.allows(~(x +% max(across, 0)), height)
    & @top.allows(~(y +% max(down, 0)), height)
    & @right.allows(x +% min(across, 0), height)
    & @bottom.allows(y +% min(down, 0), height)
}

// How far along an axis a wall can be and still matter. A wall that blocks the sun can be further
// by `slope` sixteenths of its height.
data Limit { edge: i32, slope: i32 }

const no_limit = Limit { edge: 0x7fff_ffff, slope: 0 }

// For rays that go `run` further for each `rise`, once they're past the edge.
inline fn Limit.new(edge: Distance, run: Component = 0, rise: Component = 1) -> Limit {
  if run > 0 and rise <= 0 { return no_limit }
  slope = if run > 0 { (16 * run).ceil_div(rise) } else { 0 }
  if edge + 256 * slope > no_limit.edge { return no_limit }
  Limit { edge: i32(max(edge, -(1 << 31))), slope: i32(slope) }
}

inline fn Limit.allows(self, at: i32, height: i32) -> Bool {
  at <= @edge +% ((height *% @slope) >> 4)
}

// The places where per_x * x + per_y * y is from `low` to `low + width`, which by default is all of
// them. The sums wrap to 32 bits, which can only make a wall seem nearer than it is.
data Strip { per_x: i32 = 0, per_y: i32 = 0, low: i32 = 0, width: u32 = 0 }

// The strip that an area sweeps out along this direction, if that's narrow enough for 32 bits.
inline fn Strip.new(area: Area, across: Distance, down: Distance) -> Strip {
  x = Component.of(across) else return Strip {}
  y = Component.of(down) else return Strip {}
  low = min(y * area.left, y * area.right) - max(x * area.top, x * area.bottom)
  high = max(y * area.left, y * area.right) - min(x * area.top, x * area.bottom)
  if high - low > 1 << 31 { return Strip {} }
  Strip { per_x: i32(y), per_y: i32(-x), low: i32.wrap(low), width: u32(high - low) }
}

inline fn Strip.touches(self, wall: Segment32) -> Bool {
  change = @per_x *% wall.across +% @per_y *% wall.down
  highest = @per_x *% wall.x +% @per_y *% wall.y +% max(change, 0)
  u32.wrap(highest -% @low) <= @width +% change.abs()
}
