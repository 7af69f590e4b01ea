// A long, slanting wall fills little of its bounding rectangle, so it can touch a corridor's limits
// and still pass far from every ray. This tests an area and its light against the wall's own line.
part proofs/sightlines

import ./lights { Component, Height, Lamp, Light, Sun }
import ./surface { Distance }
import ./tiles { Area }
import ./walls { Segment, Segment32, Wall, hides }

// A wall that spans less than this on either axis is near all of its bounding rectangle, so it
// isn't worth the test.
const least_span = 128

pub inline fn is_slanting(wall: Segment32) -> Bool {
  min(wall.across.abs(), wall.down.abs()) >= least_span
}

// With no distance above this, a side of a wall fits in 32 bits.
const max_short_distance = 32_767
type ShortDistance = i32 where -max_short_distance <= it <= max_short_distance

// The rays from an area to a light. By default, they aren't known to miss any wall.
pub type Sightlines {
  left: i32 = 0,
  top: i32 = 0,
  area_width: i32 = 0,
  area_height: i32 = 0,

  // The way to the light, from the area's top left corner.
  x: i32 = 0,
  y: i32 = 0,
  z: i32 = 0,

  // All ones for a lamp. It's a mask since a Bool would keep `miss` out of the vector lanes.
  lamp_mask: i32 = 0,

  // Only a wall that starts nearer than this to the corner is tested.
  range: u32 = 0,
}

// The rays to any lamps that are inside the area. With no way to a light, a wall is only missed if
// the whole area is on one side of it.
pub inline fn within(area: Area) -> Sightlines { from(area, 0, 0, 0, 0) }

pub inline fn to_lamp(area: Area, lamp: Lamp) -> Sightlines {
  from(area, lamp.x - area.left, lamp.y - area.top, lamp.height, -1)
}

pub inline fn to_sun(area: Area, sun: Sun) -> Sightlines { from(area, sun.x, sun.y, sun.z, 0) }

inline fn from(area: Area, x: Distance, y: Distance, z: Component, lamp_mask: i32) -> Sightlines {
  Sightlines {
    left: i32.of(area.left) else return Sightlines {},
    top: i32.of(area.top) else return Sightlines {},
    area_width: ShortDistance.of(area.right - area.left) else return Sightlines {},
    area_height: ShortDistance.of(area.bottom - area.top) else return Sightlines {},
    x: ShortDistance.of(x) else return Sightlines {},
    y: ShortDistance.of(y) else return Sightlines {},
    z: i32(z),
    lamp_mask,
    range: max_short_distance + 1,
  }
}

// Whether the wall surely hides none of the area from the light.
pub inline fn Sightlines.miss(self, wall: Segment32) -> Bool {
  (max(apart(wall.x, @left), apart(wall.y, @top)) < @range)
    & @sides_of(wall).are_clear(wall.height, @z -% (wall.height & @lamp_mask))
}

inline fn apart(a: i32, b: i32) -> u32 { u32.wrap(max(a, b) -% min(a, b)) }

// Which side of a wall's line the light is on, as in walls.stet, and the least and the most that
// any pixel's side is.
data Sides { light: i32, least: i32, most: i32 }

inline fn Sightlines.sides_of(self, wall: Segment32) -> Sides {
  Segment32 { x, y, across, down, .. } = wall
  corner = across *% (@top -% y) -% down *% (@left -% x)
  (downward, leftward) = (across *% @area_height, down *% @area_width)
  Sides {
    light: across *% @y -% down *% @x +% (corner & @lamp_mask),
    least: corner +% min(downward, 0) -% max(leftward, 0),
    most: corner +% max(downward, 0) -% min(leftward, 0),
  }
}

// No pixel is behind the wall, or the light casts no shadow that reaches the nearest one.
inline fn Sides.are_clear(self, height: i32, climb: i32) -> Bool {
  nearest = if @light > 0 { 0 -% @most } else { @least }
  furthest = if @light > 0 { 0 -% @least } else { @most }
  (furthest <= 0) | ((nearest >= 0) & ((@light == 0) | falls_short(nearest, @light, height, climb)))
}

// A ray from this far behind a wall clears it, if it gains on the wall's top by `climb`. The sides
// lose 15 bits so that the products fit, which can only make a shadow seem longer.
inline fn falls_short(depth: i32, light_side: i32, height: i32, climb: i32) -> Bool {
  climb *% (depth >> 15) > height *% (i32.wrap(light_side.abs() >> 15) +% 1)
}
