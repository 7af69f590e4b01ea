// The walls, and what it means for one to hide a pixel from a light.
part proofs/walls

import masks
import ./lights { Height, Light, group_size, max_distance }
import ./surface { Coordinate }

pub const max_span = 16_384

// How far a wall's second end is past its first, along one axis.
pub type Span = Int where -max_span <= it <= max_span

// A straight line from (x, y) to (x + across, y + down).
pub data Segment {
  x: Coordinate,
  y: Coordinate,
  across: Span,
  down: Span,
  height: Height,
  is_one_way: Bool,
}

// The same numbers, as the 32-bit lanes of a vector hold them.
pub data Segment32 { x: i32, y: i32, across: i32, down: i32, height: i32 }

// Every call reads the caller's whole list to find the walls that matter, so a wall is packed into
// 16 bytes that one vector load gets. `segment` unpacks it, and `WallGroup` unpacks many at once.
pub type Wall {
  // x, y, across * 2^13 + height, and down * 2 + 1 if it's one-way.
  parts: [i32; 4],
}
  where -max_span <= across_in(parts[2]) <= max_span,
    -max_span <= down_in(parts[3]) <= max_span,
    1 <= height_in(parts[2]) <= max_distance,
    Coordinate.of(Int(parts[0]) + across_in(parts[2])) is not none,
    Coordinate.of(Int(parts[1]) + down_in(parts[3])) is not none

const height_bits = 13

inline fn across_in(part: i32) -> i32 { part >> height_bits }
inline fn height_in(part: i32) -> i32 { part & ((1 << height_bits) - 1) }
inline fn down_in(part: i32) -> i32 { part >> 1 }
inline fn is_one_way_in(part: i32) -> Bool { part & 1 == 1 }

Wall is Equal

// A wall from (x1, y1) to (x2, y2), which stands `height` pixels out from the picture. A one-way
// wall only blocks the lights on its right, as you walk on the screen from its first end.
pub fn Wall.new(
  x1: Coordinate,
  y1: Coordinate,
  x2: Coordinate,
  y2: Coordinate,
  height: Height = max_distance,
  one_way: Bool = false,
) -> Wall {
  require (x2 - x1).abs() <= max_span, (y2 - y1).abs() <= max_span
  claim result.segment()
    == Segment { x: x1, y: y1, across: x2 - x1, down: y2 - y1, height, is_one_way: one_way }
  claim result.x1() == x1, result.y1() == y1, result.x2() == x2, result.y2() == y2
  claim result.height() == height, result.one_way() == one_way
  claim never panics

  across_and_height = (x2 - x1) * (1 << height_bits) + height
  down_and_mark = (y2 - y1) * 2 + Int(one_way)
  Wall { parts: [i32(x1), i32(y1), i32(across_and_height), i32(down_and_mark)] }
}

// These read back what the wall was made from.
pub fn Wall.x1(self) -> Coordinate { @segment().x }
pub fn Wall.y1(self) -> Coordinate { @segment().y }
pub fn Wall.x2(self) -> Coordinate { @segment().x + @segment().across }
pub fn Wall.y2(self) -> Coordinate { @segment().y + @segment().down }
pub fn Wall.height(self) -> Height { @segment().height }
pub fn Wall.one_way(self) -> Bool { @segment().is_one_way }

internal inline fn Wall.segment(self) -> Segment {
  Segment32 { x, y, across, down, height } = @segment32()
  Segment { x, y, across, down, height, is_one_way: is_one_way_in(@parts[3]) }
}

internal inline fn Wall.segment32(self) -> Segment32 { unpacked(@parts, 0) }

// The wall whose parts start at `at`.
inline fn unpacked<n>(parts: [i32; n], at: Size) -> Segment32 {
  require at + 4 <= n

  Segment32 {
    x: parts[at],
    y: parts[at + 1],
    across: across_in(parts[at + 2]),
    down: down_in(parts[at + 3]),
    height: height_in(parts[at + 2]),
  }
}

// The parts of a group of walls. They're in one array, which the compiler can shuffle into lanes.
pub type WallGroup { parts: [i32; 4 * group_size] }

pub inline fn WallGroup.new(walls: [Wall]) -> WallGroup {
  require walls.size == group_size
  claim never panics
  claim every k in 0..group_size { result.at(k) == walls[k].segment32() }

  var parts = [i32(0); 4 * group_size]
  for index in 0..group_size {
    for k in 0..4 { parts[4 * index + k] = walls[index].parts[k] }
  }

  prove every i in 0..group_size {
    every k in 0..4 { parts[4 * i + k] == walls[i].parts[k] }
  }

  WallGroup { parts }
}

pub inline fn WallGroup.at(self, k: masks.Lane16) -> Segment32 { unpacked(@parts, 4 * k) }

// The lights that no wall hides this pixel from.
internal spec fn unhidden(lights: [Light], x: Int, y: Int, walls: [Wall]) -> [Light] {
  lights.filter(light => not is_hidden(light, x, y, walls))
}

internal spec fn is_hidden(light: Light, x: Int, y: Int, walls: [Wall]) -> Bool {
  opaque

  claim if walls.size == 0 { not result }

  any wall in walls { hides(wall, light, x, y) }
}

// The rule, in exact geometry. A side is in proportion to the distance from the wall's line, so the
// sides also say how far along the ray it meets that line, and so how high it is there.
internal spec fn hides(wall: Wall, light: Light, x: Int, y: Int) -> Bool {
  opaque

  segment = wall.segment()
  pixel_side = segment.side_of(x, y)
  not light.ignores_walls() and match light.source() {
    :lamp(lamp) => {
      lamp_side = segment.side_of(lamp.x, lamp.y)
      segment.separates(lamp_side, pixel_side)
        and segment.meets_line(x, y, lamp.x - x, lamp.y - y)
        and lamp.height * pixel_side.abs() <= segment.height * (pixel_side.abs() + lamp_side.abs())
    }
    :sun(sun) => {
      sun_side = cross(segment.across, segment.down, sun.x, sun.y)
      segment.separates(sun_side, pixel_side)
        and segment.meets_line(x, y, sun.x, sun.y)
        and sun.z * pixel_side.abs() <= segment.height * sun_side.abs()
    }
  }
}

// This is above 0 if the second vector points to the right of the first, on the screen.
pub spec fn cross(x1: Int, y1: Int, x2: Int, y2: Int) -> Int { x1 * y2 - y1 * x2 }

// This is above 0 on the wall's right, and 0 on its line.
pub spec fn Segment.side_of(self, x: Int, y: Int) -> Int { cross(@across, @down, x - @x, y - @y) }

// They're on opposite sides, and the light is on one that the wall blocks.
pub spec fn Segment.separates(self, light_side: Int, pixel_side: Int) -> Bool {
  (light_side > 0 and pixel_side < 0) or (light_side < 0 and pixel_side > 0 and not @is_one_way)
}

// The wall's ends aren't both on one side of the line that goes through (x, y) in this direction.
pub spec fn Segment.meets_line(self, x: Int, y: Int, across: Int, down: Int) -> Bool {
  first = cross(across, down, @x - x, @y - y)
  second = cross(across, down, @x + @across - x, @y + @down - y)
  min(first, second) <= 0 <= max(first, second)
}
