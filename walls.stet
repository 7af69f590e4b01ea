// The walls, and what it means for one to hide a pixel from a light.
part proofs/walls

import ./lights { Height, Light, max_distance }
import ./surface { Coordinate }

pub const max_span = 16_384

// How far a wall's second end is past its first, along one axis.
pub type Span = Int where -max_span <= it <= max_span

// A straight line from (x, y) to (x + across, y + down).
pub data Segment {
  x: Coordinate,
  y: Coordinate,
  across: Span,
  down: Span,
  height: Height,
  is_one_way: Bool,
}

// Every call reads the caller's whole list to find the walls that matter, so a wall is packed into
// 16 bytes that one vector load gets. `segment` unpacks it.
pub type Wall {
  // x, y, across * 2^13 + height, and down * 2 + 1 if it's one-way.
  internal parts: [i32; 4],
}
  where -max_span <= parts[2] >> 13 <= max_span,
    -max_span <= parts[3] >> 1 <= max_span,
    1 <= parts[2] & 8191 <= max_distance,
    Coordinate.of(Int(parts[0]) + (parts[2] >> 13)) is not none,
    Coordinate.of(Int(parts[1]) + (parts[3] >> 1)) is not none

Wall is Equal

// A wall from (x1, y1) to (x2, y2), which stands `height` pixels out from the picture. A one-way
// wall only blocks the lights on its right, as you walk on the screen from its first end.
pub fn Wall.new(
  x1: Coordinate,
  y1: Coordinate,
  x2: Coordinate,
  y2: Coordinate,
  height: Height = max_distance,
  one_way: Bool = false,
) -> Wall {
  require (x2 - x1).abs() <= max_span, (y2 - y1).abs() <= max_span
  claim result.segment()
    == Segment { x: x1, y: y1, across: x2 - x1, down: y2 - y1, height, is_one_way: one_way }
  claim result.x1() == x1, result.y1() == y1, result.x2() == x2, result.y2() == y2
  claim result.height() == height, result.one_way() == one_way
  claim never panics

  Wall {
    parts: [i32(x1), i32(y1), i32((x2 - x1) * 8192 + height), i32((y2 - y1) * 2 + Int(one_way))],
  }
}

// These read back what the wall was made from.
pub fn Wall.x1(self) -> Coordinate { @segment().x }
pub fn Wall.y1(self) -> Coordinate { @segment().y }
pub fn Wall.x2(self) -> Coordinate { @segment().x + @segment().across }
pub fn Wall.y2(self) -> Coordinate { @segment().y + @segment().down }
pub fn Wall.height(self) -> Height { @segment().height }
pub fn Wall.one_way(self) -> Bool { @segment().is_one_way }

internal inline fn Wall.segment(self) -> Segment {
  Segment {
    x: @parts[0],
    y: @parts[1],
    across: @parts[2] >> 13,
    down: @parts[3] >> 1,
    height: @parts[2] & 8191,
    is_one_way: @parts[3] & 1 == 1,
  }
}

// The lights that no wall hides this pixel from.
internal spec fn unhidden(lights: [Light], x: Int, y: Int, walls: [Wall]) -> [Light] {
  lights.filter(light => not is_hidden(light, x, y, walls))
}

internal spec fn is_hidden(light: Light, x: Int, y: Int, walls: [Wall]) -> Bool {
  opaque

  claim if walls.size == 0 { not result }

  any wall in walls { hides(wall, light, x, y) }
}

// The rule, in exact geometry. A side is in proportion to the distance from the wall's line, so the
// sides also say how far along the ray it meets that line, and so how high it is there.
internal spec fn hides(wall: Wall, light: Light, x: Int, y: Int) -> Bool {
  opaque

  segment = wall.segment()
  pixel_side = segment.side_of(x, y)
  not light.ignores_walls() and match light.source() {
    :lamp(lamp) => {
      lamp_side = segment.side_of(lamp.x, lamp.y)
      segment.separates(lamp_side, pixel_side)
        and segment.meets_line(x, y, lamp.x - x, lamp.y - y)
        and lamp.height * pixel_side.abs() <= segment.height * (pixel_side.abs() + lamp_side.abs())
    }
    :sun(sun) => {
      sun_side = cross(segment.across, segment.down, sun.x, sun.y)
      segment.separates(sun_side, pixel_side)
        and segment.meets_line(x, y, sun.x, sun.y)
        and sun.z * pixel_side.abs() <= segment.height * sun_side.abs()
    }
  }
}

// This is above 0 if the second vector points to the right of the first, on the screen.
pub spec fn cross(x1: Int, y1: Int, x2: Int, y2: Int) -> Int { x1 * y2 - y1 * x2 }

// This is above 0 on the wall's right, and 0 on its line.
pub spec fn Segment.side_of(self, x: Int, y: Int) -> Int { cross(@across, @down, x - @x, y - @y) }

// They're on opposite sides, and the light is on one that the wall blocks.
pub spec fn Segment.separates(self, light_side: Int, pixel_side: Int) -> Bool {
  (light_side > 0 and pixel_side < 0) or (light_side < 0 and pixel_side > 0 and not @is_one_way)
}

// The wall's ends aren't both on one side of the line that goes through (x, y) in this direction.
pub spec fn Segment.meets_line(self, x: Int, y: Int, across: Int, down: Int) -> Bool {
  first = cross(across, down, @x - x, @y - y)
  second = cross(across, down, @x + @across - x, @y + @down - y)
  min(first, second) <= 0 <= max(first, second)
}
