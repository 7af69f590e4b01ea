// Why a closed loop of walls lets no light through. If the loop winds around a lamp and a pixel a
// different number of times, then one of its sides has to come between them.
import ../lights { Lamp, Light, max_distance }
import ../walls { Segment, Wall, cross, hides, is_hidden }

pub spec data Point { x: Int, y: Int }

// The corners are joined in order, and the last is joined to the first.
pub spec fn corner_after(corners: [Point], at: Int) -> Point {
  require 0 <= at < corners.size

  if at + 1 < corners.size { corners[at + 1] } else { corners[0] }
}

// Each side has an ordinary, full-height wall along it, which may run either way.
pub spec fn is_walled(corners: [Point], walls: [Wall]) -> Bool {
  every at, corner in corners {
    any wall in walls { joins(wall, corner, corner_after(corners, at)) }
  }
}

pub spec fn joins(wall: Wall, a: Point, b: Point) -> Bool {
  Segment { x, y, across, down, height, is_one_way } = wall.segment()
  (first, second) = (Point { x, y }, Point { x: x + across, y: y + down })
  height == max_distance
    and not is_one_way
    and ((first == a and second == b) or (first == b and second == a))
}

pub spec fn is_off_loop(corners: [Point], point: Point) -> Bool {
  every at, corner in corners { not is_on_side(corner, corner_after(corners, at), point) }
}

pub spec fn is_on_side(a: Point, b: Point, point: Point) -> Bool {
  turn(a, b, point) == 0
    and min(a.x, b.x) <= point.x <= max(a.x, b.x)
    and min(a.y, b.y) <= point.y <= max(a.y, b.y)
}

// How many times the loop goes clockwise around the point, which is 0 if it's outside.
pub spec fn winding(corners: [Point], point: Point) -> Int {
  crossings(corners, point, corners.size)
}

pub spec fn crossings(corners: [Point], point: Point, sides: Int) -> Int {
  require sides <= corners.size
  decreases sides

  if sides <= 0 { return 0 }
  crossings(corners, point, sides - 1)
    + crossing(corners[sides - 1], corner_after(corners, sides - 1), point)
}

// This is 1 if the side passes down the screen on the point's right, and -1 if it passes up.
pub spec fn crossing(a: Point, b: Point, point: Point) -> Int {
  opaque

  passing(a.y - point.y, b.y - point.y, turn(a, b, point))
}

pub spec fn passing(from: Int, to: Int, side: Int) -> Int {
  if from <= 0 < to and side > 0 { 1 } else if to <= 0 < from and side < 0 { -1 } else { 0 }
}

// This is above 0 if the point is on the right of the line from a to b.
pub spec fn turn(a: Point, b: Point, point: Point) -> Int {
  cross(b.x - a.x, b.y - a.y, point.x - a.x, point.y - a.y)
}

// A corner that's level with some of the ray, and further right, counts by the way the ray goes.
pub spec fn beside(lamp: Point, pixel: Point, corner: Point) -> Int {
  opaque

  passing(corner.y - lamp.y, corner.y - pixel.y, turn(lamp, pixel, corner))
}

spec fn blocks(a: Point, b: Point, lamp: Point, pixel: Point) -> Bool {
  opaque

  are_crossed(turn(a, b, lamp), turn(a, b, pixel), turn(lamp, pixel, a), turn(lamp, pixel, b))
}

spec fn are_crossed(lamp_side: Int, pixel_side: Int, a_side: Int, b_side: Int) -> Bool {
  min(lamp_side, pixel_side) < 0 < max(lamp_side, pixel_side)
    and min(a_side, b_side) <= 0 <= max(a_side, b_side)
}

// What an open side adds to the difference in windings depends only on where its two ends are.
proof fn open_side_cancels(a: Point, b: Point, lamp: Point, pixel: Point) {
  require not blocks(a, b, lamp, pixel), not is_on_side(a, b, lamp), not is_on_side(a, b, pixel)
  claim crossing(a, b, lamp) - crossing(a, b, pixel)
    == beside(lamp, pixel, a) - beside(lamp, pixel, b)

  // Neither end of the ray is on the side.
  level_point_is_on_side(a, b, lamp)
  level_point_is_on_side(a, b, pixel)
  flat_side_is_to_one_side(a, b, lamp, pixel)
  (lamp_side, pixel_side) = (turn(a, b, lamp), turn(a, b, pixel))
  (a_side, b_side) = (turn(lamp, pixel, a), turn(lamp, pixel, b))
  signs_cancel(a.y, b.y, lamp.y, pixel.y, a_side, b_side, lamp_side, pixel_side)
}

proof fn level_point_is_on_side(a: Point, b: Point, point: Point) {
  claim if turn(a, b, point) == 0 and is_level(a.y, b.y, point.y) { is_on_side(a, b, point) }
}

proof fn flat_side_is_to_one_side(a: Point, b: Point, lamp: Point, pixel: Point) {
  require not is_on_side(a, b, lamp), not is_on_side(a, b, pixel)
  claim if is_flat(a.y, b.y, lamp.y, pixel.y) {
    are_alike(turn(lamp, pixel, a), turn(lamp, pixel, b))
  }

  if is_flat(a.y, b.y, lamp.y, pixel.y) {
    x = if a.y == lamp.y { lamp.x } else { pixel.x }
    prove turn(lamp, pixel, a) == (lamp.y - pixel.y) * (a.x - x)
    prove turn(lamp, pixel, b) == (lamp.y - pixel.y) * (b.x - x)
  }
}

// The side is horizontal, and level with just one end of the ray.
spec fn is_flat(a: Int, b: Int, lamp: Int, pixel: Int) -> Bool {
  a == b and (a == lamp) != (a == pixel)
}

spec fn are_alike(first: Int, second: Int) -> Bool {
  min(first, second) > 0 or max(first, second) < 0
}

spec fn is_level(a: Int, b: Int, y: Int) -> Bool { a != b and min(a, b) <= y <= max(a, b) }

// The same, from just the four points' ys and the sides that they're on.
proof fn signs_cancel(
  a: Int,
  b: Int,
  lamp: Int,
  pixel: Int,
  a_side: Int,
  b_side: Int,
  lamp_side: Int,
  pixel_side: Int,
) {
  require not are_crossed(lamp_side, pixel_side, a_side, b_side)
  require lamp_side != 0 or not is_level(a, b, lamp), pixel_side != 0 or not is_level(a, b, pixel)
  require if is_flat(a, b, lamp, pixel) { are_alike(a_side, b_side) }
  require lamp_side - pixel_side == b_side - a_side
  require pixel_side * lamp - lamp_side * pixel == a_side * b - b_side * a
  claim passing(a - lamp, b - lamp, lamp_side) - passing(a - pixel, b - pixel, pixel_side)
    == passing(a - lamp, a - pixel, a_side) - passing(b - lamp, b - pixel, b_side)

  // Measured from each end of the side, one of the four products drops out, and the others' signs
  // remain.
  products_agree(pixel_side, lamp - a, -lamp_side, pixel - a, -a_side, b - a)
  products_agree(pixel_side, lamp - b, -lamp_side, pixel - b, b_side, a - b)
}

proof fn products_agree(a: Int, b: Int, c: Int, d: Int, e: Int, f: Int) {
  require a * b + c * d + e * f == 0
  claim (are_alike(a, b) or are_alike(c, d) or are_alike(e, f))
    == (are_alike(a, -b) or are_alike(c, -d) or are_alike(e, -f))
}

proof fn blocking_wall_hides(
  wall: Wall,
  light: Light,
  lamp: Lamp,
  a: Point,
  b: Point,
  pixel: Point,
) {
  spec place = Point { x: lamp.x, y: lamp.y }

  require light.source() == :lamp(lamp), not light.ignores_walls()
  require joins(wall, a, b), blocks(a, b, place, pixel)

  claim hides(wall, light, pixel.x, pixel.y)

  unfold blocks(a, b, place, pixel)
  segment = wall.segment()
  depth = segment.side_of(pixel.x, pixel.y).abs()
  prove lamp.height * depth <= max_distance * depth
}

// If the pixel isn't hidden, then the first sides' differences cancel, all but at their two ends.
pub proof fn open_sides_cancel(
  corners: [Point],
  walls: [Wall],
  light: Light,
  lamp: Lamp,
  pixel: Point,
  sides: Int,
) {
  spec place = Point { x: lamp.x, y: lamp.y }

  require light.source() == :lamp(lamp), not light.ignores_walls(), is_walled(corners, walls)
  require is_off_loop(corners, place), is_off_loop(corners, pixel)
  require not is_hidden(light, pixel.x, pixel.y, walls), 0 < sides <= corners.size
  decreases sides

  claim crossings(corners, place, sides) - crossings(corners, pixel, sides)
    == beside(place, pixel, corners[0]) - beside(place, pixel, corner_after(corners, sides - 1))

  (a, b) = (corners[sides - 1], corner_after(corners, sides - 1))
  prove every wall in walls {
    if joins(wall, a, b) and blocks(a, b, place, pixel) { hides(wall, light, pixel.x, pixel.y) }
  } by {
    blocking_wall_hides(wall, light, lamp, a, b, pixel)
  }

  open_side_cancels(a, b, place, pixel)
  if sides > 1 {
    open_sides_cancel(corners, walls, light, lamp, pixel, sides - 1)
  }
}
