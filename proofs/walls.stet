// Where a wall has to be, if it hides a pixel.
part of walls

pub spec fn Segment.narrowed(self) -> Segment32 {
  Segment32 { x: i32(@x), y: i32(@y), across: i32(@across), down: i32(@down), height: i32(@height) }
}

// The least that a * x + b * y is anywhere on the wall.
pub spec fn Segment.least(self, a: Int, b: Int) -> Int {
  a * @x + b * @y + min(a * @across + b * @down, 0)
}

// In any direction, some of the wall comes no later than the end of the ray. The sun's ray ends
// where it's as high as the wall.
internal proof fn wall_is_on_the_ray(wall: Wall, light: Light, x: Int, y: Int, a: Int, b: Int) {
  spec segment = wall.segment()
  spec gap = segment.least(a, b) - (a * x + b * y)

  require hides(wall, light, x, y)

  claim if light.source() is :lamp(lamp) { gap <= max(a * (lamp.x - x) + b * (lamp.y - y), 0) }
  claim if light.source() is :sun(sun) {
    run = a * sun.x + b * sun.y
    gap <= 0 or (run > 0 and gap * sun.z <= segment.height * run)
  }

  depth = segment.side_of(x, y).abs()
  match light.source() {
    :lamp(lamp) => {
      (ray_x, ray_y) = (lamp.x - x, lamp.y - y)
      whole = cross(segment.across, segment.down, ray_x, ray_y)
      crossing_bounds_gap(segment, x, y, ray_x, ray_y, a, b)
      gap_within_ray(gap, a * ray_x + b * ray_y, depth, whole.abs())
    }
    :sun(sun) => {
      whole = cross(segment.across, segment.down, sun.x, sun.y)
      crossing_bounds_gap(segment, x, y, sun.x, sun.y, a, b)
      gap_within_rise(gap, a * sun.x + b * sun.y, depth, whole.abs(), sun.z, segment.height)
    }
  }
}

// The wall's bounding rectangle touches that of a lamp's ray.
internal proof fn wall_is_beside_the_ray(wall: Wall, light: Light, x: Int, y: Int) {
  spec segment = wall.segment()

  require hides(wall, light, x, y)

  claim if light.source() is :lamp(lamp) {
    segment.x + min(segment.across, 0) <= max(x, lamp.x)
      and segment.x + max(segment.across, 0) >= min(x, lamp.x)
      and segment.y + min(segment.down, 0) <= max(y, lamp.y)
      and segment.y + max(segment.down, 0) >= min(y, lamp.y)
  }

  wall_is_on_the_ray(wall, light, x, y, 1, 0)
  wall_is_on_the_ray(wall, light, x, y, -1, 0)
  wall_is_on_the_ray(wall, light, x, y, 0, 1)
  wall_is_on_the_ray(wall, light, x, y, 0, -1)
}

// The ray meets the wall depth / whole of the way along itself.
proof fn crossing_bounds_gap(
  segment: Segment,
  x: Int,
  y: Int,
  ray_x: Int,
  ray_y: Int,
  a: Int,
  b: Int,
) {
  spec whole = cross(segment.across, segment.down, ray_x, ray_y)
  spec side = segment.side_of(x, y)

  require segment.meets_line(x, y, ray_x, ray_y),
    (whole > 0 and side < 0) or (whole < 0 and side > 0)

  claim (segment.least(a, b) - (a * x + b * y)) * whole.abs()
    <= side.abs() * (a * ray_x + b * ray_y)

  along = cross(ray_x, ray_y, segment.x - x, segment.y - y)
  (first, change) =
    (a * (segment.x - x) + b * (segment.y - y), a * segment.across + b * segment.down)

  // Going along the wall and going along the ray lead to the same point.
  prove whole * first + along * change == -side * (a * ray_x + b * ray_y)
  least_end_is_least(first, change, along.abs(), whole.abs())
}

proof fn least_end_is_least(first: Int, change: Int, along: Int, whole: Int) {
  require 0 <= along <= whole
  claim (first + min(change, 0)) * whole <= whole * first + along * change
}

proof fn gap_within_ray(gap: Int, run: Int, depth: Int, whole: Int) {
  require 0 < depth < whole, gap * whole <= depth * run
  claim gap <= max(run, 0)
}

proof fn gap_within_rise(gap: Int, run: Int, depth: Int, whole: Int, rise: Int, height: Int) {
  require depth > 0,
    whole > 0,
    height > 0,
    gap * whole <= depth * run,
    rise * depth <= height * whole
  claim gap <= 0 or (run > 0 and gap * rise <= height * run)
}
