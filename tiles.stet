// Works out which lights reach a part of the screen.
part proofs/tiles

import ./lights { Edge, Lamp, Light, is_in_circle, is_inside, reaches }
import ./surface { Position, Surface }

// A rectangle of pixels in the world, which includes all four of its edges.
pub data Area { left: Position, top: Position, right: Position, bottom: Position }

pub spec fn Area.has(self, x: Int, y: Int) -> Bool { @left <= x <= @right and @top <= y <= @bottom }

// The other area has a pixel, and is all inside this one.
pub spec fn Area.holds(self, other: Area) -> Bool {
  @left <= other.left <= other.right <= @right and @top <= other.top <= other.bottom <= @bottom
}

// It has a pixel, and is no larger than a surface can be.
pub spec fn Area.fits_a_surface(self) -> Bool {
  0 <= @right - @left < 1 << 30 and 0 <= @bottom - @top < 1 << 30
}

pub fn area_of(surface: Surface) -> Area {
  Area {
    left: surface.left,
    top: surface.top,
    right: surface.left + surface.width - 1,
    bottom: surface.top + surface.height - 1,
  }
}

pub fn lights_reaching(area: Area, lights: [Light]) -> List<Light> {
  claim result == reaching(area, lights)

  lights.filter(light => may_reach(light, area))
}

pub spec fn reaching(area: Area, lights: [Light]) -> [Light] {
  lights.filter(light => may_reach(light, area))
}

// If this is false, the light adds nothing to any pixel of the area.
pub fn may_reach(light: Light, area: Area) -> Bool {
  claim never panics
  claim every x: Int, y: Int {
    if area.has(x, y) and reaches(light, x, y) { result }
  }

  match light.source() {
    :lamp(lamp) => {
      if not is_within_radius(lamp, area) { return false }
      beam = lamp.beam else return true
      is_partly_inside(beam.first, lamp, area) and is_partly_inside(beam.second, lamp, area)
    }
    :sun(_) => true
  }
}

// Tests the corner of the area that's deepest inside the edge.
fn is_partly_inside(edge: Edge, lamp: Lamp, area: Area) -> Bool {
  claim every px: Int, py: Int {
    if area.has(px, py) and is_inside(edge, lamp.x - px, lamp.y - py) { result }
  }

  x = if edge.x > 0 { area.left } else { area.right }
  y = if edge.y > 0 { area.top } else { area.bottom }
  edge.x * (lamp.x - x) + edge.y * (lamp.y - y) > 0
}

// Tests the area's nearest pixel. Comparing each gap first keeps the squares from overflowing.
fn is_within_radius(lamp: Lamp, area: Area) -> Bool {
  claim every px: Int, py: Int {
    if area.has(px, py) and is_in_circle(lamp.x - px, lamp.y - py, lamp.radius) { result }
  }

  x = gap(lamp.x, area.left, area.right)
  y = gap(lamp.y, area.top, area.bottom)

  // No pixel of the area is nearer than the gap, along either axis.
  prove every px in area.left..area.right + 1 { x * x <= (lamp.x - px) * (lamp.x - px) }
  prove every py in area.top..area.bottom + 1 { y * y <= (lamp.y - py) * (lamp.y - py) }

  x < lamp.radius and y < lamp.radius and x * x + y * y < lamp.radius * lamp.radius
}

// How far outside the area a lamp is, on the axis where it's further.
pub inline fn Area.distance_to(self, lamp: Lamp) -> Int {
  max(gap(lamp.x, @left, @right), gap(lamp.y, @top, @bottom))
}

fn gap(at: Int, first: Int, last: Int) -> Int { max(max(first - at, at - last), 0) }
