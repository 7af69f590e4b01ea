// Works out which lights reach a part of the screen.
import ./lights { Lamp, Light }

// A rectangle of pixels in the world, which includes all four of its edges.
pub data Area { left: Int, top: Int, right: Int, bottom: Int }

pub fn lights_reaching(area: Area, lights: [Light]) -> List<Light> {
  lights.filter(light => may_reach(light, area))
}

// If this is false, the light adds nothing to any pixel of the area.
pub fn may_reach(light: Light, area: Area) -> Bool {
  match light.source {
    :lamp(lamp) => is_within_radius(lamp, area)
  }
}

// Tests the area's nearest pixel. Comparing each gap first keeps the squares from overflowing.
fn is_within_radius(lamp: Lamp, area: Area) -> Bool {
  x = gap(lamp.x, area.left, area.right)
  y = gap(lamp.y, area.top, area.bottom)
  x < lamp.radius and y < lamp.radius and x * x + y * y < lamp.radius * lamp.radius
}

fn gap(at: Int, first: Int, last: Int) -> Int { max(max(first - at, at - last), 0) }
