import sim
import tasks

// The proofs take `sin` and `cos` on trust, so these measure the stored vectors back in degrees.

type Thousandths = Int where 0 <= it <= 1000

// How far a vector is clockwise from an angle, from -180 to 180 degrees.
fn degrees_past(x: Int, y: Int, angle: F64) -> F64 {
  (F64(y).atan2(F64(x)).to_degrees() - angle.floor_mod(360.0) + 180.0).floor_mod(360.0) - 180.0
}

test "a cone's edges are square to its sides, to within 0.002 degrees" (
  aim: Degrees,
  share: Thousandths,
  softness: Percent,
) {
  spread = 180.0 * F64(share) / 1000.0
  Beam { first, second, .. } = Light.cone(0, 0, 9, aim, spread, softness).beam()
  heading = aim.floor_mod(360.0)
  expect degrees_past(first.x, first.y, heading - spread / 2.0 - 90.0).abs() <= 0.002
  expect degrees_past(second.x, second.y, heading + spread / 2.0 + 90.0).abs() <= 0.002
}

test "the sun is stored as a unit vector at the angles that it was given" (
  from: Degrees,
  share: Thousandths,
) {
  elevation = 90.0 * F64(share) / 1000.0
  :sun(sun) = Light.sun(from, elevation).source() else panic("the sun isn't a sun")
  across = F64(sun.x).hypot(F64(sun.y))
  expect (across.hypot(F64(sun.z)) - 32_767.0).abs() <= 1.0
  expect (F64(sun.z).atan2(across).to_degrees() - elevation).abs() <= 0.002

  // Near the zenith, a small step sideways is a large turn.
  expect degrees_past(sun.x, sun.y, from).to_radians().abs() * across <= 1.0
}

test "any kind of light can be marked to ignore walls, and keeps its intensity" (
  intensity: Intensity,
  is_marked: Bool,
) {
  for light in [
    Light.lamp(0, 0, 9, intensity: intensity, ignores_walls: is_marked),
    Light.cone(0, 0, 9, 0.0, 90.0, intensity: intensity, ignores_walls: is_marked),
    Light.sun(0.0, 45.0, intensity: intensity, ignores_walls: is_marked),
  ] {
    expect light.intensity() == intensity and light.ignores_walls() == is_marked
  }
}

test "a light is blocked by walls unless it's marked" {
  light = each(Light.lamp(0, 0, 9), Light.cone(0, 0, 9, 0.0, 90.0), Light.sun(0.0, 45.0))
  expect not light.ignores_walls()
}

fn is_refused(height: Int, is_cone: Bool) -> Bool {
  sim.allow_panics(1)
  _ = tasks.isolated(() => {
    if is_cone {
      Light.cone(0, 0, 200, 0.0, 90.0, height: height)
    } else {
      Light.lamp(0, 0, 200, height)
    }
  }) catch _ {
    return true
  }

  false
}

test "a lamp's or a cone's height is from 1 to 4,096" {
  is_cone = each(false, true)
  expect not is_refused(each(1, 4096), is_cone)
  expect is_refused(each(0, 4097), is_cone)
}
