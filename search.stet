// Finds the lights that reach an area, in a list that may be far longer. A vector test of 16
// lights' bounding squares rules out most of them, and the exact test in tiles.stet does the rest.
import masks
import ./lights { Light }
import ./tiles { Area, may_reach }

const group_size = 16

// How many groups are tested before any of their lights is looked at.
const batch_size = 128

// An area, as its middle and the distance from there to each side. The middle wraps to 32 bits,
// which can only make a light seem nearer than it is.
data Target { x: i32, y: i32, half_width: i32, half_height: i32 }

fn Target.new(area: Area) -> Target {
  (half_width, half_height) = ((area.right - area.left + 1) / 2, (area.bottom - area.top + 1) / 2)
  Target {
    x: i32.wrap(area.left + half_width),
    y: i32.wrap(area.top + half_height),
    half_width: i32(half_width),
    half_height: i32(half_height),
  }
}

// The area must be part of a surface.
pub fn lights_reaching(area: Area, lights: [Light]) -> List<Light> {
  var found = List<Light>()
  find_reaching(edit found, area, lights)
  found
}

// Like `lights_reaching`, but overwrites a list that the caller keeps.
pub simd fn find_reaching(edit found: List<Light>, area: Area, lights: [Light]) {
  target = Target(area)
  found.clear()
  found.reserve(min(lights.size, 32))

  // Each entry has a group's number in its upper half, and a bit for each near light below that.
  var near_groups = [u32(0); batch_size]
  whole_groups = lights[..lights.size / group_size * group_size]
  for batch in whole_groups.chunks(group_size * batch_size) {
    // Few groups have a light that's near, so a branch on that would often be mispredicted.
    var count = 0
    for group in 0..batch.size / group_size {
      near = target.near_lights(batch[group_size * group..][..group_size])
      near_groups[count] = u32(group << 16) | near
      count += Int(near != 0)
    }

    for entry in near_groups[..count] {
      var near = u64(entry & 0xffff)
      while near != 0 {
        light = batch[group_size * Int(entry >> 16) + masks.first_set_bit(near)]
        if may_reach(light, area) { found.push(light) }
        near = masks.clear_first_set_bit(near)
      }
    }
  }

  for light in lights[whole_groups.size..] {
    if may_reach(light, area) { found.push(light) }
  }
}

// Returns a bit for each light whose bounding square touches the area.
inline fn Target.near_lights(self, group: [Light]) -> u16 {
  require group.size == group_size

  var places = [i32(0); 4 * group_size]
  for index in 0..group_size {
    for k in 0..4 { places[4 * index + k] = group[index].place[k] }
  }

  masks.bitmask_x16(k => {
    across = i32.wrap((@x -% places[4 * k]).abs()) -% @half_width
    down = i32.wrap((@y -% places[4 * k + 1]).abs()) -% @half_height
    max(across, down) <= places[4 * k + 2]
  })
}
