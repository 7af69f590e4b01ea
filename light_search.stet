// Finds the lights that reach an area, in a list that may be far longer. A vector test of 16
// lights' bounding squares rules out most of them, and the exact test in tiles.stet does the rest.
part proofs/light_search

import masks
import ./lights { Light, LightGroup, group_size }
import ./tiles { Area, may_reach, reaching }

// How many groups are tested before any of their lights is looked at.
const batch_size = 128

// An area, as its middle and the distance from there to each side. The middle wraps to 32 bits,
// which can only make a light seem nearer than it is.
data Target { x: i32, y: i32, half_width: i32, half_height: i32 }

fn Target.new(area: Area) -> Target {
  (half_width, half_height) = ((area.right - area.left + 1) / 2, (area.bottom - area.top + 1) / 2)
  Target {
    x: i32.wrap(area.left + half_width),
    y: i32.wrap(area.top + half_height),
    half_width: i32(half_width),
    half_height: i32(half_height),
  }
}

internal fn lights_reaching(area: Area, lights: [Light]) -> List<Light> {
  proved require area.fits_a_surface()
  claim never panics
  claim terminates
  claim result == reaching(area, lights)

  var found = List<Light>()
  find_reaching(edit found, area, lights)
  found
}

// Like `lights_reaching`, but overwrites a list that the caller keeps.
internal simd fn find_reaching(edit found: List<Light>, area: Area, lights: [Light]) {
  proved require area.fits_a_surface()
  claim never panics
  claim terminates
  claim found == reaching(area, lights)

  target = Target(area)
  found.clear()
  found.reserve(min(lights.size, 32))

  var near_groups = [u32(0); batch_size]
  whole_groups = lights[..lights.size / group_size * group_size]
  for start in 0..whole_groups.size by group_size * batch_size {
    invariant found == reaching(area, lights[..min(start, whole_groups.size)])

    batch = whole_groups[start..min(start + group_size * batch_size, whole_groups.size)]
    count = list_near_groups(edit near_groups, target, batch)
    proof reaching_are_near(area, batch)
    add_listed(edit found, area, batch, near_groups[..count])
  }

  for light in lights[whole_groups.size..] {
    if may_reach(light, area) { found.push(light) }
  }
}

// Lists the groups that have a near light, and returns how many do. Each entry has a group's number
// in its upper half, and a bit for each near light below that.
inline fn list_near_groups(
  edit entries: [u32; batch_size],
  target: Target,
  batch: [Light],
) -> Size {
  proved require batch.size <= group_size * batch_size, batch.size % group_size == 0
  claim never panics
  claim result <= batch_size and are_in(entries[..result], batch)
  claim listed(entries[..result], batch) == batch.filter(light => target.is_near(light))

  // Few groups have a light that's near, so a branch on that would often be mispredicted.
  var count = 0
  for group in 0..batch.size / group_size {
    invariant 0 <= count <= group and are_in(entries[..count], batch)

    // The entries so far stand for the near lights so far, in order.
    invariant listed(entries[..count], batch)
      == batch[..group_size * group].filter(light => target.is_near(light))

    near = target.near_lights(batch[group_size * group..][..group_size])
    entries[count] = u32(group << 16) | near
    prove entries[count] >> 16 == group and entries[count] & 0xffff == near
    proof picked_is_filter(batch, group_size * group, near, target, group_size)
    count += Int(near != 0)
  }

  count
}

// Adds the listed lights that pass the exact test.
inline fn add_listed(edit found: List<Light>, area: Area, batch: [Light], entries: [u32]) {
  proved require are_in(entries, batch)
  proved require found.size + listed(entries, batch).size <= 1 << 48
  claim never panics
  claim terminates
  claim found == old found + reaching(area, listed(entries, batch))

  for at, entry in entries {
    invariant found == old found + reaching(area, listed(entries[..at], batch))

    var near = u64(entry & 0xffff)
    spec var from = 0
    spec before = found
    spec first = group_size * (entry >> 16)
    while near != 0 {
      invariant 0 <= from <= group_size
      invariant every k in 0..64 {
        has_bit(near, k) == (k >= from and has_bit(entry & 0xffff, k))
      }

      invariant found == before + reaching(area, picked(batch, first, entry & 0xffff, from))
      decreases near

      light = batch[group_size * Int(entry >> 16) + masks.first_set_bit(near)]
      proof picked_skips(batch, first, entry & 0xffff, from, masks.first_set_bit(near))
      if may_reach(light, area) { found.push(light) }
      spec from = masks.first_set_bit(near) + 1
      near = masks.clear_first_set_bit(near)
    }

    proof picked_skips(batch, first, entry & 0xffff, from, group_size)
  }
}

// Returns a bit for each light whose bounding square touches the area.
inline fn Target.near_lights(self, lights: [Light]) -> u16 {
  require lights.size == group_size
  claim never panics
  claim every k in 0..group_size { has_bit(result, k) == @is_near(lights[k]) }

  group = LightGroup(lights)
  masks.bitmask_x16(k => {
    place = group.at(k)
    across = i32.wrap((@x -% place.x).abs()) -% @half_width
    down = i32.wrap((@y -% place.y).abs()) -% @half_height
    max(across, down) <= place.radius
  })
}
