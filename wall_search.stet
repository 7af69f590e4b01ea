// Finds the walls that may shade an area, in a list that may be far longer.
//
// A level's walls are narrowed down in these stages, in order. Each stage goes through just what
// the one before it kept, and is proved to keep enough of them to hide the same pixels.
//
// 1. A surface keeps the walls that may shade it from the lights that reach it (`walls_shading`).
// 2. A band, which is one row of tiles, does the same with a `WallSearch` (walk.stet).
// 3. So does each of the band's tiles. What it keeps are its Spot's walls.
// 4. If those are many, the tile's nearer lamps get shorter lists of their own (rings.stet).
// 5. Each light picks out the walls of its list that touch its own corridor, and then finds just
//    which pixels those hide (shadows.stet).
//
// Every stage uses the same test, which is whether a wall touches a corridor that holds the rays
// (corridors.stet). A long, slanting wall is then tested by its own line too (sightlines.stet).
part proofs/wall_search

import ./blocks
import ./corridors { Corridor, is_covered, list_corridors, touches_any, touching }
import ./lights { Light, group_size }
import ./sightlines { is_slanting }
import ./tiles { Area }
import ./walls { Wall, is_hidden, unhidden }

// Lamps that are this near an area add next to nothing to its rectangle.
const near_margin = 64

// These walls hide just what all of them would, from these lights and in this area.
pub spec fn are_enough(found: [Wall], walls: [Wall], area: Area, lights: [Light]) -> Bool {
  opaque

  every light in lights, x in area.left..=area.right, y in area.top..=area.bottom {
    is_hidden(light, x, y, found) == is_hidden(light, x, y, walls)
  }
}

internal fn walls_shading(area: Area, lights: [Light], walls: [Wall]) -> List<Wall> {
  proved require area.holds(area)
  claim never panics
  claim terminates
  claim are_enough(result, walls, area, lights)

  var search = WallSearch()
  search.run(area, lights, walls)
  slanting = search.found.count(wall => is_slanting(wall.segment32()))
  if 4 * slanting <= search.found.size { return take search.found }

  // A slanting wall can cut a corner of the lamps' rectangle, and pass nowhere near a ray. Giving
  // each far lamp a corridor costs a search for each, so it's only done if many of the walls slant.
  var again = WallSearch()
  again.run(area, lights, search.found, margin: near_margin)
  take again.found
}

// Keeps the lists that a search needs, so that the next one needn't allocate them.
pub type WallSearch { pub readonly found: List<Wall> = [], corridors: List<Corridor> = [] }

pub inline fn WallSearch.new() -> WallSearch { WallSearch {} }

internal inline fn WallSearch.run(
  edit self,
  area: Area,
  lights: [Light],
  walls: [Wall],
  margin: Int? = none,
) {
  proved require area.holds(area)
  claim never panics
  claim terminates
  claim are_enough(@found, walls, area, lights)

  @found.clear()
  if walls.is_empty() { return }
  list_corridors(edit @corridors, area, lights, margin)
  if not @corridors.is_empty() { add_touching(edit @found, @corridors, walls) }
  proof touching_are_enough(@found, @corridors, walls, area, lights)
}

simd fn add_touching(edit found: List<Wall>, corridors: [Corridor], walls: [Wall]) {
  proved require found.is_empty()
  claim never panics
  claim terminates
  claim has_touching(found, corridors, walls, walls.size)

  found.reserve(min(walls.size, 64))
  for group in 0..walls.size.ceil_div(group_size) {
    invariant has_touching(found, corridors, walls, group_size * group)

    start = group_size * group
    blocks.each_of(touching(corridors, walls, start), k => {
      invariant found.size <= min(start + min(k, group_size), walls.size)
      invariant has_touching(found, corridors, walls, start + min(k, group_size))

      found.push(walls[start + k])
    })
  }
}
