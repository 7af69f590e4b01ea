// A far light makes a tile's list of walls long, and each light goes through the list that it's
// given. So the lamps in a ring around the tile get a shorter list, as if the others weren't there.
import ./blocks { tile_height, tile_width }
import ./lights { Light, group_size, max_distance }
import ./spots { Corner }
import ./tiles { Area }
import ./wall_search { WallSearch, are_enough }
import ./walls { Wall, is_hidden }

// Going through this many walls costs a light less than a ring would.
const few_walls = 4 * group_size

// A ring that's any narrower is mostly its tile, so it would leave out few walls.
const least_margin = tile_width / 2

// The lamps within `margin` of a tile, and the walls that may hide them from it.
pub type Ring { margin: Int = 0, lamps: List<Light> = [], search: WallSearch = WallSearch() }

// The second is inside the first.
pub type Rings = [Ring; 2]

pub inline fn new() -> Rings { [Ring {}, Ring {}] }

pub inline fn whole_tile(left: Corner, top: Corner) -> Area {
  Area { left, top, right: left + tile_width - 1, bottom: top + tile_height - 1 }
}

// The walls that the rings give this light hide just what all of them would.
internal spec fn serve(rings: [Ring], tile: Area, light: Light, walls: [Wall]) -> Bool {
  opaque

  every x in tile.left..=tile.right, y in tile.top..=tile.bottom {
    is_hidden(light, x, y, walls_for(rings, tile, light, walls)) == is_hidden(light, x, y, walls)
  }
}

// The walls of the innermost ring that the light is in, or else all of them.
internal inline fn walls_for(rings: [Ring], tile: Area, light: Light, walls: [Wall]) -> [Wall] {
  if rings.size < 1 or distance_to(light, tile) > rings[0].margin { return walls }
  if rings.size < 2 or distance_to(light, tile) > rings[1].margin { return rings[0].search.found }
  rings[1].search.found
}

// Fills the rings that are worth having, and returns how many those are.
internal inline fn fill(edit rings: Rings, tile: Area, lights: [Light], walls: [Wall]) -> Size {
  proved require tile.holds(tile)
  claim never panics
  claim terminates
  claim result <= 2 and every light in lights { serve(rings[..result], tile, light, walls) }

  if walls.size <= few_walls or not rings[0].fill(tile, lights, walls) { return 0 }
  if rings[0].search.found.size <= few_walls { return 1 }
  if rings[1].fill(tile, rings[0].lamps, rings[0].search.found) { 2 } else { 1 }
}

// Takes the lamps that are up to a third as far away as the furthest light. Returns false if that
// would save nothing, as for one lamp, which may as well go through the walls itself.
fn Ring.fill(edit self, tile: Area, lights: [Light], walls: [Wall]) -> Bool {
  proved require tile.holds(tile)
  claim never panics
  claim terminates
  claim if result { are_enough(@search.found, walls, tile, @lamps) }
  claim every light in lights {
    if result and distance_to(light, tile) <= @margin { @lamps.has(light) }
  }

  var furthest = 0
  for light in lights { furthest = max(furthest, distance_to(light, tile)) }
  @margin = furthest / 3
  if @margin < least_margin { return false }
  @lamps.clear()
  for light in lights {
    if distance_to(light, tile) <= @margin { @lamps.push(light) }
  }

  if @lamps.size < 2 { return false }
  @search.run(tile, @lamps, walls)
  true
}

// How far from the tile a light's walls may be. A sun counts as the furthest lamp.
inline fn distance_to(light: Light, tile: Area) -> Int {
  if light.ignores_walls() { return 0 }
  if light.source() is :lamp(lamp) { tile.distance_to(lamp) } else { max_distance }
}
