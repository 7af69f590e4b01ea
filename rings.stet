// A far light makes a tile's list of walls long, and each light goes through the list that it's
// given. So the lamps in a ring around the tile get a shorter list, as if the others weren't there.
// This is stage 4 in wall_search.stet.
import ./blocks { tile_width }
import ./lights { Light, group_size, max_distance }
import ./spots { Spot }
import ./tiles { Area }
import ./wall_search { WallSearch, are_enough }
import ./walls { Wall }

// Going through this many walls costs a light less than a ring would.
const few_walls = 4 * group_size

// A ring that's any narrower is mostly its tile, so it would leave out few walls.
const least_margin = tile_width / 2

// A ring's margin is a third of the way to the furthest light. It then has about a ninth of the
// area, and so drops enough walls to pay for its search. A half or a quarter does about as well.
const narrowing = 3

// The lamps within `margin` of a tile, and the walls that may hide them from it.
pub type Ring { margin: Int = 0, lamps: List<Light> = [], search: WallSearch = WallSearch() }

// The second is inside the first. Under a sun or the widest lamp, the first has a margin of 1,365
// pixels, which can still hold many walls. The second's is at most 455, which is about what an
// ordinary lamp needs anyway, so a third ring would have little to leave out.
pub type Rings = [Ring; 2]

pub inline fn new() -> Rings { [Ring {}, Ring {}] }

// The lights that reach a tile, and the rings that were worth filling for them.
pub data TileLights { all: [Light], rings: [Ring] }

// All that shading a spot asks of its lights.
internal spec fn TileLights.suit(self, spot: Spot) -> Bool {
  @have_walls(spot) and every light in @all { spot.is_near(light) }
}

internal spec fn TileLights.have_walls(self, spot: Spot) -> Bool {
  every light in @all { spot.needs_only(@walls_for(light, spot), light) }
}

// The walls of the innermost ring that the light is in, or else all of the spot's.
internal inline fn TileLights.walls_for(self, light: Light, spot: Spot) -> [Wall] {
  tile = spot.whole_tile()
  if @rings.size < 1 or distance_to(light, tile) > @rings[0].margin { return spot.walls }
  if @rings.size < 2 or distance_to(light, tile) > @rings[1].margin {
    return @rings[0].search.found
  }

  @rings[1].search.found
}

// Fills the rings that are worth having, and returns how many those are.
internal inline fn fill(edit rings: Rings, spot: Spot, lights: [Light]) -> Size {
  claim never panics
  claim terminates
  claim result <= 2 and TileLights { all: lights, rings: rings[..result] }.have_walls(spot)

  tile = spot.whole_tile()
  if spot.walls.size <= few_walls or not rings[0].fill(tile, lights, spot.walls) { return 0 }
  if rings[0].search.found.size <= few_walls { return 1 }
  if rings[1].fill(tile, rings[0].lamps, rings[0].search.found) { 2 } else { 1 }
}

// Takes the lamps that are within a margin of the tile. Returns false if that would save nothing,
// as for one lamp, which may as well go through the walls itself.
fn Ring.fill(edit self, tile: Area, lights: [Light], walls: [Wall]) -> Bool {
  proved require tile.holds(tile)
  claim never panics
  claim terminates
  claim if result { are_enough(@search.found, walls, tile, @lamps) }
  claim every light in lights {
    if result and distance_to(light, tile) <= @margin { @lamps.has(light) }
  }

  var furthest = 0
  for light in lights { furthest = max(furthest, distance_to(light, tile)) }
  @margin = furthest / narrowing
  if @margin < least_margin { return false }
  @lamps.clear()
  for light in lights {
    if distance_to(light, tile) <= @margin { @lamps.push(light) }
  }

  if @lamps.size < 2 { return false }
  @search.run(tile, @lamps, walls)
  true
}

// How far from the tile a light's walls may be. A sun counts as the furthest lamp.
inline fn distance_to(light: Light, tile: Area) -> Int {
  if light.ignores_walls() { return 0 }
  if light.source() is :lamp(lamp) { tile.distance_to(lamp) } else { max_distance }
}
