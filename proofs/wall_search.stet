// Why the walls that a search finds are enough.
part of wall_search

// They're some of the walls, and include all of the first `count` that touch a corridor.
spec fn has_touching(found: [Wall], corridors: [Corridor], walls: [Wall], count: Int) -> Bool {
  (every wall in found { walls.has(wall) }) and every at, wall in walls {
    if at < count and touches_any(corridors, wall) { found.has(wall) }
  }
}

proof fn touching_are_enough(
  found: [Wall],
  corridors: [Corridor],
  walls: [Wall],
  area: Area,
  lights: [Light],
) {
  require has_touching(found, corridors, walls, walls.size)
  require every light in lights { is_covered(corridors, area, light) }
  claim are_enough(found, walls, area, lights)
}

// It's enough to search for a tile's walls among its band's.
proof fn enough_twice(
  found: [Wall],
  between: [Wall],
  walls: [Wall],
  inner: Area,
  outer: Area,
  lights: [Light],
  nearby: [Light],
) {
  about are_enough(between, walls, outer, lights), are_enough(found, between, inner, nearby)

  require outer.holds(inner), nearby == tiles.reaching(inner, lights)
  require are_enough(between, walls, outer, lights), are_enough(found, between, inner, nearby)

  claim are_enough(found, walls, inner, nearby)
}

internal proof fn enough_leave_the_same_lights(
  found: [Wall],
  walls: [Wall],
  area: Area,
  lights: [Light],
  x: Int,
  y: Int,
) {
  require are_enough(found, walls, area, lights), area.has(x, y)
  claim unhidden(lights, x, y, found) == unhidden(lights, x, y, walls)

  filter_same(
    lights,
    light => not is_hidden(light, x, y, found),
    light => not is_hidden(light, x, y, walls),
  )
}
