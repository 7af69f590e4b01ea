// Why a tile's lights can be searched for among its band's.
part of tiles

pub proof fn reaching_twice(inner: Area, outer: Area, lights: [Light]) {
  require outer.holds(inner)
  claim reaching(inner, reaching(outer, lights)) == reaching(inner, lights)

  if lights.last() is some(last) {
    if may_reach(last, inner) { larger_area_is_reached(last, inner, outer) }
    reaching_twice(inner, outer, lights[..lights.size - 1])
  }
}

proof fn larger_area_is_reached(light: Light, inner: Area, outer: Area) {
  require outer.holds(inner), may_reach(light, inner)
  claim may_reach(light, outer)

  if light.source() is :lamp(lamp) {
    prove is_within_radius(lamp, outer)
    if lamp.beam is some(beam) { prove is_partly_inside(beam.second, lamp, outer) }
  }
}
