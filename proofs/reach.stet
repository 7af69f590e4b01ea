// Why the lanes' sums are exact.
part of reach

spec fn ToLamp.is_reached(self, light: Light) -> Bool {
  @is_within(light.place().radius) and (light.kind is :lamp or @is_inside(light.beam()))
}

// A pixel of a tile is never so far from a lamp that's near it that the sums wrap.
proof fn lane_is_exact(to_lamp: ToLamp, light: Light, x: Int, y: Int) {
  require light.kind is not :sun, to_lamp.x == light.place().x - x, to_lamp.y == light.place().y - y
  require to_lamp.x.abs() <= 2 * max_distance, to_lamp.y.abs() <= 2 * max_distance
  claim to_lamp.is_reached(light) == surely_reaches(light, x, y)
}
