// Why the lanes' sums are exact.
part of reach

spec fn Offset.is_reached(self, light: Light) -> Bool {
  @is_within(light.place[2]) and (light.kind is :lamp or @is_inside(light))
}

// A pixel of a tile is never so far from a lamp that's near it that the sums wrap.
proof fn offset_is_exact(offset: Offset, light: Light, x: Int, y: Int) {
  require light.kind is not :sun, offset.x == light.place[0] - x, offset.y == light.place[1] - y
  require offset.x.abs() <= 2 * max_distance, offset.y.abs() <= 2 * max_distance
  claim offset.is_reached(light) == surely_reaches(light, x, y)
}
