// Why the lanes' sums are exact.
part of reach

spec fn Offset.is_reached(self, light: Light) -> Bool {
  @is_within(light.place[2]) and (light.kind is :lamp or @is_inside(light))
}

proof fn lane_is_listed(k: masks.Lane32) {
  claim lane_columns[k] == k % block_width, lane_rows[k] == k / block_width
}

// A pixel of a tile is never so far from a lamp that's near it that the sums wrap.
proof fn offset_is_exact(offset: Offset, light: Light, x: Int, y: Int) {
  require light.kind is not :sun, offset.x == light.place[0] - x, offset.y == light.place[1] - y
  require offset.x.abs() <= 2 * max_distance, offset.y.abs() <= 2 * max_distance
  claim offset.is_reached(light) == surely_reaches(light, x, y)

  prove offset.is_within(light.place[2]) == is_in_circle(offset.x, offset.y, light.place[2])
  prove offset.is_inside(light)
    == (is_surely_inside(light.beam().first, offset.x, offset.y)
      and is_surely_inside(light.beam().second, offset.x, offset.y))
}
