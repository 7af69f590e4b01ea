// How a tile's lights and lanes relate to its surface's.
part of walk

// Searching a band's lights for a tile's finds what searching all of them would.
pub proof fn band_has_tile_lights(surface: Surface, window: Window, spot: Spot, lights: [Light]) {
  spec band = Area { ..tiles.area_of(surface), top: spot.top, bottom: spot.top + window.height - 1 }
  spec area = tile_area(window, spot)

  require band.holds(area)

  claim reaching(area, reaching(band, lights)) == reaching(area, lights)

  tiles.reaching_twice(area, band, lights)
}

pub proof fn tile_lights_are_near(window: Window, spot: Spot, lights: [Light]) {
  require window.width > 0, window.height > 0
  claim every light in reaching(tile_area(window, spot), lights) { spot.is_near(light) }
}

// A lane that's in the window holds this pixel of the surface.
pub proof fn lane_has_pixel(
  surface: Surface,
  end: Int,
  row: Int,
  column: Int,
  window: Window,
  spot: Spot,
  normals: Vectors,
  index: Index,
  k: Int,
) {
  spec (x, y) = (column + column_of(index, k), row + row_of(index, k))

  require is_tile(surface, end, row, column, window, spot), 0 <= k < lanes.count
  require column_of(index, k) < window.width, row_of(index, k) < window.height

  claim window.offset(index, k) == 4 * (y * surface.width + x)
  claim 0 <= window.offset(index, k) and window.offset(index, k) + 4 <= surface.colors.size
  claim if are_normals_of(normals, window.load(surface.normals, index), surface.green) {
    facet_of(pixel_of(surface, y * surface.width + x)) == spot.facet(normals, index, k)
  }
}
