// Why each job and each tile writes the plain version's bytes.
part of fast

// These bytes of the frame are one job's rows.
spec fn is_job(surface: Surface, start: Int, size: Int) -> Bool {
  opaque

  stride = 4 * surface.width
  stride > 0
    and 0 <= start / stride < surface.height
    and start == start / stride * stride
    and start + size == walk.job_end(surface, start / stride) * stride
}

proof fn chunk_is_job(surface: Surface, start: Int, size: Int) {
  spec stride = 4 * surface.width

  require surface.width > 0, surface.height > 0, 0 <= start < surface.colors.size
  require start % (stride * walk.rows_per_job(surface)) == 0
  require size == min(stride * walk.rows_per_job(surface), surface.colors.size - start)

  claim is_job(surface, start, size)
}

proof fn byte_is_in_rows(width: Int, rows: Int, at: Int) {
  require width > 0, 0 <= at < rows * (4 * width)
  claim 0 <= grid_row(4 * width, at) < rows and 0 <= grid_column(4 * width, at) < width
}

// This is one of the tiles of the job that has these bytes of the frame.
spec fn is_in_job(surface: Surface, start: Int, size: Int, window: Window, spot: Spot) -> Bool {
  opaque

  (row, column) = (spot.top - surface.top, spot.left - surface.left)
  surface.width > 0 and surface.height > 0 and is_job(surface, start, size) and {
    first = start / (4 * surface.width)
    row >= first and walk.is_tile(surface, walk.job_end(surface, first), row, column, window, spot)
  }
}

proof fn tile_is_in_part(surface: Surface, start: Size, size: Int, window: Window, spot: Spot) {
  require is_in_job(surface, start, size, window, spot)
  claim start <= window.start and start + size <= surface.colors.size
  claim within(window, start).fits(size) and window.is_covered_by(spot.wanted)
  claim window.stride == 4 * surface.width
    and window.width > 0
    and window.height > 0
    and start % 4 == 0
  claim grid_column(window.stride, window.start - start) == spot.left - surface.left
  claim start / window.stride + grid_row(window.stride, window.start - start)
    == spot.top - surface.top

  unfold is_in_job(surface, start, size, window, spot)
  (row, column) = (spot.top - surface.top, spot.left - surface.left)
  first = start / window.stride
  prove window.start - start == (row - first) * window.stride + 4 * column
  blocks.place_is_unique(window.stride, row - first, 4 * column)
}

// One of the tile's bytes belongs to the pixel in its lane.
proof fn byte_has_lane(
  surface: Surface,
  start: Size,
  size: Int,
  window: Window,
  spot: Spot,
  normals: Vectors,
  at: Int,
) {
  spec in_part = within(window, start)
  spec pixel = pixel_of(surface, (start + at) / 4)

  require is_in_job(surface, start, size, window, spot), start <= window.start
  require 0 <= at < size, in_part.has(at)

  claim start + at < surface.colors.size and (start + at) % 4 == at % 4
  claim has_bit32(spot.wanted, in_part.block_at(at))
  claim walk.tile_area(window, spot).has(pixel.x, pixel.y)
  claim if are_normals_of(
    normals,
    window.load(surface.normals, in_part.block_at(at)),
    surface.green,
  ) {
    facet_of(pixel) == spot.facet(normals, in_part.block_at(at), in_part.lane_at(at))
  }

  tile_is_in_part(surface, start, size, window, spot)
  blocks.offset_of_byte(in_part, size, at)
  (index, k) = (in_part.block_at(at), in_part.lane_at(at))
  (row, column) = (spot.top - surface.top, spot.left - surface.left)
  end = walk.job_end(surface, start / window.stride)
  walk.lane_has_pixel(surface, end, row, column, window, spot, normals, index, k)
  prove window.offset(index, k) == start + in_part.offset(index, k)

  (x, y) = (column + blocks.column_of(index, k), row + blocks.row_of(index, k))
  model.place_of_pixel(surface, x, y)
}

proof fn tile_lights_are_enough(
  surface: Surface,
  start: Size,
  size: Int,
  window: Window,
  spot: Spot,
  lights: [Light],
  style: Style,
  walls: [Wall],
  at: Int,
) {
  spec area = walk.tile_area(window, spot)

  require is_in_job(surface, start, size, window, spot),
    start <= window.start,
    start + size <= surface.colors.size
  require 0 <= at < size, within(window, start).has(at)
  require wall_search.are_enough(spot.walls, walls, area, tiles.reaching(area, lights))

  claim frame_byte(surface, tiles.reaching(area, lights), style, spot.walls, start + at)
    == frame_byte(surface, lights, style, walls, start + at)

  byte_has_lane(surface, start, size, window, spot, Vectors {}, at)
  if at % 4 < 3 {
    model.skipping_keeps_shaded_byte(
      surface.colors[start + at],
      at % 4,
      pixel_of(surface, (start + at) / 4),
      lights,
      style,
      walls,
      area,
      spot.walls,
    )
  }
}

proof fn unlit_byte_is_right(
  surface: Surface,
  start: Size,
  lights: [Light],
  style: Style,
  walls: [Wall],
  factors: Factors,
  at: Int,
) {
  require lights.size == 0, start % 4 == 0, at >= 0, start + at < surface.colors.size
  require are_factors_of(factors, style.ambient)
  claim unlit_byte(surface.colors[start..], at, factors)
    == frame_byte(surface, lights, style, walls, start + at)

  if at % 4 < 3 {
    background_is_exact(style.ambient[at % 4], surface.colors[start + at])
  }
}

proof fn painted_byte_is_right(
  surface: Surface,
  start: Size,
  size: Int,
  window: Window,
  spot: Spot,
  lights: [Light],
  style: Style,
  factors: Factors,
  tile: Tile,
  highlights: Highlights,
  at: Int,
) {
  spec in_part = within(window, start)

  require is_in_job(surface, start, size, window, spot),
    start <= window.start,
    start + size <= surface.colors.size
  require 0 <= at < size,
    in_part.has(at),
    are_factors_of(factors, style.ambient),
    are_in_range(factors)
  require every index in 0..tile_blocks {
    if has_bit32(spot.wanted, index) {
      are_normals_of(tile.normals[index], window.load(surface.normals, index), surface.green)
    }
  }

  require tile.has_matte(lights, spot, style), highlights.count == 0
  require if style.shine > 0 {
    tile.has_gloss(highlights, lights, spot, style)
  } else {
    highlights.is_clear()
  }

  claim painted_byte(surface.colors[start..], in_part, at, tile.matte, highlights.totals, factors)
    == frame_byte(surface, lights, style, spot.walls, start + at)

  (index, channel, k) = (in_part.block_at(at), at % 4, in_part.lane_at(at))
  normals = tile.normals[index]
  byte_has_lane(surface, start, size, window, spot, normals, at)
  if channel < 3 {
    (paint, pixel) = (surface.colors[start + at], pixel_of(surface, (start + at) / 4))
    seen = unhidden(lights, pixel.x, pixel.y, spot.walls)
    model.totals_give_lit_byte(paint, channel, pixel, seen, style)
    prove tile.matte[index][channel][k]
        == shares.matte_total(seen, channel, facet_of(pixel), style) by {
      unfold shading.is_matte_of(tile.matte[index], lights, spot, normals, index, style)
    }

    prove highlights.totals[index][channel][k]
        == shares.gloss_total(seen, channel, facet_of(pixel), style) by {
      unfold shading.is_gloss_of(highlights.backlog(index), lights, spot, normals, index, style)
      prove highlights.backlog(index).level(channel, k, style)
        == highlights.totals[index][channel][k]
    }

    shown_is_plain(
      paint,
      channel,
      factors,
      style.ambient,
      tile.matte[index][channel][k],
      highlights.totals[index][channel][k],
    )
  }
}

proof fn shown_is_plain(
  paint: u8,
  channel: Int,
  factors: Factors,
  ambient: Color,
  matte: u16,
  gloss: u16,
) {
  require 0 <= channel < 3, are_factors_of(factors, ambient), are_in_range(factors)
  claim shown(paint, factors[channel], matte, gloss)
    == plain.shown(paint, ambient[channel], matte, gloss)

  background_is_exact(ambient[channel], paint)
}

// How far each level's factor is off for each paint. The build tries all of them.
const background_errors: List<Int> =
  List.filled_by(65_536, at => background_error(at / 256, at % 256))

fn background_error(level: Int, paint: Int) -> Int {
  require 0 <= level < 256, 0 <= paint < 256

  Int(times(i16(paint), background_factors[level])) - (paint * level + 127) / 255
}

proof fn background_is_exact(level: u8, paint: u8) {
  claim times(paint, background_factors[level]) == (paint * level + 127) / 255

  prove background_errors[256 * level + paint] == background_error(level, paint)
}

spec fn are_factors_of(factors: Factors, ambient: Color) -> Bool {
  every channel in 0..3 { factors[channel] == background_factors[ambient[channel]] }
}

spec fn are_in_range(factors: Factors) -> Bool {
  every factor in factors { factor >= 0 }
}

spec fn unlit_byte(colors: [u8], at: Int, factors: Factors) -> Int {
  require 0 <= at < colors.size

  if at % 4 == 3 { colors[at] } else { times(colors[at], factors[at % 4]) }
}

spec fn painted_byte(
  colors: [u8],
  window: Window,
  at: Int,
  matte: TileTotals,
  gloss: TileTotals,
  factors: Factors,
) -> Int {
  opaque

  require 0 <= at < colors.size, window.has(at)

  (index, channel, k) = (window.block_at(at), at % 4, window.lane_at(at))
  if channel == 3 { return colors[at] }
  shown(colors[at], factors[channel], matte[index][channel][k], gloss[index][channel][k])
}

proof fn bytes_join(low: u16, high: u16) {
  require low <= 255, high <= 255
  claim low | (high <<% 8) == low + 256 * high, high <<% 8 == 256 * high
}
