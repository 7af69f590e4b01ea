// Why the lanes, blocks, tiles and jobs add up to the sums over a character's pixels.
part of meter

// It's the reading of no more than this many pixels.
spec fn Reading.is_within(self, pixels: Int) -> Bool {
  0 <= @coverage <= 65_025 * pixels and 0 <= @luma <= 65_025_000 * pixels
}

proof fn nearby_lights_are_enough(
  character: Surface,
  lights: [Light],
  style: Style,
  walls: [Wall],
  found: [Wall],
  total: Reading,
) {
  spec pixels = character.width * character.height
  spec nearby = tiles.reaching(tiles.area_of(character), lights)

  require wall_search.are_enough(found, walls, tiles.area_of(character), nearby)
  require total.has_parts(
    part => Measure { character, lights: nearby, style, walls: found, part }.of_first(pixels)
  )

  claim total.coverage == coverage_of(character, lights, style, walls, pixels)
  claim total.luma == luma_of(character, lights, style, walls, pixels)

  // None of the four sums is changed by the lights and walls that were left out.
  average.skipping_keeps_measure(
    Measure { character, lights, style, walls, part: 0 },
    found,
    pixels,
  )
  average.skipping_keeps_measure(
    Measure { character, lights, style, walls, part: 1 },
    found,
    pixels,
  )
  average.skipping_keeps_measure(
    Measure { character, lights, style, walls, part: 2 },
    found,
    pixels,
  )
  average.skipping_keeps_measure(
    Measure { character, lights, style, walls, part: 3 },
    found,
    pixels,
  )
}

// The sum over a job's pixels that come before the tile at this row and column.
spec fn before_tile(measure: Measure, first: Int, end: Int, row: Int, column: Int) -> Int {
  (top, width) = (min(row, end), measure.character.width)
  measure.of_rectangle(0, first, width, top - first)
    + measure.of_rectangle(0, top, min(column, width), min(end - top, tile_height))
}

proof fn job_is_read(
  total: Reading,
  character: Surface,
  first: Int,
  end: Int,
  lights: [Light],
  style: Style,
  walls: [Wall],
) {
  require 0 <= first <= end
  require total.has_parts(
    part => Measure { character, lights, style, walls, part }.of_rectangle(
      0,
      first,
      character.width,
      end - first,
    )
  )
  claim total.has_parts(part => {
    measure = Measure { character, lights, style, walls, part }
    measure.of_first(end * character.width) - measure.of_first(first * character.width)
  })

  prove every part in 0..4 {
    measure = Measure { character, lights, style, walls, part }
    measure.of_rectangle(0, first, character.width, end - first)
      == measure.of_first(end * character.width) - measure.of_first(first * character.width)
  } by {
    average.corners_of_whole_rows(Measure { character, lights, style, walls, part }, first)
    average.corners_of_whole_rows(Measure { character, lights, style, walls, part }, end)
  }
}

// The tile is somewhere in the surface.
spec fn is_tile_of(character: Surface, window: Window, spot: Spot) -> Bool {
  (row, column) = (spot.top - character.top, spot.left - character.left)
  window.height > 0 and walk.is_tile(character, row + window.height, row, column, window, spot)
}

proof fn tile_is_read(
  reading: Reading,
  character: Surface,
  end: Int,
  window: Window,
  spot: Spot,
  lights: [Light],
  style: Style,
  walls: [Wall],
) {
  spec row = spot.top - character.top
  spec column = spot.left - character.left

  require walk.is_tile(character, end, row, column, window, spot)
  require reading.has_parts(
    part => Measure { character, lights, style, walls, part }.of_tile(
      window, spot, tile_width, tile_height,
    )
  )

  claim reading.has_parts(
    part => Measure { character, lights, style, walls, part }.of_rectangle(
      column, row, window.width, window.height,
    )
  )
}

// The tile has its alphas and its light, and can be added up.
spec fn is_ready(
  character: Surface,
  window: Window,
  spot: Spot,
  lights: [Light],
  style: Style,
  walls: [Wall],
  tile: Tile,
  alphas: Alphas,
  visible: Selection,
) -> Bool {
  opaque

  is_tile_of(character, window, spot)
    and wall_search.are_enough(spot.walls, walls, walk.tile_area(window, spot), lights)
    and are_loaded(alphas, visible, character.colors, window, spot.wanted, tile_blocks)
    and tile.has_matte(lights, Spot { ..spot, wanted: visible }, style)
    and (lights.size == 0 or every index in 0..tile_blocks {
      if has_bit32(visible, index) {
        are_normals_of(tile.normals[index], window.load(character.normals, index), character.green)
      }
    })
}

// What one lane adds to a sum.
spec fn lane_product(part: Part, matte: Totals, alpha: Row, ambient: Color, k: Int) -> Int {
  require 0 <= k < lanes.count

  Int(alpha[k]) * factors_of(part, matte, ambient)[k]
}

// One lane adds its pixel's part, or nothing if it has no visible pixel.
proof fn lane_adds_up(
  measure: Measure,
  window: Window,
  spot: Spot,
  tile: Tile,
  alphas: Alphas,
  visible: Selection,
  index: Index,
  k: Int,
) {
  spec character = measure.character
  spec lights = tiles.reaching(walk.tile_area(window, spot), measure.lights)
  spec x = column_of(index, k)
  spec y = row_of(index, k)

  require 0 <= k < lanes.count,
    is_ready(character, window, spot, lights, measure.style, measure.walls, tile, alphas, visible)

  claim (if has_bit32(visible, index) {
    lane_product(measure.part, tile.matte[index], alphas[index], measure.style.ambient, k)
  } else {
    0
  })
    == measure.of_tile(window, spot, x + 1, y + 1)
      - measure.of_tile(window, spot, x, y + 1)
      - measure.of_tile(window, spot, x + 1, y)
      + measure.of_tile(window, spot, x, y)

  unfold is_ready(
    character, window, spot, lights, measure.style, measure.walls, tile, alphas, visible,
  )
  unfold measure.of_tile(window, spot, x + 1, y)
  unfold are_alphas_of(alphas[index], character.colors, window, index)
  if x < window.width and y < window.height {
    (row, column) = (spot.top - character.top, spot.left - character.left)
    at = (row + y) * character.width + column + x
    walk.lane_has_pixel(
      character,
      row + window.height,
      row,
      column,
      window,
      spot,
      tile.normals[index],
      index,
      k,
    )
    average.rectangle_of_one_pixel(measure, column + x, row + y)
    prove has_bit32(spot.wanted, index)
    prove alphas[index][k] == character.colors[4 * at + 3]
    if has_bit32(visible, index) and measure.part < 3 {
      pixel = model.pixel_of(character, at)
      unfold shading.is_matte_of(
        tile.matte[index],
        lights,
        Spot { ..spot, wanted: visible },
        tile.normals[index],
        index,
        measure.style,
      )
      white_is_plain(
        measure.part,
        pixel,
        measure.lights,
        measure.style,
        measure.walls,
        walk.tile_area(window, spot),
        spot.walls,
        tile.matte[index][measure.part][k],
      )
    }
  }
}

proof fn white_is_plain(
  channel: plain.Channel,
  pixel: plain.Pixel,
  lights: [Light],
  style: Style,
  walls: [Wall],
  area: tiles.Area,
  found: [Wall],
  matte: u16,
) {
  spec seen = unhidden(lights, pixel.x, pixel.y, walls)
  spec kept = unhidden(tiles.reaching(area, lights), pixel.x, pixel.y, found)
  spec dull = Style { ..style, shine: 0 }

  require wall_search.are_enough(found, walls, area, tiles.reaching(area, lights))
  require area.has(pixel.x, pixel.y),
    matte == shares.matte_total(kept, channel, shares.facet_of(pixel), style)

  claim on_white(matte, style.ambient[channel]) == model.lit_byte(255, channel, pixel, seen, dull)

  model.skipping_keeps_shaded_byte(255, channel, pixel, lights, dull, walls, area, found)
  model.totals_give_lit_byte(255, channel, pixel, kept, dull)
}

proof fn lanes_add_up(
  measure: Measure,
  window: Window,
  spot: Spot,
  tile: Tile,
  alphas: Alphas,
  visible: Selection,
  index: Index,
  count: Int,
) {
  spec lights = tiles.reaching(walk.tile_area(window, spot), measure.lights)
  spec left = column_of(index, 0)
  spec top = row_of(index, 0)
  spec x = left + count % 8
  spec y = top + count / 8

  require 0 <= count <= lanes.count,
    is_ready(
      measure.character, window, spot, lights, measure.style, measure.walls, tile, alphas, visible,
    )
  decreases count

  claim (if has_bit32(visible, index) {
    products(
      alphas[index],
      factors_of(measure.part, tile.matte[index], measure.style.ambient),
      count,
    )
  } else {
    0
  })
    == measure.of_tile(window, spot, left + 8, y)
      - measure.of_tile(window, spot, left + 8, top)
      + measure.of_tile(window, spot, left, top)
      - measure.of_tile(window, spot, left, y + 1)
      + measure.of_tile(window, spot, x, y + 1)
      - measure.of_tile(window, spot, x, y)

  if count > 0 {
    lanes_add_up(measure, window, spot, tile, alphas, visible, index, count - 1)
    lane_adds_up(measure, window, spot, tile, alphas, visible, index, count - 1)
  }
}

proof fn blocks_add_up(
  measure: Measure,
  window: Window,
  spot: Spot,
  tile: Tile,
  alphas: Alphas,
  visible: Selection,
  count: Int,
) {
  spec lights = tiles.reaching(walk.tile_area(window, spot), measure.lights)
  spec x = column_of(count, 0)
  spec y = row_of(count, 0)

  require 0 <= count <= tile_blocks,
    is_ready(
      measure.character, window, spot, lights, measure.style, measure.walls, tile, alphas, visible,
    )
  decreases count

  claim block_sums(measure.part, tile.matte, alphas, visible, measure.style.ambient, count)
    == measure.of_tile(window, spot, tile_width, y)
      + measure.of_tile(window, spot, x, y + 4)
      - measure.of_tile(window, spot, x, y)
  claim measure.of_tile(window, spot, 0, y) == 0 and measure.of_tile(window, spot, 0, y + 4) == 0

  if count > 0 {
    blocks_add_up(measure, window, spot, tile, alphas, visible, count - 1)
    lanes_add_up(measure, window, spot, tile, alphas, visible, count - 1, lanes.count)
  }
}

// The selected blocks below `end` have their alphas, which are all 0 unless the block is visible.
spec fn are_loaded(
  alphas: Alphas,
  visible: Selection,
  colors: [u8],
  window: Window,
  selection: Selection,
  end: Int,
) -> Bool {
  every index in 0..tile_blocks {
    if index < end and has_bit32(selection, index) {
      are_alphas_of(alphas[index], colors, window, index)
        and are_bytes(alphas[index])
        and (has_bit32(visible, index) or alphas[index] == [0; lanes.count])
    } else {
      not has_bit32(visible, index)
    }
  }
}

// A lane that's outside the window has an alpha of 0.
spec fn are_alphas_of(alpha: Row, colors: [u8], window: Window, index: Index) -> Bool {
  opaque

  every k in 0..lanes.count {
    is_inside = column_of(index, k) < window.width and row_of(index, k) < window.height
    alpha[k] == if is_inside { window.load(colors, index).byte(k, 3) } else { 0 }
  }
}

spec fn are_bytes(row: Row) -> Bool {
  opaque

  every k in 0..lanes.count { 0 <= row[k] <= 255 }
}

// What each lane's alpha is multiplied by, for one of the four sums.
spec fn factors_of(part: Part, matte: Totals, ambient: Color) -> Row {
  if part == 3 { [1; lanes.count] } else { whites(matte[part], ambient[part]) }
}

spec fn products(a: Row, b: Row, count: Int) -> Int {
  require count <= lanes.count
  decreases count
  claim if are_bytes(a) and are_bytes(b) { 0 <= result <= 65_025 * max(count, 0) }

  if count <= 0 { 0 } else { products(a, b, count - 1) + Int(a[count - 1]) * b[count - 1] }
}

// One of the four sums, over the visible blocks below `end`.
spec fn block_sums(
  part: Part,
  matte: TileTotals,
  alphas: Alphas,
  visible: Selection,
  ambient: Color,
  end: Int,
) -> Int {
  require end <= tile_blocks
  decreases end

  if end <= 0 { return 0 }
  earlier = block_sums(part, matte, alphas, visible, ambient, end - 1)
  if not has_bit32(visible, end - 1) { return earlier }
  earlier + products(alphas[end - 1], factors_of(part, matte[end - 1], ambient), lanes.count)
}

proof fn unseen_blocks_add_nothing(
  matte: TileTotals,
  alphas: Alphas,
  visible: Selection,
  ambient: Color,
  from: Int,
  to: Int,
) {
  require 0 <= from <= to <= tile_blocks, every index in from..to { not has_bit32(visible, index) }
  decreases to
  claim every part in 0..4 {
    block_sums(part, matte, alphas, visible, ambient, to)
      == block_sums(part, matte, alphas, visible, ambient, from)
  }

  if to > from {
    unseen_blocks_add_nothing(matte, alphas, visible, ambient, from, to - 1)
  }
}

// The lanes hold this total, which came from no more than this many blocks.
spec fn add_up_to(sums: Sums, total: Int, block_count: Int) -> Bool {
  are_counts(sums) and lane_total(sums, 16) == total and total <= 32 * 65_025 * block_count
}

spec fn are_counts(sums: Sums) -> Bool {
  opaque

  every k in 0..16 { sums[k] >= 0 }
}

spec fn lane_total(sums: Sums, count: Int) -> Int {
  require count <= 16
  decreases count
  claim if are_counts(sums) {
    result >= 0 and every k in 0..count { sums[k] <= result }
  }

  if count <= 0 { 0 } else { lane_total(sums, count - 1) + sums[count - 1] }
}
