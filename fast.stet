// Draws a frame tile by tile. Each tile only shades the lights that reach it.
part proofs/fast

import ./blocks {
  Index, Selection, Window, grid_column, grid_row, tile_blocks, tile_height, tile_width,
}
import ./highlights { Highlights }
import ./lanes { Vectors, scale, times }
import ./light_search
import ./lights { Color, Light, Style }
import ./looks { Look }
import ./model { frame_byte, is_frame, pixel_of }
import ./normal_maps { are_normals_of }
import ./plain
import ./proofs/shares { facet_of }
import ./rings { TileLights }
import ./shading { Tile, TileTotals, are_cleared }
import ./spots { Spot }
import ./surface { Surface }
import ./tiles
import ./walk
import ./wall_search
import ./walls { Wall, unhidden }

pub fn render_into(
  edit frame: [u8],
  surface: Surface,
  lights: [Light],
  style: Style,
  walls: [Wall],
) {
  require frame.size == surface.colors.size
  claim never panics
  claim terminates
  claim is_frame(frame, surface, lights, style, walls)

  if frame.is_empty() { return }
  nearby = light_search.lights_reaching(tiles.area_of(surface), lights)
  shading_walls = wall_search.walls_shading(tiles.area_of(surface), nearby, walls)
  look = Look(style)
  frame.parallel_chunks(4 * surface.width * walk.rows_per_job(surface), (start, edit part) => {
    invariant every at in 0..min(start, frame.size) {
      frame[at] == frame_byte(surface, nearby, style, shading_walls, at)
    }

    proof chunk_is_job(surface, start, part.size)
    render_job(edit part, start, surface, nearby, shading_walls, look)
  })

  prove every at in 0..frame.size {
    frame[at] == frame_byte(surface, lights, style, walls, at)
  } by {
    model.skipping_keeps_frame_byte(surface, lights, style, walls, shading_walls, at)
  }
}

// `part` is the frame's bytes from `start` on, as far as the job goes.
simd fn render_job(
  edit part: [u8],
  start: Size,
  surface: Surface,
  lights: [Light],
  walls: [Wall],
  look: Look,
) {
  proved require is_job(surface, start, part.size), start + part.size <= surface.colors.size
  claim never panics
  claim terminates
  claim every at in 0..part.size {
    part[at] == frame_byte(surface, lights, look.style, walls, start + at)
  }

  proof unfold is_job(surface, start, part.size)
  factors = factors_for(look.ambient)
  var tile = Tile(), highlights = Highlights()
  first = start / (4 * surface.width)
  spec end = walk.job_end(surface, first)
  prove every at in 0..part.size {
    0 <= grid_row(4 * surface.width, at) < end - first
      and 0 <= grid_column(4 * surface.width, at) < surface.width
  } by {
    byte_is_in_rows(surface.width, end - first, at)
  }

  walk.each_tile(surface, first, lights, walls, (_row, _column, window, spot, reaching) => {
    invariant first <= _row <= end + tile_height and 0 <= _column <= surface.width + tile_width
    invariant _column % tile_width == 0
    invariant tile.is_clear() and highlights.is_clear()
    invariant every at in 0..part.size {
      (x, y) = (grid_column(4 * surface.width, at), first + grid_row(4 * surface.width, at))
      if y < _row or (y < _row + tile_height and x < _column) {
        part[at] == frame_byte(surface, lights, look.style, walls, start + at)
      }
    }

    prove walk.is_tile(surface, end, _row, _column, window, spot)
    proof walk.band_has_tile_lights(surface, window, spot, lights)
    prove reaching.all == tiles.reaching(walk.tile_area(window, spot), lights)

    // The tile's walls hide just what all of them would.
    prove wall_search.are_enough(spot.walls, walls, walk.tile_area(window, spot), reaching.all)
    prove is_in_job(surface, start, part.size, window, spot)
    proof tile_is_in_part(surface, start, part.size, window, spot)
    proof walk.tile_lights_are_near(window, spot, lights)
    render_tile(
      edit part,
      start,
      surface,
      window,
      spot,
      reaching,
      look,
      factors,
      edit tile,
      edit highlights,
    )
    prove every at in 0..part.size {
      if within(window, start).has(at) {
        part[at] == frame_byte(surface, lights, look.style, walls, start + at)
      }
    } by {
      tile_lights_are_enough(surface, start, part.size, window, spot, lights, look.style, walls, at)
    }
  })
}

// The same window, in the bytes from `start` on.
inline fn within(window: Window, start: Size) -> Window {
  require start <= window.start

  Window { ..window, start: window.start - start }
}

inline fn render_tile(
  edit part: [u8],
  start: Size,
  surface: Surface,
  window: Window,
  spot: Spot,
  lights: TileLights,
  look: Look,
  factors: Factors,
  edit tile: Tile,
  edit highlights: Highlights,
) {
  proved require is_in_job(surface, start, part.size, window, spot), start <= window.start
  proved require start + part.size <= surface.colors.size
  proved require lights.suit(spot)
  proved require are_factors_of(factors, look.ambient),
    are_in_range(factors),
    tile.is_clear(),
    highlights.is_clear()
  claim never panics
  claim terminates
  claim tile.is_clear() and highlights.is_clear()
  claim every at in 0..part.size {
    part[at]
      == if within(window, start).has(at) {
        frame_byte(surface, lights.all, look.style, spot.walls, start + at)
      } else {
        (old part)[at]
      }
  }

  proof tile_is_in_part(surface, start, part.size, window, spot)
  (colors, in_part) = (surface.colors[start..], within(window, start))
  if lights.all.is_empty() {
    paint_background(edit part, colors, in_part, spot.wanted, factors)
    prove every at in 0..part.size {
      if in_part.has(at) {
        unlit_byte(colors, at, factors)
          == frame_byte(surface, lights.all, look.style, spot.walls, start + at)
      }
    } by {
      unlit_byte_is_right(surface, start, lights.all, look.style, spot.walls, factors, at)
    }

    return
  }

  is_first = spot.left == surface.left
  if is_first { window.prefetch(surface.normals) }
  normal_maps.load(edit tile.normals, surface.normals, window, spot.wanted, surface.green)
  proof shading.loaded_normals_are_units(tile, surface.normals, window, spot, surface.green)
  if is_first { window.prefetch(surface.colors) }
  if look.shine > 0 {
    tile.add_shiny(lights, spot, look, edit highlights)
  } else {
    tile.add_matte(lights, spot, look)
  }

  prove if look.shine > 0 {
    tile.has_gloss(highlights, lights.all, spot, look.style)
  } else {
    highlights.is_clear()
  }

  prove every at in 0..part.size {
    if in_part.has(at) {
      painted_byte(colors, in_part, at, tile.matte, highlights.totals, factors)
        == frame_byte(surface, lights.all, look.style, spot.walls, start + at)
    }
  } by {
    painted_byte_is_right(
      surface, start, part.size, window, spot, lights.all, look.style, factors, tile, highlights,
      at,
    )
  }

  proof if look.shine > 0 {
    shading.unwanted_gloss_is_clear(tile, highlights, lights.all, spot, look.style)
  }

  paint(edit part, colors, in_part, spot.wanted, edit tile, edit highlights, factors)
}

// For each level of background light, a number in Q15 that gives paint * level / 255, rounded to
// the nearest, for every paint. One of the two numbers beside level / 255 always does.
const background_factors: List<i16> = List.filled_by(256, level => background_factor(level))

fn background_factor(level: Int) -> i16 {
  below = i16(min(level * 32_768 / 255, 32_767))
  for paint in 0..256 {
    if times(i16(paint), below) != (paint * level + 127) / 255 { return below + 1 }
  }

  below
}

// The background factors for red, green and blue.
type Factors = [i16; 3]

fn factors_for(ambient: Color) -> Factors {
  claim never panics
  claim are_factors_of(result, ambient) and are_in_range(result)

  [background_factors[ambient[0]], background_factors[ambient[1]], background_factors[ambient[2]]]
}

// Writes a tile that no light reaches, without reading its normals.
simd fn paint_background(
  edit frame: [u8],
  colors: [u8],
  window: Window,
  selection: Selection,
  factors: Factors,
) {
  proved require window.fits(frame.size), frame.size <= colors.size, window.is_covered_by(selection)
  proved require are_in_range(factors)
  claim never panics
  claim terminates
  claim every at in 0..frame.size {
    frame[at] == if window.has(at) { unlit_byte(colors, at, factors) } else { (old frame)[at] }
  }

  proof blocks.covering_has_every_byte(window, frame.size, selection)
  var left = selection
  while left != 0 {
    spec done = blocks.next_of(left)

    invariant blocks.is_rest_of(selection, left)
    invariant every at in 0..frame.size {
      is_done = window.has(at) and window.block_at(at) < done
      frame[at] == if is_done { unlit_byte(colors, at, factors) } else { (old frame)[at] }
    }

    decreases left

    index = blocks.next_of(left)
    repaint(
      edit frame,
      colors,
      window,
      index,
      (paint, channel, _) => u16.wrap(times(i16.wrap(paint), factors[channel])),
    )
    left = blocks.without_first(left)
  }
}

// Writes the tile's finished pixels, and clears its light for the next tile.
simd fn paint(
  edit frame: [u8],
  colors: [u8],
  window: Window,
  selection: Selection,
  edit tile: Tile,
  edit highlights: Highlights,
  factors: Factors,
) {
  spec all_matte = old tile.matte
  spec all_gloss = old highlights.totals

  proved require window.fits(frame.size), frame.size <= colors.size, window.is_covered_by(selection)
  proved require are_in_range(factors)
  claim never panics
  claim terminates
  claim every at in 0..frame.size {
    frame[at]
      == if window.has(at) {
        painted_byte(colors, window, at, all_matte, all_gloss, factors)
      } else {
        (old frame)[at]
      }
  }

  claim highlights.count == old highlights.count
  claim are_cleared(tile.matte, all_matte, selection, tile_blocks)
  claim are_cleared(highlights.totals, all_gloss, selection, tile_blocks)

  proof blocks.covering_has_every_byte(window, frame.size, selection)
  var left = selection
  while left != 0 {
    spec done = blocks.next_of(left)

    invariant blocks.is_rest_of(selection, left)
    invariant every at in 0..frame.size {
      is_done = window.has(at) and window.block_at(at) < done
      frame[at]
        == if is_done {
          painted_byte(colors, window, at, all_matte, all_gloss, factors)
        } else {
          (old frame)[at]
        }
    }

    invariant are_cleared(tile.matte, all_matte, selection, done)
    invariant are_cleared(highlights.totals, all_gloss, selection, done)
    decreases left

    index = blocks.next_of(left)
    prove tile.matte[index] == all_matte[index] and highlights.totals[index] == all_gloss[index]
    edit matte = tile.matte[index]
    edit gloss = highlights.totals[index]
    repaint(edit frame, colors, window, index, (paint, channel, k) => {
      shown(paint, factors[channel], matte[channel][k], gloss[channel][k])
    })

    prove every at in 0..frame.size {
      if window.has(at) and window.block_at(at) == index {
        frame[at] == painted_byte(colors, window, at, all_matte, all_gloss, factors)
      }
    } by {
      unfold painted_byte(colors, window, at, all_matte, all_gloss, factors)
    }

    lanes.clear(edit matte)
    lanes.clear(edit gloss)
    left = blocks.without_first(left)
  }
}

// Copies a block to the frame, with each paint replaced by `lit(paint, channel, lane)`.
inline fn repaint(
  edit frame: [u8],
  colors: [u8],
  window: Window,
  index: Index,
  lit: fn(u16, Int, Int) -> u16,
) {
  proved require window.fits(frame.size), frame.size <= colors.size, window.has_block(index)
  proved require every paint in 0..256, channel in 0..3, k in 0..lanes.count {
    lit(u16(paint), channel, k) <= 255
  }

  claim never panics
  claim every at in 0..frame.size {
    frame[at]
      == if not window.has(at) or window.block_at(at) != index {
        (old frame)[at]
      } else if at % 4 == 3 {
        colors[at]
      } else {
        lit(colors[at], at % 4, window.lane_at(at))
      }
  }

  window.prefetch_next(colors, index)
  window.prefetch_next(frame, index)
  var pixels = window.load(colors, index)
  spec loaded = pixels
  for k in 0..lanes.count {
    invariant every j in 0..k {
      pixels.red_green[j] == lit(loaded.byte(j, 0), 0, j) + 256 * lit(loaded.byte(j, 1), 1, j)
        and pixels.blue_alpha[j] == lit(loaded.byte(j, 2), 2, j) + 256 * loaded.byte(j, 3)
    }

    invariant every j in k..lanes.count {
      pixels.red_green[j] == loaded.red_green[j] and pixels.blue_alpha[j] == loaded.blue_alpha[j]
    }

    (red_green, blue_alpha) = (pixels.red_green[k], pixels.blue_alpha[k])
    prove red_green & 255 == loaded.byte(k, 0) and red_green >> 8 == loaded.byte(k, 1)
    prove blue_alpha & 255 == loaded.byte(k, 2) and blue_alpha & 0xff00 == 256 * loaded.byte(k, 3)
    proof bytes_join(lit(red_green & 255, 0, k), lit(red_green >> 8, 1, k))
    proof bytes_join(lit(blue_alpha & 255, 2, k), loaded.byte(k, 3))
    pixels.red_green[k] = lit(red_green & 255, 0, k) | (lit(red_green >> 8, 1, k) <<% 8)
    pixels.blue_alpha[k] = lit(blue_alpha & 255, 2, k) | (blue_alpha & 0xff00)
  }

  prove every k in 0..lanes.count, channel in 0..4 {
    paint = loaded.byte(k, channel)
    pixels.byte(k, channel) == if channel < 3 { lit(paint, channel, k) } else { paint }
  } by {
    cases channel
  }

  prove every at in 0..frame.size {
    if window.has(at) and window.block_at(at) == index {
      loaded.byte(window.lane_at(at), at % 4) == colors[at]
    }
  } by {
    blocks.offset_of_byte(window, frame.size, at)
  }

  window.store(edit frame, index, pixels)
}

inline fn shown(paint: u16, background_factor: i16, matte: u16, gloss: u16) -> u16 {
  claim if paint <= 255 and background_factor >= 0 {
    added_steps = (plain.scale(paint * 257, matte) + gloss + 8) / 16
    result == min(times(i16(paint), background_factor) + added_steps, 255)
  }

  // 4,096 sixteenths are already past white. Multiplying by 2,048 divides by 16, to the nearest.
  added = min(scale(paint *% 257, matte).saturating_add(gloss), 4096)
  u16.wrap(min(times(i16.wrap(paint), background_factor) +% times(i16.wrap(added), 2048), 255))
}
