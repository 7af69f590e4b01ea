// Draws a frame tile by tile. Each tile only shades the lights that reach it.
import ./blocks { Index, Selection, Window, tile_blocks }
import ./highlights { Highlights }
import ./lanes { scale, times }
import ./lights { Color, Light, Style }
import ./plain
import ./search
import ./shading { Look, Tile, TileTotals, are_cleared }
import ./surface { Surface }
import ./tiles
import ./walk

pub fn render_into(edit frame: [u8], surface: Surface, lights: [Light], style: Style) {
  require frame.size == surface.colors.size

  if frame.is_empty() { return }
  nearby = search.lights_reaching(tiles.area_of(surface), lights)
  look = Look(style)
  frame.parallel_chunks(4 * surface.width * walk.rows_per_job(surface), (start, edit part) => {
    render_job(edit part, start, surface, nearby, look)
  })
}

// `part` is the frame's bytes from `start` on, as far as the job goes.
simd fn render_job(edit part: [u8], start: Size, surface: Surface, lights: [Light], look: Look) {
  factors = factors_for(look.ambient)
  var tile = Tile(), highlights = Highlights()
  walk.each_tile(surface, start / (4 * surface.width), lights, (window, spot, reaching) => {
    colors = surface.colors[start..]
    in_part = Window { ..window, start: window.start - start }
    if reaching.is_empty() {
      paint_background(edit part, colors, in_part, spot.wanted, factors)
      return
    }

    is_first = spot.left == surface.left
    if is_first { window.prefetch(surface.normals) }
    tile.load_normals(surface.normals, window, spot.wanted, surface.green)
    if is_first { window.prefetch(surface.colors) }
    if look.shine > 0 {
      tile.add_shiny(reaching, spot, look, edit highlights)
    } else {
      tile.add_matte(reaching, spot, look)
    }

    paint(edit part, colors, in_part, spot.wanted, edit tile, edit highlights, factors)
  })
}

// For each level of background light, a number in Q15 that gives paint * level / 255, rounded to
// the nearest, for every paint. One of the two numbers beside level / 255 always does.
const background_factors: List<i16> = List.filled_by(256, level => background_factor(level))

fn background_factor(level: Int) -> i16 {
  below = i16(min(level * 32_768 / 255, 32_767))
  for paint in 0..256 {
    if times(i16(paint), below) != (paint * level + 127) / 255 { return below + 1 }
  }

  below
}

// How far each level's factor is off for each paint. The build tries all of them.
const background_errors: List<Int> =
  List.filled_by(65_536, at => background_error(at / 256, at % 256))

fn background_error(level: Int, paint: Int) -> Int {
  require 0 <= level < 256, 0 <= paint < 256

  Int(times(i16(paint), background_factors[level])) - (paint * level + 127) / 255
}

proof fn background_is_exact(level: u8, paint: u8) {
  claim times(paint, background_factors[level]) == (paint * level + 127) / 255

  prove background_errors[256 * level + paint] == background_error(level, paint)
  prove background_errors[256 * level + paint] == 0
}

// The background factors for red, green and blue.
type Factors = [i16; 3]

fn factors_for(ambient: Color) -> Factors {
  claim never panics
  claim are_factors_of(result, ambient) and are_in_range(result)

  prove every channel in 0..3, paint in 0..256 {
    times(i16(paint), background_factors[ambient[channel]])
      == (paint * ambient[channel] + 127) / 255
  } by {
    background_is_exact(ambient[channel], u8(paint))
  }

  [background_factors[ambient[0]], background_factors[ambient[1]], background_factors[ambient[2]]]
}

spec fn are_factors_of(factors: Factors, ambient: Color) -> Bool {
  opaque

  every channel in 0..3, paint in 0..256 {
    times(i16(paint), factors[channel]) == (paint * ambient[channel] + 127) / 255
  }
}

// Writes a tile that no light reaches, without reading its normals.
simd fn paint_background(
  edit frame: [u8],
  colors: [u8],
  window: Window,
  selection: Selection,
  factors: Factors,
) {
  proved require window.fits(frame.size), frame.size <= colors.size, window.is_covered_by(selection)
  proved require are_in_range(factors)
  claim never panics
  claim terminates
  claim every at in 0..frame.size {
    frame[at] == if window.has(at) { unlit_byte(colors, at, factors) } else { (old frame)[at] }
  }

  proof blocks.covering_has_every_byte(window, frame.size, selection)
  blocks.each_of(selection, index => {
    invariant every at in 0..frame.size {
      is_done = window.has(at) and window.block_at(at) < index
      frame[at] == if is_done { unlit_byte(colors, at, factors) } else { (old frame)[at] }
    }

    repaint(
      edit frame,
      colors,
      window,
      index,
      (paint, channel, _) => u16.wrap(times(i16.wrap(paint), factors[channel])),
    )
  })
}

spec fn are_in_range(factors: Factors) -> Bool {
  every factor in factors { factor >= 0 }
}

spec fn unlit_byte(colors: [u8], at: Int, factors: Factors) -> Int {
  require 0 <= at < colors.size

  if at % 4 == 3 { colors[at] } else { times(colors[at], factors[at % 4]) }
}

// Writes the tile's finished pixels, and clears its light for the next tile.
simd fn paint(
  edit frame: [u8],
  colors: [u8],
  window: Window,
  selection: Selection,
  edit tile: Tile,
  edit highlights: Highlights,
  factors: Factors,
) {
  spec all_matte = old tile.matte
  spec all_gloss = old highlights.totals

  proved require window.fits(frame.size), frame.size <= colors.size, window.is_covered_by(selection)
  proved require are_in_range(factors)
  claim never panics
  claim terminates
  claim every at in 0..frame.size {
    frame[at]
      == if window.has(at) {
        painted_byte(colors, window, at, all_matte, all_gloss, factors)
      } else {
        (old frame)[at]
      }
  }

  claim highlights.count == old highlights.count
  claim are_cleared(tile.matte, all_matte, selection, tile_blocks)
  claim are_cleared(highlights.totals, all_gloss, selection, tile_blocks)

  proof blocks.covering_has_every_byte(window, frame.size, selection)
  blocks.each_of(selection, index => {
    invariant every at in 0..frame.size {
      is_done = window.has(at) and window.block_at(at) < index
      frame[at]
        == if is_done {
          painted_byte(colors, window, at, all_matte, all_gloss, factors)
        } else {
          (old frame)[at]
        }
    }

    invariant are_cleared(tile.matte, all_matte, selection, index)
    invariant are_cleared(highlights.totals, all_gloss, selection, index)

    prove tile.matte[index] == all_matte[index] and highlights.totals[index] == all_gloss[index]
    edit matte = tile.matte[index]
    edit gloss = highlights.totals[index]
    repaint(edit frame, colors, window, index, (paint, channel, k) => {
      shown(paint, factors[channel], matte[channel][k], gloss[channel][k])
    })

    prove every at in 0..frame.size {
      if window.has(at) and window.block_at(at) == index {
        frame[at] == painted_byte(colors, window, at, all_matte, all_gloss, factors)
      }
    } by {
      unfold painted_byte(colors, window, at, all_matte, all_gloss, factors)
    }

    lanes.clear(edit matte)
    lanes.clear(edit gloss)
  })
}

spec fn painted_byte(
  colors: [u8],
  window: Window,
  at: Int,
  matte: TileTotals,
  gloss: TileTotals,
  factors: Factors,
) -> Int {
  opaque

  require 0 <= at < colors.size, window.has(at)

  (index, channel, k) = (window.block_at(at), at % 4, window.lane_at(at))
  if channel == 3 { return colors[at] }
  shown(colors[at], factors[channel], matte[index][channel][k], gloss[index][channel][k])
}

// Copies a block to the frame, with each paint replaced by `lit(paint, channel, lane)`.
inline fn repaint(
  edit frame: [u8],
  colors: [u8],
  window: Window,
  index: Index,
  lit: fn(u16, Int, Int) -> u16,
) {
  proved require window.fits(frame.size), frame.size <= colors.size, window.has_block(index)
  proved require every paint in 0..256, channel in 0..3, k in 0..lanes.count {
    lit(u16(paint), channel, k) <= 255
  }

  claim never panics
  claim every at in 0..frame.size {
    frame[at]
      == if not window.has(at) or window.block_at(at) != index {
        (old frame)[at]
      } else if at % 4 == 3 {
        colors[at]
      } else {
        lit(colors[at], at % 4, window.lane_at(at))
      }
  }

  window.prefetch_next(colors, index)
  window.prefetch_next(frame, index)
  var pixels = window.load(colors, index)
  spec loaded = pixels
  for k in 0..lanes.count {
    invariant every j in 0..k {
      pixels.red_green[j] == lit(loaded.byte(j, 0), 0, j) + 256 * lit(loaded.byte(j, 1), 1, j)
        and pixels.blue_alpha[j] == lit(loaded.byte(j, 2), 2, j) + 256 * loaded.byte(j, 3)
    }

    invariant every j in k..lanes.count {
      pixels.red_green[j] == loaded.red_green[j] and pixels.blue_alpha[j] == loaded.blue_alpha[j]
    }

    (red_green, blue_alpha) = (pixels.red_green[k], pixels.blue_alpha[k])
    prove red_green & 255 == loaded.byte(k, 0) and red_green >> 8 == loaded.byte(k, 1)
    prove blue_alpha & 255 == loaded.byte(k, 2) and blue_alpha & 0xff00 == 256 * loaded.byte(k, 3)
    proof bytes_join(lit(red_green & 255, 0, k), lit(red_green >> 8, 1, k))
    proof bytes_join(lit(blue_alpha & 255, 2, k), loaded.byte(k, 3))
    pixels.red_green[k] = lit(red_green & 255, 0, k) | (lit(red_green >> 8, 1, k) <<% 8)
    pixels.blue_alpha[k] = lit(blue_alpha & 255, 2, k) | (blue_alpha & 0xff00)
  }

  prove every k in 0..lanes.count, channel in 0..4 {
    paint = loaded.byte(k, channel)
    pixels.byte(k, channel) == if channel < 3 { lit(paint, channel, k) } else { paint }
  } by {
    cases channel
  }

  prove every at in 0..frame.size {
    if window.has(at) and window.block_at(at) == index {
      loaded.byte(window.lane_at(at), at % 4) == colors[at]
    }
  } by {
    blocks.offset_of_byte(window, frame.size, at)
  }

  window.store(edit frame, index, pixels)
}

proof fn bytes_join(low: u16, high: u16) {
  require low <= 255, high <= 255
  claim low | (high <<% 8) == low + 256 * high, high <<% 8 == 256 * high
}

inline fn shown(paint: u16, background_factor: i16, matte: u16, gloss: u16) -> u16 {
  claim if paint <= 255 and background_factor >= 0 {
    added_steps = (plain.scale(paint * 257, matte) + gloss + 8) / 16
    result == min(times(i16(paint), background_factor) + added_steps, 255)
  }

  // 4,096 sixteenths are already past white. Multiplying by 2,048 divides by 16, to the nearest.
  added = min(scale(paint *% 257, matte).saturating_add(gloss), 4096)
  u16.wrap(min(times(i16.wrap(paint), background_factor) +% times(i16.wrap(added), 2048), 255))
}
