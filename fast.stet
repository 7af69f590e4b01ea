// Draws a frame tile by tile. Each tile only shades the lights that reach it.
import ./blocks { Index, Selection, Window }
import ./highlights { Highlights }
import ./lanes { scale, times }
import ./lights { Color, Light, Style }
import ./search
import ./shading { Look, Tile }
import ./surface { Surface }
import ./tiles
import ./walk

pub fn render_into(edit frame: [u8], surface: Surface, lights: [Light], style: Style) {
  require frame.size == surface.colors.size

  if frame.is_empty() { return }
  nearby = search.lights_reaching(tiles.area_of(surface), lights)
  look = Look(style)
  frame.parallel_chunks(4 * surface.width * walk.rows_per_job(surface), (start, edit part) => {
    render_job(edit part, start, surface, nearby, look)
  })
}

// `part` is the frame's bytes from `start` on, as far as the job goes.
simd fn render_job(edit part: [u8], start: Size, surface: Surface, lights: [Light], look: Look) {
  factors = factors_for(look.ambient)
  var tile = Tile(), highlights = Highlights()
  walk.each_tile(surface, start / (4 * surface.width), lights, (window, spot, reaching) => {
    colors = surface.colors[start..]
    in_part = Window { ..window, start: window.start - start }
    if reaching.is_empty() {
      paint_background(edit part, colors, in_part, spot.wanted, factors)
      return
    }

    is_first = spot.left == surface.left
    if is_first { window.prefetch(surface.normals) }
    tile.load_normals(surface.normals, window, spot.wanted, surface.green)
    if is_first { window.prefetch(surface.colors) }
    if look.shine > 0 {
      tile.add_shiny(reaching, spot, look, edit highlights)
    } else {
      tile.add_matte(reaching, spot, look)
    }

    paint(edit part, colors, in_part, spot.wanted, edit tile, edit highlights, factors)
  })
}

// For each level of background light, a number in Q15 that gives paint * level / 255, rounded to
// the nearest, for every paint. One of the two numbers beside level / 255 always does.
const background_factors: List<i16> = List.filled_by(256, level => background_factor(level))

fn background_factor(level: Int) -> i16 {
  below = i16(min(level * 32_768 / 255, 32_767))
  for paint in 0..256 {
    if times(i16(paint), below) != (paint * level + 127) / 255 { return below + 1 }
  }

  below
}

// The background factors for red, green and blue.
type Factors = [i16; 3]

fn factors_for(ambient: Color) -> Factors {
  [background_factors[ambient[0]], background_factors[ambient[1]], background_factors[ambient[2]]]
}

// Writes a tile that no light reaches, without reading its normals.
simd fn paint_background(
  edit frame: [u8],
  colors: [u8],
  window: Window,
  selection: Selection,
  factors: Factors,
) {
  blocks.each_of(selection, index => {
    repaint(
      edit frame,
      colors,
      window,
      index,
      (paint, channel, _) => u16.wrap(times(i16.wrap(paint), factors[channel])),
    )
  })
}

// Writes the tile's finished pixels, and clears its light for the next tile.
simd fn paint(
  edit frame: [u8],
  colors: [u8],
  window: Window,
  selection: Selection,
  edit tile: Tile,
  edit highlights: Highlights,
  factors: Factors,
) {
  blocks.each_of(selection, index => {
    edit matte = tile.matte[index]
    edit gloss = highlights.totals[index]
    repaint(edit frame, colors, window, index, (paint, channel, k) => {
      shown(paint, factors[channel], matte[channel][k], gloss[channel][k])
    })

    lanes.clear(edit matte)
    lanes.clear(edit gloss)
  })
}

// Copies a block to the frame, with each paint replaced by `lit(paint, channel, lane)`.
inline fn repaint(
  edit frame: [u8],
  colors: [u8],
  window: Window,
  index: Index,
  lit: fn(u16, Int, Int) -> u16,
) {
  window.prefetch_next(colors, index)
  window.prefetch_next(frame, index)
  var pixels = window.load(colors, index)
  for k in 0..lanes.count {
    (red_green, blue_alpha) = (pixels.red_green[k], pixels.blue_alpha[k])
    pixels.red_green[k] = lit(red_green & 255, 0, k) | (lit(red_green >> 8, 1, k) <<% 8)
    pixels.blue_alpha[k] = lit(blue_alpha & 255, 2, k) | (blue_alpha & 0xff00)
  }

  window.store(edit frame, index, pixels)
}

inline fn shown(paint: u16, background_factor: i16, matte: u16, gloss: u16) -> u16 {
  // 4,096 sixteenths are already past white. Multiplying by 2,048 divides by 16, to the nearest.
  added = min(scale(paint *% 257, matte).saturating_add(gloss), 4096)
  u16.wrap(min(times(i16.wrap(paint), background_factor) +% times(i16.wrap(added), 2048), 255))
}
