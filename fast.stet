// Draws a frame tile by tile. Each band of tiles is a job for one core, and each tile only shades
// the lights that reach it.
import ./blocks {
  Pixels, block_height, block_width, line_size, tile_columns, tile_height, tile_width,
}
import ./lanes { UnsignedRow, corrected, length_correction, scale, times }
import ./lights { Color, Light, Style }
import ./search
import ./shading { Look, Spot, Tile }
import ./surface { Green, Surface }
import ./tiles { Area }

// Where a tile's pixels are in a grid's bytes, and how many blocks they fill each way.
data Window { start: Size, stride: Size, columns: Size, rows: Size }
  where columns <= tile_columns, rows <= blocks.tile_rows, stride < 1 << 32

pub fn render_into(edit frame: [u8], surface: Surface, lights: [Light], style: Style) {
  require frame.size == surface.colors.size

  if frame.is_empty() { return }
  nearby = search.lights_reaching(tiles.area_of(surface), lights)
  look = Look(style)
  frame.parallel_chunks(4 * surface.width * tile_height, (start, edit band) => {
    render_band(edit band, start, surface, nearby, look, style.ambient)
  })
}

simd fn render_band(
  edit band: [u8],
  start: Size,
  surface: Surface,
  lights: [Light],
  look: Look,
  ambient: Color,
) {
  stride = 4 * surface.width
  height = band.size / stride
  (colors, normals) = (surface.colors[start..], surface.normals[start..])
  top = surface.top + start / stride
  whole = Area { ..tiles.area_of(surface), top, bottom: top + height - 1 }
  band_lights = search.lights_reaching(whole, lights)

  var tile = Tile.new()
  for number in 0..surface.width.ceil_div(tile_width) {
    column = number * tile_width
    width = min(surface.width - column, tile_width)
    window = Window {
      start: 4 * column,
      stride,
      columns: width.ceil_div(block_width),
      rows: height.ceil_div(block_height),
    }

    spot = Spot { left: surface.left + column, top, wanted: blocks.covering(width, height) }
    area = Area { ..whole, left: spot.left, right: spot.left + width - 1 }
    tile_lights = search.lights_reaching(area, band_lights)

    // A tile that no light reaches never reads its normals.
    if not tile_lights.is_empty() { load_normals(edit tile, normals, window, surface.green) }
    tile.add(tile_lights, spot, look)
    paint_tile(edit band, colors, window, edit tile, ambient)
  }
}

simd fn load_normals(edit tile: Tile, normals: [u8], window: Window, green: Green) {
  y_scale: i16 = if green is :up { -128 } else { 128 }
  for row in 0..window.rows {
    for column in 0..window.columns {
      at = window.start + row * block_height * window.stride + column * line_size
      prefetch_next_tile(normals, at, window.stride, column)
      pixels = blocks.load(normals, at, window.stride)
      edit unit = tile.blocks[row * tile_columns + column].normals
      for k in 0..lanes.count {
        x = (i16.wrap(pixels.red_green[k] & 255) -% 128) *% 128
        y = (i16.wrap(pixels.red_green[k] >> 8) -% 128) *% y_scale
        z = i16.wrap((pixels.blue_alpha[k] & 255).saturating_sub(128)) *% 128

        // Doubling a y of 1 wraps to -1, which has the same square.
        correction = length_correction(x +% x, y +% y, z +% z)
        unit.x[k] = corrected(x, correction)
        unit.y[k] = corrected(y, correction)
        unit.z[k] = corrected(z, correction)
      }
    }
  }
}

// For each level of background light, a number in Q15 that gives paint * level / 255, rounded to
// the nearest, for every paint. One of the two numbers beside level / 255 always does.
const background_factors: List<i16> = List.filled_by(256, level => background_factor(level))

fn background_factor(level: Int) -> i16 {
  below = i16(min(level * 32_768 / 255, 32_767))
  for paint in 0..256 {
    if times(i16(paint), below) != (paint * level + 127) / 255 { return below + 1 }
  }

  below
}

// Writes the tile's finished pixels, and clears its light for the next tile.
simd fn paint_tile(edit band: [u8], colors: [u8], window: Window, edit tile: Tile, ambient: Color) {
  factors = [
    background_factors[ambient[0]],
    background_factors[ambient[1]],
    background_factors[ambient[2]],
  ]
  for row in 0..window.rows {
    for column in 0..window.columns {
      at = window.start + row * block_height * window.stride + column * line_size
      prefetch_next_tile(colors, at, window.stride, column)
      prefetch_next_tile(band, at, window.stride, column)
      var pixels = blocks.load(colors, at, window.stride)
      edit block = tile.blocks[row * tile_columns + column]
      for k in 0..lanes.count {
        red = shown(pixels.red_green[k] & 255, factors[0], block.matte[0][k], block.gloss[0][k])
        green = shown(pixels.red_green[k] >> 8, factors[1], block.matte[1][k], block.gloss[1][k])
        blue = shown(pixels.blue_alpha[k] & 255, factors[2], block.matte[2][k], block.gloss[2][k])
        pixels.red_green[k] = red | (green <<% 8)
        pixels.blue_alpha[k] = blue | (pixels.blue_alpha[k] & 0xff00)
      }

      for channel in 0..3 {
        for k in 0..lanes.count {
          block.matte[channel][k] = 0
          block.gloss[channel][k] = 0
        }
      }

      size = min(window.stride - window.start - column * line_size, line_size)
      blocks.store(edit band, at, window.stride, size, pixels)
    }
  }
}

inline fn shown(paint: u16, background_factor: i16, matte: u16, gloss: u16) -> u16 {
  // 4,096 sixteenths are already past white. Multiplying by 2,048 divides by 16, to the nearest.
  added = min(scale(paint *% 257, matte).saturating_add(gloss), 4096)
  u16.wrap(min(times(i16.wrap(paint), background_factor) +% times(i16.wrap(added), 2048), 255))
}

// A tile's rows are far apart, and are too many for the processor to follow by itself.
inline fn prefetch_next_tile(bytes: [u8], at: Int, stride: Int, column: Int) {
  bytes.prefetch(at + 4 * tile_width + column % 2 * 2 * stride)
  bytes.prefetch(at + 4 * tile_width + (column % 2 * 2 + 1) * stride)
}
