// Draws a frame tile by tile. Each band of tiles is a job for one core, and each tile only shades
// the lights that reach it.
import ./lanes { Row, UnsignedRow, corrected, length_correction, scale }
import ./lights { Color, Light, Style }
import ./search
import ./shading { Strip, Tile, Vectors, no_light, tile_height, tile_width }
import ./surface { Green, Surface }
import ./tiles { Area }

// The bytes in one row of a whole tile.
const strip_size = 4 * tile_width

// Where a tile's pixels are in a band's bytes. At the surface's edges, it may have fewer rows or
// shorter ones than a whole tile.
data Window { start: Size, stride: Size, row_size: Size, rows: Size }
  where row_size <= strip_size, rows <= tile_height

pub fn render_into(edit frame: [u8], surface: Surface, lights: [Light], style: Style) {
  require frame.size == surface.colors.size

  if frame.is_empty() { return }
  nearby = search.lights_reaching(tiles.area_of(surface), lights)
  frame.parallel_chunks(4 * surface.width * tile_height, (start, edit band) => {
    render_band(edit band, start, surface, nearby, style)
  })
}

fn render_band(edit band: [u8], start: Size, surface: Surface, lights: [Light], style: Style) {
  stride = 4 * surface.width
  rows = band.size / stride
  colors = surface.colors[start..][..band.size]
  normals = surface.normals[start..][..band.size]
  top = surface.top + start / stride
  whole = Area {
    left: surface.left,
    top,
    right: surface.left + surface.width - 1,
    bottom: top + rows - 1,
  }

  band_lights = search.lights_reaching(whole, lights)

  var tile = Tile { top }
  for column in 0..surface.width by tile_width {
    columns = min(surface.width - column, tile_width)
    window = Window { start: 4 * column, stride, row_size: 4 * columns, rows }
    tile.left = surface.left + column
    area = Area { ..whole, left: tile.left, right: tile.left + columns - 1 }

    // A tile that no light reaches never reads its normals.
    var is_lit = false
    for light in search.lights_reaching(area, band_lights) {
      if not is_lit { start_tile(edit tile, normals, window, surface.green) }
      is_lit = true
      tile.add(light, style)
    }

    paint_tile(edit band, colors, window, tile, is_lit, style.ambient)
  }
}

// Loads the tile's normals, and clears its light.
simd fn start_tile(edit tile: Tile, normals: [u8], window: Window, green: Green) {
  y_scale: i16 = if green is :up { -128 } else { 128 }
  for row in 0..window.rows {
    at = window.start + row * window.stride
    prefetch_next_tile(normals, at)
    pixels = load(normals[at..][..window.row_size])
    (red, green_bytes, blue) = (channel_of(pixels, 0), channel_of(pixels, 1), channel_of(pixels, 2))
    edit strip = tile.strips[row]
    for k in 0..tile_width {
      x = (i16.wrap(red[k]) -% 128) *% 128
      y = (i16.wrap(green_bytes[k]) -% 128) *% y_scale
      z = max(i16.wrap(blue[k]) -% 128, 0) *% 128

      // Doubling a y of 1 wraps to -1, which has the same square.
      correction = length_correction(x +% x, y +% y, z +% z)
      strip.normals.x[k] = corrected(x, correction)
      strip.normals.y[k] = corrected(y, correction)
      strip.normals.z[k] = corrected(z, correction)
    }

    strip.matte = no_light
    strip.gloss = no_light
  }
}

// Writes the tile's finished pixels. If it isn't lit, `tile` holds an earlier tile's light.
simd fn paint_tile(
  edit band: [u8],
  colors: [u8],
  window: Window,
  tile: Tile,
  is_lit: Bool,
  ambient: Color,
) {
  for row in 0..window.rows {
    at = window.start + row * window.stride
    prefetch_next_tile(colors, at)
    prefetch_next_tile(band, at)
    pixels = load(colors[at..][..window.row_size])
    var shown = [[u16(0); tile_width]; 3]
    for channel in 0..3 {
      paint = channel_of(pixels, channel)
      for k in 0..tile_width {
        // This divides by 255, and rounds to the nearest.
        shown[channel][k] = scale(paint[k] *% u16(ambient[channel]) +% 128, 257)
      }

      if is_lit {
        for k in 0..tile_width {
          matte = scale(paint[k] *% 257, tile.strips[row].matte[channel][k])
          added = matte.saturating_add(tile.strips[row].gloss[channel][k])
          shown[channel][k] = min(shown[channel][k] +% (added.saturating_add(8) >> 4), 255)
        }
      }
    }

    var packed = [u32(0); tile_width]
    for k in 0..tile_width {
      red_green = shown[0][k] | (shown[1][k] <<% 8)
      packed[k] = u32(red_green) | (u32(shown[2][k]) << 16) | (pixels[k] & 0xff00_0000)
    }

    store(edit band[at..][..window.row_size], packed)
  }
}

// A tile's rows are far apart, and are too many for the processor to follow by itself.
inline fn prefetch_next_tile(bytes: [u8], at: Int) {
  bytes.prefetch(at + strip_size)
  bytes.prefetch(at + strip_size + 64)
}

inline fn channel_of(pixels: [u32; tile_width], channel: Int) -> UnsignedRow {
  require 0 <= channel < 3

  var out: UnsignedRow = [0; tile_width]
  for k in 0..tile_width { out[k] = u16((pixels[k] >> (8 * channel)) & 255) }
  out
}

// Reads a row of pixels, and pads a short one with zeros.
inline fn load(bytes: [u8]) -> [u32; tile_width] {
  require bytes.size <= strip_size

  var pixels = [u32(0); tile_width]
  if bytes.size == strip_size {
    for k in 0..tile_width { pixels[k] = bytes.load_le32(4 * k) }
  } else {
    var padded = [u8(0); strip_size]
    padded[..bytes.size].copy_from(bytes)
    for k in 0..tile_width { pixels[k] = padded.load_le32(4 * k) }
  }

  pixels
}

// Writes as many of the pixels as there's room for.
inline fn store(edit bytes: [u8], pixels: [u32; tile_width]) {
  require bytes.size <= strip_size

  if bytes.size == strip_size {
    for k in 0..tile_width { bytes.store_le32(4 * k, pixels[k]) }
  } else {
    var padded = [u8(0); strip_size]
    for k in 0..tile_width { padded.store_le32(4 * k, pixels[k]) }
    bytes.copy_from(padded[..bytes.size])
  }
}
