// Opaque, white surfaces for the other tests.
import lighting { Color, Green, Light, Style, Surface, Wall }
import ./fixtures { flat_normals }

pub const dark = Style { ambient: [0, 0, 0] }

// A flat surface that owns its grids.
pub data Sheet { left: Int, top: Int, width: Int, height: Int, colors: List<u8>, normals: List<u8> }

pub fn Sheet.new(left: Int, top: Int, width: Int, height: Int) -> Sheet {
  normals = flat_normals(width * height)
  Sheet { left, top, width, height, colors: List.filled(normals.size, u8(255)), normals }
}

pub fn Sheet.surface(self) -> Surface { Surface(@width, @height, @colors, @normals, @left, @top) }

// Draws the pixel in the middle of a tile and by itself, and returns its red, green and blue.
pub fn gray_at(x: Int, y: Int, lights: [Light], walls: [Wall], style: Style = Style {}) -> Int {
  frame = lighting.render(Sheet(x - 21, y - 6, 40, 9).surface(), lights, style, walls)
  pixel = frame[4 * (6 * 40 + 21)..][..4]
  expect pixel == [pixel[0], pixel[0], pixel[0], 255]
  expect pixel == lighting.render(Sheet(x, y, 1, 1).surface(), lights, style, walls)
  pixel[0]
}

// Draws one pixel that has this normal, and returns its red, green and blue. The normal map's alpha
// makes no difference.
pub fn gray_facing(
  normal: Color,
  x: Int,
  y: Int,
  light: Light,
  style: Style = Style {},
  green: Green = :up,
) -> Int {
  colors = List.filled(4, u8(255))
  (opaque, clear) = ([normal[0], normal[1], normal[2], 255], [normal[0], normal[1], normal[2], 0])
  frame = lighting.render(Surface(1, 1, colors, opaque, x, y, green), [light], style)
  expect frame == [frame[0], frame[0], frame[0], 255]
  expect frame == lighting.render(Surface(1, 1, colors, clear, x, y, green), [light], style)
  frame[0]
}
