// Flat, opaque, white surfaces for the other tests.
import lighting { Light, Style, Surface, Wall }
import ./fixtures { flat_normals }

pub const dark = Style { ambient: [0, 0, 0] }

pub data Sheet { left: Int, top: Int, width: Int, height: Int, colors: List<u8>, normals: List<u8> }

pub fn Sheet.new(left: Int, top: Int, width: Int, height: Int) -> Sheet {
  normals = flat_normals(width * height)
  Sheet { left, top, width, height, colors: List.filled(normals.size, u8(255)), normals }
}

pub fn Sheet.surface(self) -> Surface { Surface(@width, @height, @colors, @normals, @left, @top) }

// Draws the pixel in the middle of a tile and by itself, and returns its red, green and blue.
pub fn gray_at(x: Int, y: Int, lights: [Light], walls: [Wall], style: Style = Style {}) -> Int {
  frame = lighting.render(Sheet(x - 21, y - 6, 40, 9).surface(), lights, style, walls)
  pixel = frame[4 * (6 * 40 + 21)..][..4]
  expect pixel == [pixel[0], pixel[0], pixel[0], 255]
  expect pixel == lighting.render(Sheet(x, y, 1, 1).surface(), lights, style, walls)
  pixel[0]
}
