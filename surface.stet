// The artwork that's lit: a screen, a layer or one character's sprite.

// A position in the world, in pixels. x grows to the right, and y grows downward.
pub type Coordinate = Int where -(1 << 31) <= it < 1 << 31
pub type Extent = Int where 0 <= it < 1 << 30

// Where a pixel is along one axis, which is its surface's corner plus a row or a column.
pub type Position = Int where -(1 << 32) <= it <= 1 << 32

// A position, or the distance between two.
pub type Distance = Int where -(1 << 34) <= it <= 1 << 34

// Which way a pixel faces when its normal has a lot of green. OpenGL's maps use up, and DirectX's
// use down.
pub type Green = up | down

// A color picture and its normal map, placed in the world. It borrows both, so it costs nothing to
// make one for each frame.
pub type Surface {
  pub readonly width: Extent,
  pub readonly height: Extent,
  pub readonly colors: [u8],
  pub readonly normals: [u8],
  pub readonly left: Coordinate,
  pub readonly top: Coordinate,
  pub readonly green: Green,
} where colors.size == 4 * width * height, normals.size == colors.size

pub type Grid = colors | normals | frame

// A grid didn't have four bytes for each pixel. The sizes are in bytes.
pub data WrongSize { grid: Grid, expected: Int, found: Int }

WrongSize is Shown {
  fn text(self) -> Text {
    "expected {@expected} bytes of {@grid.name}, but found {@found}"
  }
}

// Both grids are RGBA bytes, row by row from the top. `left` and `top` are where the first pixel is
// in the world, which for a screen is the camera's position.
pub fn Surface.new(
  width: Extent,
  height: Extent,
  colors: [u8],
  normals: [u8],
  left: Coordinate = 0,
  top: Coordinate = 0,
  green: Green = :up,
) -> Surface fails WrongSize {
  claim succeeds == (colors.size == 4 * width * height and normals.size == 4 * width * height)
  claim if succeeds {
    result == Surface { width, height, colors, normals, left, top, green }
  }

  claim never panics

  expected = 4 * width * height
  if colors.size != expected {
    fail WrongSize { grid: :colors, expected, found: colors.size }
  }

  if normals.size != expected {
    fail WrongSize { grid: :normals, expected, found: normals.size }
  }

  Surface { width, height, colors, normals, left, top, green }
}

// The same shape in the same place, painted with other colors.
internal fn Surface.repainted(self, colors: [u8]) -> Surface {
  require colors.size == @colors.size

  Surface { ..self, colors }
}
