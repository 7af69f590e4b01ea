// Which bytes of a grid belong to a window, a block and a lane.
part of blocks

pub proof fn place_in_grid(stride: Int, at: Int) {
  require stride > 0, stride % 4 == 0, at >= 0
  claim at == grid_row(stride, at) * stride + 4 * grid_column(stride, at) + at % 4
  claim grid_row(stride, at) >= 0 and 0 <= 4 * grid_column(stride, at) < stride
}

pub proof fn place_is_unique(stride: Int, row: Int, byte: Int) {
  require row >= 0, 0 <= byte < stride
  claim grid_row(stride, row * stride + byte) == row
  claim grid_column(stride, row * stride + byte) == byte / 4
}

pub proof fn covering_has_every_byte(window: Window, size: Int, selection: Selection) {
  require window.fits(size), window.is_covered_by(selection)
  claim every at in 0..size {
    if window.has(at) { has_bit32(selection, window.block_at(at)) }
  }
}

pub proof fn offset_of_byte(window: Window, size: Int, at: Int) {
  spec (index, lane) = (window.block_at(at), window.lane_at(at))

  require window.fits(size), at >= 0, window.has(at)

  claim 0 <= index < tile_blocks and 0 <= lane < lanes.count and window.has_block(index)
  claim column_of(index, lane) == window.column_at(at) and row_of(index, lane) == window.row_at(at)
  claim at == window.offset(index, lane) + at % 4

  place_in_grid(window.stride, at)
  place_in_grid(window.stride, window.start)
}

spec fn byte_of(halves: Halves, at: Int) -> u8 {
  require 0 <= at < block_height * line_size

  u8(if at % 2 == 0 { halves[at / 2] % 256 } else { halves[at / 2] / 256 })
}

// The first `rows` rows of a block have been written, and nothing else has changed.
spec fn Window.has_stored(
  self,
  bytes: [u8],
  first: [u8],
  index: Index,
  pixels: Pixels,
  rows: Int,
) -> Bool {
  bytes.size == first.size and every i in 0..bytes.size {
    is_written = @has(i) and @block_at(i) == index and @row_at(i) % 4 < rows
    bytes[i] == if is_written { pixels.byte(@lane_at(i), i % 4) } else { first[i] }
  }
}

spec fn Window.line_bytes(self, index: Index) -> Int {
  4 * min(@width - column_of(index, 0), block_width)
}

// A block's row is either all in the bytes or all past their end.
proof fn row_is_inside(window: Window, size: Int, index: Index, row: Int) {
  spec start = window.offset(index, 0) + row * window.stride

  require window.fits(size), window.has_block(index), 0 <= row < block_height

  claim if row_of(index, 0) + row < window.height {
    start + window.line_bytes(index) <= size
  } else {
    start >= size
  }
}

// Which bytes a block's row has.
proof fn byte_in_row(window: Window, size: Int, index: Index, row: Int, at: Int) {
  spec start = window.offset(index, 0) + row * window.stride
  spec is_in_row = start <= at < start + window.line_bytes(index)

  require window.fits(size), window.has_block(index), 0 <= row < block_height, 0 <= at < size

  claim is_in_row
    == (window.has(at) and window.block_at(at) == index and window.row_at(at) % 4 == row)
  claim if is_in_row { at - start == 4 * (window.lane_at(at) - 8 * row) + at % 4 }

  row_is_inside(window, size, index, row)
  y = grid_row(window.stride, window.start) + row_of(index, 0) + row
  x = grid_column(window.stride, window.start) + column_of(index, 0)
  prove start == y * window.stride + 4 * x
  if is_in_row { place_is_unique(window.stride, y, 4 * x + at - start) }
}

proof fn row_is_stored(
  window: Window,
  bytes: [u8],
  before: [u8],
  first: [u8],
  index: Index,
  pixels: Pixels,
  halves: Halves,
  row: Int,
) {
  spec start = window.offset(index, 0) + row * window.stride

  require window.fits(bytes.size), window.has_block(index), 0 <= row < block_height
  require bytes.size == before.size, window.has_stored(before, first, index, pixels, row)
  require every k in 0..lanes.count {
    halves[2 * k] == pixels.red_green[k] and halves[2 * k + 1] == pixels.blue_alpha[k]
  }

  require every i in 0..bytes.size {
    is_in_row = start <= i < start + window.line_bytes(index)
    bytes[i] == if is_in_row { byte_of(halves, line_size * row + i - start) } else { before[i] }
  }

  claim window.has_stored(bytes, first, index, pixels, row + 1)

  prove every i in 0..bytes.size {
    is_written = window.has(i) and window.block_at(i) == index and window.row_at(i) % 4 < row + 1
    bytes[i] == if is_written { pixels.byte(window.lane_at(i), i % 4) } else { first[i] }
  } by {
    byte_in_row(window, bytes.size, index, row, i)
  }
}
