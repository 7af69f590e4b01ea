// The fast version's geometry. A vector holds a block of 8 by 4 pixels, row by row, which wastes
// far fewer lanes on a small light or a sprite than a long row would. A tile is 8 by 4 blocks.
part proofs/blocks

import ./lanes { Row, UnsignedRow }

pub const block_width = 8
pub const block_height = 4
const tile_column_bits = 3
pub const tile_columns = 1 << tile_column_bits
pub const tile_rows = 4
pub const tile_blocks = tile_columns * tile_rows
pub const tile_width = tile_columns * block_width
pub const tile_height = tile_rows * block_height

// The bytes in one row of a block.
pub const line_size = 4 * block_width

// A tile's blocks are numbered row by row.
pub type Index = Int where 0 <= it < tile_blocks

// Some of a tile's blocks, with a bit for each.
pub type Selection = u32

// The column and row in its tile of a block's lane.
pub spec fn column_of(index: Int, lane: Int) -> Int { index % 8 * 8 + lane % 8 }
pub spec fn row_of(index: Int, lane: Int) -> Int { index / 8 * 4 + lane / 8 }

// A block's first column and row in its tile.
pub inline fn left_of(index: Index) -> Int { (index & (tile_columns - 1)) * block_width }
pub inline fn top_of(index: Index) -> Int { (index >> tile_column_bits) * block_height }

// How many lanes the blocks straight above this one have. That's `block_width * top_of(index)`, but
// this way saves an instruction in the hottest loop.
pub inline fn lanes_above(index: Index) -> Int {
  (index & (tile_blocks - tile_columns)) * (lanes.count / tile_columns)
}

// Each block's first column and row, for a vector that has a lane for each block.
pub const block_lefts: Row = numbered(index => left_of(index))
pub const block_tops: Row = numbered(index => top_of(index))

// Each lane's column and row in its block.
pub const lane_columns: Row = numbered(lane => lane % block_width)
pub const lane_rows: Row = numbered(lane => lane / block_width)

// Those four again, for sums that need 32 bits. Widening them on each use would be slower.
pub const wide_block_lefts = widened(block_lefts)
pub const wide_block_tops = widened(block_tops)
pub const wide_lane_columns = widened(lane_columns)
pub const wide_lane_rows = widened(lane_rows)

fn numbered(number_for: fn(Int) -> Int) -> Row {
  var row: Row = [0; lanes.count]
  for k in 0..lanes.count { row[k] = i16(number_for(k)) }
  row
}

fn widened(row: Row) -> [i32; lanes.count] {
  var wide = [i32(0); lanes.count]
  for k in 0..lanes.count { wide[k] = row[k] }
  wide
}

// The blocks that cover the top left corner of a tile, when it's cut down to this many pixels.
pub fn covering(width: Int, height: Int) -> Selection {
  require 1 <= width <= tile_width, 1 <= height <= tile_height
  claim never panics
  claim every index in 0..tile_blocks {
    has_bit32(result, index) == (column_of(index, 0) < width and row_of(index, 0) < height)
  }

  first_row = (u32(1) << width.ceil_div(block_width)) - 1
  (first_row * 0x0101_0101) >> (tile_blocks - tile_columns * height.ceil_div(block_height))
}

// Visits the selected blocks in order. An invariant in `visit` can say what's been done to the
// blocks below its index, which it sees as `tile_blocks` once they're all done. `visit` can't
// call anything whose `proved require` depends on what it captures, so such code writes this loop
// out, from `next_of` and `without_first`.
pub inline fn each_of(selection: Selection, visit: fn(Int)) {
  var left = selection
  while left != 0 {
    invariant is_rest_of(selection, left)
    decreases left

    visit(next_of(left))
    left = without_first(left)
  }
}

// Like `each_of`, for work that's one long chain of multiplications. The processor can't look far
// enough ahead to overlap such chains, so three blocks are in hand at once, each at its own stage.
// Near the end, the first two stages are also run on block 0, and their answers are dropped.
pub inline fn each_staged<A: Plain, B: Plain>(
  selection: Selection,
  begin: fn(Index) -> A,
  advance: fn(A) -> B,
  finish: fn(Int, B),
) {
  var left = selection, ahead = without_first(selection)
  var advanced = advance(begin(first_of(left))), begun = begin(first_of(ahead))
  while left != 0 {
    invariant is_rest_of(selection, left) and ahead == without_first(left)
    invariant identical(advanced, advance(begin(first_of(left))))
    invariant identical(begun, begin(first_of(ahead)))
    decreases left

    ahead = without_first(ahead)
    next_begun = begin(first_of(ahead))
    next_advanced = advance(begun)
    finish(next_of(left), advanced)
    (begun, advanced) = (next_begun, next_advanced)
    left = without_first(left)
  }
}

pub spec fn is_rest_of(selection: Selection, left: Selection) -> Bool {
  every index in 0..tile_blocks {
    has_bit32(left, index) == (has_bit32(selection, index) and index >= next_of(left))
  }
}

pub inline fn next_of(selection: Selection) -> Int {
  claim if selection == 0 { result == tile_blocks } else { has_bit32(selection, result) }
  claim every index in 0..result { not has_bit32(selection, index) }

  selection.trailing_zeros()
}

inline fn first_of(selection: Selection) -> Index {
  claim if selection != 0 { result == next_of(selection) }

  selection.trailing_zeros() & (tile_blocks - 1)
}

pub inline fn without_first(selection: Selection) -> Selection {
  claim every index in 0..tile_blocks {
    has_bit32(result, index) == (has_bit32(selection, index) and index != next_of(selection))
  }

  claim if selection != 0 { result < selection and next_of(result) > next_of(selection) }

  selection & (selection -% 1)
}

// A block's pixels, as the two halves of their four bytes.
pub data Pixels { red_green: UnsignedRow, blue_alpha: UnsignedRow }

pub spec fn Pixels.byte(self, lane: Int, channel: Int) -> u8 {
  require 0 <= lane < lanes.count

  half = if channel < 2 { @red_green[lane] } else { @blue_alpha[lane] }
  u8(if channel % 2 == 0 { half % 256 } else { half / 256 })
}

pub spec fn Pixels.color(self, lane: Int) -> [u8; 3] {
  require 0 <= lane < lanes.count

  [@byte(lane, 0), @byte(lane, 1), @byte(lane, 2)]
}

// Where a tile's pixels are in a grid's bytes. At the surface's edges, it may have fewer rows or
// columns than a whole tile.
pub data Window { start: Size, stride: Size, width: Size, height: Size }
  where stride < 1 << 32, width <= tile_width, height <= tile_height

// Where a lane's pixel starts in the bytes.
pub spec fn Window.offset(self, index: Int, lane: Int) -> Int {
  opaque

  claim if index >= 0 and lane >= 0 { result >= 0 }

  @start + row_of(index, lane) * @stride + 4 * column_of(index, lane)
}

// The column and row of the pixel that a byte belongs to, counted from the window's corner.
pub spec fn Window.column_at(self, at: Int) -> Int {
  grid_column(@stride, at) - grid_column(@stride, @start)
}

pub spec fn Window.row_at(self, at: Int) -> Int {
  grid_row(@stride, at) - grid_row(@stride, @start)
}

pub spec fn grid_column(stride: Int, at: Int) -> Int {
  opaque

  if stride > 0 { at % stride / 4 } else { 0 }
}

pub spec fn grid_row(stride: Int, at: Int) -> Int {
  opaque

  if stride > 0 { at / stride } else { 0 }
}

pub spec fn Window.has(self, at: Int) -> Bool {
  0 <= @column_at(at) < @width and 0 <= @row_at(at) < @height
}

pub spec fn Window.block_at(self, at: Int) -> Int { @row_at(at) / 4 * 8 + @column_at(at) / 8 }
pub spec fn Window.lane_at(self, at: Int) -> Int { @row_at(at) % 4 * 8 + @column_at(at) % 8 }

// The window is inside a grid of this many bytes, and ends with a whole block or with the grid.
pub spec fn Window.fits(self, size: Int) -> Bool {
  bottom = grid_row(@stride, @start) + @height
  @stride > 0
    and @stride % 4 == 0
    and @start % 4 == 0
    and 4 * (grid_column(@stride, @start) + @width) <= @stride
    and bottom * @stride <= size
    and (@height % block_height == 0 or bottom * @stride == size)
}

pub spec fn Window.has_block(self, index: Int) -> Bool {
  column_of(index, 0) < @width and row_of(index, 0) < @height
}

pub spec fn Window.is_covered_by(self, selection: Selection) -> Bool {
  every index in 0..tile_blocks { has_bit32(selection, index) == @has_block(index) }
}

inline fn Window.start_of(self, index: Index) -> Int {
  claim result == @offset(index, 0) and 0 <= result <= 1 << 57

  proof unfold @offset(index, 0)
  @start + top_of(index) * @stride + 4 * left_of(index)
}

// How many columns and rows the window has, from a block's corner on.
pub inline fn Window.room_at(self, index: Index) -> (i16, i16) {
  (i16(@width - left_of(index)), i16(@height - top_of(index)))
}

// Fetches one block's share of the next tile. A tile's rows are far apart, and are too many for the
// processor to follow by itself.
pub inline fn Window.prefetch_next(self, bytes: [u8], index: Index) {
  at = @start_of(index) + 4 * tile_width + (index & 1) * 2 * @stride
  bytes.prefetch(at)
  bytes.prefetch(at + @stride)
}

// Fetches a band's first tile, which has no tile before it to do so.
pub inline fn Window.prefetch(self, bytes: [u8]) {
  for row in 0..@height {
    for line in 0..4 { bytes.prefetch(@start + row * @stride + 64 * line) }
  }
}

// A block that sticks out of the picture gets the start of the next row there, or zeros at the very
// end, and the caller has to ignore those lanes.
pub inline fn Window.load(self, bytes: [u8], index: Index) -> Pixels {
  claim never panics
  claim every lane in 0..lanes.count {
    every channel in 0..4 {
      if @offset(index, lane) + channel < bytes.size {
        result.byte(lane, channel) == bytes[@offset(index, lane) + channel]
      }
    }
  }

  (at, stride) = (@start_of(index), @stride)

  if at + (block_height - 1) * stride + line_size <= bytes.size {
    return load_whole(bytes, at, stride)
  }

  var padded = [u8(0); block_height * line_size]
  for row in 0..block_height {
    invariant every i in 0..row * line_size {
      if at + i / 32 * stride + i % 32 < bytes.size {
        padded[i] == bytes[at + i / 32 * stride + i % 32]
      }
    }

    start = min(at + row * stride, bytes.size)
    size = min(bytes.size - start, line_size)
    padded[row * line_size..][..size].copy_from(bytes[start..][..size])
  }

  load_whole(padded, 0, line_size)
}

inline fn load_whole(bytes: [u8], at: Size, stride: Size) -> Pixels {
  proved require at + (block_height - 1) * stride + line_size <= bytes.size
  claim never panics
  claim every lane in 0..lanes.count {
    every channel in 0..4 {
      result.byte(lane, channel) == bytes[at + lane / 8 * stride + 4 * (lane % 8) + channel]
    }
  }

  var halves = [u16(0); 2 * lanes.count]
  for row in 0..block_height {
    line = bytes[at + row * stride..][..line_size]
    for k in 0..16 { halves[16 * row + k] = line.load_le16(2 * k) }
  }

  var pixels = Pixels { red_green: [0; lanes.count], blue_alpha: [0; lanes.count] }
  for k in 0..lanes.count {
    pixels.red_green[k] = halves[2 * k]
    pixels.blue_alpha[k] = halves[2 * k + 1]
  }

  pixels
}

// Writes the part of a block that's in the picture, whose last row has to be the last in `bytes`.
internal inline fn Window.store(self, edit bytes: [u8], index: Index, pixels: Pixels) {
  proved require @fits(bytes.size), @has_block(index)
  claim never panics
  claim every i in 0..bytes.size {
    bytes[i]
      == if @has(i) and @block_at(i) == index {
        pixels.byte(@lane_at(i), i % 4)
      } else {
        (old bytes)[i]
      }
  }

  (at, stride) = (@start_of(index), @stride)
  size = 4 * min(Int(@room_at(index).0), block_width)
  var halves = [u16(0); 2 * lanes.count]
  for k in 0..lanes.count {
    halves[2 * k] = pixels.red_green[k]
    halves[2 * k + 1] = pixels.blue_alpha[k]
  }

  if size == line_size and at + (block_height - 1) * stride + line_size <= bytes.size {
    for row in 0..block_height {
      spec before = bytes
      store_line(edit bytes[at + row * stride..][..line_size], halves, row)
      proof row_is_stored(self, bytes, before, old bytes, index, pixels, halves, row)
    }
  } else {
    for row in 0..block_height {
      spec before = bytes
      start = at + row * stride
      proof row_is_inside(self, bytes.size, index, row)
      if start < bytes.size {
        var line = [u8(0); line_size]
        store_line(edit line, halves, row)
        bytes[start..][..size].copy_from(line[..size])
      }

      proof row_is_stored(self, bytes, before, old bytes, index, pixels, halves, row)
    }
  }
}

type Halves = [u16; 2 * lanes.count]

inline fn store_line(edit line: [u8], halves: Halves, row: Int) {
  proved require line.size == line_size, 0 <= row < block_height
  claim never panics
  claim every i in 0..line_size { line[i] == byte_of(halves, line_size * row + i) }

  for k in 0..16 { line.store_le16(2 * k, halves[16 * row + k]) }
}
