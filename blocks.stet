// The fast version's geometry. A vector holds a block of 8 by 4 pixels, row by row, which wastes
// far fewer lanes on a small light or a sprite than a long row would. A tile is 8 by 4 blocks.
import ./lanes { Row, UnsignedRow }

pub const block_width = 8
pub const block_height = 4
pub const tile_columns = 8
pub const tile_rows = 4
pub const tile_blocks = tile_columns * tile_rows
pub const tile_width = tile_columns * block_width
pub const tile_height = tile_rows * block_height

// The bytes in one row of a block.
pub const line_size = 4 * block_width

// A tile's blocks are numbered row by row.
pub type Index = Int where 0 <= it < tile_blocks

// Some of a tile's blocks, with a bit for each.
pub type Selection = u32

// The blocks that cover the top left corner of a tile, when it's cut down to this many pixels.
pub fn covering(width: Int, height: Int) -> Selection {
  require 1 <= width <= tile_width, 1 <= height <= tile_height

  first_row = (u32(1) << width.ceil_div(block_width)) - 1
  (first_row * 0x0101_0101) >> (tile_blocks - tile_columns * height.ceil_div(block_height))
}

pub inline fn each_of(selection: Selection, visit: fn(Index)) {
  var left = selection
  while left != 0 {
    visit(first_of(left))
    left = without_first(left)
  }
}

// Like `each_of`, for work that's one long chain of multiplications. The processor can't look far
// enough ahead to overlap such chains, so three blocks are in hand at once, each at its own stage.
// Near the end, the first two stages are also run on block 0, and their answers are dropped.
pub inline fn each_staged<A: Plain, B: Plain>(
  selection: Selection,
  begin: fn(Index) -> A,
  advance: fn(A) -> B,
  finish: fn(Index, B),
) {
  var left = selection, ahead = without_first(selection)
  var advanced = advance(begin(first_of(left))), begun = begin(first_of(ahead))
  while left != 0 {
    ahead = without_first(ahead)
    next_begun = begin(first_of(ahead))
    next_advanced = advance(begun)
    finish(first_of(left), advanced)
    (begun, advanced) = (next_begun, next_advanced)
    left = without_first(left)
  }
}

inline fn first_of(selection: Selection) -> Index { selection.trailing_zeros() & (tile_blocks - 1) }
inline fn without_first(selection: Selection) -> Selection { selection & (selection -% 1) }

// A block's pixels, as the two halves of their four bytes.
pub data Pixels { red_green: UnsignedRow, blue_alpha: UnsignedRow }

// Each lane's column and row in its block.
pub const lane_columns: Row = numbered(lane => lane % block_width)
pub const lane_rows: Row = numbered(lane => lane / block_width)

pub fn numbered(number_for: fn(Int) -> Int) -> Row {
  var row: Row = [0; lanes.count]
  for k in 0..lanes.count { row[k] = i16(number_for(k)) }
  row
}

// Where a tile's pixels are in a grid's bytes. At the surface's edges, it may have fewer rows or
// columns than a whole tile.
pub data Window { start: Size, stride: Size, width: Size, height: Size }
  where stride < 1 << 32, width <= tile_width, height <= tile_height

inline fn Window.start_of(self, index: Index) -> Int {
  @start + (index >> 3) * block_height * @stride + (index & 7) * line_size
}

// How many columns and rows the window has, from a block's corner on.
pub inline fn Window.room_at(self, index: Index) -> (i16, i16) {
  (i16(@width - (index & 7) * block_width), i16(@height - (index >> 3) * block_height))
}

// Fetches one block's share of the next tile. A tile's rows are far apart, and are too many for the
// processor to follow by itself.
pub inline fn Window.prefetch_next(self, bytes: [u8], index: Index) {
  at = @start_of(index) + 4 * tile_width + (index & 1) * 2 * @stride
  bytes.prefetch(at)
  bytes.prefetch(at + @stride)
}

// Fetches a band's first tile, which has no tile before it to do so.
pub inline fn Window.prefetch(self, bytes: [u8]) {
  for row in 0..@height {
    for line in 0..4 { bytes.prefetch(@start + row * @stride + 64 * line) }
  }
}

// A block that sticks out of the picture gets the start of the next row there, or zeros at the very
// end, and the caller has to ignore those lanes.
pub inline fn Window.load(self, bytes: [u8], index: Index) -> Pixels {
  (at, stride) = (@start_of(index), @stride)
  if at + (block_height - 1) * stride + line_size <= bytes.size {
    return load_whole(bytes, at, stride)
  }

  var padded = [u8(0); block_height * line_size]
  for row in 0..block_height {
    start = min(at + row * stride, bytes.size)
    size = min(bytes.size - start, line_size)
    padded[row * line_size..][..size].copy_from(bytes[start..][..size])
  }

  load_whole(padded, 0, line_size)
}

inline fn load_whole(bytes: [u8], at: Size, stride: Size) -> Pixels {
  var halves = [u16(0); 2 * lanes.count]
  for row in 0..block_height {
    line = bytes[at + row * stride..][..line_size]
    for k in 0..16 { halves[16 * row + k] = line.load_le16(2 * k) }
  }

  var pixels = Pixels { red_green: [0; lanes.count], blue_alpha: [0; lanes.count] }
  for k in 0..lanes.count {
    pixels.red_green[k] = halves[2 * k]
    pixels.blue_alpha[k] = halves[2 * k + 1]
  }

  pixels
}

// Writes the part of a block that's in the picture, whose last row has to be the last in `bytes`.
pub inline fn Window.store(self, edit bytes: [u8], index: Index, pixels: Pixels) {
  (at, stride) = (@start_of(index), @stride)
  size = 4 * min(Int(@room_at(index).0), block_width)
  var halves = [u16(0); 2 * lanes.count]
  for k in 0..lanes.count {
    halves[2 * k] = pixels.red_green[k]
    halves[2 * k + 1] = pixels.blue_alpha[k]
  }

  if size == line_size and at + (block_height - 1) * stride + line_size <= bytes.size {
    for row in 0..block_height {
      edit line = bytes[at + row * stride..][..line_size]
      for k in 0..16 { line.store_le16(2 * k, halves[16 * row + k]) }
    }
  } else {
    for row in 0..block_height {
      start = at + row * stride
      if start < bytes.size {
        var line = [u8(0); line_size]
        for k in 0..16 { line.store_le16(2 * k, halves[16 * row + k]) }
        bytes[start..][..size].copy_from(line[..size])
      }
    }
  }
}
