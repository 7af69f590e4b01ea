// Measures how brightly lit a character is. It lights only the blocks that have a visible pixel,
// and adds them up without drawing them.
import masks
import parallel
import ./blocks { Selection, Window, block_height, block_width, tile_blocks }
import ./lanes { Row }
import ./lights { Color, Light, Style }
import ./search
import ./shading { Look, Spot, Tile }
import ./surface { Surface }
import ./tiles
import ./walk

// Sums over some pixels: their alpha, and their alpha times how bright they'd look if they were
// white, in thousandths of a step.
data Reading { coverage: Int = 0, luma: Int = 0 }

fn Reading.add(edit self, other: Reading) {
  @coverage += other.coverage
  @luma += other.luma
}

// How much red, green and blue count toward brightness, in thousandths. These are Rec. 601's.
const luma_weights = [299, 587, 114]

pub fn brightness(character: Surface, lights: [Light], style: Style) -> u8? {
  if character.colors.is_empty() { return none }
  nearby = search.lights_reaching(tiles.area_of(character), lights)
  (look, rows) = (Look(style), walk.rows_per_job(character))
  readings = parallel.filled_by(character.height.ceil_div(rows), job => {
    measure_job(character, job * rows, nearby, look)
  })

  var total = Reading {}
  for reading in readings { total.add(reading) }
  if total.coverage == 0 { return none }
  u8((total.luma + 500 * total.coverage) / (1000 * total.coverage))
}

type Alphas = [Row; tile_blocks]

simd fn measure_job(character: Surface, first: Size, lights: [Light], look: Look) -> Reading {
  var total = Reading {}, tile = Tile(), alphas: Alphas = [[0; lanes.count]; tile_blocks]
  walk.each_tile(character, first, lights, (_, _, window, spot, reaching) => {
    visible = load_alphas(edit alphas, character.colors, window, spot.wanted)
    if not reaching.is_empty() {
      tile.load_normals(character.normals, window, visible, character.green)
      tile.add_matte(reaching, Spot { ..spot, wanted: visible }, look)
    }

    total.add(measure(edit tile, alphas, visible, look.ambient))
  })

  total
}

// Returns the blocks that have a visible pixel.
inline fn load_alphas(
  edit alphas: Alphas,
  colors: [u8],
  window: Window,
  selection: Selection,
) -> Selection {
  var visible = u32(0)
  blocks.each_of(selection, index => {
    pixels = window.load(colors, index)
    (width, height) = window.room_at(index)
    var alpha: Row = [0; lanes.count]
    for k in 0..lanes.count {
      is_inside = (blocks.lane_columns[k] < width) & (blocks.lane_rows[k] < height)
      alpha[k] = if is_inside { i16(pixels.blue_alpha[k] >> 8) } else { 0 }
    }

    alphas[index] = alpha
    visible |= u32(masks.bitmask_x32(k => alpha[k] != 0) != 0) << index
  })

  visible
}

// Adds up the tile's visible blocks, and clears their light for the next tile.
inline fn measure(edit tile: Tile, alphas: Alphas, visible: Selection, ambient: Color) -> Reading {
  // A lane sums two pixels from each block, which is at most 64 * 255 * 255.
  var coverage = [i32(0); 16], sums = [[i32(0); 16]; 3]
  blocks.each_of(visible, index => {
    alpha = alphas[index]
    edit matte = tile.matte[index]
    add_products(edit coverage, alpha, [1; lanes.count])
    for channel in 0..3 {
      // White paint shows all of the background, and all but a sixteenth of a step of the light.
      background = 16 * u16(ambient[channel]) + 7
      var white: Row = [0; lanes.count]
      for k in 0..lanes.count {
        white[k] = i16(min(matte[channel][k].saturating_add(background) >> 4, 255))
      }

      add_products(edit sums[channel], alpha, white)
    }

    lanes.clear(edit matte)
  })

  var reading = Reading { coverage: sum_of(coverage) }
  for channel in 0..3 {
    reading.luma += luma_weights[channel] * sum_of(sums[channel])
  }

  reading
}

inline fn add_products(edit sums: [i32; 16], a: Row, b: Row) {
  for k in 0..16 {
    sums[k] +%= i32(a[2 * k]) * i32(b[2 * k]) +% i32(a[2 * k + 1]) * i32(b[2 * k + 1])
  }
}

inline fn sum_of(sums: [i32; 16]) -> Int {
  var total = i32(0)
  for k in 0..16 { total +%= sums[k] }
  total
}
