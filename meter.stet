// Measures how brightly lit a character is. It lights only the blocks that have a visible pixel,
// and adds them up without drawing them.
part proofs/meter

import masks
import parallel
import ./average { Measure, Part, coverage_of, is_brightness, luma_of }
import ./blocks {
  Index, Selection, Window, column_of, row_of, tile_blocks, tile_height, tile_width,
}
import ./lanes { Row, Totals, UnsignedRow }
import ./light_search
import ./lights { Color, Light, Style }
import ./looks { Look }
import ./model
import ./normal_maps { are_normals_of }
import ./plain
import ./proofs/shares
import ./rings { TileLights }
import ./shading { Tile, TileTotals, are_cleared }
import ./spots { Spot }
import ./surface { Surface }
import ./tiles
import ./walk
import ./wall_search
import ./walls { Wall, unhidden }

// Sums over some pixels: their alpha, and their alpha times how bright they'd look if they were
// white, in thousandths of a step. The largest surface's would overflow an Int.
data Reading { coverage: i128 = 0, luma: i128 = 0 }

inline fn Reading.add(edit self, other: Reading) {
  @coverage += other.coverage
  @luma += other.luma
}

// It's made of these four sums, which are numbered as in a Measure.
spec fn Reading.has_parts(self, sum: fn(Part) -> Int) -> Bool {
  @coverage == sum(3) and @luma == 299 * sum(0) + 587 * sum(1) + 114 * sum(2)
}

// How much red, green and blue count toward brightness, in thousandths. These are Rec. 601's.
const luma_weights = [299, 587, 114]

pub fn brightness(character: Surface, lights: [Light], style: Style, walls: [Wall]) -> u8? {
  claim never panics
  claim terminates
  claim is_brightness(result, character, lights, style, walls)

  if character.colors.is_empty() { return none }
  nearby = light_search.lights_reaching(tiles.area_of(character), lights)
  shading_walls = wall_search.walls_shading(tiles.area_of(character), nearby, walls)
  (look, rows) = (Look(style), walk.rows_per_job(character))
  readings = parallel.filled_by(character.height.ceil_div(rows), job => {
    measure_job(character, job * rows, nearby, shading_walls, look)
  })

  var total = Reading {}
  for job, reading in readings {
    invariant total.has_parts(part => {
      Measure { character, lights: nearby, style, walls: shading_walls, part }.of_first(
        min(job * rows, character.height) * character.width
      )
    })

    prove reading == measure_job(character, job * rows, nearby, shading_walls, look)
    prove walk.job_end(character, job * rows) == min((job + 1) * rows, character.height)
    total.add(reading)
  }

  spec pixels = character.width * character.height
  proof nearby_lights_are_enough(character, lights, style, walls, shading_walls, total)
  proof average.luma_is_at_most_white(character, lights, style, walls, pixels)
  if total.coverage == 0 { return none }
  u8((total.luma + 500 * total.coverage) / (1000 * total.coverage))
}

type Alphas = [Row; tile_blocks]

simd fn measure_job(
  character: Surface,
  first: Size,
  lights: [Light],
  walls: [Wall],
  look: Look,
) -> Reading {
  spec end = walk.job_end(character, first)

  proved require character.width > 0, first < character.height
  claim never panics
  claim terminates
  claim result.has_parts(part => {
    measure = Measure { character, lights, style: look.style, walls, part }
    measure.of_first(end * character.width) - measure.of_first(first * character.width)
  })

  var total = Reading {}, tile = Tile(), alphas: Alphas = [[0; lanes.count]; tile_blocks]
  walk.each_tile(character, first, lights, walls, (_row, _column, window, spot, reaching) => {
    invariant first <= _row <= end + tile_height and 0 <= _column <= character.width + tile_width
    invariant _column % tile_width == 0
    invariant tile.is_clear() and total.is_within(((_row - first) << 31) + 16 * _column)
    invariant total.has_parts(part => {
      before_tile(
        Measure { character, lights, style: look.style, walls, part },
        first,
        end,
        _row,
        _column,
      )
    })

    proof walk.band_has_tile_lights(character, window, spot, lights)
    proof walk.tile_lights_are_near(window, spot, lights)
    reading = measure_tile(character, window, spot, reaching, look, edit tile, edit alphas)
    proof tile_is_read(reading, character, end, window, spot, lights, look.style, walls)
    total.add(reading)
  })

  proof job_is_read(total, character, first, end, lights, look.style, walls)
  total
}

inline fn measure_tile(
  character: Surface,
  window: Window,
  spot: Spot,
  lights: TileLights,
  look: Look,
  edit tile: Tile,
  edit alphas: Alphas,
) -> Reading {
  proved require is_tile_of(character, window, spot), tile.is_clear()
  proved require lights.suit(spot)
  claim never panics
  claim terminates
  claim tile.is_clear() and result.is_within(tile_width * tile_height)
  claim every given: List<Light>, walls: List<Wall> {
    area = walk.tile_area(window, spot)
    if lights.all == tiles.reaching(area, given)
        and wall_search.are_enough(spot.walls, walls, area, lights.all) {
      result.has_parts(part => {
        Measure { character, lights: given, style: look.style, walls, part }.of_tile(
          window, spot, tile_width, tile_height,
        )
      })
    }
  }

  visible = load_alphas(edit alphas, character.colors, window, spot.wanted)
  if not lights.all.is_empty() {
    normal_maps.load(edit tile.normals, character.normals, window, visible, character.green)
    tile.add_matte(lights, Spot { ..spot, wanted: visible }, look)
  }

  spec lit = tile
  reading = add_up(edit tile, alphas, visible, look.ambient)
  prove every given: List<Light>, walls: List<Wall> {
    area = walk.tile_area(window, spot)
    if lights.all == tiles.reaching(area, given)
        and wall_search.are_enough(spot.walls, walls, area, lights.all) {
      reading.has_parts(part => {
        Measure { character, lights: given, style: look.style, walls, part }.of_tile(
          window, spot, tile_width, tile_height,
        )
      })
    }
  } by {
    blocks_add_up(
      Measure { character, lights: given, style: look.style, walls, part: 0 },
      window,
      spot,
      lit,
      alphas,
      visible,
      tile_blocks,
    )
    blocks_add_up(
      Measure { character, lights: given, style: look.style, walls, part: 1 },
      window,
      spot,
      lit,
      alphas,
      visible,
      tile_blocks,
    )
    blocks_add_up(
      Measure { character, lights: given, style: look.style, walls, part: 2 },
      window,
      spot,
      lit,
      alphas,
      visible,
      tile_blocks,
    )
    blocks_add_up(
      Measure { character, lights: given, style: look.style, walls, part: 3 },
      window,
      spot,
      lit,
      alphas,
      visible,
      tile_blocks,
    )
  }

  reading
}

// Returns the blocks that have a visible pixel.
inline fn load_alphas(
  edit alphas: Alphas,
  colors: [u8],
  window: Window,
  selection: Selection,
) -> Selection {
  claim never panics
  claim terminates
  claim are_loaded(alphas, result, colors, window, selection, tile_blocks)

  var visible = u32(0)
  blocks.each_of(selection, index => {
    invariant are_loaded(alphas, visible, colors, window, selection, index)

    alpha = alphas_of(colors, window, index)
    alphas[index] = alpha
    is_visible = masks.bitmask_x32(k => alpha[k] != 0) != 0
    visible |= u32(is_visible) << index
  })

  visible
}

inline fn alphas_of(colors: [u8], window: Window, index: Index) -> Row {
  claim never panics
  claim are_alphas_of(result, colors, window, index) and are_bytes(result)

  pixels = window.load(colors, index)
  (width, height) = window.room_at(index)
  var alpha: Row = [0; lanes.count]
  for k in 0..lanes.count {
    invariant every j in 0..k {
      alpha[j]
        == if column_of(index, j) < window.width and row_of(index, j) < window.height {
          pixels.byte(j, 3)
        } else {
          0
        }
    }

    is_inside = (blocks.lane_columns[k] < width) & (blocks.lane_rows[k] < height)
    alpha[k] = if is_inside { i16(pixels.blue_alpha[k] >> 8) } else { 0 }
  }

  alpha
}

// Adds up the tile's visible blocks, and clears their light for the next tile.
inline fn add_up(edit tile: Tile, alphas: Alphas, visible: Selection, ambient: Color) -> Reading {
  spec all_matte = old tile.matte

  proved require every index in 0..tile_blocks {
    if has_bit32(visible, index) { are_bytes(alphas[index]) }
  }

  claim never panics
  claim terminates
  claim are_cleared(tile.matte, all_matte, visible, tile_blocks)
  claim result.has_parts(part => block_sums(part, all_matte, alphas, visible, ambient, tile_blocks))
  claim result.is_within(tile_width * tile_height)

  // A lane sums two pixels from each block, which is at most 64 * 255 * 255.
  var coverage = [i32(0); 16], sums = [[i32(0); 16]; 3]
  spec var done = 0
  blocks.each_of(visible, index => {
    invariant 0 <= done <= index and every i in done..index { not has_bit32(visible, i) }
    invariant are_cleared(tile.matte, all_matte, visible, index)
    invariant add_up_to(coverage, block_sums(3, all_matte, alphas, visible, ambient, done), done)
    invariant every channel in 0..3 {
      add_up_to(sums[channel], block_sums(channel, all_matte, alphas, visible, ambient, done), done)
    }

    proof unseen_blocks_add_nothing(all_matte, alphas, visible, ambient, done, index)
    prove tile.matte[index] == all_matte[index]
    alpha = alphas[index]
    edit matte = tile.matte[index]
    add_products(edit coverage, alpha, [1; lanes.count])
    for channel in 0..3 {
      add_products(edit sums[channel], alpha, whites(matte[channel], ambient[channel]))
    }

    lanes.clear(edit matte)
    spec done = index + 1
  })

  proof unseen_blocks_add_nothing(all_matte, alphas, visible, ambient, done, tile_blocks)
  var luma = 0
  for channel in 0..3 { luma += luma_weights[channel] * sum_of(sums[channel]) }
  Reading { coverage: sum_of(coverage), luma }
}

// What white paint shows under this light.
inline fn whites(matte: UnsignedRow, ambient: u8) -> Row {
  claim never panics
  claim are_bytes(result) and every k in 0..lanes.count { result[k] == on_white(matte[k], ambient) }

  var white: Row = [0; lanes.count]
  for k in 0..lanes.count { white[k] = on_white(matte[k], ambient) }
  white
}

// White paint shows all of the background, and all but a sixteenth of a step of the light.
inline fn on_white(matte: u16, ambient: u8) -> i16 {
  i16(min(matte.saturating_add(16 * u16(ambient) + 7) >> 4, 255))
}

type Sums = [i32; 16]

inline fn add_products(edit sums: Sums, a: Row, b: Row) {
  claim never panics
  claim if are_bytes(a)
      and are_bytes(b)
      and are_counts(old sums)
      and lane_total(old sums, 16) <= 1 << 30 {
    are_counts(sums)
      and lane_total(sums, 16) == lane_total(old sums, 16) + products(a, b, lanes.count)
  }

  spec before = sums
  for k in 0..16 {
    sums[k] +%= i32(a[2 * k]) * i32(b[2 * k]) +% i32(a[2 * k + 1]) * i32(b[2 * k + 1])
  }

  proof if are_bytes(a)
      and are_bytes(b)
      and are_counts(before)
      and lane_total(before, 16) <= 1 << 30 {
    prove every k in 0..16 {
      sums[k] == before[k] + Int(a[2 * k]) * b[2 * k] + Int(a[2 * k + 1]) * b[2 * k + 1]
        and sums[k] >= 0
    }
  }
}

inline fn sum_of(sums: Sums) -> Int {
  claim never panics
  claim -(1 << 31) <= result < 1 << 31
  claim if 0 <= lane_total(sums, 16) < 1 << 31 { result == lane_total(sums, 16) }

  var total = i32(0)
  for k in 0..16 {
    invariant (total - lane_total(sums, k)) % (1 << 32) == 0

    total +%= sums[k]
  }

  total
}
