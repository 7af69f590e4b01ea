// Splits a surface into jobs for the cores, and walks through a job's tiles with their lights
// and walls. Finding those for a band and for a tile are stages 2 and 3 in wall_search.stet.
part proofs/walk

import ./blocks { Index, Window, block_height, column_of, row_of, tile_height, tile_width }
import ./lanes { Vectors }
import ./light_search
import ./lights { Light }
import ./model { pixel_of }
import ./normal_maps { are_normals_of }
import ./proofs/shares { facet_of }
import ./rings { TileLights }
import ./spots { Spot }
import ./surface { Surface }
import ./tiles { Area, reaching }
import ./wall_search { WallSearch }
import ./walls { Wall }

// Starting a job costs about as much as lighting this many pixels.
const startup_pixels = 256

// A large surface is cut into whole bands of tiles. A sprite is cut in four at most, since its jobs
// are too short for the cores to even out a fifth.
internal fn rows_per_job(surface: Surface) -> Int {
  proved require surface.width > 0, surface.height > 0
  claim never panics
  claim 0 < result <= 1 << 17

  rows = tile_height * max(32 * startup_pixels / (tile_height * surface.width), 1)
  if surface.height >= 8 * rows { return rows }
  jobs = (surface.width * surface.height / (2 * startup_pixels)).clamp(1, 4)
  surface.height.ceil_div(jobs).round_up(block_height)
}

// The row after the last one of the job that starts at row `first`.
pub spec fn job_end(surface: Surface, first: Int) -> Int {
  require surface.width > 0, surface.height > 0

  min(first + rows_per_job(surface), surface.height)
}

// The lights that reach an area, and the walls that may shade it from them.
type Nearby { lights: List<Light> = [], walls: WallSearch = WallSearch() }

inline fn Nearby.find(edit self, area: Area, lights: [Light], walls: [Wall]) {
  proved require area.fits_a_surface()
  claim never panics
  claim terminates
  claim @lights == reaching(area, lights)
  claim wall_search.are_enough(@walls.found, walls, area, @lights)

  light_search.find_reaching(edit @lights, area, lights)
  @walls.run(area, @lights, walls)
}

// Visits the tiles of the job that starts at row `first`. `visit` gets each one's row and column
// first, so that an invariant there can say what's been done to the pixels before it. This has no
// claims of its own, since its proof would then have to hold for whatever `visit` might capture.
internal inline fn each_tile(
  surface: Surface,
  first: Size,
  lights: [Light],
  walls: [Wall],
  visit: fn(Int, Int, Window, Spot, TileLights),
) {
  end = min(first + rows_per_job(surface), surface.height)
  stride = 4 * surface.width
  var in_band = Nearby {}, in_tile = Nearby {}, tile_rings = rings.new()
  var row: Int = first, column = 0
  while row < end {
    (top, height) = (surface.top + row, min(end - row, tile_height))
    band = Area { ..tiles.area_of(surface), top, bottom: top + height - 1 }
    in_band.find(band, lights, walls)
    while column < surface.width {
      (left, width) = (surface.left + column, min(surface.width - column, tile_width))

      // A band that's just one tile needn't be searched again.
      nearby = if surface.width <= tile_width {
        in_band
      } else {
        area = Area { ..band, left, right: left + width - 1 }
        in_tile.find(area, in_band.lights, in_band.walls.found)
        in_tile
      }

      window = Window { start: row * stride + 4 * column, stride, width, height }
      spot = Spot { left, top, wanted: blocks.covering(width, height), walls: nearby.walls.found }
      ring_count = rings.fill(edit tile_rings, spot, nearby.lights)
      tile_lights = TileLights { all: nearby.lights, rings: tile_rings[..ring_count] }
      visit(row, column, window, spot, tile_lights)
      column += tile_width
    }

    (row, column) = (row + tile_height, 0)
  }
}

// The window and the spot are those of the tile at this row and column, in a job that ends at
// `end`.
pub spec fn is_tile(
  surface: Surface,
  end: Int,
  row: Int,
  column: Int,
  window: Window,
  spot: Spot,
) -> Bool {
  0 <= row < end <= surface.height
    and 0 <= column < surface.width
    and window.stride == 4 * surface.width
    and window.start == row * window.stride + 4 * column
    and window.width == min(surface.width - column, tile_width)
    and window.height == min(end - row, tile_height)
    and spot.left == surface.left + column
    and spot.top == surface.top + row
    and window.is_covered_by(spot.wanted)
}

pub spec fn tile_area(window: Window, spot: Spot) -> Area {
  Area {
    left: spot.left,
    top: spot.top,
    right: spot.left + window.width - 1,
    bottom: spot.top + window.height - 1,
  }
}
