// Splits a surface into jobs for the cores, and walks through a job's tiles with their lights.
import ./blocks { Window, block_height, tile_height, tile_width }
import ./lights { Light }
import ./search
import ./shading { Spot }
import ./surface { Surface }
import ./tiles { Area }

// Starting a job costs about as much as lighting this many pixels.
const startup_pixels = 256

// A large surface is cut into whole bands of tiles. A sprite is cut in four at most, since its jobs
// are too short for the cores to even out a fifth. The surface can't be empty.
pub fn rows_per_job(surface: Surface) -> Int {
  rows = tile_height * max(32 * startup_pixels / (tile_height * surface.width), 1)
  if surface.height >= 8 * rows { return rows }
  jobs = (surface.width * surface.height / (2 * startup_pixels)).clamp(1, 4)
  surface.height.ceil_div(jobs).round_up(block_height)
}

// Visits the tiles of the job that starts at row `first`.
pub inline fn each_tile(
  surface: Surface,
  first: Size,
  lights: [Light],
  visit: fn(Window, Spot, [Light]),
) {
  end = min(first + rows_per_job(surface), surface.height)
  stride = 4 * surface.width
  var band_lights = List<Light>(), tile_lights = List<Light>()
  for row in first..end by tile_height {
    (top, height) = (surface.top + row, min(end - row, tile_height))
    band = Area { ..tiles.area_of(surface), top, bottom: top + height - 1 }
    search.find_reaching(edit band_lights, band, lights)
    is_one_tile = surface.width <= tile_width
    for column in 0..surface.width by tile_width {
      (left, width) = (surface.left + column, min(surface.width - column, tile_width))
      if not is_one_tile {
        area = Area { ..band, left, right: left + width - 1 }
        search.find_reaching(edit tile_lights, area, band_lights)
      }

      window = Window { start: row * stride + 4 * column, stride, width, height }
      spot = Spot { left, top, wanted: blocks.covering(width, height) }
      visit(window, spot, if is_one_tile { band_lights[..] } else { tile_lights[..] })
    }
  }
}
