import random
import ./blocks { block_height, block_width, tile_blocks, tile_columns, tile_height, tile_width }
import ./compare/scenes { any_light }
import ./plain { Pixel }
import ./tiles { Area }

fn expect_plain_lanes(light: Light, left: Int, top: Int) {
  tile = Area { left, top, right: left + tile_width - 1, bottom: top + tile_height - 1 }
  if not tiles.may_reach(light, tile) { return }
  for index in 0..tile_blocks {
    reached = lanes_reached(light, Spot { left, top, wanted: 0xffff_ffff }, index)
    for k in 0..lanes.count {
      x = left + index % tile_columns * block_width + k % block_width
      y = top + index / tile_columns * block_height + k / block_width
      pixel = Pixel { x, y, normal: [128, 128, 255], green: :up }
      expect ((reached >> k) & 1 == 1) == plain.is_reached(light, pixel)
    }
  }
}

test "the lanes that a light reaches are the plain version's pixels" (seed: Int) {
  var rng = random.new(seed)
  expect_plain_lanes(any_light(edit rng, rng.below(tile_width), rng.below(tile_height)), 0, 0)
}

test "the reached lanes are the plain version's pixels where the widest cone's edge meets its rim" {
  (aim, left, top) = each((0.0, 2870, 2890), (180.0, -2930, -2900), (45.0, 4090, -8))
  expect_plain_lanes(Light.cone(0, 0, 4096, aim, 90.0, softness: each(0, 100)), left, top)
}
