import random
import ./compare/scenes
import ./lanes
import ./plain
import ./tiles

fn expect_plain_shadow(walls: [Wall], light: Light, left: spots.Corner, top: spots.Corner) {
  shadow = cast(light, Spot { left, top, wanted: 0xffff_ffff, walls }, walls)
  for index in 0..tile_blocks {
    for k in 0..lanes.count {
      (x, y) = (left + index % 8 * 8 + k % 8, top + index / 8 * 4 + k / 8)
      expect (((shadow.covered >> index) | (shadow.hidden[index] >> k)) & 1 == 1)
        == plain.visible_lights(x, y, [light], walls).is_empty()
    }
  }
}

test "a tile's shadow has just the pixels that the plain version hides" (seed: Int) {
  var rng = random.new(seed)
  light = scenes.any_light(edit rng, rng.below(64), rng.below(16))
  walls = List.filled_by(rng.below(4), _ => {
    scenes.any_wall(edit rng, light, rng.below(64), rng.below(16))
  })

  if tiles.may_reach(light, tiles.Area { left: 0, top: 0, right: 63, bottom: 15 }) {
    expect_plain_shadow(walls, light, 0, 0)
  }
}

test "a level sun's shadow reaches a tile from the far side of the world" {
  (low, high) = (-(1 << 31), (1 << 31) - 1)
  wall = Wall(low, low + 9, low + 9, low, height: 1)
  expect_plain_shadow([wall], Light.sun(225.0, 0.0), high, high)
  expect plain.is_in_the_way(wall, Light.sun(225.0, 0.0), high + 5, high)
}

test "the longest wall shades a tile from the furthest lamp" {
  wall = Wall(-2000, 4, -2000 + each(-16_384, 0, 16_384), 4 + each(-16_384, 16_384), each(16, 4096))
  expect_plain_shadow([wall], Light.lamp(-4000, 0, 4096), 0, 0)
}
