import ./blocks { tile_height, tile_width }

const tile = Area { left: 0, top: 0, right: tile_width - 1, bottom: tile_height - 1 }

test "a lamp reaches a tile when the nearest pixel is inside its radius" {
  // These are 5 pixels from each side, and from two of the corners.
  (x, y) = each((-5, 8), (68, 8), (16, -5), (16, 20), (-3, -4), (67, 18))
  expect not may_reach(Light.lamp(x, y, 5), tile)
  expect may_reach(Light.lamp(x, y, 6), tile)
}

test "a lamp with no radius reaches nothing" { expect not may_reach(Light.lamp(8, 8, 0), tile) }

test "a lamp at the far end of the world is skipped" {
  far = (1 << 31) - 1
  corner = Area { left: -far, top: -far, right: -far, bottom: -far }
  expect not may_reach(Light.lamp(far, far, 4096), corner)
}

test "a tile keeps just the lights that reach it" {
  (inside, beside, far) = (Light.lamp(8, 8, 2), Light.lamp(72, 8, 20), Light.lamp(122, 8, 20))
  expect lights_reaching(tile, [inside, far, beside]) == [inside, beside]
}

test "a cone skips the tiles beside it and behind it" {
  expect may_reach(Light.cone(-50, 8, 200, aim: each(-20.0, 0.0, 20.0), spread: 30.0), tile)
  expect not may_reach(
    Light.cone(-50, 8, 200, aim: each(30.0, 90.0, 180.0, 330.0), spread: 30.0),
    tile,
  )
}

test "the sun reaches every tile" {
  expect may_reach(Light.sun(each(0.0, 225.0), each(0.0, 90.0)), tile)
}
