import random

test "the jobs' tiles cover each pixel once, whatever the surface's shape" {
  (width, height) =
    each((1, 1), (16, 16), (48, 64), (52, 67), (65, 130), (700, 3), (600, 129), (40, 1700))
  bytes = List.filled(4 * width * height, u8(0))
  surface = Surface(width, height, bytes, bytes, left: -9, top: 5)
  var visits = List.filled(width * height, 0)
  for first in 0..height by rows_per_job(surface) {
    each_tile(surface, first, [], [], (_, _, window, spot, _) => {
      expect window.start == 4 * ((spot.top - 5) * width + spot.left + 9)
      for y in 0..window.height {
        for x in 0..window.width { visits[window.start / 4 + y * width + x] += 1 }
      }
    })
  }

  expect visits.all(count => count == 1)
}

// How many walls each of the `near` lights goes through on one whole tile, in order.
fn walls_tried(left: Int, top: Int, near: [Light], far: [Light], walls: [Wall]) -> List<Int> {
  // This makes four jobs of one tile each.
  bytes = List.filled(4 * tile_width * 4 * tile_height, u8(0))
  surface = Surface(tile_width, 4 * tile_height, bytes, bytes, left, top)
  var counts = List<Int>()
  each_tile(surface, 0, near + far, walls, (_, _, _, spot, lights) => {
    counts.append(near.map(light => lights.walls_for(light, spot).size))
  })

  expect counts.size == near.size
  counts
}

test "far lamps don't make a lamp and a spark go through more walls" {
  walls = List.filled_by(3000, n => {
    (x, y) = (-1920 + 96 * (n % 60), -1080 + 64 * (n / 60))
    if (n % 60 + n / 60) % 2 == 0 { Wall(x, y, x + 32, y, 24) } else { Wall(x, y, x, y + 32, 24) }
  })

  near = [Light.lamp(840, 472, 200), Light.lamp(969, 522, 24, height: 8)]
  far = [Light.lamp(-1500, -1000, 4096, height: 300), Light.lamp(3400, 2000, 4096, height: 300)]
  expect walls_tried(960, 512, near, far, walls) == walls_tried(960, 512, near, [], walls)
}

// Up to 64 walls aren't worth a list of their own.
test "far lights of any kind leave the near lamps with no more walls than they have alone" (
  seed: Int,
) {
  var rng = random.new(seed)
  (left, top) = (rng.below(4_000_000_000) - 2_000_000_000, rng.below(4_000_000_000) - 2_000_000_000)
  extent = [300, 1000, 4000][rng.below(3)]
  walls = List.filled_by(100 + rng.below(900), _ => {
    (x, y) = (left + rng.below(2 * extent) - extent, top + rng.below(2 * extent) - extent)
    span = [8, 60, 2000][rng.below(3)]
    (across, down) = (rng.below(2 * span) - span, rng.below(2 * span) - span)
    Wall(x, y, x + across, y + down, [1, 24, 4096][rng.below(3)], rng.chance(0.3))
  })

  near = List.filled_by(2 + rng.below(10), _ => {
    Light.lamp(left + rng.below(280) - 140, top + rng.below(280) - 140, 200)
  })

  far = List.filled_by(1 + rng.below(8), _ => {
    turn = 360.0 * rng.float()
    if rng.chance(0.2) { return Light.sun(turn, 40.0 * rng.float()) }
    distance = 800.0 + 3200.0 * rng.float()
    x = left - (distance * turn.to_radians().cos()).to_int_clamped(-4000, 4000)
    y = top - (distance * turn.to_radians().sin()).to_int_clamped(-4000, 4000)
    if rng.chance(0.5) { Light.lamp(x, y, 4096) } else { Light.cone(x, y, 4096, turn, 60.0) }
  })

  var search = WallSearch()
  search.run(
    Area { left, top, right: left + tile_width - 1, bottom: top + tile_height - 1 },
    near,
    walls,
  )
  for count in walls_tried(left, top, near, far, walls) {
    expect count <= max(search.found.size, 64)
  }
}
