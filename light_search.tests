import random

// The corners of the world are neighbors once they're wrapped to 32 bits.
const landmarks: [Int] = [0, -(1 << 31), (1 << 31) - 1, 1 << 30]

fn near_a_landmark(edit rng: random.Rng) -> Int {
  (landmarks[rng.below(landmarks.size)] + rng.below(101) - 50).clamp(-(1 << 31), (1 << 31) - 1)
}

fn any_extent(edit rng: random.Rng) -> Int {
  if rng.chance(0.2) { (1 << 30) - 1 } else { 1 + rng.below(40) }
}

fn any_light(edit rng: random.Rng) -> Light {
  (x, y, radius) = (near_a_landmark(edit rng), near_a_landmark(edit rng), rng.below(60))
  match rng.below(10) {
    0 => Light.sun(0.0, 45.0)
    1..=3 => Light.cone(x, y, radius, 360.0 * rng.float(), 180.0 * rng.float())
    else => Light.lamp(x, y, radius)
  }
}

test "the search for lights finds what testing every light would" (seed: Int, count: u8) {
  var rng = random.new(seed)
  lights = List.filled_by(count, _ => any_light(edit rng))
  (left, top) = (near_a_landmark(edit rng), near_a_landmark(edit rng))
  area = Area {
    left,
    top,
    right: left + any_extent(edit rng) - 1,
    bottom: top + any_extent(edit rng) - 1,
  }

  expect lights_reaching(area, lights) == tiles.lights_reaching(area, lights)
}

test "no light is lost between groups or batches" {
  batch = group_size * batch_size
  count = each(15, 16, 17, batch - 1, batch, batch + 1, 2 * batch + 17)
  lights = List.filled_by(count, index => Light.lamp(index, 0, 1))
  expect lights_reaching(Area { left: 0, top: 0, right: count, bottom: 0 }, lights) == lights
}
