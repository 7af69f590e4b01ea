import sim
import tasks

fn is_refused(x: Int, y: Int, height: Int) -> Bool {
  sim.allow_panics(1)
  _ = tasks.isolated(() => Wall(50, -8192, 50 + x, -8192 + y, height)) catch _ { return true }
  false
}

test "a wall unpacks to what it was given" (
  x: i16,
  y: i16,
  across: Span,
  down: Span,
  height: Height,
  is_one_way: Bool,
) {
  expect Wall(x, y, x + across, y + down, height, is_one_way).segment()
    == Segment { x, y, across, down, height, is_one_way }
}

test "a wall is full height and blocks both ways, unless it says otherwise" {
  expect Wall(1, 2, 3, 4) == Wall(1, 2, 3, 4, height: 4096, one_way: false)
}

test "a wall's ends may be 16,384 pixels apart on each axis, and no more" {
  sign = each(1, -1)
  expect not is_refused(16_384 * sign, 16_384 * each(1, -1), 4096)
  expect is_refused(0, 16_385 * sign, 4096)
  expect is_refused(16_385 * sign, 0, 4096)
}

test "a wall's height is from 1 to 4,096" {
  expect not is_refused(0, 40, each(1, 4096))
  expect is_refused(0, 40, each(0, 4097))
}
