// Comparing walls and lights, and reading them back, as a game does.
import lighting { Height, Light, Span, Wall }
import ./sheets { gray_at }

fn numbers_of(wall: Wall) -> (Int, Int, Int, Int, Int, Bool) {
  (wall.x1(), wall.y1(), wall.x2(), wall.y2(), wall.height(), wall.one_way())
}

test "a game can take a door out of its list of walls" {
  (lamps, other) = ([Light.lamp(0, 0, 200)], Wall(-50, -20, -50, 20))
  var walls: List<Wall> = [other, Wall(50, -20, 50, 20)]
  expect gray_at(100, 0, lamps, walls) == 32

  walls.retain(wall => wall != Wall(50, -20, 50, 20))
  expect walls == [other]
  expect gray_at(100, 0, lamps, walls) == 76
}

test "a wall isn't equal to one that's reversed, lower or one-way" {
  expect Wall(50, -20, 50, 20) != each(
    Wall(50, 20, 50, -20),
    Wall(50, -20, 50, 20, height: 4095),
    Wall(50, -20, 50, 20, one_way: true),
  )
}

test "the longest wall reads back, far out in the world" {
  wall = Wall(-2_000_000_000, 2_000_000_000, -2_000_016_384, 2_000_016_384, 1, one_way: true)
  expect numbers_of(wall) == (-2_000_000_000, 2_000_000_000, -2_000_016_384, 2_000_016_384, 1, true)
}

test "a wall that was given no height reads back 4,096" {
  expect numbers_of(Wall(1, 2, 3, 4)) == (1, 2, 3, 4, 4096, false)
}

test "any wall reads back what it was made from" (
  x1: i32,
  y1: i32,
  across: Span,
  down: Span,
  height: Height,
  one_way: Bool,
) {
  x2 = lighting.Coordinate.of(x1 + across) else x1 - across
  y2 = lighting.Coordinate.of(y1 + down) else y1 - down
  expect numbers_of(Wall(x1, y1, x2, y2, height, one_way)) == (x1, y1, x2, y2, height, one_way)
}
