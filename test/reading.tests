// Comparing walls and lights, and reading them back, as a game does.
import lighting { Color, Height, Intensity, Kind, Light, Radius, Span, Wall }
import ./sheets { gray_at }

fn numbers_of(wall: Wall) -> (Int, Int, Int, Int, Int, Bool) {
  (wall.x1(), wall.y1(), wall.x2(), wall.y2(), wall.height(), wall.one_way())
}

test "a game can take a door out of its list of walls" {
  (lamps, other) = ([Light.lamp(0, 0, 200)], Wall(-50, -20, -50, 20))
  var walls: List<Wall> = [other, Wall(50, -20, 50, 20)]
  expect gray_at(100, 0, lamps, walls) == 32

  walls.retain(wall => wall != Wall(50, -20, 50, 20))
  expect walls == [other]
  expect gray_at(100, 0, lamps, walls) == 76
}

test "a wall isn't equal to one that's reversed, lower or one-way" {
  expect Wall(50, -20, 50, 20) != each(
    Wall(50, 20, 50, -20),
    Wall(50, -20, 50, 20, height: 4095),
    Wall(50, -20, 50, 20, one_way: true),
  )
}

test "the longest wall reads back, far out in the world" {
  wall = Wall(-2_000_000_000, 2_000_000_000, -2_000_016_384, 2_000_016_384, 1, one_way: true)
  expect numbers_of(wall) == (-2_000_000_000, 2_000_000_000, -2_000_016_384, 2_000_016_384, 1, true)
}

test "a wall that was given no height reads back 4,096" {
  expect numbers_of(Wall(1, 2, 3, 4)) == (1, 2, 3, 4, 4096, false)
}

test "any wall reads back what it was made from" (
  x1: i32,
  y1: i32,
  across: Span,
  down: Span,
  height: Height,
  one_way: Bool,
) {
  x2 = lighting.Coordinate.of(x1 + across) else x1 - across
  y2 = lighting.Coordinate.of(y1 + down) else y1 - down
  expect numbers_of(Wall(x1, y1, x2, y2, height, one_way)) == (x1, y1, x2, y2, height, one_way)
}

fn cone_aimed(aim: F64, spread: F64 = 90.0, softness: Int = 30) -> Light {
  Light.cone(-7, 9, 4096, aim, spread, softness, 5, [1, 2, 3], 1600, ignores_walls: true)
}

test "a cone reads back as a cone, with its numbers" {
  cone = cone_aimed(0.0)
  expect cone.kind == Kind.cone and cone.color == [1, 2, 3] and cone.intensity() == 1600
  expect cone.position() == (-7, 9) and cone.radius() == 4096 and cone.height() == 5
  expect cone.ignores_walls()
}

test "a cone is only equal to one that's stored the same way" {
  expect cone_aimed(0.0) == cone_aimed(each(0.0, 360.0, 0.000_001))
  expect cone_aimed(0.0) != each(
    cone_aimed(90.0),
    cone_aimed(0.0, spread: 60.0),
    cone_aimed(0.0, softness: 60),
    Light.lamp(-7, 9, 4096, 5, [1, 2, 3], 1600, ignores_walls: true),
  )
}

test "a lamp is only equal to one with the same numbers" {
  expect Light.lamp(1, 2, 3) == Light.lamp(1, 2, 3, 32, [255, 255, 255], 100, false)
  expect Light.lamp(1, 2, 3) != each(
    Light.lamp(0, 2, 3),
    Light.lamp(1, 0, 3),
    Light.lamp(1, 2, 0),
    Light.lamp(1, 2, 3, height: 33),
    Light.lamp(1, 2, 3, color: [255, 255, 254]),
    Light.lamp(1, 2, 3, intensity: 101),
    Light.lamp(1, 2, 3, ignores_walls: true),
  )
}

test "a sun has no position, radius or height, and is compared by its angles too" {
  sun = Light.sun(225.0, 30.0, color: [1, 2, 3], intensity: 12)
  expect sun.kind == Kind.sun and sun.color == [1, 2, 3] and sun.intensity() == 12
  expect sun.position() is none and sun.radius() is none and sun.height() is none
  expect sun == Light.sun(225.0, 30.0, [1, 2, 3], 12)
  expect sun != each(Light.sun(45.0, 30.0, [1, 2, 3], 12), Light.sun(225.0, 31.0, [1, 2, 3], 12))
}

test "any lamp or cone reads back what it was made from" (
  x: i32,
  y: i32,
  radius: Radius,
  height: Height,
  color: Color,
  intensity: Intensity,
  is_glow: Bool,
) {
  lamp = Light.lamp(x, y, radius, height, color, intensity, is_glow)
  cone = Light.cone(x, y, radius, 10.0, 20.0, 30, height, color, intensity, is_glow)
  expect lamp.kind == Kind.lamp and cone.kind == Kind.cone
  for light in [lamp, cone] {
    expect light.position() == (x, y) and light.radius() == radius and light.height() == height
    expect light.color == color and light.intensity() == intensity
    expect light.ignores_walls() == is_glow
  }
}
