// Stands in for a game's image files, by painting a brick wall, some props and a slime.
import random

// RGBA bytes, as an image decoder would give them.
pub data Art { width: Int, height: Int, colors: List<u8> = [], normals: List<u8> = [] }

const brick_width = 64
const brick_height = 30

// Adds a pixel that faces along this vector, in which x is right, y is up and z is out.
fn Art.push(edit self, color: [F64; 4], x: F64, y: F64, z: F64) {
  length = x.hypot(y).hypot(z)
  for part in color { @colors.push(byte(part)) }
  for part in [x, y, z, length] { @normals.push(byte(127.5 + 127.5 * part / length)) }
}

// Paints an opaque picture over this one.
pub fn Art.paste(edit self, picture: Art, left: Int, top: Int) {
  size = 4 * picture.width
  for row in 0..picture.height {
    at = 4 * ((top + row) * @width + left)
    @colors[at..][..size].copy_from(picture.colors[row * size..][..size])
    @normals[at..][..size].copy_from(picture.normals[row * size..][..size])
  }
}

fn byte(value: F64) -> u8 { u8(value.round().to_int_clamped(0, 255)) }

pub fn wall(width: Int, height: Int) -> Art {
  var art = Art { width, height }
  for y in 0..height {
    for x in 0..width {
      shade =
        0.75 + 0.25 * noise((x + stagger(y)) / brick_width, y / brick_height) + 0.1 * noise(x, y)
      color = if inset(x, y) < 1.0 {
        [120.0, 114.0, 104.0, 255.0]
      } else {
        [190.0 * shade, 100.0 * shade, 76.0 * shade, 255.0]
      }

      art.push(color, relief(x - 1, y) - relief(x + 1, y), relief(x, y + 1) - relief(x, y - 1), 2.0)
    }
  }

  art
}

// How far the wall sticks out, in pixels. Each brick has beveled edges and a rough face.
fn relief(x: Int, y: Int) -> F64 {
  0.8 * inset(x, y).clamp(0.0, 4.0) + 1.6 * bumps(x, y, 9) + 0.5 * bumps(x, y, 3)
}

// How far a pixel is inside its brick.
fn inset(x: Int, y: Int) -> F64 {
  (across, down) = ((x + stagger(y)).floor_mod(brick_width), y.floor_mod(brick_height))
  F64(min(min(across, brick_width - across), min(down, brick_height - down))) - 2.0 * bumps(x, y, 7)
}

fn stagger(y: Int) -> Int { y.floor_div(brick_height).floor_mod(2) * brick_width / 2 }

// Noise that's blended between points `size` pixels apart.
fn bumps(x: Int, y: Int, size: Int) -> F64 {
  (column, row) = (x.floor_div(size), y.floor_div(size))
  (across, down) = (F64(x.floor_mod(size)) / F64(size), F64(y.floor_mod(size)) / F64(size))
  above = noise(column, row) * (1.0 - across) + noise(column + 1, row) * across
  below = noise(column, row + 1) * (1.0 - across) + noise(column + 1, row + 1) * across
  above * (1.0 - down) + below * down
}

fn noise(x: Int, y: Int) -> F64 {
  var rng = random.new(y * 65_536 + x)
  rng.float()
}

// Pale stone with beveled edges, for the top of a pillar or a wall.
pub fn stone(width: Int, height: Int) -> Art {
  var art = Art { width, height }
  for y in 0..height {
    for x in 0..width {
      shade = 0.85 + 0.15 * bumps(x, y, 4)
      color = [110.0 * shade, 135.0 * shade, 190.0 * shade, 255.0]
      art.push(color, bevel(x, width), -bevel(y, height), 1.0)
    }
  }

  art
}

// A square wooden lid, with a frame and a cross brace over darker planks.
pub fn crate(size: Int) -> Art {
  var art = Art { width: size, height: size }
  for y in 0..size {
    for x in 0..size {
      (across, down) = (min(x, size - 1 - x), min(y, size - 1 - y))
      is_raised = min(across, down) < 5 or (across - down).abs() < 3
      shade = if is_raised { 1.0 } else if x % 6 == 0 { 0.3 } else { 0.55 }
      color = [240.0 * shade, 200.0 * shade, 110.0 * shade, 255.0]
      art.push(color, bevel(x, size), -bevel(y, size), 1.0)
    }
  }

  art
}

// How far a prop's top leans along one axis. The two pixels at each end lean outward.
fn bevel(at: Int, size: Int) -> F64 {
  if at < 2 { -1.0 } else if at >= size - 2 { 1.0 } else { 0.0 }
}

// A green dome with two eyes, in flat colors.
pub fn slime(radius: Int) -> Art {
  var art = Art { width: 2 * radius, height: radius }
  for row in 0..art.height {
    for column in 0..art.width {
      (x, y) = ((F64(column) + 0.5) / F64(radius) - 1.0, 1.0 - (F64(row) + 0.5) / F64(radius))
      alpha = 255.0 * F64(radius) * (1.0 - x.hypot(y))
      is_eye = (x.abs() - 0.28).hypot((y - 0.4) * 0.6) < 0.08
      color = if is_eye { [20.0, 25.0, 30.0, alpha] } else { [110.0, 220.0, 130.0, alpha] }
      art.push(color, x, y, max(1.0 - x * x - y * y, 0.0).sqrt())
    }
  }

  art
}

// A rounded figure in a striped coat. About a third of its pixels are transparent.
pub fn figure(width: Int, height: Int) -> Art {
  var art = Art { width, height }
  for row in 0..height {
    for column in 0..width {
      x = ((2.0 * F64(column) + 1.0) / F64(width) - 1.0) / 0.85
      y = 1.0 - (2.0 * F64(row) + 1.0) / F64(height)
      depth = 1.0 - x * x - y * y
      if depth <= 0.0 {
        art.push([0.0, 0.0, 0.0, 0.0], 0.0, 0.0, 1.0)
      } else {
        art.push([90.0 + 30.0 * F64(row / 4 % 3), 120.0, 200.0, 255.0], x, y, depth.sqrt())
      }
    }
  }

  art
}
