// Fixed-point arithmetic for one 16-bit lane. In a loop over a row, each of the three
// multiplications compiles to one vector instruction, so keep their shapes as they are.
//
// Sums wrap so that they need no guards. plain.stet does the same sums exactly, and bounds.stet
// shows why the two agree.
import ./plain { Vector, normalized }
import ./proofs/bounds { correction, is_within, square_of }

pub const count = 32

pub type Row = [i16; count]
pub type UnsignedRow = [u16; count]
pub data Vectors { x: Row = [0; count], y: Row = [0; count], z: Row = [0; count] }

pub spec fn Vectors.at(self, k: Int) -> Vector {
  require 0 <= k < count

  Vector { x: @x[k], y: @y[k], z: @z[k] }
}

// Red, green and blue light, in sixteenths of a step of color. Adding stops at the lane's limit,
// which gives the same total in any order, since no light is negative.
pub type Totals = [UnsignedRow; 3]

pub inline fn clear(edit totals: Totals) {
  claim is_clear(totals)

  for channel in 0..3 {
    for k in 0..count { totals[channel][k] = 0 }
  }
}

pub spec fn is_clear(totals: Totals) -> Bool {
  every channel in 0..3 {
    every k in 0..count { totals[channel][k] == 0 }
  }
}

// Multiplies by a number in Q15, and rounds to the nearest.
pub inline fn times(a: i16, b: i16) -> i16 { i16.wrap((i32(a) * i32(b) + 16_384) >> 15) }

// Multiplies two numbers in Q15 to give one in Q14, and rounds down.
pub inline fn high(a: i16, b: i16) -> i16 { i16.wrap((i32(a) * i32(b)) >> 16) }

// Multiplies by a fraction in Q16, and rounds down.
pub inline fn scale(a: u16, b: u16) -> u16 { u16((u32(a) * u32(b)) >> 16) }

// The squared length of a vector in Q15, or 3/4 if it's less. It's up to 3 in Q14, so it only fits
// once the middle of its range is taken off.
pub inline fn squared_length(x: i16, y: i16, z: i16) -> i16 {
  claim result == square_of(Vector { x, y, z }) - middle_square

  max(high(x, x) -% middle_square +% high(y, y) +% high(z, z), 12_288 - middle_square)
}

pub const middle_square = 30_720

// Turns each `squared_length` into 1 / length - 1, in Q15.
pub inline fn corrections_for(squared_lengths: Row) -> Row {
  claim every k in 0..count { corrects(result[k], squared_lengths[k]) }

  var corrections: Row = [0; count]
  for k in 0..count { corrections[k] = correction_for(squared_lengths[k]) }
  corrections
}

inline fn correction_for(t: i16) -> i16 {
  claim corrects(result, t)

  upper = times(times(times(-15_198, t) +% 14_338, t) -% 7802, t) +% 9415
  times(times(upper, t) -% 12_816, t) -% 8823
}

pub spec fn corrects(found: i16, t: i16) -> Bool {
  if -18_432 <= t <= 18_432 { found == correction(t + middle_square) }
}

// Divides a value by the length that the correction was made for.
pub inline fn corrected(value: i16, correction: i16) -> i16 { value +% times(value, correction) }

pub proof fn corrected_is_normalized(value: i16, found: i16, ray: Vector) {
  require is_within(value, ray), found == correction(square_of(ray))
  claim corrected(value, found) == normalized(value, ray)

  bounds.normalized_fits(value, ray)
}
