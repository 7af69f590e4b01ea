// Fixed-point arithmetic for one 16-bit lane. In a loop over a row, each of the three
// multiplications compiles to one vector instruction, so keep their shapes as they are.
//
// Sums wrap so that they need no guards. plain.stet does the same sums exactly, and the tests
// compare the two.

pub const count = 32

pub type Row = [i16; count]
pub type UnsignedRow = [u16; count]
pub data Vectors { x: Row = [0; count], y: Row = [0; count], z: Row = [0; count] }

// Red, green and blue light, in sixteenths of a step of color. Adding stops at the lane's limit,
// which gives the same total in any order, since no light is negative.
pub type Totals = [UnsignedRow; 3]

pub inline fn clear(edit totals: Totals) {
  for channel in 0..3 {
    for k in 0..count { totals[channel][k] = 0 }
  }
}

// Multiplies by a number in Q15, and rounds to the nearest.
pub inline fn times(a: i16, b: i16) -> i16 { i16.wrap((i32(a) * i32(b) + 16_384) >> 15) }

// Multiplies two numbers in Q15 to give one in Q14, and rounds down.
pub inline fn high(a: i16, b: i16) -> i16 { i16.wrap((i32(a) * i32(b)) >> 16) }

// Multiplies by a fraction in Q16, and rounds down.
pub inline fn scale(a: u16, b: u16) -> u16 { u16((u32(a) * u32(b)) >> 16) }

// The squared length of a vector in Q15, or 3/4 if it's less. It's up to 3 in Q14, so it only fits
// once the middle of its range is taken off.
pub inline fn squared_length(x: i16, y: i16, z: i16) -> i16 {
  max(high(x, x) -% middle_square +% high(y, y) +% high(z, z), 12_288 - middle_square)
}

pub const middle_square = 30_720

// Turns each `squared_length` into 1 / length - 1, in Q15.
pub inline fn corrections_for(squared_lengths: Row) -> Row {
  var corrections: Row = [0; count]
  for k in 0..count {
    t = squared_lengths[k]
    upper = times(times(times(-15_198, t) +% 14_338, t) -% 7802, t) +% 9415
    corrections[k] = times(times(upper, t) -% 12_816, t) -% 8823
  }

  corrections
}

// Divides a value by the length that the correction was made for.
pub inline fn corrected(value: i16, correction: i16) -> i16 { value +% times(value, correction) }
