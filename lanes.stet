// Fixed-point arithmetic for one 16-bit lane. In a loop over a row, each of the three
// multiplications compiles to one vector instruction, so keep their shapes as they are.
//
// Sums wrap so that they need no guards. plain.stet does the same sums exactly, and the tests
// compare the two.

pub const count = 32

pub type Row = [i16; count]
pub type UnsignedRow = [u16; count]
pub data Vectors { x: Row = [0; count], y: Row = [0; count], z: Row = [0; count] }

// Red, green and blue light, in sixteenths of a step of color. Adding stops at the lane's limit,
// which gives the same total in any order, since no light is negative.
pub type Totals = [UnsignedRow; 3]

pub inline fn clear(edit totals: Totals) {
  for channel in 0..3 {
    for k in 0..count { totals[channel][k] = 0 }
  }
}

// Multiplies by a number in Q15, and rounds to the nearest.
pub inline fn times(a: i16, b: i16) -> i16 { i16.wrap((i32(a) * i32(b) + 16_384) >> 15) }

// Multiplies two numbers in Q15 to give one in Q14, and rounds down.
pub inline fn high(a: i16, b: i16) -> i16 { i16.wrap((i32(a) * i32(b)) >> 16) }

// Multiplies by a fraction in Q16, and rounds down.
pub inline fn scale(a: u16, b: u16) -> u16 { u16((u32(a) * u32(b)) >> 16) }

// Returns 1 / length - 1 in Q15, for a vector in Q15 whose squared length is at least 3/4. A
// shorter one is treated as if it were that long.
pub inline fn length_correction(x: i16, y: i16, z: i16) -> i16 {
  // The squared length is up to 3 in Q14, so it only fits once the middle of its range is taken
  // off.
  correction_for(max(high(x, x) -% 30_720 +% high(y, y) +% high(z, z), 12_288 - 30_720))
}

// The same, from a squared length in Q14 that's at least 3/4, less 30,720.
pub inline fn correction_for(t: i16) -> i16 {
  upper = times(times(times(-15_198, t) +% 14_338, t) -% 7802, t) +% 9415
  times(times(upper, t) -% 12_816, t) -% 8823
}

// Divides a value by the length that the correction was made for.
pub inline fn corrected(value: i16, correction: i16) -> i16 { value +% times(value, correction) }
