// Why plain.stet's exact sums fit in 16-bit lanes. A normal is never much longer than 1, so what's
// worked out from it is never much longer than the ray.
import ../plain { Pixel, Square, Vector, correction_for, dot, high, normalized, times, unit_normal }

// A vector's squared length once it's been corrected, in Q44. The polynomial has so few inputs that
// the build can try them all.
const corrected_squares: List<Int> = List.filled_by(36_865, at => corrected_square(12_288 + at))

fn corrected_square(squared: Square) -> Int {
  squared * (32_768 + correction_for(squared)) * (32_768 + correction_for(squared))
}

proof fn corrected_square_is_near_one(squared: Square) {
  claim corrected_square(squared) <= (1 << 44) / 1000 * 1002

  prove corrected_squares[squared - 12_288] == corrected_square(squared)
}

proof fn correction_is_small(squared: Square) {
  claim -16_384 <= correction_for(squared) <= 5200
  claim if squared >= 13_700 { correction_for(squared) <= 3200 }
}

// `correction_for`, for proofs that needn't look inside it.
pub spec fn correction(squared: Square) -> Int {
  opaque

  claim -16_384 <= result <= if squared < 13_700 { 5200 } else { 3200 }
  claim squared * (32_768 + result) * (32_768 + result) <= (1 << 44) / 1000 * 1002

  proof correction_is_small(squared)
  proof corrected_square_is_near_one(squared)

  correction_for(squared)
}

pub spec fn square_of(vector: Vector) -> Square {
  opaque

  max(high(vector.x, vector.x) + high(vector.y, vector.y) + high(vector.z, vector.z), 12_288)
}

pub proof fn normalized_is(value: Int, vector: Vector) {
  require -(1 << 20) <= value <= 1 << 20
  claim normalized(value, vector) == value + times(value, correction(square_of(vector)))
}

// Its squared length is at most 1.005 in Q14, and it doesn't face away from the viewer.
pub spec fn is_unit(normal: Vector) -> Bool {
  opaque

  normal.x * normal.x + normal.y * normal.y + normal.z * normal.z <= 269_777_000 and normal.z >= 0
}

pub proof fn unit_normal_is_unit(pixel: Pixel) {
  claim is_unit(unit_normal(pixel))

  x = Int(pixel.normal[0]) - 128
  y = if pixel.green is :up { 128 - Int(pixel.normal[1]) } else { Int(pixel.normal[1]) - 128 }
  z = max(Int(pixel.normal[2]) - 128, 0)
  long = Vector { x: 256 * x, y: 256 * y, z: 256 * z }
  factor = 32_768 + correction(square_of(long))
  mul_monotonic(x * x + y * y + z * z, square_of(long), factor * factor)
  part_is_short(x, long)
  part_is_short(y, long)
  part_is_short(z, long)
}

// Rounding a corrected part adds little to its square.
proof fn part_is_short(part: Int, long: Vector) {
  spec exact = part * (32_768 + correction(square_of(long)))
  spec rounded = normalized(128 * part, long)

  require -128 <= part <= 128

  claim 65_536 * rounded * rounded <= exact * exact + 1_300_000_000

  rounding_adds_little(exact, 256 * rounded - exact)
}

proof fn rounding_adds_little(exact: Int, error: Int) {
  require -4_900_000 <= exact <= 4_900_000, -128 <= error <= 128
  claim (exact + error) * (exact + error) <= exact * exact + 1_300_000_000
}

pub spec fn longest(vector: Vector) -> Int {
  max(max(vector.x.abs(), vector.y.abs()), vector.z.abs())
}

// The z of the mirrored ray, times the ray's length.
pub spec fn mirror(ray: Vector, normal: Vector) -> Int {
  4 * times(dot(ray, normal), normal.z) - (ray.z >> 1)
}

// Up to 1.8 times the ray's longest part, in Q14. Such a value fits in a lane, and still does once
// it's divided by the ray's length.
pub spec fn is_within(value: Int, ray: Vector) -> Bool {
  10 * value.abs() <= 9 * longest(ray) + 100
}

pub proof fn normalized_fits(value: Int, ray: Vector) {
  require is_within(value, ray)
  claim -32_767 <= normalized(value, ray) <= 32_767

  normalized_is(value, ray)
  prove if longest(ray) > 30_000 { square_of(ray) >= 13_700 }
}

pub proof fn dot_is_within(ray: Vector, normal: Vector) {
  require is_unit(normal)
  claim is_within(dot(ray, normal), ray)

  (x, y, z) = (normal.x.abs(), normal.y.abs(), normal.z)
  parts_are_short(x, y, z)
  product_is_within(ray.x, normal.x, longest(ray))
  product_is_within(ray.y, normal.y, longest(ray))
  product_is_within(ray.z, normal.z, longest(ray))
}

proof fn parts_are_short(x: Int, y: Int, z: Int) {
  require x * x + y * y + z * z <= 269_777_000
  claim x + y + z <= 28_672

  // The sum is largest when the parts are equal, at about 9,500 each.
  square_is_nonnegative(x - 9500)
  square_is_nonnegative(y - 9500)
  square_is_nonnegative(z - 9500)
}

pub proof fn mirror_is_within(ray: Vector, normal: Vector) {
  require is_unit(normal)
  claim is_within(mirror(ray, normal), ray)

  // But for rounding, it's the ray's dot product with the viewer's own mirror image, in Q29.
  (x, y) = (4 * normal.x * normal.z, 4 * normal.y * normal.z)
  z = 4 * normal.z * normal.z - (1 << 29)
  exact = ray.x * normal.x + ray.y * normal.y + ray.z * normal.z
  error = 32_768 * dot(ray, normal) - exact
  prove -(1 << 30) <= error * normal.z <= 1 << 30

  image_is_short(normal.x.abs(), normal.y.abs(), normal.z)
  product_is_within(ray.x, x, longest(ray))
  product_is_within(ray.y, y, longest(ray))
  product_is_within(ray.z, z, longest(ray))
  mul_monotonic(x.abs() + y.abs() + z.abs(), 960_000_000, longest(ray))
}

proof fn image_is_short(x: Int, y: Int, z: Int) {
  require x * x + y * y + z * z <= 269_777_000
  claim 4 * x * z + 4 * y * z + (4 * z * z - (1 << 29)).abs() <= 960_000_000

  if 4 * z * z >= 1 << 29 {
    square_is_nonnegative(8 * x - 3 * z)
    square_is_nonnegative(8 * y - 3 * z)
  } else {
    square_is_nonnegative(8 * x - 11 * z)
    square_is_nonnegative(8 * y - 11 * z)
  }
}

proof fn square_is_nonnegative(a: Int) { claim a * a >= 0 }

proof fn product_is_within(a: Int, b: Int, most: Int) {
  require a.abs() <= most
  claim -most * b.abs() <= a * b <= most * b.abs()
}
