// Why the lanes decode a normal just as the plain version does.
part of normal_maps

spec fn RawNormals.is_decoded(self, k: Int, pixels: Pixels, green: Green) -> Bool {
  require 0 <= k < lanes.count

  decodes_to(@vectors.at(k), @squared_lengths[k], normal_of(pixels.color(k), green))
}

// Correcting this vector for this squared length gives the normal.
spec fn decodes_to(raw: Vector, t: i16, normal: Vector) -> Bool {
  opaque

  -18_432 <= t <= 18_432 and bounds.longest(raw) <= 16_384 and {
    factor = i16(bounds.correction(t + lanes.middle_square))
    normal == Vector {
      x: corrected(i16(raw.x), factor),
      y: corrected(i16(raw.y), factor),
      z: corrected(i16(raw.z), factor),
    }
  }
}

proof fn halves_are_decoded(color: Color, green: Green, long: Vector) {
  spec raw = Vector {
    x: long.x / 2,
    y: if green is :up { -long.y / 2 } else { long.y / 2 },
    z: long.z / 2,
  }

  require long.x == 256 * (color[0] - 128), long.y == 256 * (color[1] - 128)
  require long.z == 256 * max(color[2] - 128, 0)

  claim decodes_to(raw, i16(square_of(long) - lanes.middle_square), normal_of(color, green))

  doubled = Vector { x: 2 * raw.x, y: 2 * raw.y, z: 2 * raw.z }
  prove square_of(doubled) == square_of(long)

  factor = i16(bounds.correction(square_of(long)))

  // Each part is corrected just as the plain version normalizes it.
  lanes.corrected_is_normalized(i16(raw.x), factor, doubled)
  lanes.corrected_is_normalized(i16(raw.y), factor, doubled)
  lanes.corrected_is_normalized(i16(raw.z), factor, doubled)
}
