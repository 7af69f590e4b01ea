// Decodes a tile of a normal map into vectors of length 1. plain.stet explains the formulas.
part proofs/normal_maps

import ./blocks { Pixels, Selection, Window, tile_blocks }
import ./lanes { Row, Vectors, corrected, corrections_for, squared_length, times }
import ./lights { Color }
import ./plain { Vector }
import ./proofs/bounds { is_unit, square_of }
import ./proofs/shares { normal_of }
import ./surface { Green }

// The way that each pixel of a tile faces, block by block.
pub type Normals = [Vectors; tile_blocks]

// These are the normals that a block of a normal map stands for.
pub spec fn are_normals_of(normals: Vectors, pixels: Pixels, green: Green) -> Bool {
  opaque

  every k in 0..lanes.count { normals.at(k) == normal_of(pixels.color(k), green) }
}

pub spec fn are_units(normals: Vectors) -> Bool {
  opaque

  every k in 0..lanes.count { is_unit(normals.at(k)) }
}

// Decodes the selected blocks.
pub simd fn load(
  edit normals: Normals,
  map: [u8],
  window: Window,
  selection: Selection,
  green: Green,
) {
  claim never panics
  claim terminates
  claim every index in 0..tile_blocks {
    if has_bit32(selection, index) {
      are_normals_of(normals[index], window.load(map, index), green)
    }
  }

  blocks.each_staged(
    selection,
    index => {
      window.prefetch_next(map, index)
      RawNormals(window.load(map, index), green)
    },
    raw => raw.with_corrections(),
    (index, raw) => {
      invariant every i in 0..tile_blocks {
        if has_bit32(selection, i) and i < index {
          are_normals_of(normals[i], window.load(map, i), green)
        }
      }

      raw.write_to(edit normals[index])
      spec pixels = window.load(map, index)
      prove every k in 0..lanes.count { raw.is_decoded(k, pixels, green) }
      prove every k in 0..lanes.count { lanes.corrects(raw.corrections[k], raw.squared_lengths[k]) }
      prove every k in 0..lanes.count {
        normals[index].at(k) == normal_of(pixels.color(k), green)
      } by {
        unfold decodes_to(
          raw.vectors.at(k),
          raw.squared_lengths[k],
          normal_of(pixels.color(k), green),
        )
      }

      prove are_normals_of(normals[index], pixels, green)
    },
  )
}

// A block of a normal map, in Q14. `corrections` will scale each normal to a length of 1.
data RawNormals {
  vectors: Vectors = Vectors {},
  squared_lengths: Row = [0; lanes.count],
  corrections: Row = [0; lanes.count],
}

inline fn RawNormals.new(pixels: Pixels, green: Green) -> RawNormals {
  claim never panics
  claim every k in 0..lanes.count { result.is_decoded(k, pixels, green) }

  half: i16 = 16_384
  y_factor = if green is :up { -half } else { half }
  var raw = RawNormals {}
  for k in 0..lanes.count {
    // Each byte becomes a number in Q15, where 128 stands for 0.
    x = i16.wrap((pixels.red_green[k] <<% 8) ^ 0x8000)
    y = i16.wrap((pixels.red_green[k] & 0xff00) ^ 0x8000)
    z = max(i16.wrap((pixels.blue_alpha[k] <<% 8) ^ 0x8000), 0)
    proof halves_are_decoded(pixels.color(k), green, Vector { x, y, z })
    raw.vectors.x[k] = times(x, half)
    raw.vectors.y[k] = times(y, y_factor)
    raw.vectors.z[k] = times(z, half)
    raw.squared_lengths[k] = squared_length(x, y, z)
  }

  raw
}

inline fn RawNormals.with_corrections(self) -> RawNormals {
  RawNormals { ..self, corrections: corrections_for(@squared_lengths) }
}

inline fn RawNormals.write_to(self, edit unit: Vectors) {
  claim never panics
  claim every k in 0..lanes.count {
    unit.x[k] == corrected(@vectors.x[k], @corrections[k])
      and unit.y[k] == corrected(@vectors.y[k], @corrections[k])
      and unit.z[k] == corrected(@vectors.z[k], @corrections[k])
  }

  for k in 0..lanes.count {
    unit.x[k] = corrected(@vectors.x[k], @corrections[k])
    unit.y[k] = corrected(@vectors.y[k], @corrections[k])
    unit.z[k] = corrected(@vectors.z[k], @corrections[k])
  }
}
