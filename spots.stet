// A tile's place in the world, which is what each stage of its shading starts from.
import ./blocks { Selection, column_of, row_of, tile_blocks, tile_height, tile_width }
import ./lamps
import ./lanes { Vectors }
import ./lights { Light }
import ./normal_maps { Normals, are_units }
import ./proofs/shares { Facet }
import ./tiles { Area }
import ./walls { Wall, is_hidden, unhidden }

// Where a tile is in the world, which of its blocks are wanted, and the walls that may shade it.
pub data Spot { left: Corner, top: Corner, wanted: Selection, walls: [Wall] = [] }
pub type Corner = Int where -(1 << 31) <= it < 3 << 30

// All of the tile, even if its surface ends partway across it.
pub inline fn Spot.whole_tile(self) -> Area {
  Area { left: @left, top: @top, right: @left + tile_width - 1, bottom: @top + tile_height - 1 }
}

// These walls hide just what all of the spot's would, from this light.
pub spec fn Spot.needs_only(self, walls: [Wall], light: Light) -> Bool {
  opaque

  tile = @whole_tile()
  every x in tile.left..=tile.right, y in tile.top..=tile.bottom {
    is_hidden(light, x, y, walls) == is_hidden(light, x, y, @walls)
  }
}

// The light is the sun, or its bounding square touches the tile.
pub spec fn Spot.is_near(self, light: Light) -> Bool {
  light.kind is :sun
    or lamps.is_beside_tile(light.place().x - @left, light.place().y - @top, light.place().radius)
}

pub spec fn Spot.has_units(self, normals: Normals) -> Bool {
  every index in 0..tile_blocks {
    if has_bit32(@wanted, index) { are_units(normals[index]) }
  }
}

// The pixel in one lane of one block, given the block's normals.
pub spec fn Spot.facet(self, normals: Vectors, index: Int, k: Int) -> Facet {
  require 0 <= k < lanes.count

  Facet { x: @left + column_of(index, k), y: @top + row_of(index, k), normal: normals.at(k) }
}

// A wall hides the pixel in this lane from the light.
pub spec fn Spot.hides(self, light: Light, index: Int, k: Int) -> Bool {
  is_hidden(light, @left + column_of(index, k), @top + row_of(index, k), @walls)
}

pub spec fn Spot.seen(self, lights: [Light], index: Int, k: Int) -> [Light] {
  unhidden(lights, @left + column_of(index, k), @top + row_of(index, k), @walls)
}
