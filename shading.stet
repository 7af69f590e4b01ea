// Adds up the light on one tile, a block at a time. plain.stet explains the formulas.
import masks
import ./blocks { Index, Selection, tile_blocks }
import ./lamps { Axes, Lamp, Rays }
import ./lanes { Row, UnsignedRow, Vectors, corrected, length_correction, scale, times }
import ./lights { Light, Style }

// Red, green and blue light, in sixteenths of a step of color. Adding stops at the lane's limit,
// which gives the same total in any order, since no light is negative.
pub type Totals = [UnsignedRow; 3]

// The way that a block's pixels face, and the light that has fallen on them so far.
pub data Block {
  normals: Vectors = Vectors {},
  matte: Totals = [[0; lanes.count]; 3],
  gloss: Totals = [[0; lanes.count]; 3],
}

// A highlight that one light makes in one block. `mirrored` is the z of each mirrored ray.
data Glint { mirrored: Row = [0; lanes.count], arriving: UnsignedRow = [0; lanes.count] }

// Most blocks get no highlight from a light, but a branch on that would often be mispredicted. So
// every block's glint is written to the end of a queue, and the queue only grows if it shows.
const queue_size = tile_blocks + 16

// A tile is small enough to stay in the first-level cache while all of its lights are added.
pub type Tile {
  pub blocks: [Block; tile_blocks],
  glints: [Glint; queue_size],

  // For each glint, its block's index and then its red, green and blue, in 16 bits each.
  glint_tags: [u64; queue_size],
  glint_count: Size,
}

pub inline fn Tile.new() -> Tile {
  Tile {
    blocks: [Block {}; tile_blocks],
    glints: [Glint {}; queue_size],
    glint_tags: [0; queue_size],
    glint_count: 0,
  }
}

// Where a tile is in the world, and which of its blocks are wanted.
pub data Spot { left: Int, top: Int, wanted: Selection }

// A style, as the lanes use it. `half_bands` is twice the number of bands, or 0 for smooth light.
// A lamp adds nothing where 1 - distance² / radius² is below `faintest`, in Q16.
pub data Look {
  shine: u32,
  rim: i16,
  polish_gain: u16,
  half_bands: u16,
  band_size: u16,
  faintest: u16,
}

pub fn Look.new(style: Style) -> Look {
  bands = style.bands else 0
  Look {
    shine: u32(style.shine),
    rim: i16(16_383 - 16_383 / style.polish),
    polish_gain: u16(4 * style.polish),
    half_bands: u16(2 * bands),
    band_size: u16(65_535 / max(bands, 1)),
    faintest: if bands == 0 { 256 } else { u16(((1 << 31) / bands).isqrt()) },
  }
}

// A light's red, green and blue at full strength. Its highlights' are packed as in a glint's tag.
data Tint { matte: [u16; 3], gloss: u64 }

inline fn Tint.new(light: Light, look: Look) -> Tint {
  var tint = Tint { matte: [0; 3], gloss: 0 }
  for channel in 0..3 {
    power = 16 * u32(light.color[channel]) * u32(light.intensity) / 100
    tint.matte[channel] = u16(power)
    tint.gloss |= u64(power * look.shine / 100) << (16 * channel + 16)
  }

  tint
}

// Adds lights, each of which must be one that may reach the tile.
pub simd fn Tile.add(edit self, lights: [Light], spot: Spot, look: Look) {
  var axes = Axes()
  for light in lights {
    if light.kind is :sun {
      @add_sun(light, spot, look)
    } else {
      @add_lamp(edit axes, light, spot, look)
    }

    if @glint_count > queue_size - tile_blocks { @add_glints(look) }
  }

  @add_glints(look)
}

inline fn Tile.add_sun(edit self, light: Light, spot: Spot, look: Look) {
  (x, y, z) = (light.components[0], light.components[1], light.components[2])
  rays = Rays {
    direction: Vectors { x: [x; lanes.count], y: [y; lanes.count], z: [z; lanes.count] },
    correction: [length_correction(x, y, z); lanes.count],
    arriving: [65_535; lanes.count],
  }

  tint = Tint(light, look)
  blocks.each_of(spot.wanted, index => @shade(index, rays, tint, look))
}

inline fn Tile.add_lamp(edit self, edit axes: Axes, light: Light, spot: Spot, look: Look) {
  lamp = Lamp(light, spot.left, spot.top)
  var reached = spot.wanted & lamp.blocks_within(look.faintest)
  axes.set(lamp)
  tint = Tint(light, look)
  if light.kind is :cone {
    reached &= lamp.blocks_inside(light.components[0], light.components[1])
    reached &= lamp.blocks_inside(light.components[2], light.components[3])
    blocks.each_overlapped(
      reached,
      index => {
        var rays = axes.rays(index, lamp)
        rays.narrow_to_beam(light)
        rays
      },
      (index, rays) => @shade(index, rays, tint, look),
    )
  } else {
    blocks.each_overlapped(
      reached,
      index => axes.rays(index, lamp),
      (index, rays) => @shade(index, rays, tint, look),
    )
  }
}

inline fn Tile.shade(edit self, index: Index, rays: Rays, tint: Tint, look: Look) {
  var dots: Row = [0; lanes.count], strength: UnsignedRow = [0; lanes.count]
  for k in 0..lanes.count {
    dots[k] = dot(rays.direction, @blocks[index].normals, k)
    facing = corrected(dots[k], rays.correction[k])
    strength[k] = scale(u16(facing.clamp(0, 16_383)) << 2, rays.arriving[k])
  }

  if look.shine > 0 {
    var mirrored: Row = [0; lanes.count]
    for k in 0..lanes.count {
      // The product can wrap, but the difference fits, so it comes out right.
      product = times(dots[k], @blocks[index].normals.z[k]) *% 4
      mirrored[k] = corrected(product -% (rays.direction.z[k] >> 1), rays.correction[k])
    }

    count = @glint_count
    @glints[count] = Glint { mirrored, arriving: rays.arriving }
    @glint_tags[count] = tint.gloss | u64(index)
    @glint_count = count + Int(masks.bitmask_x32(k => mirrored[k] > look.rim) != 0)
  }

  accumulate(edit @blocks[index].matte, strength, tint.matte, look)
}

inline fn Tile.add_glints(edit self, look: Look) {
  for at in 0..@glint_count {
    (glint, tag) = (@glints[at], @glint_tags[at])
    var strength: UnsignedRow = [0; lanes.count]
    for k in 0..lanes.count {
      t = u16.wrap(max(min(glint.mirrored[k], 16_383), look.rim) -% look.rim) *% look.polish_gain
      strength[k] = scale(scale(t, t), glint.arriving[k])
    }

    power = [u16.wrap(tag >> 16), u16.wrap(tag >> 32), u16.wrap(tag >> 48)]
    accumulate(edit @blocks[u16.wrap(tag)].gloss, strength, power, look)
  }

  @glint_count = 0
}

inline fn dot(a: Vectors, b: Vectors, k: Int) -> i16 {
  times(a.x[k], b.x[k]) +% times(a.y[k], b.y[k]) +% times(a.z[k], b.z[k])
}

inline fn accumulate(edit totals: Totals, strength: UnsignedRow, power: [u16; 3], look: Look) {
  var banded = strength
  if look.half_bands > 0 {
    for k in 0..lanes.count {
      banded[k] = u16((u32(scale(strength[k], look.half_bands)) + 1) >> 1) *% look.band_size
    }
  }

  for channel in 0..3 {
    for k in 0..lanes.count {
      totals[channel][k] = totals[channel][k].saturating_add(scale(banded[k], power[channel]))
    }
  }
}
