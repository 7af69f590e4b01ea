// Works out how one light's rays meet a tile's pixels, a block at a time, and skips the blocks that
// it can't show in. plain.stet explains the formulas.
part proofs/hits

import masks
import ./blocks { Index, Selection, column_of, row_of, tile_blocks }
import ./lamps { Axes, Lead, Rays, TileLamp }
import ./lanes {
  Row, UnsignedRow, Vectors, corrected, corrections_for, scale, squared_length, times,
}
import ./lights { Light, Style, surely_reaches }
import ./looks { Look }
import ./normal_maps { Normals, are_units }
import ./plain { Vector }
import ./proofs/bounds { is_unit, mirror, square_of }
import ./proofs/shares { Facet, matte_strength, over_length }
import ./spots { Spot }

// How one light's rays meet one block's pixels. The first three are still multiplied by each ray's
// length, and `corrections` divides that out.
pub data Hits {
  facing: Row = [0; lanes.count],

  // The z of each mirrored ray.
  mirrored: Row = [0; lanes.count],
  beam_depths: Row = [0; lanes.count],
  squared_lengths: Row = [0; lanes.count],
  corrections: Row = [0; lanes.count],
  arriving: UnsignedRow = [0; lanes.count],
}

inline fn Hits.new(rays: Rays, normals: Vectors) -> Hits {
  claim never panics
  claim result.squared_lengths == rays.squared_lengths, result.arriving == rays.arriving
  claim every k in 0..lanes.count {
    meets(result.facing[k], result.mirrored[k], rays.direction.at(k), normals.at(k))
  }

  var hits = Hits { squared_lengths: rays.squared_lengths, arriving: rays.arriving }
  for k in 0..lanes.count {
    hits.facing[k] = dot(rays.direction, normals, k)

    // The product can wrap, but the difference fits, so it comes out right.
    hits.mirrored[k] = times(hits.facing[k], normals.z[k]) *% 4 -% (rays.direction.z[k] >> 1)
    proof sums_are_exact(hits.facing[k], hits.mirrored[k], rays.direction, normals, k)
  }

  hits
}

inline fn dot(a: Vectors, b: Vectors, k: Int) -> i16 {
  times(a.x[k], b.x[k]) +% times(a.y[k], b.y[k]) +% times(a.z[k], b.z[k])
}

inline fn Hits.with_corrections(self) -> Hits {
  Hits { ..self, corrections: corrections_for(@squared_lengths) }
}

inline fn Hits.within_beam(self, cone: Light) -> Hits {
  claim never panics
  claim result == Hits { ..self, arriving: result.arriving }
  claim every k in 0..lanes.count {
    depth = corrected(@beam_depths[k], @corrections[k])
    result.arriving[k] == scale(@arriving[k], lamps.inside_beam(depth, u16(cone.beam().gain)))
  }

  gain = u16(cone.beam().gain)
  var arriving = @arriving
  for k in 0..lanes.count {
    arriving[k] =
      scale(arriving[k], lamps.inside_beam(corrected(@beam_depths[k], @corrections[k]), gain))
  }

  Hits { ..self, arriving }
}

// How squarely one lane's pixel faces the light, in Q14.
pub inline fn Hits.facing_at(self, k: masks.Lane32) -> i16 {
  corrected(@facing[k], @corrections[k])
}

// How much of the light that pixel scatters, before it's banded or colored.
pub inline fn Hits.strength_at(self, k: masks.Lane32) -> u16 {
  claim never panics
  claim result == matte_strength(@facing_at(k), @arriving[k])

  scale(u16(@facing_at(k).clamp(0, 16_383)) << 2, @arriving[k])
}

// No light arrives in the lanes whose bits are set.
pub inline fn Hits.without(self, hidden: u32) -> Hits {
  claim never panics
  claim result == Hits { ..self, arriving: result.arriving }
  claim every k in 0..lanes.count {
    result.arriving[k] == if has_bit32(hidden, k) { 0 } else { @arriving[k] }
  }

  if hidden == 0 { return self }
  var arriving = @arriving
  for k in 0..lanes.count {
    arriving[k] = if (hidden >> k) & 1 == 1 { 0 } else { arriving[k] }
  }

  Hits { ..self, arriving }
}

// Visits each wanted block that the light may show in, unless a shadow has `covered` it.
internal inline fn each_lit(
  light: Light,
  normals: Normals,
  spot: Spot,
  covered: Selection,
  look: Look,
  edit axes: Axes,
  shade: fn(Int, Hits),
) {
  proved require spot.is_near(light), spot.has_units(normals)

  if light.kind is :sun {
    rays = sun_rays(light)
    blocks.each_of(spot.wanted & ~covered, index => {
      hits = Hits(rays, normals[index]).with_corrections()
      proof sun_hits_are_right(light, spot, normals[index], index)
      shade(index, hits)
    })

    return
  }

  lamp = TileLamp(light, spot.left, spot.top)
  reached = blocks_reached(light, lamp, spot, look) & ~covered
  if reached == 0 { return }

  // Each call gets its own copy of the loops, with the lead built in.
  match lamp.lead() {
    :columns => each_traced(light, normals, spot, lamp, :columns, reached, edit axes, shade)
    :rows => each_traced(light, normals, spot, lamp, :rows, reached, edit axes, shade)
    :mixed => each_traced(light, normals, spot, lamp, :mixed, reached, edit axes, shade)
  }
}

// The wanted blocks that a lamp or a cone may show in.
inline fn blocks_reached(light: Light, lamp: TileLamp, spot: Spot, look: Look) -> Selection {
  proved require is_placed(lamp, light, spot)
  claim never panics
  claim every index in 0..tile_blocks {
    if has_bit32(result, index) { has_bit32(spot.wanted, index) }
  }

  // A wanted block is only skipped if the light would have added nothing to it.
  claim every index in 0..tile_blocks {
    if has_bit32(spot.wanted, index) and not has_bit32(result, index) {
      adds_nothing(light, spot, index, look.style)
    }
  }

  near = if look.rounds_up { lamp.blocks_in_circle() } else { lamp.blocks_within(look.faintest) }
  var reached = spot.wanted & near
  if light.kind is :cone {
    reached &= lamp.blocks_inside(light.beam().first)
    reached &= lamp.blocks_inside(light.beam().second)
  }

  prove every index in 0..tile_blocks {
    if has_bit32(spot.wanted, index) and not has_bit32(reached, index) {
      adds_nothing(light, spot, index, look.style)
    }
  } by {
    missed_block_is_unlit(light, lamp, spot, look, index)
  }

  reached
}

inline fn each_traced(
  light: Light,
  normals: Normals,
  _spot: Spot,
  lamp: TileLamp,
  lead: Lead,
  reached: Selection,
  edit axes: Axes,
  shade: fn(Int, Hits),
) {
  proved require is_placed(lamp, light, _spot), lead == lamp.lead()
  proved require Spot { .._spot, wanted: reached }.has_units(normals)

  axes.set(lamp, lead)
  if light.kind is :cone {
    blocks.each_staged(
      reached,
      index => {
        rays = axes.rays(index, lamp, lead)
        Hits { ..Hits(rays, normals[index]), beam_depths: rays.depths(light) }
      },
      hits => hits.with_corrections(),
      (index, hits) => {
        proof cone_hits_are_right(
          light,
          lamp,
          _spot,
          axes.rays(index, lamp, lead),
          normals[index],
          index,
        )
        prove hits.within_beam(light).are_of(light, _spot, normals[index], index)
        shade(index, hits.within_beam(light))
      },
    )
  } else {
    blocks.each_staged(
      reached,
      index => Hits(axes.rays(index, lamp, lead), normals[index]),
      hits => hits.with_corrections(),
      (index, hits) => {
        proof lamp_hits_are_right(
          light,
          lamp,
          _spot,
          axes.rays(index, lamp, lead),
          normals[index],
          index,
        )
        prove hits.are_of(light, _spot, normals[index], index)
        shade(index, hits)
      },
    )
  }
}

inline fn sun_rays(sun: Light) -> Rays {
  toward = sun.toward_sun()
  (x, y, z) = (i16(toward.x), i16(toward.y), i16(toward.z))
  Rays {
    direction: Vectors { x: [x; lanes.count], y: [y; lanes.count], z: [z; lanes.count] },
    squared_lengths: [squared_length(x, y, z); lanes.count],
    arriving: [65_535; lanes.count],
  }
}
