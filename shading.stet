// Adds up the light on one tile, a block at a time. plain.stet explains the formulas.
part proofs/shading

import ./blocks { Index, Selection, Window, column_of, row_of, tile_blocks }
import ./highlights { Backlog, Highlights, glint_share, power_in, tag_for }
import ./lamps { Axes, Lead, Rays, TileLamp }
import ./lanes {
  Row, Totals, UnsignedRow, Vectors, corrected, corrections_for, scale, squared_length, times,
}
import ./lights { Light, Style, surely_reaches }
import ./looks { Look, accumulate, add_colored }
import ./normal_maps { Normals, are_normals_of, are_units }
import ./plain { Vector }
import ./proofs/bounds { is_unit, mirror, square_of }
import ./proofs/shares {
  Facet, gloss_share, gloss_total, matte_share, matte_strength, matte_total, over_length,
  rounded_up_share, share,
}
import ./reach
import ./shadows { Shadow }
import ./spots { Spot }
import ./surface { Green }

// For each block, the way that its pixels face, and the light that they've scattered so far. A tile
// is small enough to stay in the first-level cache while all of its lights are added.
pub data Tile { normals: Normals, matte: TileTotals }
pub type TileTotals = [Totals; tile_blocks]

pub inline fn Tile.new() -> Tile {
  claim result.is_clear()

  Tile { normals: [Vectors {}; tile_blocks], matte: [[[0; lanes.count]; 3]; tile_blocks] }
}

pub spec fn Tile.is_clear(self) -> Bool {
  every index in 0..tile_blocks { lanes.is_clear(@matte[index]) }
}

// The wanted blocks have just these lights' scattered light, and the others have none.
pub spec fn Tile.has_matte(self, lights: [Light], spot: Spot, style: Style) -> Bool {
  every index in 0..tile_blocks {
    if has_bit32(spot.wanted, index) {
      is_matte_of(@matte[index], lights, spot, @normals[index], index, style)
    } else {
      lanes.is_clear(@matte[index])
    }
  }
}

// Adds lights to a clear tile, without their highlights.
internal simd fn Tile.add_matte(edit self, lights: [Light], spot: Spot, look: Look) {
  proved require @is_clear(),
    spot.has_units(@normals),
    every light in lights { spot.is_near(light) and spot.has_walls_for(light) }
  claim never panics
  claim terminates
  claim @normals == old @normals and @has_matte(lights, spot, look.style)

  var axes = Axes()
  for done, light in lights {
    // The tile has the totals of the lights so far.
    invariant @has_matte(lights[..done], spot, look.style)

    spec before = self

    // Each call gets its own copy of the loops, so that other styles don't pay for rounding up.
    if look.rounds_up {
      @add_one_matte(light, spot, look, true, edit axes)
    } else {
      @add_one_matte(light, spot, look, false, edit axes)
    }

    proof matte_has_one_more(self, before, lights, done, spot, look.style)
  }
}

inline fn Tile.add_one_matte(
  edit self,
  light: Light,
  spot: Spot,
  look: Look,
  rounds_up: Bool,
  edit axes: Axes,
) {
  proved require spot.has_walls_for(light)
  proved require spot.is_near(light), spot.has_units(@normals), rounds_up == look.rounds_up
  claim never panics
  claim terminates
  claim @normals == old @normals and @has_added(old self, light, spot, look.style, tile_blocks)

  power = power_of(light)
  shadow = shadows.cast(light, spot)
  spec first = self
  proof nothing_is_added(self, light, spot, shadow, look.style)
  each_lit(light, @normals, spot, shadow.covered, look, rounds_up, edit axes, (index, hits) => {
    invariant @has_added(first, light, spot, look.style, index)

    spec before = @matte[index]
    lit = hits.without(shadow.hidden[index])
    proof shadow_shades(hits, shadow, light, spot, @normals[index], index)
    if rounds_up {
      reached = reach.lanes_reached(light, spot, index) & ~shadow.hidden[index]
      scatter_rounded_up(edit @matte[index], lit, reached, power, look)
      proof unhidden_lanes_are_reached(shadow, light, spot, index)
      proof rounding_up_adds(
        @matte[index],
        before,
        lit,
        reached,
        light,
        spot,
        @normals[index],
        index,
        look,
      )
    } else {
      scatter(edit @matte[index], lit, power, look)
      proof scattering_adds(@matte[index], before, lit, light, spot, @normals[index], index, look)
    }
  })
}

// Like `add_matte`, and adds their highlights too.
internal simd fn Tile.add_shiny(
  edit self,
  lights: [Light],
  spot: Spot,
  look: Look,
  edit highlights: Highlights,
) {
  proved require @is_clear(),
    spot.has_units(@normals),
    every light in lights { spot.is_near(light) and spot.has_walls_for(light) }
  proved require highlights.is_clear()
  claim never panics
  claim terminates
  claim @normals == old @normals and @has_matte(lights, spot, look.style)
  claim highlights.count == 0 and @has_gloss(highlights, lights, spot, look.style)

  var axes = Axes()
  proof clear_highlights_have_no_lights(self, highlights, lights[..0], spot, look.style)
  for done, light in lights {
    // The highlights of the lights so far are in the totals, or else in the queue.
    invariant @has_gloss(highlights, lights[..done], spot, look.style)

    if not highlights.has_room_for_a_light() {
      spec full = highlights
      highlights.flush(look)
      proof flushing_keeps_gloss(self, highlights, full, lights[..done], spot, look.style)
    }

    spec (before, earlier) = (self, highlights)
    if look.rounds_up {
      @add_one_shiny(light, spot, look, true, edit axes, edit highlights)
    } else {
      @add_one_shiny(light, spot, look, false, edit axes, edit highlights)
    }

    proof matte_has_one_more(self, before, lights, done, spot, look.style)
    proof gloss_has_one_more(self, before, highlights, earlier, lights, done, spot, look.style)
  }

  spec last = highlights
  highlights.flush(look)
  proof flushing_keeps_gloss(self, highlights, last, lights, spot, look.style)
}

inline fn Tile.add_one_shiny(
  edit self,
  light: Light,
  spot: Spot,
  look: Look,
  rounds_up: Bool,
  edit axes: Axes,
  edit highlights: Highlights,
) {
  proved require spot.has_walls_for(light)
  proved require spot.is_near(light), spot.has_units(@normals), highlights.has_room_for_a_light()
  proved require rounds_up == look.rounds_up
  claim never panics
  claim terminates
  claim @normals == old @normals and @has_added(old self, light, spot, look.style, tile_blocks)
  claim (old self).has_noted(highlights, old highlights, light, spot, look.style, tile_blocks)

  power = power_of(light)
  shadow = shadows.cast(light, spot)
  tag = tag_for(power, look)
  spec (first, earlier) = (self, highlights)
  proof nothing_is_added(self, light, spot, shadow, look.style)
  proof nothing_is_noted(self, highlights, light, spot, shadow, look.style)
  each_lit(light, @normals, spot, shadow.covered, look, rounds_up, edit axes, (index, hits) => {
    invariant highlights.count <= earlier.count + index
    invariant @has_added(first, light, spot, look.style, index)
    invariant first.has_noted(highlights, earlier, light, spot, look.style, index)

    spec (before, backlog) = (@matte[index], highlights.backlog(index))
    lit = hits.without(shadow.hidden[index])
    proof shadow_shades(hits, shadow, light, spot, @normals[index], index)
    highlights.note(index, tag, lit, look)
    proof noting_adds(
      highlights.backlog(index),
      backlog,
      lit,
      light,
      spot,
      @normals[index],
      index,
      look,
    )
    if rounds_up {
      reached = reach.lanes_reached(light, spot, index) & ~shadow.hidden[index]
      scatter_rounded_up(edit @matte[index], lit, reached, power, look)
      proof unhidden_lanes_are_reached(shadow, light, spot, index)
      proof rounding_up_adds(
        @matte[index],
        before,
        lit,
        reached,
        light,
        spot,
        @normals[index],
        index,
        look,
      )
    } else {
      scatter(edit @matte[index], lit, power, look)
      proof scattering_adds(@matte[index], before, lit, light, spot, @normals[index], index, look)
    }
  })
}

// The wanted blocks have just these lights' highlights, added up or queued, and the others have
// none.
pub spec fn Tile.has_gloss(
  self,
  highlights: Highlights,
  lights: [Light],
  spot: Spot,
  style: Style,
) -> Bool {
  every index in 0..tile_blocks {
    shown = if has_bit32(spot.wanted, index) { lights } else { lights[..0] }
    is_gloss_of(highlights.backlog(index), shown, spot, @normals[index], index, style)
  }
}

// A light's red, green and blue at full strength.
inline fn power_of(light: Light) -> [u16; 3] {
  claim never panics
  claim every channel in 0..3 { result[channel] == plain.power(light, channel) }

  var power = [u16(0); 3]
  for channel in 0..3 {
    power[channel] = u16(16 * u32(light.color[channel]) * u32(light.intensity()) / 100)
  }

  power
}

// How one light's rays meet one block's pixels. The first three are still multiplied by each ray's
// length, and `corrections` divides that out.
pub data Hits {
  facing: Row = [0; lanes.count],

  // The z of each mirrored ray.
  mirrored: Row = [0; lanes.count],
  beam_depths: Row = [0; lanes.count],
  squared_lengths: Row = [0; lanes.count],
  corrections: Row = [0; lanes.count],
  arriving: UnsignedRow = [0; lanes.count],
}

inline fn Hits.new(rays: Rays, normals: Vectors) -> Hits {
  claim never panics
  claim result.squared_lengths == rays.squared_lengths, result.arriving == rays.arriving
  claim every k in 0..lanes.count {
    meets(result.facing[k], result.mirrored[k], rays.direction.at(k), normals.at(k))
  }

  var hits = Hits { squared_lengths: rays.squared_lengths, arriving: rays.arriving }
  for k in 0..lanes.count {
    hits.facing[k] = dot(rays.direction, normals, k)

    // The product can wrap, but the difference fits, so it comes out right.
    hits.mirrored[k] = times(hits.facing[k], normals.z[k]) *% 4 -% (rays.direction.z[k] >> 1)
    proof sums_are_exact(hits.facing[k], hits.mirrored[k], rays.direction, normals, k)
  }

  hits
}

inline fn dot(a: Vectors, b: Vectors, k: Int) -> i16 {
  times(a.x[k], b.x[k]) +% times(a.y[k], b.y[k]) +% times(a.z[k], b.z[k])
}

inline fn Hits.with_corrections(self) -> Hits {
  Hits { ..self, corrections: corrections_for(@squared_lengths) }
}

inline fn Hits.within_beam(self, cone: Light) -> Hits {
  claim never panics
  claim result == Hits { ..self, arriving: result.arriving }
  claim every k in 0..lanes.count {
    result.arriving[k]
      == scale(@arriving[k], lamps.inside_beam(corrected(@beam_depths[k], @corrections[k]), cone))
  }

  var arriving = @arriving
  for k in 0..lanes.count {
    arriving[k] =
      scale(arriving[k], lamps.inside_beam(corrected(@beam_depths[k], @corrections[k]), cone))
  }

  Hits { ..self, arriving }
}

// No light arrives in the lanes whose bits are set.
inline fn Hits.without(self, hidden: u32) -> Hits {
  claim never panics
  claim result == Hits { ..self, arriving: result.arriving }
  claim every k in 0..lanes.count {
    result.arriving[k] == if has_bit32(hidden, k) { 0 } else { @arriving[k] }
  }

  if hidden == 0 { return self }
  var arriving = @arriving
  for k in 0..lanes.count {
    arriving[k] = if (hidden >> k) & 1 == 1 { 0 } else { arriving[k] }
  }

  Hits { ..self, arriving }
}

// The wanted blocks that a lamp or a cone may show in.
inline fn blocks_reached(
  light: Light,
  lamp: TileLamp,
  spot: Spot,
  look: Look,
  rounds_up: Bool,
) -> Selection {
  proved require is_placed(lamp, light, spot), rounds_up == look.rounds_up
  claim never panics
  claim every index in 0..tile_blocks {
    if has_bit32(result, index) { has_bit32(spot.wanted, index) }
  }

  // A wanted block is only skipped if the light would have added nothing to it.
  claim every index in 0..tile_blocks {
    if has_bit32(spot.wanted, index) and not has_bit32(result, index) {
      adds_nothing(light, spot, index, look.style)
    }
  }

  near = if rounds_up { lamp.blocks_in_circle() } else { lamp.blocks_within(look.faintest) }
  var reached = spot.wanted & near
  if light.kind is :cone {
    reached &= lamp.blocks_inside(light.beam().first)
    reached &= lamp.blocks_inside(light.beam().second)
  }

  prove every index in 0..tile_blocks {
    if has_bit32(spot.wanted, index) and not has_bit32(reached, index) {
      adds_nothing(light, spot, index, look.style)
    }
  } by {
    missed_block_is_unlit(light, lamp, spot, look, index)
  }

  reached
}

// Visits each wanted block that the light may show in, unless a shadow has `covered` it.
inline fn each_lit(
  light: Light,
  normals: Normals,
  spot: Spot,
  covered: Selection,
  look: Look,
  rounds_up: Bool,
  edit axes: Axes,
  shade: fn(Int, Hits),
) {
  proved require spot.is_near(light), spot.has_units(normals), rounds_up == look.rounds_up

  if light.kind is :sun {
    rays = sun_rays(light)
    blocks.each_of(spot.wanted & ~covered, index => {
      hits = Hits(rays, normals[index]).with_corrections()
      proof sun_hits_are_right(light, spot, normals[index], index)
      shade(index, hits)
    })

    return
  }

  lamp = TileLamp(light, spot.left, spot.top)
  reached = blocks_reached(light, lamp, spot, look, rounds_up) & ~covered
  if reached == 0 { return }

  // Each call gets its own copy of the loops, with the lead built in.
  match lamp.lead() {
    :columns => each_traced(light, normals, spot, lamp, :columns, reached, edit axes, shade)
    :rows => each_traced(light, normals, spot, lamp, :rows, reached, edit axes, shade)
    :mixed => each_traced(light, normals, spot, lamp, :mixed, reached, edit axes, shade)
  }
}

inline fn each_traced(
  light: Light,
  normals: Normals,
  _spot: Spot,
  lamp: TileLamp,
  lead: Lead,
  reached: Selection,
  edit axes: Axes,
  shade: fn(Int, Hits),
) {
  proved require is_placed(lamp, light, _spot), lead == lamp.lead()
  proved require Spot { .._spot, wanted: reached }.has_units(normals)

  axes.set(lamp, lead)
  if light.kind is :cone {
    blocks.each_staged(
      reached,
      index => {
        rays = axes.rays(index, lamp, lead)
        Hits { ..Hits(rays, normals[index]), beam_depths: rays.depths(light) }
      },
      hits => hits.with_corrections(),
      (index, hits) => {
        proof cone_hits_are_right(
          light,
          lamp,
          _spot,
          axes.rays(index, lamp, lead),
          normals[index],
          index,
        )
        prove hits.within_beam(light).are_of(light, _spot, normals[index], index)
        shade(index, hits.within_beam(light))
      },
    )
  } else {
    blocks.each_staged(
      reached,
      index => Hits(axes.rays(index, lamp, lead), normals[index]),
      hits => hits.with_corrections(),
      (index, hits) => {
        proof lamp_hits_are_right(
          light,
          lamp,
          _spot,
          axes.rays(index, lamp, lead),
          normals[index],
          index,
        )
        prove hits.are_of(light, _spot, normals[index], index)
        shade(index, hits)
      },
    )
  }
}

inline fn sun_rays(sun: Light) -> Rays {
  toward = sun.toward_sun()
  (x, y, z) = (i16(toward.x), i16(toward.y), i16(toward.z))
  Rays {
    direction: Vectors { x: [x; lanes.count], y: [y; lanes.count], z: [z; lanes.count] },
    squared_lengths: [squared_length(x, y, z); lanes.count],
    arriving: [65_535; lanes.count],
  }
}

inline fn scatter(edit matte: Totals, hits: Hits, power: [u16; 3], look: Look) {
  claim never panics
  claim every channel in 0..3 {
    every k in 0..lanes.count {
      matte[channel][k]
        == min((old matte)[channel][k] + hits.scattered(k, power[channel], look), 65_535)
    }
  }

  var strength: UnsignedRow = [0; lanes.count]
  for k in 0..lanes.count {
    facing = corrected(hits.facing[k], hits.corrections[k])
    strength[k] = scale(u16(facing.clamp(0, 16_383)) << 2, hits.arriving[k])
  }

  accumulate(edit matte, strength, power, look)
}

// Each lane that's `reached` and faces the light gets at least the first band.
inline fn scatter_rounded_up(
  edit matte: Totals,
  hits: Hits,
  reached: u32,
  power: [u16; 3],
  look: Look,
) {
  claim never panics
  claim if look.rounds_up {
    every channel in 0..3, k in 0..lanes.count {
      added = hits.rounded_up(k, reached, power[channel], look)
      matte[channel][k] == min((old matte)[channel][k] + added, 65_535)
    }
  }

  var banded: UnsignedRow = [0; lanes.count]
  for k in 0..lanes.count {
    facing = corrected(hits.facing[k], hits.corrections[k])
    strength = scale(u16(facing.clamp(0, 16_383)) << 2, hits.arriving[k])
    banded[k] = if ((reached >> k) & 1 == 1) & (facing > 0) { look.rounded_up(strength) } else { 0 }
  }

  add_colored(edit matte, banded, power)
}
