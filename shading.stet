// Adds up the light on one tile, a block at a time. plain.stet explains the formulas.
part proofs/shading

import ./blocks { Index, Selection, Window, column_of, row_of, tile_blocks }
import ./highlights { Backlog, Highlights, glint_share, power_in, tag_for }
import ./hits { Hits, adds_nothing, each_lit }
import ./lamps { Axes }
import ./lanes { Totals, UnsignedRow, Vectors, corrected }
import ./lights { Light, Style, surely_reaches }
import ./looks { Look, accumulate, add_colored }
import ./normal_maps { Normals, are_normals_of }
import ./plain
import ./proofs/shares {
  gloss_share, gloss_total, matte_share, matte_strength, matte_total, rounded_up_share, share,
}
import ./reach
import ./rings { TileLights }
import ./shadows { Shadow }
import ./spots { Spot }
import ./surface { Green }

// For each block, the way that its pixels face, and the light that they've scattered so far. A tile
// is small enough to stay in the first-level cache while all of its lights are added.
pub data Tile { normals: Normals, matte: TileTotals }
pub type TileTotals = [Totals; tile_blocks]

pub inline fn Tile.new() -> Tile {
  claim result.is_clear()

  Tile { normals: [Vectors {}; tile_blocks], matte: [[[0; lanes.count]; 3]; tile_blocks] }
}

pub spec fn Tile.is_clear(self) -> Bool {
  every index in 0..tile_blocks { lanes.is_clear(@matte[index]) }
}

// The wanted blocks have just these lights' scattered light, and the others have none.
pub spec fn Tile.has_matte(self, lights: [Light], spot: Spot, style: Style) -> Bool {
  every index in 0..tile_blocks {
    if has_bit32(spot.wanted, index) {
      is_matte_of(@matte[index], lights, spot, @normals[index], index, style)
    } else {
      lanes.is_clear(@matte[index])
    }
  }
}

// Adds lights to a clear tile, without their highlights.
internal simd fn Tile.add_matte(edit self, lights: TileLights, spot: Spot, look: Look) {
  proved require @is_clear(), spot.has_units(@normals), lights.suit(spot)
  claim never panics
  claim terminates
  claim @normals == old @normals and @has_matte(lights.all, spot, look.style)

  look.with_rounding_known(known => @add_each_matte(lights, spot, known))
}

// The loop is inside `with_rounding_known`, so that the look isn't copied for each light.
inline fn Tile.add_each_matte(edit self, lights: TileLights, spot: Spot, look: Look) {
  proved require @is_clear(), spot.has_units(@normals), lights.suit(spot)
  claim never panics
  claim terminates
  claim @normals == old @normals and @has_matte(lights.all, spot, look.style)

  var axes = Axes()
  for done, light in lights.all {
    // The tile has the totals of the lights so far.
    invariant @has_matte(lights.all[..done], spot, look.style)

    spec before = self
    shadow = shadows.cast(light, spot, lights.walls_for(light, spot))
    @add_one_matte(light, shadow, spot, look, edit axes)
    proof matte_has_one_more(self, before, lights.all, done, spot, look.style)
  }
}

inline fn Tile.add_one_matte(
  edit self,
  light: Light,
  shadow: Shadow,
  spot: Spot,
  look: Look,
  edit axes: Axes,
) {
  proved require shadow.is_of(light, spot)
  proved require spot.is_near(light), spot.has_units(@normals)
  claim never panics
  claim terminates
  claim @normals == old @normals and @has_added(old self, light, spot, look.style, tile_blocks)

  power = power_of(light)
  spec first = self
  proof nothing_is_added(self, light, spot, shadow, look.style)
  each_lit(light, @normals, spot, shadow.covered, look, edit axes, (index, hits) => {
    invariant @has_added(first, light, spot, look.style, index)

    lit = hits.without(shadow.hidden[index])
    proof shadow_shades(hits, shadow, light, spot, @normals[index], index)
    add_block(edit @matte[index], lit, shadow, power, light, spot, @normals[index], index, look)
  })
}

// Like `add_matte`, and adds their highlights too.
internal simd fn Tile.add_shiny(
  edit self,
  lights: TileLights,
  spot: Spot,
  look: Look,
  edit highlights: Highlights,
) {
  proved require @is_clear(), spot.has_units(@normals), lights.suit(spot)
  proved require highlights.is_clear()
  claim never panics
  claim terminates
  claim @normals == old @normals and @has_matte(lights.all, spot, look.style)
  claim highlights.count == 0 and @has_gloss(highlights, lights.all, spot, look.style)

  look.with_rounding_known(known => @add_each_shiny(lights, spot, known, edit highlights))
}

inline fn Tile.add_each_shiny(
  edit self,
  lights: TileLights,
  spot: Spot,
  look: Look,
  edit highlights: Highlights,
) {
  proved require @is_clear(), spot.has_units(@normals), lights.suit(spot)
  proved require highlights.is_clear()
  claim never panics
  claim terminates
  claim @normals == old @normals and @has_matte(lights.all, spot, look.style)
  claim highlights.count == 0 and @has_gloss(highlights, lights.all, spot, look.style)

  var axes = Axes()
  proof clear_highlights_have_no_lights(self, highlights, lights.all[..0], spot, look.style)
  for done, light in lights.all {
    // The highlights of the lights so far are in the totals, or else in the queue.
    invariant @has_gloss(highlights, lights.all[..done], spot, look.style)

    if not highlights.has_room_for_a_light() {
      spec full = highlights
      highlights.flush(look)
      proof flushing_keeps_gloss(self, highlights, full, lights.all[..done], spot, look.style)
    }

    spec (before, earlier) = (self, highlights)
    shadow = shadows.cast(light, spot, lights.walls_for(light, spot))
    @add_one_shiny(light, shadow, spot, look, edit axes, edit highlights)
    proof matte_has_one_more(self, before, lights.all, done, spot, look.style)
    proof gloss_has_one_more(self, before, highlights, earlier, lights.all, done, spot, look.style)
  }

  spec last = highlights
  highlights.flush(look)
  proof flushing_keeps_gloss(self, highlights, last, lights.all, spot, look.style)
}

inline fn Tile.add_one_shiny(
  edit self,
  light: Light,
  shadow: Shadow,
  spot: Spot,
  look: Look,
  edit axes: Axes,
  edit highlights: Highlights,
) {
  proved require shadow.is_of(light, spot)
  proved require spot.is_near(light), spot.has_units(@normals), highlights.has_room_for_a_light()
  claim never panics
  claim terminates
  claim @normals == old @normals and @has_added(old self, light, spot, look.style, tile_blocks)
  claim (old self).has_noted(highlights, old highlights, light, spot, look.style, tile_blocks)

  power = power_of(light)
  tag = tag_for(power, look)
  spec (first, earlier) = (self, highlights)
  proof nothing_is_added(self, light, spot, shadow, look.style)
  proof nothing_is_noted(self, highlights, light, spot, shadow, look.style)
  each_lit(light, @normals, spot, shadow.covered, look, edit axes, (index, hits) => {
    invariant highlights.count <= earlier.count + index
    invariant @has_added(first, light, spot, look.style, index)
    invariant first.has_noted(highlights, earlier, light, spot, look.style, index)

    spec backlog = highlights.backlog(index)
    lit = hits.without(shadow.hidden[index])
    proof shadow_shades(hits, shadow, light, spot, @normals[index], index)
    highlights.note(index, tag, lit, look)
    proof noting_adds(
      highlights.backlog(index),
      backlog,
      lit,
      light,
      spot,
      @normals[index],
      index,
      look,
    )
    add_block(edit @matte[index], lit, shadow, power, light, spot, @normals[index], index, look)
  })
}

// The wanted blocks have just these lights' highlights, added up or queued, and the others have
// none.
pub spec fn Tile.has_gloss(
  self,
  highlights: Highlights,
  lights: [Light],
  spot: Spot,
  style: Style,
) -> Bool {
  every index in 0..tile_blocks {
    shown = if has_bit32(spot.wanted, index) { lights } else { lights[..0] }
    is_gloss_of(highlights.backlog(index), shown, spot, @normals[index], index, style)
  }
}

// A light's red, green and blue at full strength.
inline fn power_of(light: Light) -> [u16; 3] {
  claim never panics
  claim every channel in 0..3 { result[channel] == plain.power(light, channel) }

  var power = [u16(0); 3]
  for channel in 0..3 {
    power[channel] = u16(16 * u32(light.color[channel]) * u32(light.intensity()) / 100)
  }

  power
}

// Adds the light that one block scatters, given hits that have had the shadow taken out.
inline fn add_block(
  edit matte: Totals,
  lit: Hits,
  shadow: Shadow,
  power: [u16; 3],
  light: Light,
  spot: Spot,
  _normals: Vectors,
  index: Index,
  look: Look,
) {
  // These can't be a `proved require`, since this is called from a closure of `each_lit`'s.
  spec is_ready = spot.is_near(light)
    and power == power_of(light)
    and shadow.is_of(light, spot)
    and has_bit32(spot.wanted, index)
    and not has_bit32(shadow.covered, index)
    and lit.are_shaded(light, spot, _normals, index)

  claim never panics
  claim if is_ready {
    is_added(matte, old matte, light, spot, _normals, index, look.style)
  }

  spec before = matte
  if look.rounds_up {
    reached = reach.lanes_reached(light, spot, index) & ~shadow.hidden[index]
    scatter_rounded_up(edit matte, lit, reached, power, look)
    proof if is_ready {
      unhidden_lanes_are_reached(shadow, light, spot, index)
      rounding_up_adds(matte, before, lit, reached, light, spot, _normals, index, look)
    }
  } else {
    scatter(edit matte, lit, power, look)
    proof if is_ready {
      scattering_adds(matte, before, lit, light, spot, _normals, index, look)
    }
  }
}

inline fn scatter(edit matte: Totals, hits: Hits, power: [u16; 3], look: Look) {
  claim never panics
  claim every channel in 0..3 {
    every k in 0..lanes.count {
      matte[channel][k]
        == min((old matte)[channel][k] + scattered(hits, k, power[channel], look), 65_535)
    }
  }

  var strength: UnsignedRow = [0; lanes.count]
  for k in 0..lanes.count { strength[k] = hits.strength_at(k) }
  accumulate(edit matte, strength, power, look)
}

// Each lane that's `reached` and faces the light gets at least the first band.
inline fn scatter_rounded_up(
  edit matte: Totals,
  hits: Hits,
  reached: u32,
  power: [u16; 3],
  look: Look,
) {
  claim never panics
  claim if look.rounds_up {
    every channel in 0..3, k in 0..lanes.count {
      added = rounded_up(hits, k, reached, power[channel], look)
      matte[channel][k] == min((old matte)[channel][k] + added, 65_535)
    }
  }

  var banded: UnsignedRow = [0; lanes.count]
  for k in 0..lanes.count {
    is_lit = ((reached >> k) & 1 == 1) & (hits.facing_at(k) > 0)
    strength = hits.strength_at(k)
    banded[k] = if is_lit { look.rounded_up(strength) } else { 0 }
  }

  add_colored(edit matte, banded, power)
}
