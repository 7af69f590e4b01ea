// Why a tile's lanes hold the plain version's totals.
part of shading

pub proof fn loaded_normals_are_units(
  tile: Tile,
  normals: [u8],
  window: Window,
  spot: Spot,
  green: Green,
) {
  require every index in 0..tile_blocks {
    if has_bit32(spot.wanted, index) {
      are_normals_of(tile.normals[index], window.load(normals, index), green)
    }
  }

  claim spot.has_units(tile.normals)
}

pub proof fn unwanted_gloss_is_clear(
  tile: Tile,
  highlights: Highlights,
  lights: [Light],
  spot: Spot,
  style: Style,
) {
  require highlights.count == 0, tile.has_gloss(highlights, lights, spot, style)
  claim every index in 0..tile_blocks {
    has_bit32(spot.wanted, index) or lanes.is_clear(highlights.totals[index])
  }
}

// The selected blocks below `end` are clear, and the others are as they were.
pub spec fn are_cleared(
  totals: TileTotals,
  before: TileTotals,
  selection: Selection,
  end: Int,
) -> Bool {
  every index in 0..tile_blocks {
    if index < end and has_bit32(selection, index) {
      lanes.is_clear(totals[index])
    } else {
      totals[index] == before[index]
    }
  }
}

pub spec fn is_matte_of(
  matte: Totals,
  lights: [Light],
  spot: Spot,
  normals: Vectors,
  index: Int,
  style: Style,
) -> Bool {
  opaque

  every channel in 0..3 {
    every k in 0..lanes.count {
      matte[channel][k]
        == matte_total(spot.seen(lights, index, k), channel, spot.facet(normals, index, k), style)
    }
  }
}

// The light has been added to the wanted blocks below `end`, and the others are as they were.
spec fn Tile.has_added(
  self,
  first: Tile,
  light: Light,
  spot: Spot,
  style: Style,
  end: Int,
) -> Bool {
  every index in 0..tile_blocks {
    if index < end and has_bit32(spot.wanted, index) {
      is_added(@matte[index], first.matte[index], light, spot, first.normals[index], index, style)
    } else {
      @matte[index] == first.matte[index]
    }
  }
}

spec fn is_added(
  matte: Totals,
  before: Totals,
  light: Light,
  spot: Spot,
  normals: Vectors,
  index: Int,
  style: Style,
) -> Bool {
  opaque

  every channel in 0..3 {
    every k in 0..lanes.count {
      facet = spot.facet(normals, index, k)
      added = if spot.hides(light, index, k) {
        0
      } else {
        matte_share(light, channel, facet, style)
      }

      matte[channel][k] == min(before[channel][k] + added, 65_535)
    }
  }
}

proof fn scattering_adds(
  matte: Totals,
  before: Totals,
  hits: Hits,
  light: Light,
  spot: Spot,
  normals: Vectors,
  index: Int,
  look: Look,
) {
  require hits.are_shaded(light, spot, normals, index), not look.rounds_up
  require every channel in 0..3 {
    every k in 0..lanes.count {
      matte[channel][k]
        == min(before[channel][k] + scattered(hits, k, power_of(light)[channel], look), 65_535)
    }
  }

  claim is_added(matte, before, light, spot, normals, index, look.style)
}

proof fn rounding_up_adds(
  matte: Totals,
  before: Totals,
  hits: Hits,
  reached: u32,
  light: Light,
  spot: Spot,
  normals: Vectors,
  index: Int,
  look: Look,
) {
  require hits.are_shaded(light, spot, normals, index), look.rounds_up
  require are_reached(reached, light, spot, index)
  require every channel in 0..3, k in 0..lanes.count {
    added = rounded_up(hits, k, reached, power_of(light)[channel], look)
    matte[channel][k] == min(before[channel][k] + added, 65_535)
  }

  claim is_added(matte, before, light, spot, normals, index, look.style)
}

// There's a bit for each lane that the light reaches, and isn't hidden from.
spec fn are_reached(reached: u32, light: Light, spot: Spot, index: Int) -> Bool {
  opaque

  every k in 0..lanes.count {
    has_bit32(reached, k)
      == (surely_reaches(light, spot.left + column_of(index, k), spot.top + row_of(index, k))
        and not spot.hides(light, index, k))
  }
}

proof fn unhidden_lanes_are_reached(shadow: Shadow, light: Light, spot: Spot, index: Index) {
  require spot.is_near(light), shadow.is_of(light, spot)
  require has_bit32(spot.wanted, index), not has_bit32(shadow.covered, index)
  claim are_reached(
    reach.lanes_reached(light, spot, index) & ~shadow.hidden[index],
    light,
    spot,
    index,
  )
}

proof fn nothing_is_added(tile: Tile, light: Light, spot: Spot, shadow: Shadow, style: Style) {
  require shadow.is_of(light, spot)
  claim every index in 0..tile_blocks {
    if adds_nothing(light, spot, index, style) or has_bit32(spot.wanted & shadow.covered, index) {
      is_added(tile.matte[index], tile.matte[index], light, spot, tile.normals[index], index, style)
    }
  }
}

proof fn matte_has_one_more(
  tile: Tile,
  before: Tile,
  lights: [Light],
  done: Int,
  spot: Spot,
  style: Style,
) {
  require 0 <= done < lights.size, tile.normals == before.normals
  require before.has_matte(lights[..done], spot, style)
  require tile.has_added(before, lights[done], spot, style, tile_blocks)
  claim tile.has_matte(lights[..done + 1], spot, style)

  prove every index in 0..tile_blocks {
    if has_bit32(spot.wanted, index) {
      is_matte_of(tile.matte[index], lights[..done + 1], spot, tile.normals[index], index, style)
    }
  } by {
    normals = tile.normals[index]
    prove every channel in 0..3, k in 0..lanes.count {
      tile.matte[index][channel][k] == matte_total(
        spot.seen(lights[..done + 1], index, k),
        channel,
        spot.facet(normals, index, k),
        style,
      )
    } by {
      shares.totals_of_one_more(
        lights,
        done,
        spot.walls,
        channel,
        spot.facet(normals, index, k),
        style,
      )
    }
  }
}

pub spec fn is_gloss_of(
  backlog: Backlog,
  lights: [Light],
  spot: Spot,
  normals: Vectors,
  index: Int,
  style: Style,
) -> Bool {
  opaque

  every channel in 0..3, k in 0..lanes.count {
    backlog.level(channel, k, style)
      == gloss_total(spot.seen(lights, index, k), channel, spot.facet(normals, index, k), style)
  }
}

spec fn Tile.has_noted(
  self,
  highlights: Highlights,
  earlier: Highlights,
  light: Light,
  spot: Spot,
  style: Style,
  end: Int,
) -> Bool {
  every index in 0..tile_blocks {
    if index < end and has_bit32(spot.wanted, index) {
      is_noted(
        highlights.backlog(index),
        earlier.backlog(index),
        light,
        spot,
        @normals[index],
        index,
        style,
      )
    } else {
      highlights.backlog(index) == earlier.backlog(index)
    }
  }
}

spec fn is_noted(
  backlog: Backlog,
  before: Backlog,
  light: Light,
  spot: Spot,
  normals: Vectors,
  index: Int,
  style: Style,
) -> Bool {
  opaque

  every channel in 0..3, k in 0..lanes.count {
    facet = spot.facet(normals, index, k)
    added = if spot.hides(light, index, k) { 0 } else { gloss_share(light, channel, facet, style) }
    backlog.level(channel, k, style) == min(before.level(channel, k, style) + added, 65_535)
  }
}

proof fn noting_adds(
  backlog: Backlog,
  before: Backlog,
  hits: Hits,
  light: Light,
  spot: Spot,
  normals: Vectors,
  index: Int,
  look: Look,
) {
  spec tag = tag_for(power_of(light), look)

  require hits.are_shaded(light, spot, normals, index)
  require every channel in 0..3, k in 0..lanes.count {
    mirrored_z = corrected(hits.mirrored[k], hits.corrections[k])
    added = glint_share(mirrored_z, hits.arriving[k], power_in(tag, channel), look.style)
    backlog.level(channel, k, look.style)
      == min(before.level(channel, k, look.style) + added, 65_535)
  }

  claim is_noted(backlog, before, light, spot, normals, index, look.style)

  prove every channel in 0..3, k in 0..lanes.count {
    glint_share(
      corrected(hits.mirrored[k], hits.corrections[k]),
      hits.arriving[k],
      power_in(tag, channel),
      look.style,
    )
      == if spot.hides(light, index, k) {
        0
      } else {
        gloss_share(light, channel, spot.facet(normals, index, k), look.style)
      }
  } by {
    unfold hits.are_shaded(light, spot, normals, index)
    prove power_in(tag, channel) == shares.gloss_power(light, channel, look.style)
  }
}

proof fn nothing_is_noted(
  tile: Tile,
  highlights: Highlights,
  light: Light,
  spot: Spot,
  shadow: Shadow,
  style: Style,
) {
  require shadow.is_of(light, spot)
  claim every index in 0..tile_blocks {
    if adds_nothing(light, spot, index, style) or has_bit32(spot.wanted & shadow.covered, index) {
      is_noted(
        highlights.backlog(index),
        highlights.backlog(index),
        light,
        spot,
        tile.normals[index],
        index,
        style,
      )
    }
  }
}

pub proof fn clear_highlights_have_no_lights(
  tile: Tile,
  highlights: Highlights,
  lights: [Light],
  spot: Spot,
  style: Style,
) {
  require highlights.is_clear(), lights.size == 0
  claim tile.has_gloss(highlights, lights, spot, style)
}

proof fn flushing_keeps_gloss(
  tile: Tile,
  highlights: Highlights,
  earlier: Highlights,
  lights: [Light],
  spot: Spot,
  style: Style,
) {
  require tile.has_gloss(earlier, lights, spot, style), highlights.count == 0
  require every index in 0..tile_blocks, channel in 0..3, k in 0..lanes.count {
    highlights.totals[index][channel][k] == earlier.backlog(index).level(channel, k, style)
  }

  claim tile.has_gloss(highlights, lights, spot, style)
}

proof fn gloss_has_one_more(
  tile: Tile,
  before: Tile,
  highlights: Highlights,
  earlier: Highlights,
  lights: [Light],
  done: Int,
  spot: Spot,
  style: Style,
) {
  require 0 <= done < lights.size, tile.normals == before.normals
  require before.has_gloss(earlier, lights[..done], spot, style)
  require before.has_noted(highlights, earlier, lights[done], spot, style, tile_blocks)
  claim tile.has_gloss(highlights, lights[..done + 1], spot, style)

  prove every index in 0..tile_blocks {
    if has_bit32(spot.wanted, index) {
      is_gloss_of(
        highlights.backlog(index),
        lights[..done + 1],
        spot,
        tile.normals[index],
        index,
        style,
      )
    }
  } by {
    (normals, backlog) = (tile.normals[index], highlights.backlog(index))
    unfold is_noted(backlog, earlier.backlog(index), lights[done], spot, normals, index, style)
    prove every channel in 0..3, k in 0..lanes.count {
      backlog.level(channel, k, style) == gloss_total(
        spot.seen(lights[..done + 1], index, k),
        channel,
        spot.facet(normals, index, k),
        style,
      )
    } by {
      shares.totals_of_one_more(
        lights,
        done,
        spot.walls,
        channel,
        spot.facet(normals, index, k),
        style,
      )
    }
  }
}

proof fn shadow_shades(
  hits: Hits,
  shadow: Shadow,
  light: Light,
  spot: Spot,
  normals: Vectors,
  index: Index,
) {
  require hits.are_of(light, spot, normals, index), shadow.is_of(light, spot)
  require has_bit32(spot.wanted, index), not has_bit32(shadow.covered, index)
  claim hits.without(shadow.hidden[index]).are_shaded(light, spot, normals, index)
}

spec fn scattered(hits: Hits, k: Int, power: u16, look: Look) -> Int {
  require 0 <= k < lanes.count

  share(
    matte_strength(corrected(hits.facing[k], hits.corrections[k]), hits.arriving[k]),
    look.style.bands,
    power,
  )
}

spec fn rounded_up(hits: Hits, k: Int, reached: u32, power: u16, look: Look) -> Int {
  require 0 <= k < lanes.count

  facing = corrected(hits.facing[k], hits.corrections[k])
  rounded_up_share(facing, hits.arriving[k], has_bit32(reached, k), look.style.bands else 1, power)
}
