// Why a tile's lanes hold the plain version's totals.
part of shading

pub proof fn loaded_normals_are_units(
  tile: Tile,
  normals: [u8],
  window: Window,
  spot: Spot,
  green: Green,
) {
  require every index in 0..tile_blocks {
    if has_bit32(spot.wanted, index) {
      are_normals_of(tile.normals[index], window.load(normals, index), green)
    }
  }

  claim spot.has_units(tile.normals)
}

pub proof fn unwanted_gloss_is_clear(
  tile: Tile,
  highlights: Highlights,
  lights: [Light],
  spot: Spot,
  style: Style,
) {
  require highlights.count == 0, tile.has_gloss(highlights, lights, spot, style)
  claim every index in 0..tile_blocks {
    has_bit32(spot.wanted, index) or lanes.is_clear(highlights.totals[index])
  }
}

// The selected blocks below `end` are clear, and the others are as they were.
pub spec fn are_cleared(
  totals: TileTotals,
  before: TileTotals,
  selection: Selection,
  end: Int,
) -> Bool {
  every index in 0..tile_blocks {
    if index < end and has_bit32(selection, index) {
      lanes.is_clear(totals[index])
    } else {
      totals[index] == before[index]
    }
  }
}

pub spec fn is_matte_of(
  matte: Totals,
  lights: [Light],
  spot: Spot,
  normals: Vectors,
  index: Int,
  style: Style,
) -> Bool {
  opaque

  every channel in 0..3 {
    every k in 0..lanes.count {
      matte[channel][k]
        == matte_total(spot.seen(lights, index, k), channel, spot.facet(normals, index, k), style)
    }
  }
}

// The light has been added to the wanted blocks below `end`, and the others are as they were.
spec fn Tile.has_added(
  self,
  first: Tile,
  light: Light,
  spot: Spot,
  style: Style,
  end: Int,
) -> Bool {
  every index in 0..tile_blocks {
    if index < end and has_bit32(spot.wanted, index) {
      is_added(@matte[index], first.matte[index], light, spot, first.normals[index], index, style)
    } else {
      @matte[index] == first.matte[index]
    }
  }
}

spec fn is_added(
  matte: Totals,
  before: Totals,
  light: Light,
  spot: Spot,
  normals: Vectors,
  index: Int,
  style: Style,
) -> Bool {
  opaque

  every channel in 0..3 {
    every k in 0..lanes.count {
      facet = spot.facet(normals, index, k)
      added = if spot.hides(light, index, k) {
        0
      } else {
        matte_share(light, channel, facet, style)
      }

      matte[channel][k] == min(before[channel][k] + added, 65_535)
    }
  }
}

proof fn scattering_adds(
  matte: Totals,
  before: Totals,
  hits: Hits,
  light: Light,
  spot: Spot,
  normals: Vectors,
  index: Int,
  look: Look,
) {
  require hits.are_shaded(light, spot, normals, index), not look.rounds_up
  require every channel in 0..3 {
    every k in 0..lanes.count {
      matte[channel][k]
        == min(before[channel][k] + hits.scattered(k, power_of(light)[channel], look), 65_535)
    }
  }

  claim is_added(matte, before, light, spot, normals, index, look.style)
}

proof fn rounding_up_adds(
  matte: Totals,
  before: Totals,
  hits: Hits,
  reached: u32,
  light: Light,
  spot: Spot,
  normals: Vectors,
  index: Int,
  look: Look,
) {
  require hits.are_shaded(light, spot, normals, index), look.rounds_up
  require are_reached(reached, light, spot, index)
  require every channel in 0..3, k in 0..lanes.count {
    added = hits.rounded_up(k, reached, power_of(light)[channel], look)
    matte[channel][k] == min(before[channel][k] + added, 65_535)
  }

  claim is_added(matte, before, light, spot, normals, index, look.style)
}

// There's a bit for each lane that the light reaches, and isn't hidden from.
spec fn are_reached(reached: u32, light: Light, spot: Spot, index: Int) -> Bool {
  opaque

  every k in 0..lanes.count {
    has_bit32(reached, k)
      == (surely_reaches(light, spot.left + column_of(index, k), spot.top + row_of(index, k))
        and not spot.hides(light, index, k))
  }
}

proof fn unhidden_lanes_are_reached(shadow: Shadow, light: Light, spot: Spot, index: Index) {
  require spot.is_near(light), shadow.is_of(light, spot)
  require has_bit32(spot.wanted, index), not has_bit32(shadow.covered, index)
  claim are_reached(
    reach.lanes_reached(light, spot, index) & ~shadow.hidden[index],
    light,
    spot,
    index,
  )
}

proof fn nothing_is_added(tile: Tile, light: Light, spot: Spot, shadow: Shadow, style: Style) {
  require shadow.is_of(light, spot)
  claim every index in 0..tile_blocks {
    if adds_nothing(light, spot, index, style) or has_bit32(spot.wanted & shadow.covered, index) {
      is_added(tile.matte[index], tile.matte[index], light, spot, tile.normals[index], index, style)
    }
  }
}

proof fn matte_has_one_more(
  tile: Tile,
  before: Tile,
  lights: [Light],
  done: Int,
  spot: Spot,
  style: Style,
) {
  require 0 <= done < lights.size, tile.normals == before.normals
  require before.has_matte(lights[..done], spot, style)
  require tile.has_added(before, lights[done], spot, style, tile_blocks)
  claim tile.has_matte(lights[..done + 1], spot, style)

  prove every index in 0..tile_blocks {
    if has_bit32(spot.wanted, index) {
      is_matte_of(tile.matte[index], lights[..done + 1], spot, tile.normals[index], index, style)
    }
  } by {
    normals = tile.normals[index]
    prove every channel in 0..3, k in 0..lanes.count {
      tile.matte[index][channel][k] == matte_total(
        spot.seen(lights[..done + 1], index, k),
        channel,
        spot.facet(normals, index, k),
        style,
      )
    } by {
      shares.totals_of_one_more(
        lights,
        done,
        spot.walls,
        channel,
        spot.facet(normals, index, k),
        style,
      )
    }
  }
}

pub spec fn is_gloss_of(
  backlog: Backlog,
  lights: [Light],
  spot: Spot,
  normals: Vectors,
  index: Int,
  style: Style,
) -> Bool {
  opaque

  every channel in 0..3, k in 0..lanes.count {
    backlog.level(channel, k, style)
      == gloss_total(spot.seen(lights, index, k), channel, spot.facet(normals, index, k), style)
  }
}

spec fn Tile.has_noted(
  self,
  highlights: Highlights,
  earlier: Highlights,
  light: Light,
  spot: Spot,
  style: Style,
  end: Int,
) -> Bool {
  every index in 0..tile_blocks {
    if index < end and has_bit32(spot.wanted, index) {
      is_noted(
        highlights.backlog(index),
        earlier.backlog(index),
        light,
        spot,
        @normals[index],
        index,
        style,
      )
    } else {
      highlights.backlog(index) == earlier.backlog(index)
    }
  }
}

spec fn is_noted(
  backlog: Backlog,
  before: Backlog,
  light: Light,
  spot: Spot,
  normals: Vectors,
  index: Int,
  style: Style,
) -> Bool {
  opaque

  every channel in 0..3, k in 0..lanes.count {
    facet = spot.facet(normals, index, k)
    added = if spot.hides(light, index, k) { 0 } else { gloss_share(light, channel, facet, style) }
    backlog.level(channel, k, style) == min(before.level(channel, k, style) + added, 65_535)
  }
}

proof fn noting_adds(
  backlog: Backlog,
  before: Backlog,
  hits: Hits,
  light: Light,
  spot: Spot,
  normals: Vectors,
  index: Int,
  look: Look,
) {
  spec tag = tag_for(power_of(light), look)

  require hits.are_shaded(light, spot, normals, index)
  require every channel in 0..3, k in 0..lanes.count {
    mirrored_z = corrected(hits.mirrored[k], hits.corrections[k])
    added = glint_share(mirrored_z, hits.arriving[k], power_in(tag, channel), look.style)
    backlog.level(channel, k, look.style)
      == min(before.level(channel, k, look.style) + added, 65_535)
  }

  claim is_noted(backlog, before, light, spot, normals, index, look.style)

  prove every channel in 0..3, k in 0..lanes.count {
    glint_share(
      corrected(hits.mirrored[k], hits.corrections[k]),
      hits.arriving[k],
      power_in(tag, channel),
      look.style,
    )
      == if spot.hides(light, index, k) {
        0
      } else {
        gloss_share(light, channel, spot.facet(normals, index, k), look.style)
      }
  } by {
    unfold hits.are_shaded(light, spot, normals, index)
    prove power_in(tag, channel) == shares.gloss_power(light, channel, look.style)
  }
}

proof fn nothing_is_noted(
  tile: Tile,
  highlights: Highlights,
  light: Light,
  spot: Spot,
  shadow: Shadow,
  style: Style,
) {
  require shadow.is_of(light, spot)
  claim every index in 0..tile_blocks {
    if adds_nothing(light, spot, index, style) or has_bit32(spot.wanted & shadow.covered, index) {
      is_noted(
        highlights.backlog(index),
        highlights.backlog(index),
        light,
        spot,
        tile.normals[index],
        index,
        style,
      )
    }
  }
}

pub proof fn clear_highlights_have_no_lights(
  tile: Tile,
  highlights: Highlights,
  lights: [Light],
  spot: Spot,
  style: Style,
) {
  require highlights.is_clear(), lights.size == 0
  claim tile.has_gloss(highlights, lights, spot, style)
}

proof fn flushing_keeps_gloss(
  tile: Tile,
  highlights: Highlights,
  earlier: Highlights,
  lights: [Light],
  spot: Spot,
  style: Style,
) {
  require tile.has_gloss(earlier, lights, spot, style), highlights.count == 0
  require every index in 0..tile_blocks, channel in 0..3, k in 0..lanes.count {
    highlights.totals[index][channel][k] == earlier.backlog(index).level(channel, k, style)
  }

  claim tile.has_gloss(highlights, lights, spot, style)
}

proof fn gloss_has_one_more(
  tile: Tile,
  before: Tile,
  highlights: Highlights,
  earlier: Highlights,
  lights: [Light],
  done: Int,
  spot: Spot,
  style: Style,
) {
  require 0 <= done < lights.size, tile.normals == before.normals
  require before.has_gloss(earlier, lights[..done], spot, style)
  require before.has_noted(highlights, earlier, lights[done], spot, style, tile_blocks)
  claim tile.has_gloss(highlights, lights[..done + 1], spot, style)

  prove every index in 0..tile_blocks {
    if has_bit32(spot.wanted, index) {
      is_gloss_of(
        highlights.backlog(index),
        lights[..done + 1],
        spot,
        tile.normals[index],
        index,
        style,
      )
    }
  } by {
    (normals, backlog) = (tile.normals[index], highlights.backlog(index))
    unfold is_noted(backlog, earlier.backlog(index), lights[done], spot, normals, index, style)
    prove every channel in 0..3, k in 0..lanes.count {
      backlog.level(channel, k, style) == gloss_total(
        spot.seen(lights[..done + 1], index, k),
        channel,
        spot.facet(normals, index, k),
        style,
      )
    } by {
      shares.totals_of_one_more(
        lights,
        done,
        spot.walls,
        channel,
        spot.facet(normals, index, k),
        style,
      )
    }
  }
}

spec fn meets(facing: i16, mirrored: i16, ray: Vector, normal: Vector) -> Bool {
  opaque

  if is_unit(normal) {
    facing == plain.dot(ray, normal) and mirrored == mirror(ray, normal)
  }
}

proof fn sums_are_exact(facing: i16, mirrored: i16, rays: Vectors, normals: Vectors, k: Int) {
  require 0 <= k < lanes.count, facing == dot(rays, normals, k)
  require mirrored == times(facing, normals.z[k]) *% 4 -% (rays.z[k] >> 1)
  claim meets(facing, mirrored, rays.at(k), normals.at(k))

  (ray, normal) = (rays.at(k), normals.at(k))
  if is_unit(normal) {
    bounds.dot_is_within(ray, normal)
    bounds.mirror_is_within(ray, normal)
    prove facing == plain.dot(ray, normal)
    prove mirrored == mirror(ray, normal)
  }
}

// Each lane has the plain version's numbers for this light, on this block's pixels.
pub spec fn Hits.are_of(self, light: Light, spot: Spot, normals: Vectors, index: Int) -> Bool {
  opaque

  every k in 0..lanes.count { @is_lane_of(k, light, spot.facet(normals, index, k)) }
}

// The same, but no light arrives in the lanes that are hidden from it.
spec fn Hits.are_shaded(self, light: Light, spot: Spot, normals: Vectors, index: Int) -> Bool {
  opaque

  every k in 0..lanes.count {
    if spot.hides(light, index, k) {
      @arriving[k] == 0
    } else {
      @is_lane_of(k, light, spot.facet(normals, index, k))
    }
  }
}

proof fn shadow_shades(
  hits: Hits,
  shadow: Shadow,
  light: Light,
  spot: Spot,
  normals: Vectors,
  index: Index,
) {
  require hits.are_of(light, spot, normals, index), shadow.is_of(light, spot)
  require has_bit32(spot.wanted, index), not has_bit32(shadow.covered, index)
  claim hits.without(shadow.hidden[index]).are_shaded(light, spot, normals, index)
}

spec fn Hits.is_lane_of(self, k: Int, light: Light, facet: Facet) -> Bool {
  require 0 <= k < lanes.count

  ray = shares.ray(light, facet.x, facet.y)
  @arriving[k] == shares.arrival(light, facet.x, facet.y)
    and if @arriving[k] > 0 or surely_reaches(light, facet.x, facet.y) {
      corrected(@facing[k], @corrections[k]) == over_length(plain.dot(ray, facet.normal), ray)
        and corrected(@mirrored[k], @corrections[k]) == over_length(mirror(ray, facet.normal), ray)
    }
}

// Dividing by the ray's length gives the plain version's numbers.
proof fn lane_is_corrected(hits: Hits, k: Int, ray: Vector, normal: Vector) {
  require 0 <= k < lanes.count,
    is_unit(normal),
    meets(hits.facing[k], hits.mirrored[k], ray, normal)
  require hits.corrections[k] == bounds.correction(square_of(ray))
  claim corrected(hits.facing[k], hits.corrections[k]) == over_length(plain.dot(ray, normal), ray)
  claim corrected(hits.mirrored[k], hits.corrections[k]) == over_length(mirror(ray, normal), ray)

  unfold meets(hits.facing[k], hits.mirrored[k], ray, normal)
  bounds.dot_is_within(ray, normal)
  bounds.mirror_is_within(ray, normal)
  lanes.corrected_is_normalized(hits.facing[k], hits.corrections[k], ray)
  lanes.corrected_is_normalized(hits.mirrored[k], hits.corrections[k], ray)
}

proof fn sun_hits_are_right(sun: Light, spot: Spot, normals: Vectors, index: Int) {
  spec hits = Hits(sun_rays(sun), normals).with_corrections()

  require sun.kind is :sun, are_units(normals)

  claim hits.are_of(sun, spot, normals, index)

  prove every k in 0..lanes.count { hits.is_lane_of(k, sun, spot.facet(normals, index, k)) } by {
    facet = spot.facet(normals, index, k)
    prove sun_rays(sun).direction.at(k) == shares.ray(sun, facet.x, facet.y)
    lane_is_corrected(hits, k, sun_rays(sun).direction.at(k), facet.normal)
  }
}

spec fn are_rays_of(rays: Rays, lamp: TileLamp, index: Int) -> Bool {
  every k in 0..lanes.count {
    rays.has_ray(k, lamp, lamp.x - column_of(index, k), lamp.y - row_of(index, k))
  }
}

proof fn lamp_hits_are_right(
  light: Light,
  lamp: TileLamp,
  spot: Spot,
  rays: Rays,
  normals: Vectors,
  index: Int,
) {
  spec hits = Hits(rays, normals).with_corrections()

  require light.kind is :lamp,
    is_placed(lamp, light, spot),
    are_units(normals),
    are_rays_of(rays, lamp, index)

  claim hits.are_of(light, spot, normals, index)

  prove every k in 0..lanes.count { hits.is_lane_of(k, light, spot.facet(normals, index, k)) } by {
    facet = spot.facet(normals, index, k)
    if rays.arriving[k] > 0 or surely_reaches(light, facet.x, facet.y) {
      lane_is_corrected(hits, k, rays.direction.at(k), facet.normal)
    }
  }
}

proof fn cone_hits_are_right(
  light: Light,
  lamp: TileLamp,
  spot: Spot,
  rays: Rays,
  normals: Vectors,
  index: Int,
) {
  spec hits = Hits { ..Hits(rays, normals), beam_depths: rays.depths(light) }.with_corrections()
    .within_beam(light)

  require light.kind is :cone,
    is_placed(lamp, light, spot),
    are_units(normals),
    are_rays_of(rays, lamp, index)

  claim hits.are_of(light, spot, normals, index)

  prove every k in 0..lanes.count { hits.is_lane_of(k, light, spot.facet(normals, index, k)) } by {
    facet = spot.facet(normals, index, k)
    (x, y) = (lamp.x - column_of(index, k), lamp.y - row_of(index, k))
    unfold lamps.is_ray(rays.direction.at(k), rays.squared_lengths[k], rays.arriving[k], lamp, x, y)
    unfold shares.ray(light, facet.x, facet.y)
    unfold shares.arrival(light, facet.x, facet.y)
    if rays.arriving[k] > 0 or surely_reaches(light, facet.x, facet.y) {
      lane_is_corrected(hits, k, rays.direction.at(k), facet.normal)
      depth_is_corrected(hits.beam_depths[k], hits.corrections[k], rays.direction.at(k))
      unfold shares.beam_share(light.beam(), rays.direction.at(k))
    }
  }
}

// A corrected depth can pass a signed lane's limit, but not an unsigned one's.
proof fn depth_is_corrected(depth: i16, correction: i16, ray: Vector) {
  require depth >= 0, correction == bounds.correction(square_of(ray))
  claim u16.wrap(corrected(depth, correction)) == over_length(depth, ray)
}

// This is the light, as the tile sees it.
spec fn is_placed(lamp: TileLamp, light: Light, spot: Spot) -> Bool {
  light.kind is not :sun
    and lamp.x == light.place().x - spot.left
    and lamp.y == light.place().y - spot.top
    and lamp.radius == light.place().radius
    and lamp.height == light.place().height
}

// The light has no share of any pixel in the block, whichever way that faces.
spec fn adds_nothing(light: Light, spot: Spot, index: Int, style: Style) -> Bool {
  opaque

  every k in 0..lanes.count {
    shares.is_unlit(light, spot.left + column_of(index, k), spot.top + row_of(index, k), style)
  }
}

proof fn missed_block_is_unlit(light: Light, lamp: TileLamp, spot: Spot, look: Look, index: Index) {
  spec beam = light.beam()

  require is_placed(lamp, light, spot)
  require (if look.rounds_up { lamp.is_beyond(index) } else { lamp.is_below(look.faintest, index) })
    or (light.kind is :cone
      and (lamp.is_outside(beam.first, index) or lamp.is_outside(beam.second, index)))

  claim adds_nothing(light, spot, index, look.style)

  unfold lamp.is_below(look.faintest, index)
  unfold lamp.is_beyond(index)
  prove every k in 0..lanes.count {
    shares.is_unlit(light, spot.left + column_of(index, k), spot.top + row_of(index, k), look.style)
  } by {
    (x, y) = (spot.left + column_of(index, k), spot.top + row_of(index, k))
    if not look.rounds_up and lamp.is_below(look.faintest, index) {
      shares.faint_is_unlit(light, x, y, look.style, look.faintest)
    } else {
      prove not lights.reaches(light, x, y)
      shares.beyond_reach_is_unlit(light, x, y, look.style)
    }
  }
}

spec fn Hits.scattered(self, k: Int, power: u16, look: Look) -> Int {
  require 0 <= k < lanes.count

  share(
    matte_strength(corrected(@facing[k], @corrections[k]), @arriving[k]),
    look.style.bands,
    power,
  )
}

spec fn Hits.rounded_up(self, k: Int, reached: u32, power: u16, look: Look) -> Int {
  require 0 <= k < lanes.count

  facing = corrected(@facing[k], @corrections[k])
  rounded_up_share(facing, @arriving[k], has_bit32(reached, k), look.style.bands else 1, power)
}
