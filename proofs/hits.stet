// Why the hits have the plain version's numbers, and why a block that's skipped gets no light.
part of hits

// Each lane has the plain version's numbers for this light, on this block's pixels.
pub spec fn Hits.are_of(self, light: Light, spot: Spot, normals: Vectors, index: Int) -> Bool {
  opaque

  every k in 0..lanes.count { @is_lane_of(k, light, spot.facet(normals, index, k)) }
}

// The same, but no light arrives in the lanes that are hidden from it.
pub spec fn Hits.are_shaded(self, light: Light, spot: Spot, normals: Vectors, index: Int) -> Bool {
  opaque

  every k in 0..lanes.count {
    if spot.hides(light, index, k) {
      @arriving[k] == 0
    } else {
      @is_lane_of(k, light, spot.facet(normals, index, k))
    }
  }
}

spec fn Hits.is_lane_of(self, k: Int, light: Light, facet: Facet) -> Bool {
  require 0 <= k < lanes.count

  ray = shares.ray(light, facet.x, facet.y)
  @arriving[k] == shares.arrival(light, facet.x, facet.y)
    and if @arriving[k] > 0 or surely_reaches(light, facet.x, facet.y) {
      corrected(@facing[k], @corrections[k]) == over_length(plain.dot(ray, facet.normal), ray)
        and corrected(@mirrored[k], @corrections[k]) == over_length(mirror(ray, facet.normal), ray)
    }
}

spec fn meets(facing: i16, mirrored: i16, ray: Vector, normal: Vector) -> Bool {
  opaque

  if is_unit(normal) {
    facing == plain.dot(ray, normal) and mirrored == mirror(ray, normal)
  }
}

proof fn sums_are_exact(facing: i16, mirrored: i16, rays: Vectors, normals: Vectors, k: Int) {
  require 0 <= k < lanes.count, facing == dot(rays, normals, k)
  require mirrored == times(facing, normals.z[k]) *% 4 -% (rays.z[k] >> 1)
  claim meets(facing, mirrored, rays.at(k), normals.at(k))

  (ray, normal) = (rays.at(k), normals.at(k))
  if is_unit(normal) {
    bounds.dot_is_within(ray, normal)
    bounds.mirror_is_within(ray, normal)
    prove facing == plain.dot(ray, normal)
    prove mirrored == mirror(ray, normal)
  }
}

// Dividing by the ray's length gives the plain version's numbers.
proof fn lane_is_corrected(hits: Hits, k: Int, ray: Vector, normal: Vector) {
  require 0 <= k < lanes.count,
    is_unit(normal),
    meets(hits.facing[k], hits.mirrored[k], ray, normal)
  require hits.corrections[k] == bounds.correction(square_of(ray))
  claim corrected(hits.facing[k], hits.corrections[k]) == over_length(plain.dot(ray, normal), ray)
  claim corrected(hits.mirrored[k], hits.corrections[k]) == over_length(mirror(ray, normal), ray)

  unfold meets(hits.facing[k], hits.mirrored[k], ray, normal)
  bounds.dot_is_within(ray, normal)
  bounds.mirror_is_within(ray, normal)
  lanes.corrected_is_normalized(hits.facing[k], hits.corrections[k], ray)
  lanes.corrected_is_normalized(hits.mirrored[k], hits.corrections[k], ray)
}

proof fn sun_hits_are_right(sun: Light, spot: Spot, normals: Vectors, index: Int) {
  spec hits = Hits(sun_rays(sun), normals).with_corrections()

  require sun.kind is :sun, are_units(normals)

  claim hits.are_of(sun, spot, normals, index)

  prove every k in 0..lanes.count { hits.is_lane_of(k, sun, spot.facet(normals, index, k)) } by {
    facet = spot.facet(normals, index, k)
    prove sun_rays(sun).direction.at(k) == shares.ray(sun, facet.x, facet.y)
    lane_is_corrected(hits, k, sun_rays(sun).direction.at(k), facet.normal)
  }
}

spec fn are_rays_of(rays: Rays, lamp: TileLamp, index: Int) -> Bool {
  every k in 0..lanes.count {
    rays.has_ray(k, lamp, lamp.x - column_of(index, k), lamp.y - row_of(index, k))
  }
}

proof fn lamp_hits_are_right(
  light: Light,
  lamp: TileLamp,
  spot: Spot,
  rays: Rays,
  normals: Vectors,
  index: Int,
) {
  spec hits = Hits(rays, normals).with_corrections()

  require light.kind is :lamp,
    is_placed(lamp, light, spot),
    are_units(normals),
    are_rays_of(rays, lamp, index)

  claim hits.are_of(light, spot, normals, index)

  prove every k in 0..lanes.count { hits.is_lane_of(k, light, spot.facet(normals, index, k)) } by {
    facet = spot.facet(normals, index, k)
    if rays.arriving[k] > 0 or surely_reaches(light, facet.x, facet.y) {
      lane_is_corrected(hits, k, rays.direction.at(k), facet.normal)
    }
  }
}

proof fn cone_hits_are_right(
  light: Light,
  lamp: TileLamp,
  spot: Spot,
  rays: Rays,
  normals: Vectors,
  index: Int,
) {
  spec hits = Hits { ..Hits(rays, normals), beam_depths: rays.depths(light) }.with_corrections()
    .within_beam(light)

  require light.kind is :cone,
    is_placed(lamp, light, spot),
    are_units(normals),
    are_rays_of(rays, lamp, index)

  claim hits.are_of(light, spot, normals, index)

  prove every k in 0..lanes.count { hits.is_lane_of(k, light, spot.facet(normals, index, k)) } by {
    facet = spot.facet(normals, index, k)
    (x, y) = (lamp.x - column_of(index, k), lamp.y - row_of(index, k))
    unfold lamps.is_ray(rays.direction.at(k), rays.squared_lengths[k], rays.arriving[k], lamp, x, y)
    unfold shares.ray(light, facet.x, facet.y)
    unfold shares.arrival(light, facet.x, facet.y)
    if rays.arriving[k] > 0 or surely_reaches(light, facet.x, facet.y) {
      lane_is_corrected(hits, k, rays.direction.at(k), facet.normal)
      depth_is_corrected(hits.beam_depths[k], hits.corrections[k], rays.direction.at(k))
      unfold shares.beam_share(light.beam(), rays.direction.at(k))
    }
  }
}

// A corrected depth can pass a signed lane's limit, but not an unsigned one's.
proof fn depth_is_corrected(depth: i16, correction: i16, ray: Vector) {
  require depth >= 0, correction == bounds.correction(square_of(ray))
  claim u16.wrap(corrected(depth, correction)) == over_length(depth, ray)
}

// This is the light, as the tile sees it.
spec fn is_placed(lamp: TileLamp, light: Light, spot: Spot) -> Bool {
  light.kind is not :sun
    and lamp.x == light.place().x - spot.left
    and lamp.y == light.place().y - spot.top
    and lamp.radius == light.place().radius
    and lamp.height == light.place().height
}

// The light has no share of any pixel in the block, whichever way that faces.
pub spec fn adds_nothing(light: Light, spot: Spot, index: Int, style: Style) -> Bool {
  opaque

  every k in 0..lanes.count {
    shares.is_unlit(light, spot.left + column_of(index, k), spot.top + row_of(index, k), style)
  }
}

proof fn missed_block_is_unlit(light: Light, lamp: TileLamp, spot: Spot, look: Look, index: Index) {
  spec beam = light.beam()

  require is_placed(lamp, light, spot)
  require (if look.rounds_up { lamp.is_beyond(index) } else { lamp.is_below(look.faintest, index) })
    or (light.kind is :cone
      and (lamp.is_outside(beam.first, index) or lamp.is_outside(beam.second, index)))

  claim adds_nothing(light, spot, index, look.style)

  unfold lamp.is_below(look.faintest, index)
  unfold lamp.is_beyond(index)
  prove every k in 0..lanes.count {
    shares.is_unlit(light, spot.left + column_of(index, k), spot.top + row_of(index, k), look.style)
  } by {
    (x, y) = (spot.left + column_of(index, k), spot.top + row_of(index, k))
    if not look.rounds_up and lamp.is_below(look.faintest, index) {
      shares.faint_is_unlit(light, x, y, look.style, look.faintest)
    } else {
      prove not lights.reaches(light, x, y)
      shares.beyond_reach_is_unlit(light, x, y, look.style)
    }
  }
}
