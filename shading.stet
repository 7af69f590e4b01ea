// Adds up the light on one tile, a block at a time. plain.stet explains the formulas.
import ./blocks { Index, Selection, Window, tile_blocks }
import ./highlights { Highlights, tag_for }
import ./lamps { Axes, Lamp, Lead, Rays }
import ./lanes { Row, Totals, UnsignedRow, Vectors, corrected, length_correction, scale, times }
import ./lights { Color, Light, Style }
import ./surface { Green }

// The way that a block's pixels face, and the light that they've scattered so far.
pub data Block { normals: Vectors = Vectors {}, matte: Totals = [[0; lanes.count]; 3] }

// A tile is small enough to stay in the first-level cache while all of its lights are added.
pub data Tile { blocks: [Block; tile_blocks] }

pub inline fn Tile.new() -> Tile { Tile { blocks: [Block {}; tile_blocks] } }

// Where a tile is in the world, and which of its blocks are wanted.
pub data Spot { left: Int, top: Int, wanted: Selection }

// A style, as the lanes use it. `half_bands` is twice the number of bands, or 0 for smooth light.
// A lamp adds nothing where 1 - distance² / radius² is below `faintest`, in Q16.
pub data Look {
  ambient: Color,
  shine: u8,
  rim: i16,
  polish_gain: u16,
  half_bands: u16,
  band_size: u16,
  faintest: u16,
}

pub fn Look.new(style: Style) -> Look {
  bands = style.bands else 0
  Look {
    ambient: style.ambient,
    shine: u8(style.shine),
    rim: i16(16_383 - 16_383 / style.polish),
    polish_gain: u16(4 * style.polish),
    half_bands: u16(2 * bands),
    band_size: u16(65_535 / max(bands, 1)),
    faintest: if bands == 0 { 256 } else { u16(((1 << 31) / bands).isqrt()) },
  }
}

pub simd fn Tile.load_normals(
  edit self,
  normals: [u8],
  window: Window,
  selection: Selection,
  green: Green,
) {
  y_scale: i16 = if green is :up { -128 } else { 128 }
  blocks.each_of(selection, index => {
    window.prefetch_next(normals, index)
    pixels = window.load(normals, index)
    edit unit = @blocks[index].normals
    for k in 0..lanes.count {
      x = (i16.wrap(pixels.red_green[k] & 255) -% 128) *% 128
      y = (i16.wrap(pixels.red_green[k] >> 8) -% 128) *% y_scale
      z = i16.wrap((pixels.blue_alpha[k] & 255).saturating_sub(128)) *% 128

      // Doubling a y of 1 wraps to -1, which has the same square.
      correction = length_correction(x +% x, y +% y, z +% z)
      unit.x[k] = corrected(x, correction)
      unit.y[k] = corrected(y, correction)
      unit.z[k] = corrected(z, correction)
    }
  })
}

// Adds lights without their highlights. Each must be one that may reach the tile.
pub simd fn Tile.add_matte(edit self, lights: [Light], spot: Spot, look: Look) {
  var axes = Axes()
  for light in lights {
    power = power_of(light)
    each_lit(light, spot, look, edit axes, (index, rays) => {
      @blocks[index].scatter(@blocks[index].dots(rays), rays, power, look)
    })
  }
}

// Like `add_matte`, and adds their highlights too.
pub simd fn Tile.add_shiny(
  edit self,
  lights: [Light],
  spot: Spot,
  look: Look,
  edit highlights: Highlights,
) {
  var axes = Axes()
  for light in lights {
    power = power_of(light)
    tag = tag_for(power, look)
    if not highlights.has_room_for_a_light() { highlights.flush(look) }
    each_lit(light, spot, look, edit axes, (index, rays) => {
      edit block = @blocks[index]
      dots = block.dots(rays)
      highlights.note(index, tag, rays, dots, block.normals.z, look)
      block.scatter(dots, rays, power, look)
    })
  }

  highlights.flush(look)
}

// A light's red, green and blue at full strength.
inline fn power_of(light: Light) -> [u16; 3] {
  var power = [u16(0); 3]
  for channel in 0..3 {
    power[channel] = u16(16 * u32(light.color[channel]) * u32(light.intensity) / 100)
  }

  power
}

// Visits each wanted block that the light may show in, with its rays.
inline fn each_lit(light: Light, spot: Spot, look: Look, edit axes: Axes, shade: fn(Index, Rays)) {
  if light.kind is :sun {
    rays = sun_rays(light)
    blocks.each_of(spot.wanted, index => shade(index, rays))
    return
  }

  lamp = Lamp(light, spot.left, spot.top)
  var reached = spot.wanted & lamp.blocks_within(look.faintest)
  if light.kind is :cone {
    reached &= lamp.blocks_inside(light.components[0], light.components[1])
    reached &= lamp.blocks_inside(light.components[2], light.components[3])
  }

  // Each call gets its own copy of the loops, with the lead built in.
  match lamp.lead() {
    :columns => each_traced(light, lamp, :columns, reached, edit axes, shade)
    :rows => each_traced(light, lamp, :rows, reached, edit axes, shade)
    :mixed => each_traced(light, lamp, :mixed, reached, edit axes, shade)
  }
}

inline fn each_traced(
  light: Light,
  lamp: Lamp,
  lead: Lead,
  reached: Selection,
  edit axes: Axes,
  shade: fn(Index, Rays),
) {
  axes.set(lamp, lead)
  if light.kind is :cone {
    blocks.each_overlapped(reached, index => {
      var rays = axes.rays(index, lamp, lead)
      rays.narrow_to_beam(light)
      rays
    }, shade)
  } else {
    blocks.each_overlapped(reached, index => axes.rays(index, lamp, lead), shade)
  }
}

inline fn sun_rays(sun: Light) -> Rays {
  (x, y, z) = (sun.components[0], sun.components[1], sun.components[2])
  Rays {
    direction: Vectors { x: [x; lanes.count], y: [y; lanes.count], z: [z; lanes.count] },
    correction: [length_correction(x, y, z); lanes.count],
    arriving: [65_535; lanes.count],
  }
}

inline fn Block.dots(self, rays: Rays) -> Row {
  (ray, normal) = (rays.direction, @normals)
  var dots: Row = [0; lanes.count]
  for k in 0..lanes.count {
    dots[k] =
      times(ray.x[k], normal.x[k]) +% times(ray.y[k], normal.y[k]) +% times(ray.z[k], normal.z[k])
  }

  dots
}

inline fn Block.scatter(edit self, dots: Row, rays: Rays, power: [u16; 3], look: Look) {
  var strength: UnsignedRow = [0; lanes.count]
  for k in 0..lanes.count {
    facing = corrected(dots[k], rays.correction[k])
    strength[k] = scale(u16(facing.clamp(0, 16_383)) << 2, rays.arriving[k])
  }

  accumulate(edit @matte, strength, power, look)
}

pub inline fn accumulate(edit totals: Totals, strength: UnsignedRow, power: [u16; 3], look: Look) {
  var banded = strength
  if look.half_bands > 0 {
    for k in 0..lanes.count {
      banded[k] = u16((u32(scale(strength[k], look.half_bands)) + 1) >> 1) *% look.band_size
    }
  }

  for channel in 0..3 {
    for k in 0..lanes.count {
      totals[channel][k] = totals[channel][k].saturating_add(scale(banded[k], power[channel]))
    }
  }
}
