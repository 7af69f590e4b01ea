// What a lit frame is, byte by byte, in terms of plain.stet's formulas. The plain version and the
// fast one are each proved to give this.
part proofs/model

import ./lights { Light, Style }
import ./plain { Channel, Pixel, gloss_light, matte_light, shown }
import ./proofs/shares { facet_of, gloss_share, gloss_total, matte_share, matte_total }
import ./surface { Surface }
import ./tiles { Area, may_reach, reaching }
import ./wall_search { are_enough }
import ./walls { Wall, unhidden }

pub spec fn is_frame(
  frame: [u8],
  surface: Surface,
  lights: [Light],
  style: Style,
  walls: [Wall],
) -> Bool {
  frame.size == surface.colors.size
    and every at in 0..frame.size { frame[at] == frame_byte(surface, lights, style, walls, at) }
}

// Red, green and blue are lit by the lights that aren't hidden, and alpha is copied.
pub spec fn frame_byte(
  surface: Surface,
  lights: [Light],
  style: Style,
  walls: [Wall],
  at: Int,
) -> u8 {
  opaque

  require 0 <= at < surface.colors.size

  if at % 4 == 3 { return surface.colors[at] }
  pixel = pixel_of(surface, at / 4)
  lit_byte(surface.colors[at], at % 4, pixel, unhidden(lights, pixel.x, pixel.y, walls), style)
}

// Pixels are numbered row by row from the top.
pub spec fn pixel_of(surface: Surface, index: Int) -> Pixel {
  opaque

  require 0 <= 4 * index < surface.colors.size

  at = 4 * index
  Pixel {
    x: surface.left + index % surface.width,
    y: surface.top + index / surface.width,
    normal: [surface.normals[at], surface.normals[at + 1], surface.normals[at + 2]],
    green: surface.green,
  }
}

pub spec fn lit_byte(
  paint: u8,
  channel: Channel,
  pixel: Pixel,
  lights: [Light],
  style: Style,
) -> u8 {
  shown(
    paint,
    style.ambient[channel],
    min(lights.sum(light => matte_light(light, channel, pixel, style)), 65_535),
    min(lights.sum(light => gloss_light(light, channel, pixel, style)), 65_535),
  )
}
