// Lights a two-dimensional game scene, using each pixel's facing direction to make flat artwork
// look solid.

pub module

import ./average { is_brightness }
import ./fast
import ./lights
import ./meter
import ./model { is_frame }
import ./plain
import ./surface
import ./walls

pub type Surface = surface.Surface
pub type Coordinate = surface.Coordinate
pub type Extent = surface.Extent
pub type Green = surface.Green
pub type Grid = surface.Grid
pub type WrongSize = surface.WrongSize

pub type Light = lights.Light
pub type Kind = lights.Kind
pub type Color = lights.Color
pub type Radius = lights.Radius
pub type Height = lights.Height
pub type Intensity = lights.Intensity
pub type Degrees = lights.Degrees
pub type Spread = lights.Spread
pub type Elevation = lights.Elevation
pub type Percent = lights.Percent
pub type Polish = lights.Polish
pub type Bands = lights.Bands
pub type Style = lights.Style

pub type Wall = walls.Wall
pub type Span = walls.Span

// Returns the lit frame, as RGBA bytes in the surface's order. A light gives nothing to the pixels
// that a wall hides from it.
pub fn render(
  surface: Surface,
  lights: [Light],
  style: Style = Style {},
  walls: [Wall] = [],
) -> List<u8> {
  claim same as plain.render
  claim is_frame(result, surface, lights, style, walls)
  claim never panics
  claim terminates

  var frame = List.filled(surface.colors.size, u8(0))
  fast.render_into(edit frame, surface, lights, style, walls)
  frame
}

// Like `render`, but overwrites a frame that the caller keeps, which saves allocating one each
// time. If the frame is the wrong size, it's left alone.
pub fn render_into(
  edit frame: [u8],
  surface: Surface,
  lights: [Light],
  style: Style = Style {},
  walls: [Wall] = [],
) fails WrongSize {
  claim fails == (old frame.size != surface.colors.size)
  claim if fails { frame == old frame }
  claim if succeeds { frame == render(surface, lights, style, walls) }
  claim never panics
  claim terminates

  expected = surface.colors.size
  if frame.size != expected { fail WrongSize { grid: :frame, expected, found: frame.size } }
  fast.render_into(edit frame, surface, lights, style, walls)
}

// How brightly lit a character is, from 0 for pitch dark to 255 for full white light. That's the
// average brightness that its sprite would have if it were painted matte white, with each pixel
// counting by its alpha. Returns none if every pixel is transparent.
pub fn brightness(
  character: Surface,
  lights: [Light],
  style: Style = Style {},
  walls: [Wall] = [],
) -> u8? {
  claim same as plain.brightness
  claim is_brightness(result, character, lights, style, walls)
  claim never panics
  claim terminates

  meter.brightness(character, lights, style, walls)
}
