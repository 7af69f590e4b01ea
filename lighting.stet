// Lights a two-dimensional game scene, using each pixel's facing direction to make flat artwork
// look solid.

pub module

import ./lights
import ./plain
import ./surface

pub type Surface = surface.Surface
pub type Coordinate = surface.Coordinate
pub type Extent = surface.Extent
pub type Green = surface.Green
pub type Grid = surface.Grid
pub type WrongSize = surface.WrongSize

pub type Light = lights.Light
pub type Color = lights.Color
pub type Radius = lights.Radius
pub type Height = lights.Height
pub type Intensity = lights.Intensity
pub type Style = lights.Style

// Returns the lit frame, as RGBA bytes in the surface's order.
pub fn render(surface: Surface, lights: [Light], style: Style = Style {}) -> List<u8> {
  plain.render(surface, lights, style)
}
