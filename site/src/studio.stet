// The design that's open, and what follows from it.
import ./blur
import ./canopy as canopies
import ./color_key as color_keys
import ./design { Design, Lines }
import ./frame { Frame }
import ./wedges { cut, paint }

pub var design = Design {}

// Each part has a live value of its own, so that a new color doesn't regrow the tiles.
pub live lines = @design.lines
pub live radius = @design.radius
pub live frame = @design.frame
live ribs = @frame.ribs
pub live scheme = @design.scheme
pub live palette = @design.palette

pub live canopy = canopies.grow(@lines.directions, @lines.offsets, @radius, @ribs)
pub live painted = paint(@canopy, @scheme)
pub live wedges = cut(@painted, @canopy.hem)
pub live color_key = color_keys.entries(@painted, @scheme.mode, @lines.directions)
pub live rings = blur.rings(@painted, @palette, @canopy.radius, count: 2 * @radius)

pub fn change(design: Design) { @design = design }

pub fn set_lines(lines: Lines) { change(Design { ..@design, lines }) }
pub fn set_frame(frame: Frame) { change(Design { ..@design, frame }) }
