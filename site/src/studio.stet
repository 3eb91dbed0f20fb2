// The design that's open, and all that follows from it, for the views to read. editor.stet
// changes it.
import ./blur
import ./canopy as canopies
import ./color_key as color_keys
import ./editor
import ./wedges { cut, paint }

pub live design = editor.design

// Each part has a live value of its own, so that a new color doesn't regrow the tiles.
pub live lines = @design.lines
pub live radius = @design.radius
pub live frame = @design.frame
live ribs = @frame.ribs
pub live scheme = @design.scheme
pub live palette = @design.palette
pub live touch_ups = @design.touch_ups

pub live canopy = canopies.grow(@lines.directions, @lines.offsets, @radius, @ribs)
pub live painted = paint(@canopy, @scheme, @touch_ups)
pub live wedges = cut(@painted, @canopy.hem)
pub live color_key = color_keys.entries(@canopy, @painted, @scheme.mode, @touch_ups)
pub live rings = blur.rings(@painted, @palette, @canopy.radius, count: 2 * @radius)
