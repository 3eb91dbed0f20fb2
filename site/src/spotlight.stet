// What's being pointed at, which both the loom and the canopy pick out.
import ./point { Point }
import ./polygon
import ./studio

var pointed_family: Size? = none

// A place is kept, and not a tile, since the tiles can regrow under the pointer.
var pointed_place: Point? = none

// The family may have gone, if the directions have changed since.
pub live family = if @pointed_family is some(it) and it < studio.lines.directions.count {
  some(it)
} else {
  none
}

pub live tile = if @pointed_place is some(place) {
  studio.canopy.tiles.first_where(tile => polygon.contains(tile.outline, place))
} else {
  none
}

pub fn light_family(family: Size?) { @pointed_family = family }

// A family would hide the diamond's lines, and may still be lit by the keyboard or the mouse.
pub fn point_at(place: Point?) {
  @pointed_place = place
  if place is not none { @pointed_family = none }
}
