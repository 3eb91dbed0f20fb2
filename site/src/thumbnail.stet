// A small picture of the middle of a design.
import ./canopy { grow }
import ./design { Design }
import ./palettes { Palette }
import ./patchwork { Patchwork }
import ./view_box { ViewBox }
import ./wedges { Piece, paint }

// How many diamonds' sides from the hub it shows, unless a touch-up is further out.
const least_radius = 6

// A canopy with the most ribs is the nearest to round, so it best fills a round picture.
const most_ribs = 18

pub data CloseUp { pieces: List<Piece>, radius: F64 = F64(least_radius) }

// It reaches as far out as it must to show every touch-up that's on the canopy. That takes the
// design's own canopy, but with no touch-ups a small one will do, and is far quicker to grow.
pub fn close_up_of(design: Design) -> CloseUp {
  (lines, touch_ups) = (design.lines, design.touch_ups)
  (radius, ribs) = if touch_ups.list.is_empty() {
    (least_radius, most_ribs)
  } else {
    (design.radius, design.frame.ribs)
  }

  canopy = grow(lines.directions, lines.offsets, radius, ribs)
  var close_up = CloseUp { pieces: paint(canopy, design.scheme, touch_ups) }
  for tile in canopy.tiles {
    if touch_ups.ink_of(tile.crossing) is none { continue }
    for corner in tile.outline { close_up.radius = max(close_up.radius, corner.length()) }
  }

  close_up
}

pub view Thumbnail(close_up: CloseUp, palette: Palette) {
  <svg viewBox={ViewBox.square(close_up.radius).attribute()} aria-hidden="true">
    <Patchwork pieces={close_up.pieces} palette={palette}/>
  </svg>
}
