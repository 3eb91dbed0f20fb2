// A small picture of the middle of a design.
import ./canopy { grow }
import ./design { Design }
import ./palettes { Palette }
import ./patchwork { Patchwork }
import ./wedges { Piece, paint }

const least_radius = 6

pub data Middle { pieces: List<Piece>, radius: F64 = F64(least_radius) }

// It reaches as far out as it must to show every touch-up that's on the canopy.
pub fn middle_of(design: Design) -> Middle {
  (lines, touch_ups) = (design.lines, design.touch_ups)
  if touch_ups.list.is_empty() {
    return Middle {
      pieces: paint(grow(lines.directions, lines.offsets, least_radius, 18), design.scheme),
    }
  }

  canopy = grow(lines.directions, lines.offsets, design.radius, design.frame.ribs)
  var middle = Middle { pieces: paint(canopy, design.scheme, touch_ups) }
  for tile in canopy.tiles {
    if touch_ups.ink_of(tile.crossing) is none { continue }
    for corner in tile.outline { middle.radius = max(middle.radius, corner.length()) }
  }

  middle
}

pub view Thumbnail(middle: Middle, palette: Palette) {
  radius = middle.radius

  <svg viewBox="{-radius} {-radius} {2.0 * radius} {2.0 * radius}" aria-hidden="true">
    <Patchwork pieces={middle.pieces} palette={palette}/>
  </svg>
}
