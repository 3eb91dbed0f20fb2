// A small picture of the middle of a design.
import ./canopy { grow }
import ./design { Design }
import ./palettes { Palette }
import ./patchwork { Patchwork }
import ./wedges { Piece, paint }

const radius = 6

pub fn middle_of(design: Design) -> List<Piece> {
  paint(grow(design.lines.directions, design.lines.offsets, radius, 18), design.scheme)
}

pub view Thumbnail(pieces: [Piece], palette: Palette) {
  <svg viewBox="{-radius} {-radius} {2 * radius} {2 * radius}" aria-hidden="true">
    <Patchwork pieces={pieces} palette={palette}/>
  </svg>
}
