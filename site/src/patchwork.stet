// The drawing of a set of pieces, which every picture of the parasol is made of.
import ./coloring { Ink }
import ./palettes { Palette }
import ./paths
import ./wedges { Piece }

pub view Patchwork(pieces: [Piece], palette: Palette) {
  <g class="patchwork">
    for ink in Ink.all {
      <path data-ink={ink.letter} fill={palette.color(ink)} d={paths.of_ink(pieces, ink)}/>
    }
  </g>
}
