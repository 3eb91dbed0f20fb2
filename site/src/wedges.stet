// Cuts the canopy along its ribs.
import ./canopy { Canopy }
import ./coloring { Ink, Scheme }
import ./point { Point }
import ./polygon

// A tile, or the part of one that's on a wedge. `tile` is its position among the canopy's tiles.
pub data Piece { tile: Size, ink: Ink, outline: List<Point> }

// The wedges go clockwise, and the first is just to the right of the rib that points up.
pub data Wedge { index: Size, tips: (Point, Point), pieces: List<Piece> }

// The canopy before it's cut, with one piece for each tile.
pub fn paint(canopy: Canopy, scheme: Scheme) -> List<Piece> {
  claim result.size == canopy.tiles.size
  claim every i, piece in result { piece.tile == i }

  List.filled_by(canopy.tiles.size, i => {
    tile = canopy.tiles[i]
    Piece { tile: i, ink: scheme.ink(canopy.settled.grid, tile), outline: tile.outline }
  })
}

pub fn cut(painted: [Piece], hem: [Point]) -> List<Wedge> {
  claim result.size == hem.size

  // Each piece has the ink that its tile has on the whole canopy.
  claim every wedge in result {
    every piece in wedge.pieces { keeps_its_ink(painted, piece) }
  }

  // So a tile that's split between wedges is the same color on each.
  claim every left in result {
    every right in result {
      every a in left.pieces {
        every b in right.pieces { a.tile != b.tile or a.ink == b.ink }
      }
    }
  }

  List.filled_by(hem.size, index => {
    tips = (hem[index], hem[(index + 1) % hem.size])
    Wedge { index, tips, pieces: pieces_within(painted, [Point {}, tips.0, tips.1]) }
  })
}

spec fn keeps_its_ink(painted: [Piece], piece: Piece) -> Bool {
  piece.tile < painted.size and piece.ink == painted[piece.tile].ink
}

fn pieces_within(painted: [Piece], corners: [Point]) -> List<Piece> {
  claim every piece in result { keeps_its_ink(painted, piece) }

  var pieces = List<Piece>()
  for tile, whole in painted {
    outline = polygon.clip(whole.outline, within: corners) else continue
    pieces.push(Piece { tile, ink: whole.ink, outline })
  }

  pieces
}
