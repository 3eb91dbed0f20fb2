// Cuts the canopy along its ribs.
import ./canopy { Canopy }
import ./coloring { Ink, Scheme }
import ./grid { once_if }
import ./point { Point }
import ./polygon
import ./touch_ups { TouchUps }

// A tile, or the part of one that's on a wedge. `tile` is its position among the canopy's tiles.
pub data Piece { tile: Size, ink: Ink, outline: List<Point> }

// The wedges go clockwise, and the first is just to the right of the rib that points up.
pub data Wedge { index: Size, tips: (Point, Point), pieces: List<Piece> }

// The canopy before it's cut, with one piece for each tile. A touch-up changes only its own tile's
// ink.
pub fn paint(canopy: Canopy, scheme: Scheme, touch_ups: TouchUps = TouchUps()) -> List<Piece> {
  claim result.size == canopy.tiles.size
  claim every i, piece in result {
    piece.tile == i
      and piece.ink
        == (touch_ups.ink_of(canopy.tiles[i].crossing)
          else scheme.ink(canopy.settled.grid, canopy.tiles[i]))
      and identical(piece.outline, canopy.tiles[i].outline)
  }

  List.filled_by(canopy.tiles.size, i => {
    tile = canopy.tiles[i]
    ink = touch_ups.ink_of(tile.crossing) else scheme.ink(canopy.settled.grid, tile)
    Piece { tile: i, ink, outline: tile.outline }
  })
}

pub fn cut(painted: [Piece], hem: [Point]) -> List<Wedge> {
  claim result.size == hem.size
  claim every i, wedge in result {
    wedge.index == i and identical(wedge.tips, (hem[i], hem[(i + 1) % hem.size]))
  }

  // A wedge has one piece of each tile that lies on it, and that's the part between its ribs.
  claim every wedge in result {
    are_the_parts(wedge.pieces, painted, [Point {}, wedge.tips.0, wedge.tips.1])
  }

  // Each piece has the ink that its tile has on the whole canopy.
  claim every wedge in result {
    every piece in wedge.pieces { keeps_its_ink(painted, piece) }
  }

  // So a tile that's split between wedges is the same color on each.
  claim every left in result {
    every right in result {
      every a in left.pieces {
        every b in right.pieces { a.tile != b.tile or a.ink == b.ink }
      }
    }
  }

  List.filled_by(hem.size, index => {
    tips = (hem[index], hem[(index + 1) % hem.size])
    Wedge { index, tips, pieces: pieces_within(painted, [Point {}, tips.0, tips.1]) }
  })
}

spec fn keeps_its_ink(painted: [Piece], piece: Piece) -> Bool {
  piece.tile < painted.size and piece.ink == painted[piece.tile].ink
}

spec fn are_the_parts(pieces: [Piece], painted: [Piece], corners: [Point]) -> Bool {
  opaque

  (every tile, whole in painted {
    pieces.count(it => it.tile == tile)
      == once_if(polygon.clip(whole.outline, within: corners) is not none)
  }) and every piece in pieces { is_a_part(piece, painted, corners) }
}

spec fn is_a_part(piece: Piece, painted: [Piece], corners: [Point]) -> Bool {
  piece.tile < painted.size
    and polygon.clip(painted[piece.tile].outline, within: corners) is some(part)
    and identical(piece.outline, part)
}

fn pieces_within(painted: [Piece], corners: [Point]) -> List<Piece> {
  claim every piece in result { keeps_its_ink(painted, piece) }
  claim are_the_parts(result, painted, corners)

  var pieces = List<Piece>()
  for tile, whole in painted {
    outline = polygon.clip(whole.outline, within: corners) else continue
    pieces.push(Piece { tile, ink: whole.ink, outline })
  }

  pieces
}
