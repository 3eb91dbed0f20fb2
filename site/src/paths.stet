// Writes shapes as SVG paths. One path for each ink draws far faster than an element for each tile.
import ./coloring { Ink }
import ./point { Point }
import ./wedges { Piece }

pub fn closed(corners: [Point]) -> Text {
  var path = ""
  for i, corner in corners { path.add("{if i == 0 { "M" } else { "L" }}{pair(corner)}") }
  path + "Z"
}

pub fn segments(ends: [(Point, Point)], scale: F64 = 1.0) -> Text {
  ends.map(((from, to)) => "M{pair(from * scale)}L{pair(to * scale)}").join("")
}

pub fn of_ink(pieces: [Piece], ink: Ink) -> Text {
  var path = ""
  for piece in pieces {
    if piece.ink == ink { path.add(closed(piece.outline)) }
  }

  path
}

fn pair(point: Point) -> Text { "{point.x.to_fixed(3)} {point.y.to_fixed(3)}" }

expect closed([Point {}, Point { x: 1.5 }, Point { y: -0.1234 }])
  == "M0.000 0.000L1.500 0.000L0.000 -0.123Z"
