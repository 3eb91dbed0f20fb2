// How a template's pieces are filled in, on paper and in the file alike.
import ./frame { Frame }
import ./gore { Gore }
import ./point { Point }
import ./polygon
import ./wedges { Piece }

pub table Finish | label: Str       | opacity: F64 | is_lettered: Bool {
  bright         | "Full color"     | 1.0          | false
  pale           | "Pale, lettered" | 0.2          | true
}

// The letter of a piece's ink. Lengths are in millimeters.
pub data Letter { key tile: Size, text: Text, middle: Point, size: F64 }

pub fn Finish.letters(self, pieces: [Piece], gore: Gore) -> List<Letter> {
  if not @is_lettered { return [] }
  pieces.filter_map(piece => {
    size = min(polygon.area(piece.outline).sqrt() * 0.4, 6.0)

    // A scrap that's too small for a letter still has its tint.
    if size < 1.2 { return none }
    Letter { tile: piece.tile, text: piece.ink.letter, middle: gore.middle_of(piece.outline), size }
  })
}

test "a pale piece has a letter unless it's under 9 mm²" {
  (height, letters) = each((2.99, 0), (3.01, 1))
  piece = Piece { tile: 0, ink: :a, outline: [Point {}, Point { x: 6.0 }, Point { y: height }] }
  expect Finish.pale.letters([piece], Gore(Frame {})).size == letters
}
