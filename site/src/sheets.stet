// Spreads a template over sheets of paper, to be taped edge to edge. Lengths are in millimeters.
import ./point { Point }
import ./polygon
import ./wedges { Piece }

// The drawing on one sheet. With its heading, this fits both A4 and US Letter.
pub const width = 186.0
pub const height = 236.0

// Room for the thickness of the cutting line.
const margin = 1.0

// Each row is named by a letter.
pub type Row = Int where 1 <= it <= 26

// Rows and columns count from 1. `corner` is the sheet's top left, on the template.
pub data Sheet { row: Row, column: Int, corner: Point }

pub fn Sheet.window(self) -> [Point; 4] {
  [
    @corner,
    @corner + Point { x: width },
    @corner + Point { x: width, y: height },
    @corner + Point { y: height },
  ]
}

// Such as "B2", for the second sheet of the second row.
pub fn Sheet.name(self) -> Text { "{Char(u8('A' + @row - 1))}{@column}" }

pub fn Sheet.shows(self, piece: Piece) -> Bool {
  polygon.clip(piece.outline, within: @window()) is not none
}

// The sheets are centered on the outline, and any that would be blank are left out.
pub fn covering(outline: [Point]) -> List<Sheet> {
  (low, high) = polygon.bounds(outline)
  columns = how_many(high.x - low.x, width)
  start = Point { x: (low.x + high.x - F64(columns) * width) / 2.0, y: low.y - margin }
  var sheets = List<Sheet>()
  for row in 1..=how_many(high.y - low.y, height) {
    for column in 1..=columns {
      corner = start + Point { x: F64(column - 1) * width, y: F64(row - 1) * height }
      sheet = Sheet { row, column, corner }
      if polygon.clip(outline, within: sheet.window()) is not none { sheets.push(sheet) }
    }
  }

  sheets
}

fn how_many(length: F64, each_covers: F64) -> Int {
  ((length + 2.0 * margin) / each_covers).ceil().to_int() else panic("a length is finite")
}
