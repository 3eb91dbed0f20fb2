// Finds each sheet's name a place inside its frame that hides no letter. Lengths are in
// millimeters.
import ./finishes { Letter }
import ./point { Point }
import ./sheets { Sheet }

// `halo` is the white round the text. `indent` and `drop` go from the sheet's corner to the end of
// the text's baseline.
pub table Style | size: F64 | halo: F64 | indent: F64 | drop: F64 {
  printed       | 3.0       | 0.5       | 3.0         | 5.0
  preview       | 13.0      | 2.0       | 6.0         | 16.0
}

// `at` is the right end of its baseline if it's on the right, and otherwise the left. One that has
// no room is in its corner, and has to be drawn beneath the letters.
pub data Name { key text: Text, style: Style, at: Point, is_on_the_right: Bool, has_room: Bool }

data Extent { low: Point, high: Point }

fn Extent.overlaps(self, other: Extent) -> Bool {
  @low.x < other.high.x
    and other.low.x < @high.x
    and @low.y < other.high.y
    and other.low.y < @high.y
}

// The font is the device's own, so this and a name's extent allow for a wide one.
fn extent_of(letter: Letter) -> Extent {
  half = Point { x: 0.5, y: 0.7 } * letter.size
  Extent { low: letter.middle - half, high: letter.middle + half }
}

// It tries the top corner first, then along the top, and then each row further down. A printed name
// starts from the corner that's furthest from the cloth.
pub fn place(text: Str, sheet: Sheet, style: Style, letters: [Letter]) -> Name {
  is_on_the_right = style == :printed and sheet.corner.x + sheets.width / 2.0 > 0.0
  length = style.size * (0.6 * F64(text.char_count()) + 0.4)
  (behind, ahead) = if is_on_the_right { (length, 0.0) } else { (0.0, length) }
  up_left = Point { x: behind + style.halo, y: style.size + style.halo }
  down_right = Point { x: ahead + style.halo, y: 0.3 * style.size + style.halo }

  frame = Extent { low: sheet.corner, high: sheet.window()[2] }
  taken = letters.map(extent_of).filter(it => it.overlaps(frame))
  first = sheet.corner + Point {
    x: if is_on_the_right { sheets.width - style.indent } else { style.indent },
    y: style.drop,
  }

  step = Point { x: if is_on_the_right { -spacing } else { spacing }, y: spacing }
  for row in 0..places_in(sheets.height - 2.0 * style.drop) {
    for column in 0..places_in(sheets.width - 2.0 * style.indent - length) {
      at = first + Point { x: step.x * F64(column), y: step.y * F64(row) }
      extent = Extent { low: at - up_left, high: at + down_right }
      if not taken.any(it => it.overlaps(extent)) {
        return Name { text, style, at, is_on_the_right, has_room: true }
      }
    }
  }

  Name { text, style, at: first, is_on_the_right, has_room: false }
}

// Between the places that are tried.
const spacing = 3.0

fn places_in(room: F64) -> Int {
  1 + ((room / spacing).floor().to_int() else panic("a sheet is finite"))
}
