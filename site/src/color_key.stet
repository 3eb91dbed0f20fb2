// What each ink stands for, and how much of the canopy it covers.
import ./canopy { Canopy }
import ./coloring { Ink, Mode, brights, fewest_points, ground }
import ./grid { Directions }
import ./polygon
import ./shapes
import ./touch_ups { TouchUps }
import ./wedges { Piece }

// `share` is a part of the canopy's area, from 0 to 1.
pub data Entry { key ink: Ink, meaning: Text, tiles: Int, share: F64 }

// It lists just the inks that are used.
pub fn entries(canopy: Canopy, painted: [Piece], mode: Mode, touch_ups: TouchUps) -> List<Entry> {
  whole = painted.sum(piece => polygon.area(piece.outline))
  Ink.all.filter_map(ink => {
    pieces = painted.filter(piece => piece.ink == ink)
    if pieces.is_empty() { return none }
    share = pieces.sum(piece => polygon.area(piece.outline)) / whole
    is_by_hand =
      pieces.all(piece => touch_ups.ink_of(canopy.tiles[piece.tile].crossing) is not none)
    name = if is_by_hand { "Touch-ups" } else { meaning(ink, mode, canopy.settled.grid.directions) }
    Entry { ink, meaning: name, tiles: pieces.size, share }
  })
}

pub fn Entry.amount(self) -> Text {
  "{@tiles.with_noun("diamond", "diamonds")}, {(@share * 100.0).to_fixed(0)}%"
}

fn meaning(ink: Ink, mode: Mode, directions: Directions) -> Text {
  if ink == ground { return "Background" }
  at = Int(ink)
  match mode {
    :shape => "{shapes.degrees(directions, at + 1).to_fixed(0)}° diamonds"
    :ribbon => "Ribbons {at + 1}, {at + 1 + brights.size}, …"
    :star if at == brights.size - 1 => "Rosettes of {fewest_points + at} or more"
    :star => "{fewest_points + at}-pointed stars"
  }
}
