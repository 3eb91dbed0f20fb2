import ./canopy { Percent, Ribs, grow }
import ./coloring { Scheme }
import ./frame { Frame }
import ./gore { Gore }
import ./grid { Directions }
import ./polygon
import ./wedges { cut, paint }

fn reached_from_the_hub(middles: [Point]) -> List<Point> {
  var reached: List<Point> = [nearest(middles, to: Point {}) else panic("there are no tiles")]
  var left = copy reached
  while left.pop() is some(from) {
    for direction in ["ArrowUp", "ArrowRight", "ArrowDown", "ArrowLeft"].filter_map(direction_of) {
      place = next(middles, from, direction) else continue
      if reached.has(place) { continue }
      reached.push(place)
      left.push(place)
    }
  }

  reached
}

test "the arrow keys reach every tile from the hub" (
  directions: Directions,
  slid: [Percent; 9],
  ribs: Ribs,
) {
  tiles = grow(directions, slid[..directions.count], 6, ribs).tiles
  middles = tiles.map(tile => polygon.middle(tile.outline))
  reached = reached_from_the_hub(middles)
  for tile in tiles {
    expect reached.any(place => polygon.contains(tile.outline, place))
  }
}

test "the arrow keys reach every piece of a template, and a click there finds just that piece" (
  directions: Directions,
  slid: [Percent; 9],
  frame: Frame,
  index: u8,
) {
  canopy = grow(directions, slid[..directions.count], 6, frame.ribs)
  gore = Gore(frame)
  pieces = gore.lay_flat(cut(paint(canopy, Scheme {}), canopy.hem)[index % frame.ribs])
  reached = reached_from_the_hub(pieces.map(piece => gore.middle_of(piece.outline)))
  found = reached.flat_map(
    place => pieces.filter(it => polygon.surrounds(it.outline, place)).map(it => it.tile)
  )
  expect found.sorted() == pieces.map(it => it.tile)
}
