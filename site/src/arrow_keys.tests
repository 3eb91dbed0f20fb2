import ./canopy { Percent, Ribs, grow }
import ./grid { Directions }
import ./polygon

test "the arrow keys reach every tile from the hub" (
  directions: Directions,
  slid: [Percent; 9],
  ribs: Ribs,
) {
  tiles = grow(directions, slid[..directions.count], 6, ribs).tiles
  middles = tiles.map(tile => polygon.middle(tile.outline))
  var reached: List<Point> = [nearest(middles, to: Point {}) else panic("there are no tiles")]
  var left = copy reached
  while left.pop() is some(from) {
    for direction in ["ArrowUp", "ArrowRight", "ArrowDown", "ArrowLeft"].filter_map(direction_of) {
      place = next(middles, from, direction) else continue
      if reached.has(place) { continue }
      reached.push(place)
      left.push(place)
    }
  }

  for tile in tiles {
    expect reached.any(place => polygon.contains(tile.outline, place))
  }
}
