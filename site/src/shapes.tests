import ./canopy { Percent, Tile, grow }
import ./point { Point }
import ./polygon

expect degrees(:five, 1) == 36.0 and degrees(:nine, 4) == 80.0

fn is_whole(tile: Tile, within: F64) -> Bool { tile.outline.all(it => it.length() < within) }

test "a whole diamond has the area of its shape" (directions: Directions, slid: [Percent; 9]) {
  for tile in grow(directions, slid[..directions.count], 6, 18).tiles {
    if not is_whole(tile, within: 5.8) { continue }
    expect 1 <= tile.sharp_angle <= directions.count / 2
    wanted = degrees(directions, tile.sharp_angle).to_radians().sin()
    expect polygon.area(tile.outline).is_near(wanted, 1e-6)
  }
}

test "a Penrose tiling has about 1.618 wide diamonds for each thin one" {
  tiles = grow(:five, [20, 20, 20, 20, 20], 20, 18).tiles
  expect (how_many(tiles, sharp_angle: 2) / how_many(tiles, sharp_angle: 1)).is_near(1.618, 0.05)
}

// A diamond that the hem cuts counts as just its part. Otherwise the thin ones, which are longer,
// would be counted too often.
fn how_many(tiles: [Tile], sharp_angle: Int) -> F64 {
  covered = tiles.filter(it => it.sharp_angle == sharp_angle).sum(it => polygon.area(it.outline))
  covered / degrees(:five, sharp_angle).to_radians().sin()
}

test "lines that are halfway make a rosette at the hub, with two points for each direction" {
  directions = each(Directions.five, Directions.seven, Directions.nine)
  tiles = grow(directions, List.filled(directions.count, 50), 6, 10).tiles
  at_hub = tiles.filter(tile => tile.outline.any(corner => corner.length() < 1e-6))
  expect at_hub.size == 2 * directions.count
  expect at_hub.all(tile => tile.star_points == 2 * directions.count)
}

// Looks only at the drawing: a corner is sharp if the diagonal from it is the long one.
fn points_seen_at(tiles: [Tile], place: Point) -> Int {
  var points = 0
  for tile in tiles {
    at = tile.outline.find_where(corner => (corner - place).length() < 1e-6) else continue
    if (tile.outline[(at + 2) % 4] - place).length() < 1.414 { return 0 }
    points += 1
  }

  points
}

test "the stars are the ones that can be seen, even where the hem cuts through them" {
  directions = each(Directions.five, Directions.seven, Directions.nine)
  slid: List<Percent> = [31, 7, 88, 45, 62, 19, 73, 4, 56]
  offsets = slid[..directions.count]
  wider = grow(directions, offsets, 12, 18).tiles
  for tile in grow(directions, offsets, 6, 18).tiles {
    whole = wider.first_where(it => it.crossing == tile.crossing) else panic("a tile has gone")
    expect whole.outline.map(corner => points_seen_at(wider, corner)).max() == tile.star_points
  }
}
