import math { pi }

// Missing even the thinnest diamond would lose a third of a unit.
fn expect_no_gaps(canopy: Canopy) {
  ribs = F64(canopy.hem.size)
  whole = ribs * canopy.radius * canopy.radius * (2.0 * pi / ribs).sin() / 2.0
  expect canopy.tiles.sum(tile => polygon.area(tile.outline)).is_near(whole, 1e-4)
}

// Since no two overlap, which is proved, the areas can only add up if there's no gap.
test "the tiles cover the canopy" (directions: Directions, slid: [Percent; 9], ribs: Ribs) {
  expect_no_gaps(grow(directions, slid[..directions.count], 6, ribs))
}

test "the largest canopy is covered too, even when all its lines meet" {
  directions = each(Directions.five, Directions.seven, Directions.nine)
  offset: Percent = each(0, 1, 20, 50, 99)
  expect_no_gaps(grow(directions, List.filled(directions.count, offset), 20, 18))
}

test "no two tiles overlap once they've been rounded for drawing" {
  directions = each(Directions.five, Directions.seven, Directions.nine)
  tiles = grow(directions, List.filled(directions.count, 0), 6, 10).tiles
  for i, tile in tiles {
    for other in tiles[..i] {
      expect polygon.clip(tile.outline, within: other.outline) is none
    }
  }
}

test "each corner of a tile is less than 3 from where its crossing is drawn" (
  directions: Directions,
  slid: [Percent; 9],
) {
  for tile in grow(directions, slid[..directions.count], 6, 10).tiles {
    drawn_at = tile.origin * magnification(directions)
    expect tile.outline.all(corner => (corner - drawn_at).length() < 3.0)
  }
}

test "no shift of the pattern lands it on itself" {
  directions = each(Directions.five, Directions.seven, Directions.nine)
  tiles = grow(directions, List.filled(directions.count, 20), 20, 18).tiles
  middles = tiles.map(tile => polygon.middle(tile.outline))
  inner = middles.filter(it => it.length() < 9.0)
  start = inner.min_by(it => it.length()) else panic("there are no tiles")
  for end in inner {
    if end != start {
      expect inner.any(it => not has_near(middles, it + end - start))
    }
  }
}

fn has_near(points: [Point], wanted: Point) -> Bool {
  points.any(point => (point - wanted).length() < 0.01)
}
