import ./grid { Directions }
import ./nudge { settle }

test "five lines round the hub make a star of five diamonds, which share a corner there" {
  diamonds = lay_diamonds(settle(:five, List.filled(5, 1000), 1300))
  expect diamonds.size == 5
  for diamond in diamonds {
    expect diamond.corners.count(it => it.x.abs() + it.y.abs() < 100_000) == 1
  }
}

test "each side belongs to two diamonds that lie on opposite sides of it, except near the rim" {
  directions = each(Directions.five, Directions.seven, Directions.nine)
  settled = settle(directions, List.filled_by(directions.count, i => offset_of(i)), 4 * gap)
  diamonds = lay_diamonds(settled)
  var sides = Set<(Arrow, Arrow)>()
  for diamond in diamonds {
    for i in 0..4 {
      expect sides.add((diamond.corners[i], diamond.corners[(i + 1) % 4]))
    }
  }

  for diamond in diamonds {
    if diamond.spot.point().length() > 2.9 { continue }
    for i in 0..4 {
      expect sides.has((diamond.corners[(i + 1) % 4], diamond.corners[i]))
    }
  }
}

// The first three families meet at the hub.
fn offset_of(family: Int) -> Int { max(family - 2, 0) * 1300 }
