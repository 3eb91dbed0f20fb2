test "line 0 of the first family is level, at its offset above the hub" {
  grid = Grid(:five, [2500, 0, 0, 0, 0], 3 * gap)
  for crossing in grid.crossings() {
    if crossing.first == Line { family: 0, number: 0 } {
      expect grid.spot(crossing).point().y.is_near(-0.25, 1e-8)
    }
  }
}

test "a crossing is on both of its lines" {
  directions = each(Directions.five, Directions.seven, Directions.nine)
  grid = Grid(directions, List.filled_by(directions.count, i => 700 * i + 300), 3 * gap)
  for crossing in grid.crossings() {
    at = grid.spot(crossing).point()
    for line in [crossing.first, crossing.second] {
      normal = toward(F64(line.family) / F64(directions.count))
      wanted = F64(line.number) + 0.07 * F64(line.family) + 0.03
      expect (at.x * normal.x + at.y * normal.y).is_near(wanted, 1e-7)
    }
  }
}

test "five lines round the hub cross at a pentagon's corners, and then at a pentagram's points" {
  // The corners are 0.1 / cos 36° = 0.124 from the hub, and the points 0.1 / cos 72° = 0.324.
  offsets: List<Offset> = List.filled(5, 1000)
  expect Grid(:five, offsets, 1200).crossings().size == 0
  expect Grid(:five, offsets, 1300).crossings().size == 5
  expect Grid(:five, offsets, 3300).crossings().size == 10
}

// The proofs take the rounded directions as given, and this doesn't.
test "the crossings are those that plain trigonometry finds within reach" (
  directions: Directions,
  slid: [Offset; 9],
  reach: Reach,
) {
  grid = Grid(directions, slid[..directions.count], reach)
  for a in 0..directions.count {
    b = (a + 1 + reach % (directions.count / 2)) % directions.count
    angle = (360.0 * F64(b - a) / F64(directions.count)).to_radians()
    for i in -14..=14 {
      for j in -14..=14 {
        (along_a, along_b) = (F64(i * gap + slid[a]), F64(j * gap + slid[b]))
        distance = along_a.hypot((along_b - along_a * angle.cos()) / angle.sin())
        (first, second) = (Line { family: a, number: i }, Line { family: b, number: j })
        expect not grid.has_crossing(Crossing { first: second, second: first })
        if (distance - F64(reach)).abs() > 0.01 {
          expect grid.has_crossing(Crossing { first, second }) == (distance < F64(reach))
        }
      }
    }
  }
}
