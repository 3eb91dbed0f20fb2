test "lines that don't meet are left alone" {
  settled = settle(:five, [2000, 2000, 2000, 2000, 2000], 8.0)
  expect settled.nudges == [0, 0, 0, 0, 0] and settled.meetings.is_empty()
}

test "when all the families meet at the hub, they're all nudged alike" {
  directions = each(Directions.five, Directions.seven, Directions.nine)
  settled = settle(directions, List.filled(directions.count, 0), 5.0)
  expect settled.nudges == List.filled(directions.count, 1)
}

test "only the three families that meet are nudged" {
  settled = settle(:seven, [0, 0, 1300, 0, 4700, 2900, 6100], 5.0)
  expect settled.nudges == [1, 1, 0, 1, 0, 0, 0]
  expect settled.meetings.size == 3
}

test "a meeting is found away from the hub, where rounding hides it" {
  // Families 1 and 4 mirror each other in line 0 of family 0, so they cross all along it.
  settled = settle(:five, [0, 3000, 1100, 2300, 7000], 10.0)
  expect settled.nudges == [1, 1, 0, 0, 1]
  expect settled.meetings.any(crossing => settled.grid.spot(crossing).point().length() > 9.0)
}

test "three of nine families make a lattice of triangles, whose corners all meet" {
  settled = settle(:nine, [2000, 1100, 1700, 3000, 4300, 5900, 5000, 7100, 8300], 5.0)
  expect settled.nudges == [1, 0, 0, 1, 0, 0, 1, 0, 0]
}

test "sliding every family together never breaks the symmetry" {
  directions = each(Directions.five, Directions.seven, Directions.nine)
  settled = settle(directions, List.filled(directions.count, each(0..100) * 100), 3.0)
  expect settled.nudges.all(nudge => nudge == settled.nudges[0])
}
