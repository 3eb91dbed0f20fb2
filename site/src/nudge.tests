import ./point { toward }

test "lines that don't meet are left alone" {
  settled = settle(:five, [2000, 2000, 2000, 2000, 2000], 8 * gap)
  expect settled.nudges == [0, 0, 0, 0, 0] and settled.meetings.is_empty()
}

test "when all the families meet at the hub, they're all nudged alike" {
  directions = each(Directions.five, Directions.seven, Directions.nine)
  settled = settle(directions, List.filled(directions.count, 0), 5 * gap)
  expect settled.nudges == List.filled(directions.count, 1)
}

test "only the three families that meet are nudged" {
  settled = settle(:seven, [0, 0, 1300, 0, 4700, 2900, 6100], 5 * gap)
  expect settled.nudges == [1, 1, 0, 1, 0, 0, 0]
  expect settled.meetings.size == 3
}

test "a meeting is found away from the hub, where rounding hides it" {
  // Families 1 and 4 mirror each other in line 0 of family 0, so they cross all along it.
  settled = settle(:five, [0, 3000, 1100, 2300, 7000], 10 * gap)
  expect settled.nudges == [1, 1, 0, 0, 1]
  expect settled.meetings.any(crossing => settled.grid.spot(crossing).point().length() > 9.0)
}

test "three of nine families make a lattice of triangles, whose corners all meet" {
  settled = settle(:nine, [2000, 1100, 1700, 3000, 4300, 5900, 5000, 7100, 8300], 5 * gap)
  expect settled.nudges == [1, 0, 0, 1, 0, 0, 1, 0, 0]
}

test "a line meets a crossing if it's within a ten-millionth of a gap" {
  // By trigonometry, the nearest miss is 0.57 of that in the first, and 2.3 in the second.
  near = settle(:seven, [3200, 8700, 300, 5200, 6300, 2200, 3700], 29_000)
  expect near.nudges == [0, 1, 0, 0, 0, 1, 1]
  expect settle(:seven, [900, 5800, 600, 1900, 8700, 600, 1900], 29_000).meetings.is_empty()
}

test "sliding every family together never breaks the symmetry" {
  directions = each(Directions.five, Directions.seven, Directions.nine)
  offsets: List<Offset> = List.filled(directions.count, each(0..100) * 100)

  // The last is the reach of the finest canopy.
  for reach in [3 * gap, 50 * gap / directions.count] {
    settled = settle(directions, offsets, reach)
    expect settled.nudges.all(nudge => nudge == settled.nudges[0])
  }
}

// Round offsets are the ones that make lines meet.
type Quarters = Int where 0 <= it <= 3

test "the families that are nudged are those that meet, by plain trigonometry" (
  directions: Directions,
  slid: [Quarters; 9],
) {
  offsets: List<Offset> = slid[..directions.count].map(quarters => quarters * gap / 4)
  settled = settle(directions, offsets, 29_000)
  expect settled.nudges.map(nudge => nudge > 0) == families_that_meet(offsets, 2.9)
  expect not families_that_meet(settled.grid.families.map(it => it.offset), 2.9).has(true)
}

// It shares nothing with the grid, and doesn't round the directions.
fn families_that_meet(offsets: [Int], reach: F64) -> List<Bool> {
  normals = List.filled_by(offsets.size, i => toward(F64(i) / F64(offsets.size)))
  slid = offsets.map(offset => F64(offset) / 10_000.0)
  var meets = List.filled(offsets.size, false)
  for a in 0..offsets.size {
    for b in 0..a {
      for i in 0..81 {
        (along_a, along_b) = (F64(i / 9 - 4) + slid[a], F64(i % 9 - 4) + slid[b])
        x = (along_a * normals[b].y - along_b * normals[a].y) / normals[a].cross(normals[b])
        y = (along_b * normals[a].x - along_a * normals[b].x) / normals[a].cross(normals[b])
        for c in 0..offsets.size {
          past = x * normals[c].x + y * normals[c].y - slid[c]
          is_on_c = (past - past.round()).abs() < 1e-9
          if c != a and c != b and is_on_c and x.hypot(y) <= reach { meets[c] = true }
        }
      }
    }
  }

  meets
}

test "a few steps part the lines of the largest canopy" (
  directions: Directions,
  slid: [Quarters; 9],
) {
  offsets: List<Offset> = slid[..directions.count].map(quarters => quarters * gap / 4)
  expect settle(directions, offsets, 50 * gap / directions.count).nudges.all(nudge => nudge <= 5)
}

// No offsets are known that take all the rounds, so these tests allow none.
test "the last resort moves just the latest of three families that meet" {
  settled = settle(:seven, [0, 0, 1300, 0, 4700, 2900, 6100], 5 * gap, rounds: 0)
  expect settled.nudges == [0, 0, 0, 1, 0, 0, 0] and settled.meetings.size == 3
}

test "the last resort parts the lines, by plain trigonometry" {
  directions = each(Directions.five, Directions.seven, Directions.nine)
  (offset, step) = each((0, 0), (5000, 0), (0, 2500))
  offsets: List<Offset> = List.filled_by(directions.count, i => (offset + i * step) % gap)
  settled = settle(directions, offsets, 29_000, rounds: 0)
  expect settled.nudges.any(nudge => nudge > 0) == families_that_meet(offsets, 2.9).has(true)
  expect not families_that_meet(settled.grid.families.map(it => it.offset), 2.9).has(true)
}
