import ./grid { Crossing }
import ./point { Point }

// Every family's lines are at ..., -1.8, -0.8, 0.2, 1.2, ...
const even = Grid(:five, List.filled(5, 2000), 9 * gap)

fn tile(first: Int = 0, second: Int = 0, sharp_angle: Int = 1, star_points: Int = 0) -> Tile {
  crossing = Crossing {
    first: Line { family: 0, number: first },
    second: Line { family: 1, number: second },
  }

  Tile { crossing, origin: Point {}, outline: [], sharp_angle, star_points }
}

test "each shape has an ink of its own, thinnest first" {
  inks = [1, 2, 3, 4].map(it => Scheme { mode: :shape }.ink(even, tile(sharp_angle: it)))
  expect inks == [:a, :b, :c, :d]
}

test "stars are colored by their points, and all the rosettes share an ink" {
  inks = [0, 5, 6, 7, 8, 18].map(it => Scheme { mode: :star }.ink(even, tile(star_points: it)))
  expect inks == [:e, :a, :b, :c, :d, :d]
}

test "the ribbons take the inks in turn, by their distance from the hub" {
  scheme = Scheme { mode: :ribbon, ribbon_spacing: 1, plain_families: [1] }
  inks = [0, -1, 1, -2, 2, -3].map(it => scheme.ink(even, tile(first: it)))
  expect inks == [:a, :b, :c, :d, :a, :b]
}

test "the ribbons in between are ground" {
  scheme = Scheme { mode: :ribbon, ribbon_spacing: 3, plain_families: [0] }
  inks = [-3, -2, -1, 0, 1, 2, 3].map(it => scheme.ink(even, tile(second: it)))
  expect inks == [:b, :e, :e, :a, :e, :e, :c]
}

test "the count starts from the nearest ribbon, whichever side of the hub that's on" {
  scheme = Scheme { mode: :ribbon, ribbon_spacing: 2, plain_families: [0] }
  grid = Grid(:five, List.filled(5, 9000), 9 * gap)
  expect [-3, -2, -1, 0, 1].map(it => scheme.ink(grid, tile(second: it))) == [:c, :e, :a, :e, :b]
}

test "where two colored ribbons cross, the one nearer the hub is on top" {
  scheme = Scheme { mode: :ribbon, ribbon_spacing: 2 }
  expect scheme.ink(even, tile(first: -2, second: 2)) == :b
  expect scheme.ink(even, tile(first: 2, second: -2)) == :b
  expect scheme.ink(even, tile(first: 1, second: 2)) == :c
}

test "ribbons that are equally far from the hub share an ink" {
  scheme = Scheme { mode: :ribbon, ribbon_spacing: 1, plain_families: [1] }
  grid = Grid(:five, List.filled(5, 5000), 9 * gap)
  expect [-2, -1, 0, 1].map(it => scheme.ink(grid, tile(first: it))) == [:d, :b, :b, :d]
}
