import ./canopy { Percent, Ribs, grow }
import ./grid { Directions }

test "the pieces fill each wedge, and add up to the tiles that they came from" (
  directions: Directions,
  slid: [Percent; 9],
  ribs: Ribs,
) {
  canopy = grow(directions, slid[..directions.count], 6, ribs)
  var areas = List.filled(canopy.tiles.size, 0.0)
  for wedge in cut(paint(canopy, Scheme {}), canopy.hem) {
    covered = wedge.pieces.sum(piece => polygon.area(piece.outline))
    expect covered.is_near(polygon.area(canopy.hem) / F64(ribs), 1e-4)
    for piece in wedge.pieces { areas[piece.tile] += polygon.area(piece.outline) }
  }

  for i, tile in canopy.tiles { expect areas[i].is_near(polygon.area(tile.outline), 1e-4) }
}

test "a piece has the ink of the tile that it lies on" {
  canopy = grow(:seven, [31, 7, 88, 45, 62, 19, 73], 8, 8)
  scheme = Scheme { mode: each(:shape, :ribbon, :star) }
  pieces = cut(paint(canopy, scheme), canopy.hem).flat_map(wedge => wedge.pieces)
  expect pieces.size > canopy.tiles.size + 40
  for piece in pieces {
    under =
      canopy.tiles.filter(tile => polygon.contains(tile.outline, polygon.middle(piece.outline)))
    expect under.map(tile => scheme.ink(canopy.settled.grid, tile)) == [piece.ink]
  }
}

test "the first of eight wedges is between twelve o'clock and half past one" {
  canopy = grow(:five, [20, 20, 20, 20, 20], 6, 8)
  for piece in cut(paint(canopy, Scheme {}), canopy.hem)[0].pieces {
    middle = polygon.middle(piece.outline)
    expect 0.0 < middle.x < -middle.y
  }
}

test "a touched-up tile has its new ink on each wedge that it's on, and no other piece changes" (
  directions: Directions,
  slid: [Percent; 9],
  ribs: Ribs,
  choice: u8,
) {
  canopy = grow(directions, slid[..directions.count], 6, ribs)
  tile = choice % canopy.tiles.size
  var touch_ups = TouchUps()
  _ = touch_ups.advance(canopy.tiles[tile].crossing, usual: :c)
  scheme = Scheme { mode: :shape }
  plain = cut(paint(canopy, scheme), canopy.hem).flat_map(wedge => wedge.pieces)
  touched = cut(paint(canopy, scheme, touch_ups), canopy.hem).flat_map(wedge => wedge.pieces)
  expect touched == plain.map(it => Piece { ..it, ink: if it.tile == tile { :d } else { it.ink } })
}

test "touch-ups stay where they are when a greater Fineness brings in a nudge" {
  (near, far) = (
    grow(:seven, [72, 35, 61, 82, 89, 99, 51], 13, 8),
    grow(:seven, [72, 35, 61, 82, 89, 99, 51], 20, 8),
  )
  expect near.settled.nudges != far.settled.nudges
  var touch_ups = TouchUps()
  for tile in near.tiles.sorted_by(it => it.origin.length())[..100] {
    _ = touch_ups.advance(tile.crossing, usual: :d)
  }

  [before, after] = [near, far].map(canopy => {
    paint(canopy, Scheme { mode: :shape }, touch_ups)
      .filter(it => it.ink == :e)
      .map(it => polygon.middle(it.outline))
  }) else panic("there are two")

  expect before.size == 100 and after.size == 100
  for i, middle in before { expect (middle - after[i]).length() < 0.001 }
}
