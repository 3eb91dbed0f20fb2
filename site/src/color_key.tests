import ./canopy { grow }
import ./coloring { Scheme }
import ./wedges { paint }

test "an ink is listed as touch-ups just when no other diamond has it" {
  canopy = grow(:five, [20, 20, 20, 20, 20], 6, 8)
  thin = canopy.tiles.filter(tile => tile.sharp_angle == 1)
  wide = canopy.tiles.filter(tile => tile.sharp_angle == 2)

  // Every thin diamond goes from A to B, and then three wide ones go on to C, E and A.
  var touch_ups = TouchUps()
  for tile in thin { expect touch_ups.advance(tile.crossing, usual: :a) }
  for i, clicks in [1, 3, 4] {
    for _ in 0..clicks { expect touch_ups.advance(wide[i].crossing, usual: :b) }
  }

  key = entries(canopy, paint(canopy, Scheme { mode: :shape }, touch_ups), :shape, touch_ups)
  expect key.map(it => "{it.ink.letter} {it.meaning} {it.tiles}")
    == ["A Touch-ups 1", "B 72° diamonds {canopy.tiles.size - 3}", "C Touch-ups 1", "E Touch-ups 1"]
}
