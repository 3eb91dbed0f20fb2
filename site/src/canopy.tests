import math { pi }
import random

// Missing even the thinnest diamond would lose a third of a unit.
fn expect_no_gaps(canopy: Canopy) {
  ribs = F64(canopy.hem.size)
  whole = ribs * canopy.radius * canopy.radius * (2.0 * pi / ribs).sin() / 2.0
  expect canopy.tiles.sum(tile => polygon.area(tile.outline)).is_near(whole, 1e-4)
}

// Since no two overlap, which is proved, the areas can only add up if there's no gap.
test "the tiles cover the canopy" (directions: Directions, slid: [Percent; 9], ribs: Ribs) {
  expect_no_gaps(grow(directions, slid[..directions.count], 6, ribs))
}

test "the largest canopy is covered too, even when all its lines meet" {
  directions = each(Directions.five, Directions.seven, Directions.nine)
  offset: Percent = each(0, 1, 20, 50, 99)
  expect_no_gaps(grow(directions, List.filled(directions.count, offset), 20, 18))
}

test "uneven lines cover a canopy of each fineness, with each number of ribs" {
  directions = each(Directions.five, Directions.seven, Directions.nine)
  radius: Radius = each(6..=20)
  var rng = random.new(u64(radius * directions.count))
  for ribs in 5..=18 {
    // Half are round offsets, which make lines meet.
    step = if ribs % 2 == radius % 2 { 25 } else { 1 }
    offsets: List<Percent> = List.filled_by(directions.count, _ => rng.below(100 / step) * step)
    expect_no_gaps(grow(directions, offsets, radius, ribs))
  }
}

// The proof covers that circle, and can't follow the sines that place the tips.
test "the ribs' tips are on the canopy's circle" {
  radius: Radius = each(6..=20)
  ribs: Ribs = each(5..=18)
  hem = polygon.regular(ribs, F64(radius))
  expect hem.size == ribs and hem.all(tip => tip.length().is_near(F64(radius), 1e-12))
}

// Areas alone would let a gap in one place make up for an overlap in another.
test "any place on the canopy is on just one tile" (
  directions: Directions,
  slid: [Percent; 9],
  radius: Radius,
  ribs: Ribs,
) {
  canopy = grow(directions, slid[..directions.count], radius, ribs)
  for i in 0..60 {
    // These crowd toward the hem, where a missing crossing would show first.
    (from, to) = (canopy.hem[i % ribs], canopy.hem[(i + 1) % ribs])
    place = (from + (to - from) * ((F64(i) + 0.37) / 60.0)) * (0.999 - (F64(i) / 61.0).pow(3.0))
    expect canopy.tiles.count(tile => polygon.contains(tile.outline, place)) == 1
  }
}

test "no two tiles overlap once they've been rounded for drawing" {
  directions = each(Directions.five, Directions.seven, Directions.nine)
  tiles = grow(directions, List.filled(directions.count, 0), 6, 10).tiles
  for i, tile in tiles {
    for other in tiles[..i] {
      expect polygon.clip(tile.outline, within: other.outline) is none
    }
  }
}

test "each corner of a tile is less than 3 from where its crossing is drawn" (
  directions: Directions,
  slid: [Percent; 9],
) {
  for tile in grow(directions, slid[..directions.count], 6, 10).tiles {
    drawn_at = tile.origin * magnification(directions)
    expect tile.outline.all(corner => (corner - drawn_at).length() < 3.0)
  }
}

test "no shift of the pattern lands it on itself" {
  directions = each(Directions.five, Directions.seven, Directions.nine)
  expect_no_repeat(grow(directions, List.filled(directions.count, 20), 20, 18))
}

test "nor does any shift of a pattern with other offsets or another fineness" (
  directions: Directions,
  slid: [Percent; 9],
  radius: Radius,
) {
  expect_no_repeat(grow(directions, slid[..directions.count], radius, 18))
}

// It shifts the inner part of the canopy, which is as much as can't go past the hem.
fn expect_no_repeat(canopy: Canopy) {
  middles = canopy.tiles.map(tile => polygon.middle(tile.outline))
  inner = middles.filter(it => it.length() < canopy.radius / 2.0 - 1.0)
  start = inner.min_by(it => it.length()) else panic("there are no tiles")
  for end in inner {
    if end != start {
      expect inner.any(it => not has_near(middles, it + end - start))
    }
  }
}

fn has_near(points: [Point], wanted: Point) -> Bool {
  points.any(point => (point - wanted).length() < 0.01)
}
