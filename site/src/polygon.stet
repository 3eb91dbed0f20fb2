// Polygons, each a list of corners that go round clockwise. One that's asked what it contains, or
// that another is clipped to, has to be convex.
import ./point { Point, toward }

// A scrap smaller than this is only rounding, as when a diamond's side lies along a cut.
const least_area = 1e-6

// The first corner is straight above the middle.
pub fn regular(sides: Int, radius: F64) -> List<Point> {
  List.filled_by(sides, i => toward(F64(i) / F64(sides)) * radius)
}

pub fn area(corners: [Point]) -> F64 {
  var doubled = 0.0
  for i, corner in corners { doubled += corner.cross(corners[(i + 1) % corners.size]) }
  doubled / 2.0
}

// The point that it would balance on.
pub fn middle(corners: [Point]) -> Point {
  var total = Point {}, weight = 0.0
  for i in 2..corners.size {
    slice = (corners[i - 1] - corners[0]).cross(corners[i] - corners[0])
    total += (corners[0] + corners[i - 1] + corners[i]) * slice
    weight += slice
  }

  if weight > 0.0 { total / (3.0 * weight) } else { corners[0] }
}

// The top left and the bottom right of the box round it.
pub fn bounds(corners: [Point]) -> (Point, Point) {
  var low = corners[0], high = corners[0]
  for corner in corners {
    low = Point { x: min(low.x, corner.x), y: min(low.y, corner.y) }
    high = Point { x: max(high.x, corner.x), y: max(high.y, corner.y) }
  }

  (low, high)
}

pub fn contains(corners: [Point], point: Point) -> Bool {
  for i, from in corners {
    if depth(point, from, corners[(i + 1) % corners.size]) < 0.0 { return false }
  }

  true
}

// Unlike `contains`, this takes a polygon of any shape, such as a piece that curves.
pub fn surrounds(corners: [Point], point: Point) -> Bool {
  var windings = 0
  for i, from in corners {
    to = corners[(i + 1) % corners.size]
    if from.y <= point.y < to.y and depth(point, from, to) > 0.0 { windings += 1 }
    if to.y <= point.y < from.y and depth(point, from, to) < 0.0 { windings -= 1 }
  }

  windings != 0
}

// The part of a polygon that's inside another, or none if they don't overlap.
pub fn clip(corners: [Point], within: [Point]) -> List<Point>? {
  var kept: List<Point> = corners
  for i, from in within {
    to = within[(i + 1) % within.size]
    if kept.all(corner => depth(corner, from, to) <= 0.0) { return none }
    if kept.any(corner => depth(corner, from, to) < 0.0) { kept = trim(kept, from, to) }
  }

  if area(kept) < least_area { none } else { kept }
}

// It's positive on the inner side of an edge.
fn depth(point: Point, from: Point, to: Point) -> F64 {
  (to.x - from.x) * (point.y - from.y) - (to.y - from.y) * (point.x - from.x)
}

// Cuts off whatever is on the outer side of an edge.
fn trim(corners: [Point], from: Point, to: Point) -> List<Point> {
  var kept = List<Point>()
  for i, here in corners {
    next = corners[(i + 1) % corners.size]
    (here_depth, next_depth) = (depth(here, from, to), depth(next, from, to))
    if here_depth >= 0.0 { kept.push(here) }
    if here_depth * next_depth < 0.0 {
      kept.push(here + (next - here) * (here_depth / (here_depth - next_depth)))
    }
  }

  kept
}
