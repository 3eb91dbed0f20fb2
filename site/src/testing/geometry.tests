// Plane geometry for the tests. It's written apart from polygon.stet, so that it can check that.
import test_tabs { BoundingBox }
import ../point { Point }

// A template's right side and its left, each from the top down.
pub fn sides_of(line: [Point]) -> (List<Point>, List<Point>) {
  right = line.filter(it => it.x >= 0.0).sorted_by(it => it.y)
  (right, line.filter(it => it.x <= 0.0).sorted_by(it => it.y))
}

pub fn length_of(line: [Point]) -> F64 {
  List.filled_by(line.size - 1, i => (line[i + 1] - line[i]).length()).sum()
}

pub fn point_along(line: [Point], distance: F64) -> Point {
  var left = distance
  for i in 1..line.size {
    step = line[i] - line[i - 1]
    if left <= step.length() { return line[i - 1] + step * (left / step.length()) }
    left -= step.length()
  }

  line[line.size - 1]
}

// How far a point is from the nearest part of a line, and how far along the line that is.
pub fn place_on(line: [Point], point: Point) -> (F64, F64) {
  var best = ((point - line[0]).length(), 0.0), passed = 0.0
  for i in 1..line.size {
    step = line[i] - line[i - 1]
    if step.length() == 0.0 { continue }
    part = ((point - line[i - 1]).dot(step) / step.dot(step)).clamp(0.0, 1.0)
    distance = (line[i - 1] + step * part - point).length()
    if distance < best.0 { best = (distance, passed + step.length() * part) }
    passed += step.length()
  }

  best
}

pub fn distance_from(line: [Point], point: Point) -> F64 { place_on(line, point).0 }

// Unlike `polygon.contains`, this takes an outline that isn't convex.
pub fn encloses(outline: [Point], point: Point) -> Bool {
  var is_inside = false
  for i, from in outline {
    to = outline[(i + 1) % outline.size]
    if (from.y > point.y) == (to.y > point.y) { continue }
    x = from.x + (to.x - from.x) * (point.y - from.y) / (to.y - from.y)
    if x > point.x { is_inside = not is_inside }
  }

  is_inside
}

// How far a box keeps from the nearest edge of one that's round it. It's negative if it sticks out.
pub fn clearance(part: BoundingBox, within: BoundingBox) -> F64 {
  across = min(part.x - within.x, within.x + within.width - (part.x + part.width))
  down = min(part.y - within.y, within.y + within.height - (part.y + part.height))
  min(across, down)
}
