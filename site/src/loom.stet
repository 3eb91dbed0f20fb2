// The lines as they're drawn and dragged. Distances are in gaps.
import ./grid { Grid, Line, gap }
import ./point { Point }

// The ends of the part of a line that's within `radius` of the hub, if any is.
pub fn chord(grid: Grid, line: Line, radius: F64) -> (Point, Point)? {
  place = F64(grid.place(line)) / F64(gap)
  if place.abs() >= radius { return none }
  across = grid.direction(line.family)
  half = Point { x: -across.y, y: across.x } * (radius * radius - place * place).sqrt()
  (across * place - half, across * place + half)
}

pub fn chords(grid: Grid, family: Size, radius: F64) -> List<(Point, Point)> {
  grid.lines().filter(line => line.family == family).filter_map(line => chord(grid, line, radius))
}

// Inside the rim, that's the family of the nearest line. Outside, it's that of the nearest handle.
pub fn family_at(grid: Grid, point: Point, rim: F64) -> Size {
  families = List.filled_by(grid.families.size, family => family)
  nearest = families.min_by(family => {
    height = grid.direction(family).dot(point)
    past = height - F64(grid.families[family].offset) / F64(gap)
    if point.length() > rim { -height } else { (past - past.round()).abs() }
  })

  nearest else panic("a grid has families")
}

// A family that's being dragged, and how things stood when it was picked up.
pub data Drag { pointer: Int, family: Size, normal: Point, from: Point, offset: Int }

// The offset, in percent, that keeps the line under the pointer.
pub fn Drag.offset_at(self, point: Point) -> Int {
  @offset + (@normal.dot(point - @from) * 100.0).round().to_int_clamped(-100_000, 100_000)
}
