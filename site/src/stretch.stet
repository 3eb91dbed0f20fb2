// Stretches and turns the plane about the hub.
import ./point { Point }

// It says where a step along each axis goes.
pub data Stretch { across: Point, down: Point }

// The stretch that takes the two rib tips of a wedge, as seen from above, to two other places.
pub fn Stretch.taking(from: (Point, Point), to: (Point, Point)) -> Stretch {
  area = from.0.cross(from.1)
  Stretch {
    across: (to.0 * from.1.y - to.1 * from.0.y) / area,
    down: (to.1 * from.0.x - to.0 * from.1.x) / area,
  }
}

pub fn Stretch.apply(self, point: Point) -> Point { @across * point.x + @down * point.y }

test "a stretch takes each tip where it was asked to" {
  from = (Point { x: 1.0, y: -3.0 }, Point { x: 2.0, y: 2.0 })
  to = (Point { x: -5.0, y: 7.0 }, Point { x: 4.0, y: 0.5 })
  stretch = Stretch.taking(from, to)
  expect stretch.apply(from.0) == to.0 and stretch.apply(from.1) == to.1
}
