// The part of the plane that a picture shows, in the picture's own units.
import ./point { Point }
import ./polygon

// `low` is its top left, and `high` is its bottom right.
pub data ViewBox { low: Point, high: Point }

// It runs this far each way from the hub.
pub fn ViewBox.square(extent: F64) -> ViewBox {
  ViewBox { low: Point { x: -extent, y: -extent }, high: Point { x: extent, y: extent } }
}

pub fn ViewBox.around(corners: [Point]) -> ViewBox {
  (low, high) = polygon.bounds(corners)
  ViewBox { low, high }
}

// As an <svg> wants it.
pub fn ViewBox.attribute(self) -> Text { "{@low.x} {@low.y} {@high.x - @low.x} {@high.y - @low.y}" }

// Where a pointer is in the picture, which is as large as fits in its element, and in the middle.
pub fn ViewBox.place_of(self, event: PointerEvent) -> Point {
  from_middle = Point { x: event.x - event.width / 2.0, y: event.y - event.height / 2.0 }
  size = @high - @low
  (@low + @high) / 2.0 + from_middle * max(size.x / event.width, size.y / event.height)
}

expect ViewBox.square(106.0).attribute() == "-106 -106 212 212"

test "a pointer finds the picture's corner in an element that's too wide or too tall for it" {
  box = ViewBox { low: Point { x: -10.0, y: 5.0 }, high: Point { x: 10.0, y: 45.0 } }
  expect box.place_of(PointerEvent { x: 130.0, y: 0.0, width: 300.0, height: 80.0 }) == box.low
  expect box.place_of(PointerEvent { x: 40.0, y: 190.0, width: 40.0, height: 300.0 }) == box.high
}
