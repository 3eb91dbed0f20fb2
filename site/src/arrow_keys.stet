// How the arrow keys move from one diamond to the next.
import ./point { Point }

pub fn direction_of(key: Str) -> Point? {
  match key {
    "ArrowUp" => Point { y: -1.0 }
    "ArrowRight" => Point { x: 1.0 }
    "ArrowDown" => Point { y: 1.0 }
    "ArrowLeft" => Point { x: -1.0 }
    else => none
  }
}

pub fn nearest(places: [Point], to: Point) -> Point? { places.min_by(it => (it - to).length()) }

// The nearest of the places that are within 45° of that direction.
pub fn next(places: [Point], from: Point, direction: Point) -> Point? {
  ahead =
    places.filter(it => it != from and direction.dot(it - from) >= direction.cross(it - from).abs())
  nearest(ahead, to: from)
}
