// Points for drawing and measuring. The tiling itself is worked out in whole numbers (grid.stet).
import math { pi }

// As on a screen, y points down.
pub data Point { x: F64 = 0.0, y: F64 = 0.0 }
pub Point is vector

// The point at a distance of 1, this part of a whole turn clockwise from straight up.
pub fn toward(turn: F64) -> Point {
  Point { x: (2.0 * pi * turn).sin(), y: -(2.0 * pi * turn).cos() }
}

pub fn Point.length(self) -> F64 { (@x * @x + @y * @y).sqrt() }
pub fn Point.dot(self, other: Point) -> F64 { @x * other.x + @y * other.y }

// It's positive if `other` is clockwise from this one.
pub fn Point.cross(self, other: Point) -> F64 { @x * other.y - @y * other.x }

expect (toward(0.25) - Point { x: 1.0 }).length() < 1e-12
