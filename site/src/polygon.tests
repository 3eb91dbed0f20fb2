fn square(left: F64, top: F64) -> List<Point> {
  [
    Point { x: left, y: top },
    Point { x: left + 2.0, y: top },
    Point { x: left + 2.0, y: top + 2.0 },
    Point { x: left, y: top + 2.0 },
  ]
}

expect area(square(3.0, -7.0)) == 4.0
expect area(regular(4, 1.0)).is_near(2.0, 1e-12)
expect middle(square(3.0, -7.0)) == Point { x: 4.0, y: -6.0 }
expect contains(square(0.0, 0.0), Point { x: 1.9, y: 0.1 })
expect not contains(square(0.0, 0.0), Point { x: 2.1, y: 0.1 })

test "clipping keeps just the part that two polygons share" {
  expect clip(square(0.0, 0.0), square(1.0, 0.5)).map(it => area(it)) == 1.5
  expect clip(square(0.0, 0.0), square(0.0, 0.0)) == square(0.0, 0.0)
  expect clip(square(0.0, 0.0), square(5.0, 0.0)) is none
}

test "polygons that only touch share nothing" {
  expect clip(square(0.0, 0.0), square(2.0, 0.0)) is none
  expect clip(square(0.0, 0.0), square(2.0, 2.0)) is none
}
