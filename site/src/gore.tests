import ./canopy { Percent, grow }
import ./coloring { Scheme }
import ./testing/geometry { distance_from, length_of, point_along, sides_of }
import ./wedges { cut, paint }

// A slow model, which walks down a rib in space, and measures the cloth beside it with a tape.
const strides = 2000

// Where the rib is after each stride: x is out from the shaft, and y is below the hub.
fn walk(frame: Frame, turn: F64) -> List<Point> {
  start = F64(frame.slope).to_radians() * (1.0 - F64(frame.bow) / 100.0)
  stride = F64(frame.rib_length.units) / F64(strides)
  var places: List<Point> = [Point {}]
  for i in 0..strides {
    angle = start + turn * (F64(i) + 0.5) / F64(strides)
    places.push(places[i] + Point { x: angle.cos(), y: angle.sin() } * stride)
  }

  places
}

// After each stride, x is half the gap to the next rib, and y the length down the cloth's middle.
fn true_side(frame: Frame) -> List<Point> {
  reach = F64(frame.rib_length.units) * F64(frame.slope).to_radians().cos()
  var turn = 0.0
  for place in 0..24 {
    more = turn + 0.5.powi(place)
    if walk(frame, more)[strides].x > reach + 1e-9 { turn = more }
  }

  (rib, half_angle) = (walk(frame, turn), pi / F64(frame.ribs))
  var side: List<Point> = [Point {}]
  for i in 1..=strides {
    stride = rib[i] - rib[i - 1]
    y = side[i - 1].y + (stride.x * half_angle.cos()).hypot(stride.y)
    side.push(Point { x: rib[i].x * half_angle.sin(), y })
  }

  side
}

// Where a point of a wedge, as it's seen from above, is on the flat cloth.
fn true_place(point: Point, wedge: Wedge, side: [Point]) -> Point {
  (middle, across) = ((wedge.tips.0 + wedge.tips.1) / 2.0, (wedge.tips.0 - wedge.tips.1) / 2.0)
  half_width = side[strides].x * point.dot(middle) / middle.dot(middle)
  at = side.partition_point(it => it.x < half_width).clamp(1, strides)
  part = (half_width - side[at - 1].x) / (side[at].x - side[at - 1].x)
  Point {
    x: side[strides].x * point.dot(across) / across.dot(across),
    y: side[at - 1].y + (side[at].y - side[at - 1].y) * part,
  }
}

// The largest and the smallest of the most bowed, and ones that only just take a single step.
const extremes = [
  Frame { ribs: 5, rib_length: 120, slope: 35, bow: 100 },
  Frame { ribs: 18, rib_length: 120, slope: 35, bow: 100 },
  Frame { ribs: 5, rib_length: 10, slope: 35, bow: 100 },
  Frame { ribs: 5, rib_length: 10, slope: 10, bow: 5 },
  Frame { ribs: 5, rib_length: 120, slope: 2, bow: 10 },
]

fn expect_fit(frame: Frame) {
  (gore, truth) = (Gore(frame), true_side(frame))
  (right, left) = sides_of(gore.stitching_line())
  expect gore.height.is_near(truth[strides].y, 0.05)
  for side in [right, left] {
    expect length_of(side).is_near(F64(frame.rib_length.units), 1e-6)
  }

  for i in 0..=strides by 10 {
    along = F64(i) / F64(strides)
    [a, b] = [
      point_along(right, along * frame.rib_millimeters()),
      point_along(left, along * frame.rib_millimeters()),
    ]
    expect (a.x - b.x).is_near(2.0 * truth[i].x, 0.1) and (a - truth[i]).length() < 0.1
    expect gap_at(frame, along).is_near(2.0 * truth[i].x, 0.001)
  }
}

test "each side is as long as a rib, and as far from the other as the next rib is" (frame: Frame) {
  expect_fit(frame)
}

fn expect_true_lines(frame: Frame, offsets: [Percent], index: Int) {
  (gore, side) = (Gore(frame), true_side(frame))
  canopy = grow(:five, offsets, 6, frame.ribs)
  wedge = cut(paint(canopy, Scheme {}), canopy.hem)[index % frame.ribs]
  for i, flat in gore.lay_flat(wedge) {
    corners = wedge.pieces[i].outline
    var truth = List<Point>()
    for j, from in corners {
      to = corners[(j + 1) % corners.size]
      for k in 0..=50 {
        truth.push(true_place(from + (to - from) * (F64(k) / 50.0), wedge, side))
      }
    }

    line = flat.outline + [flat.outline[0]]
    expect truth.all(it => distance_from(line, it) < 0.1)
    expect line.all(it => distance_from(truth, it) < 0.1)
  }
}

test "every line of the pattern is within 0.1 mm of its true place" (
  frame: Frame,
  offsets: [Percent; 5],
  index: u8,
) {
  expect_true_lines(frame, offsets, index)
}

fn expect_even_allowance(frame: Frame, allowance: Allowance) {
  (gore, truth, width) = (Gore(frame), true_side(frame), F64(allowance))
  (right, left) = sides_of(gore.cutting_line(allowance))
  expect left == right.map(it => Point { ..it, x: -it.x })
  expect right[0].y == -width and right[right.size - 1].y == gore.height + width
  for i in 0..=strides by 20 { expect distance_from(right, truth[i]).is_near(width, 0.15) }
  for corner in right[1..right.size - 1] { expect distance_from(truth, corner).is_near(width, 0.1) }
}

test "the cutting line follows the side, and is square above the hub and below the hem" (
  frame: Frame,
  allowance: Allowance,
) {
  expect_even_allowance(frame, allowance)
}

fn expect_true_notches(frame: Frame, allowance: Allowance) {
  (gore, truth) = (Gore(frame), true_side(frame))
  notches = gore.notches(allowance)
  expect notches.size == if allowance == 0 { 0 } else { 6 }
  for i, (start, end) in notches {
    (quarter, hand) = (1 + i / 2, if i % 2 == 0 { 1.0 } else { -1.0 })
    expect (Point { ..start, x: start.x * hand } - truth[strides * quarter / 4]).length() < 0.1
    expect distance_from(gore.stitching_line() + [Point {}], start) < 1e-6
    expect distance_from(gore.cutting_line(allowance), end) < 0.1
    expect (end - start).length().is_near(F64(allowance), 0.05)
  }
}

test "a notch crosses the allowance at each quarter of each side" (
  frame: Frame,
  allowance: Allowance,
) {
  expect_true_notches(frame, allowance)
}

test "the most and the least bowed frames are drawn as truly" {
  frame = extremes[each(0..extremes.size)]
  expect_fit(frame)
  expect_true_lines(frame, [31, 7, 88, 45, 62], 1)
  for allowance in [1, 25] {
    expect_even_allowance(frame, allowance)
    expect_true_notches(frame, allowance)
  }
}

test "what's halfway to the hem from above is nearer the hub on a bowed template" {
  (bow, expected) = each((0, 525.9), (100, 418.7))
  hem = polygon.regular(5, 6.0)
  half = Piece { tile: 0, ink: :a, outline: [Point {}, hem[0] / 2.0, hem[1] / 2.0] }
  gore = Gore(Frame { ribs: 5, rib_length: 120, slope: 35, bow })
  flat = gore.lay_flat(Wedge { index: 0, tips: (hem[0], hem[1]), pieces: [half] })
  expect polygon.bounds(flat[0].outline).1.y.is_near(expected, 0.1)
}

test "with no bow or no slope, a wedge is only stretched into a triangle" (
  any_frame: Frame,
  is_flat: Bool,
) {
  frame = if is_flat { Frame { ..any_frame, slope: 0 } } else { Frame { ..any_frame, bow: 0 } }
  x = frame.rib_millimeters() * frame.spread() * (pi / F64(frame.ribs)).sin()
  y = (frame.rib_millimeters().powi(2) - x * x).sqrt()
  expect Gore(frame).stitching_line() == [Point {}, Point { x, y }, Point { x: -x, y }]

  canopy = grow(:five, [31, 7, 88, 45, 62], 6, frame.ribs)
  wedge = cut(paint(canopy, Scheme {}), canopy.hem)[2]
  stretch = Stretch.taking(wedge.tips, to: (Point { x, y }, Point { x: -x, y }))
  for i, flat in Gore(frame).lay_flat(wedge) {
    expect flat.outline.size == wedge.pieces[i].outline.size
    for j, corner in wedge.pieces[i].outline {
      expect (flat.outline[j] - stretch.apply(corner)).length() < 1e-9
    }
  }
}
