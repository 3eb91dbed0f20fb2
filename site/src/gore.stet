// The shape of the cloth between two ribs, laid flat at its real size. Lengths are in millimeters.
// The hub is at the origin and the hem is below it, with the right side of the fabric showing.
import math { pi }
import ./arc { Arc }
import ./frame { Frame }
import ./point { Point }
import ./polygon
import ./stretch { Stretch }
import ./wedges { Piece, Wedge }

// The fabric that's left outside the stitching.
pub type Allowance = Int where 0 <= it <= 25

// A curve is drawn in straight steps, which stray about this far from it at most.
const greatest_stray = 0.04

// A corner that's this near a step is on it, but for rounding.
const speck = 1e-6

// The straight distance between two neighboring ribs, this part of the way along them.
pub fn gap_at(frame: Frame, along: F64) -> F64 {
  2.0 * frame.rib_millimeters() * Arc(frame).out_at(along) * (pi / F64(frame.ribs)).sin()
}

// A place on the right side, and the direction that's square to the side there.
data Stitch { at: Point, outward: Point }
Stitch is vector

// The right side goes from the hub to the hem in equal steps, and the left is its mirror image. A
// straight side is one step.
pub type Gore { pub readonly half_hem: F64, pub readonly height: F64, side: List<Stitch> }

// The cloth is as wide as the gap between the ribs, and each step down its side is as long as that
// step along a rib.
pub fn Gore.new(frame: Frame) -> Gore {
  (arc, rib) = (Arc(frame), frame.rib_millimeters())
  sine = (pi / F64(frame.ribs)).sin()
  steps = steps_for(arc, rib)
  step = rib / F64(steps)
  var side = List<Stitch>(), at = Point {}
  for i in 0..=steps {
    along = F64(i) / F64(steps)
    x = rib * arc.out_at(along) * sine
    if i > 0 {
      at = Point { x, y: at.y + (step * step - (x - at.x).powi(2)).sqrt() }
    }

    widening = arc.angle_at(along).cos() * sine
    side.push(Stitch { at, outward: Point { x: (1.0 - widening * widening).sqrt(), y: -widening } })
  }

  Gore { half_hem: at.x, height: at.y, side }
}

// The pattern strays most at the hem, where the cloth is steepest.
fn steps_for(arc: Arc, rib: F64) -> Int {
  stray_in_one_step = rib * arc.bend * arc.angle_at(1.0).tan() / 8.0
  steps = (stray_in_one_step / greatest_stray).sqrt().ceil().to_int() else panic("a rib is finite")
  max(steps, 1)
}

fn mirrored(point: Point) -> Point { Point { ..point, x: -point.x } }

// Goes down the right side, and back up the left.
fn both_sides(right: [Point]) -> List<Point> { right + right.reversed().map(mirrored) }

pub fn Gore.stitching_line(self) -> List<Point> {
  [Point {}] + both_sides(@side[1..].map(it => it.at))
}

// Each side runs straight on past its ends. It's cut off square above the hub, where the two would
// come to a long point.
pub fn Gore.cutting_line(self, allowance: Allowance) -> List<Point> {
  if allowance == 0 { return @stitching_line() }
  (width, last) = (F64(allowance), @side.size - 1)
  top = @side[0].cut_at(-width, width)
  bottom = @side[last].cut_at(@height + width, width)
  both_sides([top] + @side[1..last].map(it => it.at + it.outward * width) + [bottom])
}

// Where the straight line that passes this far outside the stitch comes to the level `y`.
fn Stitch.cut_at(self, y: F64, allowance: F64) -> Point {
  Point { x: @at.x + (allowance - (y - @at.y) * @outward.y) / @outward.x, y }
}

// Each goes square across the allowance, from the stitching line to the cutting line.
pub fn Gore.notches(self, allowance: Allowance) -> List<(Point, Point)> {
  claim result.size == if allowance == 0 { 0 } else { 6 }

  var notches = List<(Point, Point)>()
  if allowance == 0 { return notches }
  for quarter in 1..=3 {
    quarter_steps = quarter * (@side.size - 1)
    (before, after) = (@side[quarter_steps / 4], @side[quarter_steps / 4 + 1])
    stitch = before + (after - before) * (F64(quarter_steps % 4) / 4.0)
    end = stitch.at + stitch.outward * F64(allowance)
    notches.extend([(stitch.at, end), (mirrored(stitch.at), mirrored(end))])
  }

  notches
}

pub fn Gore.lay_flat(self, wedge: Wedge) -> List<Piece> {
  claim result.size == wedge.pieces.size
  claim every i, piece in result {
    piece.tile == wedge.pieces[i].tile and piece.ink == wedge.pieces[i].ink
  }

  // Widths are true from above. This keeps them, and makes each point's y the cloth's half width.
  tip = Point { x: @half_hem, y: @half_hem }
  stretch = Stretch.taking(wedge.tips, to: (tip, mirrored(tip)))
  wedge.pieces.map(piece => {
    Piece { ..piece, outline: @unroll(piece.outline.map(it => stretch.apply(it))) }
  })
}

// Moves each point down to where the cloth has the half width that's its y. An edge bends at each
// step of the side that it passes.
fn Gore.unroll(self, corners: [Point]) -> List<Point> {
  var outline = List<Point>()
  for i, from in corners {
    to = corners[(i + 1) % corners.size]
    outline.push(Point { ..from, y: @side_where(it => it.x, equals: from.y).y })
    first = @side.partition_point(it => it.at.x <= min(from.y, to.y) + speck)
    end = @side.partition_point(it => it.at.x < max(from.y, to.y) - speck)
    for passed in 0..max(end - first, 0) {
      bend = @side[if from.y < to.y { first + passed } else { end - 1 - passed }].at
      outline.push(Point {
        ..bend,
        x: from.x + (to.x - from.x) * (bend.x - from.y) / (to.y - from.y),
      })
    }
  }

  outline
}

// A flat piece's middle as it's seen from above, where the piece is convex. So it's inside the
// piece, even one that curves round the point that it would balance on.
pub fn Gore.middle_of(self, outline: [Point]) -> Point {
  from_above =
    outline.map(corner => Point { ..corner, y: @side_where(it => it.y, equals: corner.y).x })
  middle = polygon.middle(from_above)
  Point { ..middle, y: @side_where(it => it.x, equals: middle.y).y }
}

// The point of the right side that has this x, or this y. Both grow all the way down.
fn Gore.side_where(self, measure: fn(Point) -> F64, equals: F64) -> Point {
  step = @side[1..@side.size - 1].partition_point(it => measure(it.at) < equals)
  (from, to) = (@side[step].at, @side[step + 1].at)
  from + (to - from) * ((equals - measure(from)) / (measure(to) - measure(from)))
}
