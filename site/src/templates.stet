// The wedges laid flat at their real size, to trace onto fabric. Lengths are in millimeters. The
// hub is at the origin and the hem is below it, with the right side of the fabric showing.
import math { pi }
import ./frame { Frame, Stretch }
import ./point { Point }
import ./polygon
import ./wedges { Piece, Wedge }

// The fabric that's left outside the stitching.
pub type Allowance = Int where 0 <= it <= 25

// The triangle that every wedge of a frame is stitched along.
pub data Gore { half_hem: F64, height: F64 }

// On a sloping frame the tips are closer together, but a rib is as long as ever.
pub fn Gore.new(frame: Frame) -> Gore {
  rib = frame.rib_millimeters()
  half_hem = rib * frame.spread() * (pi / F64(frame.ribs)).sin()
  Gore { half_hem, height: (rib * rib - half_hem * half_hem).sqrt() }
}

fn Gore.tips(self) -> (Point, Point) {
  (Point { x: @half_hem, y: @height }, Point { x: -@half_hem, y: @height })
}

pub fn Gore.stitching_line(self) -> List<Point> { [Point {}, @tips().0, @tips().1] }

// It's cut off square above the hub, where the two sides would run on to a long point.
pub fn Gore.cutting_line(self, allowance: Allowance) -> List<Point> {
  if allowance == 0 { return @stitching_line() }
  (top, bottom) = (-F64(allowance), @height + F64(allowance))
  widening = F64(allowance) * @tips().0.length() / @height
  narrow = top * @half_hem / @height + widening
  wide = bottom * @half_hem / @height + widening
  [
    Point { x: narrow, y: top },
    Point { x: wide, y: bottom },
    Point { x: -wide, y: bottom },
    Point { x: -narrow, y: top },
  ]
}

pub fn Gore.lay_flat(self, wedge: Wedge) -> List<Piece> {
  claim result.size == wedge.pieces.size
  claim every i, piece in result {
    piece.tile == wedge.pieces[i].tile and piece.ink == wedge.pieces[i].ink
  }

  stretch = Stretch.taking(wedge.tips, to: @tips())
  wedge.pieces.map(piece => Piece { ..piece, outline: piece.outline.map(it => stretch.apply(it)) })
}

// One drawing, and the indexes of all the wedges that can be traced from it.
pub data Template { wedges: List<Size>, pieces: List<Piece> }

// A symmetric pattern has wedges that are alike, and those share a template, which saves paper.
pub fn templates_for(wedges: [Wedge], gore: Gore) -> List<Template> {
  var templates = List<Template>()
  for wedge in wedges {
    pieces = gore.lay_flat(wedge)
    match templates.find_where(template => look_alike(template.pieces, pieces)) {
      some(at) => templates[at].wedges.push(wedge.index)
      none => templates.push(Template { wedges: [wedge.index], pieces })
    }
  }

  templates
}

// This is far finer than a pencil.
const tolerance = 0.01

fn look_alike(a: [Piece], b: [Piece]) -> Bool {
  if a.size != b.size { return false }
  middles = b.map(piece => (piece.ink, polygon.middle(piece.outline)))
  a.all(piece => {
    middle = polygon.middle(piece.outline)
    middles.any(((ink, other)) => ink == piece.ink and (other - middle).length() < tolerance)
  })
}
