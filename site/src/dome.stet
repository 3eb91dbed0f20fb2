// The dome, as the twirl draws it. Each wedge is a few flat bands, from the hub down to the hem.
import ./arc { Arc }
import ./point { Point }
import ./polygon
import ./wedges { Piece, Wedge }

// The most that the cloth turns from one band to the next, in degrees.
const sharpest_fold = 5.0

// Each band runs on under the next by this part of the wedge, so that no crack shows between them.
const overlap = 0.015

// No diamond's side is square to this.
const askew = Point { x: 1.0, y: 0.123 }

// Where its edges meet a rib, which is 1 long: x is out from the shaft, and y is below the hub.
pub data Band { upper: Point, lower: Point }

// A straight rib has just one.
pub fn bands_on(arc: Arc) -> List<Band> {
  needed = (arc.bend.to_degrees() / sharpest_fold).ceil().to_int() else panic("a bend is finite")
  count = max(needed, 1)
  edges = List.filled_by(count + 1, i => {
    out = arc.out_at(F64(i) / F64(count))
    Point { x: out, y: arc.depth_at(out) }
  })

  List.filled_by(count, i => Band { upper: edges[i], lower: edges[i + 1] })
}

// How far below the hub it would be this far out, if it went on flat.
pub fn Band.depth_at(self, out: F64) -> F64 {
  @upper.y + (@lower.y - @upper.y) * (out - @upper.x) / (@lower.x - @upper.x)
}

// The part of a wedge that's on one band, as it's seen from above. Its pieces are cut off at the
// band's edges, which mustn't show, so it has its own list of the lines to draw.
pub data Facet { pieces: List<Piece>, lines: List<(Point, Point)> }

pub fn Band.facet(self, wedge: Wedge, spread: F64) -> Facet {
  (from, to) = (@upper.x / spread, @lower.x / spread)
  (middle, across) = ((wedge.tips.0 + wedge.tips.1) / 2.0, wedge.tips.0 - wedge.tips.1)
  (top, bottom) = (middle * from, middle * (to + overlap))
  window = [top + across, bottom + across, bottom - across, top - across]
  var facet = Facet {
    pieces: [],
    lines: [wedge.tips.0, wedge.tips.1].map(tip => (tip * from, tip * to)),
  }

  for piece in wedge.pieces {
    outline = polygon.clip(piece.outline, within: window) else continue
    facet.pieces.push(Piece { ..piece, outline })
    for i, corner in outline {
      next = outline[(i + 1) % outline.size]
      is_cut = [top, bottom].any(edge => {
        [corner, next].all(it => (it - edge).dot(middle).abs() < 1e-9)
      })

      // Two pieces go along each line in opposite directions, and it's only drawn for one.
      if not is_cut and (next - corner).dot(askew) > 0.0 { facet.lines.push((corner, next)) }
    }
  }

  facet
}
