import ./canopy { Percent, grow }
import ./coloring { Ink, Scheme }
import ./grid { Directions }
import ./wedges { cut, paint }

fn wedges_of(
  directions: Directions,
  offsets: [Percent],
  frame: Frame,
  scheme: Scheme = Scheme {},
) -> List<Wedge> {
  canopy = grow(directions, offsets, 8, frame.ribs)
  cut(paint(canopy, scheme), canopy.hem)
}

fn sharing(offsets: [Percent], frame: Frame, scheme: Scheme = Scheme {}) -> List<List<Size>> {
  templates_for(wedges_of(:five, offsets, frame, scheme), Gore(frame)).map(it => it.wedges)
}

test "six flat wedges are equilateral, and sloping ones are narrower" {
  flat = Gore(Frame { ribs: 6, rib_length: 50, slope: 0 })
  expect flat.half_hem.is_near(250.0, 0.01) and flat.height.is_near(433.01, 0.01)
  sloping = Gore(Frame { ribs: 6, rib_length: 50, slope: 30 })
  expect sloping.half_hem.is_near(216.51, 0.01) and sloping.height.is_near(450.69, 0.01)
}

test "the cutting line is the allowance away from each seam" (frame: Frame, allowance: Allowance) {
  stitching = Gore(frame).stitching_line()
  cutting = Gore(frame).cutting_line(allowance)
  for i, from in stitching {
    along = stitching[(i + 1) % 3] - from
    outside = cutting.map(corner => (corner - from).cross(along) / along.length())
    expect outside.count(it => it.is_near(F64(allowance), 1e-6)) == 2
    expect outside.all(it => it < F64(allowance) + 1e-6)
  }
}

test "the pieces fill the stitching line, and aren't mirrored" (frame: Frame, slid: [Percent; 7]) {
  gore = Gore(frame)
  for wedge in wedges_of(:seven, slid, frame) {
    inside =
      gore.lay_flat(wedge).filter_map(it => polygon.clip(it.outline, within: gore.stitching_line()))
    expect (inside.sum(it => polygon.area(it)) / (gore.half_hem * gore.height)).is_near(1.0, 1e-5)
  }
}

// The inks just inside one side of a flat wedge, from the hub to the hem.
fn inks_along(pieces: [Piece], tip: Point) -> List<Ink?> {
  List.filled_by(200, i => {
    at = Point { x: tip.x * (1.0 - 1e-7), y: tip.y } * ((F64(i) + 0.5) / 200.0)
    pieces.first_where(piece => polygon.contains(piece.outline, at))?.ink
  })
}

test "the colors match across every seam when the templates are sewn together" {
  frame = Frame { ribs: each(7, 12), slope: each(0, 35) }
  gore = Gore(frame)
  flat = wedges_of(:five, [31, 7, 88, 45, 62], frame).map(wedge => gore.lay_flat(wedge))
  for i, pieces in flat {
    seam = inks_along(pieces, gore.tips().1)
    expect seam == inks_along(flat[(i + 1) % flat.size], gore.tips().0) and not seam.has(none)
  }
}

test "wedges share a template only if they're alike" {
  even: List<Percent> = [20, 20, 20, 20, 20]
  expect sharing(even, Frame { ribs: 10 }) == [[0, 2, 4, 6, 8], [1, 3, 5, 7, 9]]
  expect sharing(even, Frame { ribs: 5 }) == [[0, 1, 2, 3, 4]]
  expect sharing(even, Frame { ribs: 8 }).size == 8
  expect sharing([20, 20, 21, 20, 20], Frame { ribs: 10 }).size == 10

  // Here the tiles are alike, but their colors aren't.
  expect sharing(even, Frame { ribs: 5 }, Scheme { mode: :ribbon, plain_families: [0] }).size == 5
}
