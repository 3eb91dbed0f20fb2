import ./canopy { Percent, grow }
import ./coloring { Ink, Mode, Scheme }
import ./finishes { Finish }
import ./frame { Frame }
import ./gore { Allowance }
import ./grid { Directions }
import ./point { Point }
import ./testing/geometry { encloses, point_along, sides_of }
import ./wedges { cut, paint }

fn wedges_of(
  directions: Directions,
  offsets: [Percent],
  frame: Frame,
  scheme: Scheme = Scheme {},
) -> List<Wedge> {
  canopy = grow(directions, offsets, 8, frame.ribs)
  cut(paint(canopy, scheme), canopy.hem)
}

fn sharing(offsets: [Percent], frame: Frame, scheme: Scheme = Scheme {}) -> List<List<Size>> {
  templates_for(wedges_of(:five, offsets, frame, scheme), Gore(frame)).map(it => it.wedges)
}

test "six flat wedges are equilateral, and sloping ones are narrower" {
  flat = Gore(Frame { ribs: 6, rib_length: 50, slope: 0 })
  expect flat.half_hem.is_near(250.0, 0.01) and flat.height.is_near(433.01, 0.01)
  sloping = Gore(Frame { ribs: 6, rib_length: 50, slope: 30 })
  expect sloping.half_hem.is_near(216.51, 0.01) and sloping.height.is_near(450.69, 0.01)
}

test "the cutting line is the allowance away from each straight seam" (
  frame: Frame,
  allowance: Allowance,
) {
  gore = Gore(Frame { ..frame, bow: 0 })
  (stitching, cutting) = (gore.stitching_line(), gore.cutting_line(allowance))
  for i, from in stitching {
    along = stitching[(i + 1) % 3] - from
    outside = cutting.map(corner => (corner - from).cross(along) / along.length())
    expect outside.count(it => it.is_near(F64(allowance), 1e-6)) == 2
    expect outside.all(it => it < F64(allowance) + 1e-6)
  }
}

fn area_of(gore: Gore) -> F64 { polygon.area(gore.stitching_line()) }

test "the pieces fill the stitching line, and aren't mirrored" (frame: Frame, slid: [Percent; 7]) {
  gore = Gore(frame)
  for wedge in wedges_of(:seven, slid, frame) {
    inside =
      gore.lay_flat(wedge).filter_map(it => polygon.clip(it.outline, within: gore.stitching_line()))
    expect (inside.sum(it => polygon.area(it)) / area_of(gore)).is_near(1.0, 1e-5)
  }
}

// The inks just inside one side of a flat wedge, at equal distances along its stitching.
fn inks_along(pieces: [Piece], side: [Point], rib: F64) -> List<Ink?> {
  List.filled_by(200, i => {
    stitch = point_along(side, rib * (F64(i) + 0.5) / 200.0)
    at = Point { ..stitch, x: stitch.x * (1.0 - 1e-7) }
    pieces.first_where(piece => encloses(piece.outline, at))?.ink
  })
}

test "the colors match across every seam when the templates are sewn together" {
  frame = Frame { ribs: each(7, 12), slope: each(0, 35), bow: each(0, 45, 100) }
  gore = Gore(frame)
  (right, left) = sides_of(gore.stitching_line())
  flat = wedges_of(:five, [31, 7, 88, 45, 62], frame).map(wedge => gore.lay_flat(wedge))
  for i, pieces in flat {
    seam = inks_along(pieces, left, 420.0)
    expect seam == inks_along(flat[(i + 1) % flat.size], right, 420.0) and not seam.has(none)
  }
}

test "wedges share a template only if they're alike" {
  frame = each(Frame {}, Frame { bow: 5 }, Frame { rib_length: 120, slope: 35, bow: 100 })
  even: List<Percent> = [20, 20, 20, 20, 20]
  expect sharing(even, Frame { ..frame, ribs: 10 }) == [[0, 2, 4, 6, 8], [1, 3, 5, 7, 9]]
  expect sharing(even, Frame { ..frame, ribs: 5 }) == [[0, 1, 2, 3, 4]]
  expect sharing(even, Frame { ..frame, ribs: 8 }).size == 8
  expect sharing([20, 20, 21, 20, 20], Frame { ..frame, ribs: 10 }).size == 10

  // Here the tiles are alike, but their colors aren't.
  expect sharing(
    even,
    Frame { ..frame, ribs: 5 },
    Scheme { mode: :ribbon, plain_families: [0] },
  ).size == 5
}

// A wedge that's already flat, with a small triangle of each of these inks at each of these depths.
fn flat_wedge(index: Size, gore: Gore, marks: [(Ink, F64)]) -> Wedge {
  pieces = marks.map(((ink, y)) => Piece {
    tile: 0,
    ink,
    outline: [Point { y }, Point { x: 1.0, y: y + 5.0 }, Point { x: -1.0, y: y + 5.0 }],
  })

  [_, right, left] = gore.stitching_line() else panic("its sides should be straight")
  Wedge { index, tips: (right, left), pieces }
}

fn is_shared(first: [(Ink, F64)], second: [(Ink, F64)]) -> Bool {
  gore = Gore(Frame {})
  templates_for([flat_wedge(0, gore, first), flat_wedge(1, gore, second)], gore).size == 1
}

test "a piece that's a fiftieth of a millimeter out, or another ink, takes its own template" {
  expect is_shared([(:a, 50.0), (:b, 90.0)], [(:b, 90.0), (:a, 50.005)])
  expect not is_shared([(:a, 50.0), (:b, 90.0)], [(:b, 90.0), (:a, 50.02)])
  expect not is_shared([(:a, 50.0), (:b, 90.0)], [(:a, 90.0), (:b, 50.0)])
}

test "a wedge with a piece that the template lacks takes its own template" {
  expect not is_shared([(:a, 50.0)], [(:a, 50.0), (:b, 90.0)])
  expect not is_shared([(:a, 50.0), (:a, 50.0)], [(:a, 50.0), (:b, 90.0)])
}

// The code only compares the pieces' middles. This lays one drawing over the other.
fn area_that_agrees(a: [Piece], b: [Piece]) -> F64 {
  a.sum(piece => {
    b
      .filter(other => other.ink == piece.ink)
      .filter_map(other => polygon.clip(piece.outline, within: without_specks(other.outline)))
      .sum(part => polygon.area(part))
  })
}

// A cut through a corner can leave a side that's too short to have a true direction.
fn without_specks(outline: [Point]) -> List<Point> {
  var corners = List<Point>()
  for i, corner in outline {
    if (outline[(i + 1) % outline.size] - corner).length() > 1e-4 { corners.push(corner) }
  }

  corners
}

test "a template that's laid over any wedge that it names has the same ink everywhere" (
  directions: Directions,
  offset: Percent,
  mode: Mode,
  has_twice_the_ribs: Bool,
  is_one_slid: Bool,
) {
  frame = Frame { ribs: directions.count * if has_twice_the_ribs { 2 } else { 1 }, rib_length: 10 }
  var offsets = List.filled(directions.count, offset)
  if is_one_slid { offsets[1] = (offset + 1) % 100 }
  gore = Gore(frame)
  wedges = wedges_of(directions, offsets, frame, Scheme { mode })
  templates = templates_for(wedges, gore)
  expect templates.flat_map(it => it.wedges).sorted() == wedges.map(it => it.index)
  for template in templates {
    for index in template.wedges {
      agreed = area_that_agrees(template.pieces, gore.lay_flat(wedges[index]))
      expect agreed.is_near(gore.half_hem * gore.height, 0.01)
    }
  }
}

test "the same wedges share a template, whatever the bow" (
  directions: Directions,
  offset: Percent,
  mode: Mode,
  any_frame: Frame,
  is_one_slid: Bool,
) {
  frame = Frame { ..any_frame, ribs: directions.count * (1 + any_frame.ribs % 2) }
  var offsets = List.filled(directions.count, offset)
  if is_one_slid { offsets[1] = (offset + 1) % 100 }
  wedges = wedges_of(directions, offsets, frame, Scheme { mode })
  expect templates_for(wedges, Gore(frame)).map(it => it.wedges)
    == templates_for(wedges, Gore(Frame { ..frame, bow: 0 })).map(it => it.wedges)
}

fn expect_letters_inside(frame: Frame, offsets: [Percent]) {
  gore = Gore(frame)
  for wedge in wedges_of(:five, offsets, frame) {
    pieces = gore.lay_flat(wedge)
    for letter in Finish.pale.letters(pieces, gore) {
      piece = pieces.first_where(it => it.tile == letter.tile) else panic("it has no piece")
      expect encloses(piece.outline, letter.middle)
      if frame.bow == 0 {
        expect (letter.middle - polygon.middle(piece.outline)).length() < 1e-6
      }
    }
  }
}

test "a pale piece's letter is inside it" (frame: Frame, offsets: [Percent; 5]) {
  expect_letters_inside(frame, offsets)
}

test "a sliver that curves round its own middle still has its letter inside it" {
  frame = Frame { ribs: 5, rib_length: 120, slope: 35, bow: 100 }
  offsets: List<Percent> = [93, 72, 60, 53, 76]
  pieces = Gore(frame).lay_flat(wedges_of(:five, offsets, frame)[0])
  expect pieces.any(it => {
    polygon.area(it.outline) > 9.0 and not encloses(it.outline, polygon.middle(it.outline))
  })

  expect_letters_inside(frame, offsets)
}
