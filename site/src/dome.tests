import ./canopy { Percent, grow }
import ./coloring { Scheme }
import ./frame { Frame }
import ./testing/geometry { distance_from, encloses }
import ./twirl { Pose, Spin }
import ./wedges { cut, paint }

type Tilt = Int where 0 <= it <= 55

test "the bands run from the hub to the tip, and keep close to the rib" (frame: Frame) {
  arc = Arc(frame)
  bands = bands_on(arc)
  line = [bands[0].upper] + bands.map(band => band.lower)
  expect line[0] == Point {} and line[bands.size].x.is_near(frame.spread(), 1e-9)
  for i, band in bands { expect band.upper == line[i] }
  for i in 0..=100 {
    out = arc.out_at(F64(i) / 100.0)
    expect distance_from(line, Point { x: out, y: arc.depth_at(out) }) < 0.011 / F64(bands.size)
  }
}

test "the lines on a wedge's bands are its pieces' sides, and not the bands' edges" (
  frame: Frame,
  offsets: [Percent; 5],
) {
  canopy = grow(:five, offsets, 6, frame.ribs)
  wedge = cut(paint(canopy, Scheme {}), canopy.hem)[1]
  lines = bands_on(Arc(frame)).flat_map(band => band.facet(wedge, frame.spread()).lines)
  sides = wedge.pieces.flat_map(piece => {
    corners = piece.outline
    List.filled_by(corners.size, i => (corners[i], corners[(i + 1) % corners.size]))
  })

  // The hem has a line of its own. A scrap that `cut` drops may take a side with it, but that's
  // under the line of a rib or the hem.
  edge = [Point {}, wedge.tips.0, wedge.tips.1, Point {}]
  inner = sides.filter(((from, to)) => distance_from(edge, (from + to) / 2.0) > 0.003)
  ribs = [(Point {}, wedge.tips.0), (Point {}, wedge.tips.1)]
  expect are_along(lines, sides + ribs) and are_along(inner + ribs, lines)
}

fn are_along(lines: [(Point, Point)], others: [(Point, Point)]) -> Bool {
  lines.all(((from, to)) => {
    others.any(((start, end)) => distance_from([start, end], from + (to - from) * 0.37) < 1e-4)
  })
}

test "each part of the dome, near or far, is covered by just one wedge that's in sight" (
  frame: Frame,
  tilt: Tilt,
  degrees: u8,
) {
  arc = Arc(frame)
  bands = bands_on(arc)
  spin = Spin { angle: F64(degrees) / 360.0 }
  pose = Pose { frame, drop: arc.depth_at(frame.spread()), spin, tilt: F64(tilt) }
  shown = List.filled_by(frame.ribs, i => pose.outline(bands[..pose.bands_in_sight(bands, i)], i))
  for wedge in 0..frame.ribs {
    for i, band in bands {
      on_rib = band.upper + (band.lower - band.upper) * 0.4321
      point = pose.project(F64(wedge), on_rib.x, on_rib.y) * 0.377
        + pose.project(F64(wedge + 1), on_rib.x, on_rib.y) * 0.623
      expect shown.count(outline => encloses(outline, point)) == 1
      if i < pose.bands_in_sight(bands, wedge) { expect encloses(shown[wedge], point) }
    }
  }
}
