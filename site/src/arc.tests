import ./frame { Bow, Slope }

test "a rib leaves the hub with what the bow leaves of its slope" {
  (bow, degrees) = each((0, 30.0), (50, 15.0), (100, 0.0))
  expect Arc(Frame { slope: 30, bow }).angle_at(0.0).to_degrees().is_near(degrees, 1e-9)
}

test "every rib curves downward, and its tip is as far out as a straight one's" {
  for slope in 0..=35 {
    for bow in 0..=100 by 5 {
      arc = Arc(Frame { slope, bow })
      expect (arc.bend > 0.0) == (slope > 0 and bow > 0) and arc.angle_at(1.0).to_degrees() < 62.0
      expect arc.out_at(1.0).is_near(F64(slope).to_radians().cos(), 1e-12)
    }
  }
}

test "walking along a rib in small steps comes to the same places" (slope: Slope, bow: Bow) {
  arc = Arc(Frame { slope, bow })
  var out = 0.0, depth = 0.0
  for step in 1..=1000 {
    angle = arc.angle_at((F64(step) - 0.5) / 1000.0)
    out += angle.cos() / 1000.0
    depth += angle.sin() / 1000.0
    expect arc.depth_at(out).is_near(depth, 1e-6)
    expect arc.out_at(F64(step) / 1000.0).is_near(out, 1e-7)
  }
}
