test "a spin comes to the same place at any frame rate" {
  var spin = Spin { speed: 2.0 }
  for _ in 0..60 { spin = spin.after(1.0 / 60.0, wanted: 0.25) }
  at_once = Spin { speed: 2.0 }.after(1.0, wanted: 0.25)
  expect spin.angle.is_near(at_once.angle, 1e-9) and spin.speed.is_near(at_once.speed, 1e-9)
}

test "a flick dies down to a full stop" {
  var spin = Spin {}.pushed(-0.4, seconds: 0.0)
  expect spin.speed == -1.5
  for _ in 0..100 { spin = spin.after(0.05, wanted: 0.0) }
  expect spin.speed == 0.0
}

test "a parasol that leans away is foreshortened, and its tips hang below its hub" {
  pose = Pose {
    frame: Frame { ribs: 8, slope: 30 },
    drop: 0.5,
    spin: Spin { angle: 0.25 },
    tilt: 60.0,
  }

  expect (pose.tip(0) - Point { x: 0.866, y: 0.433 }).length() < 0.001
  expect (pose.tip(2) - Point { x: 0.0, y: 0.866 }).length() < 0.001
}

test "tassels hang straight down at rest, and fly out at speed" {
  still = Pose { frame: Frame { slope: 0 }, drop: 0.0, spin: Spin {}, tilt: 0.0 }
  expect still.tassel_end(0, 0.1).length().is_near(1.0, 1e-9)
  expect Pose { ..still, spin: Spin { speed: 3.0 } }.tassel_end(0, 0.1).length() > 1.099
}
