import test_tabs
import ./point { Point }
import ./testing/driving { open_print, set_frame, set_rib_length }
import ./testing/reading { drawn, measurements }

with test_tabs

test "the measurements and the template follow the frame" {
  tab = open_print()
  set_rib_length(tab, "50")
  tab.type("Ribs", "6")
  tab.type("Slope", "30")
  tab.type("Allowance", "15")

  // The tips are 50 cos 30° from the shaft, and in a hexagon that's also their distance apart.
  expect measurements(tab) == ["43.3 cm", "45.1 cm", "86.6 cm", "21.7 cm"]
  stitching = drawn(tab, ".template .stitching")[0]
  expect stitching
    == [Point {}, Point { x: 216.506, y: 450.694 }, Point { x: -216.506, y: 450.694 }]
  expect drawn(tab, ".template .cutting")[0].map(it => it.y) == [-15.0, 465.694, 465.694, -15.0]
}

test "the measurements of bowed frames" {
  tab = open_print()
  for (ribs, rib_length, slope, bow, expected) in [
    (8, 48, 30, 0, "31.8 cm, 45.3 cm, 83.1 cm, 15.9 cm"),
    (8, 48, 30, 50, "31.8 cm, 45.3 cm, 83.1 cm, 17.0 cm"),
    (8, 48, 30, 100, "31.8 cm, 45.2 cm, 83.1 cm, 17.7 cm"),
    (8, 48, 0, 0, "36.7 cm, 44.3 cm, 96.0 cm, 18.4 cm"),
    (8, 48, 0, 100, "36.7 cm, 44.3 cm, 96.0 cm, 18.4 cm"),
    (5, 120, 35, 100, "115.6 cm, 104.4 cm, 196.6 cm, 67.2 cm"),
  ] {
    set_frame(tab, ribs, rib_length, slope, bow)
    expect measurements(tab).join(", ") == expected
  }
}
