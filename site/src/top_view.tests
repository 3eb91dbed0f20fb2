import test_tabs { css, open_tab, wait }
import ./helpers { drawn }
import ./polygon

with test_tabs

test "pointing at a diamond shows the two lines that make it, and their crossing" {
  tab = open_tab("/")

  // The star at the hub points down, between the third and fourth families' normals.
  tab.point_at(css(".top-view"), 0.0, 6.0)
  expect tab.texts(css(".caption"))
    == ["Families 3 and 4 cross to make this 72° diamond, in a star with 5 points."]
  expect polygon.contains(drawn(tab, ".lit-tile")[0], Point { y: 6.0 })
  expect tab.count(css(".overlay .thread")) == 2

  // They cross 0.2 / cos 36° gaps below the hub, and the loom's 100 units are 2.2 gaps.
  expect (drawn(tab, ".lit-crossing")[0][0] - Point { y: 11.237 }).length() < 0.01

  tab.point_at(css(".top-view"), 90.0, 80.0)
  expect tab.count(css(".overlay")) == 0 and tab.has_text(css(".caption"), "680 diamonds")
}

test "the right diamond is picked out when the canopy is zoomed in" {
  tab = open_tab("/")
  tab.click("Zoom in")
  wait(1s)
  tab.point_at(css(".top-view"), 21.0, -33.0)
  expect polygon.contains(drawn(tab, ".lit-tile")[0], Point { x: 21.0, y: -33.0 })
}

test "a family that's pointed at can go when the directions change" {
  tab = open_tab("/")
  tab.click("7 directions")
  tab.hover("Family 7")
  expect tab.count(css(".overlay")) == 1
  tab.press("ctrl+z")
  expect tab.count(css(".threads")) == 5 and tab.is_visible(css(".top-view"))
}

test "a diamond can be pointed at from the keyboard" {
  tab = open_tab("/")
  tab.focus("Point at a diamond with the arrow keys")
  expect tab.has_text(css(".caption"), "72° diamond, in a star with 5 points.")
  expect tab.count(css(".overlay .thread")) == 2
  tab.press("tab")
  expect tab.count(css(".overlay")) == 0 and tab.has_text(css(".caption"), "680 diamonds")
}

test "a diamond can be pointed at with a tap" {
  tab = open_tab("/")
  tab.finger_down(css(".top-view"), 0.0, 6.0)
  tab.finger_up()
  expect tab.texts(css(".caption"))
    == ["Families 3 and 4 cross to make this 72° diamond, in a star with 5 points."]
}
