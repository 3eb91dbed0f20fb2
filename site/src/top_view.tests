import test_tabs { BrowserTab, css, open_tab, wait }
import ./point { toward }
import ./polygon
import ./testing/reading { caption, drawn }

with test_tabs

test "pointing at a diamond shows the two lines that make it, and their crossing" {
  tab = open_tab("/")

  // The star at the hub points down, between the third and fourth families' normals.
  tab.point_at(css(".top-view"), 0.0, 6.0)
  expect caption(tab) == "Families 3 and 4 cross to make this 72° diamond, in a star with 5 points."
  expect polygon.contains(drawn(tab, ".lit-tile")[0], Point { y: 6.0 })
  expect tab.count(css(".overlay .thread")) == 2

  // They cross 0.2 / cos 36° gaps below the hub, and the loom's 100 units are 2.2 gaps.
  expect (drawn(tab, ".lit-crossing")[0][0] - Point { y: 11.237 }).length() < 0.01

  tab.point_at(css(".top-view"), 90.0, 80.0)
  expect tab.count(css(".overlay")) == 0 and tab.has_text(css(".caption"), "680 diamonds")
}

test "the right diamond is picked out when the canopy is zoomed in" {
  tab = open_tab("/")
  tab.click("Zoom in")
  wait(1s)
  tab.point_at(css(".top-view"), 21.0, -33.0)
  expect polygon.contains(drawn(tab, ".lit-tile")[0], Point { x: 21.0, y: -33.0 })
}

test "a family that's pointed at can go when the directions change" {
  tab = open_tab("/")
  tab.click("7 directions")
  tab.hover("Family 7")
  expect tab.count(css(".overlay")) == 1
  tab.press("ctrl+z")
  expect tab.count(css(".threads")) == 5 and tab.is_visible(css(".top-view"))
}

test "a diamond can be pointed at from the keyboard" {
  tab = open_tab("/")
  tab.focus("Point at a diamond with the arrow keys")
  expect tab.has_text(css(".caption"), "72° diamond, in a star with 5 points.")
  expect tab.count(css(".overlay .thread")) == 2
  tab.press("tab")
  expect tab.count(css(".overlay")) == 0 and tab.has_text(css(".caption"), "680 diamonds")
}

test "a diamond can be pointed at with a tap" {
  tab = open_tab("/")
  tab.finger_down(css(".top-view"), 0.0, 6.0)
  tab.finger_up()
  expect caption(tab) == "Families 3 and 4 cross to make this 72° diamond, in a star with 5 points."
}

// All that the page shows of what's being pointed at.
fn pointed_at(tab: BrowserTab) -> List<Text?> {
  var shown: List<Text?> = [caption(tab)]
  for selector in [".overlay .thread:last-child", ".lit-tile", ".lit-crossing"] {
    if tab.count(css(selector)) > 0 { shown.push(tab.attribute(css(selector), "d")) }
  }

  shown
}

test "wherever the arrow keys lead, they show what the mouse and a finger do there" {
  (keyboard, pointer) = (open_tab("/"), open_tab("/"))
  keyboard.click("{each(5, 9)} directions")
  keyboard.type("Family 2", "47")
  keyboard.focus("Point at a diamond with the arrow keys")
  var place = polygon.middle(drawn(keyboard, ".lit-tile")[0])
  for (key, turn) in [("up", 0.0), ("right", 0.25), ("down", 0.5), ("left", 0.75)] {
    for _ in 0..2 {
      keyboard.press(key)
      next = polygon.middle(drawn(keyboard, ".lit-tile")[0])
      expect (next - place).dot(toward(turn)) > 0.7 * (next - place).length()
      place = next
    }

    pointer.point_at(css(".top-view"), place.x, place.y)
    expect pointed_at(pointer) == pointed_at(keyboard)
    pointer.hover("Colors")
    pointer.finger_down(css(".top-view"), place.x, place.y)
    pointer.finger_up()
    expect pointed_at(pointer) == pointed_at(keyboard)
    wait(1s)
  }
}

test "tabbing through the families shows what pointing at each does" {
  (keyboard, pointer) = (open_tab("/"), open_tab("/"))
  keyboard.click("9 directions")
  keyboard.focus("All together")
  for slider in List.filled_by(9, i => "Family {i + 1}") + ["Fineness"] {
    keyboard.press("tab")
    pointer.hover(slider)
    expect pointed_at(keyboard) == pointed_at(pointer)
  }
}

test "the zoomed canopy can still be dragged, by the mouse or a finger" {
  tab = open_tab("/")
  tab.click("Zoom in")
  wait(1s)
  before = tab.bounding_box(css(".top-view")).x
  if each(false, true) {
    tab.finger_down(css(".top-view"), 0.0, 0.0)
    tab.finger_move(css(".top-view"), 20.0, 0.0)
    tab.finger_up()
  } else {
    tab.point_at(css(".top-view"), 0.0, 0.0)
    tab.pointer_down()
    tab.point_at(css(".top-view"), 20.0, 0.0)
    tab.pointer_up()
  }

  expect tab.bounding_box(css(".top-view")).x > before + 100.0
}
