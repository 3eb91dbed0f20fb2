import test_tabs { BrowserTab, css, open_tab }
import ./testing/driving { one_gap, to_handle }
import ./testing/reading { drawn, readings }

with test_tabs

// The first family's lines are level, and this is how many gaps each is above the hub.
fn heights(tab: BrowserTab) -> List<Text> {
  drawn(tab, ".threads[data-family='1'] path").map(ends => (-ends[0].y / one_gap).to_fixed(2))
}

test "a dragged line follows the pointer, and takes its family with it" {
  tab = open_tab("/")
  tab.type("Family 1", "30")
  expect heights(tab) == ["-1.70", "-0.70", "0.30", "1.30"]
  tab.point_at(css(".loom"), 0.0, -0.3 * one_gap)
  tab.pointer_down()
  tab.point_at(css(".loom"), 30.0, -0.65 * one_gap)
  tab.pointer_up()
  expect readings(tab) == ["mixed", "65%", "20%", "20%", "20%", "20%"]
  expect heights(tab) == ["-1.35", "-0.35", "0.65", "1.65"]

  tab.point_at(css(".loom"), 0.0, 0.0)
  expect readings(tab) == ["mixed", "65%", "20%", "20%", "20%", "20%"]
}

test "a family can be dragged by its handle, and goes round past a whole gap" {
  tab = open_tab("/")
  (x, y) = (0.951, -0.309)  // The second family slides this way.
  tab.point_at(css(".loom"), to_handle * x, to_handle * y)
  tab.pointer_down()
  tab.point_at(css(".loom"), (to_handle - 1.5 * one_gap) * x, (to_handle - 1.5 * one_gap) * y)
  tab.pointer_up()
  expect readings(tab) == ["mixed", "20%", "70%", "20%", "20%", "20%"]
}

test "a second finger doesn't take over a drag, and an interrupted one ends" {
  tab = open_tab("/")
  tab.finger_down(css(".loom"), 0.0, -to_handle)
  tab.finger_down(css(".loom"), 106.0, -35.0, finger: 2)
  tab.finger_move(css(".loom"), 50.0, 40.0, finger: 2)
  tab.finger_up(finger: 2)
  tab.finger_move(css(".loom"), 0.0, -to_handle + 0.1 * one_gap)
  expect tab.count(css(".loom.dragging")) == 1
  tab.cancel_touch()
  expect tab.count(css(".loom.dragging")) == 0 and tab.count(css(".overlay")) == 0
  expect readings(tab) == ["mixed", "10%", "20%", "20%", "20%", "20%"]
}

test "each dot is where two of the drawn lines cross, and each crossing has a dot" {
  tab = open_tab("/")
  tab.type("Family 2", "47")
  lines = [1, 2, 3, 4, 5].flat_map(family => drawn(tab, ".threads[data-family='{family}'] path"))
  dots = drawn(tab, ".crossings").map(ends => ends[0])
  for dot in dots {
    expect lines.count(line => side(line, dot).abs() < 0.01) == 2
  }

  var crossings = 0
  for i, line in lines {
    crossings += lines[..i].count(other => side(line, other[0]) * side(line, other[1]) < 0.0)
  }

  expect dots.size == crossings and crossings > 100
}

fn side(line: [Point], point: Point) -> F64 {
  (line[1] - line[0]).cross(point - line[0]) / (line[1] - line[0]).length()
}

test "the loom marks where lines met" {
  tab = open_tab("/")
  expect drawn(tab, ".meetings") == []
  tab.type("All together", "0")
  expect drawn(tab, ".meetings").any(ends => ends[0].length() < 0.1)
}

test "pointing at a family lays its lines over the canopy" {
  tab = open_tab("/")
  tab.hover("Family 1")

  // A gap is 2.5 sides, and a rib of 13 sides is drawn 100 long.
  gaps = drawn(tab, ".overlay .thread").map(ends => (-ends[0].y * 0.13 / 2.5).to_fixed(1))
  expect gaps == ["-4.8", "-3.8", "-2.8", "-1.8", "-0.8", "0.2", "1.2", "2.2", "3.2", "4.2"]
  tab.hover("5 directions")
  expect tab.count(css(".overlay")) == 0
}

test "tabbing to a family lays its lines over the canopy" {
  tab = open_tab("/")
  tab.press_in("All together", "tab")
  expect tab.count(css(".overlay .thread")) == 1
}

fn open_with(offsets: [Int]) -> BrowserTab {
  tab = open_tab("/")
  tab.click("{offsets.size} directions")
  for family, offset in offsets { tab.type("Family {family + 1}", "{offset}") }
  tab
}

test "lines that meet outside the loom are said to, since there's no amber to look for" {
  tab = open_with([15, 68, 78, 92, 59, 50, 28])
  expect drawn(tab, ".meetings") == [] and tab.count(css(".notice p")) == 1
  expect tab.texts(css(".loom-figure figcaption")) == [
    "Drag a line to slide its family. Each dot is a diamond near the hub. Three met outside this circle.",
  ]
}

// Random offsets rarely meet, so these were found by a search. The lines meet nowhere, at the hub,
// along a line through it, all over, near the hem and past the hem.
const meeting_places: List<List<Int>> = [
  [20, 20, 20, 20, 20],
  [0, 0, 0, 0, 0],
  [0, 30, 11, 23, 70],
  [20, 11, 17, 30, 43, 59, 50, 71, 83],
  [65, 17, 2, 95, 24, 13, 44],
  [0, 24, 90, 65, 63, 55, 30],
]

test "the loom's caption agrees with its marks and with the notice, wherever lines meet" {
  tab = open_with(meeting_places[each(0..meeting_places.size)])
  is_marked = not drawn(tab, ".meetings").is_empty()
  is_nudged = tab.count(css(".notice p")) == 1
  expect tab.has_text(css(".loom-figure"), "Amber") == is_marked
  expect tab.has_text(css(".loom-figure"), "outside") == (is_nudged and not is_marked)
}
