import test_tabs { BrowserTab, css, open_blank_tab, open_tab, wait }
import ./helpers { drawn, tiles_of }
import ./polygon

with test_tabs

// Seen from straight above, so that angles aren't foreshortened.
fn open_twirl() -> BrowserTab {
  tab = open_tab("/")
  tab.set_frame_rate(10)
  tab.click("Twirl")
  tab.type("Tilt", "0")
  tab
}

// How many degrees clockwise from straight up the first rib is.
fn angle(tab: BrowserTab) -> F64 {
  tip = drawn(tab, "[data-wedge='1'] .hem")[0][0]
  tip.x.atan2(-tip.y).to_degrees().floor_mod(360.0)
}

test "it turns clockwise at the speed that it says, until it's paused" {
  tab = open_twirl()
  tab.type("Speed", "10")
  wait(5s)
  before = angle(tab)
  wait(2s)
  expect (angle(tab) - before).floor_mod(360.0).is_near(120.0, 1.0)

  tab.click("Pause")
  paused_at = angle(tab)
  wait(2s)
  expect angle(tab) == paused_at
  tab.click("Play")
  wait(1s)
  expect angle(tab) != paused_at
}

test "it waits to be played for someone who asks for less motion" {
  tab = open_blank_tab()
  tab.set_reduced_motion(true)
  tab.visit("/")
  tab.click("Twirl")
  wait(500ms)
  expect angle(tab) == 0.0 and tab.is_visible("Play")
}

test "it stays still while it's held, and coasts after a flick" {
  tab = open_twirl()
  tab.point_at(css(".twirl-view"), 30.0, 50.0)
  tab.pointer_down()
  held_at = angle(tab)
  wait(500ms)
  expect angle(tab) == held_at
  tab.point_at(css(".twirl-view"), 0.0, 50.0)
  tab.point_at(css(".twirl-view"), -30.0, 50.0)
  pushed_to = angle(tab)

  // 60 of the picture's 224, over 2.5
  expect (pushed_to - held_at).floor_mod(360.0).is_near(38.6, 1.0)
  tab.pointer_up()
  wait(300ms)

  // Left to itself, it would have turned less than 22 degrees.
  expect 40.0 < (angle(tab) - pushed_to).floor_mod(360.0) < 300.0
}

test "each wedge's cloth is stretched between its own ribs" {
  tab = open_twirl()
  tab.type("Ribs", "7")
  tab.type("Tilt", "30")
  wait(1s)
  expect tab.count(css("[data-wedge]")) == 7 and tab.count(css(".tassel")) == 7
  for wedge in 1..=7 {
    between_ribs = drawn(tab, "[data-wedge='{wedge}'] .shade")[0]
    stretch = stretch_of(tab, "[data-wedge='{wedge}'] > g")
    pieces = Ink.all
      .flat_map(ink => drawn(tab, "[data-wedge='{wedge}'] [data-ink={ink.letter}]"))
      .filter_map(piece => polygon.clip(piece.map(it => stretch.apply(it)), within: between_ribs))
    expect (pieces.sum(it => polygon.area(it)) / polygon.area(between_ribs)).is_near(1.0, 0.001)
  }
}

test "the twirling wedges have the colors of the canopy between them" {
  tab = open_tab("/")
  from_above = Ink.all.map(ink => tiles_of(tab, ink.letter).sum(it => polygon.area(it)))
  tab.click("Twirl")
  for i, ink in Ink.all {
    var area = 0.0
    for wedge in 1..=10 {
      area += drawn(tab, "[data-wedge='{wedge}'] [data-ink={ink.letter}]")
        .sum(it => polygon.area(it))
    }

    expect area.is_near(from_above[i], 0.05)
  }
}

fn stretch_of(tab: BrowserTab, selector: Str) -> Stretch {
  matrix = (tab.attribute(css(selector), "transform") else "").replace("matrix(", "")
  [a, b, c, d, ..] = matrix.words().list().filter_map(it => it.to_float()) else panic("no matrix")
  Stretch { across: Point { x: a, y: b }, down: Point { x: c, y: d } }
}

test "at speed it melts into rings, and the star at the hub keeps its color" {
  tab = open_twirl()
  wait(3s)
  expect tab.count(css(".blur ellipse")) == 0
  tab.type("Speed", "150")
  wait(3s)
  expect tab.count(css(".blur ellipse")) == 26
  expect tab.attribute(css(".blur ellipse:last-of-type"), "fill") == "#ffc327ff"
  expect tab.attribute(css(".rings circle:last-of-type"), "fill") == "#ffc327ff"
}

test "the arrow keys flick it either way" {
  tab = open_twirl()
  tab.click("Pause")
  (key, turned) = each(("left", 86.0), ("right", 274.0))
  before = angle(tab)
  tab.press_in(css(".twirl-view"), key)
  wait(5s)

  // A flick of 0.4 turns a second dies down in 0.6 seconds.
  expect (angle(tab) - before).floor_mod(360.0).is_near(turned, 1.0)
}
