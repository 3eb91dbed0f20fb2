import test_tabs { BrowserTab, css, open_blank_tab, open_tab, wait }
import ./polygon
import ./testing/driving { open_print, set_frame }
import ./testing/geometry { encloses }
import ./testing/reading { drawn, tiles_of }

with test_tabs

// Seen from straight above, so that angles aren't foreshortened.
fn open_twirl() -> BrowserTab {
  tab = open_tab("/")
  tab.set_frame_rate(10)
  tab.click("Twirl")
  tab.type("Tilt", "0")
  tab
}

// How many degrees clockwise from straight up the first rib is.
fn angle(tab: BrowserTab) -> F64 {
  tip = drawn(tab, "[data-wedge='1'] .hem")[0][0]
  tip.x.atan2(-tip.y).to_degrees().floor_mod(360.0)
}

test "it turns clockwise at the speed that it says, until it's paused" {
  tab = open_twirl()
  tab.type("Speed", "10")
  wait(5s)
  before = angle(tab)
  wait(2s)
  expect (angle(tab) - before).floor_mod(360.0).is_near(120.0, 1.0)

  tab.click("Pause")
  paused_at = angle(tab)
  wait(2s)
  expect angle(tab) == paused_at
  tab.click("Play")
  wait(1s)
  expect angle(tab) != paused_at
}

test "it waits to be played for someone who asks for less motion" {
  tab = open_blank_tab()
  tab.set_reduced_motion(true)
  tab.visit("/")
  tab.click("Twirl")
  wait(500ms)
  expect angle(tab) == 0.0 and tab.is_visible("Play")
}

test "it stays still while it's held, and coasts after a flick" {
  tab = open_twirl()
  tab.point_at(css(".twirl-view"), 30.0, 50.0)
  tab.pointer_down()
  held_at = angle(tab)
  wait(500ms)
  expect angle(tab) == held_at
  tab.point_at(css(".twirl-view"), 0.0, 50.0)
  tab.point_at(css(".twirl-view"), -30.0, 50.0)
  pushed_to = angle(tab)

  // 60 of the picture's 224, over 2.5
  expect (pushed_to - held_at).floor_mod(360.0).is_near(38.6, 1.0)
  tab.pointer_up()
  wait(300ms)

  // Left to itself, it would have turned less than 22 degrees.
  expect 40.0 < (angle(tab) - pushed_to).floor_mod(360.0) < 300.0
}

test "each wedge's cloth is stretched between its own ribs" {
  tab = open_twirl()
  tab.type("Ribs", "7")
  tab.type("Tilt", "30")
  wait(1s)
  expect tab.count(css("[data-wedge]")) == 7 and tab.count(css(".tassel")) == 7
  for wedge in 1..=7 {
    between_ribs = drawn(tab, "[data-wedge='{wedge}'] .shade")[0]
    stretch = stretch_of(tab, "[data-wedge='{wedge}'] > g")
    pieces = Ink.all
      .flat_map(ink => drawn(tab, "[data-wedge='{wedge}'] [data-ink={ink.letter}]"))
      .filter_map(piece => polygon.clip(piece.map(it => stretch.apply(it)), within: between_ribs))
    expect (pieces.sum(it => polygon.area(it)) / polygon.area(between_ribs)).is_near(1.0, 0.001)
  }
}

test "the twirling wedges have the colors of the canopy between them" {
  tab = open_tab("/")
  from_above = Ink.all.map(ink => tiles_of(tab, ink.letter).sum(it => polygon.area(it)))
  tab.click("Twirl")
  for i, ink in Ink.all {
    var area = 0.0
    for wedge in 1..=10 {
      area += drawn(tab, "[data-wedge='{wedge}'] [data-ink={ink.letter}]")
        .sum(it => polygon.area(it))
    }

    expect area.is_near(from_above[i], 0.05)
  }
}

fn matrix_of(tab: BrowserTab, selector: Str) -> List<F64> {
  matrix = (tab.attribute(css(selector), "transform") else "").replace("matrix(", "")
  matrix.replace(")", "").words().list().filter_map(it => it.to_float())
}

fn stretch_of(tab: BrowserTab, selector: Str) -> Stretch {
  [a, b, c, d, ..] = matrix_of(tab, selector) else panic("no matrix")
  Stretch { across: Point { x: a, y: b }, down: Point { x: c, y: d } }
}

test "at speed it melts into rings, and the star at the hub keeps its color" {
  tab = open_twirl()
  wait(3s)
  expect tab.count(css(".blur ellipse")) == 0
  tab.type("Speed", "150")
  wait(3s)
  expect tab.count(css(".blur ellipse")) == 26
  expect tab.attribute(css(".blur ellipse:last-of-type"), "fill") == "#ffc327ff"
  expect tab.attribute(css(".rings circle:last-of-type"), "fill") == "#ffc327ff"
}

test "the arrow keys flick it either way" {
  tab = open_twirl()
  tab.click("Pause")
  (key, turned) = each(("left", 86.0), ("right", 274.0))
  before = angle(tab)
  tab.press_in(css(".twirl-view"), key)
  wait(5s)

  // A flick of 0.4 turns a second dies down in 0.6 seconds.
  expect (angle(tab) - before).floor_mod(360.0).is_near(turned, 1.0)
}

fn open_dome(bow: Int, tilt: Int) -> BrowserTab {
  tab = open_print()
  tab.set_frame_rate(10)
  set_frame(tab, 8, 48, slope: 30, bow: bow)
  tab.click("Twirl")
  wait(500ms)
  tab.click("Pause")
  tab.type("Tilt", "{tilt}")
  tab
}

// The pieces of a wedge that aren't hidden, where they are in the picture.
fn pieces_shown(tab: BrowserTab, wedge: Int) -> List<(Ink, List<Point>)> {
  var shown = List<(Ink, List<Point>)>()
  for band in 1..=tab.count(css("[data-wedge='{wedge}'] .facet:not(.away)")) {
    facet = "[data-wedge='{wedge}'] .facet:nth-of-type({band}):not(.away)"
    [_, _, _, _, x, y] = matrix_of(tab, facet) else panic("no matrix")
    stretch = stretch_of(tab, facet)
    for ink in Ink.all {
      for piece in drawn(tab, "{facet} [data-ink={ink.letter}]") {
        shown.push((ink, piece.map(it => stretch.apply(it) + Point { x, y })))
      }
    }
  }

  shown
}

fn ink_at(shown: [(Ink, List<Point>)], point: Point) -> Ink? {
  shown.last_where(((_, outline)) => encloses(outline, point))?.0
}

test "from straight above, the pattern lies in the same places whatever the bow" {
  tab = open_dome(0, tilt: 0)
  straight = List.filled_by(8, i => pieces_shown(tab, i + 1))
  tab.type("Bow", "100")
  for i, pieces in straight {
    bowed = pieces_shown(tab, i + 1)
    expect bowed.size > pieces.size > 50
    for (ink, outline) in pieces.filter(it => polygon.area(it.1) > 0.5) {
      middle = polygon.middle(outline)
      for corner in outline {
        expect ink_at(bowed, middle + (corner - middle) * 0.9) == ink
      }
    }
  }
}

test "the tips, their tassels and the widest ring hang less far below the hub of a dome" {
  (bow, centimeters) = each((0, 24.0), (100, 20.5))
  tab = open_dome(bow, tilt: 55)
  scale = 100.0 / 48.0 * 55.0.to_radians().sin()
  tips = List.filled_by(8, i => drawn(tab, "[data-wedge='{i + 1}'] .hem")[0][0])
  expect (tips.sum(it => it.y) / 8.0 / scale).is_near(centimeters, 0.05)
  for i, tip in tips {
    expect drawn(tab, ".tassel:nth-of-type({i + 1}) .cord")[0][0] == tip
  }

  tab.type("Speed", "150")
  wait(3s)
  [widest, halfway] = [1, 14].filter_map(ring => {
    tab.attribute(css(".blur ellipse:nth-of-type({ring})"), "cy")?.to_float()
  }) else panic("there are no rings")

  expect (widest / scale).is_near(centimeters, 0.05)

  // The bowed rib is on a circle of 52.4 cm, and 20.8 cm out that has fallen by 4.3.
  expect (halfway / scale).is_near(if bow == 0 { 12.0 } else { 4.3 }, 0.05)
}

test "a dome that leans away hides its far side, and its near side is whole" {
  tab = open_dome(100, tilt: 55)
  expect 0 < tab.count(css(".hem.away")) < 8 and tab.count(css(".facet.away")) > 0
  for wedge in 1..=8 {
    shown = pieces_shown(tab, wedge)

    // Cloth that's seen from behind would be mirrored.
    expect shown.all(it => polygon.area(it.1) > -0.01)
    outline = drawn(tab, "[data-wedge='{wedge}'] .lining")[0]
    (down, up) = (outline, [outline[0]] + outline[1..].reversed())
    for band in 0..outline.size / 2 {
      (right, left) = ((down[band] + down[band + 1]) / 2.0, (up[band] + up[band + 1]) / 2.0)
      for across in [0.03, 0.41, 0.97] {
        expect ink_at(shown, right + (left - right) * across) is not none
      }
    }

    tips = drawn(tab, "[data-wedge='{wedge}'] .hem")[0]
    expect tab.is_visible(css("[data-wedge='{wedge}'] .hem")) == tips.all(tip => outline.has(tip))
  }
}
