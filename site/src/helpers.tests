// Reads the page's drawings back, for the page tests.
import test_tabs { BrowserTab, css, open_blank_tab, open_tab }
import ./point { Point }

// The polygons or segments in a path such as "M0 0L1 0L0 1Z".
pub fn shapes_in(path: Str) -> List<List<Point>> {
  path.replace("Z", "")
    .split('M')
    .list()
    .filter(it => not it.is_empty())
    .map(shape => shape.split('L').list().map(point_in))
}

fn point_in(pair: Str) -> Point {
  [x, y] = pair.words().list().filter_map(it => it.to_float()) else panic("{pair} isn't a point")
  Point { x, y }
}

// A template's right side and its left, each from the top down.
pub fn sides_of(line: [Point]) -> (List<Point>, List<Point>) {
  right = line.filter(it => it.x >= 0.0).sorted_by(it => it.y)
  (right, line.filter(it => it.x <= 0.0).sorted_by(it => it.y))
}

pub fn length_of(line: [Point]) -> F64 {
  List.filled_by(line.size - 1, i => (line[i + 1] - line[i]).length()).sum()
}

pub fn point_along(line: [Point], distance: F64) -> Point {
  var left = distance
  for i in 1..line.size {
    step = line[i] - line[i - 1]
    if left <= step.length() { return line[i - 1] + step * (left / step.length()) }
    left -= step.length()
  }

  line[line.size - 1]
}

// How far a point is from the nearest part of a line, and how far along the line that is.
pub fn place_on(line: [Point], point: Point) -> (F64, F64) {
  var best = ((point - line[0]).length(), 0.0), passed = 0.0
  for i in 1..line.size {
    step = line[i] - line[i - 1]
    if step.length() == 0.0 { continue }
    part = ((point - line[i - 1]).dot(step) / step.dot(step)).clamp(0.0, 1.0)
    distance = (line[i - 1] + step * part - point).length()
    if distance < best.0 { best = (distance, passed + step.length() * part) }
    passed += step.length()
  }

  best
}

pub fn distance_from(line: [Point], point: Point) -> F64 { place_on(line, point).0 }

// Unlike `polygon.contains`, this takes an outline that isn't convex.
pub fn encloses(outline: [Point], point: Point) -> Bool {
  var is_inside = false
  for i, from in outline {
    to = outline[(i + 1) % outline.size]
    if (from.y > point.y) == (to.y > point.y) { continue }
    x = from.x + (to.x - from.x) * (point.y - from.y) / (to.y - from.y)
    if x > point.x { is_inside = not is_inside }
  }

  is_inside
}

pub fn drawn(tab: BrowserTab, selector: Str) -> List<List<Point>> {
  shapes_in(tab.attribute(css(selector), "d") else panic("{selector} isn't a path"))
}

pub fn window_of(tab: BrowserTab, selector: Str) -> List<Point> {
  view_box = tab.attribute(css(selector), "viewBox") else ""
  [x, y, width, height] =
    view_box.words().list().filter_map(it => it.to_float()) else panic("no viewBox")
  [
    Point { x, y },
    Point { x: x + width, y },
    Point { x: x + width, y: y + height },
    Point { x, y: y + height },
  ]
}

// The tiles of one ink on the picture from above.
pub fn tiles_of(tab: BrowserTab, letter: Str) -> List<List<Point>> {
  drawn(tab, ".top-view [data-ink={letter}]")
}

pub fn all_tiles(tab: BrowserTab) -> List<List<Point>> {
  ["A", "B", "C", "D", "E"].flat_map(letter => tiles_of(tab, letter))
}

pub fn at_hub(tiles: [List<Point>]) -> Int {
  tiles.count(tile => tile.any(corner => corner.length() < 0.01))
}

pub fn open_print() -> BrowserTab {
  tab = open_tab("/")
  tab.click("Print")
  tab
}

pub fn open_phone(address: Str, browser: Str = "tab") -> BrowserTab {
  tab = open_blank_tab(browser)
  tab.add_touch_screen()
  tab.resize(390, 800)
  tab.visit(address)
  tab
}

// Every slider that shows, so that one that's added later is tried too.
pub fn sliders_in(tab: BrowserTab) -> List<Text> {
  fields = tab.screen().split('<').list()[1..].map(it => Text(it.cut(':').0))
  sliders = fields.filter(it => tab.attribute(it, "type") == "range")
  expect sliders.size == tab.count(css("[type=range]")) > 0
  sliders
}

pub fn set_rib_length(tab: BrowserTab, typed: Str) {
  tab.type("Rib length", typed)
  tab.press("enter")
}

pub fn set_frame(tab: BrowserTab, ribs: Int, rib_length: Int, slope: Int, bow: Int) {
  tab.type("Ribs", "{ribs}")
  set_rib_length(tab, "{rib_length}")
  tab.type("Slope", "{slope}")
  tab.type("Bow", "{bow}")
}

// The design that the cases for touch-ups start from.
pub fn open_eight_ribs() -> BrowserTab {
  tab = open_print()
  set_frame(tab, 8, 48, slope: 30, bow: 0)
  tab
}

// A place on the template is in millimeters, to the right of its middle line and below the hub.
pub fn click_template(tab: BrowserTab, x: F64, y: F64, times: Int = 1) {
  tab.point_at(css(".template svg"), x, y)
  for _ in 0..times {
    tab.pointer_down()
    tab.pointer_up()
  }
}

pub fn tap_template(tab: BrowserTab, x: F64, y: F64) {
  tab.finger_down(css(".template svg"), x, y)
  tab.finger_up()
}

// The piece at 78, 268 is the only one of ink D.
pub fn open_touched_up() -> BrowserTab {
  tab = open_eight_ribs()
  click_template(tab, 78.0, 268.0, times: 3)
  tab
}

// The ink of the piece at that place, in a drawing of a template.
pub fn ink_at(tab: BrowserTab, x: F64, y: F64, within: Str = ".template") -> Text {
  letters: List<Text> = ["A", "B", "C", "D", "E"]
  letters
    .filter(letter => drawn(tab, "{within} [data-ink={letter}]")
      .any(it => encloses(it, Point { x, y })))
    .join("")
}

// Fetches the color key from the Colors tab, as in "147 A, 120 B", and goes on to Print.
pub fn key_counts(tab: BrowserTab) -> Text {
  tab.click("Colors")
  (letters, amounts) = (tab.texts(css(".panel .key b")), tab.texts(css(".panel .key .amount")))
  tab.click("Print")
  List.filled_by(letters.size, i => "{amounts[i].cut(' ').0} {letters[i]}").join(", ")
}

// The copied link, without the site's name.
pub fn copied_address(tab: BrowserTab) -> Text {
  tab.click("Copy a link")
  (_, some(query)) = (tab.copied() else "").cut('?') else panic("no link was copied")
  "/?{query}"
}
