// Reads back what the page shows. Nothing here changes the page.
import test_tabs { BrowserTab, css }
import ../point { Point }
import ./geometry { encloses }

// They're written out, so that they don't come from the code that they check.
pub const ink_letters: List<Text> = ["A", "B", "C", "D", "E"]

// A browser prints 96 pixels to the inch.
pub const pixels_a_millimeter = 96.0 / 25.4

// The polygons or segments in a path such as "M0 0L1 0L0 1Z".
pub fn shapes_in(path: Str) -> List<List<Point>> {
  path.replace("Z", "")
    .split('M')
    .list()
    .filter(it => not it.is_empty())
    .map(shape => shape.split('L').list().map(point_in))
}

fn point_in(pair: Str) -> Point {
  [x, y] = pair.words().list().filter_map(it => it.to_float()) else panic("{pair} isn't a point")
  Point { x, y }
}

pub fn drawn(tab: BrowserTab, selector: Str) -> List<List<Point>> {
  shapes_in(tab.attribute(css(selector), "d") else panic("{selector} isn't a path"))
}

pub fn window_of(tab: BrowserTab, selector: Str) -> List<Point> {
  view_box = tab.attribute(css(selector), "viewBox") else ""
  [x, y, width, height] =
    view_box.words().list().filter_map(it => it.to_float()) else panic("no viewBox")
  [
    Point { x, y },
    Point { x: x + width, y },
    Point { x: x + width, y: y + height },
    Point { x, y: y + height },
  ]
}

// The tiles of one ink on the picture from above.
pub fn tiles_of(tab: BrowserTab, letter: Str) -> List<List<Point>> {
  drawn(tab, ".top-view [data-ink={letter}]")
}

pub fn all_tiles(tab: BrowserTab) -> List<List<Point>> {
  ink_letters.flat_map(letter => tiles_of(tab, letter))
}

pub fn at_hub(tiles: [List<Point>]) -> Int {
  tiles.count(tile => tile.any(corner => corner.length() < 0.01))
}

// The ink of the piece at that place, in a drawing of a template.
pub fn ink_at(tab: BrowserTab, x: F64, y: F64, within: Str = ".template") -> Text {
  ink_letters
    .filter(letter => drawn(tab, "{within} [data-ink={letter}]")
      .any(it => encloses(it, Point { x, y })))
    .join("")
}

// Every slider that shows, so that one that's added later is tried too.
pub fn sliders_in(tab: BrowserTab) -> List<Text> {
  fields = tab.screen().split('<').list()[1..].map(it => Text(it.cut(':').0))
  sliders = fields.filter(it => tab.attribute(it, "type") == "range")
  expect sliders.size == tab.count(css("[type=range]")) > 0
  sliders
}

fn only_text(tab: BrowserTab, selector: Str) -> Text {
  [text] = tab.texts(css(selector)) else panic("there should be just one {selector}")
  text
}

pub fn caption(tab: BrowserTab) -> Text { only_text(tab, ".caption") }
pub fn template_name(tab: BrowserTab) -> Text { only_text(tab, ".template figcaption") }

// What the lines' sliders say: "All together" first, and then each family.
pub fn readings(tab: BrowserTab) -> List<Text> { tab.texts(css(".sliders .reading")) }

pub fn measurements(tab: BrowserTab) -> List<Text> { tab.texts(css(".measurements dd")) }
pub fn tip_to_tip(tab: BrowserTab) -> Text { measurements(tab)[0] }

// Every sheet of the template that's printed at this place in the order.
pub fn printed(tab: BrowserTab, template: Int, of: Int) -> List<Text> {
  count = tab.count(css(".sheet")) / of
  List.filled_by(count, i => ".sheet:nth-of-type({2 + template * count + i})")
}
