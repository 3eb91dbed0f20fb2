// Reads the page's drawings back, for the page tests.
import test_tabs { BrowserTab, css, open_tab }
import ./point { Point }

// The polygons or segments in a path such as "M0 0L1 0L0 1Z".
pub fn shapes_in(path: Str) -> List<List<Point>> {
  path.replace("Z", "")
    .split('M')
    .list()
    .filter(it => not it.is_empty())
    .map(shape => shape.split('L').list().map(point_in))
}

fn point_in(pair: Str) -> Point {
  [x, y] = pair.words().list().filter_map(it => it.to_float()) else panic("{pair} isn't a point")
  Point { x, y }
}

pub fn drawn(tab: BrowserTab, selector: Str) -> List<List<Point>> {
  shapes_in(tab.attribute(css(selector), "d") else panic("{selector} isn't a path"))
}

// The tiles of one ink on the picture from above.
pub fn tiles_of(tab: BrowserTab, letter: Str) -> List<List<Point>> {
  drawn(tab, ".top-view [data-ink={letter}]")
}

pub fn all_tiles(tab: BrowserTab) -> List<List<Point>> {
  ["A", "B", "C", "D", "E"].flat_map(letter => tiles_of(tab, letter))
}

pub fn at_hub(tiles: [List<Point>]) -> Int {
  tiles.count(tile => tile.any(corner => corner.length() < 0.01))
}

pub fn open_print() -> BrowserTab {
  tab = open_tab("/")
  tab.click("Print")
  tab
}

pub fn set_rib_length(tab: BrowserTab, typed: Str) {
  tab.type("Rib length", typed)
  tab.press("enter")
}

pub fn set_frame(tab: BrowserTab, ribs: Int, rib_length: Int, slope: Int, bow: Int) {
  tab.type("Ribs", "{ribs}")
  set_rib_length(tab, "{rib_length}")
  tab.type("Slope", "{slope}")
  tab.type("Bow", "{bow}")
}

// The copied link, without the site's name.
pub fn copied_address(tab: BrowserTab) -> Text {
  tab.click("Copy a link")
  (_, some(query)) = (tab.copied() else "").cut('?') else panic("no link was copied")
  "/?{query}"
}
