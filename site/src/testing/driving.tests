// Opens the page, and works its controls.
import test_tabs { BrowserTab, css, open_blank_tab, open_tab, wait }

pub fn open_print() -> BrowserTab {
  tab = open_tab("/")
  tab.click("Print")
  tab
}

pub fn open_phone(address: Str, browser: Str = "tab") -> BrowserTab {
  tab = open_blank_tab(browser)
  tab.add_touch_screen()
  tab.resize(390, 800)
  tab.visit(address)
  tab
}

// In pixels, as Chromium draws a slider. The thumb's middle stops half its width from each end.
const thumb_width = 16.0
pub const track_middle = 12.0

// Returns the least value, the greatest, and the one that it's set to.
fn range_of(tab: BrowserTab, slider: Str) -> (F64, F64, F64) {
  texts = [tab.attribute(slider, "min"), tab.attribute(slider, "max"), tab.value(slider)]
  [low, high, at] = texts.filter_map(it => it?.to_float()) else panic("{slider} isn't a slider")
  (low, high, at)
}

// Takes a slider's thumb with the mouse to each of these values in turn, and lets go.
pub fn drag_slider(tab: BrowserTab, slider: Str, through: [F64]) {
  (low, high, at) = range_of(tab, slider)
  travel = tab.bounding_box(slider).width - thumb_width
  for i, value in [at] + through {
    tab.point_at(slider, thumb_width / 2.0 + travel * (value - low) / (high - low), track_middle)
    if i == 0 { tab.pointer_down() }
  }

  tab.pointer_up()
}

// Drags a slider's thumb two fifths of the way along, and back to where it was.
pub fn drag_and_return(tab: BrowserTab, slider: Str) {
  (low, high, at) = range_of(tab, slider)
  drag_slider(tab, slider, through: [at + 0.4 * (high - low), at])
}

// In the loom's units, its rim is 100 from the hub, which is 2.2 gaps with five directions. The
// families' handles are just outside that, and the first is straight up.
pub const one_gap = 100.0 / 2.2
pub const to_handle = 112.0

// Takes the first of five families by its handle to each of these offsets in turn, and keeps hold.
pub fn hold_family_1(tab: BrowserTab, through: [F64]) {
  (_, _, at) = range_of(tab, "Family 1")
  for i, offset in [at] + through {
    tab.point_at(css(".loom"), 0.0, -to_handle - one_gap * (offset - at) / 100.0)
    if i == 0 { tab.pointer_down() }
  }
}

pub fn set_rib_length(tab: BrowserTab, typed: Str) {
  tab.type("Rib length", typed)
  tab.press("enter")
}

pub fn set_frame(tab: BrowserTab, ribs: Int, rib_length: Int, slope: Int, bow: Int) {
  tab.type("Ribs", "{ribs}")
  set_rib_length(tab, "{rib_length}")
  tab.type("Slope", "{slope}")
  tab.type("Bow", "{bow}")
}

// Penrose on 8 ribs of 48 cm, which most tests of touch-ups start from.
pub fn open_eight_ribs() -> BrowserTab {
  tab = open_print()
  set_frame(tab, 8, 48, slope: 30, bow: 0)
  tab
}

// What `key_counts` gives for that design.
pub const untouched_key = "147 A, 120 B, 261 C, 124 E"

// A place on the template is in millimeters, to the right of its middle line and below the hub.
pub fn click_template(tab: BrowserTab, x: F64, y: F64, times: Int = 1) {
  tab.point_at(css(".template svg"), x, y)
  for _ in 0..times {
    tab.pointer_down()
    tab.pointer_up()
  }
}

pub fn tap_template(tab: BrowserTab, x: F64, y: F64) {
  tab.finger_down(css(".template svg"), x, y)
  tab.finger_up()
}

// The piece at 78, 268 is the only one of ink D.
pub fn open_touched_up() -> BrowserTab {
  tab = open_eight_ribs()
  click_template(tab, 78.0, 268.0, times: 3)
  tab
}

// Fetches the color key from the Colors tab, as in "147 A, 120 B", and goes on to Print.
pub fn key_counts(tab: BrowserTab) -> Text {
  tab.click("Colors")
  (letters, amounts) = (tab.texts(css(".panel .key b")), tab.texts(css(".panel .key .amount")))
  tab.click("Print")
  List.filled_by(letters.size, i => "{amounts[i].cut(' ').0} {letters[i]}").join(", ")
}

// The copied link, without the site's name.
pub fn copied_address(tab: BrowserTab) -> Text {
  tab.click("Copy a link")
  (_, some(query)) = (tab.copied() else "").cut('?') else panic("no link was copied")
  "/?{query}"
}

// As the page wrote it before there was a bow or a touch-up.
pub const old_design = """
  \{"lines":\{"directions":"seven","offsets":[50,50,50,50,50,50,50]},"radius":12,"frame":\{"ribs":14,"rib_length":55.0,"slope":25},"allowance":10,"scheme":\{"mode":"shape","ribbon_spacing":3,"plain_families":[]},"palette":\{"colors":["#fff1d0","#ffb02e","#e8304a","#ff8fa8","#7d0f2b"]}}
  """

// What the page has said since this was last asked.
pub fn news(tab: BrowserTab) -> List<Text> {
  said = tab.texts(css(".toast")).map(it => Text(it.replace("×", "").trim()))
  tab.hover("Copy a link")
  wait(1m)
  said
}
