// Opens the page, and works its controls.
import test_tabs { BrowserTab, css, open_blank_tab, open_tab }

pub fn open_print() -> BrowserTab {
  tab = open_tab("/")
  tab.click("Print")
  tab
}

pub fn open_phone(address: Str, browser: Str = "tab") -> BrowserTab {
  tab = open_blank_tab(browser)
  tab.add_touch_screen()
  tab.resize(390, 800)
  tab.visit(address)
  tab
}

pub fn set_rib_length(tab: BrowserTab, typed: Str) {
  tab.type("Rib length", typed)
  tab.press("enter")
}

pub fn set_frame(tab: BrowserTab, ribs: Int, rib_length: Int, slope: Int, bow: Int) {
  tab.type("Ribs", "{ribs}")
  set_rib_length(tab, "{rib_length}")
  tab.type("Slope", "{slope}")
  tab.type("Bow", "{bow}")
}

// The design that the cases for touch-ups start from.
pub fn open_eight_ribs() -> BrowserTab {
  tab = open_print()
  set_frame(tab, 8, 48, slope: 30, bow: 0)
  tab
}

// A place on the template is in millimeters, to the right of its middle line and below the hub.
pub fn click_template(tab: BrowserTab, x: F64, y: F64, times: Int = 1) {
  tab.point_at(css(".template svg"), x, y)
  for _ in 0..times {
    tab.pointer_down()
    tab.pointer_up()
  }
}

pub fn tap_template(tab: BrowserTab, x: F64, y: F64) {
  tab.finger_down(css(".template svg"), x, y)
  tab.finger_up()
}

// The piece at 78, 268 is the only one of ink D.
pub fn open_touched_up() -> BrowserTab {
  tab = open_eight_ribs()
  click_template(tab, 78.0, 268.0, times: 3)
  tab
}

// Fetches the color key from the Colors tab, as in "147 A, 120 B", and goes on to Print.
pub fn key_counts(tab: BrowserTab) -> Text {
  tab.click("Colors")
  (letters, amounts) = (tab.texts(css(".panel .key b")), tab.texts(css(".panel .key .amount")))
  tab.click("Print")
  List.filled_by(letters.size, i => "{amounts[i].cut(' ').0} {letters[i]}").join(", ")
}

// The copied link, without the site's name.
pub fn copied_address(tab: BrowserTab) -> Text {
  tab.click("Copy a link")
  (_, some(query)) = (tab.copied() else "").cut('?') else panic("no link was copied")
  "/?{query}"
}
