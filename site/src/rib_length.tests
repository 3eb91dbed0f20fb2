// Entering a rib's length. A page test can't hear the Print button, so test/rib_length.mjs does.
import test_tabs { BrowserTab, css }
import ./helpers { open_print, set_rib_length }

with test_tabs

fn tip_to_tip(tab: BrowserTab) -> Text { tab.texts(css(".measurements dd"))[0] }

fn is_refused(tab: BrowserTab) -> Bool { tab.has_text(css(".panel"), "10 to 120 cm") }

test "a length can have a point or a comma, any decimals and its unit" {
  (typed, shown, gap) = each(
    ("53.34", "53.3", "31.0 cm"),
    ("48,5", "48.5", "28.2 cm"),
    ("60.50", "60.5", "35.1 cm"),
    ("45 cm", "45.0", "26.1 cm"),
    ("42.55", "42.6", "24.7 cm"),
    ("9.95", "10.0", "5.8 cm"),
  )
  tab = open_print()
  tab.type("Rib length", typed)
  tab.click("Download SVG")
  expect tab.value("Rib length") == shown and tip_to_tip(tab) == gap and not is_refused(tab)
  tab.click("Download SVG")
  expect tab.downloads()[0].text() == tab.downloads()[1].text()
}

test "anything else is refused, and nothing downloads until there's a length" {
  tab = open_print()
  tab.type("Rib length", each("21 in", "9.94", "120.05", ""))
  for _ in 0..2 {
    tab.click("Download SVG")
    expect is_refused(tab) and tab.downloads().is_empty()
    expect tip_to_tip(tab) == "24.4 cm" and tab.is_disabled("Undo")
  }

  set_rib_length(tab, "48")
  tab.click("Download SVG")
  expect not is_refused(tab) and tab.downloads().size == 1 and tab.is_visible("Print 13 pages")
}
