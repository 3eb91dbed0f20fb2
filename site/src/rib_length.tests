// Entering a rib's length. A page test can't hear the Print button, so test/rib_length.mjs does.
import json
import random
import test_tabs { BrowserTab, css, open_tab, wait }
import ./design { Design }
import ./helpers { open_print, set_rib_length }

with test_tabs

fn tip_to_tip(tab: BrowserTab) -> Text { tab.texts(css(".measurements dd"))[0] }

fn is_refused(tab: BrowserTab) -> Bool { tab.has_text(css(".panel"), "10 to 120 cm") }

test "a length can have a point or a comma, any decimals and its unit" {
  (typed, shown, gap) = each(
    ("53.34", "53.3", "31.0 cm"),
    ("48,5", "48.5", "28.2 cm"),
    ("60.50", "60.5", "35.1 cm"),
    ("45 cm", "45.0", "26.1 cm"),
    ("42.55", "42.6", "24.7 cm"),
    ("9.95", "10.0", "5.8 cm"),
  )
  tab = open_print()
  tab.type("Rib length", typed)
  tab.click("Download SVG")
  expect tab.value("Rib length") == shown and tip_to_tip(tab) == gap and not is_refused(tab)
  tab.click("Download SVG")
  expect tab.downloads()[0].text() == tab.downloads()[1].text()
}

test "anything else is refused, and nothing downloads until there's a length" {
  tab = open_print()
  tab.type("Rib length", each("21 in", "9.94", "120.05", ""))
  for _ in 0..2 {
    tab.click("Download SVG")
    expect is_refused(tab) and tab.downloads().is_empty()
    expect tip_to_tip(tab) == "24.4 cm" and tab.is_disabled("Undo")
  }

  set_rib_length(tab, "48")
  tab.click("Download SVG")
  expect not is_refused(tab) and tab.downloads().size == 1 and tab.is_visible("Print 13 pages")
}

// Something that could be typed, and the millimeters that it stands for, if it should be taken.
fn draw_entry(edit rng: random.Rng) -> (Text, Int?) {
  places = rng.below(6)
  per_centimeter = Int(10).pow(places)
  near = [10, 120, 1 + rng.below(130), 10 + rng.below(110)][rng.below(4)]
  units = near * per_centimeter + rng.below(per_centimeter / 5 + 1) - per_centimeter / 10
  mark = [".", ","][rng.below(2)]
  decimals = if places == 0 { "" } else { "{mark}{(units % per_centimeter).zero_pad(places)}" }
  number = "{units / per_centimeter}{decimals}"
  if rng.below(4) == 0 {
    return (
      ["{number} in", "{number}mm", "-{number}", "{number}e1", "{number} 5"][rng.below(5)],
      none,
    )
  }

  millimeters = (units * 20 + per_centimeter) / (2 * per_centimeter)
  unit = ["", "cm", " cm", " CM "][rng.below(4)]
  ("{number}{unit}", if 100 <= millimeters <= 1200 { millimeters } else { none })
}

type Leaving = enter | tab_key | download | another_step

test "whatever is entered, and however the field is left, it's used or it's plainly refused" {
  set_time_limit(180s)
  tab = open_tab("/")
  tab.type("Fineness", "6")
  tab.click("Print")
  leaving = Leaving.all[each(0..Leaving.all.size)]
  var rng = random.new(Int(leaving)), used = "42.0", downloads = 0
  for _ in 0..16 {
    (typed, millimeters) = draw_entry(edit rng)
    tab.type("Rib length", typed)
    match leaving {
      :enter => tab.press("enter")
      :tab_key => tab.press("tab")
      :download => {}
      :another_step => {
        told = tab.count(css(".toast"))
        tab.click("Colors")
        expect tab.count(css(".toast")) > told or millimeters is not none
        tab.click("Print")
        wait(1m)
      }
    }

    if leaving != :download { expect is_refused(tab) == (millimeters is none) }
    tab.click("Download SVG")
    if millimeters is some(length) {
      used = "{length / 10}.{length % 10}"
      downloads += 1
    }

    expect is_refused(tab) == (millimeters is none) and tab.downloads().size == downloads
    expect tab.value("Rib length") == if millimeters is none { typed } else { used }
    expect json.decode<Design>(tab.stored(:local, "design") else "").frame.rib_length.text() == used
  }

  expect 2 < downloads < 14
}
