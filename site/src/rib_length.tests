// Entering a rib's length. A page test can't hear the Print button, so test/rib_length.mjs does.
import json
import random
import test_tabs { BrowserTab, css, open_tab, wait }
import ./design { Design }
import ./testing/driving { click_template, news, open_phone, open_print, set_rib_length }
import ./testing/reading { caption, measurements, tip_to_tip }

with test_tabs

fn shows_refusal(tab: BrowserTab) -> Bool { tab.has_text(css(".panel"), "10 to 120 cm") }

test "a length can have a point or a comma, any decimals and its unit" {
  (entry, shown, gap) = each(
    ("53.34", "53.3", "31.0 cm"),
    ("48,5", "48.5", "28.2 cm"),
    ("60.50", "60.5", "35.1 cm"),
    ("45 cm", "45.0", "26.1 cm"),
    ("42.55", "42.6", "24.7 cm"),
    ("9.95", "10.0", "5.8 cm"),
  )
  tab = open_print()
  tab.type("Rib length", entry)
  tab.click("Download SVG")
  expect tab.value("Rib length") == shown and tip_to_tip(tab) == gap and not shows_refusal(tab)
  tab.click("Download SVG")
  expect tab.downloads()[0].text() == tab.downloads()[1].text()
}

test "a rib can be measured to the millimeter, and is kept" {
  tab = open_print()
  set_rib_length(tab, "42.5")
  tab.type("Slope", "0")
  tab.reload()
  tab.click("Print")
  expect measurements(tab) == ["26.3 cm", "40.4 cm", "85.0 cm", "13.1 cm"]
}

test "anything else is refused, and nothing downloads until there's a length" {
  tab = open_print()
  tab.type("Rib length", each("21 in", "9.94", "120.05", ""))
  for _ in 0..2 {
    tab.click("Download SVG")
    expect shows_refusal(tab) and tab.downloads().is_empty()
    expect tip_to_tip(tab) == "24.4 cm" and tab.is_disabled("Undo")
  }

  set_rib_length(tab, "48")
  tab.click("Download SVG")
  expect not shows_refusal(tab) and tab.downloads().size == 1 and tab.is_visible("Print 13 pages")
}

test "a rib length that can't be used changes nothing" {
  tab = open_print()
  set_rib_length(tab, each("", "0", "9", "121", "4x", "-42"))
  expect measurements(tab) == ["24.4 cm", "40.2 cm", "78.9 cm", "12.2 cm"]
}

test "a rib that's too long is explained, and stays in the field to be put right" {
  tab = open_print()
  set_rib_length(tab, "420")
  expect tab.is_visible("Enter 10 to 120 cm, such as 48.5.") and tab.value("Rib length") == "420"
}

// Something that could be typed, and the millimeters that it stands for, if it should be taken.
fn draw_entry(edit rng: random.Rng) -> (Text, Int?) {
  places = rng.below(6)
  per_centimeter = Int(10).pow(places)
  near = [10, 120, 1 + rng.below(130), 10 + rng.below(110)][rng.below(4)]
  units = near * per_centimeter + rng.below(per_centimeter / 5 + 1) - per_centimeter / 10
  mark = [".", ","][rng.below(2)]
  decimals = if places == 0 { "" } else { "{mark}{(units % per_centimeter).zero_pad(places)}" }
  number = "{units / per_centimeter}{decimals}"
  if rng.below(4) == 0 {
    return (
      ["{number} in", "{number}mm", "-{number}", "{number}e1", "{number} 5"][rng.below(5)],
      none,
    )
  }

  millimeters = (units * 20 + per_centimeter) / (2 * per_centimeter)
  unit = ["", "cm", " cm", " CM "][rng.below(4)]
  ("{number}{unit}", if 100 <= millimeters <= 1200 { millimeters } else { none })
}

type Leaving = enter | tab_key | download | another_step

test "whatever is entered, and however the field is left, it's used or it's plainly refused" {
  set_time_limit(180s)
  tab = open_tab("/")
  tab.type("Fineness", "6")
  tab.click("Print")
  leaving = Leaving.all[each(0..Leaving.all.size)]
  var rng = random.new(Int(leaving)), used = "42.0", downloads = 0
  for _ in 0..16 {
    (entry, millimeters) = draw_entry(edit rng)
    tab.type("Rib length", entry)
    match leaving {
      :enter => tab.press("enter")
      :tab_key => tab.press("tab")
      :download => {}
      :another_step => {
        tab.click("Colors")
        expect tab.count(css(".toast"), showing: "10 to 120 cm")
          == if millimeters is none { 1 } else { 0 }
        wait(1m)
        tab.click("Print")
      }
    }

    if leaving != :download { expect shows_refusal(tab) == (millimeters is none) }
    tab.click("Download SVG")
    if millimeters is some(length) {
      used = "{length / 10}.{length % 10}"
      downloads += 1
    }

    expect shows_refusal(tab) == (millimeters is none) and tab.downloads().size == downloads
    expect tab.value("Rib length") == if millimeters is none { entry } else { used }
    expect json.decode<Design>(tab.stored(:local, "design") else "").frame.rib_length.text() == used

    // Chromium would drop an eleventh download in one second.
    wait(1s)
  }

  expect 2 < downloads < 14
}

test "the length that's in use ends a refusal too, and so does one that Undo brings back" {
  tab = open_print()
  set_rib_length(tab, "48")
  for ending in ["48.04", "Undo"] {
    set_rib_length(tab, "21 in")
    expect shows_refusal(tab) and tab.attribute("Rib length", "aria-invalid") == "true"
    if ending == "Undo" { tab.click("Undo") } else { set_rib_length(tab, ending) }
    expect not shows_refusal(tab)
    expect tab.value("Rib length") == if ending == "Undo" { "42.0" } else { "48.0" }
  }

  expect tab.is_disabled("Undo")
}

test "a refusal outlasts the browser's own Print and another tab's slope, but not its length" {
  set_time_limit(120s)
  (first, second) = (open_print(), open_print())
  set_rib_length(first, "21 in")
  first.set_printing(true)
  expect first.has_text(css(".particulars"), "10 ribs of 42.0 cm")
  expect first.count(css(".sheet")) == 8
  first.set_printing(false)

  second.type("Slope", "30")
  expect first.value("Slope") == "30" and first.value("Rib length") == "21 in"
  expect shows_refusal(first)
  set_rib_length(second, "48")
  expect first.value("Rib length") == "48.0" and not shows_refusal(first)
  expect tip_to_tip(first) == "25.7 cm"
}

test "an earlier design ends a refusal, and nothing is said of the touch-up that it replaces" {
  set_time_limit(120s)
  tab = open_tab("/")
  tab.click("Plume")
  tab.visit("/?design={json.encode(Design {}).percent_encode()}")
  expect news(tab) == ["This design came from a link. Undo brings back your own."]
  tab.click("Print")
  click_template(tab, 30.0, 250.0)
  expect tab.is_visible("Clear touch-ups")
  set_rib_length(tab, "48")
  set_rib_length(tab, "21 in")
  tab.click("Lines")
  expect news(tab) == ["Rib length is still 48.0 cm. Enter 10 to 120 cm, such as 48.5."]

  tab.click("10 ribs, 42.0 cm")
  expect caption(tab) == "782 diamonds · 18-fold symmetry" and news(tab) == []
  tab.click("Print")
  expect tab.value("Rib length") == "42.0" and not shows_refusal(tab)
}

test "a length that's still being typed outlasts a slider, and the browser's own Print uses it" {
  tab = open_print()
  tab.type("Rib length", "53.34")
  tab.tap("Slope")
  expect tab.is_focused("Rib length") and tab.value("Slope") == "18"
  tab.set_printing(true)
  expect tab.has_text(css(".particulars"), "10 ribs of 53.3 cm, 31.3 cm from tip to tip")
}

test "on a phone a refusal moves no button, and a button that it holds back brings it into sight" {
  tab = open_phone("/")
  tab.resize(each(280, 390), 640)
  tab.click("Print")
  height = tab.bounding_box("Download SVG").y - tab.bounding_box("Rib length").y
  tab.type("Rib length", "21 in")
  tab.tap("Download SVG")
  (message, panel) = (tab.bounding_box(css(".refusal")), tab.bounding_box(css(".panel")))
  expect shows_refusal(tab) and tab.is_focused("Rib length") and tab.downloads().is_empty()
  expect panel.y < message.y and message.y + message.height <= panel.y + panel.height + 0.5
  expect (tab.bounding_box("Download SVG").y - tab.bounding_box("Rib length").y).is_near(
    height,
    0.1,
  )
}
