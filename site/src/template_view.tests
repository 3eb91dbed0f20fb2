// Touching up a piece on the template.
import json
import random
import test_tabs { BrowserTab, css, open_tab }
import ./canopy { grow }
import ./design { Design }
import ./point { Point }
import ./polygon
import ./testing/driving { click_template, copied_address, key_counts, open_eight_ribs, open_phone, open_print, set_frame, tap_template }
import ./testing/geometry { encloses }
import ./testing/reading { caption, drawn, ink_at, ink_letters, template_name, tiles_of }
import ./touch_ups { TouchUps }

with test_tabs

const untouched = "147 A, 120 B, 261 C, 124 E"

test "a piece goes round the inks, a step at a time, until it's no touch-up" {
  set_time_limit(120s)
  tab = open_eight_ribs()
  expect tab.has_text(css(".caption"), "click or tap a piece")
  expect key_counts(tab) == untouched and not tab.is_visible("Clear touch-ups")
  click_template(tab, 78.0, 268.0, times: 3)
  expect ink_at(tab, 78.0, 268.0) == "D" and tab.is_visible("Clear touch-ups")

  tab.click("Colors")
  expect caption(tab).starts_with("652 diamonds")
  expect tab.texts(css(".panel .key li"))[3] == "D Touch-ups 1 diamond, 0%"
  tab.type("Color D", "#123456")
  expect tab.attribute(css(".top-view [data-ink=D]"), "fill") == "#123456ff"
  expect tiles_of(tab, "D").size == 1

  tab.click("Print")
  click_template(tab, 78.0, 268.0, times: 2)
  expect ink_at(tab, 78.0, 268.0) == "A" and key_counts(tab) == untouched
  expect not tab.is_visible("Clear touch-ups")
  for ink in ["E", "D"] {
    tab.click("Undo")
    expect ink_at(tab, 78.0, 268.0) == ink
  }
}

test "touch-ups are saved and linked, and are cleared in one step" {
  set_time_limit(120s)
  tab = open_eight_ribs()
  click_template(tab, 78.0, 268.0, times: 3)
  expect ink_at(tab, -73.0, 282.0) == "B"
  click_template(tab, -73.0, 282.0)
  touched = "146 A, 119 B, 262 C, 1 D, 124 E"
  expect ink_at(tab, -73.0, 282.0) == "C" and key_counts(tab) == touched
  expect key_counts(open_tab(copied_address(tab), browser: "friend")) == touched
  tab.reload()
  expect key_counts(tab) == touched

  tab.click("Clear touch-ups")
  expect key_counts(tab) == untouched and not tab.is_visible("Clear touch-ups")
  tab.click("Undo")
  expect key_counts(tab) == touched
}

test "a click in the allowance or on bare paper changes nothing, and is no step" {
  set_time_limit(120s)
  tab = open_eight_ribs()
  for (x, y) in [(0.0, 458.0), (150.0, 50.0), (100.0, 268.0), (0.0, -6.0)] {
    click_template(tab, x, y)
  }

  expect key_counts(tab) == untouched and not tab.is_visible("Clear touch-ups")
  tab.click("Undo")
  expect tab.value("Slope") == "20"
}

test "a click finds its piece on a bowed template, in a window of any shape" {
  set_time_limit(120s)
  tab = open_eight_ribs()
  tab.type("Bow", "100")
  for (width, height, ink) in [
    (1280, 800, "B"), (1920, 500, "C"), (900, 1100, "D"), (360, 740, "E"),
  ] {
    tab.resize(width, height)
    click_template(tab, 78.0, 239.0)
    expect ink_at(tab, 78.0, 239.0) == ink
  }

  // The side bulges past where a straight one would be.
  click_template(tab, 84.0, 226.0)
  expect ink_at(tab, 84.0, 226.0) == "A"
}

test "on a shared template it's the picked wedge that changes, and it stays under the finger" {
  set_time_limit(120s)
  tab = open_print()
  tab.resize(320, 568)
  tab.press_in("Wedge 3", "enter")
  expect template_name(tab) == "Wedges 1, 3, 5, 7 and 9" and ink_at(tab, 40.0, 342.0) == "E"
  picture = tab.bounding_box(css(".template svg"))
  for ink in ["A", "B"] {
    tab.finger_down(css(".template svg"), 40.0, 342.0)
    tab.finger_up()
    expect template_name(tab) == "Wedge 3" and ink_at(tab, 40.0, 342.0) == ink
    expect tab.bounding_box(css(".template svg")) == picture
  }

  tab.press_in("Wedge 1", "enter")
  expect template_name(tab) == "Wedges 1, 5, 7 and 9" and ink_at(tab, 40.0, 342.0) == "E"
  expect tab.is_visible("Print 13 pages")
}

fn open_eight_ribs_on_a_phone() -> BrowserTab {
  tab = open_phone("/")
  tab.click("Print")
  set_frame(tab, 8, 48, slope: 30, bow: 0)
  tab
}

// test/zoomed_taps.mjs does the same zoomed in, which a page test can't stay.
test "on a phone, a tap changes the little piece that's under it" {
  set_time_limit(120s)
  tab = open_eight_ribs_on_a_phone()
  tap_template(tab, 63.2, 452.1)
  expect ink_at(tab, 63.2, 452.1) == "D" and key_counts(tab) == "147 A, 120 B, 260 C, 1 D, 124 E"
  tab.click("Undo")
  tap_template(tab, -122.1, 349.0)
  expect ink_at(tab, -122.1, 349.0) == "C" and key_counts(tab) == "147 A, 119 B, 262 C, 124 E"
}

fn inked_pieces(tab: BrowserTab) -> List<(Text, List<Point>)> {
  ink_letters.flat_map(
    ink => drawn(tab, ".template [data-ink={ink}]").map(outline => (ink, outline))
  )
}

test "a tap or a click changes just the piece that's under it, however small or near its edge" {
  set_time_limit(180s)
  (is_finger, bow, width, height) =
    each((true, 0, 390, 800), (true, 100, 568, 320), (false, 60, 900, 600))
  tab = open_eight_ribs_on_a_phone()
  tab.type("Bow", "{bow}")
  tab.resize(width, height)
  var rng = random.new(bow)
  for turn in 0..20 {
    before = inked_pieces(tab).sorted_by(it => polygon.area(it.1))
    (ink, outline) = before[if turn < 8 { turn } else { rng.below(before.size) }]
    middle = polygon.middle(outline)
    place = middle + (outline[rng.below(outline.size)] - middle) * 0.8
    expect encloses(outline, place)
    if is_finger {
      tap_template(tab, place.x, place.y)
    } else {
      click_template(tab, place.x, place.y)
    }

    next = ink_letters[((ink_letters.find(ink) else panic("it's an ink")) + 1) % 5]
    expect inked_pieces(tab).filter(it => not before.has(it)) == [(next, outline)]
  }
}

test "a pinch or a swipe touches up nothing, and a tap that rolls changes the piece that it landed on" {
  set_time_limit(120s)
  tab = open_eight_ribs_on_a_phone()
  picture = css(".template svg")
  for (x, y) in [(78.0, 60.0), (-120.0, 340.0)] {
    tab.finger_down(picture, 78.0, 268.0)
    tab.finger_move(picture, x, y)
    tab.finger_up()
  }

  for spread_to in [120.0, 20.0] {
    tab.finger_down(picture, 0.0, 400.0)
    tab.finger_down(picture, 0.0, 120.0, finger: 2)
    tab.finger_move(picture, 0.0, spread_to, finger: 2)
    tab.finger_up(finger: 2)
    tab.finger_up()
  }

  expect not tab.is_visible("Clear touch-ups")
  tab.finger_down(picture, -122.1, 349.0)
  tab.finger_move(picture, -107.0, 344.0)
  tab.finger_up()
  expect key_counts(tab) == "147 A, 119 B, 262 C, 124 E"
}

test "a tap that also enters a rib's length changes the piece that was under it" {
  set_time_limit(120s)
  tab = open_eight_ribs_on_a_phone()
  tab.type("Rib length", "96")
  tap_template(tab, 63.2, 452.1)
  expect tab.value("Rib length") == "96.0" and ink_at(tab, 126.4, 904.2) == "D"
}

test "a diamond that's split by a seam is touched up on both wedges, and counted once" {
  set_time_limit(120s)
  tab = open_eight_ribs()
  click_template(tab, 0.0, 12.0, times: 3)
  expect key_counts(tab) == "146 A, 120 B, 261 C, 1 D, 124 E"
  expect List.filled_by(8, i => drawn(tab, "[aria-label='Wedge {i + 1}'] [data-ink=D]").size)
    == [1, 1, 0, 0, 0, 0, 0, 0]
}

test "the 101st is refused with a reason, though the others are beyond the hem" {
  set_time_limit(120s)
  var touch_ups = TouchUps()
  for tile in grow(:five, [20, 20, 20, 20, 20], 20, 10).tiles
      .sorted_by(it => -it.origin.length())[..99] {
    _ = touch_ups.advance(tile.crossing, usual: :c)
  }

  tab = open_tab("/?design={json.encode(Design { touch_ups }).percent_encode()}")
  tab.click("Print")
  click_template(tab, 40.0, 342.0)
  refusal = "A design can have 100 touch-ups"
  expect ink_at(tab, 40.0, 342.0) == "A" and not tab.has_text(css("body"), refusal)
  click_template(tab, 0.0, 12.0)
  expect ink_at(tab, 0.0, 12.0) == "A" and tab.has_text(css("body"), refusal)

  // Web servers often refuse an address of over 8 KB.
  expect copied_address(tab).size < 4500

  // One that's there can still change, and the refusal was no step.
  click_template(tab, 40.0, 342.0)
  for ink in ["B", "A", "E"] {
    expect ink_at(tab, 40.0, 342.0) == ink
    tab.click("Undo")
  }
}

const brush = "Touch up a piece with the arrow keys and Enter"

fn outlined(tab: BrowserTab) -> List<Point> { drawn(tab, ".key-piece .thread")[0] }

test "the keyboard touches up the piece that it has gone to, just as a click does" {
  set_time_limit(120s)
  (keyboard, mouse) = (open_eight_ribs(), open_tab("/", browser: "friend"))
  keyboard.type("Bow", each("0", "100"))
  keyboard.click("Pale, lettered")
  mouse.visit(copied_address(keyboard))
  mouse.click("Print")
  expect keyboard.count(css(".key-piece")) == 0
  keyboard.press_in("Wedge 8", "tab")
  expect keyboard.is_focused(brush) and encloses(outlined(keyboard), Point { y: 12.0 })
  for key in ["down", "down", "down", "down", "down", "down", "right", "enter", "space"] {
    keyboard.press(key)
  }

  place = polygon.middle(outlined(keyboard))
  expect place.x > 0.0 and place.y > 100.0
  expect keyboard.has_text(css(".key-pointer"), "This one is {ink_at(keyboard, place.x, place.y)}.")
  click_template(mouse, place.x, place.y, times: 2)
  expect mouse.is_visible("Clear touch-ups") and copied_address(keyboard) == copied_address(mouse)
  expect keyboard.count(css(".key-piece")) == 0

  keyboard.press_in("Clear touch-ups", "enter")
  expect keyboard.is_focused(css(".panel")) and key_counts(keyboard) == untouched
}

test "the keyboard's hint doesn't cover the template" {
  tab = open_print()
  tab.focus(brush)
  for (width, height) in [(320, 568), (568, 320), (1280, 800)] {
    tab.resize(width, height)
    expect not tab.bounding_box(brush).overlaps(tab.bounding_box(css(".template")))
  }
}
