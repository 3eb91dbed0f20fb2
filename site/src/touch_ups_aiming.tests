// Which piece of the template a click, a tap or a key touches up.
import random
import test_tabs { BrowserTab, css, open_tab }
import ./point { Point }
import ./polygon
import ./testing/driving {
  click_template, copied_address, key_counts, open_eight_ribs, open_phone, open_print, set_frame,
  set_rib_length, tap_template, untouched_key,
}
import ./testing/geometry { encloses }
import ./testing/reading { drawn, ink_at, ink_letters }

with test_tabs

test "a click in the allowance or on bare paper changes nothing, and is no step" {
  set_time_limit(120s)
  tab = open_eight_ribs()
  for (x, y) in [(0.0, 458.0), (150.0, 50.0), (100.0, 268.0), (0.0, -6.0)] {
    click_template(tab, x, y)
  }

  expect key_counts(tab) == untouched_key and not tab.is_visible("Clear touch-ups")
  tab.click("Undo")
  expect tab.value("Slope") == "20"
}

test "a click finds its piece on a bowed template, in a window of any shape" {
  set_time_limit(120s)
  tab = open_eight_ribs()
  tab.type("Bow", "100")
  for (width, height, ink) in [
    (1280, 800, "B"), (1920, 500, "C"), (900, 1100, "D"), (360, 740, "E"),
  ] {
    tab.resize(width, height)
    click_template(tab, 78.0, 239.0)
    expect ink_at(tab, 78.0, 239.0) == ink
  }

  // The side bulges past where a straight one would be.
  click_template(tab, 84.0, 226.0)
  expect ink_at(tab, 84.0, 226.0) == "A"
}

fn open_eight_ribs_on_a_phone() -> BrowserTab {
  tab = open_phone("/")
  tab.click("Print")
  set_frame(tab, 8, 48, slope: 30, bow: 0)
  tab
}

// test/zoomed_taps.mjs does the same zoomed in, which a page test can't stay.
test "on a phone, a tap changes the little piece that's under it" {
  set_time_limit(120s)
  tab = open_eight_ribs_on_a_phone()
  tap_template(tab, 63.2, 452.1)
  expect ink_at(tab, 63.2, 452.1) == "D" and key_counts(tab) == "147 A, 120 B, 260 C, 1 D, 124 E"
  tab.click("Undo")
  tap_template(tab, -122.1, 349.0)
  expect ink_at(tab, -122.1, 349.0) == "C" and key_counts(tab) == "147 A, 119 B, 262 C, 124 E"
}

fn inked_pieces(tab: BrowserTab) -> List<(Text, List<Point>)> {
  ink_letters.flat_map(
    ink => drawn(tab, ".template [data-ink={ink}]").map(outline => (ink, outline))
  )
}

test "a tap or a click changes just the piece that's under it, however small or near its edge" {
  set_time_limit(180s)
  (is_finger, bow, width, height) =
    each((true, 0, 390, 800), (true, 100, 568, 320), (false, 60, 900, 600))
  tab = open_eight_ribs_on_a_phone()
  tab.type("Bow", "{bow}")
  tab.resize(width, height)
  var rng = random.new(bow)
  for turn in 0..20 {
    before = inked_pieces(tab).sorted_by(it => polygon.area(it.1))
    (ink, outline) = before[if turn < 8 { turn } else { rng.below(before.size) }]
    middle = polygon.middle(outline)
    place = middle + (outline[rng.below(outline.size)] - middle) * 0.8
    expect encloses(outline, place)
    if is_finger {
      tap_template(tab, place.x, place.y)
    } else {
      click_template(tab, place.x, place.y)
    }

    next = ink_letters[((ink_letters.find(ink) else panic("it's an ink")) + 1) % 5]
    expect inked_pieces(tab).filter(it => not before.has(it)) == [(next, outline)]
  }
}

test "a pinch or a swipe touches up nothing, and a tap that rolls changes the piece that it landed on" {
  set_time_limit(120s)
  tab = open_eight_ribs_on_a_phone()
  picture = css(".template svg")
  for (x, y) in [(78.0, 60.0), (-120.0, 340.0)] {
    tab.finger_down(picture, 78.0, 268.0)
    tab.finger_move(picture, x, y)
    tab.finger_up()
  }

  for spread_to in [120.0, 20.0] {
    tab.finger_down(picture, 0.0, 400.0)
    tab.finger_down(picture, 0.0, 120.0, finger: 2)
    tab.finger_move(picture, 0.0, spread_to, finger: 2)
    tab.finger_up(finger: 2)
    tab.finger_up()
  }

  expect not tab.is_visible("Clear touch-ups")
  tab.finger_down(picture, -122.1, 349.0)
  tab.finger_move(picture, -107.0, 344.0)
  tab.finger_up()
  expect key_counts(tab) == "147 A, 119 B, 262 C, 124 E"
}

test "a tap that also enters a rib's length changes the piece that was under it" {
  set_time_limit(120s)
  tab = open_eight_ribs_on_a_phone()
  tab.type("Rib length", "96")
  tap_template(tab, 63.2, 452.1)
  expect tab.value("Rib length") == "96.0" and ink_at(tab, 126.4, 904.2) == "D"
}

const brush = "Touch up a piece with the arrow keys and Enter"

fn outlined(tab: BrowserTab) -> List<Point> { drawn(tab, ".key-piece .thread")[0] }

test "the keyboard touches up the piece that it has gone to, just as a click does" {
  set_time_limit(120s)
  (keyboard, mouse) = (open_eight_ribs(), open_tab("/", browser: "friend"))
  keyboard.type("Bow", each("0", "100"))
  keyboard.click("Pale, lettered")
  mouse.visit(copied_address(keyboard))
  mouse.click("Print")
  expect keyboard.count(css(".key-piece")) == 0
  keyboard.press_in("Wedge 8", "tab")
  expect keyboard.is_focused(brush) and encloses(outlined(keyboard), Point { y: 12.0 })
  for key in ["down", "down", "down", "down", "down", "down", "right", "enter", "space"] {
    keyboard.press(key)
  }

  place = polygon.middle(outlined(keyboard))
  expect place.x > 0.0 and place.y > 100.0
  expect keyboard.has_text(css(".key-pointer"), "This one is {ink_at(keyboard, place.x, place.y)}.")
  click_template(mouse, place.x, place.y, times: 2)
  expect mouse.is_visible("Clear touch-ups") and copied_address(keyboard) == copied_address(mouse)
  expect keyboard.count(css(".key-piece")) == 0

  keyboard.press_in("Clear touch-ups", "enter")
  expect keyboard.is_focused(css(".panel")) and key_counts(keyboard) == untouched_key
}

fn expect_outlined(tab: BrowserTab, ink: Str, x: F64, y: F64) {
  middle = polygon.middle(outlined(tab))
  expect (middle - Point { x, y }).length() < 1.0 and ink_at(tab, middle.x, middle.y) == ink
}

test "the keyboard keeps its place when it leaves, and takes the nearest piece if they change" {
  set_time_limit(120s)
  tab = open_eight_ribs()
  set_rib_length(tab, "96")
  tab.focus(brush)
  for _ in 0..5 { tab.press("down") }
  expect_outlined(tab, "A", -12.0, 306.0)
  piece = outlined(tab)
  tab.press("shift+tab")
  expect tab.count(css(".key-piece")) == 0
  tab.press("tab")
  expect outlined(tab) == piece

  tab.press("ctrl+z")
  expect tab.value("Rib length") == "48.0"
  expect_outlined(tab, "A", -6.0, 305.0)
  tab.press("enter")
  expect_outlined(tab, "B", -6.0, 305.0)
  expect key_counts(tab) == "146 A, 121 B, 261 C, 124 E"
}

test "when the pieces change under the keyboard, an arrow goes on from the one that's outlined" {
  set_time_limit(120s)
  tab = open_eight_ribs()
  set_rib_length(tab, "96")
  tab.focus(brush)
  for key in ["down", "down", "down", "down", "down", "ctrl+z"] { tab.press(key) }
  from = polygon.middle(outlined(tab))
  tab.press("right")
  expect polygon.middle(outlined(tab)).x > from.x + 1.0
}

test "the keyboard's hint doesn't cover the template" {
  tab = open_print()
  tab.focus(brush)
  for (width, height) in [(320, 568), (568, 320), (1280, 800)] {
    tab.resize(width, height)
    expect not tab.bounding_box(brush).overlaps(tab.bounding_box(css(".template")))
  }
}
