// The sliders under a finger, which may only mean to scroll.
import test_tabs { BrowserTab, css }
import ./helpers { copied_address, ink_at, open_phone, tap_template }

with test_tabs

// Scrolls the slider into sight, and puts a finger this part of the way along its track. Returns
// that place, in the slider's own pixels.
fn land_on(tab: BrowserTab, slider: Str, along: F64) -> (F64, F64) {
  track = tab.bounding_box(slider)
  (x, y) = (track.width * along, track.height / 2.0)
  tab.finger_down(slider, x, y)
  (x, y)
}

fn swipe(tab: BrowserTab, slider: Str, along: F64, right: F64 = 0.0, down: F64 = 0.0) {
  (x, y) = land_on(tab, slider, along)
  tab.finger_move(slider, x + right, y + down)
  tab.finger_up()
}

fn tap(tab: BrowserTab, slider: Str, along: F64) {
  _ = land_on(tab, slider, along)
  tab.finger_up()
}

fn tip_to_tip(tab: BrowserTab) -> Text { tab.texts(css(".measurements dd"))[0] }

test "a swipe from Slope's track only scrolls, and a tap there moves it" {
  tab = open_phone("/")
  tab.click("Print")
  top = tab.bounding_box("Slope").y
  swipe(tab, "Slope", 0.75, down: -150.0)
  expect tab.bounding_box("Slope").y < top - 100.0
  expect tab.value("Slope") == "20" and tip_to_tip(tab) == "24.4 cm" and tab.is_disabled("Undo")

  tap(tab, "Slope", 0.75)
  expect tab.value("Slope") == "27" and tip_to_tip(tab) == "23.1 cm"
  tab.click("Undo")
  expect tab.value("Slope") == "20" and tab.is_disabled("Undo")
}

test "a swipe from a family's track keeps the touch-ups, and doesn't make a link one's own" {
  set_time_limit(120s)
  friend = open_phone("/", browser: "friend")
  friend.click("Dahlia")
  dahlia = copied_address(friend)

  tab = open_phone("/")
  tab.click("Print")
  tap_template(tab, 30.0, 250.0)
  (ink, saved) = (ink_at(tab, 30.0, 250.0), tab.stored(:local, "design"))
  tab.click("Lines")
  swipe(tab, "Family 2", 0.6, down: -150.0)
  expect tab.value("Family 2") == "20"
  tab.reload()
  expect tab.value("Family 2") == "20"
  tab.click("Print")
  expect ink_at(tab, 30.0, 250.0) == ink and tab.is_visible("Clear touch-ups")

  tab.visit(dahlia)
  swipe(tab, "Family 2", 0.2, down: -150.0)
  expect tab.value("Family 2") == "50" and tab.count(css(".earlier")) == 0
  expect tab.stored(:local, "design") == saved
}
