// The sliders under a finger, which may only mean to scroll.
import random
import test_tabs { BrowserTab, css }
import ./testing/driving { copied_address, open_phone, tap_template }
import ./testing/reading { ink_at, sliders_in, tip_to_tip }

with test_tabs

// Scrolls the slider into sight, and puts a finger this part of the way along its track. Returns
// that place, in the slider's own pixels.
fn land_on(tab: BrowserTab, slider: Str, along: F64) -> (F64, F64) {
  track = tab.bounding_box(slider)
  (x, y) = (track.width * along, track.height / 2.0)
  tab.finger_down(slider, x, y)
  (x, y)
}

fn swipe(tab: BrowserTab, slider: Str, along: F64, right: F64 = 0.0, down: F64 = 0.0) {
  (x, y) = land_on(tab, slider, along)
  tab.finger_move(slider, x + right, y + down)
  tab.finger_up()
}

fn tap(tab: BrowserTab, slider: Str, along: F64) {
  _ = land_on(tab, slider, along)
  tab.finger_up()
}

test "a swipe from Slope's track only scrolls, and a tap there moves it" {
  tab = open_phone("/")
  tab.click("Print")
  top = tab.bounding_box("Slope").y
  swipe(tab, "Slope", 0.75, down: -150.0)
  expect tab.bounding_box("Slope").y < top - 100.0
  expect tab.value("Slope") == "20" and tip_to_tip(tab) == "24.4 cm" and tab.is_disabled("Undo")

  tap(tab, "Slope", 0.75)
  expect tab.value("Slope") == "27" and tip_to_tip(tab) == "23.1 cm"
  tab.click("Undo")
  expect tab.value("Slope") == "20" and tab.is_disabled("Undo")
}

test "a swipe from a family's track keeps the touch-ups, and doesn't make a link one's own" {
  set_time_limit(120s)
  friend = open_phone("/", browser: "friend")
  friend.click("Dahlia")
  dahlia = copied_address(friend)

  tab = open_phone("/")
  tab.click("Print")
  tap_template(tab, 30.0, 250.0)
  (ink, saved) = (ink_at(tab, 30.0, 250.0), tab.stored(:local, "design"))
  tab.click("Lines")
  swipe(tab, "Family 2", 0.6, down: -150.0)
  expect tab.value("Family 2") == "20"
  tab.reload()
  expect tab.value("Family 2") == "20"
  tab.click("Print")
  expect ink_at(tab, 30.0, 250.0) == ink and tab.is_visible("Clear touch-ups")

  tab.visit(dahlia)
  swipe(tab, "Family 2", 0.2, down: -150.0)
  expect tab.value("Family 2") == "50" and tab.count(css(".earlier")) == 0
  expect tab.stored(:local, "design") == saved
}

fn sliders_on(tab: BrowserTab, step: Str) -> List<Text> {
  tab.click(step)
  if step == "Colors" { tab.click("Ribbon") }
  if step == "Twirl" { tab.click("Pause") }
  sliders_in(tab)
}

// This has every slider's value and reading, and whether there's anything to undo.
fn all_about(tab: BrowserTab) -> (Text, Text?) { (tab.screen(), tab.stored(:local, "design")) }

// Few windows are so low that every tab scrolls.
fn open_small_phone(browser: Str = "tab") -> BrowserTab {
  tab = open_phone("/", browser)
  tab.resize(390, 560)
  tab.type("Fineness", "6")
  tab.type("Family 2", "47")
  tab.reload()
  tab
}

type Scrolling = swipe | swipe_and_return | second_finger | stopping_a_glide

test "no touch that's part of scrolling changes anything, on any slider of any tab" {
  set_time_limit(180s)
  tab = open_small_phone()
  sliders = sliders_on(tab, each("Lines", "Colors", "Twirl", "Print"))
  before = all_about(tab)
  var rng = random.new(sliders.size)
  for slider in sliders {
    for scrolling in Scrolling.all {
      tab.focus(slider)
      along = 0.05 + 0.9 * rng.float()
      has_room_below = tab.bounding_box(slider).y < 460.0
      way = if has_room_below and rng.below(2) == 0 { 1.0 } else { -1.0 }
      down = (30.0 + 40.0 * rng.float()) * way
      right = down * (1.4 * rng.float() - 0.7)
      match scrolling {
        :swipe => swipe(tab, slider, along, right: right, down: down)
        :swipe_and_return => {
          (x, y) = land_on(tab, slider, along)
          tab.finger_move(slider, x, y + down)
          expect all_about(tab) == before
          tab.finger_move(slider, x + 60.0, y)
          tab.finger_up()
        }
        :second_finger => {
          tab.finger_down(css(".panel"), 4.0, 80.0, finger: 2)
          tab.finger_move(css(".panel"), 4.0, 60.0, finger: 2)
          tap(tab, slider, along)
          tab.finger_up(finger: 2)
        }
        :stopping_a_glide => {
          // A test's swipe never glides on, so this stands for the glide's last frame.
          tab.fire_event(css(".panel"), "scroll")
          tap(tab, slider, along)
          tab.fire_event(css(".panel"), "scrollend")
        }
      }

      expect all_about(tab) == before
    }
  }
}

test "a finger's tap or sideways drag does what the mouse does, in one step, on any slider" {
  set_time_limit(180s)
  (finger, mouse) = (open_small_phone(), open_small_phone(browser: "friend"))
  step = each("Lines", "Colors", "Twirl", "Print")
  _ = sliders_on(mouse, step)
  for slider in sliders_on(finger, step) {
    before = finger.value(slider)
    x = (finger.bounding_box(slider).width * 0.9).round()
    for tab in [finger, mouse] { tab.focus(slider) }
    for drag in [0.0, -80.0] {
      finger.finger_down(slider, x, 18.0)
      mouse.point_at(slider, x, 18.0)
      mouse.pointer_down()
      if drag != 0.0 {
        finger.finger_move(slider, x + drag, 24.0)
        mouse.point_at(slider, x + drag, 24.0)
        expect all_about(finger) == all_about(mouse)
      }

      finger.finger_up()
      mouse.pointer_up()
      expect all_about(finger) == all_about(mouse)
      if drag == 0.0 { expect finger.value(slider) != before }
    }

    for _ in 0..2 {
      for tab in [finger, mouse] { tab.press("ctrl+z") }
      expect all_about(finger) == all_about(mouse)
    }
  }
}

test "the keys work on a slider that a swipe has just begun on" {
  tab = open_phone("/")
  tab.click("Print")
  swipe(tab, "Slope", 0.75, down: -50.0)
  tab.press_in("Slope", "right")
  expect tab.value("Slope") == "21" and tip_to_tip(tab) == "24.2 cm"
}
