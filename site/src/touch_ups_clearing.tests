// What clears the touch-ups, and what the page says of it.
import json
import test_tabs { BrowserTab, css, open_blank_tab }
import ./canopy { grow }
import ./design { Design }
import ./testing/driving {
  click_template, drag_and_return, drag_slider, hold_family_1, key_counts, news, open_eight_ribs,
  open_touched_up, to_handle, track_middle,
}
import ./testing/reading { ink_at, readings, sliders_in, tiles_of }

with test_tabs

fn has_touch_ups(tab: BrowserTab) -> Bool {
  tab.click("Print")
  is_offered = tab.is_visible("Clear touch-ups")
  tab.click("Lines")
  is_offered
}

test "new lines or a pattern clear the touch-ups, in the same step" {
  set_time_limit(120s)
  tab = open_touched_up()
  tab.click("Lines")
  touched = tiles_of(tab, "D")
  for control in [
    "Family 1", "All together", "loom", "7 directions", "Penrose", "Dahlia", "Surprise me",
  ] {
    match control {
      "Family 1" | "All together" => tab.type(control, "25")
      "loom" => {
        hold_family_1(tab, through: [16.0, 10.0])
        tab.pointer_up()
      }
      else => tab.click(control)
    }

    expect not has_touch_ups(tab)
    tab.click("Undo")
    expect readings(tab) == List.filled(6, "20%") and tiles_of(tab, "D") == touched
    expect touched.size == 1 and has_touch_ups(tab)
  }
}

test "lines that end where they began keep their touch-ups, and make no step" {
  set_time_limit(120s)
  tab = open_touched_up()
  tab.click("Lines")
  tab.click("5 directions")
  for slider in ["All together", "Family 1"] { drag_and_return(tab, slider) }
  expect tiles_of(tab, "D").size == 1
  tab.click("Print")
  tab.click("Undo")
  expect ink_at(tab, 78.0, 268.0) == "C"
}

test "the page says once how many touch-ups it cleared, and that Undo brings them back" {
  set_time_limit(120s)
  tab = open_eight_ribs()
  click_template(tab, 78.0, 268.0)
  click_template(tab, -73.0, 282.0)
  tab.click("Lines")
  touched = tiles_of(tab, "B")
  drag_and_return(tab, "Family 1")
  expect news(tab) == []

  drag_slider(tab, "Family 1", through: [21.0, 22.0, 23.0, 24.0, 25.0])
  expect tab.value("Family 1") == "25"
  expect news(tab) == ["That cleared 2 touch-ups. Undo brings them back."]
  tab.click("Undo")
  expect tiles_of(tab, "B") == touched and news(tab) == []

  tab.click("Dahlia")
  expect news(tab) == ["That cleared 2 touch-ups. Undo brings them back."]
  tab.click("Plume")
  expect news(tab) == []
}

test "a click on the lines that slips by a pixel says what it cleared" {
  set_time_limit(120s)
  tab = open_touched_up()
  tab.click("Lines")
  tab.point_at(css(".loom"), 0.0, -to_handle)
  tab.pointer_down()
  tab.point_at(css(".loom"), 0.0, -to_handle + 1.0)
  tab.pointer_up()
  expect news(tab) == ["That cleared 1 touch-up. Undo brings it back."]
}

test "Redo clears a touch-up again, and says nothing new" {
  set_time_limit(120s)
  tab = open_eight_ribs()
  click_template(tab, 78.0, 268.0)
  tab.click("Lines")
  tab.click("Dahlia")
  expect news(tab) == ["That cleared 1 touch-up. Undo brings it back."]
  tab.click("Undo")
  expect key_counts(tab) == "146 A, 121 B, 261 C, 124 E"
  tab.click("Redo")
  expect not has_touch_ups(tab) and news(tab) == []
}

test "Undo in the middle of a drag brings back the lines and the touch-up, and says nothing" {
  set_time_limit(120s)
  tab = open_eight_ribs()
  click_template(tab, 78.0, 268.0)
  tab.click("Lines")
  touched = tiles_of(tab, "B")
  hold_family_1(tab, through: [10.0])
  expect tab.value("Family 1") == "10" and saved_touch_ups(tab) == 0
  tab.press("ctrl+z")
  expect tab.value("Family 1") == "20" and tiles_of(tab, "B") == touched
  tab.pointer_up()
  expect tab.value("Family 1") == "20" and saved_touch_ups(tab) == 1 and news(tab) == []
  expect key_counts(tab) == "146 A, 121 B, 261 C, 124 E"
}

test "Redo in the middle of a drag leaves the lines where they are, and says what they cleared" {
  set_time_limit(120s)
  tab = open_touched_up()
  tab.click("Undo")
  tab.click("Lines")
  hold_family_1(tab, through: [10.0])
  tab.press("ctrl+y")
  expect tab.value("Family 1") == "10" and tab.count(css(".toast")) == 1
  tab.pointer_up()
  expect news(tab) == ["That cleared 1 touch-up. Undo brings it back."]
}

fn saved_touch_ups(tab: BrowserTab) -> Int {
  json.decode<Design>(tab.stored(:local, "design") else "").touch_ups.list.size
}

// From the last up, since a choice may change what's below it.
fn buttons_under_the_steps(tab: BrowserTab) -> List<Text> {
  (_, some(below)) = tab.screen().cut_text("[Print") else panic("there are no steps")
  below.split('[').list()[1..].map(it => it.cut(']').0.replace(", on", "")).reversed()
}

// Returns whether the last step took the touch-ups away, and if so, undoes it.
fn accounts_for(tab: BrowserTab, count: Int, was_asked_to_clear: Bool = false) -> Bool {
  lost = count - saved_touch_ups(tab)
  said = news(tab)
  if lost == 0 or was_asked_to_clear {
    expect said == []
  } else {
    expect said == ["That cleared {lost} touch-ups. Undo brings them back."]
  }

  if lost > 0 { tab.click("Undo") }
  expect saved_touch_ups(tab) == count and tab.count(css(".toast")) == 0
  lost > 0
}

test "whichever control takes touch-ups away says how many, and no other speaks of them" {
  set_time_limit(180s)
  (step, count, expected) = each(("Lines", 100, 15), ("Colors", 2, 0), ("Print", 3, 1))

  // Some of these are beyond the hem.
  var touched = Design { radius: 6 }
  for tile in grow(:five, touched.lines.offsets, 13, 10).tiles[..count] {
    _ = touched.touch_ups.advance(tile.crossing, usual: :c)
  }

  tab = open_blank_tab()
  tab.store(:local, "design", json.encode(touched))
  tab.visit("/")
  tab.click(step)
  if step == "Colors" { tab.click("Ribbon") }
  var clearing = 0
  for slider in sliders_in(tab) {
    tab.press_in(slider, "right")
    if accounts_for(tab, count) { clearing += 1 }
  }

  for button in buttons_under_the_steps(tab) {
    tab.click(button)
    if accounts_for(tab, count, was_asked_to_clear: button == "Clear touch-ups") { clearing += 1 }
  }

  // Lines has six patterns, two other directions, Surprise me, and six sliders for the lines.
  expect clearing == expected
}

test "a finger's drag tells of the touch-ups as it ends, even if it's interrupted" {
  set_time_limit(120s)
  tab = open_touched_up()
  tab.click("Lines")
  tab.finger_down("Family 1", 50.0, track_middle)
  tab.finger_move("Family 1", 120.0, track_middle)
  expect tab.value("Family 1") != "20" and tab.count(css(".toast")) == 0
  if each(false, true) { tab.cancel_touch() } else { tab.finger_up() }
  expect news(tab) == ["That cleared 1 touch-up. Undo brings it back."]
}

test "nothing is said of the last touch-up when it's clicked round to its usual ink" {
  set_time_limit(120s)
  tab = open_touched_up()
  click_template(tab, 78.0, 268.0, times: 2)
  expect saved_touch_ups(tab) == 0 and news(tab) == []
}
