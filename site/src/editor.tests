// Undo and Redo, and what counts as one step for them.
import test_tabs { css, open_tab }
import ./testing/driving { drag_and_return, hold_family_1 }
import ./testing/reading { all_tiles, readings }

with test_tabs

test "Undo and Redo go through the changes one at a time" {
  tab = open_tab("/")
  expect tab.is_disabled("Undo") and tab.is_disabled("Redo")
  at_first = all_tiles(tab)
  tab.type("Family 1", "33")
  tab.type("Family 2", "44")
  tab.click("7 directions")
  tab.click("Undo")
  expect readings(tab) == ["mixed", "33%", "44%", "20%", "20%", "20%"]
  tab.press("ctrl+z")
  expect readings(tab) == ["mixed", "33%", "20%", "20%", "20%", "20%"]
  tab.press("ctrl+z")
  expect all_tiles(tab) == at_first and tab.is_disabled("Undo")
  tab.press("ctrl+shift+z")
  tab.click("Redo")
  expect readings(tab) == ["mixed", "33%", "44%", "20%", "20%", "20%"]
  tab.type("Family 3", "55")
  expect tab.is_disabled("Redo")
}

test "Undo goes back 200 steps, and each press of an arrow key is one" {
  set_time_limit(180s)
  tab = open_tab("/")
  tab.focus("Fineness")
  for _ in 0..2 { tab.press("left") }
  for i in 0..199 {
    tab.press(if i % 2 == 0 { "left" } else { "right" })
  }

  expect tab.value("Fineness") == "10"
  for _ in 0..200 {
    expect not tab.is_disabled("Undo")
    tab.click("Undo")
  }

  expect tab.is_disabled("Undo") and tab.value("Fineness") == "12"
}

test "a choice that's made twice is one step" {
  tab = open_tab("/")
  tab.click("9 directions")
  tab.click("9 directions")
  tab.click("Undo")
  expect readings(tab).size == 6 and tab.is_disabled("Undo")
}

test "a whole drag is one step, and is saved when it ends" {
  tab = open_tab("/")
  hold_family_1(tab, through: [16.0, 11.0, 10.0])
  tab.pointer_up()
  expect readings(open_tab("/")) == ["mixed", "10%", "20%", "20%", "20%", "20%"]
  tab.click("Undo")
  expect readings(tab) == List.filled(6, "20%") and tab.is_disabled("Undo")
}

test "a drag that's cut short by leaving the step is still saved" {
  tab = open_tab("/")
  hold_family_1(tab, through: [10.0])
  tab.press_in("Lines", "right")
  tab.pointer_up()
  expect tab.is_visible("Palettes") and tab.count(css(".overlay")) == 0
  tab.reload()
  expect readings(tab) == ["mixed", "10%", "20%", "20%", "20%", "20%"]
}

test "families that All together has evened out stay so, though it ended where it began" {
  tab = open_tab("/")
  tab.type("Family 2", "47")
  drag_and_return(tab, "All together")
  expect readings(tab) == List.filled(6, "20%")
  tab.reload()
  expect readings(tab) == List.filled(6, "20%")
}

test "a slider that ends where it began doesn't join the next drag's step" {
  (step, slider, next) = each(
    ("Lines", "All together", "Fineness"),
    ("Lines", "Family 1", "Fineness"),
    ("Lines", "Fineness", "Family 1"),
    ("Print", "Ribs", "Allowance"),
    ("Print", "Allowance", "Slope"),
  )
  tab = open_tab("/")
  tab.type("Family 2", "47")
  tab.click(step)
  drag_and_return(tab, slider)
  before = tab.screen().cut_text("Copy a link").1
  tab.type(next, "9")
  tab.click("Undo")
  expect tab.screen().cut_text("Copy a link").1 == before
}
