import test_tabs { css, open_blank_tab, open_tab }
import ./testing/driving { drag_and_return, hold_family_1 }
import ./testing/reading { all_tiles, readings }

with test_tabs

test "Undo and Redo go through the changes one at a time" {
  tab = open_tab("/")
  expect tab.is_disabled("Undo") and tab.is_disabled("Redo")
  at_first = all_tiles(tab)
  tab.type("Family 1", "33")
  tab.type("Family 2", "44")
  tab.click("7 directions")
  tab.click("Undo")
  expect readings(tab) == ["mixed", "33%", "44%", "20%", "20%", "20%"]
  tab.press("ctrl+z")
  expect readings(tab) == ["mixed", "33%", "20%", "20%", "20%", "20%"]
  tab.press("ctrl+z")
  expect all_tiles(tab) == at_first and tab.is_disabled("Undo")
  tab.press("ctrl+shift+z")
  tab.click("Redo")
  expect readings(tab) == ["mixed", "33%", "44%", "20%", "20%", "20%"]
  tab.type("Family 3", "55")
  expect tab.is_disabled("Redo")
}

test "a choice that's made twice is one step" {
  tab = open_tab("/")
  tab.click("9 directions")
  tab.click("9 directions")
  tab.click("Undo")
  expect readings(tab).size == 6 and tab.is_disabled("Undo")
}

test "a whole drag is one step, and is saved when it ends" {
  tab = open_tab("/")
  hold_family_1(tab, through: [16.0, 11.0, 10.0])
  tab.pointer_up()
  expect readings(open_tab("/")) == ["mixed", "10%", "20%", "20%", "20%", "20%"]
  tab.click("Undo")
  expect readings(tab) == List.filled(6, "20%") and tab.is_disabled("Undo")
}

test "every part of the design is there after a reload" {
  tab = open_tab("/")
  tab.click("7 directions")
  tab.type("Family 7", "61")
  tab.type("Fineness", "9")
  tab.click("Print")
  tab.type("Ribs", "14")
  tab.type("Allowance", "6")
  tab.click("Colors")
  tab.click("Ribbon")
  tab.type("Spacing", "2")
  tab.type("Color A", "#123456")
  tiles = all_tiles(tab)

  tab.reload()
  expect all_tiles(tab) == tiles
  expect tab.attribute(css(".top-view [data-ink=A]"), "fill") == "#123456ff"
  tab.click("Print")
  expect tab.value("Allowance") == "6"
}

test "a second tab follows the first, and can't undo its work" {
  (first, second) = (open_tab("/"), open_tab("/"))
  second.type("Family 1", "33")
  first.type("Family 2", "44")
  expect readings(second) == ["mixed", "33%", "44%", "20%", "20%", "20%"]
    and second.is_disabled("Undo")
}

test "a saved design that makes no sense gives way to the usual one" {
  tab = open_blank_tab()
  tab.store(
    :local,
    "design",
    each("nonsense", `{"lines":{"directions":"nine","offsets":[1]}}`, `{"radius":9000}`),
  )
  tab.visit("/")
  expect readings(tab) == List.filled(6, "20%") and tab.value("Fineness") == "13"
}

test "a drag that's cut short by leaving the step is still saved" {
  tab = open_tab("/")
  hold_family_1(tab, through: [10.0])
  tab.press_in("Lines", "right")
  tab.pointer_up()
  expect tab.is_visible("Palettes") and tab.count(css(".overlay")) == 0
  tab.reload()
  expect readings(tab) == ["mixed", "10%", "20%", "20%", "20%", "20%"]
}

test "families that All together has evened out stay so, though it ended where it began" {
  tab = open_tab("/")
  tab.type("Family 2", "47")
  drag_and_return(tab, "All together")
  expect readings(tab) == List.filled(6, "20%")
  tab.reload()
  expect readings(tab) == List.filled(6, "20%")
}

test "a slider that ends where it began doesn't join the next drag's step" {
  (step, slider, next) = each(
    ("Lines", "All together", "Fineness"),
    ("Lines", "Family 1", "Fineness"),
    ("Lines", "Fineness", "Family 1"),
    ("Print", "Ribs", "Allowance"),
    ("Print", "Allowance", "Slope"),
  )
  tab = open_tab("/")
  tab.type("Family 2", "47")
  tab.click(step)
  drag_and_return(tab, slider)
  before = tab.screen().cut_text("Copy a link").1
  tab.type(next, "9")
  tab.click("Undo")
  expect tab.screen().cut_text("Copy a link").1 == before
}

test "a change that can't be saved is told of, and is saved with the next one that can" {
  tab = open_tab("/")
  tab.set_storage_full(true)
  tab.type("Family 1", "33")
  expect tab.is_visible(css("#notices")) and readings(tab)[1] == "33%"
  tab.set_storage_full(false)
  tab.type("Family 2", "44")
  expect readings(open_tab("/")) == ["mixed", "33%", "44%", "20%", "20%", "20%"]
}
