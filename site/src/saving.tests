// Keeping one's own design in the browser. earlier_view.tests has the list of earlier ones.
import test_tabs { css, open_blank_tab, open_tab }
import ./testing/reading { all_tiles, readings }

with test_tabs

test "every part of the design is there after a reload" {
  tab = open_tab("/")
  tab.click("7 directions")
  tab.type("Family 7", "61")
  tab.type("Fineness", "9")
  tab.click("Print")
  tab.type("Ribs", "14")
  tab.type("Allowance", "6")
  tab.click("Colors")
  tab.click("Ribbon")
  tab.type("Spacing", "2")
  tab.type("Color A", "#123456")
  tiles = all_tiles(tab)

  tab.reload()
  expect all_tiles(tab) == tiles
  expect tab.attribute(css(".top-view [data-ink=A]"), "fill") == "#123456ff"
  tab.click("Print")
  expect tab.value("Allowance") == "6"
}

test "a second tab follows the first, and can't undo its work" {
  (first, second) = (open_tab("/"), open_tab("/"))
  second.type("Family 1", "33")
  first.type("Family 2", "44")
  expect readings(second) == ["mixed", "33%", "44%", "20%", "20%", "20%"]
    and second.is_disabled("Undo")
}

test "a saved design that makes no sense gives way to the usual one" {
  tab = open_blank_tab()
  tab.store(
    :local,
    "design",
    each("nonsense", `{"lines":{"directions":"nine","offsets":[1]}}`, `{"radius":9000}`),
  )
  tab.visit("/")
  expect readings(tab) == List.filled(6, "20%") and tab.value("Fineness") == "13"
}

test "a change that can't be saved is told of, and is saved with the next one that can" {
  tab = open_tab("/")
  tab.set_storage_full(true)
  tab.type("Family 1", "33")
  expect tab.is_visible(css("#notices")) and readings(tab)[1] == "33%"
  tab.set_storage_full(false)
  tab.type("Family 2", "44")
  expect readings(open_tab("/")) == ["mixed", "33%", "44%", "20%", "20%", "20%"]
}
