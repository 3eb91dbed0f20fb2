// Keeping designs in the browser, even when it has no room.
import json
import test_tabs { BrowserTab, css, open_blank_tab, open_tab }
import ./testing/earlier_designs {
  dahlia, link_to, listed, open_plume, open_with_plume_listed, plume, remove_earlier,
}
import ./testing/reading { all_tiles, caption, readings }

with test_tabs

test "every part of the design is there after a reload" {
  tab = open_tab("/")
  tab.click("7 directions")
  tab.type("Family 7", "61")
  tab.type("Fineness", "9")
  tab.click("Print")
  tab.type("Ribs", "14")
  tab.type("Allowance", "6")
  tab.click("Colors")
  tab.click("Ribbon")
  tab.type("Spacing", "2")
  tab.type("Color A", "#123456")
  tiles = all_tiles(tab)

  tab.reload()
  expect all_tiles(tab) == tiles
  expect tab.attribute(css(".top-view [data-ink=A]"), "fill") == "#123456ff"
  tab.click("Print")
  expect tab.value("Allowance") == "6"
}

test "a second tab follows the first, and can't undo its work" {
  (first, second) = (open_tab("/"), open_tab("/"))
  second.type("Family 1", "33")
  first.type("Family 2", "44")
  expect readings(second) == ["mixed", "33%", "44%", "20%", "20%", "20%"]
    and second.is_disabled("Undo")
}

test "a saved design that makes no sense gives way to the usual one" {
  tab = open_blank_tab()
  tab.store(
    :local,
    "design",
    each("nonsense", `{"lines":{"directions":"nine","offsets":[1]}}`, `{"radius":9000}`),
  )
  tab.visit("/")
  expect readings(tab) == List.filled(6, "20%") and tab.value("Fineness") == "13"
}

test "a change that can't be saved is told of, and is saved with the next one that can" {
  tab = open_tab("/")
  tab.set_storage_full(true)
  tab.type("Family 1", "33")
  expect tab.is_visible(css("#notices")) and readings(tab)[1] == "33%"
  tab.set_storage_full(false)
  tab.type("Family 2", "44")
  expect readings(open_tab("/")) == ["mixed", "33%", "44%", "20%", "20%", "20%"]
}

test "one's own design isn't saved over until the list has it" {
  tab = open_plume()
  tab.visit(link_to("Dahlia"))
  tab.set_storage_full(true)
  tab.type("Fineness", "14")
  expect tab.is_visible(css("#notices"))
  expect caption(open_tab("/")) == "782 diamonds · 18-fold symmetry"
  tab.set_storage_full(false)
  tab.type("Fineness", "13")
  tab.reload()
  expect caption(tab) == "704 diamonds · 14-fold symmetry" and listed(tab) == [plume]
}

// Chromium has room for 5 Mi characters. This leaves 250, some of which are taken by keys that a
// test can't see, and a list of one design needs over 300.
fn fill_storage(tab: BrowserTab) {
  used = tab.stored_keys(:local).sum(key => key.size + (tab.stored(:local, key) else "").size)
  tab.store(:local, "filler", "x".repeat(5 * 1024 * 1024 - used - 250))
}

test "one's own design isn't saved over when there's room for a design, but not for the list" {
  set_time_limit(120s)
  link = link_to("Dahlia")
  tab = open_tab("/")
  tab.click("Plume")

  // Only a real browser runs out of room, and asking for a size takes the test to one.
  expect tab.bounding_box(css(".stage")).width > 0.0
  fill_storage(tab)

  // There's still room to save over it.
  for fineness in ["15", "14"] {
    tab.type("Fineness", fineness)
    expect json.decode<Design>(tab.stored(:local, "design") else "").radius == fineness.to_int()
  }

  expect not tab.is_visible(css("#notices"))
  tab.visit(link)
  for fineness in ["13", "11"] {
    tab.type("Fineness", fineness)
    expect tab.has_text(css("#notices"), "Your changes couldn't be saved on this device.")
    expect caption(open_tab("/")) == "782 diamonds · 18-fold symmetry"
  }

  tab.store(:local, "filler", none)
  tab.type("Fineness", "13")
  tab.reload()
  expect caption(tab) == "704 diamonds · 14-fold symmetry" and listed(tab) == ["10 ribs, 42.0 cm"]
}

test "a change that was held back is saved once removing an entry lets the list be stored" {
  set_time_limit(120s)
  tab = open_with_plume_listed()
  tab.visit(link_to("Delft"))
  tab.set_storage_full(true)
  tab.type("Fineness", "9")
  tab.set_storage_full(false)
  remove_earlier(tab, plume)
  tab.reload()
  expect tab.value("Fineness") == "9" and listed(tab) == [dahlia]
}
