import json
import test_tabs { BrowserTab, css, open_tab }
import ./frame { Frame, Tenths }
import ./testing/driving {
  copied_address, hold_family_1, key_counts, open_touched_up, set_rib_length,
}
import ./testing/earlier_designs {
  dahlia, delft, link_to, listed, measure, open_plume, open_with_plume_listed, plume,
  remove_earlier,
}
import ./testing/reading { all_tiles, at_hub, caption, drawn, tiles_of, window_of }

with test_tabs

fn rib_length(tab: BrowserTab) -> Text {
  tab.click("Print")
  length = tab.value("Rib length")
  tab.click("Lines")
  length
}

test "one's own design can be had back after a link's is changed and the page is reloaded" {
  friend = open_tab("/", browser: "friend")
  friend.click("Dahlia")
  tab = open_tab("/")
  tab.click("Plume")
  tab.click("Print")
  set_rib_length(tab, "55")
  tab.visit(copied_address(friend))
  tab.type("Fineness", "13")
  tab.reload()
  expect tab.is_visible("Earlier designs")
  tab.click("10 ribs, 55.0 cm")
  expect caption(tab) == "782 diamonds · 18-fold symmetry"
}

test "designs are listed, picked and removed, in two tabs and over reloads" {
  set_time_limit(120s)
  tab = open_plume()
  tab.visit(link_to("Dahlia"))
  expect caption(tab) == "592 diamonds · 14-fold symmetry" and not tab.is_visible("Earlier designs")
  tab.reload()
  expect caption(tab) == "782 diamonds · 18-fold symmetry" and rib_length(tab) == "55.0"
  expect not tab.is_visible("Earlier designs")

  tab.visit(link_to("Dahlia"))
  tab.type("Fineness", "13")
  tab.reload()
  expect caption(tab) == "704 diamonds · 14-fold symmetry"
  expect tab.is_visible("Earlier designs") and listed(tab) == [plume]
  expect tab.attribute(css(".earlier [data-ink=A]"), "fill") == "#19c9b1ff"
  expect at_hub(drawn(tab, ".earlier [data-ink=A]")) == 18

  tab.click(plume)
  expect caption(tab) == "782 diamonds · 18-fold symmetry" and rib_length(tab) == "55.0"
  expect listed(tab) == [dahlia, plume]
  tab.click("Undo")
  expect caption(tab) == "704 diamonds · 14-fold symmetry" and listed(tab) == [dahlia, plume]
  tab.click("Redo")
  expect caption(tab) == "782 diamonds · 18-fold symmetry" and listed(tab) == [dahlia, plume]

  second = open_tab(link_to("Delft"))
  measure(second, "60")
  for it in [tab, second] { expect listed(it) == [dahlia, plume] }

  tab.click(dahlia)
  for it in [tab, second] { expect listed(it) == [delft, dahlia, plume] }
  tab.reload()
  expect listed(tab) == [delft, dahlia, plume]

  tab.click("Remove {plume}")
  tab.click("Cancel")
  expect listed(tab) == [delft, dahlia, plume]
  remove_earlier(tab, plume)
  for it in [tab, second] { expect listed(it) == [delft, dahlia] }
  tab.reload()
  expect listed(tab) == [delft, dahlia] and caption(tab) == "704 diamonds · 14-fold symmetry"
}

test "the design that the page opens with isn't listed" {
  tab = open_tab(link_to("Dahlia"))
  tab.type("Fineness", "13")
  tab.reload()
  expect caption(tab) == "704 diamonds · 14-fold symmetry" and not tab.is_visible("Earlier designs")
}

test "every part of a design comes back, and the list is no part of its link" {
  tab = open_plume()
  tab.type("Family 7", "61")
  tab.type("Fineness", "9")
  tab.click("Print")
  tab.type("Ribs", "14")
  tab.type("Slope", "7")
  tab.type("Allowance", "6")
  tab.click("Colors")
  tab.click("Ribbon")
  tab.click("Ribbons of family 2")
  tab.type("Spacing", "2")
  tab.type("Color A", "#123456")
  (tiles, link) = (all_tiles(tab), copied_address(tab))

  tab.visit(link_to("Dahlia"))
  tab.click("Surprise me")
  tab.reload()
  tab.click("14 ribs, 55.0 cm")
  expect all_tiles(tab) == tiles and copied_address(tab) == link
}

test "picking while looking at a link lists one's own design, and not the link's" {
  tab = open_with_plume_listed()
  tab.visit(link_to("Sparkler"))
  tab.click(plume)
  expect listed(tab) == [dahlia, plume]
  tab.click(dahlia)
  expect caption(tab) == "704 diamonds · 14-fold symmetry"
}

test "one's own design is kept though a link's passes through it, or starts out the same" {
  tab = open_tab("/")
  tab.click("Dahlia")
  tab.visit(link_to(each("Delft", "Dahlia")))
  tab.click("Dahlia")
  expect listed(tab) == []
  tab.click("Maypole")
  tab.click(dahlia)
  expect caption(tab) == "592 diamonds · 14-fold symmetry"
}

test "a removed design is only listed again when it's replaced again" {
  tab = open_with_plume_listed()
  remove_earlier(tab, plume)
  tab.type("Fineness", "14")
  tab.click("Undo")
  tab.click("Undo")
  expect not tab.is_visible("Earlier designs")
  tab.click("Redo")
  expect listed(tab) == [plume]
}

test "the design that was asked about is removed, though another tab has moved it down" {
  tab = open_with_plume_listed()
  tab.click("Remove {plume}")
  open_tab("/").click(plume)
  tab.click(css("dialog button", text: "Remove"))
  expect listed(tab) == [dahlia]
}

test "the list works by the keys, and keeps the focus" {
  tab = open_with_plume_listed()
  tab.press_in("Fineness", "tab")
  tab.press("enter")
  expect listed(tab) == [dahlia, plume] and tab.is_focused(plume)
  for key in ["tab", "enter", "escape"] { tab.press(key) }
  expect listed(tab) == [dahlia, plume] and tab.is_focused("Remove {plume}")
  for key in ["enter", "tab", "enter"] { tab.press(key) }
  expect listed(tab) == [dahlia] and tab.is_focused(css(".earlier"))
}

test "the list works by touch, on a small phone" {
  tab = open_with_plume_listed()
  tab.resize(320, 568)
  tab.reload()
  tab.tap(plume)
  expect caption(tab) == "782 diamonds · 18-fold symmetry"
  tab.tap("Remove {dahlia}")
  tab.tap(css("dialog button", text: "Remove"))
  expect listed(tab) == [plume] and not tab.overflows_horizontally(css(".panel"))
}

test "a design is listed as soon as a drag replaces it, and the loom stays under the pointer" {
  tab = open_plume()
  tab.visit(link_to("Penrose"))
  tab.hover(css(".loom"))
  loom = tab.bounding_box(css(".loom"))
  hold_family_1(tab, through: [16.0, 11.0, 10.0])
  expect listed(open_tab("/")) == [plume] and tab.bounding_box(css(".loom")) == loom
}

test "the keys reach the far end of a long list, which is drawn a part at a time" {
  set_time_limit(120s)
  designs = List.filled_by(100, i => Design { frame: Frame { rib_length: Tenths.units(500 + i) } })
  tab = open_tab("/")
  tab.store(:local, "earlier", "\{\"designs\":{json.encode(designs)}}")
  expect tab.bounding_boxes(css(".earlier .pick")).size < 50
  tab.press_in("Fineness", "tab")
  for _ in 0..2 * 99 { tab.press("tab") }
  expect tab.is_focused("10 ribs, 59.9 cm")
  for key in ["enter", "tab", "enter", "tab", "enter"] { tab.press(key) }
  expect listed(tab).last() == "10 ribs, 59.8 cm" and rib_length(tab) == "59.9"
}

test "an earlier design shows its touch-up, however far out that is, and comes back with it" {
  set_time_limit(120s)
  tab = open_touched_up()
  tab.click("Lines")
  touched = tiles_of(tab, "D")
  expect drawn(tab, ".starters button:first-child [data-ink=D]").is_empty()
  tab.visit(link_to("Dahlia"))
  tab.type("Fineness", "13")

  // The picture is round, and a plain design's reaches 6 from the hub.
  radius = window_of(tab, ".earlier .pick svg")[2].x
  expect drawn(tab, ".earlier [data-ink=D]") == touched and 7.0 < radius < 10.0
  expect touched[0].all(corner => corner.length() < radius + 0.001)

  tab.click("8 ribs, 48.0 cm")
  expect window_of(tab, ".earlier li:nth-of-type(1) .pick svg")[2].x == 6.0
  expect key_counts(tab) == "146 A, 120 B, 261 C, 1 D, 124 E"
}
