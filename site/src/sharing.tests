import test_tabs { BrowserTab, css, open_tab }
import ./helpers { all_tiles }

with test_tabs

// The copied link, without the site's name.
fn copied_address(tab: BrowserTab) -> Text {
  tab.click("Copy a link")
  (_, some(query)) = (tab.copied() else "").cut('?') else panic("no link was copied")
  "/?{query}"
}

test "a link opens the same parasol in a friend's browser" {
  tab = open_tab("/")
  tab.click("9 directions")
  tab.type("Family 9", "77")
  tab.click("Colors")
  tab.click("Neon")
  friend = open_tab(copied_address(tab), browser: "friend")
  expect tab.is_visible("A link to this design is on your clipboard.")
  expect all_tiles(friend) == all_tiles(tab)
  expect friend.attribute(css(".top-view [data-ink=A]"), "fill") == "#ff2fb3ff"

  friend.type("Family 1", "5")
  friend.reload()
  expect friend.value("Family 1") == "5" and friend.value("Family 9") == "77"
}

test "looking at a link doesn't lose one's own design" {
  link = copied_address(open_tab("/", browser: "friend"))
  tab = open_tab("/")
  tab.type("Family 1", "33")
  tab.visit(link)
  expect tab.value("Family 1") == "20"
  expect tab.is_visible("This design came from a link. Undo brings back your own.")
  expect open_tab("/").value("Family 1") == "33"
  tab.click("Undo")
  expect tab.value("Family 1") == "33"
}

test "a link that's been cut short says so, and changes nothing" {
  tab = open_tab("/")
  tab.type("Family 1", "33")
  tab.visit(copied_address(tab).first_bytes(60))
  expect tab.is_visible("That link's design couldn't be read.") and tab.value("Family 1") == "33"
}

test "going back and forth between a link and one's own design doesn't lose one's own" {
  tab = open_tab("/")
  tab.type("Family 1", "33")
  tab.visit(copied_address(open_tab("/", browser: "friend")))
  tab.click("Undo")
  tab.click("Redo")
  expect tab.value("Family 1") == "20"
  tab.reload()
  expect tab.value("Family 1") == "33"
}
