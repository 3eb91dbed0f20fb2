import random
import test_tabs { css, open_tab }
import ./testing/driving { copied_address }
import ./testing/reading { all_tiles }

with test_tabs

test "a link opens the same parasol in a friend's browser" {
  tab = open_tab("/")
  tab.click("9 directions")
  tab.type("Family 9", "77")
  tab.click("Colors")
  tab.click("Neon")
  friend = open_tab(copied_address(tab), browser: "friend")
  expect tab.is_visible("A link to this design is on your clipboard.")
  expect all_tiles(friend) == all_tiles(tab)
  expect friend.attribute(css(".top-view [data-ink=A]"), "fill") == "#ff2fb3ff"

  friend.type("Family 1", "5")
  friend.reload()
  expect friend.value("Family 1") == "5" and friend.value("Family 9") == "77"
}

test "looking at a link doesn't lose one's own design" {
  link = copied_address(open_tab("/", browser: "friend"))
  tab = open_tab("/")
  tab.type("Family 1", "33")
  tab.visit(link)
  expect tab.value("Family 1") == "20"
  expect tab.is_visible("This design came from a link. Undo brings back your own.")
  expect open_tab("/").value("Family 1") == "33"
  tab.click("Undo")
  expect tab.value("Family 1") == "33"
}

test "a link that's been cut short says so, and changes nothing" {
  tab = open_tab("/")
  tab.type("Family 1", "33")
  tab.visit(copied_address(tab).first_bytes(60))
  expect tab.is_visible("That link's design couldn't be read.") and tab.value("Family 1") == "33"
}

test "going back and forth between a link and one's own design doesn't lose one's own" {
  tab = open_tab("/")
  tab.type("Family 1", "33")
  tab.visit(copied_address(open_tab("/", browser: "friend")))
  tab.click("Undo")
  tab.click("Redo")
  expect tab.value("Family 1") == "20"
  tab.reload()
  expect tab.value("Family 1") == "33"
}

type Move = undo | redo | slide | open_link

// Opening a page is slow, so it's one long walk in which that's rare.
const moves: List<Move> = [:undo, :undo, :undo, :undo, :redo, :redo, :redo, :slide, :open_link]

// Each design is known by its first family's offset.
data Version { offset: Int, is_from_link: Bool = false }

test "the saved design is always one's own latest, however links are undone and redone" {
  set_time_limit(120s)
  var rng = random.new(1)
  link = copied_address(open_tab("/", browser: "friend"))
  linked = Version { offset: 20, is_from_link: true }
  tab = open_tab("/")
  tab.type("Family 1", "33")
  tab.visit(link)
  var versions: List<Version> = [Version { offset: 33 }, linked]
  var at = 1
  for i in 0..100 {
    match moves[rng.below(moves.size)] {
      :undo => {
        tab.press("ctrl+z")
        at = max(at - 1, 0)
      }
      :redo => {
        tab.press("ctrl+y")
        at = min(at + 1, versions.size - 1)
      }
      :slide => {
        offset = if versions[at].offset < 70 { 70 + i % 30 } else { 40 + i % 30 }
        tab.type("Family 1", "{offset}")
        versions = versions[..at + 1] + [Version { offset }]
        at += 1
      }
      :open_link => {
        tab.visit(link)
        versions = [latest_own(versions[..at + 1]), linked]
        at = 1
      }
    }

    expect tab.value("Family 1") == "{versions[at].offset}"
    saved = json.decode<Design>(tab.stored(:local, "design") else "")
    expect saved.lines.offsets[0] == latest_own(versions[..at + 1]).offset
  }
}

fn latest_own(versions: [Version]) -> Version {
  versions.last_where(it => not it.is_from_link) else panic("the first is one's own")
}

test "a link's see-through color is drawn solid, as the key and the file give it" {
  design = `{"palette":{"colors":["#ff000000","#00ff00","#0000ff","#ffffff","#000000"]}}`
  tab = open_tab("/?design={design.percent_encode()}")
  tab.click("Colors")
  expect tab.value("Color A") == "#ff0000"
  expect tab.attribute(css(".top-view [data-ink=A]"), "fill") == "#ff0000ff"
}
