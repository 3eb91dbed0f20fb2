import test_tabs { BrowserTab, css, open_tab }
import ./polygon
import ./testing/driving { key_counts }
import ./testing/reading { ink_letters, tiles_of }

with test_tabs

fn open_colors() -> BrowserTab {
  tab = open_tab("/")
  tab.click("Colors")
  tab
}

fn fill(tab: BrowserTab, letter: Str) -> Text? {
  tab.attribute(css(".top-view [data-ink={letter}]"), "fill")
}

test "by shape, the thin diamonds have one color and the wide ones another" {
  tab = open_colors()
  tab.click("Shape")
  expect tab.texts(css(".meaning")) == ["36° diamonds", "72° diamonds"]
  for (letter, area) in [("A", 0.588), ("B", 0.951)] {
    inner = tiles_of(tab, letter).filter(tile => polygon.middle(tile).length() < 11.0)
    expect inner.size > 100 and inner.all(tile => polygon.area(tile).is_near(area, 0.005))
  }
}

test "nine directions make four shapes" {
  tab = open_tab("/")
  tab.click("9 directions")
  tab.click("Colors")
  tab.click("Shape")
  expect tab.texts(css(".meaning"))
    == ["20° diamonds", "40° diamonds", "60° diamonds", "80° diamonds"]
}

test "the key counts what's drawn, and leaves out an ink that isn't used" {
  tab = open_colors()
  expect tab.texts(css(".meaning"))
    == ["5-pointed stars", "6-pointed stars", "7-pointed stars", "Background"]
  expect tab.texts(css(".amount")) == ["A", "B", "C", "E"].map(letter => {
    tiles = tiles_of(tab, letter)
    "{tiles.size} diamonds, {(tiles.sum(tile => polygon.area(tile)) / 4.9668).to_fixed(0)}%"
  })
}

test "the first family's ribbons are made of diamonds with an upright side" {
  tab = open_colors()
  tab.click("Ribbon")
  for family in 2..=5 { tab.click("Ribbons of family {family}") }
  tab.type("Spacing", "1")
  for letter in ink_letters {
    inner = tiles_of(tab, letter).filter(tile => polygon.middle(tile).length() < 11.0)
    expect not inner.is_empty()
    for tile in inner {
      has_upright = (tile[0].x - tile[1].x).abs() < 0.01 or (tile[1].x - tile[2].x).abs() < 0.01
      expect has_upright == (letter != "E")
    }
  }

  tab.click("Ribbons of family 1")
  expect tab.texts(css(".meaning")) == ["Background"]
  tab.click("Ribbons of family 1")
  expect tab.count(css(".meaning")) == 5
}

test "ribbons that are equally far from the hub share an ink only if the spacing colors both" {
  tab = open_tab("/")
  tab.type("All together", "50")
  tab.click("Colors")
  tab.click("Ribbon")
  for family in 2..=5 { tab.click("Ribbons of family {family}") }
  expect tab.value("Spacing") == "3" and key_counts(tab) == "30 A, 26 B, 22 C, 2 D, 580 E"
  tab.click("Colors")
  tab.type("Spacing", "1")
  expect key_counts(tab) == "152 B, 112 D, 396 E"
}

test "a palette sets every color, and one of them can then be changed" {
  tab = open_colors()
  tab.click("Peacock")
  expect fill(tab, "A") == "#19c9b1ff" and tab.value("Color E") == "#0d2f5e"
  expect tab.attribute("Peacock", "aria-pressed") == "true"
  tab.type("Color B", "#001122")
  expect fill(tab, "B") == "#001122ff" and fill(tab, "A") == "#19c9b1ff"
  expect tab.attribute("Peacock", "aria-pressed") == "false"
}
