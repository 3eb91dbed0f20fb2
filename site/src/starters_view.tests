import test_tabs { css, open_tab }
import ./testing/reading { at_hub, tiles_of }

with test_tabs

test "a starter sets the pattern and its colors, and leaves the frame alone" {
  tab = open_tab("/")
  expect tab.texts(css(".starters [aria-pressed=true]")) == ["Penrose"]
  tab.click("Twirl")
  tab.type("Ribs", "8")
  tab.click("Lines")
  tab.click("Dahlia")
  expect tab.texts(css(".starters [aria-pressed=true]")) == ["Dahlia"]
  expect at_hub(tiles_of(tab, "A")) == 14
  tab.click("Twirl")
  expect tab.value("Ribs") == "8"
  hint = "With 7 or 14 ribs, the frame would share the symmetry of 7 directions."
  expect tab.is_visible(hint)
  tab.type("Ribs", "14")
  expect not tab.is_visible(hint)
}

test "each surprise is symmetric, and can be undone" {
  tab = open_tab("/")
  var seen = Set<Text>()
  for _ in 0..6 {
    tab.click("Surprise me")
    expect tab.has_text(css(".caption"), "-fold symmetry")
    seen.add(tab.value("All together"))
    tab.click("Undo")
    expect tab.texts(css(".starters [aria-pressed=true]")) == ["Penrose"]
  }

  expect seen.size > 3
}
