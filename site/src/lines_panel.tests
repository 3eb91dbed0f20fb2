import test_tabs { BrowserTab, css, open_tab }
import ./point { Point }
import ./polygon
import ./testing/reading { all_tiles, at_hub, caption, readings }

with test_tabs

// Whether the drawing lands on itself when it's turned by one part in `folds`.
fn has_symmetry(tab: BrowserTab, folds: Int) -> Bool {
  middles = all_tiles(tab).map(tile => polygon.middle(tile)).filter(it => it.length() < 5.0)
  (sin, cos) = ((360.0 / F64(folds)).to_radians().sin(), (360.0 / F64(folds)).to_radians().cos())
  middles.all(it => {
    turned = Point { x: it.x * cos - it.y * sin, y: it.x * sin + it.y * cos }
    middles.any(other => (other - turned).length() < 0.01)
  })
}

test "sliding one family regrows the canopy, and moves no other" {
  tab = open_tab("/")
  expect has_symmetry(tab, 5) and not has_symmetry(tab, 10)
  expect caption(tab) == "{all_tiles(tab).size} diamonds · 5-fold symmetry · a true Penrose tiling"

  tab.type("Family 2", "47")
  expect readings(tab) == ["mixed", "20%", "47%", "20%", "20%", "20%"]
  expect not has_symmetry(tab, 5)
  expect caption(tab) == "{all_tiles(tab).size} diamonds"
  expect all_tiles(tab).sum(tile => polygon.area(tile)).is_near(496.68, 0.05)
}

test "seven families that are halfway make a rosette of fourteen" {
  tab = open_tab("/")
  tab.click("7 directions")
  tab.type("All together", "50")
  expect readings(tab) == List.filled(8, "50%")
  expect at_hub(all_tiles(tab)) == 14 and has_symmetry(tab, 14)
  expect tab.has_text(css(".caption"), "· 14-fold symmetry")
}

test "the offsets are kept when the directions change" {
  tab = open_tab("/")
  tab.type("Family 2", "47")
  tab.click("7 directions")
  expect readings(tab) == ["mixed", "20%", "47%", "20%", "20%", "20%", "20%", "47%"]
  tab.click("5 directions")
  expect readings(tab) == ["mixed", "20%", "47%", "20%", "20%", "20%"]
}

test "the page says which lines it nudged, for just as long as they meet" {
  tab = open_tab("/")
  expect tab.texts(css(".notice p")) == []
  tab.type("Family 1", "0")
  tab.type("Family 2", "80")
  expect tab.texts(css(".notice p"))
    == ["Three lines met at a point, so families 1, 2 and 5 were nudged by 0.01% of a gap."]
  expect readings(tab) == ["mixed", "0.01%", "80.01%", "20%", "20%", "20.01%"]
  expect all_tiles(tab).sum(tile => polygon.area(tile)).is_near(496.68, 0.05)

  tab.type("Family 2", "81")
  expect tab.texts(css(".notice p")) == []
  expect readings(tab) == ["mixed", "0%", "81%", "20%", "20%", "20%"]
}

test "a nudge is told of at every step, and after a reload" {
  tab = open_tab("/")
  tab.type("All together", "0")
  tab.click("Colors")
  tab.reload()
  tab.click(each("Lines", "Colors", "Twirl", "Print"))
  expect tab.is_visible(
    "Three lines met at a point, so all 5 families were nudged by 0.01% of a gap."
  )
}

test "lines that all meet at the hub are nudged alike, and stay symmetric" {
  tab = open_tab("/")
  tab.type("All together", "0")
  expect tab.texts(css(".notice p"))
    == ["Three lines met at a point, so all 5 families were nudged by 0.01% of a gap."]
  expect has_symmetry(tab, 5)
  expect caption(tab) == "{all_tiles(tab).size} diamonds · 5-fold symmetry"
}

test "a finer pattern fits more diamonds on the same ribs" {
  tab = open_tab("/")
  tab.type("Fineness", "20")

  // Ten triangles with sides of 20 make 5 × 400 × sin 36°.
  expect all_tiles(tab).sum(tile => polygon.area(tile)).is_near(1175.57, 0.1)
}

test "only five families whose offsets add up to whole gaps are called a Penrose tiling" {
  tab = open_tab("/")
  tab.type("Family 1", "70")
  expect not tab.has_text(css(".caption"), "Penrose")
  tab.type("Family 2", "70")
  expect tab.has_text(css(".caption"), "a true Penrose tiling")
  tab.click("7 directions")
  tab.type("Family 7", "30")
  expect readings(tab) == ["mixed", "70%", "70%", "20%", "20%", "20%", "70%", "30%"]
  expect not tab.has_text(css(".caption"), "Penrose")
}
