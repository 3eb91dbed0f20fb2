// How the page fits its window, and where the caption and the news of a nudge lie.
import test_tabs { BoundingBox, BrowserTab, css, open_tab }
import ./testing/geometry { clearance }

with test_tabs

test "each step fits a phone, with the parasol in sight above the controls" {
  tab = open_tab("/")
  tab.resize(360, 740)
  tab.click("9 directions")
  for step in ["Lines", "Colors", "Twirl", "Print"] {
    tab.click(step)
    if step == "Colors" { tab.click("Ribbon") }
    expect not tab.overflows_horizontally(css("html"))
      and not tab.overflows_horizontally(css(".panel"))
    stage = tab.bounding_box(css(".stage"))
    expect stage.height > 300.0 and not stage.overlaps(tab.bounding_box(css(".controls")))
  }
}

// Rounding can put what fills a box up to half a pixel past its right or its bottom.
fn with_rounding(box: BoundingBox) -> BoundingBox {
  BoundingBox { ..box, width: box.width + 0.5, height: box.height + 0.5 }
}

// The twirl's parts are named too, since they can be drawn outside its picture.
const pictures = ".top-view, .twirl-view, .twirl-view .brass, .tassel, .wedge-map, .template > *"

fn expect_clear_words(tab: BrowserTab, width: Int, height: Int) {
  tab.resize(width, height)
  (caption, notice) = (tab.bounding_box(css(".caption")), tab.bounding_box(css(".notice p")))
  drawn = tab.bounding_boxes(css(pictures))
  buttons = tab.bounding_boxes(css(".stage button, .toolbar"))
  stage = tab.bounding_box(css(".stage"))
  window = BoundingBox { x: 0.0, y: 0.0, width: F64(width), height: F64(height) }
  expect not caption.overlaps(notice)
  for words in [caption, notice] {
    expect clearance(words, within: with_rounding(stage)) >= 0.0
    expect (drawn + buttons).all(it => not it.overlaps(words))

    // A window that's smaller than any phone may have to scroll.
    if height >= 320 and max(width, height) >= 480 {
      expect clearance(words, within: with_rounding(window)) >= 0.0
    }
  }

  // Making room for the words mustn't squeeze out the parasol or the controls.
  expect min(drawn[0].width, drawn[0].height) > 40.0
  expect not tab.overflows_horizontally(css(".panel"))
}

test "the caption and the news of a nudge cover nothing, on any tab in a window of any shape" {
  set_time_limit(180s)
  (name, is_news_long) =
    each(("Lines", false), ("Lines", true), ("Colors", true), ("Twirl", true), ("Print", true))
  tab = open_tab("/")
  tab.type("All together", "0")
  if is_news_long {
    tab.click("9 directions")
    tab.type("Family 9", "37")
    expect tab.has_text(css(".notice"), "families 1, 2, 3, 4, 5, 6, 7 and 8")
  }

  // These make a long caption, and swing the handle as low as it goes.
  tab.click(name)
  if name == "Colors" { tab.focus("Point at a diamond with the arrow keys") }
  if name == "Twirl" {
    tab.click("Pause")
    tab.type("Tilt", "55")
  }

  for width in [280, 320, 375, 390, 480, 568, 667, 740, 832, 833, 1024, 1280, 1920] {
    for height in [240, 320, 375, 568, 640, 667, 1100] { expect_clear_words(tab, width, height) }
  }
}

test "they cover nothing on an upright phone as a tap or another step changes the caption" {
  (width, height) = each((375, 667), (320, 568))
  tab = open_tab("/")
  tab.resize(width, height)
  tab.click("Penrose")
  tab.type("All together", "0")
  expect tab.texts(css(".caption, .notice p")) == [
    "670 diamonds · 5-fold symmetry",
    "Three lines met at a point, so all 5 families were nudged by 0.01% of a gap.",
  ]
  expect_clear_words(tab, width, height)

  tab.finger_down(css(".top-view"), 0.0, 6.0)
  tab.finger_up()
  expect tab.has_text(css(".caption"), "cross to make this")
  expect_clear_words(tab, width, height)

  for step in ["Twirl", "Print"] {
    tab.click(step)
    expect_clear_words(tab, width, height)
  }
}
