import test_tabs { BoundingBox, css, open_tab }
import ./polygon
import ./testing/geometry { clearance }
import ./testing/reading { all_tiles, at_hub, tiles_of }

with test_tabs

test "the page opens on a whole canopy, with a five-pointed star at its hub" {
  tab = open_tab("/")

  // Ten triangles with sides of 13 make 5 × 169 × sin 36°.
  expect all_tiles(tab).sum(tile => polygon.area(tile)).is_near(496.68, 0.05)
  expect at_hub(all_tiles(tab)) == 5 and at_hub(tiles_of(tab, "A")) == 5
  expect tab.attribute(css(".top-view [data-ink=A]"), "fill") == "#ffc327ff"
}

test "each step fits a phone, with the parasol in sight above the controls" {
  tab = open_tab("/")
  tab.resize(360, 740)
  tab.click("9 directions")
  for step in ["Lines", "Colors", "Twirl", "Print"] {
    tab.click(step)
    if step == "Colors" { tab.click("Ribbon") }
    expect not tab.overflows_horizontally(css("html"))
      and not tab.overflows_horizontally(css(".panel"))
    stage = tab.bounding_box(css(".stage"))
    expect stage.height > 300.0 and not stage.overlaps(tab.bounding_box(css(".controls")))
  }
}

test "nothing that's clicked or typed at random breaks the page" {
  set_time_limit(120s)
  tab = open_tab("/")
  tab.set_frame_rate(4)
  tab.run_random_steps(80)
}

test "the buttons don't cover the news of a nudge on a phone that's on its side" {
  tab = open_tab("/")
  tab.type("All together", "0")
  tab.resize(667, 375)
  expect not tab.bounding_box(css(".notice p")).overlaps(tab.bounding_box(css(".toolbar")))
}

// Rounding can put what fills a box up to half a pixel past its right or its bottom.
fn with_rounding(box: BoundingBox) -> BoundingBox {
  BoundingBox { ..box, width: box.width + 0.5, height: box.height + 0.5 }
}

test "the news of a nudge is in sight and clear of the buttons, in a window of any shape" {
  tab = open_tab("/")
  tab.type("All together", "0")
  for width in [320, 390, 568, 667, 740, 832, 833, 1024, 1280] {
    for height in [320, 375, 640, 1100] {
      // No device is that small both ways.
      if max(width, height) < 568 { continue }
      tab.resize(width, height)
      notice = tab.bounding_box(css(".notice p"))
      stage = tab.bounding_box(css(".stage"))
      expect clearance(notice, within: with_rounding(stage)) >= 0.0
      expect tab.bounding_boxes(css(".stage button")).all(button => not button.overlaps(notice))
    }
  }
}

test "the news of a nudge doesn't cover the caption on an upright phone" {
  (width, height) = each((375, 667), (320, 568))
  tab = open_tab("/")
  tab.resize(width, height)
  tab.click("Penrose")
  tab.type("All together", "0")
  expect tab.texts(css(".caption, .notice p")) == [
    "670 diamonds · 5-fold symmetry",
    "Three lines met at a point, so all 5 families were nudged by 0.01% of a gap.",
  ]
  expect not tab.bounding_box(css(".notice p")).overlaps(tab.bounding_box(css(".caption")))

  tab.finger_down(css(".top-view"), 0.0, 6.0)
  tab.finger_up()
  expect tab.has_text(css(".caption"), "cross to make this")
  expect not tab.bounding_box(css(".notice p")).overlaps(tab.bounding_box(css(".caption")))

  for step in ["Twirl", "Print"] {
    tab.click(step)
    expect not tab.bounding_box(css(".notice p")).overlaps(tab.bounding_box(css(".caption")))
  }
}

// The twirl's parts are named too, since they can be drawn outside its picture.
const pictures = ".top-view, .twirl-view, .twirl-view .brass, .tassel, .wedge-map, .template > *"

test "the caption and the news of a nudge cover nothing, on any tab in a window of any shape" {
  set_time_limit(180s)
  tab = open_tab("/")

  // These make long sentences, and swing the handle as low as it goes.
  tab.click("9 directions")
  tab.type("All together", "0")
  tab.type("Family 9", "37")
  expect tab.has_text(css(".notice"), "families 1, 2, 3, 4, 5, 6, 7 and 8")
  name = each("Lines", "Colors", "Twirl", "Print")
  tab.click(name)
  if name == "Colors" { tab.focus("Point at a diamond with the arrow keys") }
  if name == "Twirl" {
    tab.click("Pause")
    tab.type("Tilt", "55")
  }

  for width in [280, 320, 375, 480, 568, 667, 832, 833, 1024, 1920] {
    for height in [240, 320, 375, 568, 667, 1100] {
      tab.resize(width, height)
      (caption, notice) = (tab.bounding_box(css(".caption")), tab.bounding_box(css(".notice p")))
      (drawn, buttons) =
        (tab.bounding_boxes(css(pictures)), tab.bounding_boxes(css(".stage button")))
      stage = tab.bounding_box(css(".stage"))
      window = BoundingBox { x: 0.0, y: 0.0, width: F64(width), height: F64(height) }
      expect not caption.overlaps(notice)
      for words in [caption, notice] {
        expect clearance(words, within: with_rounding(stage)) >= 0.0
        expect (drawn + buttons).all(it => not it.overlaps(words))

        // A window that's smaller than any phone may have to scroll.
        if height >= 320 and max(width, height) >= 480 {
          expect clearance(words, within: with_rounding(window)) >= 0.0
        }
      }

      // Making room for the words mustn't squeeze out the parasol or the controls.
      expect min(drawn[0].width, drawn[0].height) > 40.0
      expect not tab.overflows_horizontally(css(".panel"))
    }
  }
}
