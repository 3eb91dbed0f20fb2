import test_tabs { css, open_tab }
import ./polygon
import ./testing/driving { open_print, set_frame, set_rib_length }
import ./testing/reading { drawn, pixels_a_millimeter, window_of }

with test_tabs

test "the printout has the pages that the button promises" {
  tab = open_print()
  expect tab.texts(css(".paper-needed")) == [
    "2 templates of 4 sheets, and a guide. Wedges that are alike share a template. Print at 100%, on A4 or Letter.",
  ]
  expect tab.is_visible("Print 9 pages") and not tab.is_visible(css(".guide"))
  tab.set_printing(true)
  expect tab.is_visible(css(".guide")) and not tab.is_visible(css(".stage"))
  expect tab.texts(css(".particulars")) == [
    "10 ribs of 42.0 cm, 24.4 cm from tip to tip, with 10 mm of seam allowance. The bow is 0%, and the mid-rib gap is 12.2 cm.",
  ]
  expect tab.texts(css(".sheet h2"))
    == ["1, 3, 5, 7 and 9", "2, 4, 6, 8 and 10"].flat_map(wedges => {
      ["A1", "A2", "B1", "B2"].map(name => "Wedges {wedges} · sheet {name}")
    })
}

test "one wedge can be printed again by itself" {
  tab = open_print()
  set_rib_length(tab, "15")
  tab.type("Ribs", "8")
  expect tab.is_visible("Print 9 pages")
  tab.click("Wedge 6")
  tab.click("Just wedge 6")
  expect tab.is_visible("Print 2 pages")
  tab.set_printing(true)
  expect tab.texts(css(".sheet h2")) == ["Wedge 6 · sheet A1"]
}

test "the browser's own Print works from any tab, at the real size" {
  tab = open_tab("/")
  tab.set_printing(true)
  expect tab.count(css(".sheet")) == 8
  for ruler in tab.bounding_boxes(css(".ruler")) {
    expect (ruler.width / pixels_a_millimeter).is_near(50.0, 0.05)
  }

  for drawing in tab.bounding_boxes(css(".sheet svg")) {
    expect (drawing.width / pixels_a_millimeter).is_near(186.0, 0.05)
    expect (drawing.height / pixels_a_millimeter).is_near(236.0, 0.05)
  }

  expect tab.attribute(css(".sheet:nth-of-type(5) svg"), "viewBox") == "0 225 186 236"

  // US Letter is the shorter paper, with 259 mm between its margins.
  for page in tab.bounding_boxes(css(".printout section")) {
    expect page.height / pixels_a_millimeter < 255.0
  }

  tab.set_printing(false)
  expect tab.count(css(".sheet")) == 0 and tab.is_visible(css(".stage"))
}

test "a template's sheets hold all of each of its inks between them" {
  tab = open_print()
  tab.type("Bow", each("0", "100"))
  tab.click("Wedge 2")
  for letter in ["A", "B", "C", "E"] {
    var printed = 0.0

    // The guide and the first template come before it.
    for page in 6..=9 {
      window = window_of(tab, ".sheet:nth-of-type({page}) svg")
      pieces = drawn(tab, ".sheet:nth-of-type({page}) [data-ink={letter}]")
      printed += pieces
        .filter_map(it => polygon.clip(it, within: window))
        .sum(it => polygon.area(it))
    }

    expect printed.is_near(
      drawn(tab, ".template [data-ink={letter}]").sum(it => polygon.area(it)),
      1.0,
    )
  }
}

test "the guide has the same color key as the page" {
  tab = open_tab("/")
  tab.click("Colors")
  amounts = tab.texts(css(".amount"))
  tab.set_printing(true)
  expect tab.texts(css(".guide .key b")) == ["A", "B", "C", "E"]
  expect tab.texts(css(".guide .key b + span"))[1] == "6-pointed stars (#ff3d7f)"
  expect tab.texts(css(".guide .amount")) == amounts
}

test "the guide gives the bow and the mid-rib gap, tells of any notches, and fits its page" {
  tab = open_tab("/")

  // Its key has all five inks.
  tab.click("Sparkler")
  tab.click("Print")
  set_frame(tab, 8, 48, slope: 30, bow: 60)
  allowance = each("10", "0")
  tab.type("Allowance", allowance)
  tab.set_printing(true)
  expect tab.has_text(css(".particulars"), "The bow is 60%, and the mid-rib gap is 17.2 cm.")
  expect tab.has_text(css(".guide ol"), "Match the notches") == (allowance != "0")
  expect tab.bounding_box(css(".guide")).height / pixels_a_millimeter < 255.0
}

test "the guide numbers the wedges clockwise from the top" {
  tab = open_print()
  tab.type("Ribs", "6")
  tab.set_printing(true)
  expect tab.texts(css(".guide .wedge-number")) == ["1", "2", "3", "4", "5", "6"]
  places = tab.bounding_boxes(css(".guide .wedge-number"))
  expect places[0].x > places[5].x and places[0].y < places[1].y < places[2].y
}
