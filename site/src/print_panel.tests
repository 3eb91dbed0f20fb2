import test_tabs { BrowserTab, css }
import ./point { Point }
import ./polygon
import ./testing/driving { open_print, set_frame, set_rib_length }
import ./testing/reading { drawn, measurements, template_name }

with test_tabs

test "the measurements and the template follow the frame" {
  tab = open_print()
  set_rib_length(tab, "50")
  tab.type("Ribs", "6")
  tab.type("Slope", "30")
  tab.type("Allowance", "15")

  // The tips are 50 cos 30° from the shaft, and in a hexagon that's also their distance apart.
  expect measurements(tab) == ["43.3 cm", "45.1 cm", "86.6 cm", "21.7 cm"]
  stitching = drawn(tab, ".template .stitching")[0]
  expect stitching
    == [Point {}, Point { x: 216.506, y: 450.694 }, Point { x: -216.506, y: 450.694 }]
  expect drawn(tab, ".template .cutting")[0].map(it => it.y) == [-15.0, 465.694, 465.694, -15.0]
}

test "the measurements of bowed frames" {
  tab = open_print()
  for (ribs, rib_length, slope, bow, expected) in [
    (8, 48, 30, 0, "31.8 cm, 45.3 cm, 83.1 cm, 15.9 cm"),
    (8, 48, 30, 50, "31.8 cm, 45.3 cm, 83.1 cm, 17.0 cm"),
    (8, 48, 30, 100, "31.8 cm, 45.2 cm, 83.1 cm, 17.7 cm"),
    (8, 48, 0, 0, "36.7 cm, 44.3 cm, 96.0 cm, 18.4 cm"),
    (8, 48, 0, 100, "36.7 cm, 44.3 cm, 96.0 cm, 18.4 cm"),
    (5, 120, 35, 100, "115.6 cm, 104.4 cm, 196.6 cm, 67.2 cm"),
  ] {
    set_frame(tab, ribs, rib_length, slope, bow)
    expect measurements(tab).join(", ") == expected
  }
}

test "a rib can be measured to the millimeter, and is kept" {
  tab = open_print()
  set_rib_length(tab, "42.5")
  tab.type("Slope", "0")
  tab.reload()
  tab.click("Print")
  expect measurements(tab) == ["26.3 cm", "40.4 cm", "85.0 cm", "13.1 cm"]
}

test "a rib length that can't be used changes nothing" {
  tab = open_print()
  set_rib_length(tab, each("", "0", "9", "121", "4x", "-42"))
  expect measurements(tab) == ["24.4 cm", "40.2 cm", "78.9 cm", "12.2 cm"]
}

test "a rib that's too long is explained, and stays in the field to be put right" {
  tab = open_print()
  set_rib_length(tab, "420")
  expect tab.is_visible("Enter 10 to 120 cm, such as 48.5.") and tab.value("Rib length") == "420"
}

test "picking a wedge shows its template, and names the wedges that share it" {
  tab = open_print()
  expect template_name(tab) == "Wedges 1, 3, 5, 7 and 9"
  first = drawn(tab, ".template [data-ink=A]")
  tab.press_in("Wedge 4", "enter")
  expect template_name(tab) == "Wedges 2, 4, 6, 8 and 10" and tab.count(css(".alike")) == 5
  expect drawn(tab, ".template [data-ink=A]") != first
}

test "a template has the colors of its wedge on the map" {
  tab = open_print()
  tab.type("Ribs", "8")
  tab.press_in("Wedge 3", "space")
  expect template_name(tab) == "Wedge 3"
  expect shares(tab, ".template") == shares(tab, "[aria-label='Wedge 3']")
  expect shares(tab, ".template") != shares(tab, "[aria-label='Wedge 2']")
}

// What percent of a drawing each ink covers.
fn shares(tab: BrowserTab, selector: Str) -> List<Text> {
  areas = ["A", "B", "C", "E"].map(
    letter => drawn(tab, "{selector} [data-ink={letter}]").sum(it => polygon.area(it))
  )
  areas.map(area => (100.0 * area / areas.sum()).to_fixed(0))
}

test "when the picked wedge goes with its rib, the first is shown" {
  tab = open_print()
  tab.press_in("Wedge 10", "enter")
  tab.type("Ribs", "6")
  expect template_name(tab) == "Wedge 1"
}

test "on a pale template, each letter is inside a piece of that ink" {
  tab = open_print()
  expect tab.count(css(".template .tracing text")) == 0
  tab.click("Pale, lettered")
  letters = tab.texts(css(".template .tracing text"))
  expect letters.size > 60
  for i, letter in letters {
    label = css(".template .tracing text:nth-of-type({i + 1})")
    [x, y] =
      ["x", "y"].filter_map(name => tab.attribute(label, name)?.to_float()) else panic("no place")
    expect drawn(tab, ".template [data-ink={letter}]")
      .any(it => polygon.contains(it, Point { x, y }))
  }
}

test "the SVG file has the templates that are shown, at their real size" {
  tab = open_print()
  tab.type("Allowance", "0")
  tab.click("Download SVG")
  [download] = tab.downloads() else panic("there should be one download")
  file = download.text()
  expect download.name == "parasol-wedges.svg"

  // Two wedges of 243.9 by 401.9, each with 15 all round it.
  expect file.contains(`width="547.8mm" height="431.9mm" viewBox="0 0 547.8 431.9"`)
  expect file.contains("Wedges 1, 3, 5, 7 and 9") and file.contains("Wedges 2, 4, 6, 8 and 10")
  pink = tab.attribute(css(".template [data-ink=B]"), "d") else panic("there's no pink")
  expect file.replace("'", "\"").contains("fill=\"#ff3d7f\" d=\"{pink}\"")
}

test "the SVG file is lettered when the template that's shown is" {
  tab = open_print()
  tab.click("Pale, lettered")
  tab.click("Download SVG")
  expect tab.downloads()[0].text().contains(">A</text>")
}
