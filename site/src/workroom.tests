// Follows the colors from the picture of the canopy to what's traced, on paper and in the file.
import test_tabs { BrowserTab, css, open_tab }
import ./point { Point, toward }
import ./polygon
import ./testing/download { Patch, between, downloaded, line_in, lines_in, number_in, patches_in }
import ./testing/driving { open_print, set_frame, set_rib_length }
import ./testing/geometry { distance_from, length_of, place_on, sides_of }
import ./testing/reading { drawn, ink_letters, printed, shapes_in, window_of }

with test_tabs

fn patches(tab: BrowserTab, within: Str) -> List<Patch> {
  ink_letters.flat_map(letter => {
    selector = "{within} [data-ink={letter}]"
    fill = tab.attribute(css(selector), "fill") else panic("{selector} has no color")
    drawn(tab, selector).map(outline => Patch { color: fill.first_bytes(7), outline })
  })
}

// Nothing is as the page opens, and no two wedges are alike. Each takes one sheet. This also
// returns the picture from above, where a rib is 13 long.
fn open_odd_parasol() -> (BrowserTab, List<Patch>) {
  tab = open_tab("/")
  tab.click("7 directions")
  tab.type("Family 2", "47")
  tab.click("Colors")
  tab.click("Ribbon")
  tab.click("Neon")
  tab.click("Print")
  tab.type("Ribs", "6")
  tab.type("Slope", "30")
  set_rib_length(tab, "15")
  tab.click("Lines")
  canopy = patches(tab, ".top-view")
  tab.click("Print")
  (tab, canopy)
}

// Ribs of 150 mm that dip by 30° have their tips 150 cos 30° apart.
const half_hem = 64.952
const height = 135.208

// The patches fill the wedge, and each has the color of its place on the canopy.
fn expect_wedge(flat: [Patch], wedge: Int, canopy: [Patch]) {
  expect flat.sum(it => polygon.area(it.outline)).is_near(half_hem * height, 1.0)
  (first, second) = (toward(F64(wedge) / 6.0) * 13.0, toward(F64(wedge + 1) / 6.0) * 13.0)
  for patch in flat.filter(it => polygon.area(it.outline) > 1.0) {
    middle = polygon.middle(patch.outline)
    (down, across) = (middle.y / height, middle.x / half_hem)
    place = (first * (down + across) + second * (down - across)) / 2.0
    expect canopy.first_where(it => polygon.contains(it.outline, place))?.color == patch.color
  }
}

test "each printed wedge has the colors of its place on the canopy" {
  (tab, canopy) = open_odd_parasol()
  tab.set_printing(true)
  expect tab.texts(css(".sheet h2")) == List.filled_by(6, i => "Wedge {i + 1} · sheet A1")
  for wedge in 0..6 {
    // The guide comes first.
    expect_wedge(patches(tab, ".sheet:nth-of-type({wedge + 2})"), wedge, canopy)
  }
}

test "the SVG file has the templates that are shown, at their real size" {
  tab = open_print()
  tab.type("Allowance", "0")
  tab.click("Download SVG")
  [download] = tab.downloads() else panic("there should be one download")
  file = download.text()
  expect download.name == "parasol-wedges.svg"

  // Two wedges of 243.9 by 401.9, each with 15 all round it.
  expect file.contains(`width="547.8mm" height="431.9mm" viewBox="0 0 547.8 431.9"`)
  expect file.contains("Wedges 1, 3, 5, 7 and 9") and file.contains("Wedges 2, 4, 6, 8 and 10")
  pink = tab.attribute(css(".template [data-ink=B]"), "d") else panic("there's no pink")
  expect file.replace("'", "\"").contains("fill=\"#ff3d7f\" d=\"{pink}\"")
}

test "the SVG file is lettered when the template that's shown is" {
  tab = open_print()
  tab.click("Pale, lettered")
  tab.click("Download SVG")
  expect tab.downloads()[0].text().contains(">A</text>")
}

test "each wedge in the file has the colors of its place on the canopy" {
  (tab, canopy) = open_odd_parasol()
  groups = downloaded(tab)
  expect groups.size == 6
  for wedge, group in groups {
    expect group.contains(">Wedge {wedge + 1}<")
    expect_wedge(patches_in(group), wedge, canopy)
  }

  tab.click("Wedge 4")
  tab.click("Just wedge 4")
  [only] = downloaded(tab) else panic("there should be one template")
  expect only.contains(">Wedge 4<")
  expect_wedge(patches_in(only), 3, canopy)
}

test "the file's wedges have their seam allowance, and 15 mm clear all round" {
  (tab, _) = open_odd_parasol()
  var edge = 0.0
  for group in downloaded(tab) {
    expect line_in(group, "stitching")
      == [Point {}, Point { x: half_hem, y: height }, Point { x: -half_hem, y: height }]
    (low, high) = polygon.bounds(line_in(group, "cutting"))
    expect low.y == -10.0 and high.y.is_near(height + 10.0, 0.001)
    shift = shapes_in(between(group, "translate(", ")"))[0][0]
    expect (shift.x + low.x).is_near(edge + 15.0, 0.01) and (shift.y + low.y).is_near(15.0, 0.01)
    edge = shift.x + high.x + 15.0
  }

  expect between(tab.downloads()[0].text(), "width=\"", "mm") == edge.to_fixed(1)
}

test "in each finish, the file has the letters and the tint of the template that's shown" {
  (tab, _) = open_odd_parasol()
  tab.type("Bow", each("0", "100"))
  tab.click(Finish.all[each(0..Finish.all.size)].label)
  tab.click("Wedge 5")
  group = downloaded(tab)[4]
  letters = group.split_text("<text").list()[1..].filter(it => not it.contains(">Wedge"))
  expect letters.map(it => Text(between(it, ">", "<"))) == tab.texts(css(".template .tracing text"))
  for i, letter in letters {
    shown = css(".template .tracing text:nth-of-type({i + 1})")
    for attribute in ["x", "y", "font-size"] {
      expect number_in(letter, attribute) == tab.attribute(shown, attribute)?.to_float()
    }
  }

  tint = tab.attribute(css(".template .tracing"), "fill-opacity")?.to_float() else 1.0
  expect (tint < 0.5) == not letters.is_empty()
  for patch in group.split_text("<path fill=").list()[1..] {
    expect (number_in(patch, "fill-opacity") else 1.0) == tint
  }
}

// The corners of pieces that are on one side of a template: how far each is along the stitching.
fn corners_on(side: [Point], flat: [Patch]) -> List<F64> {
  // A corner is where two pieces meet, and one piece's own bends aren't corners.
  ends = flat.flat_map(patch => {
    places = patch.outline.map(it => place_on(side, it)).filter(it => it.0 < 0.01).map(it => it.1)
    [places.min(), places.max()].filter_map(it => it)
  })

  var corners = List<F64>()
  for along in ends.sorted() {
    if along > (corners.last() else 0.0) + 0.01 { corners.push(along) }
  }

  corners
}

test "diamonds meet across a bowed seam, on the sheets and in the file" {
  (bow, expected) = each((0, [36.9, 253.1, 469.2]), (100, [32.0, 226.1, 465.0]))
  tab = open_print()
  set_frame(tab, 8, 48, slope: 30, bow: bow)
  groups = downloaded(tab)
  tab.set_printing(true)
  var seams = List<List<F64>>()
  for wedge in [0, 7] {
    pages = printed(tab, wedge, of: 8)
    stitching = drawn(tab, "{pages[0]} .stitching")[0]
    expect stitching == line_in(groups[wedge], "stitching")
    (right, left) = sides_of(stitching)
    side = if wedge == 0 { right } else { left }
    expect length_of(side).is_near(480.0, 0.01)
    seams.push(corners_on(side, pages.flat_map(page => patches(tab, page))))
    seams.push(corners_on(side, patches_in(groups[wedge])))
  }

  for seam in seams {
    // The last is the hem.
    expect seam.size == 12 and seam[11].is_near(480.0, 0.01)
    for i, corner in [seam[0], seam[5], seam[10]] { expect corner.is_near(expected[i], 0.1) }
    for i, corner in seam { expect corner.is_near(seams[0][i], 0.01) }
  }
}

test "the largest bowed template is filled to its sides, and all of it is on its sheets" {
  set_time_limit(120s)
  tab = open_tab("/")
  tab.type("Fineness", "6")
  tab.click("Print")
  set_frame(tab, 5, 120, slope: 35, bow: 100)
  tab.type("Allowance", "25")
  (stitching, cutting) =
    (drawn(tab, ".template .stitching")[0], drawn(tab, ".template .cutting")[0])
  filled = patches(tab, ".template").sum(it => polygon.area(it.outline))
  expect (filled / polygon.area(stitching)).is_near(1.0, 1e-5)
  for stitch in stitching { expect distance_from(cutting, stitch).is_near(25.0, 0.1) }

  tab.set_printing(true)
  var on_paper = 0.0
  for page in printed(tab, 0, of: 1) {
    expect drawn(tab, "{page} .cutting") == [cutting]
    on_paper += polygon.area(polygon.clip(cutting, within: window_of(tab, "{page} svg")) else [])
  }

  expect on_paper.is_near(polygon.area(cutting), 0.01)
}

test "the preview, the sheets and the file have the same notches, where the ribs need them" {
  (bow, label, widths, depths) = each(
    (0, "Full color", [79.5, 159.1, 238.6], [113.2, 226.4, 339.7]),
    (50, "Pale, lettered", [87.0, 169.9, 247.3], [111.8, 224.4, 338.0]),
    (100, "Full color", [91.0, 177.3, 254.4], [111.0, 223.0, 336.6]),
  )
  tab = open_print()
  set_frame(tab, 8, 48, slope: 30, bow: bow)
  tab.click(label)
  shown = drawn(tab, ".template .notches")
  expect shown.size == 6
  for i, pair in shown.chunks(2) {
    expect (pair[0][0].x - pair[1][0].x).is_near(widths[i], 0.15)
    expect pair.all(notch => notch[0].y.is_near(depths[i], 0.15))
    expect pair.all(notch => length_of(notch).is_near(10.0, 0.01))
  }

  (right, left) = sides_of(drawn(tab, ".template .stitching")[0])
  expect [right, left].all(side => length_of(side).is_near(480.0, 0.01))
  if bow == 100 { expect right[right.size - 1].y.is_near(452.3, 0.1) }
  for group in downloaded(tab) { expect lines_in(group, "notches") == shown }
  tab.set_printing(true)
  for page in printed(tab, 7, of: 8) { expect drawn(tab, "{page} .notches") == shown }
}

test "with no allowance there are no notches" {
  tab = open_print()
  tab.type("Bow", each("0", "100"))
  tab.type("Allowance", "0")
  expect tab.count(css(".notches")) == 0 and not downloaded(tab)[0].contains("notches")
}
