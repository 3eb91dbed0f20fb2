// A sheet's name and the letters that it mustn't hide, as the browser lays them out.
import json
import random
import test_tabs { BoundingBox, BrowserTab, css, open_tab }
import ./design { Design }
import ./frame { Frame, Tenths }
import ./point { Point }
import ./starters { Starter }
import ./testing/driving { open_print, set_rib_length }
import ./testing/geometry { clearance }
import ./testing/reading { pixels_a_millimeter, window_of }

with test_tabs

fn open_pale(design: Design) -> BrowserTab {
  tab = open_tab("/?design={json.encode(design).percent_encode()}")
  tab.click("Print")
  tab.click("Pale, lettered")
  tab
}

fn grown(box: BoundingBox, by: F64) -> BoundingBox {
  BoundingBox {
    x: box.x - by,
    y: box.y - by,
    width: box.width + 2.0 * by,
    height: box.height + 2.0 * by,
  }
}

fn letters_in(tab: BrowserTab, within: Str) -> List<BoundingBox> {
  letters = css("{within} .tracing text")
  if tab.count(letters) == 0 { [] } else { tab.bounding_boxes(letters) }
}

// The guide is page 1. A name has half a millimeter of white round it.
fn expect_clear_name(tab: BrowserTab, page: Int) {
  sheet = ".sheet:nth-of-type({page})"
  name = grown(tab.bounding_box(css("{sheet} .sheet-name")), by: 0.5 * pixels_a_millimeter)
  expect clearance(name, within: tab.bounding_box(css("{sheet} svg"))) > 0.0
  expect letters_in(tab, sheet).filter(it => it.overlaps(name)) == []
}

test "a sheet that's been trimmed to its frame still says which it is" {
  tab = open_print()
  tab.set_printing(true)
  expect tab.texts(css(".sheet:nth-of-type(7) svg text")) == ["Wedges 2, 4, 6, 8 and 10 · A2"]
}

test "every sheet is named inside its frame, whatever the size of the parasol" {
  // These take one column of sheets with the longest names, two columns, and three.
  (ribs, rib_length) = each(("18", "30"), ("7", "30"), ("9", "70"))
  tab = open_tab("/")
  tab.click("9 directions")
  tab.click("Print")
  tab.type("Ribs", ribs)
  set_rib_length(tab, rib_length)
  tab.set_printing(true)
  headings = tab.texts(css(".sheet h2"))
  expect tab.texts(css(".sheet svg text")) == headings.map(it => it.replace("sheet ", ""))
  frames = tab.bounding_boxes(css(".sheet svg"))
  for i, name in tab.bounding_boxes(css(".sheet svg text")) {
    expect clearance(name, within: frames[i]) > 0.0
    expect name.height / pixels_a_millimeter > 2.5
  }
}

test "the names on a pale Dahlia's sheets hide neither the A nor the C" {
  set_time_limit(120s)
  frame = Frame { ribs: 8, rib_length: 60, slope: 30, bow: 60 }
  tab = open_pale(Starter.dahlia.applied_to(Design { frame }))
  expect tab.is_visible("Print 37 pages")
  tab.set_printing(true)
  for (heading, letter, x, y) in [
    ("Wedges 2 and 6 · sheet B2", "A", -86.0, 230.0),
    ("Wedges 1 and 5 · sheet C2", "C", -91.0, 461.0),
  ] {
    page = 2 + (tab.texts(css(".sheet h2")).find(heading) else panic("there's no {heading}"))
    sheet = ".sheet:nth-of-type({page})"
    (corner, paper) = (window_of(tab, "{sheet} svg")[0], tab.bounding_box(css("{sheet} svg")))
    place = (Point { x, y } - corner) * pixels_a_millimeter
    spot = BoundingBox { x: paper.x + place.x, y: paper.y + place.y, width: 1.0, height: 1.0 }
    at = letters_in(tab, sheet).find_where(it => it.overlaps(spot)) else panic("no letter is there")
    expect tab.texts(css("{sheet} .tracing text"))[at] == letter
    expect_clear_name(tab, page)
  }
}

// These are large enough for a sheet's corners to be on the cloth. The first is very crowded, and
// the second has long names.
fn draw_design(seed: Int) -> Design {
  var rng = random.new(seed)
  starter = Starter.all[rng.below(Starter.all.size)]
  frame = Frame {
    ribs: 5 + rng.below(6),
    rib_length: Tenths.units(450 + rng.below(300)),
    slope: rng.below(36),
    bow: 5 * rng.below(21),
  }

  match seed {
    0 => Design {
      ..Starter.plume.applied_to(Design {}),
      radius: 20,
      frame: Frame { ribs: 5, rib_length: 47, slope: 0 },
    }
    1 => Starter.sparkler.applied_to(Design {
      frame: Frame { ribs: 18, rib_length: 53 },
      allowance: 0,
    })
    else => Design { ..starter.applied_to(Design { frame }), radius: 10 + rng.below(11) }
  }
}

test "every printed sheet has its name inside its frame, and clear of every letter" {
  set_time_limit(180s)
  tab = open_pale(draw_design(each(0..6)))
  tab.click("Just wedge 1")
  tab.set_printing(true)
  for page in 0..tab.count(css(".sheet")) { expect_clear_name(tab, 2 + page) }
}

test "in the preview too, each sheet has its name, and none is drawn over a letter" {
  set_time_limit(180s)
  tab = open_pale(draw_design(each(0..6)))

  // A text's box is rounded to whole pixels, so they have to be small.
  tab.resize(4000, 2400)
  papers = tab.bounding_boxes(css(".template .paper"))
  names = tab.bounding_boxes(css(".template .sheet-name"))
  expect names.size == papers.size
  expect papers.all(paper => names.any(it => clearance(it, within: paper) > 0.0))

  // What's later in a drawing is on top.
  letters = letters_in(tab, ".template")
  for name in tab.bounding_boxes(css(".template .tracing ~ .sheet-name")) {
    expect letters.filter(it => it.overlaps(grown(name, by: 2.0 * papers[0].width / 186.0))) == []
  }
}

fn letter_at(middle: Point) -> Letter { Letter { tile: 0, text: "A", middle, size: 6.0 } }

test "a name keeps to its corner unless a letter is there, and gives way if there's no room" {
  sheet = Sheet { row: 2, column: 2, corner: Point { y: 225.0 } }
  (style, corner) =
    each((Style.printed, Point { x: 183.0, y: 230.0 }), (Style.preview, Point { x: 6.0, y: 241.0 }))
  usual = place("B2", sheet, style, [letter_at(Point { x: 90.0, y: 230.0 })])
  moved = place("B2", sheet, style, [letter_at(corner)])
  expect usual.at == corner and usual.has_room
  expect moved.at.y == corner.y and 3.0 < (moved.at - corner).length() < 9.0 and moved.has_room

  all_over = List.filled_by(24 * 30, i => {
    letter_at(sheet.corner + Point { x: F64(i % 24), y: F64(i / 24) } * 8.0)
  })

  expect place("B2", sheet, style, all_over) == Name { ..usual, has_room: false }
}
