// What a touch-up does, where it shows, and what it outlasts.
import json
import test_tabs { BrowserTab, css, open_tab }
import ./canopy { grow }
import ./coloring { Scheme }
import ./design { Design, Lines }
import ./point { Point }
import ./testing/download { between, downloaded, number_in, patches_in }
import ./testing/driving {
  click_template, copied_address, key_counts, old_design, open_eight_ribs, open_print,
  open_touched_up, set_rib_length, untouched_key,
}
import ./testing/geometry { encloses }
import ./testing/reading { caption, drawn, ink_at, printed, template_name, tiles_of }
import ./touch_ups { TouchUps }

with test_tabs

test "a piece goes round the inks, a step at a time, until it's no touch-up" {
  set_time_limit(120s)
  tab = open_eight_ribs()
  expect tab.has_text(css(".caption"), "click or tap a piece")
  expect key_counts(tab) == untouched_key and not tab.is_visible("Clear touch-ups")
  click_template(tab, 78.0, 268.0, times: 3)
  expect ink_at(tab, 78.0, 268.0) == "D" and tab.is_visible("Clear touch-ups")

  tab.click("Colors")
  expect caption(tab).starts_with("652 diamonds")
  expect tab.texts(css(".panel .key li"))[3] == "D Touch-ups 1 diamond, 0%"
  tab.type("Color D", "#123456")
  expect tab.attribute(css(".top-view [data-ink=D]"), "fill") == "#123456ff"
  expect tiles_of(tab, "D").size == 1

  tab.click("Print")
  click_template(tab, 78.0, 268.0, times: 2)
  expect ink_at(tab, 78.0, 268.0) == "A" and key_counts(tab) == untouched_key
  expect not tab.is_visible("Clear touch-ups")
  for ink in ["E", "D"] {
    tab.click("Undo")
    expect ink_at(tab, 78.0, 268.0) == ink
  }
}

test "on a shared template it's the picked wedge that changes, and it stays under the finger" {
  set_time_limit(120s)
  tab = open_print()
  tab.resize(320, 568)
  tab.press_in("Wedge 3", "enter")
  expect template_name(tab) == "Wedges 1, 3, 5, 7 and 9" and ink_at(tab, 40.0, 342.0) == "E"
  picture = tab.bounding_box(css(".template svg"))
  for ink in ["A", "B"] {
    tab.finger_down(css(".template svg"), 40.0, 342.0)
    tab.finger_up()
    expect template_name(tab) == "Wedge 3" and ink_at(tab, 40.0, 342.0) == ink
    expect tab.bounding_box(css(".template svg")) == picture
  }

  tab.press_in("Wedge 1", "enter")
  expect template_name(tab) == "Wedges 1, 5, 7 and 9" and ink_at(tab, 40.0, 342.0) == "E"
  expect tab.is_visible("Print 13 pages")
}

test "a diamond that's split by a seam is touched up on both wedges, and counted once" {
  set_time_limit(120s)
  tab = open_eight_ribs()
  click_template(tab, 0.0, 12.0, times: 3)
  expect key_counts(tab) == "146 A, 120 B, 261 C, 1 D, 124 E"
  expect List.filled_by(8, i => drawn(tab, "[aria-label='Wedge {i + 1}'] [data-ink=D]").size)
    == [1, 1, 0, 0, 0, 0, 0, 0]
}

test "the 101st is refused with a reason, though the others are beyond the hem" {
  set_time_limit(120s)
  var touch_ups = TouchUps()
  for tile in grow(:five, [20, 20, 20, 20, 20], 20, 10).tiles
      .sorted_by(it => -it.origin.length())[..99] {
    _ = touch_ups.advance(tile.crossing, usual: :c)
  }

  tab = open_tab("/?design={json.encode(Design { touch_ups }).percent_encode()}")
  tab.click("Print")
  click_template(tab, 40.0, 342.0)
  refusal = "A design can have 100 touch-ups"
  expect ink_at(tab, 40.0, 342.0) == "A" and not tab.has_text(css("body"), refusal)
  click_template(tab, 0.0, 12.0)
  expect ink_at(tab, 0.0, 12.0) == "A" and tab.has_text(css("body"), refusal)

  // Web servers often refuse an address of over 8 KB.
  expect copied_address(tab).size < 4500

  // One that's there can still change, and the refusal was no step.
  click_template(tab, 40.0, 342.0)
  for ink in ["B", "A", "E"] {
    expect ink_at(tab, 40.0, 342.0) == ink
    tab.click("Undo")
  }
}

test "a touched-up piece has its new ink in the preview, on the sheets and in the file" {
  set_time_limit(120s)
  tab = open_eight_ribs()
  is_pale = each(false, true)
  if is_pale { tab.click("Pale, lettered") }
  expect ink_at(tab, 78.0, 268.0) == "A"
  click_template(tab, 78.0, 268.0)
  expect ink_at(tab, 78.0, 268.0) == "B" and key_counts(tab) == "146 A, 121 B, 261 C, 124 E"
  expect tab.is_visible("Print 49 pages")

  group = downloaded(tab)[0]
  [patch] = patches_in(group).filter(it => encloses(it.outline, Point { x: 78.0, y: 268.0 }))
    else panic("one piece is there")
  expect patch.color == "#ff3d7f"
  letters = group.split_text("<text").list()[1..].filter(tag => {
    encloses(patch.outline, Point {
      x: number_in(tag, "x") else 0.0,
      y: number_in(tag, "y") else 0.0,
    })
  })

  expect letters.map(it => Text(between(it, ">", "<"))).join("") == if is_pale { "B" } else { "" }

  tab.set_printing(true)
  expect Set.of(printed(tab, 0, of: 8).map(page => ink_at(tab, 78.0, 268.0, within: page)))
    == Set.of(["", "B"])
}

// From the hub outward. At Fineness 13 there are two to a diamond's side.
fn ring_colors(tab: BrowserTab) -> List<Text?> {
  List.filled_by(26, i => tab.attribute(css(".rings circle:nth-of-type({26 - i})"), "fill"))
}

test "a touch-up twirls on its wedge, and tints just the rings that it passes through" {
  set_time_limit(120s)
  tab = open_touched_up()
  tab.set_frame_rate(4)
  tab.click("Twirl")
  tab.click("Pause")
  expect List.filled_by(8, i => drawn(tab, "[data-wedge='{i + 1}'] [data-ink=D]").size)
    == [1, 0, 0, 0, 0, 0, 0, 0]
  touched = ring_colors(tab)
  for _ in 0..3 { tab.click("Undo") }
  plain = ring_colors(tab)
  changed = List.filled_by(26, i => i).filter(i => plain[i] != touched[i])

  // The diamond's middle is about 7.3 sides from the hub.
  expect changed.has(14) and changed.all(ring => 12 <= ring <= 16)
}

fn set_fineness(tab: BrowserTab, fineness: Str) {
  tab.click("Lines")
  tab.type("Fineness", fineness)
  tab.click("Print")
}

fn expect_only_d_at(tab: BrowserTab, x: F64, y: F64) {
  expect ink_at(tab, x, y) == "D" and drawn(tab, ".template [data-ink=D]").size == 1
  expect key_counts(tab).contains(", 1 D, ")
}

test "a touch-up stays on its diamond when the frame, the allowance or Fineness changes" {
  set_time_limit(120s)
  tab = open_touched_up()
  for (slider, to, x, y) in [
    ("Bow", "100", 78.0, 239.0), ("Ribs", "7", 90.0, 265.0), ("Allowance", "0", 78.0, 268.0),
  ] {
    tab.type(slider, to)
    expect_only_d_at(tab, x, y)
    tab.click("Undo")
  }

  set_fineness(tab, "20")
  expect_only_d_at(tab, 51.0, 174.0)
  set_fineness(tab, "6")
  expect not key_counts(tab).contains("D") and tab.is_visible("Clear touch-ups")
  tab.reload()
  set_fineness(tab, "13")
  expect_only_d_at(tab, 78.0, 268.0)
  set_rib_length(tab, "24")
  expect_only_d_at(tab, 39.0, 134.0)
}

test "a touch-up goes with its diamond when Fineness brings a nudge that moves it" {
  set_time_limit(120s)
  lines = Lines { directions: :seven, offsets: [29, 46, 48, 3, 61, 78, 84] }
  design = Design { lines, radius: 18, scheme: Scheme { mode: :shape } }
  tab = open_tab("/?design={json.encode(design).percent_encode()}")
  tab.click("Print")
  tab.press_in("Wedge 5", "enter")
  click_template(tab, 37.0, 168.0, times: 3)
  expect ink_at(tab, 37.0, 168.0) == "E" and drawn(tab, "[aria-label='Wedge 4'] [data-ink=E]") == []

  // With no nudge, it would only have shrunk toward the hub.
  set_fineness(tab, "19")
  expect ink_at(tab, 35.0, 159.0) != "E" and ink_at(tab, 37.0, 135.0) == "E"
  expect drawn(tab, "[aria-label='Wedge 4'] [data-ink=E]").size == 1
}

test "a touch-up keeps its ink when the coloring or the palette changes" {
  set_time_limit(120s)
  tab = open_touched_up()
  tab.click("Colors")
  tab.click("Shape")
  tab.click("Neon")
  expect key_counts(tab) == "253 A, 398 B, 1 D" and ink_at(tab, 78.0, 268.0) == "D"
}

test "a touch-up outlasts a coloring that would give it the same ink anyway" {
  set_time_limit(120s)
  tab = open_touched_up()
  for _ in 0..2 { tab.click("Undo") }
  tab.click("Colors")
  tab.click("Shape")
  expect key_counts(tab) == "253 A, 399 B"
  tab.click("Colors")
  tab.click("Star")
  expect key_counts(tab) == "146 A, 121 B, 261 C, 124 E"
}

test "touch-ups are saved and linked, and are cleared in one step" {
  set_time_limit(120s)
  tab = open_eight_ribs()
  click_template(tab, 78.0, 268.0, times: 3)
  expect ink_at(tab, -73.0, 282.0) == "B"
  click_template(tab, -73.0, 282.0)
  touched = "146 A, 119 B, 262 C, 1 D, 124 E"
  expect ink_at(tab, -73.0, 282.0) == "C" and key_counts(tab) == touched
  expect key_counts(open_tab(copied_address(tab), browser: "friend")) == touched
  tab.reload()
  expect key_counts(tab) == touched

  tab.click("Clear touch-ups")
  expect key_counts(tab) == untouched_key and not tab.is_visible("Clear touch-ups")
  tab.click("Undo")
  expect key_counts(tab) == touched
}

fn with_touch_ups(rows: Str) -> Text {
  design = old_design.replace(`"radius"`, "\"touch_ups\":\{\"list\":[{rows}]},\"radius\"")
  "/?design={design.percent_encode()}"
}

test "an old link has no touch-ups, whatever one's own design has" {
  tab = open_tab(with_touch_ups(`[0,0,1,0,"e"]`))
  tab.type("Fineness", "13")
  expect tiles_of(tab, "E").size == 1
  tab.visit("/?design={old_design.percent_encode()}")
  expect tiles_of(tab, "E").is_empty()
  tab.click("Print")
  expect not tab.is_visible("Clear touch-ups")
}

test "a link with too many touch-ups, two on one diamond or an unknown ink is refused" {
  tab = open_tab(
    with_touch_ups(
      each(
        List.filled_by(101, i => "[0,0,1,{i},\"e\"]").join(","),
        `[0,0,1,0,"e"],[0,0,1,0,"d"]`,
        `[0,0,1,0,"f"]`,
        `[0,0,1]`,
      )
    )
  )
  expect tab.is_visible("That link's design couldn't be read.") and tab.value("Fineness") == "13"
}

test "a link's touch-up on lines that aren't there shows nowhere" {
  tab = open_tab(with_touch_ups(`[0,9000000000000,40,-9000000000000,"e"]`))
  expect tab.value("Fineness") == "12" and tiles_of(tab, "E").is_empty()
}
