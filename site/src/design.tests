// The bow and the touch-ups are part of the design, wherever that goes.
import test_tabs { BrowserTab, css, open_blank_tab, open_tab }
import ./testing/driving {
  copied_address, drag_slider, key_counts, open_print, open_touched_up, set_frame, set_rib_length,
}
import ./testing/reading { drawn, ink_at, ink_letters, measurements, tiles_of }

with test_tabs

// As the page wrote it before there was a bow.
const old_design = """
  \{"lines":\{"directions":"seven","offsets":[50,50,50,50,50,50,50]},"radius":12,"frame":\{"ribs":14,"rib_length":55.0,"slope":25},"allowance":10,"scheme":\{"mode":"shape","ribbon_spacing":3,"plain_families":[]},"palette":\{"colors":["#fff1d0","#ffb02e","#e8304a","#ff8fa8","#7d0f2b"]}}
  """

fn open_bowed() -> BrowserTab {
  tab = open_print()
  set_frame(tab, 8, 48, slope: 30, bow: 60)
  tab.click("Lines")
  tab
}

// The ribs, the slope and the bow.
fn frame_of(tab: BrowserTab) -> List<Text> {
  tab.click("Print")
  values = ["Ribs", "Slope", "Bow"].map(slider => tab.value(slider))
  tab.click("Lines")
  values
}

test "Bow is under Slope on both tabs, and goes from 0% to 100% in steps of 5" {
  tab = open_tab("/")
  tab.click(each("Twirl", "Print"))
  expect tab.texts(css(".sliders .slider")).last() == "Bow 0%"
  expect ["min", "max", "step"].filter_map(it => tab.attribute("Bow", it)) == ["0", "100", "5"]
  tab.press_in("Slope", "tab")
  expect tab.is_focused("Bow")
}

test "one drag of Bow is one step" {
  tab = open_print()
  set_frame(tab, 8, 48, slope: 30, bow: 0)
  drag_slider(tab, "Bow", through: [22.0, 41.0, 61.0])
  tab.click("Undo")
  expect frame_of(tab) == ["8", "30", "0"]
  tab.click("Redo")
  expect frame_of(tab) == ["8", "30", "60"]
}

test "the bow outlasts a pattern, a surprise and a reload, and goes in a link" {
  tab = open_bowed()
  tab.click("Surprise me")
  tab.click("Dahlia")
  tab.reload()
  for it in [tab, open_tab(copied_address(tab), browser: "friend")] {
    it.click("Print")
    expect it.value("Bow") == "60" and measurements(it)[3] == "17.2 cm"
  }
}

test "an old link has no bow, and the bowed design that it replaces comes back with its own" {
  set_time_limit(120s)
  tab = open_bowed()
  tab.visit("/?design={old_design.percent_encode()}")
  expect frame_of(tab) == ["14", "25", "0"]
  tab.type("Fineness", "13")
  tab.click("8 ribs, 48.0 cm, 60% bow")
  expect frame_of(tab) == ["8", "30", "60"]
}

test "an old saved design and an old earlier one open with no bow" {
  set_time_limit(120s)
  tab = open_blank_tab()
  tab.store(:local, "design", old_design)
  tab.store(:local, "earlier", "\{\"designs\":[{old_design.replace(`"ribs":14`, `"ribs":7`)}]}")
  tab.visit("/")
  expect frame_of(tab) == ["14", "25", "0"]
  tab.click("7 ribs, 55.0 cm")
  expect frame_of(tab) == ["7", "25", "0"]
}

test "a link whose bow the slider can't give says so, and changes nothing" {
  tab = open_bowed()
  for bow in ["7", "-5", "105", "62.5", "null", `"60"`] {
    design = old_design.replace(`"slope":25`, "\"slope\":25,\"bow\":{bow}")
    tab.visit("/?design={design.percent_encode()}")
    expect tab.is_visible("That link's design couldn't be read.")
  }

  expect frame_of(tab) == ["8", "30", "60"]
}

test "the bow changes no diamond, nudge, ink, caption or color key" {
  tab = open_tab("/")
  tab.type("All together", "0")
  seen = ["0", "100"].map(bow => {
    tab.click("Print")
    tab.type("Bow", bow)
    tab.click("Colors")
    paths = ink_letters.map(it => tab.attribute(css(".top-view [data-ink={it}]"), "d"))
    (paths, tab.texts(css(".caption, .notice p, .panel .key li")))
  })

  expect seen[0] == seen[1] and seen[0].1.size > 3
}

fn set_fineness(tab: BrowserTab, fineness: Str) {
  tab.click("Lines")
  tab.type("Fineness", fineness)
  tab.click("Print")
}

fn expect_only_d_at(tab: BrowserTab, x: F64, y: F64) {
  expect ink_at(tab, x, y) == "D" and drawn(tab, ".template [data-ink=D]").size == 1
  expect key_counts(tab).contains(", 1 D, ")
}

test "a touch-up stays on its diamond when the frame, the allowance or Fineness changes" {
  set_time_limit(120s)
  tab = open_touched_up()
  for (slider, to, x, y) in [
    ("Bow", "100", 78.0, 239.0), ("Ribs", "7", 90.0, 265.0), ("Allowance", "0", 78.0, 268.0),
  ] {
    tab.type(slider, to)
    expect_only_d_at(tab, x, y)
    tab.click("Undo")
  }

  set_fineness(tab, "20")
  expect_only_d_at(tab, 51.0, 174.0)
  set_fineness(tab, "6")
  expect not key_counts(tab).contains("D") and tab.is_visible("Clear touch-ups")
  tab.reload()
  set_fineness(tab, "13")
  expect_only_d_at(tab, 78.0, 268.0)
  set_rib_length(tab, "24")
  expect_only_d_at(tab, 39.0, 134.0)
}

test "a touch-up keeps its ink when the coloring or the palette changes" {
  set_time_limit(120s)
  tab = open_touched_up()
  tab.click("Colors")
  tab.click("Shape")
  tab.click("Neon")
  expect key_counts(tab) == "253 A, 398 B, 1 D" and ink_at(tab, 78.0, 268.0) == "D"
}

test "a touch-up outlasts a coloring that would give it the same ink anyway" {
  set_time_limit(120s)
  tab = open_touched_up()
  for _ in 0..2 { tab.click("Undo") }
  tab.click("Colors")
  tab.click("Shape")
  expect key_counts(tab) == "253 A, 399 B"
  tab.click("Colors")
  tab.click("Star")
  expect key_counts(tab) == "146 A, 121 B, 261 C, 124 E"
}

fn with_touch_ups(rows: Str) -> Text {
  design = old_design.replace(`"radius"`, "\"touch_ups\":\{\"list\":[{rows}]},\"radius\"")
  "/?design={design.percent_encode()}"
}

test "an old link has no touch-ups, whatever one's own design has" {
  tab = open_tab(with_touch_ups(`[0,0,1,0,"e"]`))
  tab.type("Fineness", "13")
  expect tiles_of(tab, "E").size == 1
  tab.visit("/?design={old_design.percent_encode()}")
  expect tiles_of(tab, "E").is_empty()
  tab.click("Print")
  expect not tab.is_visible("Clear touch-ups")
}

test "a link with too many touch-ups, two on one diamond or an unknown ink is refused" {
  tab = open_tab(
    with_touch_ups(
      each(
        List.filled_by(101, i => "[0,0,1,{i},\"e\"]").join(","),
        `[0,0,1,0,"e"],[0,0,1,0,"d"]`,
        `[0,0,1,0,"f"]`,
        `[0,0,1]`,
      )
    )
  )
  expect tab.is_visible("That link's design couldn't be read.") and tab.value("Fineness") == "13"
}

test "a link's touch-up on lines that aren't there shows nowhere" {
  tab = open_tab(with_touch_ups(`[0,9000000000000,40,-9000000000000,"e"]`))
  expect tab.value("Fineness") == "12" and tiles_of(tab, "E").is_empty()
}
