// The bow is part of the frame, wherever that goes. gore.tests checks the shapes that it gives.
import test_tabs { BrowserTab, css, open_blank_tab, open_tab }
import ./testing/driving { copied_address, drag_slider, old_design, open_print, set_frame }
import ./testing/reading { caption, ink_letters, measurements }

with test_tabs

fn open_bowed() -> BrowserTab {
  tab = open_print()
  set_frame(tab, 8, 48, slope: 30, bow: 60)
  tab.click("Lines")
  tab
}

// The ribs, the slope and the bow.
fn frame_of(tab: BrowserTab) -> List<Text> {
  tab.click("Print")
  values = ["Ribs", "Slope", "Bow"].map(slider => tab.value(slider))
  tab.click("Lines")
  values
}

test "Bow is under Slope on both tabs, and goes from 0% to 100% in steps of 5" {
  tab = open_tab("/")
  tab.click(each("Twirl", "Print"))
  expect tab.texts(css(".sliders .slider")).last() == "Bow 0%"
  expect ["min", "max", "step"].filter_map(it => tab.attribute("Bow", it)) == ["0", "100", "5"]
  tab.press_in("Slope", "tab")
  expect tab.is_focused("Bow")
}

test "one drag of Bow is one step" {
  tab = open_print()
  set_frame(tab, 8, 48, slope: 30, bow: 0)
  drag_slider(tab, "Bow", through: [22.0, 41.0, 61.0])
  tab.click("Undo")
  expect frame_of(tab) == ["8", "30", "0"]
  tab.click("Redo")
  expect frame_of(tab) == ["8", "30", "60"]
}

test "the bow outlasts a pattern, a surprise and a reload, and goes in a link" {
  tab = open_bowed()
  tab.click("Surprise me")
  tab.click("Dahlia")
  tab.reload()
  for it in [tab, open_tab(copied_address(tab), browser: "friend")] {
    it.click("Print")
    expect it.value("Bow") == "60" and measurements(it)[3] == "17.2 cm"
  }
}

test "an old link has no bow, and the bowed design that it replaces comes back with its own" {
  set_time_limit(120s)
  tab = open_bowed()
  tab.visit("/?design={old_design.percent_encode()}")
  expect frame_of(tab) == ["14", "25", "0"]
  tab.type("Fineness", "13")
  tab.click("8 ribs, 48.0 cm, 60% bow")
  expect frame_of(tab) == ["8", "30", "60"]
}

test "an old saved design and an old earlier one open with no bow" {
  set_time_limit(120s)
  tab = open_blank_tab()
  tab.store(:local, "design", old_design)
  tab.store(:local, "earlier", "\{\"designs\":[{old_design.replace(`"ribs":14`, `"ribs":7`)}]}")
  tab.visit("/")
  expect frame_of(tab) == ["14", "25", "0"]
  tab.click("7 ribs, 55.0 cm")
  expect frame_of(tab) == ["7", "25", "0"]
}

test "a link whose bow the slider can't give says so, and changes nothing" {
  tab = open_bowed()
  for bow in ["7", "-5", "105", "62.5", "null", `"60"`] {
    design = old_design.replace(`"slope":25`, "\"slope\":25,\"bow\":{bow}")
    tab.visit("/?design={design.percent_encode()}")
    expect tab.is_visible("That link's design couldn't be read.")
  }

  expect frame_of(tab) == ["8", "30", "60"]
}

test "the bow changes no diamond, nudge, ink, caption or color key" {
  tab = open_tab("/")
  tab.type("All together", "0")
  seen = ["0", "100"].map(bow => {
    tab.click("Print")
    tab.type("Bow", bow)
    tab.click("Colors")
    paths = ink_letters.map(it => tab.attribute(css(".top-view [data-ink={it}]"), "d"))
    (paths, tab.texts(css(".caption, .notice p, .panel .key li")))
  })

  expect seen[0] == seen[1] and seen[0].1.size > 3
}

test "the bow changes the mid-rib gap, but not the diamonds or the pages of the opening design" {
  tab = open_print()
  for (bow, gap) in [("0", "12.2 cm"), ("100", "12.8 cm")] {
    tab.type("Bow", bow)
    expect measurements(tab) == ["24.4 cm", "40.2 cm", "78.9 cm", gap]
    expect tab.is_visible("Print 9 pages")
    tab.click("Lines")
    expect caption(tab).starts_with("680 diamonds")
    tab.click("Print")
  }

  expect tab.texts(css(".measurements dt"))
    == ["Tip to tip", "Hub to hem", "Spinning width", "Mid-rib gap"]
  expect tab.has_text(css(".panel"), "Tip to tip with Slope first, and then Mid-rib gap with Bow")
}

test "with no slope, the bow changes no template" {
  tab = open_print()
  for bow in [0, 100] {
    set_frame(tab, 8, 48, slope: 0, bow: bow)
    tab.click("Download SVG")
  }

  expect tab.downloads()[0].text() == tab.downloads()[1].text()
}
