// The template that's shown for the picked wedge. touch_ups_aiming.tests points at its pieces.
import test_tabs { BrowserTab, css }
import ./point { Point }
import ./polygon
import ./testing/driving { click_template, key_counts, open_eight_ribs, open_print }
import ./testing/reading { drawn, ink_at, ink_letters, template_name }

with test_tabs

test "picking a wedge shows its template, and names the wedges that share it" {
  tab = open_print()
  expect template_name(tab) == "Wedges 1, 3, 5, 7 and 9"
  first = drawn(tab, ".template [data-ink=A]")
  tab.press_in("Wedge 4", "enter")
  expect template_name(tab) == "Wedges 2, 4, 6, 8 and 10" and tab.count(css(".alike")) == 5
  expect drawn(tab, ".template [data-ink=A]") != first
}

test "a template has the colors of its wedge on the map" {
  tab = open_print()
  tab.type("Ribs", "8")
  tab.press_in("Wedge 3", "space")
  expect template_name(tab) == "Wedge 3"
  expect shares(tab, ".template") == shares(tab, "[aria-label='Wedge 3']")
  expect shares(tab, ".template") != shares(tab, "[aria-label='Wedge 2']")
}

// What percent of a drawing each ink covers.
fn shares(tab: BrowserTab, selector: Str) -> List<Text> {
  areas = ["A", "B", "C", "E"].map(
    letter => drawn(tab, "{selector} [data-ink={letter}]").sum(it => polygon.area(it))
  )
  areas.map(area => (100.0 * area / areas.sum()).to_fixed(0))
}

test "when the picked wedge goes with its rib, the first is shown" {
  tab = open_print()
  tab.press_in("Wedge 10", "enter")
  tab.type("Ribs", "6")
  expect template_name(tab) == "Wedge 1"
}

test "on a pale template, each letter is inside a piece of that ink" {
  tab = open_print()
  expect tab.count(css(".template .tracing text")) == 0
  tab.click("Pale, lettered")
  letters = tab.texts(css(".template .tracing text"))
  expect letters.size > 60
  for i, letter in letters {
    label = css(".template .tracing text:nth-of-type({i + 1})")
    [x, y] =
      ["x", "y"].filter_map(name => tab.attribute(label, name)?.to_float()) else panic("no place")
    expect drawn(tab, ".template [data-ink={letter}]")
      .any(it => polygon.contains(it, Point { x, y }))
  }
}

test "a scrap that's too small for a letter has none when it's touched up" {
  set_time_limit(120s)
  tab = open_eight_ribs()
  tab.click("Pale, lettered")
  expect ink_letters.sum(ink => drawn(tab, ".template [data-ink={ink}]").size) == 97
  expect tab.count(css(".template .tracing text")) == 94 and ink_at(tab, -122.1, 349.0) == "B"
  click_template(tab, -122.1, 349.0)
  expect key_counts(tab) == "147 A, 119 B, 262 C, 124 E"
  expect tab.count(css(".template .tracing text")) == 94
}
