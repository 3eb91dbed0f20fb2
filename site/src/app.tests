import test_tabs { css, open_tab }
import ./polygon
import ./testing/driving { set_frame }
import ./testing/reading { all_tiles, at_hub, caption, measurements, template_name, tiles_of }

with test_tabs

test "the page opens on a whole canopy, with a five-pointed star at its hub" {
  tab = open_tab("/")

  // Ten triangles with sides of 13 make 5 × 169 × sin 36°.
  expect all_tiles(tab).sum(tile => polygon.area(tile)).is_near(496.68, 0.05)
  expect at_hub(all_tiles(tab)) == 5 and at_hub(tiles_of(tab, "A")) == 5
  expect tab.attribute(css(".top-view [data-ink=A]"), "fill") == "#ffc327ff"
}

test "the example in README.md has the figures that the page shows" {
  tab = open_tab("/")
  tab.click("Dahlia")
  expect caption(tab) == "592 diamonds · 14-fold symmetry"
  tab.click("Print")
  set_frame(tab, 14, 48, slope: 30, bow: 60)
  expect measurements(tab) == ["18.5 cm", "47.1 cm", "83.1 cm", "10.0 cm"]
  expect tab.value("Allowance") == "10" and template_name(tab) == "Wedges 1 to 14"
  expect tab.has_text(css(".paper-needed"), "1 template of 6 sheets, and a guide")
  expect tab.is_visible("Print 7 pages")
}

test "nothing that's clicked or typed at random breaks the page" {
  set_time_limit(120s)
  tab = open_tab("/")
  tab.set_frame_rate(4)
  tab.run_random_steps(80)
}
