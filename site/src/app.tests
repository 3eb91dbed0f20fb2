import test_tabs { css, open_tab }
import ./polygon
import ./testing/reading { all_tiles, at_hub, tiles_of }

with test_tabs

test "the page opens on a whole canopy, with a five-pointed star at its hub" {
  tab = open_tab("/")

  // Ten triangles with sides of 13 make 5 × 169 × sin 36°.
  expect all_tiles(tab).sum(tile => polygon.area(tile)).is_near(496.68, 0.05)
  expect at_hub(all_tiles(tab)) == 5 and at_hub(tiles_of(tab, "A")) == 5
  expect tab.attribute(css(".top-view [data-ink=A]"), "fill") == "#ffc327ff"
}

test "nothing that's clicked or typed at random breaks the page" {
  set_time_limit(120s)
  tab = open_tab("/")
  tab.set_frame_rate(4)
  tab.run_random_steps(80)
}
