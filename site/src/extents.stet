// The first part of the proof that there are no gaps. None of this runs.
//
// Any site among the lines stands for a shape in the tiling: a corner if it's on no line, a side if
// it's on one, and a diamond if it's on two. That shape is known here by its extent, which is how
// far it goes along each heading. It holds a target that goes no further along any of them.
import ./grid { Arrow, Family, gap }
import ./sites { Heading, Site, along, height, lies_on, place_of }

pub spec fn dot(a: Heading, b: Heading) -> Int { a.x * b.x + a.y * b.y }
pub spec fn opposite(heading: Heading) -> Heading { Heading { x: -heading.x, y: -heading.y } }

pub spec fn walk(from: Site, to: Site) -> Heading {
  Heading { x: to.x * from.scale - from.x * to.scale, y: to.y * from.scale - from.y * to.scale }
}

// The number of the first line that's at the site or beyond it.
pub spec fn ahead(family: Family, site: Site) -> Int {
  opaque

  require site.scale > 0
  claim place_of(family, result - 1) * site.scale < height(family, site)
  claim height(family, site) <= place_of(family, result) * site.scale

  -(site.scale * family.offset - height(family, site)).floor_div(site.scale * gap)
}

// A family carries the shape from `near` to `far` along its normal.
pub spec fn near(family: Family, site: Site) -> Int {
  require site.scale > 0

  place_of(family, ahead(family, site))
}

pub spec fn far(family: Family, site: Site) -> Int {
  require site.scale > 0

  near(family, site) + if lies_on(site, family, ahead(family, site)) { gap } else { 0 }
}

// What one family adds to the extent.
pub spec fn share(family: Family, site: Site, heading: Heading) -> Int {
  opaque

  require site.scale > 0

  rate = along(family.normal, heading)
  if rate > 0 { far(family, site) * rate } else { near(family, site) * rate }
}

// The extent in the tiling that just the first `count` families would make.
pub spec fn extent(families: [Family], count: Int, site: Site, heading: Heading) -> Int {
  require site.scale > 0, 0 <= count <= families.size
  decreases count

  if count == 0 { return 0 }
  extent(families, count - 1, site, heading) + share(families[count - 1], site, heading)
}

pub proof fn share_is_the_most(family: Family, site: Site, heading: Heading, place: Int) {
  require site.scale > 0, near(family, site) <= place <= far(family, site)
  claim place * along(family.normal, heading) <= share(family, site, heading)
}

pub proof fn own_line_is_ahead(family: Family, site: Site, number: Int) {
  require site.scale > 0, lies_on(site, family, number)
  claim ahead(family, site) == number
}

pub proof fn walk_changes_height(family: Family, from: Site, to: Site) {
  claim along(family.normal, walk(from, to))
    == height(family, to) * from.scale - height(family, from) * to.scale
}

// A walk goes up a family's normal if it has one of the family's lines between its ends.
pub proof fn walk_rises(family: Family, number: Int, from: Site, to: Site) {
  require from.scale > 0, to.scale > 0
  require height(family, from) <= place_of(family, number) * from.scale
  require height(family, to) >= place_of(family, number) * to.scale
  claim along(family.normal, walk(from, to)) >= 0
  claim (along(family.normal, walk(from, to)) == 0)
    == (lies_on(from, family, number) and lies_on(to, family, number))

  // The rise is the way up to the line, and then the way on from it.
  before = place_of(family, number) * from.scale - height(family, from)
  after = height(family, to) - place_of(family, number) * to.scale
  prove along(family.normal, walk(from, to)) == before * to.scale + after * from.scale
  mul_monotonic(1, to.scale, before)
  mul_monotonic(1, from.scale, after)
}

proof fn higher_is_further(family: Family, from: Site, to: Site) {
  require from.scale > 0, to.scale > 0, along(family.normal, walk(from, to)) > 0
  claim far(family, from) <= near(family, to)

  if far(family, from) > near(family, to) { walk_rises(family, ahead(family, to), to, from) }
}

// The whole of one site's shape comes before the whole of another's, on the walk between them.
pub proof fn shapes_keep_order(families: [Family], count: Int, from: Site, to: Site) {
  require from.scale > 0, to.scale > 0, 0 <= count <= families.size
  claim extent(families, count, from, walk(from, to)) + extent(families, count, to, walk(to, from))
    <= 0
  decreases count

  if count == 0 { return }
  shapes_keep_order(families, count - 1, from, to)
  shares_keep_order(families[count - 1], from, to)
}

proof fn shares_keep_order(family: Family, from: Site, to: Site) {
  require from.scale > 0, to.scale > 0
  claim share(family, from, walk(from, to)) + share(family, to, walk(to, from)) <= 0

  rate = along(family.normal, walk(from, to))
  if rate > 0 { higher_is_further(family, from, to) }
  if rate < 0 { higher_is_further(family, to, from) }
}

pub spec fn blend(a: Heading, of_a: Int, b: Heading, of_b: Int) -> Heading {
  Heading { x: of_a * a.x + of_b * b.x, y: of_a * a.y + of_b * b.y }
}

// A shape goes no further along a blend of two headings than it does along each in turn.
pub proof fn shapes_are_convex(
  families: [Family],
  count: Int,
  site: Site,
  a: Heading,
  of_a: Int,
  b: Heading,
  of_b: Int,
) {
  require site.scale > 0, 0 <= count <= families.size, of_a >= 0, of_b >= 0
  claim extent(families, count, site, blend(a, of_a, b, of_b))
    <= of_a * extent(families, count, site, a) + of_b * extent(families, count, site, b)
  decreases count

  if count == 0 { return }
  shapes_are_convex(families, count - 1, site, a, of_a, b, of_b)
  shares_are_convex(families[count - 1], site, a, of_a, b, of_b)
}

proof fn shares_are_convex(
  family: Family,
  site: Site,
  a: Heading,
  of_a: Int,
  b: Heading,
  of_b: Int,
) {
  require site.scale > 0, of_a >= 0, of_b >= 0
  claim share(family, site, blend(a, of_a, b, of_b))
    <= of_a * share(family, site, a) + of_b * share(family, site, b)

  rate = along(family.normal, blend(a, of_a, b, of_b))
  place = if rate > 0 { far(family, site) } else { near(family, site) }
  prove share(family, site, blend(a, of_a, b, of_b)) == place * rate

  // The place that's furthest along the blend is no further along each heading than its own is.
  share_is_the_most(family, site, a, place)
  share_is_the_most(family, site, b, place)
  mul_monotonic(place * along(family.normal, a), share(family, site, a), of_a)
  mul_monotonic(place * along(family.normal, b), share(family, site, b), of_b)
}
