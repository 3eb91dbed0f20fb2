// Plane geometry for the proofs, in whole numbers of any size. None of this runs.
import ./grid { Arrow, Family, gap, unit }

// A direction, or a point of the tiling.
pub spec data Heading { x: Int, y: Int }

// An exact point, which is (x / scale, y / scale).
pub spec data Site { x: Int, y: Int, scale: Int }

// No two families are closer than 20°, whose sine is 0.342.
pub const least_turn = unit / 3 * unit

pub spec fn along(arrow: Arrow, heading: Heading) -> Int {
  arrow.x * heading.x + arrow.y * heading.y
}

pub spec fn cross(a: Arrow, b: Arrow) -> Int { a.x * b.y - a.y * b.x }

pub spec fn is_unit(arrow: Arrow) -> Bool {
  arrow.x * arrow.x + arrow.y * arrow.y <= (unit + 1) * (unit + 1)
}

pub spec fn place_of(family: Family, number: Int) -> Int { number * gap + family.offset }

// How far a site is from the hub along this family's normal, times the site's scale.
pub spec fn height(family: Family, site: Site) -> Int {
  site.x * family.normal.x + site.y * family.normal.y
}

pub spec fn lies_on(site: Site, family: Family, number: Int) -> Bool {
  height(family, site) == place_of(family, number) * site.scale
}

// Where line i of one family crosses line j of another.
pub spec fn site_of(a: Family, i: Int, b: Family, j: Int) -> Site {
  claim lies_on(result, a, i) and lies_on(result, b, j)

  Site {
    x: place_of(a, i) * b.normal.y - place_of(b, j) * a.normal.y,
    y: place_of(b, j) * a.normal.x - place_of(a, i) * b.normal.x,
    scale: cross(a.normal, b.normal),
  }
}

// It's no further than this from the hub, in the steps that offsets are measured in.
pub spec fn is_within(site: Site, radius: Int) -> Bool {
  site.scale > 0
    and radius >= 0
    and (site.x * site.x + site.y * site.y) * unit * unit
      <= (radius * site.scale) * (radius * site.scale)
}

pub proof fn height_is_within(family: Family, site: Site, radius: Int) {
  require is_unit(family.normal), is_within(site, radius), radius <= unit
  claim height(family, site).abs() <= (radius + 1) * site.scale

  at = Heading { x: site.x, y: site.y }
  shadow_is_shorter(family.normal, unit + 1, at)
  roots_keep_order(height(family, site) * unit, radius * site.scale * (unit + 1))
}

pub proof fn line_is_within(family: Family, number: Int, site: Site, radius: Int) {
  require is_unit(family.normal), is_within(site, radius), radius <= unit
  require lies_on(site, family, number)
  claim place_of(family, number).abs() <= radius + 1

  height_is_within(family, site, radius)
}

// The exact test would overflow, so the code rounds the scale down.
pub proof fn rim_is_within_a_step(site: Site, radius: Int) {
  require site.scale >= least_turn, 0 <= radius <= 10 * gap

  spec limit = site.scale / unit * radius
  claim if is_within(site, radius - 1) { site.x * site.x + site.y * site.y <= limit * limit }
  claim if site.x * site.x + site.y * site.y <= limit * limit { is_within(site, radius) }

  if radius > 0 { squares_keep_order((radius - 1) * site.scale, limit * unit) }
}

pub spec fn square(heading: Heading) -> Int { heading.x * heading.x + heading.y * heading.y }

// This is the Cauchy-Schwarz inequality.
pub proof fn shadow_is_shorter(arrow: Arrow, length: Int, heading: Heading) {
  require arrow.x * arrow.x + arrow.y * arrow.y <= length * length
  claim along(arrow, heading) * along(arrow, heading) <= length * length * square(heading)

  across = arrow.x * heading.y - arrow.y * heading.x
  prove across * across >= 0
}

pub proof fn squares_keep_order(a: Int, b: Int) {
  require 0 <= a <= b
  claim a * a <= b * b
}

pub proof fn roots_keep_order(a: Int, b: Int) {
  require a * a <= b * b, b >= 0
  claim -b <= a <= b
}
