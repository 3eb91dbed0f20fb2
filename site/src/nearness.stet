// The third part of the proof that there are no gaps: a shape that holds a point of the canopy
// comes from a site that's within reach. None of this runs.
//
// Each family carries the shape about as far as the site is along its normal, give or take a gap.
// The normals are evenly spread, so that adds up to the site itself, magnified.
import ./extents { ahead, dot, extent, far, near, share }
import ./grid { Arrow, Directions, Family, Grid, Normal, gap, unit }
import ./search { holds, holds_along }
import ./sites {
  Heading, Site, along, height, is_unit, is_within, roots_keep_order, square, squares_keep_order,
}

// A diamond's side, in the units of its corners.
pub const side = gap * unit

// The point is no more than this many sides from the hub.
pub spec fn is_on_disc(point: Heading, radius: Int) -> Bool {
  radius >= 0 and square(point) <= (radius * side) * (radius * side)
}

// The lines are magnified by half their count, and a margin of five sides is left.
pub spec fn reaches_past(grid: Grid, radius: Int) -> Bool {
  (grid.reach + 1) * grid.families.size > (radius + 5) * 2 * gap
}

pub proof fn holder_is_within_reach(grid: Grid, radius: Int, site: Site, point: Heading) {
  require is_on_disc(point, radius), reaches_past(grid, radius), site.scale > 0
  require holds(grid.families, grid.families.size, none, site, point)
  claim is_within(site, grid.reach - 1)

  (count, limit) = (grid.families.size, grid.reach - 1)
  if is_within(site, limit) { return }

  // Then even the near side of the shape would be further out than the point that it holds.
  at = Heading { x: site.x, y: site.y }
  holds_along(grid.families, count, none, site, point, homeward(site))
  mul_monotonic(
    dot(point, homeward(site)),
    extent(grid.families, count, site, homeward(site)),
    2 * limit * site.scale,
  )
  shadow_is_small(point, radius * side, site, limit)
  shape_is_far_out(grid, site, limit)
  prove (count * limit - 1000 - (count + 2 * radius) * gap) * square(at) <= 0
}

spec fn homeward(site: Site) -> Heading { Heading { x: -site.x, y: -site.y } }
spec fn spread(site: Site) -> Int { site.x * site.x + site.y * site.y }

spec fn is_beyond(site: Site, limit: Int) -> Bool {
  site.scale > 0
    and limit > 0
    and (limit * site.scale) * (limit * site.scale) < spread(site) * unit * unit
}

// The usual bound is the product of two lengths. This one needs no square root.
proof fn shadow_is_small(arrow: Heading, length: Int, site: Site, limit: Int) {
  require is_beyond(site, limit), length >= 0, square(arrow) <= length * length
  claim (limit * site.scale * dot(arrow, homeward(site))).abs() <= length * unit * spread(site)

  shadow = dot(arrow, homeward(site))
  across = arrow.x * site.y - arrow.y * site.x
  prove across * across >= 0 and spread(site) >= 0
  mul_monotonic(square(arrow), length * length, spread(site))
  mul_monotonic(
    (limit * site.scale) * (limit * site.scale),
    spread(site) * unit * unit,
    shadow * shadow,
  )
  mul_monotonic(shadow * shadow, length * length * spread(site), spread(site) * unit * unit)
  roots_keep_order(limit * site.scale * shadow, length * unit * spread(site))
}

// Even the shape's nearest point is far from the hub. The 1000 is for the normals' rounding.
proof fn shape_is_far_out(grid: Grid, site: Site, limit: Int) {
  require is_beyond(site, limit), limit <= 10 * gap

  spec count = grid.families.size

  claim 2 * limit * site.scale * extent(grid.families, count, site, homeward(site))
    <= (count * gap + 1000 - count * limit) * unit * unit * spread(site)

  sums = moments(grid.directions.normals(), count)
  normals_are_balanced(grid.directions)
  extent_is_bounded(grid, count, site, limit)
  shadow_is_small(Heading { x: sums.x, y: sums.y }, 10, site, limit)
  heights_add_up(sums, count, site)
  mul_monotonic(limit, 10 * gap, spread(site))
}

// The sums of some normals' coordinates, and of their products.
spec data Moments { x: Int = 0, y: Int = 0, xx: Int = 0, xy: Int = 0, yy: Int = 0 }

spec fn moments(normals: [Normal], count: Int) -> Moments {
  require 0 <= count <= normals.size
  decreases count

  if count == 0 { return Moments {} }
  (sums, last) = (moments(normals, count - 1), normals[count - 1])
  Moments {
    x: sums.x + last.x,
    y: sums.y + last.y,
    xx: sums.xx + last.x * last.x,
    xy: sums.xy + last.x * last.y,
    yy: sums.yy + last.y * last.y,
  }
}

spec fn is_balanced(sums: Moments, count: Int) -> Bool {
  sums.x * sums.x + sums.y * sums.y <= 100
    and min(sums.xx, sums.yy) * 2 >= count * unit * unit - 200 * unit
    and sums.xy.abs() <= 100 * unit
}

proof fn normals_are_balanced(directions: Directions) {
  spec normals = directions.normals()
  claim is_balanced(moments(normals, normals.size), normals.size)

  // The sums are simply worked out.
  if directions == :five { unfold moments(normals, 5) 6 }
  if directions == :seven { unfold moments(normals, 7) 8 }
  if directions == :nine { unfold moments(normals, 9) 10 }
}

// What a site's heights along those normals add up to, and what their squares do.
spec fn heights(sums: Moments, site: Site) -> Int {
  opaque

  sums.x * site.x + sums.y * site.y
}

spec fn squared_heights(sums: Moments, site: Site) -> Int {
  opaque

  sums.xx * site.x * site.x + 2 * sums.xy * site.x * site.y + sums.yy * site.y * site.y
}

proof fn heights_add_up(sums: Moments, count: Int, site: Site) {
  require is_balanced(sums, count)
  claim 2 * squared_heights(sums, site) >= (count * unit * unit - 400 * unit) * spread(site)

  mul_monotonic(count * unit * unit - 200 * unit, 2 * sums.xx, site.x * site.x)
  mul_monotonic(count * unit * unit - 200 * unit, 2 * sums.yy, site.y * site.y)

  // The mixed term is small, whichever its sign.
  mul_nonnegative(100 * unit + sums.xy, (site.x + site.y) * (site.x + site.y))
  mul_nonnegative(100 * unit - sums.xy, (site.x - site.y) * (site.x - site.y))
}

proof fn extent_is_bounded(grid: Grid, count: Int, site: Site, limit: Int) {
  require is_beyond(site, limit), 0 <= count <= grid.families.size

  spec sums = moments(grid.directions.normals(), count)

  claim 2 * limit * site.scale * extent(grid.families, count, site, homeward(site))
    <= count * gap * (unit + 1) * unit * spread(site)
      - 2 * limit * squared_heights(sums, site)
      - gap * limit * site.scale * heights(sums, site)

  decreases count

  if count == 0 { return }
  extent_is_bounded(grid, count - 1, site, limit)
  family = grid.families[count - 1]
  share_is_bounded(family, site, limit)
  moments_take_in(grid.directions.normals(), count, family, site)
  prove extent(grid.families, count, site, homeward(site))
    == extent(grid.families, count - 1, site, homeward(site)) + share(family, site, homeward(site))
}

proof fn moments_take_in(normals: [Normal], count: Int, family: Family, site: Site) {
  require 1 <= count <= normals.size, family.normal == normals[count - 1]

  spec before = moments(normals, count - 1)
  spec after = moments(normals, count)

  claim heights(after, site) == heights(before, site) + height(family, site)
  claim squared_heights(after, site)
    == squared_heights(before, site) + height(family, site) * height(family, site)
}

proof fn share_is_bounded(family: Family, site: Site, limit: Int) {
  require is_beyond(site, limit), is_unit(family.normal)

  spec up = height(family, site)

  claim 2 * limit * site.scale * share(family, site, homeward(site))
    <= gap * (unit + 1) * unit * spread(site) - 2 * limit * up * up - gap * limit * site.scale * up

  shadow_is_small(Heading { x: family.normal.x, y: family.normal.y }, unit + 1, site, limit)
  if up >= 0 {
    mul_monotonic(up, near(family, site) * site.scale, limit * up)
  } else {
    mul_monotonic(far(family, site) * site.scale, up + gap * site.scale, -limit * up)
  }
}
