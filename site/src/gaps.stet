// A proof that the diamonds leave no gaps. None of this runs.
//
// Some crossing's shape holds the point (search.stet). That crossing is within reach
// (nearness.stet), so it has a diamond, and no third line. So its shape is just that diamond.
import ./diamonds { Diamond, is_well_laid, place_ahead }
import ./extents { ahead, dot, extent, own_line_is_ahead, share }
import ./grid {
  Arrow, Crossing, Family, Grid, Line, Spot, exact_line_ahead, gap, is_in_disc, site_at,
}
import ./nearness { holder_is_within_reach, is_on_disc, reaches_past }
import ./nudge { passes_through }
import ./search { holds, holds_along, is_junction, none_are_parallel, search }
import ./sites { Heading, Site, along, cross, lies_on, line_is_within, site_of }

// The point is on the inner side of all four of the diamond's sides, or on one of them.
pub spec fn covers(diamond: Diamond, point: Heading) -> Bool {
  opaque

  [a, b, c, d] = diamond.corners
  depth(Heading { x: c.x, y: c.y }, a, b) > 0
    and depth(point, a, b) >= 0
    and depth(point, b, c) >= 0
    and depth(point, c, d) >= 0
    and depth(point, d, a) >= 0
}

spec fn depth(point: Heading, from: Arrow, to: Arrow) -> Int {
  (to.x - from.x) * (point.y - from.y) - (to.y - from.y) * (point.x - from.x)
}

// Every point within this many sides of the hub is in some diamond.
pub spec fn leave_no_gap(diamonds: [Diamond], radius: Int) -> Bool {
  opaque

  every point: Heading {
    if is_on_disc(point, radius) {
      any diamond in diamonds { covers(diamond, point) }
    }
  }
}

pub proof fn diamonds_leave_no_gap(grid: Grid, diamonds: [Diamond], radius: Int) {
  require reaches_past(grid, radius)
  require every diamond in diamonds { is_well_laid(grid.families, diamond) }
  require every crossing: Crossing {
    if grid.has_crossing(crossing) { diamonds.count(it => it.crossing == crossing) > 0 }
  }

  claim leave_no_gap(diamonds, radius)

  prove every point: Heading {
    if is_on_disc(point, radius) {
      any diamond in diamonds { covers(diamond, point) }
    }
  } by {
    found = search(grid.families, grid.families.size, none, point)
    holder_is_within_reach(grid, radius, found.site, point)
    line_is_within(
      grid.families[found.first.family],
      found.first.number,
      found.site,
      grid.reach - 1,
    )
    line_is_within(
      grid.families[found.second.family],
      found.second.number,
      found.site,
      grid.reach - 1,
    )
    crossing = Crossing {
      first: Line { family: found.first.family, number: found.first.number },
      second: Line { family: found.second.family, number: found.second.number },
    }

    prove grid.has_crossing(crossing)
    if diamonds.first_where(it => it.crossing == crossing) is some(diamond) {
      holder_covers(grid.families, diamond, point)
    }
  }
}

proof fn holder_covers(families: [Family], diamond: Diamond, point: Heading) {
  require is_well_laid(families, diamond)
  require holds(families, families.size, none, site_at(diamond.spot), point)
  claim covers(diamond, point)

  a = families[diamond.crossing.first.family].normal
  b = families[diamond.crossing.second.family].normal
  stops_at_the_edge(families, diamond, point, Heading { x: a.y, y: -a.x })
  stops_at_the_edge(families, diamond, point, Heading { x: -a.y, y: a.x })
  stops_at_the_edge(families, diamond, point, Heading { x: b.y, y: -b.x })
  stops_at_the_edge(families, diamond, point, Heading { x: -b.y, y: b.x })
}

proof fn stops_at_the_edge(families: [Family], diamond: Diamond, point: Heading, heading: Heading) {
  require is_well_laid(families, diamond)
  require holds(families, families.size, none, site_at(diamond.spot), point)
  claim dot(point, heading)
    <= along(diamond.corners[0], heading)
      + overhang(families, diamond.crossing.first, heading, families.size)
      + overhang(families, diamond.crossing.second, heading, families.size)

  holds_along(families, families.size, none, site_at(diamond.spot), point, heading)
  extent_of_a_diamond(families, diamond, heading, families.size)
}

// How far one of a diamond's sides goes along a heading, if it's among the first `count` families.
spec fn overhang(families: [Family], line: Line, heading: Heading, count: Int) -> Int {
  require count <= families.size

  if line.family < count { gap * max(along(families[line.family].normal, heading), 0) } else { 0 }
}

proof fn extent_of_a_diamond(families: [Family], diamond: Diamond, heading: Heading, count: Int) {
  require is_well_laid(families, diamond), 0 <= count <= families.size
  claim extent(families, count, site_at(diamond.spot), heading)
    == families[..count].sum(it => place_ahead(it, diamond.spot) * it.normal.x) * heading.x
      + families[..count].sum(it => place_ahead(it, diamond.spot) * it.normal.y) * heading.y
      + overhang(families, diamond.crossing.first, heading, count)
      + overhang(families, diamond.crossing.second, heading, count)
  decreases count

  if count == 0 { return }
  extent_of_a_diamond(families, diamond, heading, count - 1)
  share_of_a_diamond(families, diamond, heading, count - 1)
}

// This is where the nudge is needed: a third line would make the shape more than a diamond.
proof fn share_of_a_diamond(families: [Family], diamond: Diamond, heading: Heading, index: Int) {
  require is_well_laid(families, diamond), 0 <= index < families.size

  spec rate = along(families[index].normal, heading)
  spec is_own = index == diamond.crossing.first.family or index == diamond.crossing.second.family

  claim share(families[index], site_at(diamond.spot), heading)
    == place_ahead(families[index], diamond.spot) * rate
      + if is_own { gap * max(rate, 0) } else { 0 }

  (family, site) = (families[index], site_at(diamond.spot))
  prove ahead(family, site) == exact_line_ahead(family, diamond.spot)

  if index == diamond.crossing.first.family {
    own_line_is_ahead(family, site, diamond.crossing.first.number)
  } else if index == diamond.crossing.second.family {
    own_line_is_ahead(family, site, diamond.crossing.second.number)
  } else {
    prove not passes_through(family, ahead(family, site), diamond.spot)
  }
}
