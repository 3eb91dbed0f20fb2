// Turns each crossing into a diamond, by de Bruijn's method. Each open space between the lines
// becomes a corner, so the four spaces round a crossing give a diamond, and neighbors share sides.
import ./gaps { diamonds_leave_no_gap, leave_no_gap }
import ./grid {
  Arrow, Crossing, Family, Grid, Spot, exact_line_ahead, gap, is_at, once_if, site_at, site_between,
  unit,
}
import ./nearness { reaches_past }
import ./nudge { Settled, is_lone }
import ./overlap { are_apart, diamonds_never_overlap }
import ./sites { least_turn }

// The corners go round clockwise. Each side is `gap` times one of the two lines' normals.
pub data Diamond { crossing: Crossing, spot: Spot, corners: [Arrow; 4] }

// The place of a family's first line that's at the spot or beyond it.
pub spec fn place_ahead(family: Family, spot: Spot) -> Int {
  require spot.scale > 0

  exact_line_ahead(family, spot) * gap + family.offset
}

// A space's corner is reached by going along each normal, as far as that family's next line.
fn corner_at(families: [Family], spot: Spot) -> Arrow {
  proved require spot.scale >= least_turn, families.size <= 9
  claim max(result.x.abs(), result.y.abs()) <= 2000 * gap * unit
  claim never panics
  claim result.x == families.sum(family => place_ahead(family, spot) * family.normal.x)
  claim result.y == families.sum(family => place_ahead(family, spot) * family.normal.y)

  var corner = Arrow { x: 0, y: 0 }
  for i, family in families {
    invariant max(corner.x.abs(), corner.y.abs()) <= i * 202 * gap * unit

    corner = corner.moved(family.normal, family.line_ahead(spot) * gap + family.offset)
  }

  corner
}

// What the proofs in overlap.stet and gaps.stet need to know about a diamond.
pub spec fn is_well_laid(families: [Family], diamond: Diamond) -> Bool {
  if not is_at(families, diamond.crossing, diamond.spot) { return false }
  first = families[diamond.crossing.first.family].normal
  second = families[diamond.crossing.second.family].normal
  corners = diamond.corners
  site_at(diamond.spot) == site_between(families, diamond.crossing)
    and diamond.spot.scale >= least_turn
    and is_lone(families, diamond.crossing, diamond.spot)
    and corners[0].x == families.sum(it => place_ahead(it, diamond.spot) * it.normal.x)
    and corners[0].y == families.sum(it => place_ahead(it, diamond.spot) * it.normal.y)
    and is_side(corners[0], corners[1], first)
    and is_side(corners[3], corners[2], first)
    and is_side(corners[0], corners[3], second)
}

spec fn is_side(from: Arrow, to: Arrow, normal: Arrow) -> Bool {
  to.x == from.x + gap * normal.x and to.y == from.y + gap * normal.y
}

fn diamond_at(settled: Settled, crossing: Crossing) -> Diamond {
  proved require settled.grid.has_crossing(crossing)
  claim result.crossing == crossing and is_well_laid(settled.grid.families, result)

  (families, spot) = (settled.grid.families, settled.grid.spot(crossing))
  (first, second) =
    (families[crossing.first.family].normal, families[crossing.second.family].normal)
  start = corner_at(families, spot)
  next = start.moved(first, gap)
  Diamond {
    crossing,
    spot,
    corners: [start, next, next.moved(second, gap), start.moved(second, gap)],
  }
}

pub fn lay_diamonds(settled: Settled) -> List<Diamond> {
  // Each crossing makes exactly one diamond, and nothing else makes any.
  claim every crossing: Crossing {
    result.count(it => it.crossing == crossing) == once_if(settled.grid.has_crossing(crossing))
  }

  // No two diamonds overlap.
  claim every j in 0..result.size {
    every i in 0..j { are_apart(result[i], result[j]) }
  }

  // They cover the whole of any disc that the lines reach past.
  claim every radius: Int {
    if reaches_past(settled.grid, radius) { leave_no_gap(result, radius) }
  }

  // Each has its crossing's two normals for sides.
  claim every diamond in result { is_well_laid(settled.grid.families, diamond) }

  claim never panics

  diamonds = settled.grid.crossings().map(crossing => diamond_at(settled, crossing))
  proof diamonds_never_overlap(settled.grid.families, diamonds)
  prove every radius: Int {
    if reaches_past(settled.grid, radius) { leave_no_gap(diamonds, radius) }
  } by {
    diamonds_leave_no_gap(settled.grid, diamonds, radius)
  }

  diamonds
}
