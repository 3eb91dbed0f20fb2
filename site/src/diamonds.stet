// Turns each crossing into a diamond, by de Bruijn's method. Each open space between the lines
// becomes a corner, so the four spaces round a crossing give a diamond, and neighbors share sides.
import ./grid { Arrow, Crossing, Family, Grid, Spot, gap, once_if }
import ./nudge { Settled }

// The corners go round clockwise. Each side is `gap` times one of the two lines' normals.
pub data Diamond { crossing: Crossing, corners: [Arrow; 4] }

// The place of a family's first line that's at the spot or beyond it.
pub fn place_ahead(family: Family, spot: Spot) -> Int {
  require spot.scale > 0

  family.line_ahead(spot) * gap + family.offset
}

// A space's corner is reached by going along each normal, as far as that family's next line.
fn corner_at(families: [Family], spot: Spot) -> Arrow {
  require spot.scale > 0
  claim result.x == families.sum(family => place_ahead(family, spot) * family.normal.x)
  claim result.y == families.sum(family => place_ahead(family, spot) * family.normal.y)

  var corner = Arrow { x: 0, y: 0 }
  for family in families {
    corner = corner.moved(family.normal, place_ahead(family, spot))
  }

  corner
}

pub fn diamond_at(grid: Grid, crossing: Crossing) -> Diamond {
  proved require grid.has_crossing(crossing)

  first = grid.families[crossing.first.family].normal
  second = grid.families[crossing.second.family].normal
  start = corner_at(grid.families, grid.spot(crossing))
  next = start.moved(first, gap)
  Diamond { crossing, corners: [start, next, next.moved(second, gap), start.moved(second, gap)] }
}

pub fn lay_diamonds(settled: Settled) -> List<Diamond> {
  // Each crossing makes exactly one diamond, and nothing else makes any.
  claim every crossing: Crossing {
    result.count(it => it.crossing == crossing) == once_if(settled.grid.has_crossing(crossing))
  }

  settled.grid.crossings().map(crossing => diamond_at(settled.grid, crossing))
}
