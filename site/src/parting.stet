// A way to part the lines that's proved to work for any offsets. It's slow, and it spoils a
// pattern's symmetry, so nudge.stet only comes here as a last resort.
//
// The families are placed one at a time. Each pair that's in place rules out at most one of the
// next family's nudges (leeway.stet), and there are fewer pairs than nudges.
import ./grid { Crossing, Family, Grid, Offset, gap, turn, unit }
import ./leeway { a_pair_rules_out_one_nudge }
import ./nudge { closeness, has_room, is_clear, is_lone, is_nudged, max_nudge, passes_through }
import ./sites { cross, height, height_is_within, place_of, site_of }

// No line with a higher number comes within reach.
pub const last_line = 12

// Three lines that meet miss each other by no more than this.
pub const near_miss = unit * unit / closeness

// It's zero if line i of a, line j of b and line k of c all pass through one point.
pub spec fn miss(a: Family, i: Int, b: Family, j: Int, c: Family, k: Int) -> Int {
  place_of(a, i) * cross(b.normal, c.normal)
    + place_of(b, j) * cross(c.normal, a.normal)
    + place_of(c, k) * cross(a.normal, b.normal)
}

pub spec fn is_near_miss(a: Family, i: Int, b: Family, j: Int, c: Family, k: Int) -> Bool {
  opaque

  miss(a, i, b, j, c, k).abs() <= near_miss
}

pub spec fn are_crowded(a: Family, b: Family, c: Family) -> Bool {
  opaque

  any i in -last_line..last_line + 1 {
    any j in -last_line..last_line + 1 {
      any k in -last_line..last_line + 1 { is_near_miss(a, i, b, j, c, k) }
    }
  }
}

fn has_near_miss(a: Family, b: Family, c: Family) -> Bool {
  claim result == are_crowded(a, b, c)
  claim never panics

  turns = [turn(b.normal, c.normal), turn(c.normal, a.normal), turn(a.normal, b.normal)]
  for i in -last_line..last_line + 1 {
    for j in -last_line..last_line + 1 {
      invariant every q in -last_line..j {
        every r in -last_line..last_line + 1 { not is_near_miss(a, i, b, q, c, r) }
      }

      two = turns[0] * (i * gap + a.offset) + turns[1] * (j * gap + b.offset)
      for k in -last_line..last_line + 1 {
        invariant every r in -last_line..k { not is_near_miss(a, i, b, j, c, r) }

        three = two + turns[2] * (k * gap + c.offset)
        prove is_near_miss(a, i, b, j, c, k) == (-near_miss <= three <= near_miss)
        if -near_miss <= three <= near_miss { return true }
      }
    }
  }

  false
}

// Two of the families in place, whose lines would meet those of the next.
fn pair_in_the_way(placed: [Family], next: Family) -> (Size, Size)? {
  claim if result is some((a, b)) {
    a < b < placed.size and are_crowded(placed[a], placed[b], next)
  }

  claim if result is none { fits_among(placed, next) }

  for b in 0..placed.size {
    for a in 0..b {
      if has_near_miss(placed[a], placed[b], next) { return (a, b) }
    }
  }

  none
}

spec fn fits_among(placed: [Family], next: Family) -> Bool {
  every b in 0..placed.size {
    every a in 0..b { not are_crowded(placed[a], placed[b], next) }
  }
}

pub spec fn nudged(family: Family, nudge: Int) -> Family {
  require 0 <= family.offset + nudge < gap

  Family { normal: family.normal, offset: family.offset + nudge }
}

// The positions of two families that are in the way of a nudge.
spec data Block { a: Int, b: Int }

// The next family, with the least nudge that keeps it clear of those in place.
fn fitted(grid: Grid, placed: [Family]) -> Family {
  proved require placed.size < grid.families.size, has_room(grid.families[placed.size].offset)
  proved require every i, family in placed { family.normal == grid.families[i].normal }
  claim result.normal == grid.families[placed.size].normal
  claim 0 <= result.offset - grid.families[placed.size].offset <= max_nudge
  claim fits_among(placed, result)
  claim never panics

  family = grid.families[placed.size]
  spec var blocks: List<Block> = []
  for nudge in 0..max_nudge {
    invariant blocks.size == nudge and blocks.all_distinct(it => it.a * 7 + it.b)
    invariant every n, block in blocks {
      0 <= block.a < block.b < placed.size
        and are_crowded(placed[block.a], placed[block.b], nudged(family, n))
    }

    next = Family { ..family, offset: family.offset + nudge }
    (a, b) = pair_in_the_way(placed, next) else return next
    prove every n, block in blocks { block != Block { a, b } } by {
      if block == Block { a, b } {
        a_pair_rules_out_one_nudge(
          grid,
          a,
          placed[a],
          b,
          placed[b],
          placed.size,
          nudged(family, n),
          next,
        )
      }
    }

    spec blocks = blocks + [Block { a, b }]
  }

  // Each of the 50 nudges would have a pair of its own in the way, and there aren't that many.
  proof pigeonhole_in_range(blocks, it => it.a * 7 + it.b, 1, 50)
  never
}

// The same grid, with each offset moved by no more than `max_nudge`, and no three lines meeting.
pub fn parted(grid: Grid) -> Grid {
  proved require every family in grid.families { has_room(family.offset) }
  claim is_clear(result) and is_nudged(grid, result, most: max_nudge)
  claim never panics

  var placed = List<Family>()
  for count in 0..grid.families.size {
    invariant placed.size == count and are_uncrowded(placed)
    invariant every i, family in placed {
      family.normal == grid.families[i].normal
        and 0 <= family.offset - grid.families[i].offset <= max_nudge
    }

    placed.push(fitted(grid, placed))
  }

  moved = Grid(grid.directions, placed.map(family => family.offset), grid.reach)
  proof uncrowded_lines_are_clear(moved)
  moved
}

spec fn are_uncrowded(families: [Family]) -> Bool {
  every c in 0..families.size {
    every b in 0..c {
      every a in 0..b { not are_crowded(families[a], families[b], families[c]) }
    }
  }
}

proof fn uncrowded_lines_are_clear(grid: Grid) {
  require are_uncrowded(grid.families)
  claim is_clear(grid)

  prove every crossing: Crossing {
    if grid.has_crossing(crossing) { is_lone(grid.families, crossing, grid.spot(crossing)) }
  } by {
    prove every index, family in grid.families {
      index == crossing.first.family
        or index == crossing.second.family
        or every number: Int { not passes_through(family, number, grid.spot(crossing)) }
    } by {
      prove every number: Int { not passes_through(family, number, grid.spot(crossing)) } by {
        no_third_line(grid, crossing, index, number)
      }
    }
  }
}

proof fn no_third_line(grid: Grid, crossing: Crossing, third: Int, k: Int) {
  require are_uncrowded(grid.families), grid.has_crossing(crossing)
  require 0 <= third < grid.families.size
  require third != crossing.first.family, third != crossing.second.family
  claim not passes_through(grid.families[third], k, grid.spot(crossing))

  if not passes_through(grid.families[third], k, grid.spot(crossing)) { return }
  (a, i) = (grid.families[crossing.first.family], crossing.first.number)
  (b, j) = (grid.families[crossing.second.family], crossing.second.number)
  c = grid.families[third]
  site = site_of(a, i, b, j)
  height_is_within(c, site, grid.reach)
  prove (place_of(c, k) * site.scale - height(c, site)).abs() * closeness <= site.scale

  // The third line passes close to a site that's within reach, so its number is small too.
  prove place_of(c, k).abs() * site.scale <= (grid.reach + 2) * site.scale
  if place_of(c, k).abs() > grid.reach + 2 {
    mul_monotonic(grid.reach + 3, place_of(c, k).abs(), site.scale)
  }

  prove place_of(c, k).abs() <= grid.reach + 2
  prove miss(a, i, b, j, c, k) == place_of(c, k) * site.scale - height(c, site)
  crowded_in_any_order(a, i, b, j, c, k)
}

proof fn crowded_in_any_order(a: Family, i: Int, b: Family, j: Int, c: Family, k: Int) {
  require i.abs() <= last_line, j.abs() <= last_line, k.abs() <= last_line
  require miss(a, i, b, j, c, k).abs() <= near_miss
  claim are_crowded(a, b, c), are_crowded(b, c, a), are_crowded(c, a, b)
  claim are_crowded(c, b, a), are_crowded(b, a, c), are_crowded(a, c, b)

  prove is_near_miss(a, i, b, j, c, k), is_near_miss(b, j, c, k, a, i)
  prove is_near_miss(c, k, a, i, b, j), is_near_miss(c, k, b, j, a, i)
  prove is_near_miss(b, j, a, i, c, k), is_near_miss(a, i, c, k, b, j)
}
