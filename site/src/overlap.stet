// A proof that no two diamonds overlap. None of this runs.
//
// Walk from one crossing to another. Every line that's passed on the way moves the diamond along
// that line's normal, which is never backward. So the whole of the second diamond is further along
// the walk than the whole of the first, and a straight fence can be put between them.
import ./diamonds { Diamond, is_well_laid, place_ahead }
import ./grid {
  Arrow, Crossing, Family, Line, Spot, exact_height, exact_line_ahead, gap, is_at, is_on,
}
import ./nudge { is_lone, passes_through }
import ./sites { Heading, along }

// Some straight line has one diamond on each side of it. They may touch it, and so each other.
pub spec fn are_apart(a: Diamond, b: Diamond) -> Bool {
  opaque

  walk = walk_to(a.spot, b.spot)
  (walk.x != 0 or walk.y != 0) and every i in 0..4 {
    every j in 0..4 { along(a.corners[i], walk) >= along(b.corners[j], walk) }
  }
}

pub proof fn diamonds_never_overlap(families: [Family], diamonds: [Diamond]) {
  require every diamond in diamonds { is_well_laid(families, diamond) }
  require every crossing: Crossing { diamonds.count(it => it.crossing == crossing) <= 1 }
  claim every j in 0..diamonds.size {
    every i in 0..j { are_apart(diamonds[i], diamonds[j]) }
  } by {
    two_diamonds_are_apart(families, diamonds[i], diamonds[j])
  }
}

spec fn walk_to(to: Spot, from: Spot) -> Heading {
  Heading { x: to.x * from.scale - from.x * to.scale, y: to.y * from.scale - from.y * to.scale }
}

proof fn two_diamonds_are_apart(families: [Family], a: Diamond, b: Diamond) {
  require is_well_laid(families, a), is_well_laid(families, b), a.crossing != b.crossing
  claim are_apart(a, b)

  walk = walk_to(a.spot, b.spot)
  crossings_are_at_different_spots(families, a.crossing, a.spot, b.crossing, b.spot)
  prove every i in 0..4 {
    every j in 0..4 { along(a.corners[i], walk) >= along(b.corners[j], walk) }
  } by {
    // Each corner is the sum of what the families add, and those are compared one by one.
    progress_is_a_corner(families, a, i, walk)
    progress_is_a_corner(families, b, j, walk)
    never_backward(families, corner_of(a, i), corner_of(b, j), families.size)
  }
}

// One of the four corners of a crossing's diamond.
spec data Corner { crossing: Crossing, spot: Spot, index: Int }

spec fn corner_of(diamond: Diamond, index: Int) -> Corner {
  Corner { crossing: diamond.crossing, spot: diamond.spot, index }
}

// What a corner adds to its diamond's first corner, along one family's normal.
spec fn side(corner: Corner, family: Int) -> Int {
  is_past_first = family == corner.crossing.first.family and 1 <= corner.index <= 2
  is_past_second = family == corner.crossing.second.family and 2 <= corner.index <= 3
  if is_past_first or is_past_second { gap } else { 0 }
}

// How far the first `count` families carry a corner along a heading.
spec fn progress(families: [Family], corner: Corner, heading: Heading, count: Int) -> Int {
  require corner.spot.scale > 0, 0 <= count <= families.size
  decreases count

  if count == 0 { return 0 }
  family = families[count - 1]
  distance = place_ahead(family, corner.spot) + side(corner, count - 1)
  progress(families, corner, heading, count - 1) + distance * along(family.normal, heading)
}

proof fn progress_is_a_corner(families: [Family], diamond: Diamond, index: Int, heading: Heading) {
  require is_well_laid(families, diamond), 0 <= index < 4
  claim progress(families, corner_of(diamond, index), heading, families.size)
    == along(diamond.corners[index], heading)

  progress_adds_up(families, corner_of(diamond, index), heading, families.size)
}

proof fn progress_adds_up(families: [Family], corner: Corner, heading: Heading, count: Int) {
  require corner.spot.scale > 0, 0 <= count <= families.size

  spec first = corner.crossing.first.family
  spec second = corner.crossing.second.family

  require first != second

  claim progress(families, corner, heading, count)
    == families[..count].sum(it => place_ahead(it, corner.spot) * it.normal.x) * heading.x
      + families[..count].sum(it => place_ahead(it, corner.spot) * it.normal.y) * heading.y
      + (if first < count {
        side(corner, first) * along(families[first].normal, heading)
      } else {
        0
      })
      + (if second < count {
        side(corner, second) * along(families[second].normal, heading)
      } else {
        0
      })

  decreases count

  if count > 0 { progress_adds_up(families, corner, heading, count - 1) }
}

proof fn never_backward(families: [Family], to: Corner, from: Corner, count: Int) {
  require is_at(families, to.crossing, to.spot), is_at(families, from.crossing, from.spot)
  require 0 <= count <= families.size

  spec walk = walk_to(to.spot, from.spot)
  claim progress(families, to, walk, count) >= progress(families, from, walk, count)

  decreases count

  if count == 0 { return }
  never_backward(families, to, from, count - 1)
  family = families[count - 1]

  // Both spots are in their corners' strips, so the strips are in the same order as the spots.
  corner_is_beside_its_spot(families, to, count - 1)
  corner_is_beside_its_spot(families, from, count - 1)
  walk_changes_height(family, to.spot, from.spot)
  strips_are_in_order(
    family,
    to.spot,
    strip(families, to, count - 1),
    from.spot,
    strip(families, from, count - 1),
  )
  strips_are_in_order(
    family,
    from.spot,
    strip(families, from, count - 1),
    to.spot,
    strip(families, to, count - 1),
  )
}

// A corner stands for an open space. This is the number of a family's next line from there.
spec fn strip(families: [Family], corner: Corner, index: Int) -> Int {
  require corner.spot.scale > 0, 0 <= index < families.size

  exact_line_ahead(families[index], corner.spot) + if side(corner, index) == 0 { 0 } else { 1 }
}

// The spot is between this line and the one before it, or on one of them.
spec fn is_in_strip(family: Family, spot: Spot, number: Int) -> Bool {
  spot.scale > 0
    and ((number - 1) * gap + family.offset) * spot.scale
      <= exact_height(family, spot)
      <= (number * gap + family.offset) * spot.scale
}

proof fn corner_is_beside_its_spot(families: [Family], corner: Corner, index: Int) {
  require is_at(families, corner.crossing, corner.spot), 0 <= index < families.size
  claim is_in_strip(families[index], corner.spot, strip(families, corner, index))
}

proof fn own_line_is_ahead(families: [Family], line: Line, spot: Spot) {
  require spot.scale > 0, is_on(families, line, spot)
  claim exact_line_ahead(families[line.family], spot) == line.number
}

proof fn strips_are_in_order(family: Family, a: Spot, a_strip: Int, b: Spot, b_strip: Int) {
  require is_in_strip(family, a, a_strip), is_in_strip(family, b, b_strip)
  claim if a_strip > b_strip {
    exact_height(family, a) * b.scale >= exact_height(family, b) * a.scale
  }

  if a_strip <= b_strip { return }

  // The line that ends b's strip has a on one side of it, and b on the other.
  fence = b_strip * gap + family.offset
  mul_monotonic(fence * a.scale, exact_height(family, a), b.scale)
  mul_monotonic(exact_height(family, b), fence * b.scale, a.scale)
}

proof fn walk_changes_height(family: Family, to: Spot, from: Spot) {
  claim along(family.normal, walk_to(to, from))
    == exact_height(family, to) * from.scale - exact_height(family, from) * to.scale
}

// This is where the nudge is needed: two crossings at one spot would take a third line.
proof fn crossings_are_at_different_spots(
  families: [Family],
  a: Crossing,
  at_a: Spot,
  b: Crossing,
  at_b: Spot,
) {
  require is_at(families, a, at_a), is_at(families, b, at_b), a != b
  require is_lone(families, a, at_a)
  claim walk_to(at_a, at_b).x != 0 or walk_to(at_a, at_b).y != 0

  if walk_to(at_a, at_b).x != 0 or walk_to(at_a, at_b).y != 0 { return }
  same_spot_has_the_same_lines(families, b.first, at_a, at_b)
  same_spot_has_the_same_lines(families, b.second, at_a, at_b)

  // No third family passes through the spot, so b's lines can only be a's own.
  own_line_is_ahead(families, a.first, at_a)
  own_line_is_ahead(families, a.second, at_a)
  prove b.first == a.first or b.first == a.second
  prove b.second == a.first or b.second == a.second
}

proof fn same_spot_has_the_same_lines(families: [Family], line: Line, a: Spot, b: Spot) {
  require a.scale > 0, b.scale > 0, is_on(families, line, b)
  require walk_to(a, b).x == 0, walk_to(a, b).y == 0
  claim passes_through(families[line.family], line.number, a)
  claim exact_line_ahead(families[line.family], a) == line.number

  prove is_on(families, line, a)
}
