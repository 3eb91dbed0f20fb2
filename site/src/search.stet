// The second part of the proof that there are no gaps: among endless lines, some crossing's shape
// holds any target. None of this runs.
//
// It goes a family at a time. A new family cuts the old tiling apart along its ribbons, and shifts
// each band between them. So the target is either in one of those bands, or on a ribbon. To search
// a ribbon is the same job again, but keeping to one line, which is called the track.
import ./extents {
  ahead, blend, dot, extent, far, near, own_line_is_ahead, shapes_are_convex, shapes_keep_order,
  share, share_is_the_most, walk, walk_changes_height, walk_rises,
}
import ./grid { Arrow, Family, gap }
import ./sites { Heading, Site, along, cross, height, lies_on, place_of, site_of }

// A line and a crossing, whose numbers can be of any size.
pub spec data Track { family: Int, number: Int }
pub spec data Junction { first: Track, second: Track, site: Site }

pub spec fn is_junction(families: [Family], junction: Junction) -> Bool {
  opaque

  (a, b) = (junction.first, junction.second)
  0 <= a.family < families.size
    and 0 <= b.family < families.size
    and junction.site == site_of(families[a.family], a.number, families[b.family], b.number)
}

pub spec fn none_are_parallel(families: [Family]) -> Bool {
  opaque

  every j in 0..families.size {
    every i in 0..j { cross(families[i].normal, families[j].normal) != 0 }
  }
}

spec fn junction_of(families: [Family], a: Track, b: Track) -> Junction {
  opaque

  require none_are_parallel(families), 0 <= a.family < b.family < families.size
  claim is_junction(families, result) and result.site.scale > 0
  claim lies_on(result.site, families[a.family], a.number)
  claim lies_on(result.site, families[b.family], b.number)

  (first, second) = if cross(families[a.family].normal, families[b.family].normal) > 0 {
    (a, b)
  } else {
    (b, a)
  }

  site = site_of(families[first.family], first.number, families[second.family], second.number)
  Junction { first, second, site }
}

// The first `count` families make the tiling, and a track is a line of a later one.
pub spec fn is_a_search(families: [Family], count: Int, track: Track?) -> Bool {
  none_are_parallel(families) and match track {
    some(line) => 1 <= count <= line.family < families.size
    none => 2 <= count <= families.size
  }
}

spec fn is_on_track(families: [Family], track: Track?, site: Site) -> Bool {
  opaque

  line = track else return true
  0 <= line.family < families.size and lies_on(site, families[line.family], line.number)
}

spec fn keeps_to(families: [Family], track: Track?, heading: Heading) -> Bool {
  opaque

  line = track else return true
  0 <= line.family < families.size and along(families[line.family].normal, heading) == 0
}

// The target goes no further than the site's shape, along any heading that keeps to the track.
pub spec fn holds(
  families: [Family],
  count: Int,
  track: Track?,
  site: Site,
  target: Heading,
) -> Bool {
  opaque

  site.scale > 0 and 0 <= count <= families.size and every heading: Heading {
    if keeps_to(families, track, heading) {
      dot(target, heading) <= extent(families, count, site, heading)
    }
  }
}

pub proof fn holds_along(
  families: [Family],
  count: Int,
  track: Track?,
  site: Site,
  target: Heading,
  heading: Heading,
) {
  require site.scale > 0, 0 <= count <= families.size
  require holds(families, count, track, site, target),
    track is none or keeps_to(families, track, heading)
  claim dot(target, heading) <= extent(families, count, site, heading)
}

pub spec fn is_found(
  families: [Family],
  count: Int,
  track: Track?,
  target: Heading,
  junction: Junction,
) -> Bool {
  is_junction(families, junction)
    and junction.site.scale > 0
    and is_on_track(families, track, junction.site)
    and holds(families, count, track, junction.site, target)
}

// Where the target was, before this family shifted the band that ends at its line.
spec fn unshifted(target: Heading, family: Family, number: Int) -> Heading {
  opaque

  place = place_of(family, number)
  Heading { x: target.x - place * family.normal.x, y: target.y - place * family.normal.y }
}

proof fn unshifted_along(target: Heading, family: Family, number: Int, heading: Heading) {
  claim dot(unshifted(target, family, number), heading)
    == dot(target, heading) - place_of(family, number) * along(family.normal, heading)
}

pub spec fn search(families: [Family], count: Int, track: Track?, target: Heading) -> Junction {
  opaque

  require is_a_search(families, count, track)
  claim is_found(families, count, track, target, result)
  decreases (count, 1, 0)

  if not is_a_search(families, count - 1, track) {
    return search_lattice(families, count, track, target)
  }

  // Band 0 may be past the target, but it shows how far to go back.
  family = families[count - 1]
  tried = search(families, count - 1, track, unshifted(target, family, 0))
  band = ahead(family, tried.site)
  if band >= 0 { return search_from(families, count, track, target, 0, tried) }
  start = search(families, count - 1, track, unshifted(target, family, band))
  proof later_bands_find_lower(families, count - 1, track, target, band, start.site, 0, tried.site)
  search_from(families, count, track, target, band, start)
}

// Tries each band in turn. `here` is where the target would be, if it were in this one.
spec fn search_from(
  families: [Family],
  count: Int,
  track: Track?,
  target: Heading,
  band: Int,
  here: Junction,
) -> Junction {
  opaque

  require is_a_search(families, count, track), is_a_search(families, count - 1, track)
  require is_found(families, count - 1, track, unshifted(target, families[count - 1], band), here)
  require ahead(families[count - 1], here.site) >= band
  claim is_found(families, count, track, target, result)
  decreases (count, 0, ahead(families[count - 1], here.site) - band)

  family = families[count - 1]
  if ahead(family, here.site) == band {
    proof band_holds(families, count, track, target, band, here.site)
    return here
  }

  next = search(families, count - 1, track, unshifted(target, family, band + 1))
  proof later_bands_find_lower(
    families,
    count - 1,
    track,
    target,
    band,
    here.site,
    band + 1,
    next.site,
  )
  if ahead(family, next.site) > band {
    return search_from(families, count, track, target, band + 1, next)
  }

  if lies_on(next.site, family, band) {
    proof own_line_is_ahead(family, next.site, band)
    proof band_holds(families, count, track, target, band + 1, next.site)
    return next
  }

  // The target is past this band and short of the next, so it's on the ribbon between them.
  ribbon = Track { family: count - 1, number: band }
  found = match track {
    some(line) => junction_of(families, ribbon, line)
    none => search(families, count - 1, ribbon, target)
  }

  proof lines_are_in_order(family, here.site, band)
  proof lines_are_in_order(family, next.site, band)
  proof ribbon_holds(families, count, track, target, band, found.site, here.site, next.site)
  found
}

proof fn lines_are_in_order(family: Family, site: Site, number: Int) {
  require site.scale > 0
  claim (ahead(family, site) > number)
    == (height(family, site) > place_of(family, number) * site.scale)
}

proof fn walk_keeps_to(families: [Family], track: Track?, from: Site, to: Site) {
  require is_on_track(families, track, from), is_on_track(families, track, to)
  claim keeps_to(families, track, walk(from, to))

  if track is some(line) { walk_changes_height(families[line.family], from, to) }
}

// If `to` holds a target, all of the shape at `from` comes before that target.
proof fn comes_before(
  families: [Family],
  count: Int,
  track: Track?,
  from: Site,
  to: Site,
  target: Heading,
) {
  require from.scale > 0, to.scale > 0, 0 <= count <= families.size
  require is_on_track(families, track, from), is_on_track(families, track, to)
  require holds(families, count, track, to, target)
  claim extent(families, count, from, walk(from, to)) <= dot(target, walk(from, to))

  walk_keeps_to(families, track, to, from)
  shapes_keep_order(families, count, from, to)
}

proof fn later_bands_find_lower(
  families: [Family],
  count: Int,
  track: Track?,
  target: Heading,
  early: Int,
  from: Site,
  late: Int,
  to: Site,
) {
  require from.scale > 0, to.scale > 0, 0 <= count < families.size, early < late
  require is_on_track(families, track, from), is_on_track(families, track, to)
  require holds(families, count, track, from, unshifted(target, families[count], early))
  require holds(families, count, track, to, unshifted(target, families[count], late))
  claim ahead(families[count], to) <= ahead(families[count], from)

  family = families[count]
  walk_keeps_to(families, track, from, to)
  comes_before(families, count, track, from, to, unshifted(target, family, late))
  unshifted_along(target, family, early, walk(from, to))
  unshifted_along(target, family, late, walk(from, to))
  if ahead(family, to) > ahead(family, from) { walk_rises(family, ahead(family, from), from, to) }
}

proof fn band_holds(
  families: [Family],
  count: Int,
  track: Track?,
  target: Heading,
  band: Int,
  site: Site,
) {
  require site.scale > 0, 1 <= count <= families.size

  spec family = families[count - 1]

  require holds(families, count - 1, track, site, unshifted(target, family, band))
  require near(family, site) <= place_of(family, band) <= far(family, site)

  claim holds(families, count, track, site, target)

  prove every heading: Heading {
    if keeps_to(families, track, heading) {
      dot(target, heading) <= extent(families, count, site, heading)
    }
  } by {
    unshifted_along(target, family, band, heading)
  }
}

// The site is the best on the ribbon's line, and the bands on each side point back to that line.
proof fn ribbon_holds(
  families: [Family],
  count: Int,
  track: Track?,
  target: Heading,
  band: Int,
  site: Site,
  above: Site,
  below: Site,
) {
  require is_a_search(families, count, track), site.scale > 0, above.scale > 0, below.scale > 0

  spec family = families[count - 1]

  require lies_on(site, family, band), is_on_track(families, track, site)
  require track is not none
    or holds(families, count - 1, Track { family: count - 1, number: band }, site, target)
  require is_on_track(families, track, above), is_on_track(families, track, below)
  require height(family, above) > place_of(family, band) * above.scale
  require height(family, below) < place_of(family, band) * below.scale
  require holds(families, count - 1, track, above, unshifted(target, family, band))
  require holds(families, count - 1, track, below, unshifted(target, family, band + 1))

  claim holds(families, count, track, site, target)

  own_line_is_ahead(family, site, band)

  // Whichever side of the ribbon a heading goes to, there's a site on the other.
  walk_rises(family, band, site, above)
  walk_rises(family, band, below, site)
  prove every heading: Heading {
    if keeps_to(families, track, heading) {
      dot(target, heading) <= extent(families, count, site, heading)
    }
  } by {
    if along(family.normal, heading) > 0 {
      holds_across(families, count - 1, track, target, band, site, band + 1, below, heading)
      share_is_the_most(family, site, heading, place_of(family, band + 1))
      unshifted_along(target, family, band + 1, heading)
    } else {
      holds_across(families, count - 1, track, target, band, site, band, above, heading)
      share_is_the_most(family, site, heading, place_of(family, band))
      unshifted_along(target, family, band, heading)
    }
  }
}

// A heading to one side of the ribbon, and the walk to a site on the other, blend into one that
// goes along it.
proof fn holds_across(
  families: [Family],
  count: Int,
  track: Track?,
  target: Heading,
  ribbon: Int,
  site: Site,
  band: Int,
  other: Site,
  heading: Heading,
) {
  require is_a_search(families, count + 1, track), site.scale > 0, other.scale > 0

  spec family = families[count]
  spec moved = unshifted(target, family, band)
  spec out = along(family.normal, heading)
  spec back = along(family.normal, walk(site, other))

  require is_on_track(families, track, site), is_on_track(families, track, other)
  require track is not none
    or holds(families, count, Track { family: count, number: ribbon }, site, target)
  require holds(families, count, track, other, moved), keeps_to(families, track, heading)
  require (out >= 0 and back < 0) or (out <= 0 and back > 0)

  claim dot(moved, heading) <= extent(families, count, site, heading)

  level = blend(heading, back.abs(), walk(site, other), out.abs())
  blend_is_level(families, track, family, heading, walk(site, other))
  holds_level(families, count, track, target, ribbon, site, level)
  unshifted_along(target, family, band, level)
  shapes_are_convex(families, count, site, heading, back.abs(), walk(site, other), out.abs())
  comes_before(families, count, track, site, other, moved)
  rest_of_a_blend(
    moved,
    heading,
    back.abs(),
    extent(families, count, site, heading),
    walk(site, other),
    out.abs(),
    extent(families, count, site, walk(site, other)),
  )
}

proof fn rest_of_a_blend(
  target: Heading,
  a: Heading,
  of_a: Int,
  a_extent: Int,
  b: Heading,
  of_b: Int,
  b_extent: Int,
) {
  require of_a > 0, of_b >= 0, b_extent <= dot(target, b)
  require dot(target, blend(a, of_a, b, of_b)) <= of_a * a_extent + of_b * b_extent
  claim dot(target, a) <= a_extent
}

proof fn blend_is_level(families: [Family], track: Track?, family: Family, a: Heading, b: Heading) {
  spec out = along(family.normal, a)
  spec back = along(family.normal, b)
  spec level = blend(a, back.abs(), b, out.abs())

  require keeps_to(families, track, a), keeps_to(families, track, b)
  require (out >= 0 and back < 0) or (out <= 0 and back > 0)

  claim along(family.normal, level) == 0 and keeps_to(families, track, level)

  along_a_blend(family.normal, a, back.abs(), b, out.abs())
}

proof fn along_a_blend(normal: Arrow, a: Heading, of_a: Int, b: Heading, of_b: Int) {
  claim along(normal, blend(a, of_a, b, of_b)) == of_a * along(normal, a) + of_b * along(normal, b)
}

// With no track, the ribbon was searched. With one, the only heading that keeps to both is zero.
proof fn holds_level(
  families: [Family],
  count: Int,
  track: Track?,
  target: Heading,
  ribbon: Int,
  site: Site,
  heading: Heading,
) {
  require is_a_search(families, count + 1, track), site.scale > 0
  require track is not none
    or holds(families, count, Track { family: count, number: ribbon }, site, target)
  require keeps_to(families, track, heading), along(families[count].normal, heading) == 0
  claim dot(target, heading) <= extent(families, count, site, heading)

  if track is some(line) {
    square_to_both_is_zero(families[count].normal, families[line.family].normal, heading)
  }
}

proof fn square_to_both_is_zero(a: Arrow, b: Arrow, heading: Heading) {
  require cross(a, b) != 0, along(a, heading) == 0, along(b, heading) == 0
  claim heading == Heading { x: 0, y: 0 }
}

// The search ends with two families, or with one and the track. Their diamonds make a plain
// lattice.
spec fn search_lattice(families: [Family], count: Int, track: Track?, target: Heading) -> Junction {
  opaque

  require is_a_search(families, count, track), not is_a_search(families, count - 1, track)
  claim is_found(families, count, track, target, result)

  second = track else Track { family: 1, number: row(families[1], families[0].normal, target) }
  (a, b) = (families[0], families[second.family])
  prove cross(a.normal, b.normal) != 0
  found = junction_of(families, Track { family: 0, number: row(a, b.normal, target) }, second)
  prove every heading: Heading {
    if keeps_to(families, track, heading) {
      dot(target, heading) <= extent(families, count, found.site, heading)
    }
  } by {
    prove extent(families, 1, found.site, heading) == share(a, found.site, heading)
    lattice_holds(a, b, track is none, found.site, target, heading)
  }

  found
}

// The target is a sum of two normals. This is how much of `a` that takes, times the turn to `b`.
spec fn weight(a: Arrow, b: Arrow, target: Heading) -> Int {
  across = target.x * b.y - target.y * b.x
  if cross(a, b) > 0 { across } else { -across }
}

// Which of a family's ribbons the target is on, in a lattice with one other.
spec fn row(family: Family, other: Arrow, target: Heading) -> Int {
  opaque

  spec turn = cross(family.normal, other).abs()

  claim turn == 0
    or place_of(family, result) * turn
      <= weight(family.normal, other, target)
      <= place_of(family, result + 1) * turn

  size = cross(family.normal, other).abs()
  if size == 0 { return 0 }
  (weight(family.normal, other, target) - family.offset * size).floor_div(gap * size)
}

proof fn lattice_holds(
  a: Family,
  b: Family,
  has_both: Bool,
  site: Site,
  target: Heading,
  heading: Heading,
) {
  require site.scale > 0, cross(a.normal, b.normal) != 0, lies_on(site, a, row(a, b.normal, target))
  require if has_both {
    lies_on(site, b, row(b, a.normal, target))
  } else {
    along(b.normal, heading) == 0
  }

  claim dot(target, heading)
    <= share(a, site, heading) + if has_both { share(b, site, heading) } else { 0 }

  turn = cross(a.normal, b.normal).abs()
  prove turn * dot(target, heading)
    == weight(a.normal, b.normal, target) * along(a.normal, heading)
      + weight(b.normal, a.normal, target) * along(b.normal, heading)
  row_holds(a, b.normal, site, target, heading)
  if has_both { row_holds(b, a.normal, site, target, heading) }
}

proof fn row_holds(family: Family, other: Arrow, site: Site, target: Heading, heading: Heading) {
  require site.scale > 0,
    cross(family.normal, other) != 0,
    lies_on(site, family, row(family, other, target))
  claim weight(family.normal, other, target) * along(family.normal, heading)
    <= cross(family.normal, other).abs() * share(family, site, heading)

  (number, turn) = (row(family, other, target), cross(family.normal, other).abs())
  rate = along(family.normal, heading)
  own_line_is_ahead(family, site, number)
  if rate > 0 {
    prove share(family, site, heading) == place_of(family, number + 1) * rate
  } else {
    prove share(family, site, heading) == place_of(family, number) * rate
  }
}
