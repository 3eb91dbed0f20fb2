// Where three lines meet there's no one way to lay the diamonds, so those lines are nudged apart.
import ./grid { Crossing, Directions, Family, Grid, Offset, Reach, Spot, exact_height, gap }
import ./parting { parted }

// A line meets a crossing if it passes within a thousandth of an offset's smallest step. That's
// more than rounding the normals can move it, so no true meeting is missed.
pub const closeness = 1000

// The most that an offset is ever moved, which is half a percent of a gap.
pub const max_nudge = 50

// The offset can be nudged, and still be less than a gap.
pub fn has_room(offset: Offset) -> Bool { offset + max_nudge < gap }

// What the rule means: a line, of any number, passes through the spot. The limit is written
// out, so that a change to `closeness` is refused.
pub spec fn passes_through(family: Family, number: Int, spot: Spot) -> Bool {
  opaque

  miss = (number * gap + family.offset) * spot.scale - exact_height(family, spot)
  -spot.scale <= miss * 1000 <= spot.scale
}

pub spec fn is_lone(families: [Family], crossing: Crossing, spot: Spot) -> Bool {
  every index, family in families {
    index == crossing.first.family
      or index == crossing.second.family
      or every number: Int { not passes_through(family, number, spot) }
  }
}

// No third line passes through any crossing.
pub spec fn is_clear(grid: Grid) -> Bool {
  every crossing: Crossing {
    if grid.has_crossing(crossing) { is_lone(grid.families, crossing, grid.spot(crossing)) }
  }
}

fn has_line_through(family: Family, spot: Spot) -> Bool {
  require spot.scale > 0
  claim result == any number: Int { passes_through(family, number, spot) }

  stride = spot.scale * gap
  to_line_zero = spot.scale * family.offset - family.height(spot)
  ahead = -Int(to_line_zero.floor_div(stride))
  to_next = to_line_zero + stride * ahead
  prove passes_through(family, ahead, spot) == (to_next * closeness <= spot.scale)
  prove passes_through(family, ahead - 1, spot) == ((stride - to_next) * closeness <= spot.scale)
  min(to_next, stride - to_next) * closeness <= spot.scale
}

fn is_meeting(grid: Grid, crossing: Crossing) -> Bool {
  proved require grid.has_crossing(crossing)
  claim result == not is_lone(grid.families, crossing, grid.spot(crossing))

  spot = grid.spot(crossing)
  for index, family in grid.families {
    is_third = index != crossing.first.family and index != crossing.second.family
    if is_third and has_line_through(family, spot) { return true }
  }

  false
}

// The crossings that a third line passes through. Each pair of the lines that meet is listed.
fn meetings_in(grid: Grid) -> List<Crossing> {
  claim result.is_empty() == is_clear(grid)

  crossings = grid.crossings()
  var meetings = List<Crossing>()
  for i, crossing in crossings {
    invariant meetings.is_empty() == every k in 0..i {
      is_lone(grid.families, crossings[k], grid.spot(crossings[k]))
    }

    if is_meeting(grid, crossing) { meetings.push(crossing) }
  }

  meetings
}

pub type Settled {
  pub readonly grid: Grid,
  // What was added to each family's offset.
  pub readonly nudges: List<Int>,
  // Where lines met before they were nudged.
  pub readonly meetings: List<Crossing>,
}
  claim is_clear(@grid)

// Adds one step to the offset of each family that's in a meeting, until there are none. The same
// step on all three lines always parts them, and it keeps a symmetric pattern symmetric. But it can
// bring other lines together, so after so many rounds it turns to a way that can't fail.
pub fn settle(
  directions: Directions,
  offsets: [Offset],
  reach: Reach,
  rounds: Rounds = max_nudge,
) -> Settled {
  require offsets.size == directions.count, offsets.all(offset => has_room(offset))
  claim result.grid.directions == directions and result.grid.reach == reach
  claim result.nudges.size == offsets.size and result.grid.families.size == offsets.size
  claim every i, family in result.grid.families { family.offset == offsets[i] + result.nudges[i] }
  claim every nudge in result.nudges { 0 <= nudge <= gap / 200 }

  // There's a nudge to tell of if lines met, and otherwise nothing is touched.
  claim result.nudges.all(nudge => nudge == 0) == is_clear(Grid(directions, offsets, reach))

  // A nudge is always found.
  claim never panics
  claim terminates

  start = Grid(directions, offsets, reach)
  meetings = meetings_in(start)
  if meetings.is_empty() {
    return Settled { grid: start, nudges: List.filled(offsets.size, 0), meetings }
  }

  grid = stepped_apart(start, meetings, rounds) else parted(start)
  nudges = List.filled_by(offsets.size, i => grid.families[i].offset - offsets[i])
  prove if nudges.all(nudge => nudge == 0) { grid == start }

  Settled { grid, nudges, meetings }
}

type Rounds = Int where 0 <= it <= max_nudge

fn stepped_apart(start: Grid, meetings: [Crossing], rounds: Rounds) -> Grid? {
  proved require every family in start.families { has_room(family.offset) }
  claim if result is some(grid) { is_clear(grid) and is_nudged(start, grid, most: rounds) }
  claim never panics

  var grid = start, left: List<Crossing> = meetings
  for round in 0..rounds {
    invariant is_nudged(start, grid, most: round)

    offsets: List<Offset> = List.filled_by(
      grid.families.size,
      i => grid.families[i].offset + if is_in(left, i) { 1 } else { 0 },
    )
    grid = Grid(start.directions, offsets, start.reach)
    left = meetings_in(grid)
    if left.is_empty() { return grid }
  }

  none
}

// It's the same grid, but that each offset may be up to `most` further on.
pub spec fn is_nudged(start: Grid, grid: Grid, most: Int) -> Bool {
  grid.directions == start.directions
    and grid.reach == start.reach
    and every i, family in grid.families { 0 <= family.offset - start.families[i].offset <= most }
}

fn is_in(meetings: [Crossing], family: Int) -> Bool {
  meetings.any(crossing => crossing.first.family == family or crossing.second.family == family)
}
