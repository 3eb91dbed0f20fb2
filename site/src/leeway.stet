// A proof that two families rule out at most one of a third's nudges. None of this is in the page.
//
// If they ruled out two, the step from one meeting to the other would be whole gaps along the first
// two families, and whole gaps and a nudge along the third. That depends only on the directions, so
// the build tries every such step.
import ./grid { Directions, Family, Grid, Normal, Turn, gap, turn }
import ./nudge { max_nudge }
import ./parting { are_crowded, is_near_miss, last_line, miss, near_miss }
import ./sites { cross, least_turn }

const widest = 2 * last_line

// The directions that passed. The prover is told just a constant's value and its type's claims.
type Checked { passed: List<Directions> }
  claim every directions in @passed { have_no_such_step(directions.normals()) }

const checked = check_all()

fn check_all() -> Checked {
  Checked { passed: Directions.all.filter(directions => have_leeway(directions.normals())) }
}

spec fn have_no_such_step(normals: [Normal]) -> Bool {
  every c in 0..normals.size {
    every b in 0..c {
      every a in 0..b { has_no_such_step(normals[a], normals[b], normals[c]) }
    }
  }
}

fn have_leeway(normals: [Normal]) -> Bool {
  claim if result { have_no_such_step(normals) }
  claim never panics

  for c in 0..normals.size {
    for b in 0..c {
      for a in 0..b {
        if not has_leeway(normals[a], normals[b], normals[c]) { return false }
      }
    }
  }

  true
}

spec fn has_no_such_step(a: Normal, b: Normal, c: Normal) -> Bool {
  opaque

  every i in -widest..widest + 1 {
    every j in -widest..widest + 1 { is_ruled_out(a, b, c, i, j) }
  }
}

// No step of i gaps along a and j gaps along b is whole gaps and a nudge along c.
spec fn is_ruled_out(a: Normal, b: Normal, c: Normal, i: Int, j: Int) -> Bool {
  opaque

  no_nudge_cancels(gap * (i * cross(b, c) + j * cross(c, a)), cross(a, b))
}

fn has_leeway(a: Normal, b: Normal, c: Normal) -> Bool {
  claim if result { has_no_such_step(a, b, c) }
  claim never panics

  for i in -widest..widest + 1 {
    for j in -widest..widest + 1 {
      invariant every q in -widest..j { is_ruled_out(a, b, c, i, q) }

      if may_cancel((turn(b, c) * i + turn(c, a) * j) * gap, turn(a, b)) { return false }
    }
  }

  true
}

spec fn no_nudge_cancels(amount: Int, each_step: Int) -> Bool {
  opaque

  every steps: Int { not cancels(amount, each_step, steps) }
}

// These steps are whole gaps and a nudge, and all but cancel the amount.
spec fn cancels(amount: Int, each_step: Int, steps: Int) -> Bool {
  1 <= steps.floor_mod(gap) <= max_nudge and (amount + steps * each_step).abs() <= 2 * near_miss
}

type Amount = i128 where -least_turn * 1000 * gap <= it <= least_turn * 1000 * gap

fn may_cancel(amount: Amount, each_step: Turn) -> Bool {
  claim result or no_nudge_cancels(amount, each_step)
  claim never panics

  if each_step.abs() < least_turn { return true }

  // A step is far more than a near miss, so only the nearest few could cancel it.
  nearest = -amount / each_step
  is_cancelled(amount, each_step, nearest - 1)
    or is_cancelled(amount, each_step, nearest)
    or is_cancelled(amount, each_step, nearest + 1)
}

fn is_cancelled(amount: Amount, each_step: Turn, steps: i128) -> Bool {
  proved require -1001 * gap <= steps <= 1001 * gap
  claim result == cancels(amount, each_step, steps)
  claim never panics

  1 <= steps.floor_mod(gap) <= max_nudge and (amount + steps * each_step).abs() <= 2 * near_miss
}

// The families a and b, which face as the grid's do, can't crowd both c and c with a nudge.
pub proof fn a_pair_rules_out_one_nudge(
  grid: Grid,
  first: Int,
  a: Family,
  second: Int,
  b: Family,
  third: Int,
  c: Family,
  nudged: Family,
) {
  require 0 <= first < second < third < grid.families.size
  require a.normal == grid.families[first].normal, b.normal == grid.families[second].normal
  require c.normal == grid.families[third].normal, nudged.normal == c.normal
  require 1 <= nudged.offset - c.offset <= max_nudge
  claim not (are_crowded(a, b, c) and are_crowded(a, b, nudged))

  prove checked.passed.has(grid.directions)
  prove has_no_such_step(a.normal, b.normal, c.normal)
  prove every i in -last_line..last_line + 1 {
    every j in -last_line..last_line + 1 {
      every k in -last_line..last_line + 1 {
        if is_near_miss(a, i, b, j, c, k) { not are_crowded(a, b, nudged) }
      }
    }
  } by {
    if is_near_miss(a, i, b, j, c, k) { one_miss_rules_out_the_rest(a, i, b, j, c, k, nudged) }
  }
}

proof fn one_miss_rules_out_the_rest(
  a: Family,
  i: Int,
  b: Family,
  j: Int,
  c: Family,
  k: Int,
  nudged: Family,
) {
  require has_no_such_step(a.normal, b.normal, c.normal), is_near_miss(a, i, b, j, c, k)
  require i.abs() <= last_line, j.abs() <= last_line, k.abs() <= last_line
  require nudged.normal == c.normal, 1 <= nudged.offset - c.offset <= max_nudge
  claim not are_crowded(a, b, nudged)

  prove every p in -last_line..last_line + 1 {
    every q in -last_line..last_line + 1 {
      every r in -last_line..last_line + 1 { not is_near_miss(a, p, b, q, nudged, r) }
    }
  } by {
    steps = (r - k) * gap + nudged.offset - c.offset
    step_is_ruled_out(a.normal, b.normal, c.normal, p - i, q - j, steps)
  }
}

proof fn step_is_ruled_out(a: Normal, b: Normal, c: Normal, i: Int, j: Int, steps: Int) {
  require has_no_such_step(a, b, c), i.abs() <= widest, j.abs() <= widest, steps.abs() <= 100 * gap
  claim not cancels(gap * (i * cross(b, c) + j * cross(c, a)), cross(a, b), steps)

  prove is_ruled_out(a, b, c, i, j)
}
