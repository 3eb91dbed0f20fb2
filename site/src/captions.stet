// The sentences that the page says about a pattern.
import ./canopy { Canopy, Tile }
import ./design { Lines }
import ./frame { Frame }
import ./grid { Directions, gap }
import ./shapes

pub fn summary(lines: Lines, canopy: Canopy) -> Text {
  var parts: List<Text> = ["{canopy.tiles.size.with_commas()} diamonds"]
  if symmetry(lines, canopy.settled.nudges) is some(folds) { parts.push("{folds}-fold symmetry") }
  if is_penrose(lines, canopy.settled.nudges) { parts.push("a true Penrose tiling") }
  parts.join(" · ")
}

// How many times the tiles look the same in one turn, if the families are all slid alike. Lines
// that are halfway are the same from both sides, which doubles it.
fn symmetry(lines: Lines, nudges: [Int]) -> Int? {
  offset = try lines.common_offset()
  if nudges.any(it => it != nudges[0]) { return none }
  lines.directions.count * if offset == 50 and nudges[0] == 0 { 2 } else { 1 }
}

// De Bruijn showed that five families obey Penrose's rules if their offsets add up to whole gaps.
fn is_penrose(lines: Lines, nudges: [Int]) -> Bool {
  lines.directions == :five and lines.offsets.sum() % 100 == 0 and nudges.all(it => it == 0)
}

pub fn tile(directions: Directions, tile: Tile) -> Text {
  families = numbered([tile.crossing.first.family, tile.crossing.second.family].sorted())
  angle = shapes.degrees(directions, tile.sharp_angle).to_fixed(0)
  star = if tile.star_points == 0 { "" } else { ", in a star with {tile.star_points} points" }
  "Families {families} cross to make this {angle}° diamond{star}."
}

// What to say about the nudges, or none if there weren't any.
pub fn nudge(nudges: [Int]) -> Text? {
  var nudged = List<Size>()
  for family, steps in nudges {
    if steps > 0 { nudged.push(family) }
  }

  if nudged.is_empty() { return none }
  who = if nudged.size == nudges.size {
    "all {nudges.size} families"
  } else {
    "families {numbered(nudged)}"
  }

  most = nudges.max() else 0
  amount = if most == 1 { percent(most) } else { "up to {percent(most)}" }
  "Three lines met at a point, so {who} were nudged by {amount} of a gap."
}

pub fn cleared(touch_ups: Int) -> Text {
  them = if touch_ups == 1 { "it" } else { "them" }
  "That cleared {touch_ups.with_noun("touch-up", "touch-ups")}. Undo brings {them} back."
}

pub fn wedges(indexes: [Size]) -> Text {
  is_run = indexes.size > 3 and indexes[indexes.size - 1] - indexes[0] == indexes.size - 1
  if is_run {
    return "Wedges {indexes[0] + 1} to {indexes[0] + indexes.size}"
  }

  "{if indexes.size == 1 { "Wedge" } else { "Wedges" }} {numbered(indexes)}"
}

// Lists some indexes as people count them, as in "1, 3 and 5".
fn numbered(indexes: [Size]) -> Text {
  var numbers = indexes.map(index => "{index + 1}")
  last = numbers.pop() else return ""
  if numbers.is_empty() { last } else { "{numbers.join(", ")} and {last}" }
}

pub fn measurements(frame: Frame) -> Text {
  bow = if frame.bow == 0 { "" } else { ", {frame.bow}% bow" }
  "{frame.ribs} ribs, {centimeters(frame.rib_millimeters())}{bow}"
}

pub fn centimeters(millimeters: F64) -> Text { "{(millimeters / 10.0).to_fixed(1)} cm" }

pub fn percent(steps: Int) -> Text { "{(F64(steps) * 100.0 / F64(gap)).to_fixed(2)}%" }

expect wedges([0, 1, 2, 3, 4]) == "Wedges 1 to 5"
expect wedges([0, 2, 4, 6]) == "Wedges 1, 3, 5 and 7"
expect nudge([0, 0, 0, 0, 0]) is none

expect nudge([0, 2, 1, 0, 1])
  == "Three lines met at a point, so families 2, 3 and 5 were nudged by up to 0.02% of a gap."
