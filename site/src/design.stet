// All that someone chooses about a parasol. Everything else is worked out from this.
import json { Json }
import ./canopy { Percent, Radius }
import ./coloring { Scheme }
import ./frame { Frame }
import ./gore { Allowance }
import ./grid { Directions }
import ./palettes { Palette, Swatch }
import ./touch_ups { TouchUps }

pub data Lines { directions: Directions, offsets: List<Percent> }
  where offsets.size == directions.count

// Families that are all slid alike make a pattern that's symmetric about the hub.
pub fn Lines.even(directions: Directions, offset: Percent) -> Lines {
  Lines { directions, offsets: List.filled(directions.count, offset) }
}

// The offset that every family has, or none if they differ.
pub fn Lines.common_offset(self) -> Percent? {
  first = try @offsets.first()
  if @offsets.all(offset => offset == first) { first } else { none }
}

// A family that's slid by a whole gap is back where it began, so `to` can be any number. The family
// may have gone, if the directions changed in the middle of a drag.
pub fn Lines.slid(self, family: Size, to: Int) -> Lines {
  claim result.directions == @directions
  claim every i, offset in result.offsets {
    if i == family { (offset - to) % 100 == 0 } else { offset == @offsets[i] }
  }

  offsets: List<Percent> =
    List.filled_by(@offsets.size, i => if i == family { to.floor_mod(100) } else { @offsets[i] })
  Lines { ..self, offsets }
}

// Symmetric lines stay symmetric. Otherwise the offsets are kept, and repeat if more are needed.
pub fn Lines.with_directions(self, directions: Directions) -> Lines {
  Lines { directions, offsets: List.filled_by(directions.count, i => @offsets[i % @offsets.size]) }
}

pub data Design {
  lines: Lines = Lines.even(:five, 20),
  radius: Radius = 13,
  frame: Frame = Frame {},
  allowance: Allowance = 10,
  scheme: Scheme = Scheme {},
  palette: Palette = Swatch.carnival.palette(),
  touch_ups: TouchUps = TouchUps(),
}

pub Design is Json

// On any other lines, a touch-up would land on another part of the pattern.
pub fn Design.with_lines(self, lines: Lines) -> Design {
  claim result == Design { ..self, lines, touch_ups: result.touch_ups }
  claim if lines == @lines { result == self } else { result.touch_ups.list.is_empty() }

  if lines == @lines { self } else { Design { ..self, lines, touch_ups: TouchUps() } }
}
