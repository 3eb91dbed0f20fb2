// The diamonds that have been given an ink by hand. Each is known by the two lines that cross to
// make it, which stay the same however the canopy is trimmed, cut or colored.
import json { Json }
import ./coloring { Ink }
import ./grid { Crossing, Line }

pub const most = 100

pub data TouchUp { crossing: Crossing, ink: Ink }

// With its fields' names, a full set would make a link too long for most web servers.
pub TouchUp is StandIn {
  As = (Size, Int, Size, Int, Ink)

  fn stand_in(self) -> Self.As {
    (first, second) = (@crossing.first, @crossing.second)
    (first.family, first.number, second.family, second.number, @ink)
  }

  fn from_stand_in(take row: Self.As) -> TouchUp? {
    (first, second) = (Line { family: row.0, number: row.1 }, Line { family: row.2, number: row.3 })
    TouchUp { crossing: Crossing { first, second }, ink: row.4 }
  }
}

// They're kept in order, so two designs with the same touch-ups are the same design.
pub type TouchUps { pub readonly list: List<TouchUp> }
  claim @list.size <= 100
  // allow(slow-guard): There are at most 100.
  claim every j in 0..@list.size {
    every i in 0..j { comes_before(@list[i].crossing, @list[j].crossing) }
  }

pub TouchUps is Json

fn comes_before(a: Crossing, b: Crossing) -> Bool {
  (a.first.family, a.first.number, a.second.family, a.second.number)
    < (b.first.family, b.first.number, b.second.family, b.second.number)
}

pub fn TouchUps.new() -> TouchUps {
  claim result.list.is_empty()

  TouchUps { list: [] }
}

pub fn TouchUps.ink_of(self, crossing: Crossing) -> Ink? {
  claim every it in @list {
    if it.crossing == crossing { result == it.ink }
  }

  claim if result is some(ink) { @list.has(TouchUp { crossing, ink }) }

  @list.first_where(it => it.crossing == crossing)?.ink
}

// Moves a diamond on to its next ink. `usual` is the one that it has if it isn't touched up.
// Returns false if that would make too many.
pub fn TouchUps.advance(edit self, crossing: Crossing, usual: Ink) -> Bool {
  spec before = old @ink_of(crossing)
  claim result == (before is not none or old @list.size < 100)
  claim if not result { self == old self }
  claim if result {
    Int(@ink_of(crossing) else usual) == (Int(before else usual) + 1) % 5
  }

  claim if result { @ink_of(crossing) != usual }

  // No other diamond gains, loses or changes a touch-up.
  claim every other: Crossing {
    other == crossing or @ink_of(other) == (old self).ink_of(other)
  }

  ink = Ink.all[(Int(@ink_of(crossing) else usual) + 1) % Ink.all.size]
  at = @list.find_where(it => not comes_before(it.crossing, crossing)) else @list.size
  if @ink_of(crossing) is none {
    if @list.size == most { return false }
    @list.insert(at, TouchUp { crossing, ink })
  } else if ink == usual {
    _ = @list.remove(at)
  } else {
    @list[at].ink = ink
  }

  true
}
