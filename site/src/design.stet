// All that someone chooses about a parasol. Everything else is worked out from this.
import ./canopy { Percent, Radius, Ribs }
import ./coloring { Scheme }
import ./grid { Directions }
import ./palettes { Palette, Swatch }

pub data Lines { directions: Directions, offsets: List<Percent> }
  where offsets.size == directions.count

// Families that are all slid alike make a pattern that's symmetric about the hub.
pub fn Lines.even(directions: Directions, offset: Percent) -> Lines {
  Lines { directions, offsets: List.filled(directions.count, offset) }
}

pub data Design {
  lines: Lines = Lines.even(:five, 20),
  radius: Radius = 13,
  ribs: Ribs = 10,
  scheme: Scheme = Scheme {},
  palette: Palette = Swatch.carnival.palette(),
}
