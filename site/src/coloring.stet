// Which of the five inks a tile gets. That depends only on the whole diamond, and never on where
// it's drawn or how it's cut.
import ./canopy { Tile }
import ./grid { Grid, Line, gap }

// The letters are printed on the wedges, to paint by.
pub table Ink | letter: Str {
  a           | "A"
  b           | "B"
  c           | "C"
  d           | "D"
  e           | "E"
}

// The ink for a tile that's in no star or ribbon.
pub const ground = Ink.e
pub const brights: List<Ink> = [:a, :b, :c, :d]

pub table Mode | label: Str {
  shape        | "Shape"
  ribbon       | "Ribbon"
  star         | "Star"
}

// One of a family's ribbons in this many is colored, starting with the nearest to the hub.
pub type Spacing = Int where 1 <= it <= 6

pub data Scheme {
  mode: Mode = :star,
  ribbon_spacing: Spacing = 3,
  // The families whose ribbons are left as ground.
  plain_families: List<Int> = [],
}

pub fn Scheme.toggled(self, family: Int) -> Scheme {
  others = @plain_families.filter(other => other != family)
  Scheme {
    ..self,
    plain_families: if @plain_families.has(family) { others } else { others + [family] },
  }
}

// No star has fewer points, since a sharp corner is less than a quarter of a turn.
pub const fewest_points = 5

pub fn Scheme.ink(self, grid: Grid, tile: Tile) -> Ink {
  // Each shape has a bright ink to itself, and only stars and colored ribbons stand out otherwise.
  claim if @mode == :shape { result != ground and Int(result) == tile.sharp_angle - 1 }
  claim if @mode == :star { (result == ground) == (tile.star_points == 0) }
  claim if @mode == :ribbon {
    (result == ground)
      == (@rank(grid, tile.crossing.first) is none and @rank(grid, tile.crossing.second) is none)
  }

  match @mode {
    :shape => brights[tile.sharp_angle - 1]
    :ribbon => @ribbon_ink(grid, tile)
    :star if tile.star_points == 0 => ground
    :star => brights[min(tile.star_points - fewest_points, brights.size - 1)]
  }
}

// The diamonds along one line make a ribbon, so each is in two. The one that passes nearer to the
// hub lies on top.
fn Scheme.ribbon_ink(self, grid: Grid, tile: Tile) -> Ink {
  ranks = [tile.crossing.first, tile.crossing.second].filter_map(line => @rank(grid, line))
  rank = ranks.min() else return ground
  brights[rank % brights.size]
}

// Counts a family's colored ribbons outward from the hub, starting at 0. They come from each side
// of the hub in turn. It's none for a plain ribbon.
fn Scheme.rank(self, grid: Grid, line: Line) -> Int? {
  place = grid.place(line)
  from_nearest = (place + gap / 2).floor_div(gap)
  if @plain_families.has(line.family) or from_nearest % @ribbon_spacing != 0 { return none }
  2 * place.abs() / (@ribbon_spacing * gap)
}
