// Which of the five inks a tile gets. That depends only on the whole diamond, and never on where
// it's drawn or how it's cut.
import ./canopy { Tile }
import ./grid { Grid, Line, gap }

// The letters are printed on the wedges, to paint by.
pub table Ink | letter: Str {
  a           | "A"
  b           | "B"
  c           | "C"
  d           | "D"
  e           | "E"
}

// The ink for a tile that's in no star or ribbon.
pub const ground = Ink.e
pub const brights: List<Ink> = [:a, :b, :c, :d]

pub table Mode | label: Str {
  shape        | "Shape"
  ribbon       | "Ribbon"
  star         | "Star"
}

// Going out from the hub, one ribbon in this many is colored.
pub type Spacing = Int where 1 <= it <= 4

pub data Scheme {
  mode: Mode = :star,
  ribbon_spacing: Spacing = 2,
  // The families whose ribbons are left as ground.
  plain_families: List<Int> = [],
}

// No star has fewer points, since a sharp corner is less than a quarter of a turn.
pub const fewest_points = 5

pub fn Scheme.ink(self, grid: Grid, tile: Tile) -> Ink {
  match @mode {
    :shape => brights[tile.sharp_angle - 1]
    :ribbon => @ribbon_ink(grid, tile)
    :star if tile.star_points == 0 => ground
    :star => brights[min(tile.star_points - fewest_points, brights.size - 1)]
  }
}

// The diamonds along one line make a ribbon, so each is in two. The one that passes nearer to the
// hub lies on top.
fn Scheme.ribbon_ink(self, grid: Grid, tile: Tile) -> Ink {
  ranks = [tile.crossing.first, tile.crossing.second].filter_map(line => @rank(grid, line))
  rank = ranks.min() else return ground
  brights[rank % brights.size]
}

// Counts the colored ribbons outward from the hub, starting at 0. It's none for a plain one.
fn Scheme.rank(self, grid: Grid, line: Line) -> Int? {
  gaps_out = grid.place(line).abs() / gap
  if @plain_families.has(line.family) or gaps_out % @ribbon_spacing != 0 { return none }
  gaps_out / @ribbon_spacing
}
