// The canopy as it's seen from above: the diamonds that reach it, trimmed at its hem. A diamond's
// side is 1 long here.
import ./diamonds { Diamond, lay_diamonds }
import ./gaps { leave_no_gap }
import ./grid { Arrow, Crossing, Directions, gap, once_if, unit }
import ./nudge { Settled, settle }
import ./point { Point }
import ./polygon
import ./shapes

// How far a family has been slid, as a part of the gap between its lines.
pub type Percent = Int where 0 <= it <= 99

// How many diamonds' sides would fit along a rib.
pub type Radius = Int where 6 <= it <= 20

pub type Ribs = Int where 5 <= it <= 18

pub data Tile {
  crossing: Crossing,
  // Where its lines cross, in gaps from the hub.
  origin: Point,
  outline: List<Point>,
  // In steps, as shapes.stet counts them.
  sharp_angle: Int,
  // How many points its star has, or 0 if it's in none.
  star_points: Int,
}

pub data Canopy { settled: Settled, radius: F64, hem: List<Point>, tiles: List<Tile> }

pub fn grow(directions: Directions, offsets: [Percent], radius: Radius, ribs: Ribs) -> Canopy {
  require offsets.size == directions.count

  spec grid = result.settled.grid
  spec diamonds = lay_diamonds(result.settled)

  // The lines are the ones that were chosen, but for the nudges that the page tells of.
  claim grid.directions == directions and result.settled.nudges.size == offsets.size
  claim every i, family in grid.families {
    family.offset * 100 == offsets[i] * gap + result.settled.nudges[i] * 100
  }

  // Their diamonds cover the whole circle that the ribs' tips are on.
  claim leave_no_gap(diamonds, radius)
  claim identical(result.hem, polygon.regular(ribs, F64(radius)))

  // The tiles are just those diamonds, trimmed at the hem, and no crossing has two.
  claim are_trimmed(result.tiles, diamonds, result.hem)
  claim every crossing: Crossing {
    result.tiles.count(it => it.crossing == crossing) <= once_if(grid.has_crossing(crossing))
  }

  // A diamond is less than 2 across and less than 3 from where its crossing is drawn. So this takes
  // in each one that touches the canopy, and all of its neighbors.
  reach = (radius + 5) * 2 * gap / directions.count
  settled = settle(directions, offsets.map(percent => percent * gap / 100), reach)
  hem = polygon.regular(ribs, F64(radius))
  tiles = trim(directions, lay_diamonds(settled), hem)
  Canopy { settled, radius: F64(radius), hem, tiles }
}

// How many diamonds' sides on the canopy stand for one gap between the lines.
pub fn magnification(directions: Directions) -> F64 { F64(directions.count) / 2.0 }

fn trim(directions: Directions, diamonds: [Diamond], hem: [Point]) -> List<Tile> {
  claim are_trimmed(result, diamonds, hem)
  claim every crossing: Crossing {
    result.count(it => it.crossing == crossing) <= diamonds.count(it => it.crossing == crossing)
  }

  star_points = shapes.star_points(directions, diamonds)
  var tiles = List<Tile>()
  for i, diamond in diamonds {
    outline = part_within(diamond, hem) else continue
    tiles.push(Tile {
      crossing: diamond.crossing,
      origin: diamond.spot.point(),
      outline,
      sharp_angle: shapes.sharp_angle(directions, diamond),
      star_points: star_points[i],
    })
  }

  tiles
}

// Each tile comes from a diamond, and each diamond that's on the canopy at all has a tile.
spec fn are_trimmed(tiles: [Tile], diamonds: [Diamond], hem: [Point]) -> Bool {
  (every tile in tiles {
    any diamond in diamonds { is_tile_of(tile, diamond, hem) }
  })
    and every diamond in diamonds {
      part_within(diamond, hem) is none or any tile in tiles { is_tile_of(tile, diamond, hem) }
    }
}

spec fn is_tile_of(tile: Tile, diamond: Diamond, hem: [Point]) -> Bool {
  tile.crossing == diamond.crossing
    and part_within(diamond, hem) is some(part)
    and identical(tile.outline, part)
}

fn part_within(diamond: Diamond, hem: [Point]) -> List<Point>? {
  polygon.clip(diamond.corners.map(point_of), within: hem)
}

fn point_of(corner: Arrow) -> Point {
  Point { x: F64(corner.x), y: F64(corner.y) } / (F64(gap) * F64(unit))
}
