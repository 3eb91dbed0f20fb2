// The canopy as it's seen from above: the diamonds that reach it, trimmed at its hem. A diamond's
// side is 1 long here.
import ./diamonds { Diamond, lay_diamonds }
import ./grid { Arrow, Crossing, Directions, gap, unit }
import ./nudge { Settled, settle }
import ./point { Point }
import ./polygon
import ./shapes

// How far a family has been slid, as a part of the gap between its lines.
pub type Percent = Int where 0 <= it <= 99

// How many diamonds' sides would fit along a rib.
pub type Radius = Int where 6 <= it <= 20

pub type Ribs = Int where 5 <= it <= 18

pub data Tile {
  crossing: Crossing,
  // Where its lines cross, in gaps from the hub.
  origin: Point,
  outline: List<Point>,
  // In steps, as shapes.stet counts them.
  sharp_angle: Int,
  // How many points its star has, or 0 if it's in none.
  star_points: Int,
}

pub data Canopy { settled: Settled, radius: F64, hem: List<Point>, tiles: List<Tile> }

pub fn grow(directions: Directions, offsets: [Percent], radius: Radius, ribs: Ribs) -> Canopy {
  require offsets.size == directions.count

  // A diamond is less than 2 across and less than 3 from where its crossing is drawn. So this takes
  // in each one that touches the canopy, and all of its neighbors.
  reach = (radius + 5) * 2 * gap / directions.count
  settled = settle(directions, offsets.map(percent => percent * gap / 100), reach)
  hem = polygon.regular(ribs, F64(radius))
  tiles = trim(directions, lay_diamonds(settled), hem)
  Canopy { settled, radius: F64(radius), hem, tiles }
}

// How many diamonds' sides on the canopy stand for one gap between the lines.
pub fn magnification(directions: Directions) -> F64 { F64(directions.count) / 2.0 }

fn trim(directions: Directions, diamonds: [Diamond], hem: [Point]) -> List<Tile> {
  star_points = shapes.star_points(directions, diamonds)
  var tiles = List<Tile>()
  for i, diamond in diamonds {
    outline = polygon.clip(diamond.corners.map(point_of), within: hem) else continue
    tiles.push(Tile {
      crossing: diamond.crossing,
      origin: diamond.spot.point(),
      outline,
      sharp_angle: shapes.sharp_angle(directions, diamond),
      star_points: star_points[i],
    })
  }

  tiles
}

fn point_of(corner: Arrow) -> Point {
  Point { x: F64(corner.x), y: F64(corner.y) } / (F64(gap) * F64(unit))
}
