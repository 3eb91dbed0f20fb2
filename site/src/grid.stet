// Families of evenly spaced lines, and where they cross. It's all in whole numbers, so there's
// never any doubt about which side of a line a crossing is on.
import ./point { Point, toward }
import ./sites {
  Site, cross, is_unit, is_within, least_turn, line_is_within, rim_is_within_a_step, site_of,
}

// The distance from one line of a family to the next.
pub const gap = 10_000

// The length of an arrow that stands for a direction.
pub const unit = 1_000_000_000

pub table Directions | count: Int {
  five               | 5
  seven              | 7
  nine               | 9
}

pub data Arrow { x: Int, y: Int }

// An arrow that stands for a direction.
pub type Normal = Arrow where -unit <= it.x <= unit and -unit <= it.y <= unit

// How far a family has been slid.
pub type Offset = Int where 0 <= it < gap

// A distance from the hub. The finest canopy needs ten gaps.
pub type Reach = Int where 0 <= it <= 10 * gap

pub fn Arrow.moved(self, along: Arrow, times: Int) -> Arrow {
  Arrow { x: @x + times * along.x, y: @y + times * along.y }
}

pub type Turn = i128 where -2 * unit * unit <= it <= 2 * unit * unit

// How far `b` is turned from `a`. It's positive for clockwise, and zero if they're parallel.
pub fn turn(a: Normal, b: Normal) -> Turn { i128(a.x) * b.y - i128(a.y) * b.x }

const normals_of_five = spread(5)
const normals_of_seven = spread(7)
const normals_of_nine = spread(9)

pub fn Directions.normals(self) -> [Normal] {
  match self {
    :five => normals_of_five
    :seven => normals_of_seven
    :nine => normals_of_nine
  }
}

fn spread(count: Int) -> List<Normal> {
  List.filled_by(count, index => {
    tip = toward(F64(index) / F64(count)) * F64(unit)
    Arrow { x: tip.x.round().to_int_clamped(), y: tip.y.round().to_int_clamped() }
  })
}

// A family's lines run square to its normal, and slide along it.
pub data Family { normal: Normal, offset: Offset }

// Line 0 of a family is at its offset from the hub, line 1 is a gap further on, and so on.
pub data Line { family: Size, number: Int }

pub data Crossing { first: Line, second: Line }

// An exact point, which is (x / scale, y / scale).
pub data Spot { x: Coordinate, y: Coordinate, scale: Turn }

// No line is more than 13 gaps from the hub. Numbers of this size are quick in a browser.
pub type Coordinate = Int where -26 * gap * unit <= it <= 26 * gap * unit

pub type Grid {
  pub readonly directions: Directions,
  pub readonly families: List<Family>,
  // How far from the hub a crossing may be, and still count.
  pub readonly reach: Reach,
}
  claim @families.size == @directions.count and @families.size == @directions.normals().size
  claim every i, family in @families { family.normal == @directions.normals()[i] }
  claim every family in @families { is_unit(family.normal) }
  // No two families are parallel, so each line crosses every line of every other family.
  claim every i, a in @families {
    every j, b in @families {
      i == j or least_turn <= cross(a.normal, b.normal).abs() <= unit * unit
    }
  }

pub fn Grid.new(directions: Directions, offsets: [Offset], reach: Reach) -> Grid {
  require offsets.size == directions.count
  claim result.families.map(family => family.offset) == offsets
  claim result.directions == directions and result.reach == reach

  normals = directions.normals()
  families = List.filled_by(offsets.size, i => Family { normal: normals[i], offset: offsets[i] })
  Grid { directions, families, reach }
}

// How far a line is from the hub, along its family's normal.
pub fn Grid.place(self, line: Line) -> Int { line.number * gap + @families[line.family].offset }

// The way that a family slides, with a length of 1.
pub fn Grid.direction(self, family: Size) -> Point {
  normal = @families[family].normal
  Point { x: F64(normal.x), y: F64(normal.y) } / F64(unit)
}

// The lines are numbered from -span to span, which takes in all that come within reach.
pub fn Grid.span(self) -> Int { @reach / gap + 2 }

pub fn Grid.has_line(self, line: Line) -> Bool {
  line.family < @families.size and -@span() <= line.number <= @span()
}

pub spec fn once_if(condition: Bool) -> Int {
  if condition { 1 } else { 0 }
}

pub fn Grid.lines(self) -> List<Line> {
  claim every line: Line { result.count(it => it == line) == once_if(@has_line(line)) }

  var lines = List<Line>()
  for family in 0..@families.size {
    for number in -@span()..=@span() {
      invariant every line: Line {
        lines.count(it => it == line)
          == once_if(@has_line(line) and (line.family, line.number) < (family, number))
      }

      lines.push(Line { family, number })
    }
  }

  lines
}

pub fn Grid.spot(self, crossing: Crossing) -> Spot {
  require @has_line(crossing.first), @has_line(crossing.second)
  claim site_at(result) == site_between(@families, crossing)
  claim if result.scale > 0 { is_at(@families, crossing, result) }
  claim result.scale
    == turn(@families[crossing.first.family].normal, @families[crossing.second.family].normal)

  (a, b) = (@families[crossing.first.family].normal, @families[crossing.second.family].normal)
  (along_a, along_b) = (@place(crossing.first), @place(crossing.second))
  Spot { x: along_a * b.y - along_b * a.y, y: along_b * a.x - along_a * b.x, scale: turn(a, b) }
}

pub spec fn site_at(spot: Spot) -> Site { Site { x: spot.x, y: spot.y, scale: spot.scale } }

pub spec fn site_between(families: [Family], crossing: Crossing) -> Site {
  require crossing.first.family < families.size, crossing.second.family < families.size

  (first, second) = (crossing.first, crossing.second)
  site_of(families[first.family], first.number, families[second.family], second.number)
}

// Where a spot is drawn, in gaps from the hub.
pub fn Spot.point(self) -> Point {
  Point { x: F64(@x), y: F64(@y) } * (F64(unit) / F64(gap) / F64(@scale))
}

// How far a spot is from the hub along this family's normal, times the spot's scale.
pub fn Family.height(self, spot: Spot) -> i128 {
  i128(spot.x) * @normal.x + i128(spot.y) * @normal.y
}

// The number of the first line that's at the spot or beyond it.
pub fn Family.line_ahead(self, spot: Spot) -> Int {
  proved require spot.scale >= least_turn
  claim result == exact_line_ahead(self, spot) and result.abs() <= 200
  claim never panics

  -Int((spot.scale * @offset - @height(spot)).floor_div(spot.scale * gap))
}

// The same two for proofs, where numbers have no limit.
pub spec fn exact_height(family: Family, spot: Spot) -> Int {
  spot.x * family.normal.x + spot.y * family.normal.y
}

pub spec fn exact_line_ahead(family: Family, spot: Spot) -> Int {
  require spot.scale > 0
  claim ((result - 1) * gap + family.offset) * spot.scale < exact_height(family, spot)
  claim exact_height(family, spot) <= (result * gap + family.offset) * spot.scale

  behind: Int = spot.scale * family.offset - exact_height(family, spot)
  stride: Int = spot.scale * gap
  -behind.floor_div(stride)
}

pub spec fn is_on(families: [Family], line: Line, spot: Spot) -> Bool {
  line.family < families.size
    and exact_height(families[line.family], spot)
      == (line.number * gap + families[line.family].offset) * spot.scale
}

pub spec fn is_at(families: [Family], crossing: Crossing, spot: Spot) -> Bool {
  spot.scale > 0
    and is_on(families, crossing.first, spot)
    and is_on(families, crossing.second, spot)
    and is_clockwise(
      families[crossing.first.family].normal,
      families[crossing.second.family].normal,
    )
}

spec fn is_clockwise(a: Arrow, b: Arrow) -> Bool { a.x * b.y > a.y * b.x }

// Two lines make one crossing and not two, since the second has to be clockwise from the first.
pub fn Grid.has_crossing(self, crossing: Crossing) -> Bool {
  // It takes in the whole disc, whatever the lines' numbers. Only the last step at its rim is left
  // to rounding.
  claim if is_in_disc(@families, crossing, @reach - 1) { result }
  claim if result { is_in_disc(@families, crossing, @reach) }
  claim never panics

  proof lines_in_the_disc_are_numbered(self, crossing)
  if not (@has_line(crossing.first) and @has_line(crossing.second)) { return false }
  spot = @spot(crossing)
  if spot.scale <= 0 { return false }
  limit = spot.scale / unit * @reach
  proof rim_is_within_a_step(site_at(spot), @reach)
  i128(spot.x) * spot.x + i128(spot.y) * spot.y <= limit * limit
}

// The second line is clockwise from the first, and they cross within this distance of the hub.
pub spec fn is_in_disc(families: [Family], crossing: Crossing, radius: Int) -> Bool {
  opaque

  crossing.first.family < families.size
    and crossing.second.family < families.size
    and is_within(site_between(families, crossing), radius)
}

proof fn lines_in_the_disc_are_numbered(grid: Grid, crossing: Crossing) {
  claim if is_in_disc(grid.families, crossing, grid.reach - 1) {
    grid.has_line(crossing.first) and grid.has_line(crossing.second)
  }

  if not is_in_disc(grid.families, crossing, grid.reach - 1) { return }
  (a, b) = (grid.families[crossing.first.family], grid.families[crossing.second.family])
  site = site_of(a, crossing.first.number, b, crossing.second.number)
  line_is_within(a, crossing.first.number, site, grid.reach - 1)
  line_is_within(b, crossing.second.number, site, grid.reach - 1)
}

pub fn Grid.crossings(self) -> List<Crossing> {
  claim every crossing: Crossing { result.has(crossing) == @has_crossing(crossing) }
  claim every crossing: Crossing {
    result.count(it => it == crossing) == once_if(@has_crossing(crossing))
  }

  lines = @lines()
  var crossings = List<Crossing>()
  for i, first in lines {
    invariant every crossing: Crossing {
      crossings.count(it => it == crossing)
        == if @has_crossing(crossing) { lines[..i].count(it => it == crossing.first) } else { 0 }
    }

    spec before = crossings
    for j, second in lines {
      invariant every crossing: Crossing {
        crossings.count(it => it == crossing) - before.count(it => it == crossing)
          == if @has_crossing(crossing) and crossing.first == first {
            lines[..j].count(it => it == crossing.second)
          } else {
            0
          }
      }

      if @has_crossing(Crossing { first, second }) { crossings.push(Crossing { first, second }) }
    }
  }

  crossings
}
