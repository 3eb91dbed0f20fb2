// What shape a diamond has, and which star it's a point of.
import ./diamonds { Diamond }
import ./grid { Arrow, Directions }

// Every angle is a whole number of steps, and there are two steps for each direction in a turn.
pub fn degrees(directions: Directions, steps: Int) -> F64 {
  F64(steps) * 180.0 / F64(directions.count)
}

// The angle at a diamond's first corner is the one between its two lines' normals.
fn first_angle(directions: Directions, diamond: Diamond) -> Int {
  2 * (diamond.crossing.second.family - diamond.crossing.first.family).floor_mod(directions.count)
}

pub fn sharp_angle(directions: Directions, diamond: Diamond) -> Int {
  angle = first_angle(directions, diamond)
  min(angle, directions.count - angle)
}

fn sharp_corners(directions: Directions, diamond: Diamond) -> [Arrow; 2] {
  at = if sharp_angle(directions, diamond) == first_angle(directions, diamond) { 0 } else { 1 }
  [diamond.corners[at], diamond.corners[at + 2]]
}

// The sharp corners that meet at one place.
data Fan { points: Int = 0, angle: Int = 0 }

// A star is a ring of diamonds that all meet at their sharp corners. This gives, for each diamond,
// how many points its star has, or 0 if it's in none. One that's in two goes with the larger.
pub fn star_points(directions: Directions, diamonds: [Diamond]) -> List<Int> {
  claim result.size == diamonds.size

  var fans = Map<Arrow, Fan>()
  for diamond in diamonds {
    for corner in sharp_corners(directions, diamond) {
      edit fan = fans.get_or_insert(corner, Fan {})
      fan.points += 1
      fan.angle += sharp_angle(directions, diamond)
    }
  }

  diamonds.map(diamond => {
    var most = 0
    for corner in sharp_corners(directions, diamond) {
      fan = fans.get(corner) else panic("each sharp corner is in a fan")
      if fan.angle == 2 * directions.count { most = max(most, fan.points) }
    }

    most
  })
}
