// How the parasol turns, and how it looks from one side. A rib is 1 long here.
import math { pi }
import ./dome { Band }
import ./frame { Frame }
import ./point { Point, toward }

// Its angle is in turns, and its speed in turns a second.
pub data Spin { angle: F64 = 0.0, speed: F64 = 0.0 }

const top_speed = 3.0
const flick_speed = 0.4

// About how long a flick takes to die down.
const settling_seconds = 0.6

// The speed eases toward the one that's wanted, in the same way at any frame rate.
pub fn Spin.after(self, seconds: F64, wanted: F64) -> Spin {
  extra = @speed - wanted
  left = (-seconds / settling_seconds).exp()
  turned = wanted * seconds + extra * settling_seconds * (1.0 - left)
  speed = if extra.abs() < 0.002 { wanted } else { wanted + extra * left }
  Spin { angle: (@angle + turned).floor_mod(1.0), speed }
}

// A hand has turned it this far in this time. Averaging the speed smooths out a jerky pointer.
pub fn Spin.pushed(self, turns: F64, seconds: F64) -> Spin {
  speed = (turns / max(seconds, 0.004)).clamp(-top_speed, top_speed)
  Spin { angle: (@angle + turns).floor_mod(1.0), speed: (@speed + speed) / 2.0 }
}

// A flick from a key, which is clockwise for 1 and the other way for -1.
pub fn Spin.flicked(self, way: F64) -> Spin {
  Spin { ..self, speed: (@speed + way * flick_speed).clamp(-top_speed, top_speed) }
}

// `drop` is how far the tips are below the hub, and `tilt` is how many degrees the parasol leans
// away from someone who's looking down on it.
pub data Pose { frame: Frame, drop: F64, spin: Spin, tilt: F64 }

// Where something is seen that's this far out along a rib, and this far below the hub.
pub fn Pose.project(self, rib: F64, out: F64, below: F64) -> Point {
  level = toward(@spin.angle + rib / F64(@frame.ribs)) * out
  tilt = @tilt.to_radians()
  Point { x: level.x, y: level.y * tilt.cos() + below * tilt.sin() }
}

pub fn Pose.tip(self, rib: Int) -> Point { @project(F64(rib), @frame.spread(), @drop) }

// Where a wedge's hub would be seen, and its tips from there, if all of it lay flat on this band.
pub fn Pose.spread_on(self, band: Band, wedge: Int) -> (Point, (Point, Point)) {
  (out, top) = (@frame.spread(), band.depth_at(0.0))
  below = band.depth_at(out) - top
  (
    @project(0.0, 0.0, top),
    (@project(F64(wedge), out, below), @project(F64(wedge + 1), out, below)),
  )
}

// How many of a wedge's bands face the eye. The rest are behind the dome, since each is steeper
// than the last.
pub fn Pose.bands_in_sight(self, bands: [Band], wedge: Int) -> Size {
  bands.partition_point(band => {
    (_, tips) = @spread_on(band, wedge)
    tips.0.cross(tips.1) > 0.0
  })
}

// Goes from the hub down one rib of a wedge, and back up the other.
pub fn Pose.outline(self, bands: [Band], wedge: Int) -> List<Point> {
  down = bands.map(band => @project(F64(wedge), band.lower.x, band.lower.y))
  up = bands.reversed().map(band => @project(F64(wedge + 1), band.lower.x, band.lower.y))
  [Point {}] + down + up
}

// A tassel swings out as a pendulum on a turntable does, and trails a little behind its rib.
pub fn Pose.tassel_end(self, rib: Int, length: F64) -> Point {
  meters = @frame.rib_millimeters() / 1000.0 * @frame.spread()
  swing = ((2.0 * pi * @spin.speed).powi(2) * meters).atan2(9.81)
  trailing = F64(rib) - @spin.speed * 0.005 * F64(@frame.ribs)
  @project(trailing, @frame.spread() + length * swing.sin(), @drop + length * swing.cos())
}

// How dark a wedge is, from 0 to 1, in a light from the upper left.
pub fn Pose.shade(self, wedge: Int) -> F64 {
  facing = toward(@spin.angle + (F64(wedge) + 0.5) / F64(@frame.ribs))
  (1.0 - facing.dot(toward(-0.15))) * 0.3 * @drop
}
