// A rib as it's seen from the side: an arc of a circle, or a straight line if it has no bend. A rib
// is 1 long here, and angles are in radians below level.
import ./frame { Frame }

// It leaves the hub at the angle `start`, and is steeper by `bend` at its tip.
pub data Arc { start: F64, bend: F64 }

// More bend brings the tip closer in, so halving finds the one that puts it where it belongs.
pub fn Arc.new(frame: Frame) -> Arc {
  start = F64(frame.slope).to_radians() * (F64(100 - frame.bow) / 100.0)
  if frame.slope == 0 or frame.bow == 0 { return Arc { start, bend: 0.0 } }

  var low = 0.0, high = 90.0.to_radians()
  for _ in 0..50 {
    bend = (low + high) / 2.0
    if (Arc { start, bend }).out_at(1.0) > frame.spread() { low = bend } else { high = bend }
  }

  Arc { start, bend: high }
}

pub fn Arc.angle_at(self, along: F64) -> F64 { @start + @bend * along }

// How far from the shaft it is, this far along. A chord has the angle of its arc's middle.
pub fn Arc.out_at(self, along: F64) -> F64 {
  half = @bend * along / 2.0
  chord = if half == 0.0 { along } else { along * half.sin() / half }
  chord * (@start + half).cos()
}

// How far below the hub it is, this far from the shaft.
pub fn Arc.depth_at(self, out: F64) -> F64 {
  angle = (@start.sin() + @bend * out).asin()
  out * ((@start + angle) / 2.0).tan()
}
