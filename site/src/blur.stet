// A parasol that spins fast melts into rings, each the average of the colors at that distance.
import colors { Color }
import ./palettes { Palette }
import ./polygon
import ./wedges { Piece }

// Colors are mixed as light, which is what the eye does.
data Light { red: F64 = 0.0, green: F64 = 0.0, blue: F64 = 0.0, area: F64 = 0.0 }
Light is vector

// The colors of `count` equally wide rings, from the hub out to `radius`.
pub fn rings(painted: [Piece], palette: Palette, radius: F64, count: Int) -> List<Color> {
  var totals = List.filled(count, Light {})
  for piece in painted {
    light = light_of(palette.color(piece.ink))
    middle = polygon.middle(piece.outline)

    // A piece lies across several rings, so it's shared out a slice at a time.
    for i, corner in piece.outline {
      slice = [middle, corner, piece.outline[(i + 1) % piece.outline.size]]
      for tip in slice {
        distance = ((polygon.middle(slice) + tip) / 2.0).length()
        totals[(distance / radius * F64(count)).to_int_clamped(0, count - 1)] += light
          * polygon.area(slice)
      }
    }
  }

  // The corners of the hem can be too small to be sampled.
  for i in 1..count {
    if totals[i].area <= 0.0 { totals[i] = totals[i - 1] }
  }

  totals.map(color_of)
}

// How much of the rings is seen, from 0 to 1, at this many turns a second.
pub fn strength(speed: F64) -> F64 { ((speed.abs() - 0.6) / 1.8).clamp(0.0, 0.92) }

fn light_of(color: Color) -> Light {
  Light {
    red: linear(color.red()),
    green: linear(color.green()),
    blue: linear(color.blue()),
    area: 1.0,
  }
}

fn color_of(total: Light) -> Color {
  light = total / max(total.area, 1e-9)
  colors.rgb(channel(light.red), channel(light.green), channel(light.blue))
}

fn linear(channel: u8) -> F64 { colors.srgb_to_linear(F64(channel) / 255.0) }

fn channel(light: F64) -> u8 {
  u8((colors.linear_to_srgb(light) * 255.0).round().to_int_clamped(0, 255))
}
