// The colors that stand for the inks.
import colors { Color }
import ./coloring { Ink }

// One color for each ink, in order.
pub data Palette { colors: [Color; 5] }

pub fn Palette.color(self, ink: Ink) -> Color {
  // It's the chosen color, and is solid, so that `hex` tells all there is to know about it.
  claim result.rgba >> 8 == @colors[Int(ink)].rgba >> 8
  claim result.alpha() == 255

  @colors[Int(ink)].with_alpha(255)
}

// As a color field wants it, such as "#ffc327".
pub fn Palette.hex(self, ink: Ink) -> Text { "#{Int(@color(ink).rgba >> 8).hex(6)}" }

pub fn Palette.with_color(self, ink: Ink, color: Color) -> Palette {
  var changed = self
  changed.colors[Int(ink)] = color
  changed
}

pub table Swatch | label: Str  | hex: Str {
  carnival       | "Carnival"  | "#ffc327 #ff3d7f #16c2c0 #ff7a2f #4a24ad"
  peacock        | "Peacock"   | "#19c9b1 #f7c948 #b6f05a #2a5fe8 #0d2f5e"
  sherbet        | "Sherbet"   | "#ff6f9c #ffc94d #5fd3bc #a98bff #fff3e0"
  lantern        | "Lantern"   | "#fff1d0 #ffb02e #e8304a #ff8fa8 #7d0f2b"
  porcelain      | "Porcelain" | "#8cc2fa #f0a92e #3f83e8 #1740b0 #f7f9ff"
  neon           | "Neon"      | "#ff2fb3 #22e6ff #d4ff3a #9d5cff #2f2459"
}

pub fn Swatch.palette(self) -> Palette {
  listed = @hex.words().list().map(word => colors.parse(word) else panic("{word} isn't a color"))
  Palette { colors: [listed[0], listed[1], listed[2], listed[3], listed[4]] }
}

test "each swatch has five different colors" {
  for swatch in Swatch.all { expect Set.of(swatch.palette().colors).size == 5 }
}
