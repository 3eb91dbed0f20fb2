// The colors that stand for the inks.
import colors { Color }
import ./coloring { Ink }

// One color for each ink, in order.
pub data Palette { colors: [Color; 5] }

pub fn Palette.color(self, ink: Ink) -> Color { @colors[Int(ink)] }

// As a color field wants it, such as "#ffc327".
pub fn Palette.hex(self, ink: Ink) -> Text { "#{Int(@color(ink).rgba >> 8).hex(6)}" }

pub fn Palette.with_color(self, ink: Ink, color: Color) -> Palette {
  var changed = self
  changed.colors[Int(ink)] = color
  changed
}

pub table Swatch | label: Str  | hex: Str {
  carnival       | "Carnival"  | "#ffc327 #ff3d7f #16c2c0 #ff7a2f #4a24ad"
  peacock        | "Peacock"   | "#19c9b1 #f7c948 #2a6df4 #b6f05a #0d2f5e"
  sherbet        | "Sherbet"   | "#ff6f9c #ffc94d #5fd3bc #a98bff #fff3e0"
  lantern        | "Lantern"   | "#ffd166 #ff8a3d #fff1d0 #ff5d8f #b3122e"
  porcelain      | "Porcelain" | "#1746b5 #79b4f5 #f0a92e #0c2266 #f7f9ff"
  neon           | "Neon"      | "#ff2fb3 #22e6ff #d4ff3a #9d5cff #17122b"
}

pub fn Swatch.palette(self) -> Palette {
  listed = @hex.words().list().map(word => colors.parse(word) else panic("{word} isn't a color"))
  Palette { colors: [listed[0], listed[1], listed[2], listed[3], listed[4]] }
}

test "each swatch has five different colors" {
  for swatch in Swatch.all { expect Set.of(swatch.palette().colors).size == 5 }
}
