// Each family of lines has a color of its own, wherever it's shown.
import colors { Color }
import ./point { toward }

pub fn color(family: Int, count: Int) -> Color {
  hue = toward(F64(family) / F64(count) + 0.28) * 0.15
  colors.oklab(0.76, hue.x, -hue.y)
}

pub view Badge(family: Int, count: Int) {
  <span class="family-badge" style.background-color={color(family, count)}>"{family + 1}"</span>
}
