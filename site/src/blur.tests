import ./coloring { Ink }
import ./point { Point }

const black = colors.rgb(0, 0, 0)
const white = colors.rgb(255, 255, 255)
const stark = Palette { colors: [black, white, black, black, black] }

fn patch(ink: Ink, at: Point) -> Piece {
  Piece { tile: 0, ink, outline: polygon.regular(4, 0.2).map(corner => corner + at) }
}

test "a ring mixes what's at its distance, and nothing else" {
  painted = [patch(:b, Point { x: 0.5 }), patch(:a, Point { x: 1.5 }), patch(:b, Point { y: 1.5 })]

  // Half of white's light is 188, and not 128.
  expect rings(painted, stark, radius: 2.0, count: 2) == [white, colors.rgb(188, 188, 188)]
}

expect strength(0.2) == 0.0 and strength(-2.5) == 0.92
