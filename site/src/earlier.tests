import colors
import ./canopy { Percent, Radius }
import ./coloring { Ink, Scheme }
import ./design { Lines }
import ./frame { Frame }
import ./gore { Allowance }
import ./grid { Directions }

test "any design is read back from the list just as it was saved" (
  directions: Directions,
  offsets: [Percent; 9],
  radius: Radius,
  frame: Frame,
  allowance: Allowance,
  scheme: Scheme,
  inks: [u32; 5],
) {
  lines = Lines { directions, offsets: offsets[..directions.count] }
  var design = Design { lines, radius, frame, allowance, scheme }
  for i, rgba in inks {
    color = colors.parse("#{Int(rgba).hex(8)}") else panic("{rgba} isn't a color")
    design.palette = design.palette.with_color(Ink.all[i], color)
  }

  var earlier = Earlier()
  earlier.add(design)
  expect json.decode<Earlier>(json.encode(earlier)).designs == [design]
}
