import ./frame { Frame }
import ./gore { Allowance, Gore }

test "the sheets hold all of a template, and none of it twice" (
  frame: Frame,
  allowance: Allowance,
) {
  outline = Gore(frame).cutting_line(allowance)
  parts = covering(outline).map(sheet => polygon.clip(outline, within: sheet.window()) else [])
  expect parts.all(part => not part.is_empty())
  expect parts.sum(part => polygon.area(part)).is_near(polygon.area(outline), 0.001)
}

test "a doll's wedge takes one sheet, and a wide one skips the blank corners" {
  expect names(Frame { rib_length: 15 }) == ["A1"]

  // This is 500 wide and 433 tall, so it's 273 wide at the foot of the first row.
  expect names(Frame { ribs: 6, rib_length: 50, slope: 0 }) == ["A1", "A2", "A3", "B1", "B2", "B3"]

  // This is 494 wide and 761 tall, so it's just 153 wide there.
  expect names(Frame { ribs: 10, rib_length: 80, slope: 0 })[..4] == ["A2", "B1", "B2", "B3"]
}

fn names(frame: Frame) -> List<Text> { covering(Gore(frame).cutting_line(0)).map(it => it.name()) }
