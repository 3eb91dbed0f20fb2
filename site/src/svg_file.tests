import ./frame { Frame }
import ./palettes { Swatch }

// A file of blank templates, which take the wedges in turn.
fn file_of(frame: Frame, allowance: Allowance, count: Int) -> Text {
  wedges: List<Size> = List.filled_by(frame.ribs, wedge => wedge)
  templates = List.filled_by(count, i => Template {
    wedges: wedges.filter(it => it % count == i),
    pieces: [],
  })

  of(templates, Gore(frame), allowance, Swatch.neon.palette(), :bright)
}

fn after(text: Str, start: Str) -> Str { text.cut_text(start).1 else panic("there's no {start}") }

fn number_before(text: Str, end: Str) -> F64 {
  text.cut_text(end).0.to_float() else panic("there's no number")
}

// In type of 4 mm. These are the widths of Verdana, which is about the widest sans-serif.
fn width_of(name: Str) -> F64 {
  4.0 * name.bytes.sum(it => if it is ' ' | ',' { 0.37 } else if it == 'W' { 0.99 } else { 0.64 })
}

fn expect_whole_names(file: Str) {
  var edge = 0.0
  for group in file.split_text("<g ").list()[1..] {
    middle = number_before(after(group, "translate("), " ")
    half = width_of(after(after(group, "<text"), ">").cut('<').0) / 2.0
    expect middle - half > edge
    edge = middle + half
  }

  expect 0.0 < edge < number_before(after(file, "width=\""), "mm")
}

test "a doll's narrow templates have room for their names" {
  expect_whole_names(file_of(Frame { ribs: 18, rib_length: 10, slope: 35 }, 0, 2))
}

test "every template's name is whole, and clear of the next" (frame: Frame, allowance: Allowance) {
  for count in 1..=frame.ribs { expect_whole_names(file_of(frame, allowance, count)) }
}
