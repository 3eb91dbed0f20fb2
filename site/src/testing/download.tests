// Downloads the SVG file, and reads it back.
import test_tabs { BrowserTab }
import ../point { Point }
import ./reading { shapes_in }

// A shape that's filled with a color, such as "#ffc327".
pub data Patch { color: Text, outline: List<Point> }

// The file's templates, each from its opening tag on.
pub fn downloaded(tab: BrowserTab) -> List<Text> {
  tab.click("Download SVG")
  file = tab.downloads().last() else panic("nothing was downloaded")
  file.text().replace("'", "\"").split_text("<g ").list()[1..].map(group => Text(group))
}

pub fn between(text: Str, start: Str, end: Str) -> Str {
  (_, some(rest)) = text.cut_text(start) else panic("there's no {start}")
  rest.cut_text(end).0
}

pub fn number_in(tag: Str, attribute: Str) -> F64? {
  rest = try tag.cut('>').0.cut_text(" {attribute}=\"").1
  rest.cut('"').0.to_float()
}

pub fn patches_in(group: Str) -> List<Patch> {
  group.split_text("<path fill=\"").list()[1..].flat_map(path => {
    shapes_in(between(path, " d=\"", "\""))
      .map(outline => Patch { color: path.first_bytes(7), outline })
  })
}

pub fn lines_in(group: Str, class: Str) -> List<List<Point>> {
  shapes_in(between(between(group, "class=\"{class}\"", ">"), " d=\"", "\""))
}

pub fn line_in(group: Str, class: Str) -> List<Point> { lines_in(group, class)[0] }
