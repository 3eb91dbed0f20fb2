// The templates as one SVG file at their real size, for a projector, a plotter or a print shop.
import markup
import ./captions
import ./coloring { Ink }
import ./finishes { Finish }
import ./gore { Allowance, Gore }
import ./palettes { Palette }
import ./paths
import ./polygon
import ./templates { Template }

// In millimeters, as the whole file is.
const margin = 15.0

// Room for one character of a template's name, in any sans-serif font.
const character_width = 2.5

// The templates go side by side, each with its wedges' numbers under it.
pub fn of(
  templates: [Template],
  gore: Gore,
  allowance: Allowance,
  palette: Palette,
  finish: Finish,
) -> Text {
  (stitching, cutting) = (gore.stitching_line(), gore.cutting_line(allowance))
  (low, high) = polygon.bounds(cutting)
  longest_name = templates.map(it => captions.wedges(it.wedges).size).max() else 0
  step = max(high.x - low.x + 2.0 * margin, F64(longest_name) * character_width)
  var groups = List<Html>()
  for i, template in templates {
    groups.push("""
      <g transform="translate({(F64(i) + 0.5) * step} {margin - low.y})">
      {patches(template, palette, finish)}
      {letters(template, gore, finish)}
      <path class="stitching" fill="none" stroke-width="0.7" d="{paths.closed(stitching)}"/>
      <path class="cutting" fill="none" stroke-width="0.7" stroke-dasharray="4 2.5" d="{paths.closed(cutting)}"/>
      {notches(gore, allowance)}
      <text y="{high.y + 8.0}" stroke="none" font-size="4" text-anchor="middle">{captions.wedges(template.wedges)}</text>
      </g>
      """)
  }

  width = (step * F64(templates.size)).to_fixed(1)
  height = (high.y - low.y + 2.0 * margin).to_fixed(1)
  file: Html = """
    <svg xmlns="http://www.w3.org/2000/svg" width="{width}mm" height="{height}mm" viewBox="0 0 {width} {height}"
      stroke="black" stroke-width="0.35" stroke-linejoin="round" font-family="sans-serif">
    {groups}
    </svg>
    """
  file.xml()
}

fn patches(template: Template, palette: Palette, finish: Finish) -> List<Html> {
  var layers = List<Html>()
  for ink in Ink.all {
    path = paths.of_ink(template.pieces, ink)
    if not path.is_empty() {
      layers.push("<path fill='{palette.hex(ink)}' d='{path}' fill-opacity='{finish.opacity}'/>")
    }
  }

  layers
}

fn notches(gore: Gore, allowance: Allowance) -> List<Html> {
  path = paths.segments(gore.notches(allowance))
  if path.is_empty() {
    []
  } else {
    ["<path class='notches' fill='none' stroke-width='0.7' d='{path}'/>"]
  }
}

fn letters(template: Template, gore: Gore, finish: Finish) -> List<Html> {
  var texts = List<Html>()
  for letter in finish.letters(template.pieces, gore) {
    texts.push("""
      <text x="{letter.middle.x}" y="{letter.middle.y}" font-size="{letter.size}" stroke="none"
        text-anchor="middle" dominant-baseline="central">{letter.text}</text>
      """)
  }

  texts
}
