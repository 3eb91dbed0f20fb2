// A wedge laid flat, as it's printed. The drawing's units are millimeters.
import ./captions
import ./patchwork { Patchwork }
import ./paths
import ./polygon
import ./sheets
import ./studio
import ./templates { Template }
import ./wedges { Piece }
import ./workroom

pub view Tracing(pieces: [Piece]) {
  <g class="tracing" fill-opacity={workroom.finish.opacity}>
    <Patchwork pieces={pieces} palette={studio.palette}/>
    for letter in workroom.finish.letters(pieces, workroom.gore) {
      <text x={letter.middle.x} y={letter.middle.y} font-size={letter.size}>{letter.text}</text>
    }
    <path class="stitching" d={paths.closed(workroom.gore.stitching_line())}/>
    <path class="cutting" d={paths.closed(workroom.cutting_line)}/>
    if not workroom.notches.is_empty() {
      <path class="notches" d={paths.segments(workroom.notches)}/>
    }
  </g>
}

// The template on all of its sheets, taped together.
pub view TemplatePreview(template: Template) {
  (low, high) = polygon.bounds(workroom.sheets.flat_map(sheet => sheet.window()))

  <figure class="template">
    <svg
      viewBox="{low.x} {low.y} {high.x - low.x} {high.y - low.y}"
      role="img"
      aria-label="The wedge, laid flat"
    >
      for sheet in workroom.sheets key sheet.name() {
        <rect
          class="paper"
          x={sheet.corner.x}
          y={sheet.corner.y}
          width={sheets.width}
          height={sheets.height}
        />
      }
      <Tracing pieces={template.pieces}/>
      for sheet in workroom.sheets key sheet.name() {
        <path class="join" d={paths.closed(sheet.window())}/>
        <text class="sheet-name" x={sheet.corner.x + 6.0} y={sheet.corner.y + 16.0}>
          {sheet.name()}
        </text>
      }
    </svg>
    <figcaption>{captions.wedges(template.wedges)}</figcaption>
  </figure>
}
