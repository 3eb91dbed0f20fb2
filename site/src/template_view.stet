// A wedge laid flat, as it's printed. The drawing's units are millimeters.
import widgets/toasts
import ./captions
import ./patchwork { Patchwork }
import ./paths
import ./point { Point }
import ./polygon
import ./sheets
import ./studio
import ./templates { Template }
import ./touch_ups
import ./wedges { Piece }
import ./workroom

pub view Tracing(pieces: [Piece]) {
  <g class="tracing" fill-opacity={workroom.finish.opacity}>
    <Patchwork pieces={pieces} palette={studio.palette}/>
    for letter in workroom.finish.letters(pieces, workroom.gore) {
      <text x={letter.middle.x} y={letter.middle.y} font-size={letter.size}>{letter.text}</text>
    }
    <path class="stitching" d={paths.closed(workroom.gore.stitching_line())}/>
    <path class="cutting" d={paths.closed(workroom.cutting_line)}/>
    if not workroom.notches.is_empty() {
      <path class="notches" d={paths.segments(workroom.notches)}/>
    }
  </g>
}

fn touch_up(piece: Piece) {
  if not studio.touch_up(piece.tile) {
    toasts.show(
      "A design can have {touch_ups.most} touch-ups, and this one already does. Take one off, or clear them, to make room.",
      kind: :error,
    )
  }
}

// The picture is as large as fits in its element, and is in the middle of it.
fn place_of(event: PointerEvent, low: Point, high: Point) -> Point {
  from_middle = Point { x: event.x - event.width / 2.0, y: event.y - event.height / 2.0 }
  (low + high) / 2.0
    + from_middle * max((high.x - low.x) / event.width, (high.y - low.y) / event.height)
}

// The template on all of its sheets, taped together.
pub view TemplatePreview(template: Template) {
  (low, high) = polygon.bounds(workroom.sheets.flat_map(sheet => sheet.window()))

  <figure class="template">
    <svg
      viewBox="{low.x} {low.y} {high.x - low.x} {high.y - low.y}"
      role="img"
      aria-label="The wedge, laid flat"
      on.click={
        place = place_of(event, low, high)
        touch_up(
          workroom.chosen_pieces.first_where(it => polygon.surrounds(it.outline, place)) else return
        )
      }
    >
      for sheet in workroom.sheets key sheet.name() {
        <rect
          class="paper"
          x={sheet.corner.x}
          y={sheet.corner.y}
          width={sheets.width}
          height={sheets.height}
        />
      }
      <Tracing pieces={template.pieces}/>
      for sheet in workroom.sheets key sheet.name() {
        <path class="join" d={paths.closed(sheet.window())}/>
        <text class="sheet-name" x={sheet.corner.x + 6.0} y={sheet.corner.y + 16.0}>
          {sheet.name()}
        </text>
      }
    </svg>
    <figcaption>{captions.wedges(template.wedges)}</figcaption>
  </figure>
}
