// The picked wedge's template, where a click, a tap or the keys touch up a piece. The picture's
// units are millimeters.
import widgets/toasts
import ./captions
import ./editor
import ./key_pointer { KeyPointer }
import ./paths
import ./point { Point }
import ./polygon
import ./sheet_names
import ./sheets
import ./studio
import ./templates { Template }
import ./touch_ups
import ./tracing { Tracing }
import ./view_box { ViewBox }
import ./wedge_map { WedgeMap }
import ./wedges { Piece }
import ./workroom

// The wedges to pick from, the picked one's template, and the keyboard's stop for touching it up.
pub view CuttingTable() {
  var key_place = Point {}
  var has_key_focus = false
  live middles = workroom.chosen_pieces.map(piece => workroom.gore.middle_of(piece.outline))

  // The pieces can change under the keyboard, as when a change to the frame is undone.
  live key_piece = if @has_key_focus {
    workroom.chosen_pieces.min_by(it => (workroom.gore.middle_of(it.outline) - @key_place).length())
  } else {
    none
  }

  <div class="cutting-table">
    <WedgeMap/>
    if workroom.chosen_template is some(template) {
      <TemplatePreview template={template} key_piece={@key_piece}/>
    }
  </div>
  <KeyPointer
    aria-label="Touch up a piece with the arrow keys and Enter"
    place={edit @key_place}
    middles={() => @middles}
    snaps={true}
    on.point={@has_key_focus = true}
    on.blur={@has_key_focus = false}
    on.keydown={
      if event.key is "Enter" | " " {
        event.prevent_default()
        touch_up(@key_piece else return)
      }
    }
  >
    "Arrow keys pick a piece. Enter changes its ink."
    <b aria-live="polite">
      if @key_piece is some(piece) { "This one is {piece.ink.letter}." }
    </b>
  </KeyPointer>
}

// Moves the piece's whole diamond on to its next ink, as one step.
fn touch_up(piece: Piece) {
  tile = studio.canopy.tiles[piece.tile]
  var next = copy studio.touch_ups
  if next.advance(tile.crossing, usual: studio.scheme.ink(studio.canopy.settled.grid, tile)) {
    editor.set_touch_ups(next)
  } else {
    toasts.show(
      "A design can have {touch_ups.most} touch-ups, counting any beyond the hem. Take one off, or clear them, to make room.",
      kind: :error,
    )
  }
}

// The template on all of its sheets, taped together.
view TemplatePreview(template: Template, key_piece: Piece?) {
  // A click tells a tap from a pinch or a swipe, but its place is rounded to a pixel of the
  // unzoomed page, which can be several pieces wide. So the place comes from the pointer's own
  // events.
  var landing = Point {}
  var aimed_at: Piece? = none

  picture = ViewBox.around(workroom.sheets.flat_map(sheet => sheet.window()))
  letters = workroom.finish.letters(template.pieces, workroom.gore)
  names = workroom.sheets.map(it => sheet_names.place(it.name(), it, :preview, letters))

  <figure class="template">
    // allow(a11y): The KeyPointer does for the keyboard what a click does here.
    <svg
      viewBox={picture.attribute()}
      role="img"
      aria-label="The wedge, laid flat"
      on.pointerdown={@landing = picture.place_of(event)}
      on.pointerup={
        // A finger rolls as it's lifted.
        place = if event.touch or event.pen { @landing } else { picture.place_of(event) }
        @aimed_at = workroom.chosen_pieces.first_where(it => polygon.surrounds(it.outline, place))
      }
      on.click={touch_up(@aimed_at.take() else return)}
    >
      for sheet in workroom.sheets key sheet.name() {
        <rect
          class="paper"
          x={sheet.corner.x}
          y={sheet.corner.y}
          width={sheets.width}
          height={sheets.height}
        />
      }
      <Tracing pieces={template.pieces} letters={letters} names={names}/>
      for sheet in workroom.sheets key sheet.name() {
        <path class="join" d={paths.closed(sheet.window())}/>
      }
      if key_piece is some(piece) {
        <g class="key-piece">
          <path class="casing" d={paths.closed(piece.outline)}/>
          <path class="thread" d={paths.closed(piece.outline)}/>
        </g>
      }
    </svg>
    <figcaption>{captions.wedges(template.wedges)}</figcaption>
  </figure>
}
