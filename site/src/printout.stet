// What goes to the printer: a guide, and then the sheets of each template at their real size.
import ./captions { centimeters }
import ./gore { gap_at }
import ./sheet_names
import ./sheets { Sheet }
import ./studio
import ./templates { Template }
import ./tracing { Tracing }
import ./wedge_map { LooseWedge }
import ./workroom

pub view Printout() {
  <div class="printout light">
    <Guide/>
    for template in workroom.to_print key template.wedges[0] {
      for sheet in workroom.sheets key sheet.name() {
        <PrintedSheet template={template} sheet={sheet}/>
      }
    }
  </div>
}

view Guide() {
  live frame = studio.frame

  <section class="guide">
    <h1>"The Never-Repeating Parasol"</h1>
    <p class="particulars">
      "{@frame.ribs} ribs of {@frame.rib_length} cm, {centimeters(2.0 * workroom.gore.half_hem)} from tip to tip, with {studio.design.allowance} mm of seam allowance."
      " The bow is {@frame.bow}%, and the mid-rib gap is {centimeters(gap_at(@frame, 0.5))}."
    </p>
    <svg viewBox="-126 -126 252 252" role="img" aria-label="The order of the wedges">
      for wedge in studio.wedges key wedge.index { <LooseWedge wedge={wedge}/> }
    </svg>
    <ul class="key">
      for entry in studio.color_key {
        <li>
          <span class="chip" style.background-color={studio.palette.color(entry.ink)}></span>
          <b>{entry.ink.letter}</b>
          <span>"{entry.meaning} ({studio.palette.hex(entry.ink)})"</span>
          <small class="amount">{entry.amount()}</small>
        </li>
      }
    </ul>
    <ol>
      <li>"Check that the bar on each sheet is 5 cm long. If it isn't, print again at 100%."</li>
      <li>
        "Trim the sheets to their frames and tape them edge to edge, with row A on top and 1 on the left."
      </li>
      <li>"Trace a template onto the fabric's right side, once for each wedge that it names."</li>
      <li>
        "Cut on the dashed line. Stitch on the solid one, with the wedges in the order above."
        if not workroom.notches.is_empty() { " Match the notches across each seam." }
      </li>
    </ol>
  </section>
}

view PrintedSheet(template: Template, sheet: Sheet) {
  pieces = template.pieces.filter(piece => sheet.shows(piece))
  letters = workroom.finish.letters(pieces, workroom.gore)

  // The heading is trimmed off, so it's repeated inside the frame.
  text = "{captions.wedges(template.wedges)} · {sheet.name()}"
  name = sheet_names.place(text, sheet, :printed, letters)

  <section class="sheet">
    <header>
      <h2>"{captions.wedges(template.wedges)} · sheet {sheet.name()}"</h2>
      <span class="ruler">"5 cm"</span>
    </header>
    <svg
      width="{sheets.width}mm"
      height="{sheets.height}mm"
      viewBox="{sheet.corner.x} {sheet.corner.y} {sheets.width} {sheets.height}"
      role="img"
      aria-label="Sheet {sheet.name()}"
    >
      <Tracing pieces={pieces} letters={letters} names={[name]}/>
    </svg>
  </section>
}
