// A wedge laid flat, as the preview and the printed sheets both draw it. Its units are millimeters.
import ./finishes { Letter }
import ./patchwork { Patchwork }
import ./paths
import ./sheet_names { Name }
import ./studio
import ./wedges { Piece }
import ./workroom

pub view Tracing(pieces: [Piece], letters: [Letter], names: [Name]) {
  for name in names.filter(it => not it.has_room) { <SheetName name={name}/> }
  <g class="tracing" fill-opacity={workroom.finish.opacity}>
    <Patchwork pieces={pieces} palette={studio.palette}/>
    for letter in letters {
      <text x={letter.middle.x} y={letter.middle.y} font-size={letter.size}>{letter.text}</text>
    }
    <path class="stitching" d={paths.closed(workroom.gore.stitching_line())}/>
    <path class="cutting" d={paths.closed(workroom.cutting_line)}/>
    if not workroom.notches.is_empty() {
      <path class="notches" d={paths.segments(workroom.notches)}/>
    }
  </g>
  for name in names.filter(it => it.has_room) { <SheetName name={name}/> }
}

view SheetName(name: Name) {
  <text
    class="sheet-name"
    class.beneath={not name.has_room}
    x={name.at.x}
    y={name.at.y}
    font-size={name.style.size}
    stroke-width={2.0 * name.style.halo}
    text-anchor={if name.is_on_the_right { "end" } else { "start" }}
  >
    {name.text}
  </text>
}
