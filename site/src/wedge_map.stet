// The canopy pulled apart into numbered wedges, which shows the order to sew them in.
import ./patchwork { Patchwork }
import ./paths
import ./point { Point, toward }
import ./studio
import ./wedges { Wedge }
import ./workroom

pub view WedgeMap() {
  <svg class="wedge-map" viewBox="-126 -126 252 252" role="group" aria-label="The wedges">
    for wedge in studio.wedges key wedge.index {
      <g
        role="button"
        tabindex="0"
        aria-label="Wedge {wedge.index + 1}"
        aria-pressed={wedge.index == workroom.chosen}
        class.alike={workroom.chosen_template?.wedges.has(wedge.index) else false}
        on.click={workroom.choose(wedge.index)}
        on.keydown.enter={workroom.choose(wedge.index)}
        on.keydown.space.prevent={workroom.choose(wedge.index)}
      >
        <LooseWedge wedge={wedge}/>
      </g>
    }
  </svg>
}

pub view LooseWedge(wedge: Wedge) {
  ribs = F64(studio.frame.ribs)
  scale = 100.0 / studio.canopy.radius
  outward = toward((F64(wedge.index) + 0.5) / ribs)

  // Narrow wedges have to move further to open the same gap.
  shift = outward * (0.7 * ribs)
  number_at = (wedge.tips.0 + wedge.tips.1) * (scale / 2.0) + outward * 8.0

  <g transform="translate({shift.x} {shift.y})">
    <g transform="scale({scale})"><Patchwork pieces={wedge.pieces} palette={studio.palette}/></g>
    <path class="edge" d={paths.closed([Point {}, wedge.tips.0 * scale, wedge.tips.1 * scale])}/>
    <text class="wedge-number" x={number_at.x} y={number_at.y}>"{wedge.index + 1}"</text>
  </g>
}
