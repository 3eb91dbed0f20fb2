// The canopy from above.
import ./canopy { magnification }
import ./families
import ./loom
import ./patchwork { Patchwork }
import ./paths
import ./point { Point }
import ./spotlight
import ./studio

// The picture runs this far each way from the hub, and the ribs are 100 long.
const extent = 106.0

pub view TopView() {
  live scale = 100.0 / studio.canopy.radius

  <svg
    class="top-view"
    viewBox="{-extent} {-extent} {2.0 * extent} {2.0 * extent}"
    role="img"
    aria-label="The canopy from above"
  >
    <g transform="scale({@scale})">
      <Patchwork pieces={studio.painted} palette={studio.palette}/>
    </g>
    <Frame tips={studio.canopy.hem.map(tip => tip * @scale)}/>
    if spotlight.family is some(family) { <LitFamily family={family}/> }
  </svg>
}

view Frame(tips: [Point]) {
  <path class="ribs" d={paths.segments(tips.map(tip => (Point {}, tip)))}/>
  <path class="hem" d={paths.closed(tips)}/>
  for i, tip in tips key i { <circle class="brass" cx={tip.x} cy={tip.y} r="1.5"/> }
  <circle class="brass" r="1.8"/>
}

// The lines are laid over the canopy, where each runs along the ribbon that it makes.
view LitFamily(family: Size) {
  grid = studio.canopy.settled.grid

  if family >= grid.families.size { return }

  gaps = studio.canopy.radius / magnification(studio.lines.directions)
  path = paths.segments(loom.chords(grid, family, gaps), 100.0 / gaps)

  <g class="overlay">
    <path class="casing" d={path}/>
    <path class="thread" stroke={families.color(family, grid.families.size)} d={path}/>
  </g>
}
