// The canopy from above.
import ./patchwork { Patchwork }
import ./paths
import ./point { Point }
import ./studio

// The picture runs this far each way from the hub, and the ribs are 100 long.
const extent = 106.0

pub view TopView() {
  live scale = 100.0 / studio.canopy.radius

  <svg
    class="top-view"
    viewBox="{-extent} {-extent} {2.0 * extent} {2.0 * extent}"
    role="img"
    aria-label="The canopy from above"
  >
    <g transform="scale({@scale})">
      <Patchwork pieces={studio.painted} palette={studio.palette}/>
    </g>
    <Frame tips={studio.canopy.hem.map(tip => tip * @scale)}/>
  </svg>
}

view Frame(tips: [Point]) {
  <path class="ribs" d={tips.map(tip => paths.segment(Point {}, tip)).join("")}/>
  <path class="hem" d={paths.closed(tips)}/>
  for i, tip in tips key i { <circle class="brass" cx={tip.x} cy={tip.y} r="1.5"/> }
  <circle class="brass" r="1.8"/>
}
