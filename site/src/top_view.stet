// The canopy from above, with the lines behind whatever is being pointed at.
import extra/zoomable { Zoomable }
import ./canopy { magnification }
import ./families
import ./grid { Line }
import ./key_pointer { KeyPointer }
import ./loom
import ./patchwork { Patchwork }
import ./paths
import ./point { Point }
import ./polygon
import ./spotlight
import ./studio
import ./view_box { ViewBox }

// In the picture's units, the ribs are 100 long.
const picture = ViewBox.square(106.0)

live scale = 100.0 / studio.canopy.radius

pub view TopView() {
  <Zoomable label="The canopy" class="zoomer" fills={true} most={6.0}>
    <svg
      class="top-view"
      viewBox={picture.attribute()}
      role="img"
      aria-label="The canopy from above"
      on.pointermove={spotlight.point_at(picture.place_of(event) / @scale)}
      // A finger points by touching, and leaves as soon as it's lifted.
      on.pointerdown={spotlight.point_at(picture.place_of(event) / @scale)}
      on.pointerleave={if not event.touch { spotlight.point_at(none) }}
    >
      <g transform="scale({@scale})">
        <Patchwork pieces={studio.painted} palette={studio.palette}/>
      </g>
      <Frame tips={studio.canopy.hem.map(tip => tip * @scale)}/>
      if spotlight.family is some(family) {
        <Overlay lines={studio.canopy.settled.grid.lines().filter(line => line.family == family)}/>
      } else if spotlight.tile is some(tile) {
        <Overlay lines={[tile.crossing.first, tile.crossing.second]}/>
        <path class="lit-tile" d={paths.closed(tile.outline.map(corner => corner * @scale))}/>
      }
    </svg>
  </Zoomable>
  <DiamondPointer/>
}

// The picture's own arrow keys pan it, so they can't point too.
view DiamondPointer() {
  var place = Point {}
  live middles = studio.canopy.tiles.map(tile => polygon.middle(tile.outline))

  <KeyPointer
    aria-label="Point at a diamond with the arrow keys"
    place={edit @place}
    middles={() => @middles}
    on.point={spotlight.point_at(@place)}
    on.blur={spotlight.point_at(none)}
  >
    "Point at a diamond with the arrow keys."
  </KeyPointer>
}

view Frame(tips: [Point]) {
  <path class="ribs" d={paths.segments(tips.map(tip => (Point {}, tip)))}/>
  <path class="hem" d={paths.closed(tips)}/>
  for i, tip in tips key i { <circle class="brass" cx={tip.x} cy={tip.y} r="1.5"/> }
  <circle class="brass" r="1.8"/>
}

// The lines are laid over the canopy, where each runs along the ribbon that it makes.
view Overlay(lines: [Line]) {
  live grid = studio.canopy.settled.grid
  live gaps = studio.canopy.radius / magnification(studio.lines.directions)

  <g class="overlay">
    for family in 0..@grid.families.size {
      chords = lines
        .filter(line => line.family == family)
        .filter_map(line => loom.chord(@grid, line, @gaps))
      if chords.is_empty() { continue }
      path = paths.segments(chords, 100.0 / @gaps)
      <path class="casing" d={path}/>
      <path class="thread" stroke={families.color(family, @grid.families.size)} d={path}/>
    }
  </g>
}
