// The lines round the hub, with a dot at each crossing. Dragging a line slides its family.
import ./canopy { magnification }
import ./editor
import ./families
import ./loom { Drag }
import ./paths
import ./point { Point }
import ./spotlight
import ./studio
import ./view_box { ViewBox }

// In the picture's units, the lines end at the rim, and the handles are just outside it.
const rim = 100.0
const picture = ViewBox.square(124.0)

// The rim stands for this many diamonds' sides on the canopy.
const sides_shown = 5.5

live grid = studio.canopy.settled.grid
live gaps_shown = sides_shown / magnification(studio.lines.directions)
live scale = rim / @gaps_shown

// The places inside the rim where three lines met.
pub live meetings = in_sight(studio.canopy.settled.meetings.map(it => @grid.spot(it).point()))

pub view Loom() {
  var drag: Drag? = none

  fn pick_up(event: PointerEvent) {
    if event.button != 0 or @drag is not none { return }
    from = picture.place_of(event) / @scale
    family = loom.family_at(@grid, from, @gaps_shown)
    offset = studio.lines.offsets[family]
    @drag = Drag { pointer: event.id, family, normal: @grid.direction(family), from, offset }
    spotlight.light_family(family)
  }

  fn follow(event: PointerEvent) {
    place = picture.place_of(event) / @scale
    if @drag is some(drag) {
      if drag.pointer != event.id { return }
      editor.adjust_lines(studio.lines.slid(drag.family, to: drag.offset_at(place)))
    } else {
      spotlight.light_family(loom.family_at(@grid, place, @gaps_shown))
    }
  }

  fn let_go(event: PointerEvent) {
    if @drag?.pointer != event.id { return }
    @drag = none
    editor.end_gesture()
    spotlight.light_family(none)
  }

  <svg
    class="loom"
    class.dragging={@drag is not none}
    viewBox={picture.attribute()}
    role="img"
    aria-label="The lines round the hub"
    on.pointerdown={pick_up(event)}
    on.pointermove={follow(event)}
    on.pointerup={let_go(event)}
    on.pointercancel={let_go(event)}
    on.pointerleave={if @drag is none { spotlight.light_family(none) }}
  >
    <circle class="hoop" r={rim}/>
    for family in 0..@grid.families.size { <Threads family={family}/> }
    <Crossings/>
  </svg>
}

view Threads(family: Size) {
  color = families.color(family, @grid.families.size)
  handle = @grid.direction(family) * (rim + 12.0)
  chords = loom.chords(@grid, family, @gaps_shown)

  <g class="threads" class.lit={spotlight.family == family} data-family={family + 1}>
    <path stroke={color} d={paths.segments(chords, @scale)}/>
    <circle cx={handle.x} cy={handle.y} r="9.5" fill={color}/>
    <text x={handle.x} y={handle.y}>"{family + 1}"</text>
  </g>
}

view Crossings() {
  live origins = studio.canopy.tiles.map(tile => tile.origin)

  <path class="meetings" d={dots(@meetings)}/>
  <path class="crossings" d={dots(@origins)}/>
  if spotlight.tile is some(tile) { <path class="lit-crossing" d={dots([tile.origin])}/> }
}

fn in_sight(points: [Point]) -> List<Point> { points.filter(it => it.length() < @gaps_shown) }

// A segment of no length is drawn as a dot, by its round ends.
fn dots(points: [Point]) -> Text { paths.segments(in_sight(points).map(it => (it, it)), @scale) }
