// The parasol in the round. Each band of a wedge is flat, so it's drawn once and then only
// stretched.
import ./arc { Arc }
import ./blur
import ./coloring { Ink }
import ./dome { Band }
import ./patchwork { Patchwork }
import ./paths
import ./point { Point }
import ./stretch { Stretch }
import ./studio
import ./turntable
import ./twirl { Pose }
import ./wedges { Wedge }

// A rib's length in the picture.
const size = 100.0

live arc = Arc(studio.frame)
live bands = dome.bands_on(@arc)
live drop = @arc.depth_at(studio.frame.spread())

live pose = Pose {
  frame: studio.frame,
  drop: @drop,
  spin: turntable.spin,
  tilt: F64(turntable.tilt),
}

// It's raised as it leans, to make room for the handle.
live lift = -60.0 * F64(turntable.tilt).to_radians().sin()

live blurring = blur.strength(turntable.spin.speed)

pub view TwirlView() {
  task start { turntable.forget_grip() }

  task keep_turning {
    run while turntable.is_moving

    var last_frame = await Window.next_frame()
    loop {
      now = await Window.next_frame()

      // A hidden tab gets no frames, so a long gap counts as a short one.
      turntable.advance(min(now - last_frame, 100.0) / 1000.0)
      last_frame = now
    }
  }

  <svg
    class="twirl-view"
    viewBox="-112 -112 224 224"
    role="application"
    tabindex="0"
    aria-label="The parasol, twirling"
    on.pointerdown={turntable.grab(event)}
    on.pointermove={turntable.push(event)}
    on.pointerup={turntable.let_go(event)}
    on.pointercancel={turntable.let_go(event)}
    on.keydown.left={turntable.flick(1.0)}
    on.keydown.right={turntable.flick(-1.0)}
  >
    <g transform="rotate({-0.3 * F64(turntable.tilt)}) translate(0 {@lift})">
      <Handle/>
      for rib in 0..studio.frame.ribs { <Tassel rib={rib}/> }
      for wedge in studio.wedges key wedge.index { <Panel wedge={wedge}/> }
      if @blurring > 0.0 { <Blur/> }
      <Ferrule/>
    </g>
  </svg>
}

// How far down the picture a point on the shaft is.
fn down_shaft(ribs: F64) -> F64 { ribs * size * F64(turntable.tilt).to_radians().sin() }

view Handle() {
  <path class="shaft" d="M0 0V{down_shaft(1.9)}"/>
  <path class="grip" d="M0 {down_shaft(1.7)}V{down_shaft(2.02)}"/>
  <circle class="brass" cy={down_shaft(2.05)} r="3.2"/>
}

view Ferrule() {
  <circle class="brass" r="2.6"/>
  <path class="spike" d="M0 0V{down_shaft(-0.13)}"/>
}

view Tassel(rib: Int) {
  tip = @pose.tip(rib) * size
  knot = @pose.tassel_end(rib, 0.06) * size
  end = @pose.tassel_end(rib, 0.15) * size
  flare = Point { x: knot.y - end.y, y: end.x - knot.x } * 0.3

  <g class="tassel">
    <path class="cord" d={paths.segments([(tip, knot)])}/>
    <path
      fill={studio.palette.color(Ink.all[rib % 2])}
      d={paths.closed([knot, end + flare, end - flare])}
    />
    <circle class="brass" cx={knot.x} cy={knot.y} r="1.3"/>
  </g>
}

view Panel(wedge: Wedge) {
  live in_sight = @pose.bands_in_sight(@bands, wedge.index)
  live outline = paths.closed(@pose.outline(@bands[..@in_sight], wedge.index).map(it => it * size))
  live tips = (@pose.tip(wedge.index) * size, @pose.tip(wedge.index + 1) * size)

  // Cloth that faces away is hidden behind the rest.
  <g class="panel-of-cloth" data-wedge={wedge.index + 1} class.away={@in_sight == 0}>
    <path class="lining" d={@outline}/>
    for i, band in @bands key i {
      is_in_sight = i < @in_sight
      <g
        class="facet"
        class.away={not is_in_sight}
        transform={if is_in_sight { placing(wedge, band) } else { none }}
      >
        <Cloth wedge={wedge} band={band}/>
      </g>
    }
    <path class="shade" fill-opacity={@pose.shade(wedge.index)} d={@outline}/>
    <path class="hem" class.away={@in_sight < @bands.size} d={paths.segments([@tips])}/>
  </g>
}

fn placing(wedge: Wedge, band: Band) -> Text {
  (hub, tips) = @pose.spread_on(band, wedge.index)
  Stretch { across, down } = Stretch.taking(wedge.tips, to: (tips.0 * size, tips.1 * size))
  "matrix({across.x} {across.y} {down.x} {down.y} 0 {hub.y * size})"
}

// It's a view of its own, so that turning doesn't draw it again.
view Cloth(wedge: Wedge, band: Band) {
  live facet = band.facet(wedge, studio.frame.spread())

  <Patchwork pieces={@facet.pieces} palette={studio.palette}/>
  <path class="lines" d={paths.segments(@facet.lines)}/>
}

// The rings are discs on the dome that the ribs sweep out, with the widest at the bottom.
view Blur() {
  live squash = F64(turntable.tilt).to_radians().cos()

  <g class="blur" opacity={@blurring}>
    for i, color in reverse studio.rings key i {
      out = F64(i + 1) / F64(studio.rings.size) * studio.frame.spread()
      radius = out * size
      <ellipse cy={down_shaft(@arc.depth_at(out))} rx={radius} ry={radius * @squash} fill={color}/>
    }
  </g>
}
