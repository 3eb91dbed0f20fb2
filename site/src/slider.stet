// The sliders. The browser moves one as soon as a finger lands on it, though that finger may only
// be scrolling. So the page doesn't hear of it until the finger is lifted or drags it sideways.
import ./editor
import ./point { Point }

// A slider in a row, between its name and what it's set to. Any `shown_label` takes the place of
// `label` on screen. A screen reader says the bare number unless it `speaks_reading`.
pub view Slider(
  label: Str,
  at: Int,
  low: Int,
  high: Int,
  step: Int = 1,
  reading: Str,
  speaks_reading: Bool = true,
  is_nudged: Bool = false,
  on.slide: Int,
  shown_label: view() = view() { {label} },
  ...label,
) {
  <label class="slider" ...>
    <span>shown_label()</span>
    <Track
      aria-label={label}
      aria-valuetext={if speaks_reading { reading }}
      low={low}
      high={high}
      step={step}
      at={at}
      on.slide={on.slide(value)}
    />
    <span class="reading" class.nudged={is_nudged}>{reading}</span>
  </label>
}

// When the controls last moved, unless they've come to rest since. Not every move is followed by
// word that it has ended, so one that's older than `glide_gap` doesn't count.
var scrolled_at: MonotonicTime? = none
const glide_gap = 200ms

pub fn hear_scroll() { @scrolled_at = Clock.monotonic() }
pub fn hear_scroll_end() { @scrolled_at = none }

// A finger that has yet to show what it means. `held` is the value that lifting it would set.
data Landing { from: Point, stops_a_glide: Bool, is_sideways: Bool = false, held: Int? = none }

type Finger = away | landed(Landing) | sliding | scrolling

// A finger that goes further up or down than this, in pixels, isn't tapping.
const wobble = 16.0

// The slider itself. Each tap or drag is one step for Undo.
view Track(at: Int, low: Int, high: Int, step: Int = 1, on.slide: Int, ...input) {
  var finger = Finger.away
  live knob = if @finger is :landed(landing) { landing.held else at } else { at }

  fn land(event: PointerEvent) {
    from = Point { x: event.client_x, y: event.client_y }
    stops_a_glide = @scrolled_at is some(then) and Clock.monotonic() - then < glide_gap
    @finger = if event.touch or event.pen {
      :landed(Landing { from, stops_a_glide })
    } else {
      :away
    }
  }

  fn follow(event: PointerEvent) {
    :landed(landing) = @finger else return
    moved = Point { x: event.client_x, y: event.client_y } - landing.from
    @finger = if moved.y.abs() > max(moved.x.abs(), wobble) {
      :scrolling
    } else {
      :landed(Landing { ..landing, is_sideways: moved.x.abs() > moved.y.abs() })
    }
  }

  fn move_knob(to: Int) {
    match @finger {
      :away | :sliding => on.slide(to)
      :landed(landing) if landing.is_sideways => {
        @finger = :sliding
        on.slide(to)
      }
      :landed(landing) if not landing.stops_a_glide => {
        @finger = :landed(Landing { ..landing, held: to })
      }
      :landed(_) | :scrolling => {}
    }
  }

  fn lift() {
    if @finger is :landed(landing) and landing.held is some(held) { on.slide(held) }
    leave()
  }

  // The browser sends no change for a drag that's interrupted, or that ends where it began.
  fn leave() {
    @finger = :away
    editor.end_gesture()
  }

  // On the input, this handler would capture the pointer, which the browser's own dragging needs.
  <span class="track" on.pointermove={follow(event)}>
    <input
      type="range"
      min={low}
      max={high}
      step={step}
      value={@knob}
      on.input={move_knob(value)}
      on.pointerdown={land(event)}
      on.pointerup={lift()}
      on.pointercancel={if @finger is not :away { @finger = :scrolling }}
      // A finger that lands while another is scrolling sends only these.
      on.touchstart={if @finger is :away { @finger = :scrolling }}
      on.touchend={leave()}
      on.touchcancel={leave()}
      ...
    />
  </span>
}
