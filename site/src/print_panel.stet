// The controls for making the real thing.
import icons { Icon }
import ./captions { centimeters }
import ./design { Design }
import ./editor
import ./finishes { Finish }
import ./frame_sliders { FrameSliders }
import ./gore { gap_at }
import ./rib_length { RibLength }
import ./slider { Slider }
import ./studio
import ./touch_ups { TouchUps }
import ./workroom

pub view PrintPanel() {
  <h2>"Your frame"</h2>
  <RibLength/>
  <FrameSliders/>
  <Measurements/>
  <p class="hint">
    "Open your frame, and measure between two neighboring ribs at their tips and halfway along. Match Tip to tip with Slope first, and then Mid-rib gap with Bow."
  </p>
  <h2>"The templates"</h2>
  <Slider
    label="Allowance"
    at={studio.design.allowance}
    low={0}
    high={25}
    reading="{studio.design.allowance} mm"
    on.slide={editor.adjust(Design { ..studio.design, allowance: value })}
  />
  <div class="segmented wide" role="group" aria-label="Finish">
    for finish in Finish.all {
      <button aria-pressed={finish == workroom.finish} on.click={workroom.set_finish(finish)}>
        {finish.label}
      </button>
    }
  </div>
  <Printing/>
  if not studio.touch_ups.list.is_empty() {
    <button on.click={editor.set_touch_ups(TouchUps())}>
      <Icon name={icons.eraser}/>"Clear touch-ups"
    </button>
  }
}

action print() {
  skip if running

  if not rib_length.allows_going_ahead() { return }

  // The length may only just have changed.
  await next_draw()
  Window.print()
}

view Printing() {
  live templates = workroom.to_print.size
  live pages = @templates * workroom.sheets.size + 1

  <div class="segmented wide" role="group" aria-label="What to print">
    <button aria-pressed={workroom.prints_all} on.click={workroom.set_prints_all(true)}>
      "Every wedge"
    </button>
    <button aria-pressed={not workroom.prints_all} on.click={workroom.set_prints_all(false)}>
      "Just wedge {workroom.chosen + 1}"
    </button>
  </div>
  <p class="hint paper-needed">
    "{@templates.with_noun("template", "templates")} of {workroom.sheets.size.with_noun("sheet", "sheets")}, and a guide."
    if workroom.templates.size < studio.frame.ribs { " Wedges that are alike share a template." }
    " Print at 100%, on A4 or Letter."
  </p>
  <div class="actions">
    <button class="primary" on.click={print()}>
      <Icon name={icons.printer}/>"Print {@pages} pages"
    </button>
    <button on.click={if rib_length.allows_going_ahead() { workroom.download() }}>
      <Icon name={icons.download}/>"Download SVG"
    </button>
  </div>
}

view Measurements() {
  live across = 2.0 * studio.frame.rib_millimeters() * studio.frame.spread()

  <dl class="measurements">
    <div><dt>"Tip to tip"</dt><dd>{centimeters(2.0 * workroom.gore.half_hem)}</dd></div>
    <div><dt>"Hub to hem"</dt><dd>{centimeters(workroom.gore.height)}</dd></div>
    <div><dt>"Spinning width"</dt><dd>{centimeters(@across)}</dd></div>
    <div><dt>"Mid-rib gap"</dt><dd>{centimeters(gap_at(studio.frame, 0.5))}</dd></div>
  </dl>
}
