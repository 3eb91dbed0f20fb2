// The page: a stage with the parasol on it, and the controls beside that.
import widgets/dialog
import widgets/shortcuts
import widgets/tabs
import widgets/toasts
import ./captions
import ./colors_panel { ColorsPanel }
import ./editor
import ./lines_panel { LinesPanel }
import ./print_panel { PrintPanel }
import ./printout { Printout }
import ./rib_length
import ./slider
import ./spotlight
import ./studio
import ./template_view { CuttingTable }
import ./toolbar { Toolbar }
import ./top_view { TopView }
import ./twirl_panel { TwirlPanel }
import ./twirl_view { TwirlView }

claim before editor.remove_earlier(_) { dialog.confirm returned true }

// Nothing is printed or downloaded past a rib length that's been typed and not used.
claim before Window.print() { rib_length.allows_going_ahead returned true }
claim before Files.download(_) { rib_length.allows_going_ahead returned true }

table Step | label: Str {
  lines    | "Lines"
  colors   | "Colors"
  twirl    | "Twirl"
  print    | "Print"
}

var step = Step.lines

// The last step's pictures go away without hearing the pointer leave or let go.
fn go_to(step: Step) {
  editor.end_gesture()
  if @step == :print and step != :print { rib_length.leave() }
  @step = step
  spotlight.light_family(none)
  spotlight.point_at(none)
}

// The printout is large, so it's only drawn when it may be wanted.
var is_printing = false

task hear_printing {
  loop {
    await Window.wait_for(["beforeprint"])
    _ = rib_length.enter()
    @is_printing = true
    await Window.wait_for(["afterprint"])
    @is_printing = false
  }
}

type Shortcut = undo | redo

const commands = [
  shortcuts.Command { id: Shortcut.undo, label: "Undo", keys: "mod+z" },
  shortcuts.Command { id: Shortcut.redo, label: "Redo", keys: "mod+shift+z" },
  shortcuts.Command { id: Shortcut.redo, label: "Redo", keys: "mod+y" },
]

var listener = shortcuts.Listener()

fn press(key: KeyEvent) {
  match @listener.press(key, commands) {
    some(:undo) => editor.undo()
    some(:redo) => editor.redo()
    none => {}
  }
}

view Page() {
  <div on.keydown={press(event)}>
    <div class="studio">
      <header class="masthead">
        <h1>"The Never-Repeating Parasol"</h1>
        <p>"Slide the lines, and every crossing grows a diamond."</p>
      </header>
      <Stage/>
      <Controls/>
    </div>
    if @step == :print or @is_printing { <Printout/> }
    <dialog.ConfirmDialog/>
    <toasts.ToastList/>
  </div>
}

view Stage() {
  <main class="stage dark">
    <Toolbar/>
    match @step {
      :lines | :colors => {
        <TopView/>
        <p class="caption">
          match spotlight.tile {
            some(tile) => "{captions.tile(studio.lines.directions, tile)}"
            none => "{captions.summary(studio.lines, studio.canopy)}"
          }
        </p>
      }
      :twirl => {
        <TwirlView/>
        <p class="caption">
          "Drag the parasol sideways, or press ← or → on it, to give it a flick."
        </p>
      }
      :print => {
        <CuttingTable/>
        <p class="caption">
          "Pick a wedge, and click or tap a piece of its template for the next ink. Stitch on the solid line, and cut on the dashed one."
        </p>
      }
    }
    <div class="notice" role="status">
      if captions.nudge(studio.canopy.settled.nudges) is some(text) { <p>{text}</p> }
    </div>
  </main>
}

view Controls() {
  // Each slider and color field sends a change when it's let go.
  <aside class="controls" aria-label="Controls" on.change={editor.end_gesture()}>
    <tabs.Tabs
      id="steps"
      aria-label="Steps"
      items={Step.all}
      selected={@step}
      on.select={go_to(value)}
    >
      view label(step) { {step.label} }
    </tabs.Tabs>
    <tabs.Panel
      id="steps"
      class="panel"
      key={@step}
      on.scroll={slider.hear_scroll()}
      on.scrollend={slider.hear_scroll_end()}
    >
      match @step {
        :lines => <LinesPanel/>
        :colors => <ColorsPanel/>
        :twirl => <TwirlPanel/>
        :print => <PrintPanel/>
      }
    </tabs.Panel>
  </aside>
}
