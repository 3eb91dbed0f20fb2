// The field for a rib's length. What's typed there is either used or refused, and a refusal stands
// until there's a length, even on another step.
import widgets/toasts
import ./design { Design }
import ./editor
import ./frame { Frame, read_length }
import ./studio

const refusal = "Enter 10 to 120 cm, such as 48.5."

// What's in the field, while that isn't the design's length.
var typed: Text? = none
var is_refused = false

// Undo or another tab may bring a new length.
task follow_design {
  restart on studio.frame.rib_length

  show_design()
}

fn show_design() {
  @typed = none
  @is_refused = false
}

// Uses whatever has been typed. Returns false if it's refused.
pub fn enter() -> Bool {
  text = @typed else return true
  rib_length = read_length(text) else {
    @is_refused = true
    return false
  }

  editor.change(Design { ..studio.design, frame: Frame { ..studio.frame, rib_length } })
  show_design()
  true
}

// Whether a button that needs the length may go ahead. If not, the field may be far above it.
pub fn allows_going_ahead() -> Bool {
  if enter() { return true }
  Window.scroll_into_view("rib-length-entry")
  Window.focus("rib-length")
  false
}

// The message goes out of sight with the field, maybe before it's been seen.
pub fn leave() {
  if not enter() {
    toasts.show("Rib length is still {studio.frame.rib_length} cm. {refusal}", kind: :error)
  }
}

pub view RibLength() {
  live shown: Text = @typed else "{studio.frame.rib_length}"

  <div id="rib-length-entry" class="entry">
    <label class="slider">
      <span>"Rib length"</span>
      <input
        id="rib-length"
        inputmode="decimal"
        aria-label="Rib length"
        aria-invalid={@is_refused}
        aria-describedby="rib-length-refusal"
        value={@shown}
        on.input={@typed = value}
        on.change={_ = enter()}
      />
      <span class="reading">"cm"</span>
    </label>
    <p id="rib-length-refusal" class="refusal danger" role="alert">
      if @is_refused { {refusal} }
    </p>
  </div>
}
