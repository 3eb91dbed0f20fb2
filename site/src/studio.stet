// The design that's open, and what follows from it.
import extra/undo { History }
import widgets/toasts
import ./blur
import ./canopy as canopies
import ./captions
import ./color_key as color_keys
import ./design { Design, Lines }
import ./draft { Draft }
import ./frame { Frame }
import ./saving { saved_designs }
import ./touch_ups { TouchUps }
import ./wedges { cut, paint }

live saved = saved_designs(on.outside_change: follow_other_tab())
pub live earlier_designs = @saved.earlier

var draft = Draft.of(@saved.own)
var history = History<Draft>.new(max_steps: 200)
pub live design = @draft.shown

// The page can be closed after any event, even in the middle of a drag, and nothing is lost.
tested claim @saved.has_failed or @saved.own == @draft.own

// How things stood when the drag that's going on began.
var before_gesture: Draft? = none

live is_mid_step = @before_gesture is some(before) and before != @draft
pub live can_undo = @history.can_undo() or @is_mid_step
pub live can_redo = @history.can_redo() and not @is_mid_step

// Each part has a live value of its own, so that a new color doesn't regrow the tiles.
pub live lines = @design.lines
pub live radius = @design.radius
pub live frame = @design.frame
live ribs = @frame.ribs
pub live scheme = @design.scheme
pub live palette = @design.palette
pub live touch_ups = @design.touch_ups

pub live canopy = canopies.grow(@lines.directions, @lines.offsets, @radius, @ribs)
pub live painted = paint(@canopy, @scheme, @touch_ups)
pub live wedges = cut(@painted, @canopy.hem)
pub live color_key = color_keys.entries(@canopy, @painted, @scheme.mode, @touch_ups)
pub live rings = blur.rings(@painted, @palette, @canopy.radius, count: 2 * @radius)

// Shows one moment of a drag. The whole drag is one step for Undo, once `end_gesture` is called.
pub fn adjust(design: Design) {
  before = @before_gesture else @draft
  @before_gesture = before
  if design == before.shown {
    @draft = before
    @saved.save(@draft.own)
  } else {
    step_to(before.changed_to(design))
  }
}

// Lines that are dragged back to where they began have their touch-ups again.
pub fn adjust_lines(lines: Lines) {
  began = (@before_gesture else @draft).shown
  adjust(Design { ..@design, lines: began.lines, touch_ups: began.touch_ups }.with_lines(lines))
}

pub fn adjust_frame(frame: Frame) { adjust(Design { ..@design, frame }) }

// It tells of any touch-ups that the gesture has cleared, whichever control it was on.
pub fn end_gesture() {
  had = @before_gesture?.shown.touch_ups.list.size else 0
  if had > 0 and @touch_ups.list.is_empty() { toasts.show(captions.cleared(had), duration: 10s) }
  record_gesture()
}

fn record_gesture() {
  before = @before_gesture.take() else return
  if before != @draft { @history.record(before) }
}

// Makes a change that's a step by itself.
pub fn change(design: Design) {
  end_gesture()
  adjust(design)
  end_gesture()
}

// Changes the touch-ups on purpose, as one step, so nothing is said of any that go.
pub fn set_touch_ups(touch_ups: TouchUps) {
  end_gesture()
  adjust(Design { ..@design, touch_ups })
  record_gesture()
}

// Moves one of the canopy's tiles on to its next ink, as one step. Returns false if that would make
// too many touch-ups.
pub fn touch_up(index: Size) -> Bool {
  tile = @canopy.tiles[index]
  var next = copy @touch_ups
  if not next.advance(tile.crossing, usual: @scheme.ink(@canopy.settled.grid, tile)) {
    return false
  }

  set_touch_ups(next)
  true
}

// Opens someone else's design, which only replaces the saved one once it's changed. Returns false
// if it was open already.
pub fn look_at(design: Design) -> Bool {
  is_new = design != @design
  if is_new { @history.record(@draft) }
  @draft = @draft.looking_at(design)
  is_new
}

// Makes an earlier design one's own again, as one step.
pub fn pick(design: Design) {
  end_gesture()
  if design == @draft.shown and design == @draft.own { return }
  @history.record(@draft)
  step_to(@draft.replaced_by(design))
}

pub fn remove_earlier(design: Design) { @saved.remove(design, latest_own: @draft.own) }

pub fn undo() {
  record_gesture()
  if @history.undo(edit @draft) { @saved.save(@draft.own) }
}

pub fn redo() {
  end_gesture()
  var next = copy @draft
  if not @history.redo(edit next) { return }
  step_to(next)
}

fn step_to(next: Draft) {
  @draft = next
  @saved.save(next.own, replaced: next.replaced)
}

// The history is dropped, or Undo would erase the other tab's work.
fn follow_other_tab() {
  @draft = Draft.of(@saved.own)
  @before_gesture = none
  @history.clear()
}
