// Every way of changing the design that's open. Each change goes on the timeline, and is saved.
import widgets/toasts
import ./captions
import ./design { Design, Lines }
import ./draft { Draft }
import ./frame { Frame }
import ./saving { saved_designs }
import ./timeline { Timeline }
import ./touch_ups { TouchUps }

live saved = saved_designs(on.outside_change: follow_other_tab())
pub live earlier_designs = @saved.earlier

var timeline = Timeline.of(@saved.own)
live draft = @timeline.draft
pub live design = @draft.shown

// The page can be closed after any event, even in the middle of a drag, and nothing is lost.
tested claim @saved.has_failed or @saved.own == @draft.own

pub live can_undo = @timeline.can_undo()
pub live can_redo = @timeline.can_redo()

// Shows one moment of a drag. The whole drag is one step for Undo, once `end_gesture` is called.
pub fn adjust(design: Design) {
  @timeline.adjust(design)
  if @timeline.is_mid_step() { save_going_forward() } else { save_going_back() }
}

// Lines that are dragged back to where they began have their touch-ups again.
pub fn adjust_lines(lines: Lines) {
  began = @timeline.gesture_start().shown
  adjust(Design { ..@design, lines: began.lines, touch_ups: began.touch_ups }.with_lines(lines))
}

pub fn adjust_frame(frame: Frame) { adjust(Design { ..@design, frame }) }

// Whichever control it was on, any touch-ups that it cleared were lost in passing, so it says so.
pub fn end_gesture() {
  before = @timeline.end_gesture() else return
  had = before.touch_ups.list.size
  if had > 0 and @design.touch_ups.list.is_empty() {
    toasts.show(captions.cleared(had), duration: 10s)
  }
}

// A gesture that's over at once, such as a click on a button.
pub fn change(design: Design) {
  end_gesture()
  adjust(design)
  end_gesture()
}

// These two choose the touch-ups on purpose, so they aren't gestures, and tell of none that go.
pub fn set_touch_ups(touch_ups: TouchUps) {
  step_to(@draft.changed_to(Design { ..@design, touch_ups }))
}

pub fn pick_earlier(design: Design) { step_to(@draft.replaced_by(design)) }

fn step_to(next: Draft) {
  end_gesture()
  if @timeline.step_to(next) { save_going_forward() }
}

// Opens someone else's design, which only replaces the saved one once it's changed. Returns false
// if it was open already.
pub fn look_at(link: Design) -> Bool { @timeline.look_at(link) }

pub fn remove_earlier(design: Design) { @saved.remove(design, latest_own: @draft.own) }

// In the middle of a drag, this brings back any touch-ups that it cleared, so none are told of.
pub fn undo() {
  if @timeline.undo() { save_going_back() }
}

// In the middle of a drag, this leaves them cleared, so they're told of as usual.
pub fn redo() {
  end_gesture()
  if @timeline.redo() { save_going_forward() }
}

// A step lists the design that it replaces. Coming back to that step doesn't list it again, since
// it may have been removed.
fn save_going_forward() { @saved.save(@draft.own, replaced: @draft.replaced) }
fn save_going_back() { @saved.save(@draft.own) }

// The history is dropped, or Undo would erase the other tab's work.
fn follow_other_tab() { @timeline = Timeline.of(@saved.own) }
