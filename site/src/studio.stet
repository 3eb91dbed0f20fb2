// The design that's open, and what follows from it.
import widgets/toasts
import ./blur
import ./canopy as canopies
import ./captions
import ./color_key as color_keys
import ./design { Design, Lines }
import ./draft { Draft }
import ./frame { Frame }
import ./saving { saved_designs }
import ./timeline { Timeline }
import ./touch_ups { TouchUps }
import ./wedges { cut, paint }

live saved = saved_designs(on.outside_change: follow_other_tab())
pub live earlier_designs = @saved.earlier

var timeline = Timeline.of(@saved.own)
live draft = @timeline.draft
pub live design = @draft.shown

// The page can be closed after any event, even in the middle of a drag, and nothing is lost.
tested claim @saved.has_failed or @saved.own == @draft.own

pub live can_undo = @timeline.can_undo()
pub live can_redo = @timeline.can_redo()

// Each part has a live value of its own, so that a new color doesn't regrow the tiles.
pub live lines = @design.lines
pub live radius = @design.radius
pub live frame = @design.frame
live ribs = @frame.ribs
pub live scheme = @design.scheme
pub live palette = @design.palette
pub live touch_ups = @design.touch_ups

pub live canopy = canopies.grow(@lines.directions, @lines.offsets, @radius, @ribs)
pub live painted = paint(@canopy, @scheme, @touch_ups)
pub live wedges = cut(@painted, @canopy.hem)
pub live color_key = color_keys.entries(@canopy, @painted, @scheme.mode, @touch_ups)
pub live rings = blur.rings(@painted, @palette, @canopy.radius, count: 2 * @radius)

// Shows one moment of a drag. The whole drag is one step for Undo, once `end_gesture` is called.
pub fn adjust(design: Design) {
  @timeline.adjust(design)
  if @timeline.is_mid_step() { save_going_forward() } else { save_going_back() }
}

// Lines that are dragged back to where they began have their touch-ups again.
pub fn adjust_lines(lines: Lines) {
  began = @timeline.gesture_start().shown
  adjust(Design { ..@design, lines: began.lines, touch_ups: began.touch_ups }.with_lines(lines))
}

pub fn adjust_frame(frame: Frame) { adjust(Design { ..@design, frame }) }

// Whichever control it was on, any touch-ups that it cleared were lost in passing, so it says so.
pub fn end_gesture() {
  before = @timeline.end_gesture() else return
  had = before.touch_ups.list.size
  if had > 0 and @design.touch_ups.list.is_empty() {
    toasts.show(captions.cleared(had), duration: 10s)
  }
}

// A gesture that's over at once, such as a click on a button.
pub fn change(design: Design) {
  end_gesture()
  adjust(design)
  end_gesture()
}

// These two choose the touch-ups on purpose, so they aren't gestures, and tell of none that go.
pub fn set_touch_ups(touch_ups: TouchUps) {
  step_to(@draft.changed_to(Design { ..@design, touch_ups }))
}

pub fn pick_earlier(design: Design) { step_to(@draft.replaced_by(design)) }

fn step_to(next: Draft) {
  end_gesture()
  if @timeline.step_to(next) { save_going_forward() }
}

// Moves one of the canopy's tiles on to its next ink, as one step. Returns false if that would make
// too many touch-ups.
pub fn touch_up(index: Size) -> Bool {
  tile = @canopy.tiles[index]
  var next = copy @touch_ups
  if not next.advance(tile.crossing, usual: @scheme.ink(@canopy.settled.grid, tile)) {
    return false
  }

  set_touch_ups(next)
  true
}

// Opens someone else's design, which only replaces the saved one once it's changed. Returns false
// if it was open already.
pub fn look_at(link: Design) -> Bool { @timeline.look_at(link) }

pub fn remove_earlier(design: Design) { @saved.remove(design, latest_own: @draft.own) }

// In the middle of a drag, this brings back any touch-ups that it cleared, so none are told of.
pub fn undo() {
  if @timeline.undo() { save_going_back() }
}

// In the middle of a drag, this leaves them cleared, so they're told of as usual.
pub fn redo() {
  end_gesture()
  if @timeline.redo() { save_going_forward() }
}

// A step lists the design that it replaces. Coming back to that step doesn't list it again, since
// it may have been removed.
fn save_going_forward() { @saved.save(@draft.own, replaced: @draft.replaced) }
fn save_going_back() { @saved.save(@draft.own) }

// The history is dropped, or Undo would erase the other tab's work.
fn follow_other_tab() { @timeline = Timeline.of(@saved.own) }
