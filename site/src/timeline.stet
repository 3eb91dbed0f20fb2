// The drafts that Undo and Redo go through. A gesture, such as a drag, is one step however many
// designs it shows on the way.
import extra/undo { History }
import ./design { Design }
import ./draft { Draft }

pub type Timeline {
  pub readonly draft: Draft,
  history: History<Draft>,
  // How things stood when the gesture that's going on began.
  before_gesture: Draft? = none,
}

pub fn Timeline.of(design: Design) -> Timeline {
  Timeline { draft: Draft.of(design), history: History<Draft>.new(max_steps: 200) }
}

// Whether a gesture is going on, and would make a step if it ended now.
pub fn Timeline.is_mid_step(self) -> Bool { @before_gesture is some(before) and before != @draft }

pub fn Timeline.can_undo(self) -> Bool { @history.can_undo() or @is_mid_step() }
pub fn Timeline.can_redo(self) -> Bool { @history.can_redo() and not @is_mid_step() }

// The draft that the gesture began from, or that the next one would.
pub fn Timeline.gesture_start(self) -> Draft { @before_gesture else @draft }

// Shows one moment of a gesture, and begins one if there's none.
pub fn Timeline.adjust(edit self, design: Design) {
  before = @gesture_start()
  @draft = if design == before.shown { before } else { before.changed_to(design) }
  @before_gesture = before
}

// Returns the design that it began from, if it made a step.
pub fn Timeline.end_gesture(edit self) -> Design? {
  before = try @before_gesture.take()
  if before == @draft { return none }
  @history.record(before)
  before.shown
}

// Makes a whole step at once, unless it would change nothing.
pub fn Timeline.step_to(edit self, next: Draft) -> Bool {
  _ = @end_gesture()
  if next.shown == @draft.shown and next.own == @draft.own { return false }
  @history.record(@draft)
  @draft = next
  true
}

// Returns false, and makes no step, if the link's design was shown already.
pub fn Timeline.look_at(edit self, link: Design) -> Bool {
  before = replace(edit @draft, @draft.looking_at(link))
  if link == before.shown { return false }
  @history.record(before)
  true
}

// A gesture that's going on is the step that's undone.
pub fn Timeline.undo(edit self) -> Bool {
  _ = @end_gesture()
  @history.undo(edit @draft)
}

// A gesture that's going on becomes the latest step, which leaves nothing to redo.
pub fn Timeline.redo(edit self) -> Bool {
  _ = @end_gesture()
  @history.redo(edit @draft)
}
