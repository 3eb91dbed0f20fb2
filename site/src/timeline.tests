import ./canopy { Radius }

fn fineness(radius: Radius) -> Design { Design { radius } }

test "a gesture is one step, and none if it ends where it began" {
  var timeline = Timeline.of(fineness(6))
  for radius in 7..=9 { timeline.adjust(fineness(radius)) }
  expect timeline.end_gesture() == fineness(6)
  timeline.adjust(fineness(12))
  timeline.adjust(fineness(9))
  expect timeline.end_gesture() is none
  expect timeline.undo() and timeline.draft.shown == fineness(6) and not timeline.can_undo()
}

test "in the middle of a gesture, Undo takes it back and Redo lets it stand" {
  var timeline = Timeline.of(fineness(6))
  timeline.adjust(fineness(7))
  expect timeline.can_undo() and timeline.undo() and timeline.draft.shown == fineness(6)
  timeline.adjust(fineness(8))
  expect not timeline.can_redo() and not timeline.redo() and timeline.draft.shown == fineness(8)
}
