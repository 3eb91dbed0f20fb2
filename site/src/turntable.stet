// The twirl that's going on. None of this is part of the design.
import ./twirl { Spin }

pub var spin = Spin {}
pub var turns_a_minute = 12
pub var tilt = 42
pub var is_playing = not Window.matches_media("(prefers-reduced-motion: reduce)")

// A pointer that's holding the parasol, and when it last moved, in milliseconds.
data Grip { pointer: Int, moved_at: F64 }

var grip: Grip? = none

live wanted_speed = if @is_playing { F64(@turns_a_minute) / 60.0 } else { 0.0 }
pub live is_moving = @grip is none and (@wanted_speed != 0.0 or @spin.speed != 0.0)

pub fn set_tilt(degrees: Int) { @tilt = degrees }

pub fn set_pace(turns_a_minute: Int) {
  @turns_a_minute = turns_a_minute
  @is_playing = true
}

pub fn play_or_pause() {
  @is_playing = not @is_playing
  if not @is_playing { @spin.speed = 0.0 }
}

pub fn advance(seconds: F64) { @spin = @spin.after(seconds, @wanted_speed) }

pub fn flick(way: F64) { @spin = @spin.flicked(way) }

pub fn grab(event: PointerEvent) {
  if event.button != 0 or @grip is not none { return }
  @grip = Grip { pointer: event.id, moved_at: event.time_stamp }
  @spin.speed = 0.0
}

// The near edge follows the pointer, so a push to the left turns it clockwise.
pub fn push(event: PointerEvent) {
  held = @grip else return
  if held.pointer != event.id { return }
  turns = -event.dx / (2.5 * min(event.width, event.height))
  @spin = @spin.pushed(turns, seconds: (event.time_stamp - held.moved_at) / 1000.0)
  @grip = Grip { ..held, moved_at: event.time_stamp }
}

pub fn let_go(event: PointerEvent) {
  held = @grip else return
  if held.pointer != event.id { return }

  // A hand that had come to rest doesn't flick it.
  if event.time_stamp - held.moved_at > 100.0 { @spin.speed = 0.0 }
  @grip = none
}

// A grip outlives the picture if the tab is changed by keyboard in the middle of a drag.
pub fn forget_grip() { @grip = none }
