// Tells when the cursor has rested for long enough to work out a plan.
import extra/term_ui as ui
import ./ground { Spot }

// This is longer than the time between the repeats of a key that's held down.
const pause_before_planning = 150ms

// `resting_at` is where the cursor was when the screen last caught up with the keys.
pub type RestTimer { resting_at: Spot? = none }

pub fn RestTimer.new() -> RestTimer { RestTimer {} }

// It only runs for as long as the view keeps asking.
//
// A timer with a new name starts afresh, so these wait for the cursor to rest. The first only waits
// until the keys that have queued up are handled. The time that those take would otherwise pass for
// a pause, and more keys would queue up behind each plan.
pub fn RestTimer.has_rested(edit self, cursor: Spot) -> Bool {
  if @resting_at != cursor {
    if ui.every("reach {cursor}", 1ms) { @resting_at = cursor }
    return false
  }

  ui.every("rest at {cursor}", pause_before_planning)
}
