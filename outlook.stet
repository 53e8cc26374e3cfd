// How a job that's waiting or running hears of a new schedule.

import clock
import tasks
import ./schedule { Window }

// What a job has to know about new schedules.
internal data Outlook {
  is_wanted: Bool,        // Its own schedule is still in force, and a handler is owed.
  window: Window,         // This is by the schedule that's in force.
  may_move: Bool,         // Another schedule may still come.
  changed: tasks.Notify,  // This is woken when `is_wanted` or `window` may have changed.
}

// A job is given a function that looks at the Ledger. A claim can't name a parameter's calls, so it
// names these.
internal fn is_wanted(look: fn() -> Outlook) -> Bool { look().is_wanted }
internal fn latest_window(look: fn() -> Outlook) -> Window { look().window }

// Returns whether it slept until `moment`.
internal fn sleep_while_wanted(moment: Moment, look: fn() -> Outlook) -> Bool {
  claim result
    or last is_wanted returned false
    or (last clock.sleep_until returned ending and ending is not :woke)

  changed = look().changed
  loop {
    if not is_wanted(look) { return false }

    ending = tasks.cancel_on_wake(changed, () => clock.sleep_until(moment))
    if ending is not :canceled or tasks.is_canceled() { return ending is :woke }
  }
}
