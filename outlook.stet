// How a job that's waiting or running hears of a new schedule.

import clock
import tasks
import ./schedule { Window }

// What a job has to know about new schedules, as things stand when it looks.
internal data Outlook {
  is_wanted: Bool,        // Its own schedule is still in force, and a handler is owed.
  window: Window,         // This is by the schedule that's in force.
  may_move: Bool,         // Another schedule may still come.
  happened_by: Moment,    // Its last failure had happened by then, however that's dated.
  changed: tasks.Notify,  // This is woken when `is_wanted` or `window` may have changed.
}

// A job is given a function that looks at the Ledger. A claim can't name a parameter's calls, so it
// names these.
internal fn look_if_wanted(look: fn() -> Outlook) -> Outlook? {
  outlook = look()
  if outlook.is_wanted { outlook } else { none }
}

internal fn latest_window(look: fn() -> Outlook) -> Window { look().window }

// Returns whether it slept until `moment`.
internal fn sleep_while_wanted(moment: Moment, look: fn() -> Outlook) -> Bool {
  claim result
    or last look_if_wanted returned none
    or (last clock.sleep_until returned ending and ending is not :woke)

  changed = look().changed
  loop {
    if look_if_wanted(look) is none { return false }

    ending = tasks.cancel_on_wake(changed, () => clock.sleep_until(moment))
    if ending is not :canceled or tasks.is_canceled() { return ending is :woke }
  }
}
