// Follows a run's schedules, and gives each of their passes a task when it's due.

import tasks
import ./dates { JobKey }
import ./follow_up { follow_pass }
import ./ledger { Ledger }
import ./outlook { sleep_while_wanted }
import ./saves
import ./schedule { Schedule, Window }
import ./setup { Setup }

// Follows each schedule as it comes, from number `first` up to `end`. Each has a task of its own,
// since an attempt or a save can outlast it. A task ends only after those that it started, so the
// numbers are split in parts, or there would be one left over for every schedule.
// allow(may-not-terminate): both parts are shorter.
internal fn follow_schedules(setup: Setup, first: Int, end: Int) {
  claim before follow_up.call_handler(_, name, arrival, _) {
    not setup.past.is_done(arrival.pass, name)
  }

  // What `follow_schedule` claims of a plan holds of the one that the Ledger has under that number.
  claim before follow_schedule(_, plan, number) {
    any Ledger.plan_if_in_force(asked) returned some(found) {
      asked == number and identical(found, plan)
    }
  }

  claim never uses follow_up.call_handler except [follow_schedule]
  claim never uses saves.hand_over except [follow_schedule]

  if end - first == 1 {
    plan = Ledger.plan_if_in_force(first) else return
    follow_schedule(setup, plan, first)
    return
  }

  split = first + min(first + 1, (end - first) / 2)
  _ = tasks.all(
    () => follow_schedules(setup, first, split),
    () => if wait_for_schedule(split) { follow_schedules(setup, split, end) },
  )
}

// Returns false if it will never come, or the run is canceled first.
fn wait_for_schedule(number: Int) -> Bool {
  _ = Ledger.numbering().changed.wait_until(() => not Ledger.numbering().is_awaiting(number))
  Ledger.numbering().has_reached(number)
}

// Follows each pass that has a handler owed, and leaves what came of it in the Ledger. Once this
// schedule is replaced, it only finishes the attempts and saves that are under way.
fn follow_schedule(setup: Setup, plan: Schedule, number: Int) {
  // A handler only starts after a pass of its own satellite, while that's out of contact.
  claim before follow_up.call_handler(_, name, arrival, started_at) {
    plan.passes.has(arrival.pass)
      and setup.handlers.names_of(arrival.pass.satellite).has(name)
      and plan.is_follow_up_time(arrival.pass, started_at)
  }

  claim never uses follow_up.follow_handler except [follow_pass]

  // Each satellite has a task of its own, so one's retries never hold up another's handlers.
  _ = tasks.map(plan.windows_by_satellite(), windows => {
    follow_satellite(setup, windows, number)
  })
}

// Each pass has a task of its own, so that none waits for another's saves. If they all began at
// once, every future pass would be watching the clock, so the later half is put off until it's due.
// allow(may-not-terminate): both parts are shorter, and one that's split again is a half.
fn follow_satellite(setup: Setup, windows: [Window], number: Int) {
  claim before follow_up.call_handler(_, name, given, started_at) {
    setup.handlers.names_of(given.pass.satellite).has(name)
      and not setup.past.is_done(given.pass, name)
      and any window in windows { window.pass == given.pass and window.has(started_at) }
  }

  claim if succeeds {
    follow_pass.calls.size == windows.size
      or any Ledger.numbering returned seen { seen.in_force != number }
  }

  if Ledger.numbering().in_force != number { return }

  now = Clock.now()
  closed = windows.count(window => window.pass.closes <= now)
  split = max(closed, windows.size.ceil_div(2))
  if split == windows.size or tasks.is_canceled() {
    _ = tasks.map(windows, window => follow_pass(setup, window, number))
    return
  }

  _ = tasks.all(
    () => follow_satellite(setup, windows[..split], number),
    () => {
      wait_if_owed(windows[split], number)
      follow_satellite(setup, windows[split..], number)
    },
  )
}

// Waits no longer than `follow_pass` would before it did anything.
fn wait_if_owed(window: Window, number: Int) {
  read = JobKey { pass: window.pass.key(), job: :read }
  due = min(window.pass.closes, window.until)
  _ = sleep_while_wanted(due, () => Ledger.outlook(read, number))
}
