// Follows a schedule: each satellite, each of its passes, and each of their handlers.

import tasks
import ./attempt
import ./chunks { File }
import ./dates { JobKey }
import ./handlers { Arrival, Handler, HandlerFailure, Handlers }
import ./history { History }
import ./ledger { Ledger }
import ./outlook { sleep_while_wanted }
import ./progress { Failure, Progress }
import ./read_record { Found }
import ./report { HandlerResult, unread_reason }
import ./retry
import ./retry_rule { RetryRule, Settling, Spacing }
import ./saves { Unsaved, hand_over }
import ./schedule { Pass, Schedule, Window }

// `read_files` may fail with any type, so only the text is kept.
internal data ReadFailure { reason: Text }

ReadFailure is Shown {
  fn text(self) -> Text { @reason }
}

// Follows each schedule as it comes, from number `first` up to `end`. Each has a task of its own,
// since an attempt or a save can outlast it. A task ends only after those that it started, so the
// numbers are split in parts, or there would be one left over for every schedule.
// allow(may-not-terminate): both parts are shorter.
internal fn follow_schedules(
  first: Int,
  end: Int,
  registered: Handlers,
  past: History,
  spacing: Spacing,
  settling: Settling,
  read_files: later fn(Pass) -> List<File> fails ReadFailure,
  on_result: later fn(HandlerResult),
) {
  claim before call_handler(_, name, arrival, _) { not past.is_done(arrival.pass, name) }

  // What `follow_schedule` claims of a plan holds of the one that the Ledger has under that number.
  claim before follow_schedule(plan, number) {
    any Ledger.plan_if_in_force(asked) returned some(found) {
      asked == number and identical(found, plan)
    }
  }

  claim never uses call_handler except [follow_schedule]
  claim never uses hand_over except [follow_schedule]

  if end - first == 1 {
    plan = Ledger.plan_if_in_force(first) else return
    follow_schedule(plan, first, registered, past, spacing, settling, read_files, on_result)
    return
  }

  split = first + min(first + 1, (end - first) / 2)
  _ = tasks.all(
    () => follow_schedules(
      first, split, registered, past, spacing, settling, read_files, on_result,
    ),
    () => if wait_for_schedule(split) {
      follow_schedules(split, end, registered, past, spacing, settling, read_files, on_result)
    },
  )
}

// Returns false if it will never come, or the run is canceled.
fn wait_for_schedule(number: Int) -> Bool {
  _ = Ledger.numbering().changed.wait_until(() => not Ledger.numbering().is_awaiting(number))
  Ledger.numbering().has_reached(number)
}

// Follows each pass that has a handler owed, and leaves what came of it in the Ledger. Once this
// schedule is replaced, it only finishes the attempts and saves that are under way.
fn follow_schedule(
  plan: Schedule,
  number: Int,
  registered: Handlers,
  past: History,
  spacing: Spacing,
  settling: Settling,
  read_files: later fn(Pass) -> List<File> fails ReadFailure,
  on_result: later fn(HandlerResult),
) {
  // A handler only starts after a pass of its own satellite, while that's out of contact.
  claim before call_handler(_, name, arrival, started_at) {
    plan.passes.has(arrival.pass)
      and registered.names_of(arrival.pass.satellite).has(name)
      and plan.is_follow_up_time(arrival.pass, started_at)
  }

  claim never uses follow_handler except [follow_pass]

  // Each satellite has a task of its own, so one's retries never hold up another's handlers.
  _ = tasks.map(plan.windows_by_satellite(), windows => {
    follow_satellite(windows, number, registered, past, spacing, settling, read_files, on_result)
  })
}

// Each pass has a task of its own, so that none waits for another's saves. If they all began at
// once, every future pass would be watching the clock, so the later half is put off until it's due.
// allow(may-not-terminate): both parts are shorter, and one that's split again is a half.
fn follow_satellite(
  windows: [Window],
  number: Int,
  registered: Handlers,
  past: History,
  spacing: Spacing,
  settling: Settling,
  read_files: later fn(Pass) -> List<File> fails ReadFailure,
  on_result: later fn(HandlerResult),
) {
  claim before call_handler(_, name, given, started_at) {
    registered.names_of(given.pass.satellite).has(name)
      and not past.is_done(given.pass, name)
      and any window in windows { window.pass == given.pass and window.has(started_at) }
  }

  claim if succeeds {
    follow_pass.calls.size == windows.size
      or any Ledger.numbering returned seen { seen.in_force != number }
  }

  if Ledger.numbering().in_force != number { return }

  now = Clock.now()
  closed = windows.count(window => window.pass.closes <= now)
  split = max(closed, windows.size.ceil_div(2))
  if split == windows.size or tasks.is_canceled() {
    _ = tasks.map(windows, window => {
      added = registered.of_satellite(window.pass.satellite)
      follow_pass(window, number, added, past, spacing, settling, read_files, on_result)
    })

    return
  }

  _ = tasks.all(
    () => follow_satellite(
      windows[..split],
      number,
      registered,
      past,
      spacing,
      settling,
      read_files,
      on_result,
    ),
    () => {
      wait_if_owed(windows[split], number)
      follow_satellite(
        windows[split..],
        number,
        registered,
        past,
        spacing,
        settling,
        read_files,
        on_result,
      )
    },
  )
}

// Waits no longer than `follow_pass` would before it did anything.
fn wait_if_owed(window: Window, number: Int) {
  read = JobKey { pass: window.pass.key(), job: :read }
  due = min(window.pass.closes, window.until)
  _ = sleep_while_wanted(due, () => Ledger.outlook(read, number))
}

fn follow_pass(
  window: Window,
  number: Int,
  added: [Handler],
  past: History,
  spacing: Spacing,
  settling: Settling,
  read_files: later fn(Pass) -> List<File> fails ReadFailure,
  on_result: concurrent fn(HandlerResult),
) {
  claim before call_handler(_, name, given, started_at) {
    given.pass == window.pass
      and window.has(started_at)
      and (any handler in added { handler.name == name })
      and not past.is_done(given.pass, name)
  }

  // Each handler is offered one turn, unless there's nothing to do under this schedule.
  claim if succeeds {
    follow_handler.calls.size == added.size or Ledger.is_wanted returned false
  }

  claim before follow_handler(_, given_number, at) { given_number == number and at < added.size }

  // Each handler and the read are retried in this window, with this spacing and settling time.
  claim before retry.run(_, rule) {
    rule.window == window and rule.spacing == spacing and rule.settling == settling
  }

  pass = window.pass
  key = pass.key()
  if not Ledger.is_wanted(key, number) { return }

  // The files are only read again if the pass now closes later or the clock was fast, so that
  // otherwise every handler and every retry sees the same chunks.
  var reading = Progress {}
  read = JobKey { pass: key, job: :read }
  wait_if_held_up(read, number)
  if Ledger.begin_read(key, number) is some(so_far) {
    reading = so_far
    found = retry.run(
      edit reading,
      RetryRule { job: :read, window, spacing, settling },
      () => Ledger.outlook(read, number),
      on_failure: failed => note_failure(read, failed),
      work: now => {
        Ledger.note_date(read, now)
        Found { files: read_files(pass), began_at: now }
      },
    )

    Ledger.end_read(key, reading, found)
  }

  var arrival: Arrival? = none
  if take Ledger.files(key) is some(files) { arrival = Arrival { pass, files } }

  tasks.each_index(added.size, at => {
    wait_if_held_up(JobKey { pass: key, job: :handler(at) }, number)
    follow_handler(
      window,
      number,
      at,
      added[at],
      past,
      arrival,
      reading,
      spacing,
      settling,
      on_result,
    )
  })
}

// One turn of the handler at this position. If there's no `arrival`, it can't run, and ends as the
// reading of the files did.
fn follow_handler(
  window: Window,
  number: Int,
  at: Size,
  handler: Handler,
  past: History,
  arrival: Arrival?,
  reading: Progress,
  spacing: Spacing,
  settling: Settling,
  on_result: concurrent fn(HandlerResult),
) {
  claim before call_handler(_, name, given, started_at) {
    name == handler.name
      and not past.is_done(window.pass, name)
      and arrival == some(given)
      and window.has(started_at)
      and last Ledger.begin_turn(window.pass.key(), at, number) returned some(_)
  }

  claim before call_handler(_, _, _, started_at) {
    attempt.time_if_open(window) returned some(started_at)
  }

  // Each look is at this handler's own pass and schedule. The retry loop takes one as it starts.
  claim before Ledger.outlook(asked_key, asked_number) {
    asked_key.pass == window.pass.key() and asked_key.job == :handler(at) and asked_number == number
  }

  // With a turn and the files, it goes through the retry loop once, and isn't repeated if it
  // returns.
  claim retry.run.calls.size <= 1
  claim (retry.run called) == (arrival is not none and Ledger.begin_turn returned some(_))
  claim before retry.run(_, rule) { rule.job == :handler(at) }

  // A turn that begins is ended once, and a success is never made up.
  claim Ledger.begin_turn.calls.size == if past.is_done(window.pass, handler.name) { 0 } else { 1 }
  claim Ledger.end_turn.calls.size <= 1
  claim (Ledger.end_turn called) == (Ledger.begin_turn returned some(_))
  claim before Ledger.end_turn(ended_key, ended_at, ending) {
    ended_key == window.pass.key()
      and ended_at == at
      and (ending.outcome is not :succeeded or call_handler(_, handler.name) returned _)
  }

  // The final result that the Ledger issues is handed over once, and last. Until then it's only
  // said that the handler is still owed.
  claim after Ledger.end_turn returned some(final) {
    any hand_over(saved) returned _ { saved == final }
  }

  claim before hand_over() {
    every hand_over(saved) returned _ { saved.entry.outcome is :unfinished }
  }

  claim before hand_over(saved, saved_at) {
    Ledger.begin_turn returned some(_)
      and saved_at == at
      and if Ledger.end_turn called {
        any Ledger.end_turn returned some(final) { saved == final }
      } else {
        last Ledger.outlook returned seen
          and saved.entry.pass == seen.window.pass
          and saved.entry.name == handler.name
          and saved.entry.outcome is :unfinished
      }
  }

  // The Ledger would refuse it a turn too, but a proof knows nothing of what shared state holds.
  if past.is_done(window.pass, handler.name) { return }

  key = window.pass.key()
  owed = Ledger.begin_turn(key, at, number) else return
  var progress: Progress = owed

  // Failures are handed over as they come, since a crash leaves no chance to save them afterward.
  if arrival is some(arrived) {
    job = JobKey { pass: key, job: :handler(at) }
    _ = retry.run(
      edit progress,
      RetryRule { job: :handler(at), window, spacing, settling },
      () => Ledger.outlook(job, number),
      on_failure: so_far => {
        note_failure(job, so_far)
        latest = Ledger.outlook(job, number).window.pass
        failure = Unsaved.new(HandlerResult.new(latest, handler.name, so_far))
        hand_over(failure, at, on_result)
      },
      work: now => call_handler(handler.handle, handler.name, arrived, now),
    )
  } else if reading.outcome is :expired {
    progress.outcome = :expired
    if reading.last_failure is some(failure) {
      progress.last_failure = Failure { at: failure.at, reason: unread_reason(failure) }
    }
  }

  if take Ledger.end_turn(key, at, progress) is some(final) { hand_over(final, at, on_result) }
}

fn wait_if_held_up(job: JobKey, number: Int) {
  changed = Ledger.held_up(job, number) else return
  _ = changed.wait_until(() => Ledger.held_up(job, number) is none)
}

fn note_failure(job: JobKey, so_far: Progress) {
  if so_far.last_failure is some(failure) { Ledger.note_date(job, failure.at) }
}

// Claims can't look at a function, so they go by the name and the time that are passed here.
fn call_handler(
  handle: fn(Arrival) fails HandlerFailure,
  _name: Str,
  arrival: Arrival,
  _started_at: Moment,
) {
  handle(arrival)
}
