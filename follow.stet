// Follows a schedule: each satellite, each of its passes, and each of their handlers.

import clock
import tasks
import ./chunks { File }
import ./handlers { Arrival, Handler, Handlers }
import ./history { History, says }
import ./progress { Failure, Progress, Spacing }
import ./report { HandlerResult, PassReport, Report, unread_reason }
import ./retry
import ./schedule { Pass, Schedule, Window }

// `read_files` may fail with any type, so only the text is kept.
internal data ReadFailure { reason: Text }

ReadFailure is Shown {
  fn text(self) -> Text { @reason }
}

// All that `postpass.run` does once it has the handlers. The claims are here because a proof can't
// follow them through `runs.keeping`.
internal fn follow_schedule(
  plan: Schedule,
  registered: Handlers,
  earlier: [HandlerResult],
  began_at: Moment,
  spacing: Spacing,
  read_files: later fn(Pass) -> List<File> fails ReadFailure,
  on_result: later fn(HandlerResult),
) -> Report {
  // A handler only starts after a pass of its own satellite, while that's out of contact.
  claim before call_handler(_, name, arrival, started_at) {
    plan.passes.has(arrival.pass)
      and registered.names_of(arrival.pass.satellite).has(name)
      and plan.is_follow_up_time(arrival.pass, started_at)
  }

  // What an earlier run has settled is never run again.
  claim before call_handler(_, name, arrival, _) {
    not history.is_settled(earlier, arrival.pass, name)
  }

  // The report has each pass once, in order, with its satellite's handlers.
  claim result.passes.size == plan.passes.size
  claim every pass in plan.passes {
    any entry in result.passes { entry.pass == pass }
  }

  claim every j in 0..result.passes.size {
    every i in 0..j { result.passes[i].pass.opens <= result.passes[j].pass.opens }
  }

  claim every entry in result.passes { lists_handlers(entry, registered) }

  // It repeats each earlier result that still stands, whatever goes wrong in this run.
  claim every entry in result.passes {
    repeats_earlier(entry, earlier, plan.has_next_opened(entry.pass, began_at))
  }

  // Each result in the report comes from one turn of its handler, and nothing else hands one over.
  // So what `follow_handler` claims of its saves holds for the whole run.
  claim if succeeds { follow_pass.calls.size == plan.passes.size }
  claim every entry in result.passes { follow_pass returned entry }
  claim never uses follow_handler except [follow_pass]
  claim never uses hand_over except [follow_handler]

  past = History.new(earlier, began_at)

  // Each satellite has a task of its own, so one's retries never hold up another's handlers.
  by_satellite = plan.windows_by_satellite()
  entries = tasks.map(by_satellite, windows => {
    follow_satellite(windows, registered, past, spacing, read_files, on_result)
  })

  // What holds of each satellite's entries still does once they're merged. Without this step, the
  // proof needs a long search.
  prove every group in entries {
    every entry in group {
      follow_pass returned entry and lists_handlers(entry, registered)
    }
  }

  proof repeats_every_result(plan, earlier, began_at, past, by_satellite, entries)
  proof keeps_every_pass(plan.passes, by_satellite, entries)
  Report.merge(entries)
}

// Each pass has a task of its own, so that none waits for another's saves. If they all began at
// once, every future pass would be watching the clock, so the later half is put off until it's due.
// allow(may-not-terminate): both parts are shorter, and one that's split again is a half.
fn follow_satellite(
  windows: [Window],
  registered: Handlers,
  past: History,
  spacing: Spacing,
  read_files: later fn(Pass) -> List<File> fails ReadFailure,
  on_result: later fn(HandlerResult),
) -> List<PassReport> {
  claim before call_handler(_, name, given, started_at) {
    registered.names_of(given.pass.satellite).has(name) and any window in windows {
      window.pass == given.pass
        and window.has(started_at)
        and past.progress_of(window, name).outcome is :unfinished
    }
  }

  claim if succeeds { follow_pass.calls.size == windows.size }
  claim every entry in result { follow_pass returned entry }
  claim result.size == windows.size
  claim every at, entry in result { entry.pass == windows[at].pass }
  claim every at, entry in result {
    lists_handlers(entry, registered) and keeps_settled(entry, windows[at], past)
  }

  now = Clock.now()
  closed = windows.count(window => window.pass.closes <= now)
  split = max(closed, windows.size.ceil_div(2))
  if split == windows.size or tasks.is_canceled() {
    return tasks.map(windows, window => {
      added = registered.of_satellite(window.pass.satellite)
      follow_pass(window, added, past, spacing, read_files, on_result)
    })
  }

  (sooner, later) = tasks.all(
    () => follow_satellite(windows[..split], registered, past, spacing, read_files, on_result),
    () => {
      wait_if_owed(windows[split], registered, past)
      follow_satellite(windows[split..], registered, past, spacing, read_files, on_result)
    },
  )

  sooner + later
}

// Waits no longer than `follow_pass` would before it did anything.
fn wait_if_owed(window: Window, registered: Handlers, past: History) {
  if is_any_owed(window, registered.of_satellite(window.pass.satellite), past) {
    _ = clock.sleep_until(min(window.pass.closes, window.until))
  }
}

fn is_any_owed(window: Window, added: [Handler], past: History) -> Bool {
  added.any(handler => past.progress_of(window, handler.name).outcome is :unfinished)
}

fn follow_pass(
  window: Window,
  added: [Handler],
  past: History,
  spacing: Spacing,
  read_files: later fn(Pass) -> List<File> fails ReadFailure,
  on_result: concurrent fn(HandlerResult),
) -> PassReport {
  claim before call_handler(_, name, given, started_at) {
    given.pass == window.pass
      and window.has(started_at)
      and (any handler in added { handler.name == name })
      and past.progress_of(window, name).outcome is :unfinished
  }

  // Each handler has one turn, and it and the read are retried in this window with this spacing.
  claim if succeeds { follow_handler.calls.size == added.size }
  claim every line in result.handlers {
    any follow_handler returned ended { ended == line }
  }

  claim before retry.run(_, given_window, given_spacing) {
    given_window == window and given_spacing == spacing
  }

  claim result.pass == window.pass and result.handlers.size == added.size
  claim every at, entry in result.handlers {
    entry.pass == window.pass and entry.name == added[at].name
  }

  claim keeps_settled(result, window, past)
  claim every entry in result.handlers {
    if entry.outcome is :succeeded {
      past.progress_of(window, entry.name).outcome is :succeeded
        or call_handler(_, entry.name) returned _
    }
  }

  // Every final result that's new is handed over, and no earlier one that still stands is.
  claim before hand_over(saved, _) {
    saved.pass == window.pass and past.progress_of(window, saved.name).outcome is :unfinished
  }

  claim every line in result.handlers {
    line.outcome is :unfinished
      or past.progress_of(window, line.name).outcome is not :unfinished
      or hand_over(line) returned _
  }

  pass = window.pass

  // The files are read once, so that every handler and every retry sees the same chunks.
  var reading = Progress {}, arrival: Arrival? = none
  if is_any_owed(window, added, past) {
    found =
      retry.run(edit reading, window, spacing, is_repeatable: true, work: _ => read_files(pass))
    if take found is some(files) { arrival = Arrival { pass, files } }
  }

  results = tasks.map(added, handler => {
    before = past.progress_of(window, handler.name)
    follow_handler(window, handler, before, arrival, reading, spacing, on_result)
  })

  read_failure = if arrival is none { reading.last_failure } else { none }
  PassReport { pass, handlers: results, read_failure }
}

// If there's no `arrival`, the handler can't run, and ends as the reading of the files did.
fn follow_handler(
  window: Window,
  handler: Handler,
  before: Progress,
  arrival: Arrival?,
  reading: Progress,
  spacing: Spacing,
  on_result: concurrent fn(HandlerResult),
) -> HandlerResult {
  proved require arrival is not none or reading.outcome is :expired | :unfinished

  claim before call_handler(_, name, given, started_at) {
    name == handler.name
      and arrival == some(given)
      and window.has(started_at)
      and before.outcome is :unfinished
  }

  claim before call_handler(_, _, _, started_at) {
    retry.time_if_open(window) returned some(started_at)
  }

  // With the files in hand, it goes through the retry loop once, and isn't repeated if it returns.
  claim retry.run.calls.size == if arrival is none { 0 } else { 1 }
  claim before retry.run(_, _, _, is_repeatable) { not is_repeatable }

  // A success is never made up.
  claim if result.outcome is :succeeded {
    before.outcome is :succeeded or call_handler(_, handler.name) returned _
  }

  claim result.pass == window.pass and result.name == handler.name
  claim if before.outcome is not :unfinished { says(result, before) }

  // A new final result is handed over once, and last. Until then it's only said that the handler is
  // still owed.
  claim if result.outcome != before.outcome { hand_over(result).calls.size == 1 }
  claim every hand_over(saved, _) returned _ { saved.outcome is :unfinished or saved == result }
  claim before hand_over(_, _) {
    every hand_over(saved, _) returned _ { saved.outcome is :unfinished }
  }

  claim if before.outcome is not :unfinished { hand_over never called }
  claim result.outcome == before.outcome
    or (last hand_over(saved, _) returned _ and saved == result)
  claim before hand_over(saved, _) {
    saved.pass == window.pass
      and saved.name == handler.name
      and (saved.outcome is :unfinished or arrival is none or retry.run returned _)
  }

  // Failures are handed over as they come, since a crash leaves no chance to save them afterward.
  var after = copy before
  if arrival is some(arrived) {
    _ = retry.run(
      edit after,
      window,
      spacing,
      on_failure: so_far => hand_over(result_of(window.pass, handler.name, so_far), on_result),
      work: now => call_handler(handler, handler.name, arrived, now),
    )
  } else if before.outcome is :unfinished {
    after.outcome = reading.outcome
    if reading.outcome is :expired and reading.last_failure is some(failure) {
      after.last_failure = Failure { at: failure.at, reason: unread_reason(failure) }
    }
  }

  entry = result_of(window.pass, handler.name, after)
  if after.outcome != before.outcome { hand_over(entry, on_result) }
  entry
}

fn result_of(pass: Pass, name: Str, so_far: Progress) -> HandlerResult {
  Progress { outcome, attempts, last_failure } = so_far
  HandlerResult { pass, name, outcome, attempts, last_failure }
}

// Claims can't look inside a Handler, so they go by the name and the time that are passed here.
fn call_handler(handler: Handler, _name: Str, arrival: Arrival, _started_at: Moment) {
  handler.handle(arrival)
}

// A success has to be saved even during a shutdown, or the next run would repeat it.
fn hand_over(entry: HandlerResult, on_result: fn(HandlerResult)) {
  as_cleanup(() => on_result(entry))
}

spec fn lists_handlers(entry: PassReport, registered: Handlers) -> Bool {
  opaque
  entry.handlers.map(line => line.name) == registered.names_of(entry.pass.satellite)
    and every line in entry.handlers { line.pass == entry.pass }
}

spec fn keeps_settled(entry: PassReport, window: Window, past: History) -> Bool {
  opaque
  every line in entry.handlers {
    before = past.progress_of(window, line.name)
    if before.outcome is not :unfinished { says(line, before) }
  }
}

spec fn repeats_earlier(
  entry: PassReport,
  earlier: [HandlerResult],
  has_next_opened: Bool,
) -> Bool {
  opaque
  every line in entry.handlers {
    if history.standing(earlier, entry.pass, line.name, has_next_opened) is some(kept) {
      line.outcome == kept.outcome
        and line.attempts == kept.attempts
        and line.last_failure == kept.last_failure
    }
  }
}

proof fn keeps_every_pass(passes: [Pass], windows: [List<Window>], entries: [List<PassReport>]) {
  require entries.size == windows.size
  require every at, group in windows { entries[at].size == group.size }
  require every at, group in windows {
    every place, window in group { entries[at][place].pass == window.pass }
  }

  require every pass in passes {
    any group in windows {
      any window in group { window.pass == pass }
    }
  }

  claim every pass in passes {
    any group in entries {
      any entry in group { entry.pass == pass }
    }
  }
}

proof fn repeats_every_result(
  plan: Schedule,
  earlier: [HandlerResult],
  began_at: Moment,
  past: History,
  windows: [List<Window>],
  entries: [List<PassReport>],
) {
  require past.follows(earlier, began_at)
  require entries.size == windows.size
  require every at, group in windows { entries[at].size == group.size }
  require every at, group in windows {
    every place, window in group {
      entries[at][place].pass == window.pass
        and keeps_settled(entries[at][place], window, past)
        and window.has_expired(began_at) == plan.has_next_opened(window.pass, began_at)
    }
  }

  claim every group in entries {
    every entry in group {
      repeats_earlier(entry, earlier, plan.has_next_opened(entry.pass, began_at))
    }
  }
}
