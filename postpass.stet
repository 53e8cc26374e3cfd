// Runs a ground station's handlers after each downlink pass.

pub module

import runs
import tasks
import ./chunks
import ./handlers { Handler }
import ./progress { Progress }
import ./report
import ./retry
import ./schedule { Window }

pub type Range = chunks.Range
pub type File = chunks.File
pub type ChunkPastEnd = chunks.ChunkPastEnd

pub type Pass = schedule.Pass
pub type Schedule = schedule.Schedule
pub type ScheduleError = schedule.ScheduleError

pub type Arrival = handlers.Arrival
pub type Handlers = handlers.Handlers
pub type RepeatedHandler = handlers.RepeatedHandler
pub type Spacing = progress.Spacing

pub type Report = report.Report
pub type PassReport = report.PassReport
pub type HandlerResult = report.HandlerResult
pub type Outcome = progress.Outcome
pub type Failure = progress.Failure

// Follows the schedule, and returns once no handler has any more to do, or the caller is canceled.
//
// `register` is called first, to add the handlers. After each pass, `read_files` says what arrived,
// and that satellite's handlers then run side by side. Whichever of them fails, and `read_files`
// too, is tried again `spacing` later, until the satellite's next pass opens.
pub fn run<E: Shown>(
  plan: Schedule,
  read_files: scope concurrent fn(Pass) -> List<File> fails E,
  spacing: Spacing = 30s,
  register: scope fn(edit Handlers) fails RepeatedHandler,
) -> Report fails RepeatedHandler uses Clock, tasks, Timer {
  runs.keeping(() => {
    var registered = Handlers.new()
    register(edit registered)

    // Each satellite has a task of its own, so one's retries never hold up another's handlers.
    by_satellite = plan.windows().group_by(window => window.pass.satellite).values()
    entries = tasks.map(by_satellite, windows => windows.map(window => {
      follow_pass(window, registered.of_satellite(window.pass.satellite), spacing, read_files)
    }))

    Report { passes: entries.flat_map(it => it).sorted_by(entry => entry.pass.opens) }
  })
}

fn follow_pass<E: Shown>(
  window: Window,
  owed: [Handler],
  spacing: Spacing,
  read_files: concurrent fn(Pass) -> List<File> fails E,
) -> PassReport {
  pass = window.pass
  if owed.is_empty() { return PassReport { pass, handlers: [] } }

  // The files are read once, so that every handler and every retry sees the same chunks.
  var reading = Progress {}
  files = retry.run(edit reading, window, spacing, () => read_files(pass)) else {
    never_run = Progress { outcome: reading.outcome }
    results = owed.map(handler => result_of(pass, handler.name, never_run))
    return PassReport { pass, handlers: results, read_failure: reading.last_failure }
  }

  arrival = Arrival { pass, files }
  results = tasks.map(owed, handler => {
    var so_far = Progress {}
    _ = retry.run(edit so_far, window, spacing, () => handler.handle(arrival))
    result_of(pass, handler.name, so_far)
  })

  PassReport { pass, handlers: results }
}

fn result_of(pass: Pass, name: Str, so_far: Progress) -> HandlerResult {
  Progress { outcome, attempts, last_failure } = so_far
  HandlerResult { pass, name, outcome, attempts, last_failure }
}
