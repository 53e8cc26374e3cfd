// Runs a ground station's handlers after each downlink pass.

pub module

import runs
import ./chunks
import ./follow { ReadFailure, follow_schedule }
import ./handlers
import ./history { History }
import ./ledger { Books, Ledger }
import ./progress
import ./report
import ./schedule

pub type Range = chunks.Range
pub type File = chunks.File
pub type ChunkPastEnd = chunks.ChunkPastEnd

pub type Pass = schedule.Pass
pub type Schedule = schedule.Schedule
pub type ScheduleError = schedule.ScheduleError

pub type Arrival = handlers.Arrival
pub type Handlers = handlers.Handlers
pub type RepeatedHandler = handlers.RepeatedHandler
pub type Spacing = progress.Spacing

pub type Report = report.Report
pub type PassReport = report.PassReport
pub type HandlerResult = report.HandlerResult
pub type Outcome = progress.Outcome
pub type Failure = progress.Failure

// Follows the schedule, and returns once no handler has any more to do, or the caller is canceled.
//
// `register` is called first, to add the handlers. After each pass, `read_files` says what arrived,
// and that satellite's handlers then run side by side. Whichever of them fails, and `read_files`
// too, is tried again `spacing` later, until the satellite's next pass opens.
//
// To carry on after a restart or with a new schedule, pass the results so far as `earlier`. Each
// new one is given to `on_result` as soon as it's known, so that it can be saved. That includes an
// unfinished one after each attempt that fails. A handler that had expired after 0 attempts is owed
// afresh, unless its satellite's next pass has opened.
pub fn run<E: Shown>(
  plan: Schedule,
  read_files: scope concurrent fn(Pass) -> List<File> fails E,
  spacing: Spacing = 30s,
  earlier: [HandlerResult] = [],
  on_result: scope concurrent fn(HandlerResult) = discard,
  register: scope fn(edit Handlers) fails RepeatedHandler,
) -> Report fails RepeatedHandler uses Clock, tasks, Timer {
  with Ledger = Books.new(History.new(earlier)) {
    runs.keeping(() => {
      var registered = Handlers.new()
      register(edit registered)
      Ledger.begin(registered.names(), plan, Clock.now())
      follow_schedule(
        plan,
        registered,
        spacing,
        pass => read_files(pass) catch problem { fail ReadFailure { reason: "{problem}" } },
        on_result,
      )

      Ledger.report()
    })
  }
}

// What `run` does with each result by default. It's still in the report.
pub fn discard(_result: HandlerResult) {}
