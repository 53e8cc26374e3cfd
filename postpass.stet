// Runs a ground station's handlers after each downlink pass.

pub module

import runs
import tasks
import ./chunks
import ./follow { follow_schedules }
import ./follow_up
import ./handlers
import ./history { History }
import ./ledger { Books, Ledger }
import ./progress
import ./report
import ./retry_rule
import ./saves { Lines, Saves }
import ./schedule
import ./setup { ReadFailure, Setup }

pub type Range = chunks.Range
pub type File = chunks.File
pub type ChunkPastEnd = chunks.ChunkPastEnd

pub type Pass = schedule.Pass
pub type Schedule = schedule.Schedule
pub type ScheduleError = schedule.ScheduleError

pub type Arrival = handlers.Arrival
pub type Handlers = handlers.Handlers
pub type RepeatedHandler = handlers.RepeatedHandler
pub type Spacing = retry_rule.Spacing
pub type Settling = retry_rule.Settling

pub type Report = report.Report
pub type PassReport = report.PassReport
pub type HandlerResult = report.HandlerResult
pub type Outcome = progress.Outcome
pub type Failure = progress.Failure

// How the operator's software gives a run new schedules.
pub type Schedules { replace: later fn(Schedule) fails ScheduleError }

// Puts `next` in force at once, and never waits. A pass that it leaves out is kept if it has
// already opened. If one that it lists overlaps a kept one, this fails with `overlap`, and changes
// nothing.
pub fn Schedules.give(self, next: Schedule) fails ScheduleError uses tasks { @replace(next) }

// Follows the schedule. It returns once no handler has any more to do and no more schedules will
// come, or the caller is canceled.
//
// `register` is called first, to add the handlers. After each pass, `read_files` says what arrived,
// and that satellite's handlers then run side by side. Whichever of them fails, and `read_files`
// too, is tried again `spacing` later, until the satellite's next pass opens.
//
// `on_result` gets each new result, so that it can be saved: an unfinished one after each attempt
// that fails, and then the final one. It gets them at once, apart from untried expiries (those
// after 0 attempts), which it gets eight at a time.
//
// To carry on after a restart, pass the results so far as `earlier`. An untried expiry among them
// is undone, unless its satellite's next pass has opened.
//
// `new_schedules` runs alongside, and may give the run any number of schedules. It says that no
// more will come by returning, which it also has to do once it's canceled.
//
// If chunks are still being written after a pass closes, give them a `settling` time. The files are
// then read that long after the close, unless that's over half of the time that the handlers have.
pub fn run<E: Shown>(
  plan: Schedule,
  read_files: scope concurrent fn(Pass) -> List<File> fails E,
  spacing: Spacing = 30s,
  earlier: [HandlerResult] = [],
  on_result: scope concurrent fn(HandlerResult) = discard,
  register: scope fn(edit Handlers) fails RepeatedHandler,
  new_schedules: scope concurrent fn(Schedules) = give_none,
  settling: Settling = 0s,
) -> Report fails RepeatedHandler uses Clock, tasks, Timer {
  // A handler that an earlier run says is done never runs again, whatever schedules come.
  claim before follow_up.call_handler(_, name, arrival, _) {
    not history.is_done_in(earlier, arrival.pass, name)
  }

  // Each new final result reaches `on_result` exactly once. The Ledger issues one Unsaved for it as
  // its turn ends, and that can only end by being saved. These rule out every other route.
  claim never uses Ledger.begin_turn except [follow_up.follow_handler]
  claim never uses Ledger.end_turn except [follow_up.follow_handler]
  claim never uses saves.Unsaved.new except [follow_up.follow_handler]
  claim never uses saves.hand_over except [follow_up.follow_handler]
  claim never uses Saves except [saves.hand_over]
  claim never uses saves.save except [saves.hand_over, saves.save_what_is_left]
  claim never uses saves.call_on_result except [saves.save]

  past = Frozen.of(History.new(earlier))
  with Ledger = Books.new(past) {
    runs.keeping(() => {
      var registered = Handlers.new()
      register(edit registered)
      Ledger.begin(registered.names(), plan, Clock.now())

      setup = Setup {
        handlers: registered,
        past,
        spacing,
        settling,
        read_files: pass => read_files(pass) catch problem {
          fail ReadFailure { reason: "{problem}" }
        },
        on_result: result => on_result(result),
      }

      var lines = Lines.new()
      with Saves = edit lines {
        // The second starts first, so if it has nothing to give, that's known before any attempt.
        _ = tasks.all(
          () => follow_schedules(setup, 0, Int.max_value()),
          () => {
            new_schedules(Schedules { replace: next => Ledger.replace(next, Clock.now()) })
            Ledger.close()
          },
        )
      }

      saves.save_what_is_left(lines, on_result)
      Ledger.report()
    })
  }
}

// What `run` does with each result by default. It's still in the report.
pub fn discard(_result: HandlerResult) {}

// By default, `run` follows just the one schedule.
pub fn give_none(_schedules: Schedules) {}
