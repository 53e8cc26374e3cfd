// Follows up one pass under one schedule: reads its files, and runs its handlers.

import tasks
import ./attempt
import ./dates { JobKey }
import ./handlers { Arrival, HandlerFailure }
import ./ledger { Ledger }
import ./progress { Failure, Progress }
import ./read_record { Found }
import ./report { HandlerResult, unread_reason }
import ./retry
import ./saves { Unsaved, hand_over }
import ./schedule { Window }
import ./setup { Setup }

// Reads the pass's files, and then offers each of its handlers a turn, side by side.
internal fn follow_pass(setup: Setup, window: Window, number: Int) {
  spec names = setup.handlers.names_of(window.pass.satellite)

  claim before call_handler(_, name, given, started_at) {
    given.pass == window.pass
      and window.has(started_at)
      and names.has(name)
      and not setup.past.is_done(given.pass, name)
  }

  // Each handler is offered one turn, unless there's nothing to do under this schedule.
  claim if succeeds {
    follow_handler.calls.size == names.size or Ledger.is_wanted returned false
  }

  claim before follow_handler(_, _, given_number, at) { given_number == number and at < names.size }

  // Each handler and the read are retried in this window, with this spacing and settling time.
  claim before retry.run(_, rule) {
    rule.window == window and rule.spacing == setup.spacing and rule.settling == setup.settling
  }

  key = window.pass.key()
  if not Ledger.is_wanted(key, number) { return }

  reading = read_if_needed(setup, window, number)
  files: Files = match take Ledger.files(key) {
    some(found) => :arrived(Arrival { pass: window.pass, files: found })
    none => :unread(reading)
  }

  added = setup.handlers.of_satellite(window.pass.satellite)
  tasks.each_index(added.size, at => follow_handler(setup, window, number, at, files))
}

// What a pass's handlers are given, or else how the read ended.
type Files = arrived(Arrival) | unread(Progress)

// The files are only read again if the pass now closes later or the clock was fast, so that
// otherwise every handler and every retry sees the same chunks. The Ledger keeps what's found.
fn read_if_needed(setup: Setup, window: Window, number: Int) -> Progress {
  claim before retry.run(_, rule) { rule.job is :read }

  job = JobKey { pass: window.pass.key(), job: :read }
  wait_if_held_up(job, number)
  var progress = Ledger.begin_read(job.pass, number) else return Progress {}

  found = retry.run(
    edit progress,
    setup.rule_for(:read, window),
    () => Ledger.outlook(job, number),
    on_failure: so_far => note_failure(job, so_far),
    work: now => {
      Ledger.note_date(job, now)
      Found { files: setup.read_files(window.pass), began_at: now }
    },
  )

  Ledger.end_read(job.pass, progress, found)
  progress
}

// One turn of the handler at this position.
fn follow_handler(setup: Setup, window: Window, number: Int, at: Size, files: Files) {
  spec own_name = setup.handlers.of_satellite(window.pass.satellite)[at].name

  claim before call_handler(_, name, given, started_at) {
    name == own_name
      and not setup.past.is_done(window.pass, name)
      and files is :arrived(arrived)
      and arrived == given
      and window.has(started_at)
      and last Ledger.begin_turn(window.pass.key(), at, number) returned some(_)
  }

  claim before call_handler(_, _, _, started_at) {
    attempt.time_if_open(window) returned some(started_at)
  }

  // Each look is at this handler's own pass and schedule. The retry loop takes one as it starts.
  claim before Ledger.outlook(asked_key, asked_number) {
    asked_key.pass == window.pass.key() and asked_key.job == :handler(at) and asked_number == number
  }

  // With a turn and the files, it goes through the retry loop once, and isn't repeated if it
  // returns.
  claim retry.run.calls.size <= 1
  claim (retry.run called) == (files is :arrived(_) and Ledger.begin_turn returned some(_))
  claim before retry.run(_, rule) { rule.job == :handler(at) }

  // A turn that begins is ended once, and a success is never made up.
  claim Ledger.begin_turn.calls.size
    == if setup.past.is_done(window.pass, own_name) { 0 } else { 1 }
  claim Ledger.end_turn.calls.size <= 1
  claim (Ledger.end_turn called) == (Ledger.begin_turn returned some(_))
  claim before Ledger.end_turn(ended_key, ended_at, ending) {
    ended_key == window.pass.key()
      and ended_at == at
      and (ending.outcome is not :succeeded or call_handler(_, own_name) returned _)
  }

  // The final result that the Ledger issues is handed over once, and last. Until then it's only
  // said that the handler is still owed.
  claim after Ledger.end_turn returned some(final) {
    any hand_over(saved) returned _ { saved == final }
  }

  claim before hand_over() {
    every hand_over(saved) returned _ { saved.entry.outcome is :unfinished }
  }

  claim before hand_over(saved, saved_at) {
    Ledger.begin_turn returned some(_)
      and saved_at == at
      and if Ledger.end_turn called {
        any Ledger.end_turn returned some(final) { saved == final }
      } else {
        last Ledger.latest(window.pass.key()) returned saved.entry.pass
          and saved.entry.name == own_name
          and saved.entry.outcome is :unfinished
      }
  }

  // The spacing counts from the date that's noted, so each failure's is noted first.
  claim before hand_over(saved) {
    if not Ledger.end_turn called and saved.entry.last_failure is some(failure) {
      any Ledger.note_date(noted, date) returned _ {
        noted.job == :handler(at) and date == failure.at
      }
    }
  }

  handler = setup.handlers.of_satellite(window.pass.satellite)[at]
  job = JobKey { pass: window.pass.key(), job: :handler(at) }
  wait_if_held_up(job, number)

  // The Ledger would refuse it a turn too, but a proof knows nothing of what shared state holds.
  if setup.past.is_done(window.pass, handler.name) { return }
  var progress: Progress = Ledger.begin_turn(job.pass, at, number) else return

  match files {
    :unread(reading) => expire_with_read(edit progress, reading)
    :arrived(arrival) => {
      _ = retry.run(
        edit progress,
        setup.rule_for(job.job, window),
        () => Ledger.outlook(job, number),
        on_failure: so_far => {
          // It's handed over at once, since a crash leaves no chance to save it afterward.
          note_failure(job, so_far)
          failure = Unsaved.new(HandlerResult.new(Ledger.latest(job.pass), handler.name, so_far))
          hand_over(failure, at, setup.on_result)
        },
        work: now => call_handler(handler.handle, handler.name, arrival, now),
      )
    }
  }

  if take Ledger.end_turn(job.pass, at, progress) is some(final) {
    hand_over(final, at, setup.on_result)
  }
}

// A handler can't run without the files, so if their read has expired, it has too.
fn expire_with_read(edit progress: Progress, reading: Progress) {
  if reading.outcome is not :expired { return }

  progress.outcome = :expired
  if reading.last_failure is some(failure) {
    progress.last_failure = Failure { at: failure.at, reason: unread_reason(failure) }
  }
}

fn wait_if_held_up(job: JobKey, number: Int) {
  changed = Ledger.held_up(job, number) else return
  _ = changed.wait_until(() => Ledger.held_up(job, number) is none)
}

fn note_failure(job: JobKey, so_far: Progress) {
  if so_far.last_failure is some(failure) { Ledger.note_date(job, failure.at) }
}

// Claims can't look at a function, so they go by the name and the time that are passed here.
fn call_handler(
  handle: fn(Arrival) fails HandlerFailure,
  _name: Str,
  arrival: Arrival,
  _started_at: Moment,
) {
  handle(arrival)
}
