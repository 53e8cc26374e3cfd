// What a run knows of each pass, which all of its tasks share.

import tasks { Notify }
import ./chunks { File }
import ./dates { Dates, JobKey }
import ./handler_record { HandlerRecord, Owed, may_run_again, reconsidered }
import ./history { History, says }
import ./outlook { Outlook }
import ./pass_record { PassRecord }
import ./progress { Progress }
import ./read_record { Found }
import ./report { Report }
import ./saves { Unsaved }
import ./schedule { Pass, PassKey, Schedule, ScheduleError, Window }

internal shared port Ledger = Books {
  begin,
  replace,
  close,
  is_in_force,
  plan_if_in_force,
  has_reached,
  replaced,
  is_wanted,
  outlook,
  latest,
  files,
  held_up,
  begin_read,
  end_read,
  begin_turn,
  end_turn,
  note_date,
  report,
}

// A run's schedules are numbered from 0, and `plan` is the one in force, with the passes that it
// keeps. `names` has each satellite's handlers, in the order that they were added. `passes` has the
// dropped ones too, since they may come back.
internal type Books {
  past: Frozen<History>,
  plan: Schedule = Schedule.empty(),
  number: Int = 0,
  is_last: Bool = false,
  dates: Dates = Dates.new(Moment.epoch()),
  plan_changed: Notify,
  names: Map<Text, List<Text>> = Map(),
  passes: Map<PassKey, PassRecord> = Map(),
}
  claim every key, record in @passes { has_names(record.handlers, names_in(@names, key.satellite)) }
  claim every key, record in @passes { record.window.pass.key() == key }

  // Whatever schedules come, no handler is lost, and the result of one that's done never changes.
  claim every method {
    keeps_done(old @passes, @passes) and identical(@past, old @past)
  }

  // Only a turn or a schedule changes a result, and only a turn says when it begins or ends.
  claim every method except [begin, replace, put_in_force, end_turn] {
    each_handler(old @passes, @passes, (before, after) => after.progress == before.progress)
  }

  claim every method except [begin_turn, end_turn] {
    each_handler(old @passes, @passes, (before, after) => after.is_in_turn == before.is_in_turn)
  }

  // Only the end of a turn issues a result to be saved, and none is forgotten.
  claim every method except [end_turn] {
    each_handler(old @passes, @passes, (before, after) => {
      after.issued == before.issued and after.inherited == before.inherited
    })
  }

  // A number stands for one schedule.
  claim every method except [begin, replace, put_in_force] {
    @number == old @number and identical(@plan, old @plan)
  }

internal fn Books.new(take past: Frozen<History>) -> Books {
  Books { past, plan_changed: Notify.new() }
}

// Takes the first schedule.
fn Books.begin(edit self, take names: Map<Text, List<Text>>, take plan: Schedule, now: Moment) {
  require @passes.is_empty()
  claim identical(@names, names) and identical(@plan, plan) and @number == old @number
  claim is_taken_up(plan, now, old @passes, @passes, @past)
  claim @dates.earlier_runs == now and @dates.are_all_by(now)

  @names = names
  @put_in_force(plan, now)
  @dates = Dates.new(now)
}

// Takes a new schedule.
fn Books.replace(edit self, next: Schedule, now: Moment) fails ScheduleError {
  claim if fails { identical(self, old self) }
  claim if succeeds {
    @number == old @number + 1
      and identical(@names, old @names)
      and (old @plan).is_replaced_as(@plan, next, now)
      and is_taken_up(@plan, now, old @passes, @passes, @past)
  }

  claim fails == (old @plan).clashes_with(next, now)
  claim if succeeds { @is_all_dated_by(now) }

  plan = @plan.replaced_by(next, now)

  // Every window ends here, and those of the passes that stay are then set again.
  for pass in @plan.passes { @passes[pass.key()].end_window(pass, now) }

  @put_in_force(plan, now)
  @correct_dates(now)
  @number += 1
  @plan_changed.wake_all()
}

// All that has happened so far did so by `now`, even if a fast clock dated it later. A pass that
// has been dropped is no different, since it may come back.
fn Books.correct_dates(edit self, now: Moment) {
  claim @is_all_dated_by(now)
  claim identical(self, Books { ..old self, passes: @passes, dates: @dates })
  claim every key, record in old @passes {
    @passes.get(key) is some(same) and same.handlers == record.handlers
  }

  @dates.correct(now)
  for _, edit record in @passes { record.drop_misdated_files(now) }
}

spec fn Books.is_all_dated_by(self, now: Moment) -> Bool {
  @dates.are_all_by(now) and every _, record in @passes {
    if record.reading.found is some(found) { found.began_at <= now }
  }
}

fn Books.put_in_force(edit self, take plan: Schedule, now: Moment) {
  claim identical(@plan, plan) and identical(@names, old @names) and @number == old @number
  claim is_taken_up(plan, now, old @passes, @passes, @past)

  windows = plan.windows()
  prove every window in windows {
    window.has_expired(now) == plan.has_next_opened(window.pass, now)
  }

  for at, window in windows {
    invariant identical(@names, old @names)
      and identical(@past, old @past)
      and @number == old @number
    invariant every key, record in @passes { record.window.pass.key() == key }
    invariant every i in 0..at {
      @passes.get(windows[i].pass.key()) is some(record)
        and carries_on(
          record.handlers,
          (old @passes).get(windows[i].pass.key()),
          windows[i].pass,
          windows[i].has_expired(now),
          @past,
        )
    }

    invariant every other: PassKey {
      (any i in 0..at { windows[i].pass.key() == other })
        or identical(@passes.get(other), (old @passes).get(other))
    }

    prove every i in 0..at { windows[i].pass.key() != window.pass.key() }
    key = window.pass.key()
    if edit @passes.get(key) is some(record) {
      record.move_to(window, now)
    } else {
      added: [Text] = @names.get(key.satellite) else []
      @passes[key] = PassRecord.new(window, added, @past, now)
    }
  }

  @plan = plan
}

// Notes that no more schedules will come.
fn Books.close(edit self) {
  @is_last = true
  @plan_changed.wake_all()
}

fn Books.is_in_force(self, number: Int) -> Bool { number == @number }

fn Books.plan_if_in_force(self, number: Int) -> Schedule? {
  claim if result is some(plan) { number == @number and identical(plan, @plan) }

  if @is_in_force(number) { @plan } else { none }
}

// Whether the schedule with this number has come, or none if it still may.
fn Books.has_reached(self, number: Int) -> Bool? {
  if @number >= number { true } else if @is_last { false } else { none }
}

fn Books.replaced(self) -> Notify { @plan_changed }

// Whether there's anything to do for this pass under the schedule with this number.
fn Books.is_wanted(self, key: PassKey, number: Int) -> Bool {
  claim result
    == (number == @number
      and any handler in @passes[key].handlers { handler.progress.outcome is :unfinished })

  @is_in_force(number) and @passes[key].is_owed()
}

// For a job that began under the schedule with this number.
fn Books.outlook(self, job: JobKey, number: Int) -> Outlook {
  claim if result.is_wanted { number == @number }
  claim result.happened_by == @dates.happened_by(job)

  record = @passes[job.pass]
  Outlook {
    is_wanted: @is_in_force(number) and record.is_owed(),
    window: record.window,
    may_move: not @is_last,
    happened_by: @dates.happened_by(job),
    changed: record.changed,
  }
}

// The pass with its latest times.
fn Books.latest(self, key: PassKey) -> Pass { @passes[key].window.pass }

fn Books.files(self, key: PassKey) -> List<File>? { @passes[key].files() }

// What to wait on, if the job can't begin under this schedule until it has ended under an earlier
// one.
fn Books.held_up(self, job: JobKey, number: Int) -> Notify? {
  record = @passes[job.pass]
  if @is_in_force(number) and record.is_busy_with(job.job) { record.changed } else { none }
}

// How far reading the files has got, or none if there's no call for it.
fn Books.begin_read(edit self, key: PassKey, number: Int) -> Progress? {
  if @is_in_force(number) { @passes[key].begin_read() } else { none }
}

fn Books.end_read(edit self, key: PassKey, take reading: Progress, take found: Found?) {
  spec before = (old @passes)[key]
  spec happened_by = (old @dates).happened_by(JobKey { pass: key, job: :read })

  // What a read found is kept, unless a schedule came during it and showed that it was misdated.
  claim identical(
    @passes[key].reading.found,
    if found is some(read) and read.began_at <= happened_by { found } else { before.reading.found },
  )

  @passes[key].end_read(reading, found, @dates.happened_by(JobKey { pass: key, job: :read }))
}

// How far the handler at this position has got, or none if it can't have a turn.
fn Books.begin_turn(edit self, key: PassKey, at: Size, number: Int) -> Owed? {
  spec before = (old @passes)[key].handlers[at]

  // An owed handler has one turn at a time, and carries on from where it was left.
  claim (result is not none)
    == (number == @number and not before.is_in_turn and before.progress.outcome is :unfinished)
  claim if result is some(progress) {
    progress == before.progress and @passes[key].handlers[at].is_in_turn
  }

  claim changes_only(key, at, old @passes, @passes)

  if @is_in_force(number) { @passes[key].begin_turn(at) } else { none }
}

// Returns the result to save, if it's final.
fn Books.end_turn(edit self, key: PassKey, at: Size, take progress: Progress) -> Unsaved? {
  require @passes[key].handlers[at].is_in_turn
  spec before = (old @passes)[key].handlers[at]

  claim @passes[key].handlers[at].progress == progress and not @passes[key].handlers[at].is_in_turn
  claim @passes[key].handlers[at].inherited == before.inherited
  claim changes_only(key, at, old @passes, @passes)

  // What's noted as issued is just what's returned.
  claim (result is none) == (progress.outcome is :unfinished)
  claim @passes[key].handlers[at].issued
    == if result is none { before.issued } else { before.issued + [progress] }
  claim if result is some(unsaved) {
    unsaved.entry.pass == (old @passes)[key].window.pass
      and unsaved.entry.name == before.name
      and says(unsaved.entry, progress)
  }

  @passes[key].end_turn(at, progress)
}

fn Books.note_date(edit self, job: JobKey, date: Moment) { @dates.note(job, date) }

fn Books.report(self) -> Report {
  // The report has each pass once, in order.
  claim is_permutation(result.passes.map(entry => entry.pass), @plan.passes)
  claim every j in 0..result.passes.size {
    every i in 0..j { result.passes[i].pass.opens <= result.passes[j].pass.opens }
  }

  // Each has exactly its satellite's handlers, with what's known of them.
  claim every entry in result.passes {
    entry.handlers.map(line => line.name) == names_in(@names, entry.pass.satellite)
  }

  claim every entry in result.passes {
    every at, line in entry.handlers {
      line.pass == entry.pass and says(line, @passes[entry.pass.key()].handlers[at].progress)
    }
  }

  // Each final result is the last that was issued to be saved, or else it's an earlier run's.
  claim every entry in result.passes {
    every at, line in entry.handlers {
      handler = @passes[entry.pass.key()].handlers[at]
      line.outcome is :unfinished or says(line, handler.issued.last() else handler.inherited)
    }
  }

  Report { passes: @plan.in_report_order().map(pass => @passes[pass.key()].report(pass)) }
}

internal spec fn names_in(names: Map<Text, List<Text>>, satellite: Text) -> [Text] {
  names.get(satellite) else []
}

spec fn has_names(handlers: [HandlerRecord], names: [Text]) -> Bool {
  handlers.size == names.size and every at, handler in handlers { handler.name == names[at] }
}

// Every handler is still there, and `holds` is true of what it was and what it is.
spec fn each_handler(
  before: Map<PassKey, PassRecord>,
  after: Map<PassKey, PassRecord>,
  holds: fn(HandlerRecord, HandlerRecord) -> Bool,
) -> Bool {
  every key, record in before {
    after.get(key) is some(same)
      and same.handlers.size == record.handlers.size
      and every at, handler in record.handlers { holds(handler, same.handlers[at]) }
  }
}

spec fn keeps_done(before: Map<PassKey, PassRecord>, after: Map<PassKey, PassRecord>) -> Bool {
  each_handler(
    before,
    after,
    (was, handler) => may_run_again(was.progress) or handler.progress == was.progress,
  )
}

spec fn changes_only(
  key: PassKey,
  at: Int,
  before: Map<PassKey, PassRecord>,
  after: Map<PassKey, PassRecord>,
) -> Bool {
  every other, record in before {
    after.get(other) is some(same)
      and same.handlers.size == record.handlers.size
      and every position, handler in record.handlers {
        (other == key and position == at) or same.handlers[position] == handler
      }
  }
}

// Each pass of `plan` carries on from what this run knows of it, or else from what earlier ones
// did. Nothing changes for a pass that's left out.
spec fn is_taken_up(
  plan: Schedule,
  now: Moment,
  before: Map<PassKey, PassRecord>,
  after: Map<PassKey, PassRecord>,
  past: History,
) -> Bool {
  (every pass in plan.passes {
    after.get(pass.key()) is some(record)
      and carries_on(
        record.handlers,
        before.get(pass.key()),
        pass,
        plan.has_next_opened(pass, now),
        past,
      )
  })
    and every key, record in before {
      (any pass in plan.passes { pass.key() == key })
        or (after.get(key) is some(same) and same.handlers == record.handlers)
    }
}

spec fn carries_on(
  handlers: [HandlerRecord],
  before: PassRecord?,
  pass: Pass,
  has_next_opened: Bool,
  past: History,
) -> Bool {
  match before {
    some(was) => handlers.size == was.handlers.size and every at, handler in was.handlers {
      handlers[at] == reconsidered(handler, has_next_opened)
    }
    none => every handler in handlers {
      handler.progress == past.progress_of(pass, handler.name, has_next_opened)
        and handler.inherited == handler.progress
        and handler.issued.is_empty()
        and not handler.is_in_turn
    }
  }
}
