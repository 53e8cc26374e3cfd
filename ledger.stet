// The state that a run's tasks share: the schedule that's in force, and a record of each pass. It
// only lets a job begin under that schedule.

part take_schedule

import tasks { Notify }
import ./chunks { File }
import ./dates { Dates, JobKey }
import ./handler_record { HandlerRecord, Owed, may_run_again, reconsidered }
import ./history { History, says }
import ./numbering { Numbering }
import ./outlook { Outlook }
import ./pass_record { PassRecord }
import ./progress { Progress }
import ./read_record { Found }
import ./report { Report }
import ./saves { Unsaved }
import ./schedule { Pass, PassKey, Schedule, ScheduleError, Window }

internal shared port Ledger = Books {
  // The run's own steps.
  begin,
  replace,
  close,
  report,

  // Questions from the tasks that follow a schedule.
  numbering,
  plan_if_in_force,
  is_wanted,
  outlook,
  held_up,
  latest,
  files,

  // What they do.
  begin_read,
  end_read,
  begin_turn,
  end_turn,
  note_date,
}

// `plan` is the schedule that's in force, with the passes that it keeps. `names` has each
// satellite's handlers, in the order that they were added. `passes` has the dropped ones too, since
// they may come back.
internal type Books {
  past: Frozen<History>,
  plan: Schedule = Schedule.empty(),
  numbering: Numbering,
  dates: Dates = Dates.new(Moment.epoch()),
  names: Map<Text, List<Text>> = Map(),
  passes: Map<PassKey, PassRecord> = Map(),
}
  claim every key, record in @passes { has_names(record.handlers, names_in(@names, key.satellite)) }
  claim every key, record in @passes { record.window.pass.key() == key }

  // Whatever schedules come, no handler is lost, and the result of one that's done never changes.
  claim every method {
    keeps_done(old @passes, @passes) and identical(@past, old @past)
  }

  // Only a turn or a schedule changes a result, and only a turn says when it begins or ends.
  claim every method except [begin, replace, put_in_force, end_turn] {
    each_handler(old @passes, @passes, (before, after) => after.progress == before.progress)
  }

  claim every method except [begin_turn, end_turn] {
    each_handler(old @passes, @passes, (before, after) => after.is_in_turn == before.is_in_turn)
  }

  // Only the end of a turn issues a result to be saved, and none is forgotten.
  claim every method except [end_turn] {
    each_handler(old @passes, @passes, (before, after) => {
      after.issued == before.issued and after.inherited == before.inherited
    })
  }

  // A number stands for one schedule.
  claim every method except [begin, replace, put_in_force] {
    @numbering.in_force == old @numbering.in_force and identical(@plan, old @plan)
  }

internal fn Books.new(take past: Frozen<History>) -> Books {
  Books { past, numbering: Numbering.new() }
}

fn Books.close(edit self) { @numbering.close() }

fn Books.report(self) -> Report {
  // The report has each pass once, in order.
  claim is_permutation(result.passes.map(entry => entry.pass), @plan.passes)
  claim every j in 0..result.passes.size {
    every i in 0..j { result.passes[i].pass.opens <= result.passes[j].pass.opens }
  }

  // Each has exactly its satellite's handlers, with what's known of them.
  claim every entry in result.passes {
    entry.handlers.map(line => line.name) == names_in(@names, entry.pass.satellite)
  }

  claim every entry in result.passes {
    every at, line in entry.handlers {
      line.pass == entry.pass and says(line, @passes[entry.pass.key()].handlers[at].progress)
    }
  }

  // Each final result is the last that was issued to be saved, or else it's an earlier run's.
  claim every entry in result.passes {
    every at, line in entry.handlers {
      handler = @passes[entry.pass.key()].handlers[at]
      line.outcome is :unfinished or says(line, handler.issued.last() else handler.inherited)
    }
  }

  Report { passes: @plan.in_report_order().map(pass => @passes[pass.key()].report(pass)) }
}

fn Books.numbering(self) -> Numbering { @numbering }
fn Books.is_in_force(self, number: Int) -> Bool { number == @numbering.in_force }

fn Books.plan_if_in_force(self, number: Int) -> Schedule? {
  claim if result is some(plan) { number == @numbering.in_force and identical(plan, @plan) }

  if @is_in_force(number) { @plan } else { none }
}

// Whether there's anything to do for this pass under the schedule with this number.
fn Books.is_wanted(self, key: PassKey, number: Int) -> Bool {
  claim result
    == (number == @numbering.in_force
      and any handler in @passes[key].handlers { handler.progress.outcome is :unfinished })

  @is_in_force(number) and @passes[key].is_owed()
}

// For a job that began under the schedule with this number.
fn Books.outlook(self, job: JobKey, number: Int) -> Outlook {
  claim if result.is_wanted { number == @numbering.in_force }
  claim result.happened_by == @dates.happened_by(job)

  record = @passes[job.pass]
  Outlook {
    is_wanted: @is_in_force(number) and record.is_owed(),
    window: record.window,
    may_move: not @numbering.is_closed,
    happened_by: @dates.happened_by(job),
    changed: record.changed,
  }
}

// The pass with its latest times.
fn Books.latest(self, key: PassKey) -> Pass { @passes[key].window.pass }

fn Books.files(self, key: PassKey) -> List<File>? { @passes[key].files() }

// What to wait on, if the job can't begin under this schedule until it has ended under an earlier
// one.
fn Books.held_up(self, job: JobKey, number: Int) -> Notify? {
  record = @passes[job.pass]
  if @is_in_force(number) and record.is_busy_with(job.job) { record.changed } else { none }
}

// How far reading the files has got, or none if there's no call for it.
fn Books.begin_read(edit self, key: PassKey, number: Int) -> Progress? {
  if @is_in_force(number) { @passes[key].begin_read() } else { none }
}

fn Books.end_read(edit self, key: PassKey, take reading: Progress, take found: Found?) {
  spec before = (old @passes)[key]
  spec happened_by = (old @dates).happened_by(JobKey { pass: key, job: :read })

  // What a read found is kept, unless a schedule came during it and showed that it was misdated.
  claim identical(
    @passes[key].reading.found,
    if found is some(read) and read.began_at <= happened_by { found } else { before.reading.found },
  )

  @passes[key].end_read(reading, found, @dates.happened_by(JobKey { pass: key, job: :read }))
}

// How far the handler at this position has got, or none if it can't have a turn.
fn Books.begin_turn(edit self, key: PassKey, at: Size, number: Int) -> Owed? {
  spec before = (old @passes)[key].handlers[at]

  // An owed handler has one turn at a time, and carries on from where it was left.
  claim (result is not none)
    == (number == @numbering.in_force
      and not before.is_in_turn
      and before.progress.outcome is :unfinished)
  claim if result is some(progress) {
    progress == before.progress and @passes[key].handlers[at].is_in_turn
  }

  claim changes_only(key, at, old @passes, @passes)

  if @is_in_force(number) { @passes[key].begin_turn(at) } else { none }
}

// Returns the result to save, if it's final.
fn Books.end_turn(edit self, key: PassKey, at: Size, take progress: Progress) -> Unsaved? {
  require @passes[key].handlers[at].is_in_turn
  spec before = (old @passes)[key].handlers[at]

  claim @passes[key].handlers[at].progress == progress and not @passes[key].handlers[at].is_in_turn
  claim @passes[key].handlers[at].inherited == before.inherited
  claim changes_only(key, at, old @passes, @passes)

  // What's noted as issued is just what's returned.
  claim (result is none) == (progress.outcome is :unfinished)
  claim @passes[key].handlers[at].issued
    == if result is none { before.issued } else { before.issued + [progress] }
  claim if result is some(unsaved) {
    unsaved.entry.pass == (old @passes)[key].window.pass
      and unsaved.entry.name == before.name
      and says(unsaved.entry, progress)
  }

  @passes[key].end_turn(at, progress)
}

fn Books.note_date(edit self, job: JobKey, date: Moment) { @dates.note(job, date) }

internal spec fn names_in(names: Map<Text, List<Text>>, satellite: Text) -> [Text] {
  names.get(satellite) else []
}

spec fn has_names(handlers: [HandlerRecord], names: [Text]) -> Bool {
  handlers.size == names.size and every at, handler in handlers { handler.name == names[at] }
}

// Every handler is still there, and `holds` is true of what it was and what it is.
spec fn each_handler(
  before: Map<PassKey, PassRecord>,
  after: Map<PassKey, PassRecord>,
  holds: fn(HandlerRecord, HandlerRecord) -> Bool,
) -> Bool {
  every key, record in before {
    after.get(key) is some(same)
      and same.handlers.size == record.handlers.size
      and every at, handler in record.handlers { holds(handler, same.handlers[at]) }
  }
}

spec fn keeps_done(before: Map<PassKey, PassRecord>, after: Map<PassKey, PassRecord>) -> Bool {
  each_handler(
    before,
    after,
    (was, handler) => may_run_again(was.progress) or handler.progress == was.progress,
  )
}

spec fn changes_only(
  key: PassKey,
  at: Int,
  before: Map<PassKey, PassRecord>,
  after: Map<PassKey, PassRecord>,
) -> Bool {
  every other, record in before {
    after.get(other) is some(same)
      and same.handlers.size == record.handlers.size
      and every position, handler in record.handlers {
        (other == key and position == at) or same.handlers[position] == handler
      }
  }
}
