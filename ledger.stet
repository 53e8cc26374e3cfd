// What a run knows of each pass, which all of its tasks share.

import tasks { Notify }
import ./chunks { File }
import ./history { History }
import ./progress { Failure, Progress }
import ./report { HandlerResult, PassReport, Report }
import ./retry { Outlook }
import ./schedule { Pass, PassKey, Schedule, ScheduleError, Window }

internal shared port Ledger = Books {
  begin,
  replace,
  close,
  is_in_force,
  plan_if_in_force,
  has_reached,
  replaced,
  changed,
  outlook,
  latest,
  files,
  must_wait_to_read,
  begin_read,
  end_read,
  must_wait_for_turn,
  begin_turn,
  end_turn,
  queue_save,
  next_save,
  is_saving,
  report,
}

// A run's schedules are numbered from 0, and `plan` is the one in force, with the passes that it
// keeps. `names` has each satellite's handlers, in the order that they were added. `passes` has the
// dropped ones too, since they may come back.
internal type Books {
  past: History,
  plan: Schedule = Schedule.empty(),
  number: Int = 0,
  is_last: Bool = false,
  plan_changed: Notify,
  names: Map<Text, List<Text>> = Map(),
  passes: Map<PassKey, Record> = Map(),
}

// There's a job for each of the satellite's handlers, which is named by its position. A turn or a
// read can outlast the schedule that it began under, and the next one's then has to wait for it.
type Record {
  window: Window,
  changed: Notify,
  jobs: List<Job>,
  reading: Progress = Progress {},
  is_reading: Bool = false,
  found: Found? = none,
}

// What a read found, and when it began.
internal data Found { files: List<File>, began_at: Moment }

// `unsaved` has the results that are waiting for the save that's under way, oldest first.
type Job {
  name: Text,
  progress: Progress,
  is_in_turn: Bool = false,
  is_saving: Bool = false,
  unsaved: List<HandlerResult> = [],
}

fn Record.is_owed(self) -> Bool { @jobs.any(job => job.progress.outcome is :unfinished) }

// A read that began before the pass closed may have missed chunks.
fn Record.has_files(self) -> Bool {
  @found is some(found) and found.began_at >= @window.pass.closes
}

fn Record.needs_files(self) -> Bool { not @has_files() and @is_owed() }

// A second read may have failed and then not been needed.
fn Record.read_failure(self) -> Failure? {
  have_all_returned = @jobs.all(job => job.progress.outcome is :succeeded | :cut_short)
  if @has_files() or have_all_returned { none } else { @reading.last_failure }
}

// An expiry after 0 attempts only stands if the next pass has opened by the new schedule.
fn Record.move_to(edit self, take window: Window, now: Moment) {
  if not window.has_expired(now) {
    if @reading.outcome is :expired { @reading = Progress {} }
    for edit job in @jobs {
      if job.progress.outcome is :expired and job.progress.attempts == 0 {
        job.progress = Progress {}
      }
    }
  }

  @window = window
}

internal fn Books.new(take past: History) -> Books { Books { past, plan_changed: Notify.new() } }

// Takes the first schedule.
fn Books.begin(edit self, take names: Map<Text, List<Text>>, take plan: Schedule, now: Moment) {
  @names = names
  @put_in_force(plan, now)
}

// Takes a new schedule.
fn Books.replace(edit self, next: Schedule, now: Moment) fails ScheduleError {
  plan = @plan.replaced_by(next, now)

  // Every window ends here, and those of the passes that stay are then set again.
  for pass in @plan.passes {
    edit record = @passes[pass.key()]
    record.window = Window { pass, next_opens: none, until: now }
    record.changed.wake_all()
  }

  @put_in_force(plan, now)
  @number += 1
  @plan_changed.wake_all()
}

fn Books.put_in_force(edit self, take plan: Schedule, now: Moment) {
  for window in take plan.windows() {
    key = window.pass.key()
    if edit @passes.get(key) is some(record) {
      record.move_to(window, now)
    } else {
      added: [Text] = @names.get(key.satellite) else []
      jobs = added.map(name => Job { name, progress: @past.progress_of(window, name, now) })
      @passes[key] = Record { window, changed: Notify.new(), jobs }
    }
  }

  @plan = plan
}

// Notes that no more schedules will come.
fn Books.close(edit self) {
  @is_last = true
  @plan_changed.wake_all()
}

fn Books.is_in_force(self, number: Int) -> Bool { number == @number }

fn Books.plan_if_in_force(self, number: Int) -> Schedule? {
  if @is_in_force(number) { @plan } else { none }
}

// Whether the schedule with this number has come, or none if it still may.
fn Books.has_reached(self, number: Int) -> Bool? {
  if @number >= number { true } else if @is_last { false } else { none }
}

fn Books.replaced(self) -> Notify { @plan_changed }

fn Books.changed(self, key: PassKey) -> Notify { @passes[key].changed }

// For a job that began under the schedule with this number.
fn Books.outlook(self, key: PassKey, number: Int) -> Outlook {
  record = @passes[key]
  is_wanted = @is_in_force(number) and record.is_owed()
  Outlook { is_wanted, window: record.window, may_move: not @is_last, changed: record.changed }
}

// The pass with its latest times.
fn Books.latest(self, key: PassKey) -> Pass { @passes[key].window.pass }

fn Books.files(self, key: PassKey) -> List<File>? {
  record = @passes[key]
  if record.has_files() { record.found?.files } else { none }
}

fn Books.must_wait_to_read(self, key: PassKey, number: Int) -> Bool {
  record = @passes[key]
  record.is_reading and @is_in_force(number) and record.needs_files()
}

// How far reading the files has got, or none if there's no call for it.
fn Books.begin_read(edit self, key: PassKey, number: Int) -> Progress? {
  if not @is_in_force(number) { return none }
  edit record = @passes[key]
  if record.is_reading or not record.needs_files() { return none }

  record.is_reading = true
  Progress { ..record.reading, outcome: :unfinished }
}

fn Books.end_read(edit self, key: PassKey, take reading: Progress, take found: Found?) {
  edit record = @passes[key]
  record.reading = if found is none { reading } else { Progress {} }
  if found is not none { record.found = found }
  record.is_reading = false
  record.changed.wake_all()
}

fn Books.must_wait_for_turn(self, key: PassKey, at: Size, number: Int) -> Bool {
  @passes[key].jobs[at].is_in_turn and @is_in_force(number)
}

// How far the handler at this position has got, or none if it can't have a turn.
fn Books.begin_turn(edit self, key: PassKey, at: Size, number: Int) -> Progress? {
  if not @is_in_force(number) { return none }
  edit job = @passes[key].jobs[at]
  if job.is_in_turn or job.progress.outcome is not :unfinished { return none }

  job.is_in_turn = true
  job.progress
}

fn Books.end_turn(edit self, key: PassKey, at: Size, take progress: Progress) {
  edit record = @passes[key]
  record.jobs[at].progress = progress
  record.jobs[at].is_in_turn = false
  if record.jobs.all(job => job.progress.is_settled()) { record.found = none }
  record.changed.wake_all()
}

// Returns true if the caller is to save `entry` now. Otherwise it's left for the task that's
// saving.
fn Books.queue_save(edit self, key: PassKey, at: Size, entry: HandlerResult) -> Bool {
  edit job = @passes[key].jobs[at]
  if job.is_saving {
    job.unsaved.push(entry)
    return false
  }

  job.is_saving = true
  true
}

// Notes that a save has ended, and returns the result to save next.
fn Books.next_save(edit self, key: PassKey, at: Size) -> HandlerResult? {
  edit record = @passes[key]
  edit job = record.jobs[at]
  if not job.unsaved.is_empty() { return job.unsaved.remove(0) }

  job.is_saving = false
  record.changed.wake_all()
  none
}

fn Books.is_saving(self, key: PassKey, at: Size) -> Bool { @passes[key].jobs[at].is_saving }

fn Books.report(self) -> Report {
  // The report has each pass once, in order.
  claim is_permutation(result.passes.map(entry => entry.pass), @plan.passes)
  claim every j in 0..result.passes.size {
    every i in 0..j { result.passes[i].pass.opens <= result.passes[j].pass.opens }
  }

  passes = @plan.in_report_order().map(pass => {
    record = @passes[pass.key()]
    handlers = record.jobs.map(job => HandlerResult.new(pass, job.name, job.progress))
    PassReport { pass, handlers, read_failure: record.read_failure() }
  })

  Report { passes }
}
