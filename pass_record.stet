// What a run knows of one pass: its latest window, the read of its files, and its handlers.

import tasks { Notify }
import ./chunks { File }
import ./handler_record { HandlerRecord, Owed, reconsidered }
import ./history { History }
import ./progress { Failure, Job, Progress }
import ./read_record { Found, ReadRecord }
import ./report { HandlerResult, PassReport }
import ./saves { Unsaved }
import ./schedule { Pass, Window }

// `handlers` are in the order that they were added, and each is known by its position. `changed` is
// woken when a schedule is replaced, and when a read or a turn ends.
internal type PassRecord {
  pub readonly window: Window,
  pub readonly changed: Notify,
  pub readonly reading: ReadRecord = ReadRecord.new(),
  pub readonly handlers: List<HandlerRecord>,
}

// Each of the named handlers carries on from where earlier runs left it.
internal fn PassRecord.new(
  take window: Window,
  names: [Text],
  past: History,
  now: Moment,
) -> PassRecord {
  has_next_opened = window.has_expired(now)
  handlers = names.map(name => {
    HandlerRecord.new(name, past.progress_of(window.pass, name, has_next_opened))
  })

  PassRecord { window, changed: Notify.new(), handlers }
}

// Its schedule is being replaced. If the new one has it, `move_to` gives it a window again.
internal fn PassRecord.end_window(edit self, take pass: Pass, now: Moment) {
  claim @window.pass == pass and @handlers == old @handlers

  @window = Window { pass, next_opens: none, until: now }
  @changed.wake_all()
}

// An untried expiry only stands if the next pass has opened by the new schedule.
internal fn PassRecord.move_to(edit self, take window: Window, now: Moment) {
  claim @window == window and @handlers.size == (old @handlers).size
  claim every at, handler in old @handlers {
    @handlers[at] == reconsidered(handler, window.has_expired(now))
  }

  if not window.has_expired(now) {
    @reading.undo_expiry()
    for edit handler in @handlers { handler.undo_untried_expiry() }
  }

  @window = window
}

internal fn PassRecord.drop_misdated_files(edit self, now: Moment) {
  claim @handlers == old @handlers and @window == old @window

  @reading.drop_misdated_files(now)
}

internal fn PassRecord.is_owed(self) -> Bool {
  @handlers.any(handler => handler.progress.outcome is :unfinished)
}

fn PassRecord.has_files(self) -> Bool { @reading.has_files_since(@window.pass.closes) }
fn PassRecord.needs_files(self) -> Bool { not @has_files() and @is_owed() }

internal fn PassRecord.files(self) -> List<File>? {
  if @has_files() { @reading.found?.files } else { none }
}

// Whether the job is still under way from an earlier schedule, and has to be waited for.
internal fn PassRecord.is_busy_with(self, job: Job) -> Bool {
  match job {
    :read => @reading.is_under_way and @needs_files()
    :handler(at) => @handlers[at].is_in_turn
  }
}

internal fn PassRecord.begin_read(edit self) -> Progress? {
  if @needs_files() { @reading.begin() } else { none }
}

internal fn PassRecord.end_read(
  edit self,
  take progress: Progress,
  take found: Found?,
  happened_by: Moment,
) {
  @reading.end(progress, found, happened_by)
  @changed.wake_all()
}

internal fn PassRecord.begin_turn(edit self, at: Size) -> Owed? { @handlers[at].begin_turn() }

internal fn PassRecord.end_turn(edit self, at: Size, take progress: Progress) -> Unsaved? {
  proved require at < @handlers.size and @handlers[at].is_in_turn

  final = @handlers[at].end_turn(@window.pass, progress)
  if @handlers.all(handler => handler.progress.is_done()) { @reading.drop_files() }
  @changed.wake_all()
  final
}

// Its entry in the report, where it has the times of `pass`.
internal fn PassRecord.report(self, pass: Pass) -> PassReport {
  handlers = @handlers.map(handler => HandlerResult.new(pass, handler.name, handler.progress))
  PassReport { pass, handlers, read_failure: @read_failure() }
}

// A second read may have failed and then not been needed.
fn PassRecord.read_failure(self) -> Failure? {
  have_all_returned = @handlers.all(handler => handler.progress.outcome is :succeeded | :cut_short)
  if @has_files() or have_all_returned { none } else { @reading.progress.last_failure }
}
