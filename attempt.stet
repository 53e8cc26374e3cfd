// Makes one attempt at a job, and has it over with by the end of its window.
//
// Each of these calls the next, and adds one thing:
// - `run_until_cutoff` cancels the work when its time is up.
// - `run_catching_stops` stops it if it ignores that, and survives a panic.
// - `run_if_still_open` checks the clock and the schedule at the last moment.
// - `run_and_check_timing` decides whether work that returned did so in time.
// - `run_and_note_return` records that it returned, in case it's stopped just afterward.

import tasks
import ./outlook { Outlook, latest_window, look_if_wanted }
import ./schedule { Window }

// While a job runs, this is how soon we notice that the clock was set to outside its window.
const clock_check_interval = 1s

// A running job is canceled this long before its window ends, so that it's gone by then.
internal const notice = 200ms

internal type Attempt<T> =
  | succeeded(T)
  | failed(Text)
  | cut_short  // It returned normally, but a cancel had reached it, or it was then stopped.
  | overran    // It returned normally, but only after the next pass had opened.
  | not_started

// When an attempt is canceled, and how long it then has to return before it's stopped. With no time
// at all, one that had just done its work would be stopped before it could say so.
data Cutoff { cancel_at: Moment, grace: Duration }

// Half of the notice is the grace, and half is spare, since a stop can come some milliseconds late.
// An attempt that starts near the end gets less notice, so that even a short window can be used.
fn Cutoff.new(ends: Moment, now: Moment) -> Cutoff {
  // A stop is due before the window ends, and an attempt loses no more than it has to for that.
  claim result.grace >= 0s and result.cancel_at + result.grace * 2 <= ends
  claim result.cancel_at >= ends - 200ms
  claim if now < ends { result.cancel_at > now }
  claim if ends - now >= 400ms { result.grace == 100ms }

  lead = min(notice, max(ends - now, 0s) / 2)
  Cutoff { cancel_at: ends - lead, grace: lead / 2 }
}

// Calls `work` at most once, with the time at which its window was found to be open.
internal fn run_until_cutoff<T: Copy + Owned, E: Shown>(
  window: Window,
  look: concurrent fn() -> Outlook,
  work: concurrent fn(Moment) -> T fails E,
) -> Attempt<T> {
  claim run_and_note_return.calls.size <= 1
  claim if result is :succeeded(_) { run_and_note_return returned _ }
  claim before run_catching_stops(_, given_grace, _) {
    any Cutoff.new(ends, _) returned cutoff {
      ends == window.ends() and given_grace == cutoff.grace
    }
  }

  now = Clock.now()
  Cutoff { cancel_at, grace } = Cutoff.new(window.ends(), now)

  // Work that never waits gives the watcher no turn, so only a deadline or a limit on CPU time
  // stops it. A deadline is exact, but can't be moved. A stop for CPU time is too rough for a short
  // window. Blocking uses next to no CPU time, so work that mostly blocks outruns that limit.
  (time, cpu): (Duration, tasks.Cpu) = if look().may_move {
    (forever, :per_slice(max(cancel_at + grace - now, notice / 2)))
  } else {
    (cancel_at - now, :unset)
  }

  tasks.cancel_when(
    () => tasks.limit_waits(time, () => run_catching_stops(window, grace, cpu, look, work)),
    () => wait_until_cut_off(now, look),
  )
}

// A stopped task returns nothing, so this is how we learn how far its work had got.
shared port Tracker = StageLog { begin, finish, current }
type Stage = waiting | begun | returned
type StageLog { stage: Stage = :waiting }

fn StageLog.begin(edit self) { @stage = :begun }
fn StageLog.finish(edit self) { @stage = :returned }
fn StageLog.current(self) -> Stage { @stage }

// A task can be stopped at any call, even one to the Tracker, but its cleanups still run. For
// their sake, a stop is put off for about 1 ms of CPU time, in which work can block many times.
unique type Returned {} cleanup Tracker.finish()

// A panic in `work` is just a failure. If it goes on computing after a cancel, it's stopped.
fn run_catching_stops<T: Copy + Owned, E: Shown>(
  window: Window,
  grace: Duration,
  cpu: tasks.Cpu,
  look: concurrent fn() -> Outlook,
  work: concurrent fn(Moment) -> T fails E,
) -> Attempt<T> {
  limits = tasks.Limits { cpu, stop_after_cancel: grace }
  with Tracker = StageLog {} {
    tasks.isolated(limits, f: () => run_if_still_open(window, look, work)) catch stop {
      match Tracker.current() {
        :returned => :cut_short
        _ if stop.reason is :cpu and cpu is not :unset => :failed("it had to be stopped")
        _ if stop.reason is not :canceled => :failed("{stop}")
        :begun => :failed("it had to be stopped")
        :waiting => :not_started
      }
    }
  }
}

// Other tasks may have run for any time since this one was started, so it looks at the clock and
// the schedule again.
fn run_if_still_open<T, E: Shown>(
  window: Window,
  look: fn() -> Outlook,
  work: fn(Moment) -> T fails E,
) -> Attempt<T> {
  claim before run_and_note_return(started_at, _) {
    last time_if_open(window) returned some(now) and now == started_at
  }

  claim before run_and_note_return() { last look_if_wanted returned some(_) }

  if tasks.is_canceled() or look_if_wanted(look) is none { return :not_started }
  started_at = time_if_open(window) else return :not_started
  Tracker.begin()
  run_and_check_timing(started_at, look, work)
}

// Claims name this and not `Clock.now`, so that handlers are free to read the clock too.
fn time_if_open(window: Window) -> Moment? {
  claim last Clock.now returned read_at
    and result == if window.has(read_at) { some(read_at) } else { none }

  now = Clock.now()
  if window.has(now) { now } else { none }
}

fn run_and_check_timing<T, E: Shown>(
  now: Moment,
  look: fn() -> Outlook,
  work: fn(Moment) -> T fails E,
) -> Attempt<T> {
  began = Clock.monotonic()
  ending = tasks.within(forever, () => run_and_note_return(now, work)) catch problem {
    return :failed("{problem}")
  }

  :whole(value) = take ending else return :cut_short

  // With no deadline, nothing stops work that blocks, so it's held to the time of its stop here.
  window = latest_window(look)
  Cutoff { cancel_at, grace } = Cutoff.new(window.ends(), now)
  if Clock.monotonic() - began > cancel_at + grace - now { return :cut_short }

  // No cancel may have reached it, if it never waited or the clock has just been set.
  if window.has_expired(Clock.now()) { :overran } else { :succeeded(value) }
}

fn run_and_note_return<T, E>(now: Moment, work: fn(Moment) -> T fails E) -> T fails E {
  value = work(now)
  _mark = Returned {}
  value
}

// Returns when the attempt that began at `began_at` has to be canceled.
fn wait_until_cut_off(began_at: Moment, look: fn() -> Outlook) {
  loop {
    ends = latest_window(look).ends()
    cancel_at = Cutoff.new(ends, began_at).cancel_at

    // With a limit, setting the clock back gives the attempt no more time.
    limit = cancel_at - Clock.now()
    if not tasks.limit_waits(limit, () => wait_until_moved(ends, cancel_at, look)) { return }
  }
}

// Returns true once the window no longer ends at `ends`, or false if the attempt's time is up
// first.
fn wait_until_moved(ends: Moment, cancel_at: Moment, look: fn() -> Outlook) -> Bool {
  loop {
    Outlook { window, changed, .. } = look()
    if window.ends() != ends { return true }

    now = Clock.now()
    if tasks.is_canceled() or not (window.pass.closes <= now < cancel_at) { return false }
    if changed.wait(min(clock_check_interval, cancel_at - now)) is :malformed { return false }
  }
}
