// Runs one job inside a pass's window, until it succeeds or the window ends.

import clock
import tasks
import ./progress { Failure, Progress, Settling, Spacing }
import ./schedule { Window }

// While a job runs, this is how soon we notice that the clock was set to outside its window.
const clock_check_interval = 1s

// A running job is canceled this long before its window ends, so that it's gone by then.
const notice = 200ms

// What a job has to know about new schedules.
internal data Outlook {
  is_wanted: Bool,        // Its own schedule is still in force, and a handler is owed.
  window: Window,         // This is by the schedule that's in force.
  may_move: Bool,         // Another schedule may still come.
  changed: tasks.Notify,  // This is woken when `is_wanted` or `window` may have changed.
}

type Attempt<T> =
  | succeeded(T)
  | failed(Text)
  | cut_short  // It returned normally, but a cancel had reached it, or it was then stopped.
  | overran    // It returned normally, but only after the next pass had opened.
  | not_started

// Returns what `work` returned, or none if it didn't succeed in this call. Work that was cut short
// may have finished, so it's only tried again if it `is_repeatable`. `work` is given the
// time at which its window was found to be open. `on_failure` hears of each attempt that fails.
// Once `look` says that the job isn't wanted, it's left as it is. An attempt that's under way then
// goes on, for as long as its new window lets it. None starts until `settling` after the close.
// `failed_by` is about the failure that `progress` comes with, and not those of this call.
internal fn run<T: Copy + Owned, E: Shown>(
  edit progress: Progress,
  window: Window,
  spacing: Spacing,
  look: concurrent fn() -> Outlook,
  is_repeatable: Bool = false,
  on_failure: fn(Progress) = ignore,
  settling: Settling = 0s,
  failed_by: Moment? = none,
  work: concurrent fn(Moment) -> T fails E,
) -> T? {
  claim if (old progress).outcome is not :unfinished { attempt never called }
  claim if (old progress).outcome is not :unfinished { progress == old progress }
  claim before attempt() {
    not attempt<T> returned :succeeded(_) and not attempt<T> returned :overran
  }

  claim before attempt() { is_repeatable or not attempt<T> returned :cut_short }
  claim if (old progress).outcome is :unfinished {
    (progress.outcome is :succeeded) == attempt<T> returned :succeeded(_)
  }

  claim (result is not none) == attempt<T> returned :succeeded(_)
  claim if is_repeatable and (old progress).outcome is :unfinished and result is none {
    progress.outcome is :expired | :unfinished
  }

  // Each attempt is one that the rule asked for, given this window, spacing and settling time.
  claim before attempt(within_window, _) {
    within_window == window
      and last Progress.next_step(_, window, spacing, _, settling) returned :attempt
  }

  // Every attempt that began is counted, and a job only expires if it has a next pass.
  claim progress.attempts
    == (old progress).attempts
      + attempt<T>.calls.count(call => call.result is not some(:not_started))
  claim if (old progress).outcome is :unfinished and progress.outcome is :expired {
    window.next_opens is not none
      or any latest_window returned moved { moved.next_opens is not none }
  }

  // An owed job never waits, runs again or is left with an attempt that hasn't been announced.
  claim before Progress.next_step(so_far) { is_known(so_far, old progress) }
  claim is_known(progress, old progress)

  // It only leaves a job owed if the rule says so, it isn't wanted, or where a cancel can show.
  claim if progress.outcome is :unfinished {
    last Progress.next_step returned :stop(:unfinished)
      or is_wanted returned false
      or last sleep_while_wanted returned false
      or last attempt<T> returned :not_started
  }

  earlier_attempts = progress.attempts
  loop {
    if not is_wanted(look) { return none }
    latest = if progress.attempts == earlier_attempts { failed_by } else { none }
    match progress.next_step(window, spacing, Clock.now(), settling, latest) {
      :stop(outcome) => {
        progress.outcome = outcome
        return none
      }
      :wait_until(moment) => if not sleep_while_wanted(moment, look) { return none }
      :attempt => match attempt(window, look, work) {
        :succeeded(value) => {
          progress.attempts += 1
          progress.outcome = :succeeded
          return value
        }
        :failed(reason) => {
          progress.attempts += 1
          progress.last_failure = Failure { at: Clock.now(), reason }
          announce(progress, on_failure)
        }
        :cut_short => {
          now = Clock.now()
          progress.attempts += 1
          progress.last_failure = Failure { at: now, reason: "it was cut short" }
          if is_repeatable {
            announce(progress, on_failure)
          } else {
            is_due = latest_window(look).has_expired(now + notice)
            progress.outcome = if is_due { :expired } else { :cut_short }
          }
        }
        :overran => {
          progress.attempts += 1
          progress.last_failure = Failure { at: Clock.now(), reason: "it ran into the next pass" }
          progress.outcome = :expired
        }
        :not_started => if tasks.is_canceled() { return none }
      }
    }
  }
}

// How long a pass's files are left to settle. If that would take most of the window, its handlers
// might not finish, which is worse than asking for chunks again.
internal fn settling_in(window: Window, wanted: Settling) -> Settling {
  spec closes = window.pass.closes

  claim result == if 2 * wanted.micros() <= (window.ends() - closes).micros() { wanted } else { 0s }

  // Settling never leaves a window with no time to run in.
  claim if window.has(closes) { window.has(closes + result) }

  // Whatever fits in the time that settling takes still fits in what it leaves.
  claim result == 0s or window.ends() - (closes + result) >= result

  if wanted <= (window.ends() - window.pass.closes) / 2 { wanted } else { 0s }
}

// Returns whether it slept until `moment`.
internal fn sleep_while_wanted(moment: Moment, look: fn() -> Outlook) -> Bool {
  claim result
    or last is_wanted returned false
    or (last clock.sleep_until returned ending and ending is not :woke)

  changed = look().changed
  loop {
    if not is_wanted(look) { return false }

    ending = tasks.cancel_on_wake(changed, () => clock.sleep_until(moment))
    if ending is not :canceled or tasks.is_canceled() { return ending is :woke }
  }
}

// A claim can't name a parameter's calls, so those above name these.
fn is_wanted(look: fn() -> Outlook) -> Bool { look().is_wanted }
fn latest_window(look: fn() -> Outlook) -> Window { look().window }
fn announce(progress: Progress, on_failure: fn(Progress)) { on_failure(progress) }

spec fn is_known(so_far: Progress, at_first: Progress) -> Bool {
  so_far.outcome is not :unfinished
    or so_far == at_first
    or (last announce(told, _) returned _ and told == so_far)
}

internal fn ignore(_progress: Progress) {}

// When an attempt is canceled, and how long it then has to return before it's stopped. With no time
// at all, one that had just done its work would be stopped before it could say so.
data Cutoff { cancel_at: Moment, grace: Duration }

// Half of the notice is the grace, and half is spare, since a stop can come some milliseconds late.
// An attempt that starts near the end gets less notice, so that even a short window can be used.
fn Cutoff.new(ends: Moment, now: Moment) -> Cutoff {
  // A stop is due before the window ends, and an attempt loses no more than it has to for that.
  claim result.grace >= 0s and result.cancel_at + result.grace * 2 <= ends
  claim result.cancel_at >= ends - 200ms
  claim if now < ends { result.cancel_at > now }
  claim if ends - now >= 400ms { result.grace == 100ms }

  lead = min(notice, max(ends - now, 0s) / 2)
  Cutoff { cancel_at: ends - lead, grace: lead / 2 }
}

// Calls `work` at most once, and has it over with by the end of the window.
fn attempt<T: Copy + Owned, E: Shown>(
  window: Window,
  look: concurrent fn() -> Outlook,
  work: concurrent fn(Moment) -> T fails E,
) -> Attempt<T> {
  claim mark_if_returned.calls.size <= 1
  claim if result is :succeeded(_) { mark_if_returned returned _ }
  claim before isolate(_, given_grace, _) {
    any Cutoff.new(ends, _) returned cutoff {
      ends == window.ends() and given_grace == cutoff.grace
    }
  }

  now = Clock.now()
  Cutoff { cancel_at, grace } = Cutoff.new(window.ends(), now)

  // Work that never waits gives the watcher no turn, so only a deadline or a limit on CPU time
  // stops it. A deadline is exact, but can't be moved. A stop for CPU time is too rough for a short
  // window. Blocking uses next to no CPU time, so work that mostly blocks outruns that limit.
  (time, cpu): (Duration, tasks.Cpu) = if look().may_move {
    (forever, :per_slice(max(cancel_at + grace - now, notice / 2)))
  } else {
    (cancel_at - now, :unset)
  }

  tasks.cancel_when(
    () => tasks.limit_waits(time, () => isolate(window, grace, cpu, look, work)),
    () => wait_until_cut_off(now, look),
  )
}

// A stopped task returns nothing, so this is how we learn how far its work had got.
shared port Tracker = StageLog { begin, finish, current }
type Stage = waiting | begun | returned
type StageLog { stage: Stage = :waiting }

fn StageLog.begin(edit self) { @stage = :begun }
fn StageLog.finish(edit self) { @stage = :returned }
fn StageLog.current(self) -> Stage { @stage }

// A task can be stopped at any call, even one to the Tracker, but its cleanups still run. For
// their sake, a stop is put off for about 1 ms of CPU time, in which work can block many times.
unique type Returned {} cleanup Tracker.finish()

// A panic in `work` is just a failure. If it goes on computing after a cancel, it's stopped.
fn isolate<T: Copy + Owned, E: Shown>(
  window: Window,
  grace: Duration,
  cpu: tasks.Cpu,
  look: concurrent fn() -> Outlook,
  work: concurrent fn(Moment) -> T fails E,
) -> Attempt<T> {
  limits = tasks.Limits { cpu, stop_after_cancel: grace }
  with Tracker = StageLog {} {
    tasks.isolated(limits, f: () => start_if_open(window, look, work)) catch stop {
      match Tracker.current() {
        :returned => :cut_short
        _ if stop.reason is :cpu and cpu is not :unset => :failed("it had to be stopped")
        _ if stop.reason is not :canceled => :failed("{stop}")
        :begun => :failed("it had to be stopped")
        :waiting => :not_started
      }
    }
  }
}

// Other tasks may have run for any time since this one was started, so it looks at the clock and
// the schedule again.
fn start_if_open<T, E: Shown>(
  window: Window,
  look: fn() -> Outlook,
  work: fn(Moment) -> T fails E,
) -> Attempt<T> {
  claim before mark_if_returned(started_at, _) {
    last time_if_open(window) returned some(now) and now == started_at
  }

  claim before mark_if_returned() { last is_wanted returned true }

  if tasks.is_canceled() or not is_wanted(look) { return :not_started }
  started_at = time_if_open(window) else return :not_started
  Tracker.begin()
  start(started_at, look, work)
}

// The claim above names this and not `Clock.now`, so that handlers are free to read the clock too.
fn time_if_open(window: Window) -> Moment? {
  claim last Clock.now returned read_at
    and result == if window.has(read_at) { some(read_at) } else { none }

  now = Clock.now()
  if window.has(now) { now } else { none }
}

fn start<T, E: Shown>(
  now: Moment,
  look: fn() -> Outlook,
  work: fn(Moment) -> T fails E,
) -> Attempt<T> {
  began = Clock.monotonic()
  ending = tasks.within(forever, () => mark_if_returned(now, work)) catch problem {
    return :failed("{problem}")
  }

  :whole(value) = take ending else return :cut_short

  // With no deadline, nothing stops work that blocks, so it's held to the time of its stop here.
  window = latest_window(look)
  Cutoff { cancel_at, grace } = Cutoff.new(window.ends(), now)
  if Clock.monotonic() - began > cancel_at + grace - now { return :cut_short }

  // No cancel may have reached it, if it never waited or the clock has just been set.
  if window.has_expired(Clock.now()) { :overran } else { :succeeded(value) }
}

fn mark_if_returned<T, E>(now: Moment, work: fn(Moment) -> T fails E) -> T fails E {
  value = work(now)
  _mark = Returned {}
  value
}

// Returns when the attempt that began at `began_at` has to be canceled.
fn wait_until_cut_off(began_at: Moment, look: fn() -> Outlook) {
  loop {
    ends = latest_window(look).ends()
    cancel_at = Cutoff.new(ends, began_at).cancel_at

    // With a limit, setting the clock back gives the attempt no more time.
    limit = cancel_at - Clock.now()
    if not tasks.limit_waits(limit, () => wait_until_moved(ends, cancel_at, look)) { return }
  }
}

// Returns true once the window no longer ends at `ends`, or false if the attempt's time is up
// first.
fn wait_until_moved(ends: Moment, cancel_at: Moment, look: fn() -> Outlook) -> Bool {
  loop {
    Outlook { window, changed, .. } = look()
    if window.ends() != ends { return true }

    now = Clock.now()
    if tasks.is_canceled() or not (window.pass.closes <= now < cancel_at) { return false }
    if changed.wait(min(clock_check_interval, cancel_at - now)) is :malformed { return false }
  }
}
