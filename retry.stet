// The retry loop, which tries one job until it succeeds or its window ends.

import tasks
import ./attempt { notice, run_until_cutoff }
import ./outlook { Outlook, is_wanted, latest_window, sleep_while_wanted }
import ./progress { Failure, Progress, Settling, Spacing }
import ./schedule { Window }

// Returns what `work` returned, or none if it didn't succeed in this call. Work that was cut short
// may have finished, so it's only tried again if it `is_repeatable`. `work` is given the
// time at which its window was found to be open. `on_failure` hears of each attempt that fails.
// Once `look` says that the job isn't wanted, it's left as it is. An attempt that's under way then
// goes on, for as long as its new window lets it. None starts until `settling` after the close.
// `failed_by` is about the failure that `progress` comes with, and not those of this call.
internal fn run<T: Copy + Owned, E: Shown>(
  edit progress: Progress,
  window: Window,
  spacing: Spacing,
  look: concurrent fn() -> Outlook,
  is_repeatable: Bool = false,
  on_failure: fn(Progress) = ignore,
  settling: Settling = 0s,
  failed_by: Moment? = none,
  work: concurrent fn(Moment) -> T fails E,
) -> T? {
  claim if (old progress).outcome is not :unfinished { run_until_cutoff never called }
  claim if (old progress).outcome is not :unfinished { progress == old progress }
  claim before run_until_cutoff() {
    not run_until_cutoff<T> returned :succeeded(_) and not run_until_cutoff<T> returned :overran
  }

  claim before run_until_cutoff() { is_repeatable or not run_until_cutoff<T> returned :cut_short }
  claim if (old progress).outcome is :unfinished {
    (progress.outcome is :succeeded) == run_until_cutoff<T> returned :succeeded(_)
  }

  claim (result is not none) == run_until_cutoff<T> returned :succeeded(_)
  claim if is_repeatable and (old progress).outcome is :unfinished and result is none {
    progress.outcome is :expired | :unfinished
  }

  // Each attempt is one that the rule asked for, given this window, spacing and settling time.
  claim before run_until_cutoff(within_window, _) {
    within_window == window
      and last Progress.next_step(_, window, spacing, _, settling) returned :attempt
  }

  // Every attempt that began is counted, and a job only expires if it has a next pass.
  claim progress.attempts
    == (old progress).attempts
      + run_until_cutoff<T>.calls.count(call => call.result is not some(:not_started))
  claim if (old progress).outcome is :unfinished and progress.outcome is :expired {
    window.next_opens is not none
      or any latest_window returned moved { moved.next_opens is not none }
  }

  // An owed job never waits, runs again or is left with an attempt that hasn't been announced.
  claim before Progress.next_step(so_far) { is_known(so_far, old progress) }
  claim is_known(progress, old progress)

  // It only leaves a job owed if the rule says so, it isn't wanted, or where a cancel can show.
  claim if progress.outcome is :unfinished {
    last Progress.next_step returned :stop(:unfinished)
      or is_wanted returned false
      or last sleep_while_wanted returned false
      or last run_until_cutoff<T> returned :not_started
  }

  earlier_attempts = progress.attempts
  loop {
    if not is_wanted(look) { return none }
    latest = if progress.attempts == earlier_attempts { failed_by } else { none }
    match progress.next_step(window, spacing, Clock.now(), settling, latest) {
      :stop(outcome) => {
        progress.outcome = outcome
        return none
      }
      :wait_until(moment) => if not sleep_while_wanted(moment, look) { return none }
      :attempt => match run_until_cutoff(window, look, work) {
        :succeeded(value) => {
          progress.attempts += 1
          progress.outcome = :succeeded
          return value
        }
        :failed(reason) => {
          progress.attempts += 1
          progress.last_failure = Failure { at: Clock.now(), reason }
          announce(progress, on_failure)
        }
        :cut_short => {
          now = Clock.now()
          progress.attempts += 1
          progress.last_failure = Failure { at: now, reason: "it was cut short" }
          if is_repeatable {
            announce(progress, on_failure)
          } else {
            is_due = latest_window(look).has_expired(now + notice)
            progress.outcome = if is_due { :expired } else { :cut_short }
          }
        }
        :overran => {
          progress.attempts += 1
          progress.last_failure = Failure { at: Clock.now(), reason: "it ran into the next pass" }
          progress.outcome = :expired
        }
        :not_started => if tasks.is_canceled() { return none }
      }
    }
  }
}

// How long a pass's files are left to settle. If that would take most of the window, its handlers
// might not finish, which is worse than asking for chunks again.
internal fn settling_in(window: Window, wanted: Settling) -> Settling {
  spec closes = window.pass.closes

  claim result == if 2 * wanted.micros() <= (window.ends() - closes).micros() { wanted } else { 0s }

  // Settling never leaves a window with no time to run in.
  claim if window.has(closes) { window.has(closes + result) }

  // Whatever fits in the time that settling takes still fits in what it leaves.
  claim result == 0s or window.ends() - (closes + result) >= result

  if wanted <= (window.ends() - window.pass.closes) / 2 { wanted } else { 0s }
}

// A claim can't name a parameter's calls, so those above name this.
fn announce(progress: Progress, on_failure: fn(Progress)) { on_failure(progress) }

spec fn is_known(so_far: Progress, at_first: Progress) -> Bool {
  so_far.outcome is not :unfinished
    or so_far == at_first
    or (last announce(told, _) returned _ and told == so_far)
}

internal fn ignore(_progress: Progress) {}
