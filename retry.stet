// The retry loop, which tries one job until it succeeds or its window ends.

import tasks
import ./attempt { notice, run_until_cutoff }
import ./outlook { Outlook, latest_window, look_if_wanted, sleep_while_wanted }
import ./progress { Failure, Progress }
import ./retry_rule { RetryRule }

// Returns what `work` returned, or none if it didn't succeed in this call. `work` is given the time
// at which its window was found to be open. `on_failure` hears of each attempt that fails, and has
// to note its date for the next `look`, since the spacing counts from that.
//
// Once `look` says that the job isn't wanted, it's left as it is. An attempt that's under way then
// goes on, for as long as its new window lets it.
internal fn run<T: Copy + Owned, E: Shown>(
  edit progress: Progress,
  rule: RetryRule,
  look: concurrent fn() -> Outlook,
  on_failure: fn(Progress),
  work: concurrent fn(Moment) -> T fails E,
) -> T? {
  claim if (old progress).outcome is not :unfinished { run_until_cutoff never called }
  claim if (old progress).outcome is not :unfinished { progress == old progress }
  claim before run_until_cutoff() {
    not run_until_cutoff<T> returned :succeeded(_) and not run_until_cutoff<T> returned :overran
  }

  claim before run_until_cutoff() {
    rule.job is :read or not run_until_cutoff<T> returned :cut_short
  }

  claim if (old progress).outcome is :unfinished {
    (progress.outcome is :succeeded) == run_until_cutoff<T> returned :succeeded(_)
  }

  claim (result is not none) == run_until_cutoff<T> returned :succeeded(_)
  claim if rule.job is :read and (old progress).outcome is :unfinished and result is none {
    progress.outcome is :expired | :unfinished
  }

  // Each attempt is one that this rule asked for, in its own window.
  claim before run_until_cutoff(within_window, _) {
    within_window == rule.window and last RetryRule.next_step(rule) returned :attempt
  }

  // Every attempt that began is counted, and a job only expires if it has a next pass.
  claim progress.attempts
    == (old progress).attempts
      + run_until_cutoff<T>.calls.count(call => call.result is not some(:not_started))
  claim if (old progress).outcome is :unfinished and progress.outcome is :expired {
    rule.window.next_opens is not none
      or any latest_window returned moved { moved.next_opens is not none }
  }

  // An owed job never waits, runs again or is left with an attempt that hasn't been announced.
  claim before RetryRule.next_step(_, so_far) { is_known(so_far, old progress) }
  claim is_known(progress, old progress)

  // It only leaves a job owed if the rule says so, it isn't wanted, or where a cancel can show.
  claim if progress.outcome is :unfinished {
    last RetryRule.next_step returned :stop(:unfinished)
      or look_if_wanted returned none
      or last sleep_while_wanted returned false
      or last run_until_cutoff<T> returned :not_started
  }

  loop {
    Outlook { happened_by, .. } = look_if_wanted(look) else return none
    match rule.next_step(progress, Clock.now(), happened_by) {
      :stop(outcome) => {
        progress.outcome = outcome
        return none
      }
      :wait_until(moment) => if not sleep_while_wanted(moment, look) { return none }
      :attempt => match run_until_cutoff(rule.window, look, work) {
        :succeeded(value) => {
          progress.attempts += 1
          progress.outcome = :succeeded
          return value
        }
        :failed(reason) => {
          progress.attempts += 1
          progress.last_failure = Failure { at: Clock.now(), reason }
          announce(progress, on_failure)
        }
        :cut_short => {
          now = Clock.now()
          progress.attempts += 1
          progress.last_failure = Failure { at: now, reason: "it was cut short" }

          // A handler may have finished its work, so only the read is safe to repeat.
          if rule.job is :read {
            announce(progress, on_failure)
          } else {
            is_due = latest_window(look).has_expired(now + notice)
            progress.outcome = if is_due { :expired } else { :cut_short }
          }
        }
        :overran => {
          progress.attempts += 1
          progress.last_failure = Failure { at: Clock.now(), reason: "it ran into the next pass" }
          progress.outcome = :expired
        }
        :not_started => if tasks.is_canceled() { return none }
      }
    }
  }
}

// A claim can't name a parameter's calls, so those above name this.
fn announce(progress: Progress, on_failure: fn(Progress)) { on_failure(progress) }

spec fn is_known(so_far: Progress, at_first: Progress) -> Bool {
  so_far.outcome is not :unfinished
    or so_far == at_first
    or (last announce(told, _) returned _ and told == so_far)
}
