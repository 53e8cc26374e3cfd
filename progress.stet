// How far a job has got, and the rule for what it does next. A *job* is what's retried after a
// pass: the read of its files, or one of its handlers.

import ./schedule { Window }

// An unfinished handler is still *owed*, and any other outcome is *final*. An *untried expiry* is
// one after 0 attempts. It's the only final outcome that can be undone, so with any other the
// handler is *done* with that pass.
pub type Outcome =
  | succeeded
  | expired     // It hadn't finished in time for its satellite's next pass.
  | cut_short   // It returned after something else had canceled it, so it may have done only part.
  | unfinished  // It's still owed. In a report, the schedule ended or the run was canceled.

pub data Failure { at: Moment, reason: Text }

pub data Progress {
  outcome: Outcome = :unfinished,
  attempts: Size = 0,
  last_failure: Failure? = none,
}

// Whether no schedule or restart can have it run again.
internal fn Progress.is_done(self) -> Bool {
  match @outcome {
    :succeeded | :cut_short => true
    :expired => @attempts > 0
    :unfinished => false
  }
}

pub type Spacing = Duration where it > 0s
pub type Settling = Duration where it >= 0s

pub type Step = attempt | wait_until(Moment) | stop(Outcome)

// No attempt is made until `settling` after the pass has closed. If the last failure is known to
// have happened by `failed_by`, a later date came from a wrong clock, and doesn't count.
internal fn Progress.next_step(
  self,
  window: Window,
  spacing: Spacing,
  now: Moment,
  settling: Settling = 0s,
  failed_by: Moment? = none,
) -> Step {
  spec is_owed = @outcome is :unfinished
  spec is_spaced = if @last_failure is some(failure) {
    now >= failure.at + spacing or (failed_by is some(latest) and now >= latest + spacing)
  } else {
    true
  }

  spec has_settled = now >= window.pass.closes + settling
  spec has_next_begun = window.next_opens is some(opens) and now >= opens

  claim (result is :attempt) == (is_owed and window.has(now) and is_spaced and has_settled)
  claim if not is_owed { result == :stop(@outcome) }
  claim if is_owed { (result is :stop(:expired)) == has_next_begun }
  claim (result is :stop(:unfinished)) == (is_owed and not has_next_begun and now >= window.until)

  // A job that never succeeded is never said to have, and no wait spins or outlasts the window.
  claim (result is :stop(:succeeded)) == (@outcome is :succeeded)
  claim if result is :wait_until(then) { now < then <= window.ends() }

  // However a failure is dated, it holds back a retry for no longer than the spacing.
  claim if result is :wait_until(then) and failed_by is some(latest) {
    then <= latest + spacing or then <= window.pass.closes + settling
  }

  if @outcome is not :unfinished { return :stop(@outcome) }
  if window.has_expired(now) { return :stop(:expired) }
  if now >= window.until { return :stop(:unfinished) }

  var due = window.pass.closes + settling
  if @last_failure is some(failure) {
    due = max(due, min(failure.at, failed_by else failure.at) + spacing)
  }

  if now >= due { :attempt } else { :wait_until(min(due, window.ends())) }
}
