// When a job's next attempt is due, and when there will be no more.

import ./progress { Job, Outcome, Progress }
import ./schedule { Window }

pub type Spacing = Duration where it > 0s
pub type Settling = Duration where it >= 0s

// `settling` is the time that the run was given. Only the read waits for it.
internal data RetryRule { job: Job, window: Window, spacing: Spacing, settling: Settling }

internal type Step = attempt | wait_until(Moment) | stop(Outcome)

// The spacing counts from the last failure. That had happened by `happened_by`, so if its date is
// any later, it came from a fast clock and doesn't count.
internal fn RetryRule.next_step(self, so_far: Progress, now: Moment, happened_by: Moment) -> Step {
  spec is_owed = so_far.outcome is :unfinished
  spec is_spaced = if so_far.last_failure is some(failure) {
    now >= failure.at + @spacing or now >= happened_by + @spacing
  } else {
    true
  }

  spec settled_at = @window.pass.closes
    + if @job is :read { settling_in(@window, @settling) } else { 0s }
  spec has_next_begun = @window.next_opens is some(opens) and now >= opens

  claim (result is :attempt) == (is_owed and @window.has(now) and is_spaced and now >= settled_at)
  claim if not is_owed { result == :stop(so_far.outcome) }
  claim if is_owed { (result is :stop(:expired)) == has_next_begun }
  claim (result is :stop(:unfinished)) == (is_owed and not has_next_begun and now >= @window.until)

  // A job that never succeeded is never said to have, and no wait spins or outlasts the window.
  claim (result is :stop(:succeeded)) == (so_far.outcome is :succeeded)
  claim if result is :wait_until(then) { now < then <= @window.ends() }

  // However a failure is dated, it holds back a retry for no longer than the spacing.
  claim if result is :wait_until(then) { then <= happened_by + @spacing or then <= settled_at }

  if so_far.outcome is not :unfinished { return :stop(so_far.outcome) }
  if @window.has_expired(now) { return :stop(:expired) }
  if now >= @window.until { return :stop(:unfinished) }

  var due = @window.pass.closes
  if @job is :read { due += settling_in(@window, @settling) }
  if so_far.last_failure is some(failure) {
    due = max(due, min(failure.at, happened_by) + @spacing)
  }

  if now >= due { :attempt } else { :wait_until(min(due, @window.ends())) }
}

// How long a pass's files are left to settle. If that would take most of the window, its handlers
// might not finish, which is worse than asking for chunks again.
fn settling_in(window: Window, wanted: Settling) -> Settling {
  spec closes = window.pass.closes

  claim result == if 2 * wanted.micros() <= (window.ends() - closes).micros() { wanted } else { 0s }

  // Settling never leaves a window with no time to run in.
  claim if window.has(closes) { window.has(closes + result) }

  // Whatever fits in the time that settling takes still fits in what it leaves.
  claim result == 0s or window.ends() - (closes + result) >= result

  if wanted <= (window.ends() - window.pass.closes) / 2 { wanted } else { 0s }
}
