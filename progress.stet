// How far a job has got.

// What's retried after a pass: the read of its files, or the handler at this position.
internal type Job = read | handler(Size)

// An unfinished handler is still *owed*, and any other outcome is *final*. An *untried expiry* is
// one after 0 attempts. It's the only final outcome that can be undone, so with any other the
// handler is *done* with that pass.
pub type Outcome =
  | succeeded
  | expired     // It hadn't finished in time for its satellite's next pass.
  | cut_short   // It returned after something else had canceled it, so it may have done only part.
  | unfinished  // It's still owed. In a report, the schedule ended or the run was canceled.

pub data Failure { at: Moment, reason: Text }

pub data Progress {
  outcome: Outcome = :unfinished,
  attempts: Size = 0,
  last_failure: Failure? = none,
}

// Whether no schedule or restart can have it run again.
internal fn Progress.is_done(self) -> Bool {
  match @outcome {
    :succeeded | :cut_short => true
    :expired => @attempts > 0
    :unfinished => false
  }
}
