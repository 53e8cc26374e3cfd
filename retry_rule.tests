import ./progress { Failure }
import ./schedule { Pass }

fn minute(count: Int) -> Moment { Moment.epoch() + count * 1m }

// The pass lasts from minute 0 to 10, the schedule ends at 200, and the spacing is 5 minutes.
fn step_at(now: Int, failed_at: Int?, next_opens: Int?) -> Step {
  pass = Pass { satellite: "heron", id: 1, opens: minute(0), closes: minute(10) }
  window = Window { pass, next_opens: next_opens.map(minute), until: minute(200) }
  progress = Progress { last_failure: failed_at.map(at => Failure { at: minute(at), reason: "" }) }
  rule = RetryRule { job: :handler(0), window, spacing: 5m, settling: 0s }
  rule.next_step(progress, minute(now), happened_by: minute(failed_at else now))
}

test step_at {
  9, none, 90     => :wait_until(minute(10))
  10, none, 90    => :attempt
  14, 10, 90      => :wait_until(minute(15))
  15, 10, 90      => :attempt
  88, 87, 90      => :wait_until(minute(90))
  90, 85, 90      => :stop(:expired)
  10, none, 10    => :stop(:expired)
  199, none, none => :attempt
  200, 10, none   => :stop(:unfinished)
  200, 10, 200    => :stop(:expired)
  200, 10, 300    => :stop(:unfinished)
}

test "if the clock is set back into the pass, a retry waits for it to close again" {
  expect step_at(2, 11, 90) == :wait_until(minute(16))
}
