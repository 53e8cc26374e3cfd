import clock { FakeClock }
import sim
import ./schedule { Pass, Window }

// Notes the time of each call.
pub port Calls {
  note()
}

pub shared type CallTimes { pub times: List<Duration> = [] }

pub CallTimes is Calls {
  fn note(edit self) { @times.push(elapsed()) }
}

with Clock = FakeClock { ms: 0 }, Calls = CallTimes {}

pub type Trouble = jammed

pub fn elapsed() -> Duration { Clock.now() - Moment.epoch() }

// The spacing is 3m. It makes no difference whether another schedule may come.
fn progress_in<E: Shown>(window: Window, work: concurrent fn() fails E) -> Progress {
  sim.set_max_delay(0ms)
  rule = RetryRule { job: :handler(0), window, spacing: 3m, settling: 0s }
  outlook = Outlook {
    is_wanted: true,
    window,
    may_move: each(false, true),
    happened_by: window.until,  // No schedule comes to correct a date.
    changed: tasks.Notify.new(),
  }

  var progress = Progress {}
  _ = run(
    edit progress,
    rule,
    () => outlook,
    _ => {},
    _ => {
      Calls.note()
      work()
    },
  )

  progress
}

// The window is from 10m to 20m.
pub fn progress_of<E: Shown>(work: concurrent fn() fails E) -> Progress {
  zero = Moment.epoch()
  pass = Pass { satellite: "heron", id: 1, opens: zero, closes: zero + 10m }
  progress_in(Window { pass, next_opens: zero + 20m, until: zero + 1h }, work)
}

test "a job runs once, when its pass closes" {
  expect progress_of(() => {}) == Progress { outcome: :succeeded, attempts: 1 }
  expect Calls.times == [10m]
}

test "a job that keeps failing is retried with spacing, and expires as the next pass opens" {
  progress = progress_of(() => fail Trouble.jammed)
  expect Calls.times == [10m, 13m, 16m, 19m] and elapsed() == 20m
  last_failure = Failure { at: Moment.epoch() + 19m, reason: "jammed" }
  expect progress == Progress { outcome: :expired, attempts: 4, last_failure }
}

test "spacing counts from the end of an attempt, and there's no retry as the next pass opens" {
  progress = progress_of(() => {
    _ = tasks.sleep(2m)
    fail Trouble.jammed
  })

  expect Calls.times == [10m, 15m] and progress.outcome is :expired
}

test "a panic is retried like any other failure" {
  sim.allow_panics(1)
  progress = progress_of(() => if elapsed() < 11m { panic("a bug") })
  expect Calls.times == [10m, 13m] and progress.outcome is :succeeded
  expect progress.last_failure?.reason == "the work panicked"
}

test "a canceled job is left unfinished" {
  cancel_at = each(5m, 11m, 13m)
  progress = tasks.limit_waits(cancel_at, () => progress_of(() => {
    _ = tasks.sleep(2m)
    fail Trouble.jammed
  }))

  expect progress.outcome is :unfinished and elapsed() == cancel_at
  expect Calls.times.size == if cancel_at < 10m { 0 } else { 1 }
}

test "a job that returns after a cancel isn't tried again, since it may have done its work" {
  Clock.jump_after(10m + 30s, -8m)
  progress = progress_of(() => { _ = tasks.sleep(1m) })
  expect Calls.times == [10m] and progress.outcome is :cut_short
}

test "a job that's waiting for its turn notices within a minute that the clock was set" {
  Clock.jump_after(2m + 1s, 9m)
  _ = progress_of(() => {})
  expect Calls.times.size == 1 and 11m + 1s <= Calls.times[0] <= 12m + 1s
}

test "a job that's cut short by the end of the schedule hasn't expired" {
  zero = Moment.epoch()
  pass = Pass { satellite: "heron", id: 1, opens: zero - 1m, closes: zero }
  window = Window { pass, next_opens: each(none, some(zero + 11m)), until: zero + 10m }
  progress = progress_in(window, () => { _ = tasks.sleep(1h) })
  expect progress.outcome is :cut_short and elapsed() == 10m - 200ms
}
