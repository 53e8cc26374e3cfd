import clock { FakeClock }
import sim
import ./schedule { Pass }

// Notes the time of each call.
pub port Calls {
  note()
}

pub shared type CallTimes { pub times: List<Duration> = [] }

pub CallTimes is Calls {
  fn note(edit self) { @times.push(elapsed()) }
}

with Clock = FakeClock { ms: 0 }, Calls = CallTimes {}

pub type Trouble = jammed

pub fn elapsed() -> Duration { Clock.now() - Moment.epoch() }

fn outlook_of(window: Window, may_move: Bool) -> Outlook {
  Outlook { is_wanted: true, window, may_move, changed: tasks.Notify.new() }
}

// The window is from 10m to 20m, and the spacing is 3m. It makes no difference whether another
// schedule may come.
pub fn progress_of<E: Shown>(work: concurrent fn() fails E) -> Progress {
  sim.set_max_delay(0ms)
  zero = Moment.epoch()
  pass = Pass { satellite: "heron", id: 1, opens: zero, closes: zero + 10m }
  var progress = Progress {}
  window = Window { pass, next_opens: zero + 20m, until: zero + 1h }
  outlook = outlook_of(window, may_move: each(false, true))
  _ = run(
    edit progress,
    window,
    3m,
    () => outlook,
    _ => {
      Calls.note()
      work()
    },
  )

  progress
}

test "a job runs once, when its pass closes" {
  expect progress_of(() => {}) == Progress { outcome: :succeeded, attempts: 1 }
  expect Calls.times == [10m]
}

test "a job that keeps failing is retried with spacing, and expires as the next pass opens" {
  progress = progress_of(() => fail Trouble.jammed)
  expect Calls.times == [10m, 13m, 16m, 19m] and elapsed() == 20m
  last_failure = Failure { at: Moment.epoch() + 19m, reason: "jammed" }
  expect progress == Progress { outcome: :expired, attempts: 4, last_failure }
}

test "spacing counts from the end of an attempt, and there's no retry as the next pass opens" {
  progress = progress_of(() => {
    _ = tasks.sleep(2m)
    fail Trouble.jammed
  })

  expect Calls.times == [10m, 15m] and progress.outcome is :expired
}

test "a panic is retried like any other failure" {
  sim.allow_panics(1)
  progress = progress_of(() => if elapsed() < 11m { panic("a bug") })
  expect Calls.times == [10m, 13m] and progress.outcome is :succeeded
  expect progress.last_failure?.reason == "the work panicked"
}

test "a canceled job is left unfinished" {
  cancel_at = each(5m, 11m, 13m)
  progress = tasks.limit_waits(cancel_at, () => progress_of(() => {
    _ = tasks.sleep(2m)
    fail Trouble.jammed
  }))

  expect progress.outcome is :unfinished and elapsed() == cancel_at
  expect Calls.times.size == if cancel_at < 10m { 0 } else { 1 }
}

test "a job that returns after a cancel isn't tried again, since it may have done its work" {
  Clock.jump_after(10m + 30s, -8m)
  progress = progress_of(() => { _ = tasks.sleep(1m) })
  expect Calls.times == [10m] and progress.outcome is :cut_short
}

test "a job that's waiting for its turn notices within a minute that the clock was set" {
  Clock.jump_after(2m + 1s, 9m)
  _ = progress_of(() => {})
  expect Calls.times.size == 1 and 11m + 1s <= Calls.times[0] <= 12m + 1s
}

test "a job that's cut short by the end of the schedule hasn't expired" {
  zero = Moment.epoch()
  pass = Pass { satellite: "heron", id: 1, opens: zero - 1m, closes: zero }
  window = Window { pass, next_opens: each(none, some(zero + 11m)), until: zero + 10m }
  sim.set_max_delay(0ms)
  var progress = Progress {}
  outlook = outlook_of(window, may_move: each(false, true))
  _ = run(edit progress, window, 3m, () => outlook, _ => { _ = tasks.sleep(1h) })
  expect progress.outcome is :cut_short and elapsed() == 10m - 200ms
}
