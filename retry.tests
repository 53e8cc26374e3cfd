import clock { FakeClock }
import sim
import ./schedule { Pass }

// Notes the time of each call.
port Calls {
  note()
}

shared type CallTimes { times: List<Duration> = [] }

CallTimes is Calls {
  fn note(edit self) { @times.push(elapsed()) }
}

with Clock = FakeClock { ms: 0 }, Calls = CallTimes {}

type Trouble = jammed

fn elapsed() -> Duration { Clock.now() - Moment.epoch() }

fn outlook_of(window: Window, may_move: Bool) -> Outlook {
  Outlook { is_wanted: true, window, may_move, changed: tasks.Notify.new() }
}

// The window is from 10m to 20m, and the spacing is 3m. It makes no difference whether another
// schedule may come.
fn progress_of<E: Shown>(work: concurrent fn() fails E) -> Progress {
  sim.set_max_delay(0ms)
  zero = Moment.epoch()
  pass = Pass { satellite: "heron", id: 1, opens: zero, closes: zero + 10m }
  var progress = Progress {}
  window = Window { pass, next_opens: zero + 20m, until: zero + 1h }
  outlook = outlook_of(window, may_move: each(false, true))
  _ = run(
    edit progress,
    window,
    3m,
    () => outlook,
    _ => {
      Calls.note()
      work()
    },
  )

  progress
}

fn ending_of(progress: Progress) -> Text {
  failure = progress.last_failure else return "{progress.outcome}"
  "{progress.outcome}: {failure.reason}"
}

test "a job runs once, when its pass closes" {
  expect progress_of(() => {}) == Progress { outcome: :succeeded, attempts: 1 }
  expect Calls.times == [10m]
}

test "a job that keeps failing is retried with spacing, and expires as the next pass opens" {
  progress = progress_of(() => fail Trouble.jammed)
  expect Calls.times == [10m, 13m, 16m, 19m] and elapsed() == 20m
  last_failure = Failure { at: Moment.epoch() + 19m, reason: "jammed" }
  expect progress == Progress { outcome: :expired, attempts: 4, last_failure }
}

test "spacing counts from the end of an attempt, and there's no retry as the next pass opens" {
  progress = progress_of(() => {
    _ = tasks.sleep(2m)
    fail Trouble.jammed
  })

  expect Calls.times == [10m, 15m] and progress.outcome is :expired
}

test "a panic is retried like any other failure" {
  sim.allow_panics(1)
  progress = progress_of(() => if elapsed() < 11m { panic("a bug") })
  expect Calls.times == [10m, 13m] and progress.outcome is :succeeded
  expect progress.last_failure?.reason == "the work panicked"
}

test "a job that's still waiting is cut short before the next pass opens, and hasn't succeeded" {
  progress = progress_of(() => { _ = tasks.sleep(1h) })
  expect elapsed() == 20m - 200ms and progress.outcome is :expired and progress.attempts == 1
  expect progress.last_failure?.reason == "it was cut short"
}

test "a job is cut short if the clock is set forward into the next pass" {
  Clock.jump_after(11m, 10m)
  progress = progress_of(() => { _ = tasks.sleep(5m) })
  expect elapsed() <= 21m + 1s and progress.outcome is :expired
}

test "a job is cut short if the clock is set back into its pass, and tried again afterward" {
  Clock.jump_after(10m + 30s, -8m)
  progress = progress_of(() => if tasks.sleep(1m) is not :woke { fail Trouble.jammed })
  expect Calls.times == [10m, 10m] and progress.outcome is :succeeded
}

test "a job doesn't start if its window ends just after it was found to be due" {
  Clock.ms = (20m - 1ms).ms()
  Clock.step = 1
  Clock.ms -= each(0..4)
  progress = progress_of(() => {})

  // The note's own reading of the clock takes a step too.
  expect Calls.times.all(time => time <= 20m) and progress.attempts == Calls.times.size
}

test "a canceled job is left unfinished" {
  cancel_at = each(5m, 11m, 13m)
  progress = tasks.limit_waits(cancel_at, () => progress_of(() => {
    _ = tasks.sleep(2m)
    fail Trouble.jammed
  }))

  expect progress.outcome is :unfinished and elapsed() == cancel_at
  expect Calls.times.size == if cancel_at < 10m { 0 } else { 1 }
}

test "a job that returns after a cancel isn't tried again, since it may have done its work" {
  Clock.jump_after(10m + 30s, -8m)
  progress = progress_of(() => { _ = tasks.sleep(1m) })
  expect Calls.times == [10m] and progress.outcome is :cut_short
}

test "a job that blocks for longer than its grace is expired, though it returns" {
  (lasts, ending) = each(
    (10m - 150ms, "succeeded"),
    (10m - 50ms, "expired: it was cut short"),
    (11m, "expired: it was cut short"),
  )

  progress = progress_of(() => sim.block_core(lasts))
  expect Calls.times == [10m] and progress.attempts == 1 and ending_of(progress) == ending
}

test "a job that returns during the next pass is expired, even if no cancel has reached it" {
  (jump, ending) =
    each((10m - 501ms, "succeeded"), (10m - 500ms, "expired: it ran into the next pass"))
  Clock.jump_after(10m + 100ms, jump)
  progress = progress_of(() => { _ = tasks.sleep(500ms) })
  expect Calls.times == [10m] and progress.attempts == 1 and ending_of(progress) == ending
}

test "a job that starts just before the next pass gets half of the time that's left" {
  Clock.ms = (20m - 100ms).ms()
  (lasts, ending) = each((40ms, "succeeded"), (60ms, "expired: it was cut short"))
  expect ending_of(progress_of(() => { _ = tasks.sleep(lasts) })) == ending
  expect elapsed() == 20m - 100ms + min(lasts, 50ms)
}

test "a job is still cut short in time if the clock is set forward inside its window" {
  Clock.jump_after(11m, 5m + 500ms)
  progress = progress_of(() => { _ = tasks.sleep(1h) })
  expect elapsed() == 20m - 200ms and progress.outcome is :expired
}

test "a job that's waiting for its turn notices within a minute that the clock was set" {
  Clock.jump_after(2m + 1s, 9m)
  _ = progress_of(() => {})
  expect Calls.times.size == 1 and 11m + 1s <= Calls.times[0] <= 12m + 1s
}

test "a job is canceled within a second of the clock being set back into its pass" {
  Clock.jump_after(10m + 30s + 1ms, -8m)
  progress = progress_of(() => { _ = tasks.sleep(1h) })
  expect progress.outcome is :cut_short and elapsed() <= 2m + 31s + 1ms
}

test "a job that's cut short by the end of the schedule hasn't expired" {
  zero = Moment.epoch()
  pass = Pass { satellite: "heron", id: 1, opens: zero - 1m, closes: zero }
  window = Window { pass, next_opens: each(none, some(zero + 11m)), until: zero + 10m }
  sim.set_max_delay(0ms)
  var progress = Progress {}
  outlook = outlook_of(window, may_move: each(false, true))
  _ = run(edit progress, window, 3m, () => outlook, _ => { _ = tasks.sleep(1h) })
  expect progress.outcome is :cut_short and elapsed() == 10m - 200ms
}

test "setting the clock back inside its window gives a running job no more time" {
  Clock.jump_after(15m, -2m)
  progress = progress_of(() => { _ = tasks.sleep(1h) })
  expect progress.outcome is :cut_short and elapsed() == 18m - 200ms
}

type Millis = Int where 0 <= it <= 400
type Blocks = List<Millis> where it.size <= 8

// It blocks for each of these times in turn, again and again, and may have waited first. These are
// README.md's two remedies, and what it says of each.
test "a job that sleeps or yields before each blocking call is canceled in time" (
  blocks: Blocks,
  waits_first: Millis,
  extra_time: Millis,
  does_sleep: Bool,
) {
  Clock.ms = (20m - 400ms - extra_time * 10ms).ms()
  progress = progress_of(() => {
    _ = tasks.sleep(waits_first * 10ms)
    loop {
      for block in blocks + [10] {
        may_go_on = if does_sleep { tasks.sleep(1ms) is :woke } else { tasks.yield_now() }
        if not may_go_on { fail Trouble.jammed }
        Calls.note()
        sim.block_core((block + 1) * 1ms)
      }
    }
  })

  expect Calls.times.count(time => time > 20m - 200ms) <= if does_sleep { 0 } else { 1 }
  expect progress.outcome is :expired and progress.attempts == 1
}
