import clock { FakeClock }
import sim
import ./progress { Progress }
import ./retry { CallTimes, Calls, Trouble, elapsed, progress_of }

with Clock = FakeClock { ms: 0 }, Calls = CallTimes {}

fn ending_of(progress: Progress) -> Text {
  failure = progress.last_failure else return "{progress.outcome}"
  "{progress.outcome}: {failure.reason}"
}

test "a job that's still waiting is cut short before the next pass opens, and hasn't succeeded" {
  progress = progress_of(() => { _ = tasks.sleep(1h) })
  expect elapsed() == 20m - 200ms and progress.outcome is :expired and progress.attempts == 1
  expect progress.last_failure?.reason == "it was cut short"
}

test "a job is cut short if the clock is set forward into the next pass" {
  Clock.jump_after(11m, 10m)
  progress = progress_of(() => { _ = tasks.sleep(5m) })
  expect elapsed() <= 21m + 1s and progress.outcome is :expired
}

test "a job is cut short if the clock is set back into its pass, and tried again afterward" {
  Clock.jump_after(10m + 30s, -8m)
  progress = progress_of(() => if tasks.sleep(1m) is not :woke { fail Trouble.jammed })
  expect Calls.times == [10m, 10m] and progress.outcome is :succeeded
}

test "a job doesn't start if its window ends just after it was found to be due" {
  Clock.ms = (20m - 1ms).ms()
  Clock.step = 1
  Clock.ms -= each(0..4)
  progress = progress_of(() => {})

  // The note's own reading of the clock takes a step too.
  expect Calls.times.all(time => time <= 20m) and progress.attempts == Calls.times.size
}

test "a job that blocks for longer than its grace is expired, though it returns" {
  (lasts, ending) = each(
    (10m - 150ms, "succeeded"),
    (10m - 50ms, "expired: it was cut short"),
    (11m, "expired: it was cut short"),
  )

  progress = progress_of(() => sim.block_core(lasts))
  expect Calls.times == [10m] and progress.attempts == 1 and ending_of(progress) == ending
}

test "a job that returns during the next pass is expired, even if no cancel has reached it" {
  (jump, ending) =
    each((10m - 501ms, "succeeded"), (10m - 500ms, "expired: it ran into the next pass"))
  Clock.jump_after(10m + 100ms, jump)
  progress = progress_of(() => { _ = tasks.sleep(500ms) })
  expect Calls.times == [10m] and progress.attempts == 1 and ending_of(progress) == ending
}

test "a job that starts just before the next pass gets half of the time that's left" {
  Clock.ms = (20m - 100ms).ms()
  (lasts, ending) = each((40ms, "succeeded"), (60ms, "expired: it was cut short"))
  expect ending_of(progress_of(() => { _ = tasks.sleep(lasts) })) == ending
  expect elapsed() == 20m - 100ms + min(lasts, 50ms)
}

test "a job is still cut short in time if the clock is set forward inside its window" {
  Clock.jump_after(11m, 5m + 500ms)
  progress = progress_of(() => { _ = tasks.sleep(1h) })
  expect elapsed() == 20m - 200ms and progress.outcome is :expired
}

test "a job is canceled within a second of the clock being set back into its pass" {
  Clock.jump_after(10m + 30s + 1ms, -8m)
  progress = progress_of(() => { _ = tasks.sleep(1h) })
  expect progress.outcome is :cut_short and elapsed() <= 2m + 31s + 1ms
}

test "setting the clock back inside its window gives a running job no more time" {
  Clock.jump_after(15m, -2m)
  progress = progress_of(() => { _ = tasks.sleep(1h) })
  expect progress.outcome is :cut_short and elapsed() == 18m - 200ms
}

type Millis = Int where 0 <= it <= 400
type Blocks = List<Millis> where it.size <= 8

// It blocks for each of these times in turn, again and again, and may have waited first. These are
// README.md's two remedies, and what it says of each.
test "a job that sleeps or yields before each blocking call is canceled in time" (
  blocks: Blocks,
  waits_first: Millis,
  extra_time: Millis,
  does_sleep: Bool,
) {
  Clock.ms = (20m - 400ms - extra_time * 10ms).ms()
  progress = progress_of(() => {
    _ = tasks.sleep(waits_first * 10ms)
    loop {
      for block in blocks + [10] {
        may_go_on = if does_sleep { tasks.sleep(1ms) is :woke } else { tasks.yield_now() }
        if not may_go_on { fail Trouble.jammed }
        Calls.note()
        sim.block_core((block + 1) * 1ms)
      }
    }
  })

  expect Calls.times.count(time => time > 20m - 200ms) <= if does_sleep { 0 } else { 1 }
  expect progress.outcome is :expired and progress.attempts == 1
}
