// Heron has three passes and one handler, and meets a wrong clock, a slow save or an unread file.

import clock { FakeClock }
import postpass { Failure, File, HandlerResult, Outcome, Pass, Report, Schedule }
import postpass { fake_elapsed, fake_schedule, fake_time }
import sim
import tasks

// When `ack` ran and what `on_result` was given, since the latest run began.
shared port Station = Records { clear, note_start, save, starts, saved, save_times }
type Records { start_times: List<Duration> = [], results: List<(Duration, HandlerResult)> = [] }

fn Records.clear(edit self) { self = Records {} }
fn Records.note_start(edit self) { @start_times.push(fake_elapsed()) }
fn Records.save(edit self, take result: HandlerResult) { @results.push((fake_elapsed(), result)) }
fn Records.starts(self) -> List<Duration> { @start_times }
fn Records.saved(self) -> List<HandlerResult> { @results.map(it => it.1) }
fn Records.save_times(self) -> List<Duration> { @results.map(it => it.0) }

with Clock = exact_clock(), Station = Records {}

fn exact_clock() -> FakeClock {
  sim.set_max_delay(0ms)
  FakeClock { ms: fake_time(0m).ms() }
}

fn three_passes() -> Schedule {
  fake_schedule([("heron", 0m, 10m), ("heron", 90m, 100m), ("heron", 180m, 190m)], until: 240m)
}

fn no_files(_pass: Pass) -> List<File> { [] }

// Sets the clock to `time`, and runs an `ack` that returns at once.
fn run_at(time: Duration, plan: Schedule, earlier: [HandlerResult] = []) -> Report {
  Clock.ms += (time - fake_elapsed()).ms()
  Station.clear()
  postpass.run(
    plan,
    no_files,
    earlier: earlier,
    on_result: result => Station.save(result),
    register: handlers => handlers.add("heron", "ack", _ => Station.note_start()),
  )
}

fn saved_as(
  id: Int,
  outcome: Outcome,
  attempts: Size,
  failed_at: Duration? = none,
) -> HandlerResult {
  last_failure = failed_at.map(at => {
    Failure { at: fake_time(at), reason: "its files couldn't be read: DiskOffline" }
  })

  HandlerResult {
    pass: three_passes().passes[id - 1],
    name: "ack",
    outcome,
    attempts,
    last_failure,
  }
}

fn three_successes() -> List<HandlerResult> {
  List.filled_by(3, at => saved_as(at + 1, :succeeded, 1))
}

test "passes that a fast clock expired are followed up after a restart, and only once" {
  _ = run_at(24h, three_passes())
  wrong = Station.saved()
  expect wrong == [saved_as(1, :expired, 0), saved_as(2, :expired, 0)]

  expect run_at(0m, three_passes(), wrong).results() == three_successes()
  expect Station.starts() == [10m, 100m, 190m] and Station.saved() == three_successes()

  all = wrong + Station.saved()
  expect run_at(0m, three_passes(), each(all, all.reversed())).results() == three_successes()
  expect Station.starts().is_empty() and Station.saved().is_empty() and fake_elapsed() == 0m
}

test "an expiry after 0 attempts stands once the next pass has opened" {
  _ = run_at(24h, three_passes())
  report = run_at(each(90m, 95m), three_passes(), Station.saved())
  expect report.results()[0] == saved_as(1, :expired, 0)
  expect Station.starts() == [100m, 190m] and Station.saved() == three_successes()[1..]
}

test "a corrected schedule undoes an expiry, unless the handler had been tried" {
  _ = run_at(0m, fake_schedule([("heron", 0m, 10m), ("heron", 10m, 20m)], until: 15m))
  mistaken = Station.saved()
  expect mistaken == [saved_as(1, :expired, 0)]

  _ = run_at(15m, three_passes(), mistaken)
  expect Station.starts() == [15m, 100m, 190m]

  _ = run_at(15m, three_passes(), [saved_as(1, :expired, 1)])
  expect Station.starts() == [100m, 190m]
}

test "a handler that's owed afresh has no last failure, and no spacing to wait out" {
  misdated = saved_as(1, each(Outcome.expired, Outcome.unfinished), 0, failed_at: 24h)
  report = run_at(15m, three_passes(), [misdated])
  expect Station.starts() == [15m, 100m, 190m] and report.results() == three_successes()
}

test "a result with attempts outranks an expiry after none, in any order" {
  oldest_first = [
    saved_as(1, :expired, 0),
    saved_as(1, :unfinished, 0),
    saved_as(1, :unfinished, 2, 15m),
  ]
  report = run_at(15m, three_passes(), each(oldest_first.list(), oldest_first.reversed()))
  expect Station.starts()[0] == 15m + 30s and report.results()[0] == saved_as(1, :succeeded, 3, 15m)
}

test "without an expiry, the last unfinished result counts, and is owed afresh if it's untried" {
  earlier = [saved_as(1, :unfinished, 1), saved_as(1, :unfinished, 0, failed_at: 2h)]
  expect run_at(0m, three_passes(), earlier).results() == three_successes()
}

data Refused {}

// The first result takes `save_time` to save, and the rest take none. Each is noted as it's handed
// over.
fn run_with_slow_save(save_time: Duration, fails_for_pass: Int? = none) -> Report {
  postpass.run(
    three_passes(),
    no_files,
    on_result: result => {
      Station.save(result)
      if Station.saved().size == 1 { _ = tasks.sleep(save_time) }
    },
    register: handlers => handlers.add("heron", "ack", arrival => {
      Station.note_start()
      if fails_for_pass == arrival.pass.id { fail Refused {} }
    }),
  )
}

test "a slow save holds up no later pass, and the run waits for it" {
  (save_time, returns_at) = each((175m, 190m), (300m, 310m))
  expect run_with_slow_save(save_time).results() == three_successes()
  expect Station.starts() == [10m, 100m, 190m] and fake_elapsed() == returns_at
}

test "a slow save of a failure holds up only that handler's retry and its next result" {
  _ = run_with_slow_save(175m, fails_for_pass: 1)
  expect Station.starts() == [10m, 100m, 190m]
  expect Station.save_times() == [10m, 100m, 185m, 190m]
  expect Station.saved().map(result => "{result.pass.id} {result.outcome} {result.attempts}")
    == ["1 unfinished 1", "2 succeeded 1", "1 expired 1", "3 succeeded 1"]
}

fn many_passes(count: Size) -> Schedule {
  passes: List<(Text, Duration, Duration)> =
    List.filled_by(count, at => ("heron", at * 90m, at * 90m + 10m))
  fake_schedule(passes, until: count * 90m)
}

test "after a late start, quick saves are made in the order of their passes" {
  count = each(2..20)
  _ = run_at(count * 90m - 1m, many_passes(count))
  expect Station.saved().map(result => result.pass.id) == List.filled_by(count, at => at + 1)
}

// If every future pass watched the clock, this would take minutes.
test "two months of passes go by quickly on a fake clock" {
  _ = run_at(0m, many_passes(1000))
  expect Station.starts() == List.filled_by(1000, at => at * 90m + 10m)
}

data DiskOffline {}

fn unreadable(_pass: Pass) -> List<File> { fail DiskOffline {} }

test "an expiry for want of files says so, is handed over once, and survives a restart" {
  plan = fake_schedule([("heron", 0m, 10m), ("heron", 90m, 100m)], until: 95m)
  first = postpass.run(
    plan,
    unreadable,
    on_result: result => Station.save(result),
    register: handlers => handlers.add("heron", "ack", _ => Station.note_start()),
  )

  saved = Station.saved()
  expect saved == [saved_as(1, :expired, 0, failed_at: 89m + 30s)]
  expect "{saved[0]}"
    == "ack: expired after 0 attempts (last failure: its files couldn't be read: DiskOffline)"
  expect first.passes[0].read_failure == Failure { at: fake_time(89m + 30s), reason: "DiskOffline" }

  expect run_at(95m, plan, saved).results()[0] == saved[0] and Station.saved().is_empty()
}

test "a handler that's cut short by a cancel is handed over once" {
  _ = tasks.limit_waits(
    20m,
    () => postpass.run(
      three_passes(),
      no_files,
      on_result: result => Station.save(result),
      register: handlers => handlers.add("heron", "ack", _ => { _ = tasks.sleep(1h) }),
    ),
  )

  expect Station.saved().map(result => (result.pass.id, result.outcome, Int(result.attempts)))
    == [(1, :cut_short, 1)]
}

type Minute = Int where 0 <= it <= 250
type PassId = Int where 1 <= it <= 3
type Attempts = Int where 0 <= it <= 2
type Hours = Int where 0 <= it <= 24

// Any result at all. Its failure may be dated by any clock.
data Drawn { id: PassId, outcome: Outcome, attempts: Attempts, failed_at: Hours? }
type DrawnResults = List<Drawn> where it.size <= 8

fn Drawn.result(self) -> HandlerResult {
  saved_as(@id, @outcome, @attempts, @failed_at.map(hours => hours * 1h))
}

test "whatever was saved, a handler gets its turn if it never had one, and no second turn" (
  drawn: DrawnResults,
  minute: Minute,
) {
  now = minute * 1m
  earlier = drawn.map(it => it.result())
  report = run_at(now, three_passes(), earlier)

  for at, result in report.results() {
    closes = at * 90m + 10m
    ends = if at == 2 { 240m } else { closes + 80m }
    starts = Station.starts().filter(time => closes <= time < ends)
    handed_over = Station.saved().filter(it => it.pass == result.pass)
    own = earlier.filter(it => it.pass == result.pass)
    tried = own.filter(it => it.attempts > 0)

    final = own.first_where(it => {
      it.outcome is :succeeded | :cut_short or (it.outcome is :expired and it.attempts > 0)
    })

    if final is some(settled) {
      expect starts.is_empty() and handed_over.is_empty() and result == settled
    } else if not tried.is_empty() {
      expect starts.size == if now < ends { 1 } else { 0 }
      carried = if own.any(it => it.outcome is :expired) { tried.last() } else { own.last() }
      expect carried?.attempts == result.attempts - starts.size
      expect handed_over == [result].filter(it => it.outcome is not :unfinished)
    } else if now < ends {
      expect starts == [max(now, closes)]
      expect result == saved_as(at + 1, :succeeded, 1) and handed_over == [result]
    } else if at < 2 and own.last_where(it => it.outcome is :expired) is some(expiry) {
      expect result == expiry and handed_over.is_empty()
    } else {
      expect result.attempts == 0 and result.outcome == if at < 2 { :expired } else { :unfinished }
      expect handed_over == [result].filter(it => it.outcome is :expired)
    }
  }
}
