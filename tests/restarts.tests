// A run is given the results of earlier ones, and carries on from them.

import json
import postpass {
  Failure, File, HandlerResult, Outcome, Pass, Report, Schedule, fake_elapsed, fake_time,
}
import tasks
import ./station {
  Records, Station, ack_result, add_steady_and_flaky, exact_clock, heron, no_files, regular_passes,
  results_in, run_ack, short_window, unreadable,
}

with Clock = exact_clock(), Station = Records.new()

test "a new schedule carries on where the last one ended, even if a pass's times were corrected" {
  plan = heron([(1, 0m, 10m)], until: 17m)
  first = postpass.run(plan, no_files, spacing: 5m, register: add_steady_and_flaky)
  earlier = json.decode<Report>(json.encode(first)).results()

  corrected = heron([(1, 1m, 11m), (2, 30m, 40m)], until: 1h)
  second =
    postpass.run(corrected, no_files, spacing: 5m, earlier: earlier, register: add_steady_and_flaky)
  expect Station.journal().sorted()
    == ["10m flaky", "10m steady", "15m flaky", "20m flaky", "40m flaky", "40m steady"]
  expect results_in(second)[..2] == [
    "heron pass 1 steady: succeeded after 1 attempt",
    "heron pass 1 flaky: succeeded after 3 attempts (last failure: Refused)",
  ]
}

test "a second run reads nothing and repeats nothing, whatever order the results come in" {
  plan = heron([(1, 0m, 10m)], until: 1h)
  stale = tasks.limit_waits(15m, () => postpass.run(plan, no_files, register: add_steady_and_flaky))
  done = postpass.run(plan, no_files, earlier: stale.results(), register: add_steady_and_flaky)
  events = Station.journal()

  again = postpass.run(
    plan,
    _ => {
      Station.note("read")
      List<File>()
    },
    earlier: each(stale.results() + done.results(), done.results() + stale.results()),
    on_result: result => Station.note("{result}"),
    register: add_steady_and_flaky,
  )

  expect again == done and Station.journal() == events
}

test "a success skips no handler of another satellite, even with the same pass id and name" {
  heron = Pass { satellite: "heron", id: 1, opens: fake_time(0m), closes: fake_time(10m) }
  tern = Pass { satellite: "tern", id: 1, opens: fake_time(20m), closes: fake_time(30m) }
  var earlier = List<HandlerResult>()
  for until in [15m, 1h] {
    plan = Schedule.new([heron, tern], fake_time(until))
    earlier = postpass
      .run(plan, no_files, earlier: earlier, register: added => {
        for satellite in ["heron", "tern"] {
          added.add(satellite, "note", arrival => Station.note("{arrival.pass}"))
        }
      })
      .results()
  }

  expect Station.journal() == ["10m heron pass 1", "30m tern pass 1"]
}

test "a success is still reported after a restart that can never read the files" {
  (plan, ending, reason) = each(
    (short_window(), "expired", "its files couldn't be read: DiskOffline"),
    (heron([(1, 0m, 10m)], until: 1h), "unfinished", "Refused"),
  )
  first = tasks.limit_waits(11m, () => {
    postpass.run(plan, no_files, spacing: 5m, register: add_steady_and_flaky)
  })

  second = postpass.run(
    plan,
    unreadable,
    earlier: first.results(),
    on_result: result => if result.name == "steady" and result.pass.id == 1 {
      Station.note("saved again")
    },
    register: add_steady_and_flaky,
  )

  expect results_in(second)[..2] == [
    "heron pass 1 steady: succeeded after 1 attempt",
    "heron pass 1 flaky: {ending} after 1 attempt (last failure: {reason})",
  ]
  expect Station.journal().sorted() == ["10m flaky", "10m steady"]
}

test "what on_result saved keeps an unfinished handler's attempts and spacing" {
  plan = heron([(1, 0m, 10m)], until: 1h)
  for lasts in [11m, 5m, 1h] {
    _ = tasks.limit_waits(
      lasts,
      () => postpass.run(
        plan,
        no_files,
        spacing: 5m,
        earlier: Station.saved(),
        on_result: result => Station.save(result),
        register: add_steady_and_flaky,
      ),
    )
  }

  expect Station.journal().sorted() == ["10m flaky", "10m steady", "15m flaky", "20m flaky"]
  expect Station.saved().filter(result => result.name == "flaky").map(result => "{result}") == [
    "flaky: unfinished after 1 attempt (last failure: Refused)",
    "flaky: unfinished after 2 attempts (last failure: Refused)",
    "flaky: succeeded after 3 attempts (last failure: Refused)",
  ]
}

test "a crash between retries loses neither the attempts nor their spacing" {
  crash = 16m
  _ = tasks.limit_waits(
    crash,
    () => postpass.run(
      short_window(),
      no_files,
      spacing: 5m,
      on_result: result => if fake_elapsed() < crash { Station.save(result) },
      register: add_steady_and_flaky,
    ),
  )

  (down_for, ending, last_try) =
    each((0m, "succeeded after 3", "20m flaky"), (15m, "expired after 2", "15m flaky"))
  _ = tasks.sleep(down_for)
  made = tasks.limit_waits(5m, () => {
    postpass.run(
      short_window(),
      no_files,
      5m,
      earlier: Station.saved(),
      register: add_steady_and_flaky,
    )
  })

  expect "{made.results()[1]}" == "flaky: {ending} attempts (last failure: Refused)"
  expect Station.journal().last() == last_try and not Station.journal().has("16m flaky")
}

fn three_passes() -> Schedule { regular_passes(3, until: 240m) }

// Sets the clock to `time`, forgets what has been noted, and runs an `ack` that returns at once.
fn restart_at(time: Duration, plan: Schedule, earlier: [HandlerResult] = []) -> Report {
  Clock.ms += (time - fake_elapsed()).ms()
  Station.restart_at(time)
  run_ack(plan, earlier: earlier)
}

fn failed_read(at: Duration) -> Failure {
  Failure { at: fake_time(at), reason: "its files couldn't be read: DiskOffline" }
}

fn three_successes() -> List<HandlerResult> {
  List.filled_by(3, at => ack_result(at + 1, :succeeded, 1))
}

test "passes that a fast clock expired are followed up after a restart, and only once" {
  _ = restart_at(24h, three_passes())
  wrong = Station.saved()
  expect wrong == [ack_result(1, :expired, 0), ack_result(2, :expired, 0)]

  expect restart_at(0m, three_passes(), wrong).results() == three_successes()
  expect Station.times("ack") == [10m, 100m, 190m] and Station.saved() == three_successes()

  all = wrong + Station.saved()
  expect restart_at(0m, three_passes(), each(all, all.reversed())).results() == three_successes()
  expect Station.times("ack").is_empty() and Station.saved().is_empty() and fake_elapsed() == 0m
}

test "an untried expiry stands once the next pass has opened" {
  _ = restart_at(24h, three_passes())
  report = restart_at(each(90m, 95m), three_passes(), Station.saved())
  expect report.results()[0] == ack_result(1, :expired, 0)
  expect Station.times("ack") == [100m, 190m] and Station.saved() == three_successes()[1..]
}

test "a corrected schedule undoes an expiry, unless the handler had been tried" {
  _ = restart_at(0m, heron([(1, 0m, 10m), (2, 10m, 20m)], until: 15m))
  mistaken = Station.saved()
  expect mistaken == [ack_result(1, :expired, 0)]

  _ = restart_at(15m, three_passes(), mistaken)
  expect Station.times("ack") == [15m, 100m, 190m]

  _ = restart_at(15m, three_passes(), [ack_result(1, :expired, 1)])
  expect Station.times("ack") == [100m, 190m]
}

test "a handler that's owed afresh has no last failure, and no spacing to wait out" {
  misdated = ack_result(1, each(Outcome.expired, Outcome.unfinished), 0, failed_read(24h))
  report = restart_at(15m, three_passes(), [misdated])
  expect Station.times("ack") == [15m, 100m, 190m] and report.results() == three_successes()
}

test "a result with attempts outranks an untried expiry, in any order" {
  oldest_first = [
    ack_result(1, :expired, 0),
    ack_result(1, :unfinished, 0),
    ack_result(1, :unfinished, 2, failed_read(15m)),
  ]
  report = restart_at(15m, three_passes(), each(oldest_first.list(), oldest_first.reversed()))
  expect Station.times("ack")[0] == 15m + 30s
    and report.results()[0] == ack_result(1, :succeeded, 3, failed_read(15m))
}

test "without an expiry, the last unfinished result counts, and is owed afresh if it has no attempts" {
  earlier = [ack_result(1, :unfinished, 1), ack_result(1, :unfinished, 0, failed_read(2h))]
  expect restart_at(0m, three_passes(), earlier).results() == three_successes()
}

type Minute = Int where 0 <= it <= 250
type PassId = Int where 1 <= it <= 3
type Attempts = Int where 0 <= it <= 2
type Hours = Int where 0 <= it <= 24

// Any result at all. Its failure may be dated by any clock.
data Drawn { id: PassId, outcome: Outcome, attempts: Attempts, failed_at: Hours? }
type DrawnResults = List<Drawn> where it.size <= 8

fn Drawn.result(self) -> HandlerResult {
  ack_result(@id, @outcome, @attempts, @failed_at.map(hours => failed_read(hours * 1h)))
}

test "whatever was saved, a handler gets its turn if it never had one, and no second turn" (
  drawn: DrawnResults,
  minute: Minute,
) {
  now = minute * 1m
  earlier = drawn.map(it => it.result())
  report = restart_at(now, three_passes(), earlier)

  for at, result in report.results() {
    closes = at * 90m + 10m
    ends = if at == 2 { 240m } else { closes + 80m }
    starts = Station.times("ack").filter(time => closes <= time < ends)
    handed_over = Station.saved().filter(it => it.pass == result.pass)
    own = earlier.filter(it => it.pass == result.pass)
    tried = own.filter(it => it.attempts > 0)

    done = own.first_where(it => {
      it.outcome is :succeeded | :cut_short or (it.outcome is :expired and it.attempts > 0)
    })

    if done is some(kept) {
      expect starts.is_empty() and handed_over.is_empty() and result == kept
    } else if not tried.is_empty() {
      expect starts.size == if now < ends { 1 } else { 0 }
      carried = if own.any(it => it.outcome is :expired) { tried.last() } else { own.last() }
      expect carried?.attempts == result.attempts - starts.size
      expect handed_over == [result].filter(it => it.outcome is not :unfinished)
    } else if now < ends {
      expect starts == [max(now, closes)]
      expect result == ack_result(at + 1, :succeeded, 1) and handed_over == [result]
    } else if at < 2 and own.last_where(it => it.outcome is :expired) is some(expiry) {
      expect result == expiry and handed_over.is_empty()
    } else {
      expect result.attempts == 0 and result.outcome == if at < 2 { :expired } else { :unfinished }
      expect handed_over == [result].filter(it => it.outcome is :expired)
    }
  }
}
