// Runs generated schedules and handlers, and compares them with a model that ticks through the
// time.

import postpass {
  Failure, HandlerResult, Outcome, Pass, Schedule, fake_elapsed, fake_schedule, fake_time,
}
import tasks
import ./station { Records, Refused, Station, no_files }

with postpass, Starts = StartLog {}, Station = Records.new()

type Minutes = Int where 0 <= it <= 6
type Satellite = heron | tern

// It opens `gap` after its satellite's last pass closed, and lasts a minute more than `length`.
data PlannedPass { satellite: Satellite, gap: Minutes, length: Minutes }
type PlannedPasses = List<PlannedPass> where it.size <= 5

// After each pass, it fails this many times before it works.
data Behavior { satellite: Satellite, failures: Minutes, is_slow: Bool }
type Behaviors = List<Behavior> where it.size <= 3
type Horizon = Int where 0 <= it <= 45

// No number of these that fits in a window adds up to whole minutes, so none ends as a pass opens.
const slow_time = 61s
const spacing = 1m

data Start { pass_id: Int, handler: Int, at: Duration }

shared port Starts = StartLog { add, of_handler }
type StartLog { starts: List<Start> = [] }

fn StartLog.add(edit self, take start: Start) { @starts.push(start) }

fn StartLog.of_handler(self, pass_id: Int, handler: Int) -> List<Duration> {
  @starts.filter(it => it.pass_id == pass_id and it.handler == handler).map(it => it.at)
}

fn lay_out(planned: [PlannedPass]) -> List<(Text, Duration, Duration)> {
  var passes = List<(Text, Duration, Duration)>(), free_from = [0s, 0s]
  for pass in planned {
    opens = free_from[Int(pass.satellite)] + pass.gap * 1m
    closes = opens + (pass.length + 1) * 1m
    passes.push((pass.satellite.name, opens, closes))
    free_from[Int(pass.satellite)] = closes
  }

  passes
}

// When a handler should start for the pass at this position, and how it should end.
fn model(
  passes: [(Text, Duration, Duration)],
  at: Int,
  behavior: Behavior,
  until: Duration,
  save_time: Duration = 0s,
) -> (List<Duration>, Outcome) {
  (satellite, _, closes) = passes[at]
  var starts = List<Duration>(), ready = closes, finishes: Duration? = none
  for second in 0..=until / 1s {
    now = second * 1s
    if now < closes { continue }
    if passes.any(other => other.0 == satellite and other.1 == now) { return (starts, :expired) }
    if now == until { break }

    if now == ready {
      starts.push(now)
      ends = now + if behavior.is_slow { slow_time } else { 0s }
      if starts.size > behavior.failures {
        finishes = ends
      } else {
        ready = ends + max(spacing, save_time)
      }
    }

    if finishes == now { return (starts, :succeeded) }
  }

  (starts, :unfinished)
}

test "handlers start and end as the model says" (
  planned: PlannedPasses,
  behaviors: Behaviors,
  horizon: Horizon,
) {
  passes = lay_out(planned)
  until = horizon * 1m
  report = postpass.run(fake_schedule(passes, until), no_files, spacing, register: handlers => {
    for handler, behavior in behaviors {
      handlers.add(behavior.satellite.name, "{handler}", arrival => {
        Starts.add(Start { pass_id: arrival.pass.id, handler, at: fake_elapsed() })
        if behavior.is_slow and tasks.sleep(slow_time) is not :woke { fail Refused {} }
        if Starts.of_handler(arrival.pass.id, handler).size <= behavior.failures { fail Refused {} }
      })
    }
  })

  expect report.passes.size == passes.size
  expect report.passes.map(entry => entry.pass.opens).is_sorted()
  for at, (satellite, _, _) in passes {
    var expected = List<(Text, Outcome, Int)>()
    for handler, behavior in behaviors {
      if behavior.satellite.name != satellite {
        expect Starts.of_handler(at + 1, handler).is_empty()
        continue
      }

      (starts, outcome) = model(passes, at, behavior, until)
      expect Starts.of_handler(at + 1, handler) == starts
      expected.push(("{handler}", outcome, starts.size))
    }

    entry = report.passes.first_where(it => it.pass.id == at + 1) else panic("every pass is listed")
    expect entry.handlers.map(it => (it.name, it.outcome, Int(it.attempts))) == expected
  }
}

test "whatever the settling time, each handler whose window opens gets its turn, and only one" (
  planned: PlannedPasses,
  horizon: Horizon,
  settling: Horizon,
) {
  passes = lay_out(planned)
  until = horizon * 1m
  report = postpass.run(
    fake_schedule(passes, until),
    no_files,
    settling: settling * 10s,
    register: handlers => for satellite in Satellite.all {
      handlers.add(satellite.name, "ack", arrival => {
        Starts.add(Start { pass_id: arrival.pass.id, handler: 0, at: fake_elapsed() })
      })
    },
  )

  for result in report.results() {
    at = result.pass.id - 1
    behavior = Behavior { satellite: planned[at].satellite, failures: 0, is_slow: false }
    (at_close, outcome) = model(passes, at, behavior, until)
    expect result.outcome == outcome and result.attempts == at_close.size
    expect result.last_failure is none

    // It's put off by just its own pass's settling, or not at all if that's over half of the
    // window.
    expected = at_close.map(closes => {
      needed = closes + settling * 20s
      has_time = needed <= until
        and passes.all(
          other => other.0 != result.pass.satellite or not (closes <= other.1 < needed)
        )
      if has_time { closes + settling * 10s } else { closes }
    })

    expect Starts.of_handler(result.pass.id, 0) == expected
  }
}

// How a run ends, this many half minutes after the one before it.
type HalfMinutes = Int where 0 <= it <= 20
data Restart { after: HalfMinutes, by: Ending }
type Ending = cancel | end_of_schedule | crash
type Restarts = List<Restart> where it.size <= 4

// Each satellite numbers its own passes, so they share ids.
fn number_by_satellite(passes: [(Text, Duration, Duration)]) -> List<Pass> {
  List.filled_by(passes.size, at => {
    (satellite, opens, closes) = passes[at]
    id = passes[..at].count(other => other.0 == satellite)
    Pass { satellite, id, opens: fake_time(opens), closes: fake_time(closes) }
  })
}

// Both satellites have the same handlers, and only what `on_result` saved is carried over. From
// `dies_at` on, nothing is saved.
fn carry_on(
  listed: [Pass],
  until: Duration,
  behaviors: [Behavior],
  dies_at: Duration = forever,
) -> postpass.Report {
  postpass.run(
    Schedule.new(listed, fake_time(until)),
    no_files,
    spacing,
    earlier: Station.saved(),
    on_result: result => if fake_elapsed() < dies_at { Station.save(result) },
    register: handlers => for satellite in Satellite.all {
      for handler, behavior in behaviors {
        failures = behavior.failures
        handlers.add(satellite.name, "{handler}", arrival => {
          pass_id = arrival.pass.id * 2 + Int(satellite)
          Starts.add(Start { pass_id, handler, at: fake_elapsed() })
          if Starts.of_handler(pass_id, handler).size <= failures { fail Refused {} }
        })
      }
    },
  )
}

test "restarts and crashes change neither when handlers start nor what's reported" (
  planned: PlannedPasses,
  behaviors: Behaviors,
  restarts: Restarts,
) {
  passes = lay_out(planned)
  listed = number_by_satellite(passes)
  until = 45m
  for restart in restarts {
    lasts = restart.after * 30s
    _ = match restart.by {
      :cancel => tasks.limit_waits(lasts, () => carry_on(listed, until, behaviors))
      :end_of_schedule => carry_on(listed, fake_elapsed() + lasts, behaviors)
      :crash => {
        // The extra second keeps it from coming during an attempt, which would rightly be repeated.
        dies_at = fake_elapsed() + lasts + 1s
        tasks.limit_waits(lasts + 1s, () => carry_on(listed, until, behaviors, dies_at))
      }
    }
  }

  report = carry_on(listed, until, behaviors)
  expect report.passes.size == listed.size
  for at, pass in listed {
    entry = report.passes.first_where(it => it.pass == pass) else panic("every pass is listed")
    expect entry.handlers.size == behaviors.size
    for handler, behavior in behaviors {
      (starts, outcome) = model(passes, at, Behavior { ..behavior, is_slow: false }, until)
      expect Starts.of_handler(pass.id * 2 + Int(planned[at].satellite), handler) == starts

      result = entry.handlers[handler]
      expect result.outcome == outcome and result.attempts == starts.size
      failed_at = starts.first_items(behavior.failures).last().map(start => fake_time(start))
      expect result.last_failure?.at == failed_at
    }
  }
}

// How many minutes it takes to save any result of each pass.
type SaveTimes = [Horizon; 5]

test "however long saves take, they hold up nothing but their own handler's retries and results" (
  planned: PlannedPasses,
  behaviors: Behaviors,
  save_times: SaveTimes,
) {
  passes = lay_out(planned)
  until = 70m
  report = postpass.run(
    fake_schedule(passes, until),
    no_files,
    spacing,
    on_result: result => {
      // The handler's earlier results for this pass, one for each failure, have all been saved.
      failures = result.attempts - if result.outcome is :expired { 0 } else { 1 }
      expect Station.saved().count(it => it.pass == result.pass and it.name == result.name)
        == failures

      _ = tasks.sleep(save_times[result.pass.id - 1] * 1m)
      Station.save(result)
    },
    register: handlers => for handler, behavior in behaviors {
      failures = behavior.failures
      handlers.add(behavior.satellite.name, "{handler}", arrival => {
        Starts.add(Start { pass_id: arrival.pass.id, handler, at: fake_elapsed() })
        if Starts.of_handler(arrival.pass.id, handler).size <= failures { fail Refused {} }
      })
    },
  )

  for result in report.results() {
    at = result.pass.id - 1
    handler = result.name.to_int() else panic("a handler is named by its position")
    behavior = Behavior { ..behaviors[handler], is_slow: false }
    (starts, outcome) = model(passes, at, behavior, until, save_times[at] * 1m)
    expect Starts.of_handler(result.pass.id, handler) == starts and result.outcome == outcome

    // By the time that the run returns, a final result has been saved, once.
    own = Station.saved().filter(it => it.pass == result.pass and it.name == result.name)
    expect own.filter(it => it.outcome is not :unfinished)
      == [result].filter(it => it.outcome is not :unfinished)
  }
}

// How many reads of each pass's files fail before one works.
type ReadFailures = [Minutes; 5]
data Unreadable { tries: Int }

Unreadable is Shown {
  fn text(self) -> Text { "try {@tries}" }
}

test "what's saved says why a handler never got its files, and changes nothing else" (
  planned: PlannedPasses,
  read_failures: ReadFailures,
  attempts: Minutes,
  horizon: Horizon,
) {
  passes = lay_out(planned)
  until = horizon * 1m
  plan = fake_schedule(passes, until)
  own_failure: Failure? = if attempts == 0 {
    none
  } else {
    Failure { at: fake_time(-1h), reason: "refused" }
  }

  earlier = plan.passes.map(pass => {
    HandlerResult { pass, name: "ack", outcome: :unfinished, attempts, last_failure: own_failure }
  })

  report = postpass.run(
    plan,
    pass => {
      Starts.add(Start { pass_id: pass.id, handler: 0, at: fake_elapsed() })
      tries = Starts.of_handler(pass.id, 0).size
      if tries <= read_failures[pass.id - 1] { fail Unreadable { tries } }
      no_files(pass)
    },
    spacing,
    earlier: earlier,
    on_result: result => Station.save(result),
    register: handlers => for satellite in Satellite.all {
      handlers.add(satellite.name, "ack", _ => {})
    },
  )

  for before in earlier {
    at = before.pass.id - 1
    reading = Behavior {
      satellite: planned[at].satellite,
      failures: read_failures[at],
      is_slow: false,
    }

    (reads, outcome) = model(passes, at, reading, until)
    var expected = HandlerResult { ..before, outcome }
    if outcome is :succeeded { expected.attempts += 1 }
    if outcome is :expired and reads.last() is some(last_read) {
      reason = "its files couldn't be read: try {reads.size}"
      expected.last_failure = Failure { at: fake_time(last_read), reason }
    }

    expect report.results().filter(it => it.pass == before.pass) == [expected]
    expect Station.saved().filter(it => it.pass == before.pass)
      == [expected].filter(it => it.outcome is not :unfinished)
  }
}
