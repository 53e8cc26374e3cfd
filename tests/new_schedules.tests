// A run is given new schedules as it goes on. Unless a test says otherwise, Heron has passes at
// 0–10 and 90–100, and one handler, `ack`, and every schedule ends at 240.

import postpass { Arrival, File, HandlerResult, Pass, Report, Schedule, Schedules }
import postpass { fake_elapsed, fake_file, fake_schedule_with_ids, fake_time, fake_wait_until }
import sim
import tasks

// What happened and when, and what `on_result` was given.
shared port Station = Records { note, save, times, saved, saves }
type Records { events: List<(Text, Duration)> = [], results: List<(Duration, HandlerResult)> = [] }

fn Records.note(edit self, event: Str) { @events.push((event, fake_elapsed())) }
fn Records.save(edit self, take result: HandlerResult) { @results.push((fake_elapsed(), result)) }
fn Records.saved(self) -> List<HandlerResult> { @results.map(it => it.1) }

fn Records.times(self, event: Str) -> List<Duration> {
  @events.filter(it => it.0 == event).map(it => it.1)
}

fn Records.saves(self) -> List<Text> { @results.map(it => "{it.0 / 1m}m {summary(it.1)}") }

with postpass, Station = Records {}

data Refused {}

fn summary(result: HandlerResult) -> Text {
  "{result.pass.id} {result.name} {result.outcome} {result.attempts}"
}

fn summaries(report: Report) -> List<Text> { report.results().map(summary) }

// Each of Heron's passes is an id, and the minutes at which it opens and closes.
fn heron(passes: [(Int, Int, Int)], until: Duration = 240m) -> Schedule {
  listed: List<(Text, Int, Duration, Duration)> =
    passes.map(((id, opens, closes)) => ("heron", id, opens * 1m, closes * 1m))
  fake_schedule_with_ids(listed, until)
}

fn usual() -> Schedule { heron([(1, 0, 10), (2, 90, 100)]) }

// The file has two chunks until minute 15, and then all five.
fn read_files(_pass: Pass) -> List<File> {
  Station.note("read")
  [fake_file("photo", if fake_elapsed() < 15m { "##..." } else { "#####" })]
}

fn give_in_turn(schedules: Schedules, later: [(Duration, Schedule)]) {
  for (time, next) in later {
    if not fake_wait_until(time) { return }
    schedules.give(next) catch refusal { Station.note("{refusal}") }
  }
}

fn run_ack<E: Shown>(
  first: Schedule,
  later: [(Duration, Schedule)],
  ack: scope concurrent fn(Arrival) fails E,
) -> Report {
  postpass.run(
    first,
    read_files,
    on_result: result => Station.save(result),
    register: handlers => handlers.add("heron", "ack", arrival => {
      Station.note("ack")
      ack(arrival)
    }),
    new_schedules: schedules => give_in_turn(schedules, later),
  )
}

test "a failing handler of a pass that's left out is retried until its new window ends" {
  next = heron([(2, 30, 40)], until: 35m)
  report = run_ack(usual(), [(20m + 10s, next)], _ => fail Refused {})
  expect Station.times("ack") == List.filled_by(40, at => 10m + at * 30s)
  expect Station.times("read") == [10m] and fake_elapsed() == 35m
  expect summaries(report) == ["1 ack expired 40", "2 ack unfinished 0"]
  expect Station.saved().size == 41 and Station.saves().last() == "30m 1 ack expired 40"
}

test "after a schedule's end, the run waits for the next, and then carries on what's owed" {
  (time, more_tries, ending) = each(
    (30m, [30m, 100m].list(), "30m 1 ack succeeded 5"),
    (95m, [100m].list(), "95m 1 ack expired 4"),
  )

  first = heron([(1, 0, 10)], until: 12m)
  _ = run_ack(first, [(time, usual())], _ => if fake_elapsed() < 20m { fail Refused {} })
  expect Station.times("ack") == List.filled_by(4, at => 10m + at * 30s) + more_tries
  expect Station.times("read") == [10m, 100m]
  expect Station.saves()[4..] == [ending, "100m 2 ack succeeded 1"]
}

test "a schedule that overlaps a kept pass is refused, and a later one is still taken" {
  report = run_ack(usual(), [(20m, heron([(7, 5, 12)])), (110m, heron([(3, 180, 190)]))], _ => {})
  expect Station.times("heron pass 7 opens before heron pass 1 has closed") == [20m]
  expect Station.times("ack") == [10m, 100m, 190m]
  expect report.passes.map(entry => entry.pass.id) == [1, 2, 3]
}

test "an earlier result counts once a schedule brings its pass in, and a cancel ends the wait" {
  _ = tasks.sleep(105m)
  pass = usual().passes[1]
  earlier = HandlerResult {
    pass,
    name: "ack",
    outcome: :succeeded,
    attempts: 1,
    last_failure: none,
  }

  report = tasks.limit_waits(
    195m,
    () => postpass.run(
      heron([(3, 180, 190)]),
      read_files,
      earlier: [earlier],
      on_result: result => Station.save(result),
      register: handlers => handlers.add("heron", "ack", _ => Station.note("ack")),
      new_schedules: schedules => {
        give_in_turn(schedules, [(110m, heron([(2, 90, 100), (3, 180, 190)]))])
        _ = tasks.sleep(forever)
      },
    ),
  )

  expect Station.times("ack") == [190m] and Station.saves() == ["190m 3 ack succeeded 1"]
  expect summaries(report) == ["2 ack succeeded 1", "3 ack succeeded 1"] and fake_elapsed() == 300m
}

test "a success still counts for a pass that's moved, dropped and brought back" {
  later = [(20m, heron([(1, 50, 60)])), (30m, heron([])), (40m, heron([(1, 50, 60)]))]
  (given, reported) = each((2, 0), (3, 1))
  report = run_ack(usual(), later[..given], _ => {})
  expect Station.times("ack") == [10m] and Station.saves() == ["10m 1 ack succeeded 1"]
  expect report.passes.size == reported and fake_elapsed() == later[given - 1].0
}

test "a pass that's left out while it's open is kept, and still keeps handlers out" {
  _ = run_ack(usual(), [(95m, heron([(1, 0, 10)]))], _ => if fake_elapsed() < 90m {
    fail Refused {}
  })

  expect Station.times("ack").last_items(2) == [89m + 30s, 100m]
}

test "a handler that's owed as the schedule ends stays unfinished if no other comes" {
  report = postpass.run(
    heron([(1, 0, 10), (2, 90, 100)], until: 11m),
    read_files,
    register: handlers => handlers.add("heron", "ack", _ => fail Refused {}),
    new_schedules: _ => { _ = fake_wait_until(95m) },
  )

  expect summaries(report) == ["1 ack unfinished 2", "2 ack unfinished 0"] and fake_elapsed() == 95m
}

fn mistaken() -> Schedule { heron([(1, 0, 10), (2, 10, 20), (3, 180, 190)]) }

test "a new schedule undoes an expiry after 0 attempts, and drops a pass that hasn't opened" {
  report = run_ack(mistaken(), [(15m, heron([(2, 90, 100)]))], _ => {})
  expect Station.times("ack") == [15m, 100m] and fake_elapsed() == 100m
  expect Station.saves()
    == ["10m 1 ack expired 0", "15m 1 ack succeeded 1", "100m 2 ack succeeded 1"]
  expect summaries(report) == ["1 ack succeeded 1", "2 ack succeeded 1"]
}

test "an expiry stands, and isn't handed over again, if the next pass has still opened" {
  report = run_ack(mistaken(), [(15m, heron([(1, 1, 9), (2, 15, 20)]))], _ => {})
  expect Station.saves() == ["10m 1 ack expired 0", "20m 2 ack succeeded 1"]
  expect summaries(report)[0] == "1 ack expired 0"
    and report.results()[0].pass.opens == fake_time(1m)
}

test "an expiry after an attempt stands, whatever a new schedule says" {
  first = heron([(1, 0, 10), (2, 11, 20)])
  report = run_ack(first, [(15m, usual())], arrival => if arrival.pass.id == 1 { fail Refused {} })
  expect summaries(report) == ["1 ack expired 2", "2 ack succeeded 1"]
}

test "an earlier expiry after 0 attempts is judged by the schedule that brings its pass in" {
  (time, ending, saves) = each((15m, "1 ack succeeded 1", 2), (95m, "1 ack expired 0", 1))
  pass = usual().passes[0]
  report = postpass.run(
    heron([]),
    read_files,
    earlier: [
      HandlerResult { pass, name: "ack", outcome: :expired, attempts: 0, last_failure: none },
    ],
    on_result: result => Station.save(result),
    register: handlers => handlers.add("heron", "ack", _ => {}),
    new_schedules: schedules => give_in_turn(schedules, [(time, usual())]),
  )

  expect summaries(report)[0] == ending and Station.saved().size == saves
}

test "a handler that's owed afresh waits out no failed read, and has no last failure" {
  report = postpass.run(
    heron([(1, 0, 10), (2, 12, 20)]),
    pass => if fake_elapsed() < 15m { fail Refused {} } else { read_files(pass) },
    spacing: 1h,
    register: handlers => handlers.add("heron", "ack", _ => Station.note("ack")),
    new_schedules: schedules => give_in_turn(schedules, [(15m, usual())]),
  )

  expect Station.times("ack") == [15m, 100m] and report.passes[0].read_failure is none
  expect "{report.results()[0]}" == "ack: succeeded after 1 attempt"
}

// Pass 1 expires at 10 and at 13, and is owed afresh at 12 and at 15. Each save takes 100 minutes.
fn run_with_slow_saves(fails_until: Duration) -> Report {
  later = [
    (12m, heron([(1, 0, 13), (2, 13, 20)])),
    (15m, heron([(1, 0, 13), (2, 900, 910)], 1000m)),
  ]
  postpass.run(
    mistaken(),
    read_files,
    on_result: result => if result.pass.id == 1 {
      Station.save(result)
      _ = tasks.sleep(100m)
    },
    register: handlers => handlers.add("heron", "ack", _ => {
      Station.note("ack")
      if fake_elapsed() < fails_until { fail Refused {} }
    }),
    new_schedules: schedules => give_in_turn(schedules, later),
  )
}

test "a slow save of an expiry costs no turn, and later results wait in line behind it" {
  _ = run_with_slow_saves(fails_until: 16m)
  expect Station.times("ack") == [15m, 310m, 910m]
  expect Station.saves() == [
    "10m 1 ack expired 0",
    "110m 1 ack expired 0",
    "210m 1 ack unfinished 1",
    "310m 1 ack succeeded 2",
  ]
}

test "results that are waiting in line are handed over in order after a cancel" {
  _ = tasks.limit_waits(20m, () => run_with_slow_saves(fails_until: 0m))
  expect Station.saves() == ["10m 1 ack expired 0", "20m 1 ack expired 0", "20m 1 ack succeeded 1"]
}

// Fails if it's canceled, and notes when.
fn work_for(time: Duration) {
  if tasks.sleep(time) is not :woke {
    Station.note("canceled")
    fail Refused {}
  }
}

test "moving one satellite's pass doesn't disturb another's handler" {
  first = fake_schedule_with_ids(
    [("heron", 1, 0m, 10m), ("tern", 1, 0m, 10m), ("heron", 2, 90m, 100m)],
    until: 240m,
  )
  report = postpass.run(
    first,
    read_files,
    on_result: result => Station.save(result),
    register: handlers => {
      handlers.add("heron", "ack", _ => Station.note("ack"))
      handlers.add("tern", "archive", _ => {
        Station.note("archive")
        work_for(30m)
      })
    },
    new_schedules: schedules => give_in_turn(schedules, [
      (20m, heron([(2, 88, 98), (3, 180, 190)])),
    ]),
  )

  expect Station.times("archive") == [10m] and Station.times("ack") == [10m, 98m, 190m]
  expect summaries(report)
    == ["1 ack succeeded 1", "1 archive succeeded 1", "2 ack succeeded 1", "3 ack succeeded 1"]
  expect Station.saved() == report.results() and Station.saves()[1] == "40m 1 archive succeeded 1"
  expect report.passes.size == 4 and fake_elapsed() == 190m
}

test "a running handler's cancel moves with the end of its window, later or earlier" {
  (opens, cancels, ending) = each(
    (120, List<Duration>(), "110m 1 ack succeeded 1"),
    (60, [60m - 200ms].list(), "60m 1 ack expired 1"),
    (45, [50m].list(), "50m 1 ack expired 1"),
  )

  next = heron([(1, 0, 10), (2, opens, opens + 10)])
  _ = run_ack(usual(), [(50m, next)], arrival => if arrival.pass.id == 1 { work_for(100m) })
  expect Station.times("ack") == [10m, (opens + 10) * 1m] and Station.times("canceled") == cancels
  expect Station.saves().filter(line => not line.contains("unfinished"))
    == [ending, "{opens + 10}m 2 ack succeeded 1"]
}

test "a running handler outlives the end of its schedule if the next one comes in time" {
  later = [(11m, heron([], until: 30m)), (29m, heron([], until: 50m))]
  report = run_ack(heron([(1, 0, 10)], until: 12m), later, _ => work_for(30m))
  expect summaries(report) == ["1 ack succeeded 1"] and fake_elapsed() == 40m
}

test "a handler that returns after a new schedule has canceled it is expired or cut short" {
  (next, ending) = each(
    (heron([(2, 50, 60)], until: 55m), "50m 1 ack expired 1"),
    (heron([], until: 50m), "50m 1 ack cut_short 1"),
    (heron([(1, 0, 51)]), "50m 1 ack cut_short 1"),
  )

  _ = run_ack(usual(), [(50m, next)], _ => { _ = tasks.sleep(1h) })
  expect Station.saves() == [ending] and Station.times("ack") == [10m]
  expect fake_elapsed() == if next.until == fake_time(55m) { 55m } else { 50m }
}

test "a handler that fails after a new schedule has canceled it is still owed, with its spacing" {
  later = [(50m, heron([], until: 40m)), (50m + 10s, heron([]))]
  report = run_ack(usual(), later, _ => work_for(1h))
  expect Station.times("canceled") == [50m] and Station.times("ack") == [10m, 50m + 30s]
  expect summaries(report) == ["1 ack succeeded 2"]
}

test "a handler is canceled at once if its window now ends in under 200 ms" {
  next = heron([(2, 50, 60)], until: 55m)
  (given, canceled) = each((50m - 201ms, 50m - 200ms), (50m - 150ms, 50m - 150ms))
  _ = run_ack(usual(), [(given, next)], _ => work_for(1h))
  expect Station.times("canceled") == [canceled]
}

test "a running read follows its window too, and isn't repeated" {
  (next, ending) = each(
    (heron([(2, 200, 210)], until: 205m), "110m 1 ack succeeded 1"),
    (heron([(2, 60, 70)], until: 65m), "60m 1 ack expired 0"),
  )

  _ = postpass.run(
    usual(),
    pass => {
      files = read_files(pass)
      work_for(100m)
      files
    },
    on_result: result => Station.save(result),
    register: handlers => handlers.add("heron", "ack", _ => {}),
    new_schedules: schedules => give_in_turn(schedules, [(50m, next)]),
  )

  expect Station.times("read") == [10m] and Station.saves() == [ending]
}

test "a result has its pass's latest times, though the handler began before they changed" {
  next = heron([(1, 1, 9)])
  _ = run_ack(usual(), [(11m, next)], _ => work_for(5m))
  expect Station.saved().map(result => result.pass) == next.passes
}

test "without new schedules, a handler still has a deadline, even if it starts at once" {
  _ = tasks.sleep(each(0m, 10m))
  _ = run_ack(heron([(1, 0, 10)], until: 20m), [], _ => Station.note("{tasks.deadline_left()}"))
  expect Station.times("{10m - 200ms}") == [10m]
}

fn note_chunks(arrival: Arrival) { Station.note("sees {arrival.files[0].received}") }

test "if a pass now closes later, its handler is canceled, and then gets files that are read again" {
  next = heron([(1, 0, 15), (2, 90, 100)])
  report = postpass.run(
    usual(),
    read_files,
    on_result: result => Station.save(result),
    register: handlers => {
      handlers.add("heron", "ack", arrival => {
        note_chunks(arrival)
        work_for(5m)
      })

      handlers.add("heron", "log", _ => Station.note("log"))
    },
    new_schedules: schedules => give_in_turn(schedules, [(12m, next)]),
  )

  expect Station.times("read") == [10m, 15m, 100m] and Station.times("canceled") == [12m]
  expect Station.times("sees [0..2]") == [10m] and Station.times("sees [0..5]") == [15m, 100m]
  expect Station.times("log") == [10m, 100m]
    and Station.saves() == [
      "10m 1 log succeeded 1",
      "12m 1 ack unfinished 1",
      "20m 1 ack succeeded 2",
      "100m 2 log succeeded 1",
      "105m 2 ack succeeded 1",
    ]
  expect report.passes.map(entry => entry.pass) == next.passes
}

test "files aren't read again if no handler is owed, or the pass closed before the read began" {
  later = each(
    [(12m, heron([(1, 0, 9)]))].list(),
    [(12m, heron([(1, 0, 15)])), (13m, heron([(1, 0, 10)]))].list(),
    [(21m, heron([(1, 0, 25)]))].list(),
  )

  report = run_ack(usual(), later, _ => if fake_elapsed() < 20m { fail Refused {} })
  expect Station.times("read") == [10m] and report.results()[0].outcome is :succeeded
}

test "a handler that's left running keeps its files, and its retry gets the new ones" {
  _ = run_ack(usual(), [(16m, heron([(1, 0, 15)]))], arrival => {
    work_for(10m)
    note_chunks(arrival)
    if fake_elapsed() <= 20m { fail Refused {} }
  })

  expect Station.times("read") == [10m, 16m] and Station.times("canceled").is_empty()
  expect Station.times("sees [0..2]") == [20m] and Station.times("sees [0..5]") == [30m + 30s]
}

test "a read that's left running is made again if it began before the pass's new close" {
  _ = postpass.run(
    usual(),
    pass => {
      files = read_files(pass)
      work_for(5m)
      files
    },
    register: handlers => handlers.add("heron", "ack", note_chunks),
    new_schedules: schedules => give_in_turn(schedules, [(12m, heron([(1, 0, 11)]))]),
  )

  expect Station.times("read") == [10m, 15m] and Station.times("canceled").is_empty()
  expect Station.times("sees [0..2]").is_empty() and Station.times("sees [0..5]") == [20m]
}

test "a second read that fails holds up retries, and is given up once no handler is owed" {
  (does_work, ending, returns_at) = each(
    (true, "succeeded after 1 attempt", 20m + 10s),
    (false, "expired after 1 attempt (last failure: its files couldn't be read: Refused)", 30m),
  )

  report = postpass.run(
    usual(),
    pass => if fake_elapsed() > 10m { fail Refused {} } else { read_files(pass) },
    register: handlers => handlers.add("heron", "ack", _ => {
      work_for(10m + 10s)
      if not does_work { fail Refused {} }
    }),
    earlier: [
      HandlerResult {
        pass: usual().passes[1],
        name: "ack",
        outcome: :succeeded,
        attempts: 1,
        last_failure: none,
      },
    ],
    new_schedules: schedules => give_in_turn(schedules, [(12m, heron([(1, 0, 11), (2, 30, 40)]))]),
  )

  expect "{report.results()[0]}" == "ack: {ending}" and fake_elapsed() == returns_at
  expect (report.passes[0].read_failure is none) == does_work
}
