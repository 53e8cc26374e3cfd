// A run is given new schedules as it goes on.

import postpass { File, Pass, Report, Schedule, fake_elapsed, fake_schedule_with_ids, fake_time }
import tasks
import ./station {
  Records, Refused, Station, ack_result, first_result, give_in_turn, heron, no_files, note_chunks,
  photo, run_ack, save_summaries, summaries, usual, wait_until, work_for,
}

with postpass, Station = Records.new()

test "a failing handler of a pass that's left out is retried until its new window ends" {
  next = heron([(2, 30m, 40m)], until: 35m)
  report = run_ack(usual(), [(20m + 10s, next)], ack: _ => fail Refused {})
  expect Station.times("ack") == List.filled_by(40, at => 10m + at * 30s)
  expect Station.times("read") == [10m] and fake_elapsed() == 35m
  expect summaries(report) == ["1 ack expired 40", "2 ack unfinished 0"]
  expect Station.saved().size == 41 and save_summaries().last() == "30m 1 ack expired 40"
}

test "after a schedule's end, the run waits for the next, and then carries on what's owed" {
  (time, more_tries, ending) = each(
    (30m, [30m, 100m].list(), "30m 1 ack succeeded 5"),
    (95m, [100m].list(), "95m 1 ack expired 4"),
  )

  first = heron([(1, 0m, 10m)], until: 12m)
  _ = run_ack(first, [(time, usual())], ack: _ => if fake_elapsed() < 20m { fail Refused {} })
  expect Station.times("ack") == List.filled_by(4, at => 10m + at * 30s) + more_tries
  expect Station.times("read") == [10m, 100m]
  expect save_summaries()[4..] == [ending, "100m 2 ack succeeded 1"]
}

test "a schedule that overlaps a kept pass is refused, and a later one is still taken" {
  later = [(20m, heron([(7, 5m, 12m)])), (110m, heron([(3, 180m, 190m)]))]
  report = run_ack(usual(), later, may_refuse: true)
  expect Station.times("heron pass 7 opens before heron pass 1 has closed") == [20m]
  expect Station.times("ack") == [10m, 100m, 190m]
  expect report.passes.map(entry => entry.pass.id) == [1, 2, 3]
}

test "an earlier result counts once a schedule brings its pass in, and a cancel ends the wait" {
  _ = tasks.sleep(105m)
  report = tasks.limit_waits(
    195m,
    () => postpass.run(
      heron([(3, 180m, 190m)]),
      no_files,
      earlier: [ack_result(2, :succeeded, 1)],
      on_result: result => Station.save(result),
      register: handlers => handlers.add("heron", "ack", _ => Station.note("ack")),
      new_schedules: schedules => {
        give_in_turn(schedules, [(110m, heron([(2, 90m, 100m), (3, 180m, 190m)]))])
        _ = tasks.sleep(forever)
      },
    ),
  )

  expect Station.times("ack") == [190m] and save_summaries() == ["190m 3 ack succeeded 1"]
  expect summaries(report) == ["2 ack succeeded 1", "3 ack succeeded 1"] and fake_elapsed() == 300m
}

test "a success still counts for a pass that's moved, dropped and brought back" {
  later = [(20m, heron([(1, 50m, 60m)])), (30m, heron([])), (40m, heron([(1, 50m, 60m)]))]
  (given, reported) = each((2, 0), (3, 1))
  report = run_ack(usual(), later[..given])
  expect Station.times("ack") == [10m] and save_summaries() == ["10m 1 ack succeeded 1"]
  expect report.passes.size == reported and fake_elapsed() == later[given - 1].0
}

test "a pass that's left out while it's open is kept, and still keeps handlers out" {
  _ = run_ack(usual(), [(95m, heron([(1, 0m, 10m)]))], ack: _ => if fake_elapsed() < 90m {
    fail Refused {}
  })

  expect Station.times("ack").last_items(2) == [89m + 30s, 100m]
}

test "a handler that's owed as the schedule ends stays unfinished if no other comes" {
  report = postpass.run(
    heron([(1, 0m, 10m), (2, 90m, 100m)], until: 11m),
    no_files,
    register: handlers => handlers.add("heron", "ack", _ => fail Refused {}),
    new_schedules: _ => { _ = wait_until(95m) },
  )

  expect summaries(report) == ["1 ack unfinished 2", "2 ack unfinished 0"] and fake_elapsed() == 95m
}

fn mistaken() -> Schedule { heron([(1, 0m, 10m), (2, 10m, 20m), (3, 180m, 190m)]) }

test "a new schedule undoes an untried expiry, and drops a pass that hasn't opened" {
  report = run_ack(mistaken(), [(15m, heron([(2, 90m, 100m)]))])
  expect Station.times("ack") == [15m, 100m] and fake_elapsed() == 100m
  expect save_summaries()
    == ["10m 1 ack expired 0", "15m 1 ack succeeded 1", "100m 2 ack succeeded 1"]
  expect summaries(report) == ["1 ack succeeded 1", "2 ack succeeded 1"]
}

test "an expiry stands, and isn't handed over again, if the next pass has still opened" {
  report = run_ack(mistaken(), [(15m, heron([(1, 1m, 9m), (2, 15m, 20m)]))])
  expect save_summaries() == ["10m 1 ack expired 0", "20m 2 ack succeeded 1"]
  expect summaries(report)[0] == "1 ack expired 0"
    and report.results()[0].pass.opens == fake_time(1m)
}

test "an expiry after an attempt stands, whatever a new schedule says" {
  first = heron([(1, 0m, 10m), (2, 11m, 20m)])
  report =
    run_ack(first, [(15m, usual())], ack: arrival => if arrival.pass.id == 1 { fail Refused {} })
  expect summaries(report) == ["1 ack expired 2", "2 ack succeeded 1"]
}

test "an earlier untried expiry is judged by the schedule that brings its pass in" {
  (time, ending, saves) = each((15m, "1 ack succeeded 1", 2), (95m, "1 ack expired 0", 1))
  report = run_ack(heron([]), [(time, usual())], earlier: [ack_result(1, :expired, 0)])
  expect summaries(report)[0] == ending and Station.saved().size == saves
}

test "a handler that's owed afresh waits out no failed read, and has no last failure" {
  report = run_ack(
    heron([(1, 0m, 10m), (2, 12m, 20m)]),
    [(15m, usual())],
    spacing: 1h,
    read: pass => if fake_elapsed() < 15m { fail Refused {} } else { no_files(pass) },
  )

  expect Station.times("ack") == [15m, 100m] and report.passes[0].read_failure is none
  expect first_result(report) == "ack: succeeded after 1 attempt"
}

// Pass 1 expires at 10 and at 13, and is owed afresh at 12 and at 15. Each save takes 100 minutes.
fn run_with_slow_saves(fails_until: Duration) -> Report {
  later = [
    (12m, heron([(1, 0m, 13m), (2, 13m, 20m)])),
    (15m, heron([(1, 0m, 13m), (2, 900m, 910m)], 1000m)),
  ]
  postpass.run(
    mistaken(),
    no_files,
    on_result: result => if result.pass.id == 1 {
      Station.save(result)
      _ = tasks.sleep(100m)
    },
    register: handlers => handlers.add("heron", "ack", _ => {
      Station.note("ack")
      if fake_elapsed() < fails_until { fail Refused {} }
    }),
    new_schedules: schedules => give_in_turn(schedules, later),
  )
}

test "a slow save of an expiry costs no turn, and later results wait in line behind it" {
  _ = run_with_slow_saves(fails_until: 16m)
  expect Station.times("ack") == [15m, 310m, 910m]
  expect save_summaries() == [
    "10m 1 ack expired 0",
    "110m 1 ack expired 0",
    "210m 1 ack unfinished 1",
    "310m 1 ack succeeded 2",
  ]
}

test "results that are waiting in line are handed over in order after a cancel" {
  _ = tasks.limit_waits(20m, () => run_with_slow_saves(fails_until: 0m))
  expect save_summaries() == ["10m 1 ack expired 0", "20m 1 ack expired 0", "20m 1 ack succeeded 1"]
}

test "moving one satellite's pass doesn't disturb another's handler" {
  first = fake_schedule_with_ids(
    [("heron", 1, 0m, 10m), ("tern", 1, 0m, 10m), ("heron", 2, 90m, 100m)],
    until: 240m,
  )
  report = postpass.run(
    first,
    no_files,
    on_result: result => Station.save(result),
    register: handlers => {
      handlers.add("heron", "ack", _ => Station.note("ack"))
      handlers.add("tern", "archive", _ => {
        Station.note("archive")
        work_for(30m)
      })
    },
    new_schedules: schedules => give_in_turn(schedules, [
      (20m, heron([(2, 88m, 98m), (3, 180m, 190m)])),
    ]),
  )

  expect Station.times("archive") == [10m] and Station.times("ack") == [10m, 98m, 190m]
  expect summaries(report)
    == ["1 ack succeeded 1", "1 archive succeeded 1", "2 ack succeeded 1", "3 ack succeeded 1"]
  expect Station.saved() == report.results() and save_summaries()[1] == "40m 1 archive succeeded 1"
  expect report.passes.size == 4 and fake_elapsed() == 190m
}

test "a running handler's cancel moves with the end of its window, later or earlier" {
  (opens, cancels, ending) = each(
    (120m, List<Duration>(), "110m 1 ack succeeded 1"),
    (60m, [60m - 200ms].list(), "60m 1 ack expired 1"),
    (45m, [50m].list(), "50m 1 ack expired 1"),
  )

  next = heron([(1, 0m, 10m), (2, opens, opens + 10m)])
  _ = run_ack(usual(), [(50m, next)], ack: arrival => if arrival.pass.id == 1 { work_for(100m) })
  expect Station.times("ack") == [10m, opens + 10m] and Station.times("canceled") == cancels
  expect save_summaries().filter(line => not line.contains("unfinished"))
    == [ending, "{opens / 1m + 10}m 2 ack succeeded 1"]
}

test "a running handler outlives the end of its schedule if the next one comes in time" {
  later = [(11m, heron([], until: 30m)), (29m, heron([], until: 50m))]
  report = run_ack(heron([(1, 0m, 10m)], until: 12m), later, ack: _ => work_for(30m))
  expect summaries(report) == ["1 ack succeeded 1"] and fake_elapsed() == 40m
}

test "a handler that returns after a new schedule has canceled it is expired or cut short" {
  (next, ending) = each(
    (heron([(2, 50m, 60m)], until: 55m), "50m 1 ack expired 1"),
    (heron([], until: 50m), "50m 1 ack cut_short 1"),
    (heron([(1, 0m, 51m)]), "50m 1 ack cut_short 1"),
  )

  _ = run_ack(usual(), [(50m, next)], ack: _ => { _ = tasks.sleep(1h) })
  expect save_summaries() == [ending] and Station.times("ack") == [10m]
  expect fake_elapsed() == if next.until == fake_time(55m) { 55m } else { 50m }
}

test "a handler that fails after a new schedule has canceled it is still owed, with its spacing" {
  later = [(50m, heron([], until: 40m)), (50m + 10s, heron([]))]
  report = run_ack(usual(), later, ack: _ => work_for(1h))
  expect Station.times("canceled") == [50m] and Station.times("ack") == [10m, 50m + 30s]
  expect summaries(report) == ["1 ack succeeded 2"]
}

test "a handler is canceled at once if its window now ends in under 200 ms" {
  next = heron([(2, 50m, 60m)], until: 55m)
  (given, canceled) = each((50m - 201ms, 50m - 200ms), (50m - 150ms, 50m - 150ms))
  _ = run_ack(usual(), [(given, next)], ack: _ => work_for(1h))
  expect Station.times("canceled") == [canceled]
}

test "a running read follows its window too, and isn't repeated" {
  (next, ending) = each(
    (heron([(2, 200m, 210m)], until: 205m), "110m 1 ack succeeded 1"),
    (heron([(2, 60m, 70m)], until: 65m), "60m 1 ack expired 0"),
  )

  _ = run_ack(usual(), [(50m, next)], read: pass => {
    work_for(100m)
    no_files(pass)
  })

  expect Station.times("read") == [10m] and save_summaries() == [ending]
}

test "a result has its pass's latest times, though the handler began before they changed" {
  next = heron([(1, 1m, 9m)])
  _ = run_ack(usual(), [(11m, next)], ack: _ => work_for(5m))
  expect Station.saved().map(result => result.pass) == next.passes
}

test "without new schedules, a handler still has a deadline, even if it starts at once" {
  _ = tasks.sleep(each(0m, 10m))
  _ = run_ack(
    heron([(1, 0m, 10m)], until: 20m),
    [],
    ack: _ => Station.note("{tasks.deadline_left()}"),
  )
  expect Station.times("{10m - 200ms}") == [10m]
}

// The file has two chunks until minute 15, and then all five.
fn read_photo(_pass: Pass) -> List<File> { photo("##...", whole_at: 15m) }

test "if a pass now closes later, its handler is canceled, and then gets files that are read again" {
  next = heron([(1, 0m, 15m), (2, 90m, 100m)])
  report = postpass.run(
    usual(),
    pass => {
      Station.note("read")
      read_photo(pass)
    },
    on_result: result => Station.save(result),
    register: handlers => {
      handlers.add("heron", "ack", arrival => {
        note_chunks(arrival)
        work_for(5m)
      })

      handlers.add("heron", "log", _ => Station.note("log"))
    },
    new_schedules: schedules => give_in_turn(schedules, [(12m, next)]),
  )

  expect Station.times("read") == [10m, 15m, 100m] and Station.times("canceled") == [12m]
  expect Station.times("has [0..2], lacks [2..5]") == [10m]
    and Station.times("has [0..5], lacks []") == [15m, 100m]
  expect Station.times("log") == [10m, 100m]
    and save_summaries() == [
      "10m 1 log succeeded 1",
      "12m 1 ack unfinished 1",
      "20m 1 ack succeeded 2",
      "100m 2 log succeeded 1",
      "105m 2 ack succeeded 1",
    ]
  expect report.passes.map(entry => entry.pass) == next.passes
}

test "files aren't read again if no handler is owed, or the pass closed before the read began" {
  later = each(
    [(12m, heron([(1, 0m, 9m)]))].list(),
    [(12m, heron([(1, 0m, 15m)])), (13m, heron([(1, 0m, 10m)]))].list(),
    [(21m, heron([(1, 0m, 25m)]))].list(),
  )

  report = run_ack(usual(), later, ack: _ => if fake_elapsed() < 20m { fail Refused {} })
  expect Station.times("read") == [10m] and report.results()[0].outcome is :succeeded
}

test "a handler that's left running keeps its files, and its retry gets the new ones" {
  _ = run_ack(usual(), [(16m, heron([(1, 0m, 15m)]))], read: read_photo, ack: arrival => {
    work_for(10m)
    note_chunks(arrival)
    if fake_elapsed() <= 20m { fail Refused {} }
  })

  expect Station.times("read") == [10m, 16m] and Station.times("canceled").is_empty()
  expect Station.times("has [0..2], lacks [2..5]") == [20m]
    and Station.times("has [0..5], lacks []") == [30m + 30s]
}

test "a read that's left running is made again if it began before the pass's new close" {
  _ = run_ack(
    usual(),
    [(12m, heron([(1, 0m, 11m)]))],
    read: pass => {
      files = read_photo(pass)
      work_for(5m)
      files
    },
    ack: note_chunks,
  )

  expect Station.times("read") == [10m, 15m] and Station.times("canceled").is_empty()
  expect Station.times("has [0..2], lacks [2..5]").is_empty()
    and Station.times("has [0..5], lacks []") == [20m]
}

test "a second read that fails holds up retries, and is given up once no handler is owed" {
  (does_work, ending, returns_at) = each(
    (true, "succeeded after 1 attempt", 20m + 10s),
    (false, "expired after 1 attempt (last failure: its files couldn't be read: Refused)", 30m),
  )

  report = run_ack(
    usual(),
    [(12m, heron([(1, 0m, 11m), (2, 30m, 40m)]))],
    earlier: [ack_result(2, :succeeded, 1)],
    read: asked => if fake_elapsed() > 10m { fail Refused {} } else { no_files(asked) },
    ack: _ => {
      work_for(10m + 10s)
      if not does_work { fail Refused {} }
    },
  )

  expect first_result(report) == "ack: {ending}" and fake_elapsed() == returns_at
  expect (report.passes[0].read_failure is none) == does_work
}

test "a running handler is cut short if the next schedule only comes as this one ends" {
  (given, outcome, ends) = each((19m + 59s, "succeeded", 25m), (20m, "cut_short", 20m - 200ms))
  first = heron([(1, 0m, 10m), (2, 90m, 100m)], until: 20m)
  report = run_ack(first, [(given, usual())], ack: _ => { _ = tasks.sleep(15m) })
  expect summaries(report)[0] == "1 ack {outcome} 1" and Station.saves()[0].at == ends
  expect Station.times("ack") == [10m, 100m]
}

test "a pass is skipped if it's given the id of one that its handler is done with" {
  (next, starts) = each(
    (heron([(1, 90m, 100m), (2, 180m, 190m)]), [10m, 190m].list()),
    (heron([(2, 90m, 100m), (3, 180m, 190m)]), [10m, 100m, 190m].list()),
  )

  report = run_ack(usual(), [(20m, next)])
  expect Station.times("ack") == starts
  expect report.results().all(result => result.outcome is :succeeded)
}
