// The fakes, registering handlers, and the report. tests/ has a file for each of a run's other
// rules.

import json
import tasks
import ./tests/station {
  DiskOffline, Records, Refused, Station, ack_result, add_steady_and_flaky, heron, no_files,
  regular_passes, results_in, run_ack, short_window, usual,
}

with postpass, Station = Records.new()

test "the fake schedule is timed by the fake clock" {
  made = fake_schedule([("heron", 90m, 100m), ("heron", 0m, 10m)], until: 3h)
  expect made.passes.map(pass => (pass.id, pass.opens - Clock.now())) == [(2, 0m), (1, 90m)]
  expect made.until == fake_time(3h)

  _ = Timer.sleep(90m)
  expect fake_elapsed() == 90m and Clock.now() == made.passes[1].opens
}

test "a fake file has the chunks that are drawn" {
  file = fake_file("photo", "##..#....##")
  expect "{file.chunk_count} {file.received} {file.missing}"
    == "11 [0..2, 4..5, 9..11] [2..4, 5..9]"
}

test "each satellite's handlers run after its own passes, against what arrived" {
  plan = fake_schedule([("heron", 0m, 10m), ("tern", 5m, 15m), ("heron", 30m, 40m)], until: 1h)
  _ = run(plan, pass => [fake_file("{pass}", "##.#")], register: added => {
    added.add("heron", "acknowledge", arrival => {
      for file in arrival.files { Station.note("got {file.received} of {file.name}") }
    })

    added.add("tern", "resend", arrival => {
      for file in arrival.files { Station.note("lost {file.missing} of {file.name}") }
    })

    added.add("gull", "acknowledge", _ => Station.note("gull has no passes"))
  })

  expect Station.journal() == [
    "10m got [0..2, 3..4] of heron pass 1",
    "15m lost [2..3] of tern pass 2",
    "40m got [0..2, 3..4] of heron pass 3",
  ]
}

test "the report lists each pass, with its handlers' outcomes" {
  plan = fake_schedule([("heron", 0m, 10m), ("tern", 5m, 15m), ("heron", 30m, 40m)], until: 50m)
  made = run(plan, no_files, spacing: 5m, register: added => {
    added.add("heron", "resend", _ => fail Refused {})
    added.add("heron", "acknowledge", _ => if fake_elapsed() < 20m { fail DiskOffline {} })
  })

  expect "{made}" == """
    heron pass 1, 2027-01-15T08:00:00.000Z to 2027-01-15T08:10:00.000Z
      resend: expired after 4 attempts (last failure: Refused)
      acknowledge: succeeded after 3 attempts (last failure: DiskOffline)
    tern pass 2, 2027-01-15T08:05:00.000Z to 2027-01-15T08:15:00.000Z
      no handlers
    heron pass 3, 2027-01-15T08:30:00.000Z to 2027-01-15T08:40:00.000Z
      resend: unfinished after 2 attempts (last failure: Refused)
      acknowledge: succeeded after 1 attempt
    """
}

test "passes that open together are reported in the order of their satellites' first passes" {
  plan = fake_schedule([("heron", 0m, 10m), ("tern", 30m, 40m), ("heron", 30m, 40m)], until: 1h)
  expect run(plan, no_files, register: _ => {}).passes.map(entry => entry.pass.id) == [1, 3, 2]
}

test "a handler that hangs holds up neither the others nor the next pass's" {
  _ = run(short_window(), no_files, register: added => {
    added.add("heron", "hang", _ => { _ = tasks.sleep(forever) })
    added.add("heron", "note", arrival => Station.note("{arrival.pass}"))
  })

  expect Station.journal() == ["10m heron pass 1", "40m heron pass 2"]
}

test "the spacing is 30 s unless it's given" {
  plan = heron([(1, 0m, 10m)], until: 11m + 1s)
  _ = run(plan, no_files, register: added => added.add("heron", "resend", _ => {
    Station.note("and {(fake_elapsed() / 1ms) % 60_000} ms")
    fail Refused {}
  }))

  expect Station.journal() == ["10m and 0 ms", "10m and 30000 ms", "11m and 0 ms"]
}

test "a late start expires what it missed, and runs what's still due" {
  _ = tasks.sleep(45m)
  made = run(short_window(), no_files, register: added => added.add("heron", "note", _ => {}))
  expect results_in(made) == [
    "heron pass 1 note: expired after 0 attempts",
    "heron pass 2 note: succeeded after 1 attempt",
  ]
}

test "a cancel returns the report so far" {
  made = tasks.limit_waits(20m, () => {
    run(short_window(), no_files, register: added => added.add("heron", "note", _ => {}))
  })

  expect fake_elapsed() == 20m
  expect results_in(made) == [
    "heron pass 1 note: succeeded after 1 attempt",
    "heron pass 2 note: unfinished after 0 attempts",
  ]
}

test "a handler can't be added twice" {
  expect run(short_window(), no_files, register: added => {
    for _ in 0..2 { added.add("heron", "note", _ => Station.note("ran")) }
  }) fails RepeatedHandler { satellite: "heron", name: "note" }

  expect Station.journal().is_empty()
}

test "however many satellites are waiting or retrying, each one's handler starts on time" {
  passes = List.filled_by(300, at => ("sat{at}", 0m, 10m))
  _ = run(
    fake_schedule(passes, until: 11m),
    no_files,
    register: added => for at in 0..300 {
      added.add("sat{at}", "hang", _ => {
        Station.note("started")
        _ = tasks.sleep(forever)
      })
    },
  )

  expect Station.journal().count(event => event == "10m started") == 300
}

test "a run that's already canceled starts nothing, and leaves its handlers owed" {
  _ = tasks.sleep(15m)
  made = tasks.limit_waits(0s, () => run(short_window(), no_files, register: add_steady_and_flaky))
  expect Station.journal().is_empty() and made.results().size == 4
  expect made.results().all(result => result.outcome is :unfinished and result.attempts == 0)
}

// If every future pass watched the clock, this would take minutes.
test "two months of passes go by quickly on a fake clock" {
  _ = run_ack(regular_passes(1000, until: 1000 * 90m))
  expect Station.times("ack") == List.filled_by(1000, at => at * 90m + 10m)
}

test "a saved result is this line of JSON, and reads back the same" {
  result = ack_result(1, :unfinished, 10, Failure { at: fake_time(89m + 30s), reason: "Refused" })
  line = `{"pass":{"satellite":"heron","id":1,"opens":"2027-01-15T08:00:00.000Z",`
    + `"closes":"2027-01-15T08:10:00.000Z"},"name":"ack","outcome":"unfinished","attempts":10,`
    + `"last_failure":{"at":"2027-01-15T09:29:30.000Z","reason":"Refused"}}`

  expect json.encode(result) == line and json.decode<HandlerResult>(line) == result
}

test "a handler never runs for a satellite whose name only differs in case" {
  made =
    run(usual(), no_files, register: added => added.add("Heron", "ack", _ => Station.note("ack")))
  expect Station.journal().is_empty() and made.results().is_empty() and made.passes.size == 2
}
