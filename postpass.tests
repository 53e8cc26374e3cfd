import json
import tasks
import ./tests/station { Records, Station, regular_passes, run_ack }

port Journal {
  note(event: Str)
}

shared type TimedJournal { events: List<Text> = [] }

TimedJournal is Journal {
  fn note(edit self, event: Str) { @events.push("{fake_elapsed() / 1m}m {event}") }
}

shared port Saved = SavedResults { add, all }
type SavedResults { results: List<HandlerResult> = [] }

fn SavedResults.add(edit self, take result: HandlerResult) { @results.push(result) }
fn SavedResults.all(self) -> List<HandlerResult> { @results }

with postpass, Station = Records.new(), Journal = TimedJournal {}, Saved = SavedResults {}

type Trouble = radio_busy | disk_busy

fn no_files(_pass: Pass) -> List<File> { [] }

fn unreadable(_pass: Pass) -> List<File> { fail Trouble.disk_busy }

fn two_heron_passes() -> Schedule {
  fake_schedule([("heron", 0m, 10m), ("heron", 30m, 40m)], until: 55m)
}

fn results_in(made: Report) -> List<Text> { made.results().map(result => "{result.pass} {result}") }

test "the fake schedule is timed by the fake clock" {
  made = fake_schedule([("heron", 90m, 100m), ("heron", 0m, 10m)], until: 3h)
  expect made.passes.map(pass => (pass.id, pass.opens - Clock.now())) == [(2, 0m), (1, 90m)]
  expect made.until == fake_time(3h)

  _ = Timer.sleep(90m)
  expect fake_elapsed() == 90m and Clock.now() == made.passes[1].opens
}

test "a fake file has the chunks that are drawn" {
  file = fake_file("photo", "##..#....##")
  expect "{file.chunk_count} {file.received} {file.missing}"
    == "11 [0..2, 4..5, 9..11] [2..4, 5..9]"
}

test "each satellite's handlers run after its own passes, against what arrived" {
  plan = fake_schedule([("heron", 0m, 10m), ("tern", 5m, 15m), ("heron", 30m, 40m)], until: 1h)
  _ = run(plan, pass => [fake_file("{pass}", "##.#")], register: added => {
    added.add("heron", "acknowledge", arrival => {
      for file in arrival.files { Journal.note("got {file.received} of {file.name}") }
    })

    added.add("tern", "resend", arrival => {
      for file in arrival.files { Journal.note("lost {file.missing} of {file.name}") }
    })

    added.add("gull", "acknowledge", _ => Journal.note("gull has no passes"))
  })

  expect Journal.events == [
    "10m got [0..2, 3..4] of heron pass 1",
    "15m lost [2..3] of tern pass 2",
    "40m got [0..2, 3..4] of heron pass 3",
  ]
}

test "the report lists each pass, with its handlers' outcomes" {
  plan = fake_schedule([("heron", 0m, 10m), ("tern", 5m, 15m), ("heron", 30m, 40m)], until: 50m)
  made = run(plan, no_files, spacing: 5m, register: added => {
    added.add("heron", "resend", _ => fail Trouble.radio_busy)
    added.add("heron", "acknowledge", _ => if fake_elapsed() < 20m { fail Trouble.disk_busy })
  })

  expect "{made}" == """
    heron pass 1, 2027-01-15T08:00:00.000Z to 2027-01-15T08:10:00.000Z
      resend: expired after 4 attempts (last failure: radio_busy)
      acknowledge: succeeded after 3 attempts (last failure: disk_busy)
    tern pass 2, 2027-01-15T08:05:00.000Z to 2027-01-15T08:15:00.000Z
      no handlers
    heron pass 3, 2027-01-15T08:30:00.000Z to 2027-01-15T08:40:00.000Z
      resend: unfinished after 2 attempts (last failure: radio_busy)
      acknowledge: succeeded after 1 attempt
    """
}

test "passes that open together are reported in the order of their satellites' first passes" {
  plan = fake_schedule([("heron", 0m, 10m), ("tern", 30m, 40m), ("heron", 30m, 40m)], until: 1h)
  expect run(plan, no_files, register: _ => {}).passes.map(entry => entry.pass.id) == [1, 3, 2]
}

test "a handler that hangs holds up neither the others nor the next pass's" {
  _ = run(two_heron_passes(), no_files, register: added => {
    added.add("heron", "hang", _ => { _ = tasks.sleep(forever) })
    added.add("heron", "note", arrival => Journal.note("{arrival.pass}"))
  })

  expect Journal.events == ["10m heron pass 1", "40m heron pass 2"]
}

test "reading the files is retried, and no handler runs without them" {
  made = run(
    two_heron_passes(),
    _ => if fake_elapsed() < 41m { fail Trouble.disk_busy } else { List<File>() },
    register: added => added.add("heron", "note", arrival => Journal.note("{arrival.pass}")),
  )

  expect Journal.events == ["41m heron pass 2"]
  expect made.passes.map(entry => entry.read_failure?.reason else "") == ["disk_busy", ""]
  expect "{made}".contains(
    "its files couldn't be read: disk_busy\n  note: expired after 0 attempts"
  )
}

fn read_slowly_and_fail(_pass: Pass) -> List<File> {
  Journal.note("read")
  _ = tasks.sleep(1m)
  fail Trouble.disk_busy
}

test "a failed read waits for the spacing, as a handler does" {
  plan = fake_schedule([("heron", 0m, 10m)], until: 30m)
  _ = run(plan, read_slowly_and_fail, spacing: 7m, register: add_steady_and_flaky)
  expect Journal.events == ["10m read", "18m read", "26m read"]
}

test "the spacing is 30 s unless it's given" {
  plan = fake_schedule([("heron", 0m, 10m)], until: 11m + 1s)
  _ = run(plan, no_files, register: added => added.add("heron", "resend", _ => {
    Journal.note("and {(fake_elapsed() / 1ms) % 60_000} ms")
    fail Trouble.radio_busy
  }))

  expect Journal.events == ["10m and 0 ms", "10m and 30000 ms", "11m and 0 ms"]
}

test "a late start expires what it missed, and runs what's still due" {
  _ = tasks.sleep(45m)
  made = run(two_heron_passes(), no_files, register: added => added.add("heron", "note", _ => {}))
  expect results_in(made) == [
    "heron pass 1 note: expired after 0 attempts",
    "heron pass 2 note: succeeded after 1 attempt",
  ]
}

test "a cancel returns the report so far" {
  made = tasks.limit_waits(20m, () => {
    run(two_heron_passes(), no_files, register: added => added.add("heron", "note", _ => {}))
  })

  expect fake_elapsed() == 20m
  expect results_in(made) == [
    "heron pass 1 note: succeeded after 1 attempt",
    "heron pass 2 note: unfinished after 0 attempts",
  ]
}

test "a handler can't be added twice" {
  expect run(two_heron_passes(), no_files, register: added => {
    for _ in 0..2 { added.add("heron", "note", _ => Journal.note("ran")) }
  }) fails RepeatedHandler { satellite: "heron", name: "note" }

  expect Journal.events.is_empty()
}

fn add_steady_and_flaky(edit added: Handlers) {
  added.add("heron", "steady", _ => Journal.note("steady"))
  added.add("heron", "flaky", _ => {
    Journal.note("flaky")
    if fake_elapsed() < 20m { fail Trouble.radio_busy }
  })
}

test "a new schedule carries on where the last one ended, even if a pass's times were corrected" {
  plan = fake_schedule([("heron", 0m, 10m)], until: 17m)
  first = run(plan, no_files, spacing: 5m, register: add_steady_and_flaky)
  earlier = json.decode<Report>(json.encode(first)).results()

  corrected = fake_schedule([("heron", 1m, 11m), ("heron", 30m, 40m)], until: 1h)
  second = run(corrected, no_files, spacing: 5m, earlier: earlier, register: add_steady_and_flaky)
  expect Journal.events.sorted()
    == ["10m flaky", "10m steady", "15m flaky", "20m flaky", "40m flaky", "40m steady"]
  expect results_in(second)[..2] == [
    "heron pass 1 steady: succeeded after 1 attempt",
    "heron pass 1 flaky: succeeded after 3 attempts (last failure: radio_busy)",
  ]
}

test "a second run reads nothing and repeats nothing, whatever order the results come in" {
  plan = fake_schedule([("heron", 0m, 10m)], until: 1h)
  stale = tasks.limit_waits(15m, () => run(plan, no_files, register: add_steady_and_flaky))
  done = run(plan, no_files, earlier: stale.results(), register: add_steady_and_flaky)
  events = Journal.events

  again = run(
    plan,
    _ => {
      Journal.note("read")
      List<File>()
    },
    earlier: each(stale.results() + done.results(), done.results() + stale.results()),
    on_result: result => Journal.note("{result}"),
    register: add_steady_and_flaky,
  )

  expect again == done and Journal.events == events
}

test "each result is handed over as soon as it's known, and can be saved after a cancel" {
  save = 2s
  _ = tasks.limit_waits(
    40m + 1s,
    () => run(
      two_heron_passes(),
      no_files,
      spacing: 8m,
      on_result: result => if tasks.sleep(save) is :woke {
        Journal.note("{result.name} {result.outcome}")
      },
      register: added => {
        added.add("heron", "steady", _ => {})
        added.add("heron", "broken", _ => if fake_elapsed() < 30m { fail Trouble.radio_busy })
      },
    ),
  )

  expect Journal.events.sorted() == [
    "10m broken unfinished",
    "10m steady succeeded",
    "18m broken unfinished",
    "26m broken unfinished",
    "30m broken expired",
    "40m broken succeeded",
    "40m steady succeeded",
  ]
}

test "a retry waits for its failure to be saved, but never starts during the next pass" {
  (save, tries) =
    each((4m, "10m flaky, 15m flaky, 20m flaky"), (12m, "10m flaky, 22m flaky"), (21m, "10m flaky"))

  _ = run(
    fake_schedule([("heron", 0m, 10m), ("heron", 30m, 40m)], until: 35m),
    no_files,
    spacing: 5m,
    on_result: _ => { _ = tasks.sleep(save) },
    register: add_steady_and_flaky,
  )

  expect Journal.events.filter(event => event.ends_with("flaky")).join(", ") == tries
}

test "after a cancel, a read that was cut short is repeated, and a handler isn't" {
  plan = fake_schedule([("heron", 0m, 10m)], until: 1h)
  var earlier = List<HandlerResult>()
  for _ in 0..3 {
    so_far = earlier
    earlier = tasks
      .limit_waits(
        if fake_elapsed() == 0s { 11m } else { 3m },
        () => run(
          plan,
          _ => {
            Journal.note("read")
            _ = tasks.sleep(2m)
            List<File>()
          },
          earlier: so_far,
          register: added => added.add("heron", "slow", _ => {
            Journal.note("slow")
            _ = tasks.sleep(2m)
          }),
        ),
      )
      .results()
  }

  expect Journal.events == ["10m read", "11m read", "13m slow"]
  expect earlier.map(result => result.outcome) == [:cut_short]
}

test "a success skips no handler of another satellite, even with the same pass id and name" {
  heron = Pass { satellite: "heron", id: 1, opens: fake_time(0m), closes: fake_time(10m) }
  tern = Pass { satellite: "tern", id: 1, opens: fake_time(20m), closes: fake_time(30m) }
  var earlier = List<HandlerResult>()
  for until in [15m, 1h] {
    plan = Schedule.new([heron, tern], fake_time(until))
    earlier = run(plan, no_files, earlier: earlier, register: added => {
      for satellite in ["heron", "tern"] {
        added.add(satellite, "note", arrival => Journal.note("{arrival.pass}"))
      }
    }).results()
  }

  expect Journal.events == ["10m heron pass 1", "30m tern pass 1"]
}

test "a success is still reported after a restart that can never read the files" {
  (plan, ending, reason) = each(
    (two_heron_passes(), "expired", "its files couldn't be read: disk_busy"),
    (fake_schedule([("heron", 0m, 10m)], until: 1h), "unfinished", "radio_busy"),
  )
  first = tasks.limit_waits(11m, () => {
    run(plan, no_files, spacing: 5m, register: add_steady_and_flaky)
  })

  second = run(
    plan,
    unreadable,
    earlier: first.results(),
    on_result: result => if result.name == "steady" and result.pass.id == 1 {
      Journal.note("saved again")
    },
    register: add_steady_and_flaky,
  )

  expect results_in(second)[..2] == [
    "heron pass 1 steady: succeeded after 1 attempt",
    "heron pass 1 flaky: {ending} after 1 attempt (last failure: {reason})",
  ]
  expect Journal.events.sorted() == ["10m flaky", "10m steady"]
}

test "what on_result saved keeps an unfinished handler's attempts and spacing" {
  plan = fake_schedule([("heron", 0m, 10m)], until: 1h)
  for lasts in [11m, 5m, 1h] {
    _ = tasks.limit_waits(
      lasts,
      () => run(
        plan,
        no_files,
        spacing: 5m,
        earlier: Saved.all(),
        on_result: result => Saved.add(result),
        register: add_steady_and_flaky,
      ),
    )
  }

  expect Journal.events.sorted() == ["10m flaky", "10m steady", "15m flaky", "20m flaky"]
  expect Saved.all().filter(result => result.name == "flaky").map(result => "{result}") == [
    "flaky: unfinished after 1 attempt (last failure: radio_busy)",
    "flaky: unfinished after 2 attempts (last failure: radio_busy)",
    "flaky: succeeded after 3 attempts (last failure: radio_busy)",
  ]
}

test "a crash between retries loses neither the attempts nor their spacing" {
  crash = 16m
  _ = tasks.limit_waits(
    crash,
    () => run(
      two_heron_passes(),
      no_files,
      spacing: 5m,
      on_result: result => if fake_elapsed() < crash { Saved.add(result) },
      register: add_steady_and_flaky,
    ),
  )

  (down_for, ending, last_try) =
    each((0m, "succeeded after 3", "20m flaky"), (15m, "expired after 2", "15m flaky"))
  _ = tasks.sleep(down_for)
  made = tasks.limit_waits(5m, () => {
    run(two_heron_passes(), no_files, 5m, earlier: Saved.all(), register: add_steady_and_flaky)
  })

  expect "{made.results()[1]}" == "flaky: {ending} attempts (last failure: radio_busy)"
  expect Journal.events.last() == last_try and not Journal.events.has("16m flaky")
}

test "the files are read once, as the pass closes, and every attempt sees the same ones" {
  _ = run(
    fake_schedule([("heron", 0m, 10m)], until: 16m),
    _ => {
      Journal.note("read")
      [fake_file("read at {fake_elapsed() / 1m}m", "#.")].list()
    },
    spacing: 5m,
    register: added => for name in ["acknowledge", "resend"] {
      added.add("heron", name, arrival => {
        Journal.note("sees {arrival.files[0].name}")
        fail Trouble.radio_busy
      })
    },
  )

  expect Journal.events == [
    "10m read",
    "10m sees read at 10m",
    "10m sees read at 10m",
    "15m sees read at 10m",
    "15m sees read at 10m",
  ]
}

test "however many satellites are waiting or retrying, each one's handler starts on time" {
  passes = List.filled_by(300, at => ("sat{at}", 0m, 10m))
  _ = run(
    fake_schedule(passes, until: 11m),
    no_files,
    register: added => for at in 0..300 {
      added.add("sat{at}", "hang", _ => {
        Journal.note("started")
        _ = tasks.sleep(forever)
      })
    },
  )

  expect Journal.events.count(event => event == "10m started") == 300
}

test "a run that's already canceled starts nothing, and leaves its handlers owed" {
  _ = tasks.sleep(15m)
  made =
    tasks.limit_waits(0s, () => run(two_heron_passes(), no_files, register: add_steady_and_flaky))
  expect Journal.events.is_empty() and made.results().size == 4
  expect made.results().all(result => result.outcome is :unfinished and result.attempts == 0)
}

// If every future pass watched the clock, this would take minutes.
test "two months of passes go by quickly on a fake clock" {
  _ = run_ack(regular_passes(1000, until: 1000 * 90m))
  expect Station.times("ack") == List.filled_by(1000, at => at * 90m + 10m)
}
