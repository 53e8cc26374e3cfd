// When each result is handed to `on_result`, and what a slow save holds up.

import postpass { Report, fake_elapsed }
import tasks
import ./station {
  Records, Refused, Station, ack_result, add_steady_and_flaky, heron, no_files, regular_passes,
  run_ack, short_window,
}

with postpass, Station = Records.new()

test "each result is handed over as soon as it's known, and can be saved after a cancel" {
  save = 2s
  _ = tasks.limit_waits(
    40m + 1s,
    () => postpass.run(
      short_window(),
      no_files,
      spacing: 8m,
      on_result: result => if tasks.sleep(save) is :woke {
        Station.note("{result.name} {result.outcome}")
      },
      register: added => {
        added.add("heron", "steady", _ => {})
        added.add("heron", "broken", _ => if fake_elapsed() < 30m { fail Refused {} })
      },
    ),
  )

  expect Station.journal().sorted() == [
    "10m broken unfinished",
    "10m steady succeeded",
    "18m broken unfinished",
    "26m broken unfinished",
    "30m broken expired",
    "40m broken succeeded",
    "40m steady succeeded",
  ]
}

test "a retry waits for its failure to be saved, but never starts during the next pass" {
  (save, tries) =
    each((4m, "10m flaky, 15m flaky, 20m flaky"), (12m, "10m flaky, 22m flaky"), (21m, "10m flaky"))

  _ = postpass.run(
    heron([(1, 0m, 10m), (2, 30m, 40m)], until: 35m),
    no_files,
    spacing: 5m,
    on_result: _ => { _ = tasks.sleep(save) },
    register: add_steady_and_flaky,
  )

  expect Station.journal().filter(event => event.ends_with("flaky")).join(", ") == tries
}

// The first result takes `save_time` to save, and the rest take none. Each is noted as it's handed
// over.
fn run_with_slow_save(save_time: Duration, fails_for_pass: Int? = none) -> Report {
  postpass.run(
    regular_passes(3, until: 240m),
    no_files,
    on_result: result => {
      Station.save(result)
      if Station.saved().size == 1 { _ = tasks.sleep(save_time) }
    },
    register: handlers => handlers.add("heron", "ack", arrival => {
      Station.note("ack")
      if fails_for_pass == arrival.pass.id { fail Refused {} }
    }),
  )
}

test "a slow save holds up no later pass, and the run waits for it" {
  (save_time, returns_at) = each((175m, 190m), (300m, 310m))
  expect run_with_slow_save(save_time).results()
    == List.filled_by(3, at => ack_result(at + 1, :succeeded, 1))
  expect Station.times("ack") == [10m, 100m, 190m] and fake_elapsed() == returns_at
}

test "a slow save of a failure holds up only that handler's retry and its next result" {
  _ = run_with_slow_save(175m, fails_for_pass: 1)
  expect Station.times("ack") == [10m, 100m, 190m]
  expect Station.saves().map(save => save.at) == [10m, 100m, 185m, 190m]
  expect Station.saved().map(result => "{result.pass.id} {result.outcome} {result.attempts}")
    == ["1 unfinished 1", "2 succeeded 1", "1 expired 1", "3 succeeded 1"]
}

test "a handler that's cut short by a cancel is handed over once" {
  plan = regular_passes(3, until: 240m)
  _ = tasks.limit_waits(20m, () => run_ack(plan, ack: _ => { _ = tasks.sleep(1h) }))
  expect Station.saved().map(result => (result.pass.id, result.outcome, Int(result.attempts)))
    == [(1, :cut_short, 1)]
}
