// When a pass's files are read, and what happens if they can't be.

import postpass { Failure, File, HandlerResult, Pass, fake_elapsed, fake_file, fake_time }
import sim
import tasks
import ./station {
  DiskOffline, Records, Refused, Station, ack_result, add_steady_and_flaky, first_result, heron,
  no_files, photo, regular_passes, run_ack, short_window, unreadable, wait_until, work_for,
}

with postpass, Station = Records.new()

test "the files are read once, as the pass closes, and every attempt sees the same ones" {
  _ = postpass.run(
    heron([(1, 0m, 10m)], until: 16m),
    _ => {
      Station.note("read")
      [fake_file("read at {fake_elapsed() / 1m}m", "#.")].list()
    },
    spacing: 5m,
    register: added => for name in ["acknowledge", "resend"] {
      added.add("heron", name, arrival => {
        Station.note("sees {arrival.files[0].name}")
        fail Refused {}
      })
    },
  )

  expect Station.journal() == [
    "10m read",
    "10m sees read at 10m",
    "10m sees read at 10m",
    "15m sees read at 10m",
    "15m sees read at 10m",
  ]
}

test "reading the files is retried, and no handler runs without them" {
  made = postpass.run(
    short_window(),
    _ => if fake_elapsed() < 41m { fail DiskOffline {} } else { List<File>() },
    register: added => added.add("heron", "note", arrival => Station.note("{arrival.pass}")),
  )

  expect Station.journal() == ["41m heron pass 2"]
  expect made.passes.map(entry => entry.read_failure?.reason else "") == ["DiskOffline", ""]
  expect "{made}".contains(
    "its files couldn't be read: DiskOffline\n  note: expired after 0 attempts"
  )
}

fn read_slowly_and_fail(_pass: Pass) -> List<File> {
  Station.note("read")
  _ = tasks.sleep(1m)
  fail DiskOffline {}
}

test "a failed read waits for the spacing, as a handler does" {
  plan = heron([(1, 0m, 10m)], until: 30m)
  _ = postpass.run(plan, read_slowly_and_fail, spacing: 7m, register: add_steady_and_flaky)
  expect Station.journal() == ["10m read", "18m read", "26m read"]
}

test "after a cancel, a read that was cut short is repeated, and a handler isn't" {
  plan = heron([(1, 0m, 10m)], until: 1h)
  var earlier = List<HandlerResult>()
  for _ in 0..3 {
    so_far = earlier
    earlier = tasks
      .limit_waits(
        if fake_elapsed() == 0s { 11m } else { 3m },
        () => postpass.run(
          plan,
          _ => {
            Station.note("read")
            _ = tasks.sleep(2m)
            List<File>()
          },
          earlier: so_far,
          register: added => added.add("heron", "slow", _ => {
            Station.note("slow")
            _ = tasks.sleep(2m)
          }),
        ),
      )
      .results()
  }

  expect Station.journal() == ["10m read", "11m read", "13m slow"]
  expect earlier.map(result => result.outcome) == [:cut_short]
}

test "an expiry for want of files says so, is handed over once, and survives a restart" {
  plan = regular_passes(2, until: 95m)
  first = run_ack(plan, read: unreadable)

  failed_at = fake_time(89m + 30s)
  failure = Failure { at: failed_at, reason: "its files couldn't be read: DiskOffline" }
  saved = Station.saved()
  expect saved == [ack_result(1, :expired, 0, failure)]
  expect "{saved[0]}"
    == "ack: expired after 0 attempts (last failure: its files couldn't be read: DiskOffline)"
  expect first.passes[0].read_failure == Failure { at: failed_at, reason: "DiskOffline" }

  _ = wait_until(95m)
  expect run_ack(plan, earlier: saved).results()[0] == saved[0] and Station.saved() == saved
}

test "a read that panics is tried again, and leaves no failure behind" {
  sim.allow_panics(1)
  report =
    run_ack(read: pass => if Station.elapsed() == 10m { panic("a bug") } else { no_files(pass) })
  expect Station.times("read") == [10m, 10m + 30s, 100m]
    and Station.times("ack") == [10m + 30s, 100m]
  expect first_result(report) == "ack: succeeded after 1 attempt"
  expect report.passes[0].read_failure is none
}

test "a read that a correction cancels waits out the spacing, whether it fails or returns" {
  does_fail = each(true, false)
  report = run_ack(
    later: [(11m, heron([(1, 0m, 12m), (2, 90m, 100m)]))],
    spacing: 10m,
    read: _ => {
      files = photo("##...", whole_at: 12m)
      work_for(2m) catch refusal {
        if does_fail { fail refusal }
      }

      files
    },
    ack: arrival => Station.note(arrival.files[0].name),
  )

  expect Station.times("read") == [10m, 21m, 100m] and Station.times("canceled") == [11m]
  expect Station.times("ack") == [23m, 102m] and Station.times("read at {21m}") == [23m]
  expect first_result(report) == "ack: succeeded after 1 attempt"
}
