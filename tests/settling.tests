// A run lets each pass's files settle before it reads them.

import postpass { Arrival, File, Pass, Settling, fake_elapsed, fake_schedule_with_ids, fake_time }
import tasks
import ./station {
  Records, Refused, Station, first_result, heron, no_files, note_chunks, photo, run_ack, usual,
  wait_until,
}

with postpass, Station = Records.new()

// The file has three chunks until minute 11, and then all five.
fn read_photo(_pass: Pass) -> List<File> { photo("###..", whole_at: 11m) }

fn fail_first_read(pass: Pass) -> List<File> {
  if Station.times("read").size == 1 { fail Refused {} }
  no_files(pass)
}

test "files are read once they've settled, and the pass keeps its own times" {
  report = run_ack(settling: 2m, read: read_photo, ack: arrival => {
    expect usual().passes.has(arrival.pass)
    note_chunks(arrival)
  })

  expect Station.times("read") == [12m, 102m] and Station.times("ack") == [12m, 102m]
  expect Station.times("has [0..5], lacks []") == [12m, 102m] and fake_elapsed() == 102m
  expect first_result(report) == "ack: succeeded after 1 attempt"
  expect report.passes.map(entry => entry.pass) == usual().passes
  expect Station.saved().map(result => result.pass) == usual().passes
}

test "with no settling time, files are read at the close" {
  _ = postpass.run(
    usual(),
    read_photo,
    register: handlers => handlers.add("heron", "ack", note_chunks),
  )
  expect Station.times("has [0..3], lacks [3..5]") == [10m] and fake_elapsed() == 100m
}

test "a settling time can't be negative" {
  expect Settling.of(-1ms) is none and Settling.of(0s) is not none
}

test "a failed read or attempt waits out only its spacing" {
  report = run_ack(
    settling: 2m,
    read: fail_first_read,
    ack: _ => if Station.times("ack").size <= 2 { fail Refused {} },
  )
  expect Station.times("read") == [12m, 12m + 30s, 102m]
  expect Station.times("ack") == [12m + 30s, 13m, 13m + 30s, 102m]
  expect first_result(report) == "ack: succeeded after 3 attempts (last failure: Refused)"
}

test "a run that starts later waits only for what's left of the settling time" {
  (starts_at, reads, ending) = each(
    (11m, [12m, 102m].list(), "ack: succeeded after 1 attempt"),
    (30m, [30m, 102m].list(), "ack: succeeded after 1 attempt"),
    (95m, [102m].list(), "ack: expired after 0 attempts"),
  )

  _ = wait_until(starts_at)
  expect first_result(run_ack(settling: 2m)) == ending
  expect Station.times("read") == reads and Station.times("ack") == reads
}

test "settling holds up no other pass" {
  plan = fake_schedule_with_ids(
    [("heron", 1, 0m, 10m), ("tern", 1, 1m, 11m), ("heron", 2, 90m, 100m)],
    until: 240m,
  )

  _ = postpass.run(plan, no_files, settling: 2m, register: handlers => {
    handlers.add("heron", "ack", _ => Station.note("heron"))
    handlers.add("tern", "ack", _ => Station.note("tern"))
  })

  expect Station.times("heron") == [12m, 102m] and Station.times("tern") == [13m]
}

test "settling counts from the close by the pass's latest times" {
  (closes, read_at) = each((15m, 17m), (8m, 11m))
  next = heron([(1, 0m, closes), (2, 90m, 100m)])
  report = run_ack(later: [(11m, next)], settling: 2m)
  expect Station.times("read") == [read_at, 102m] and Station.times("ack") == [read_at, 102m]
  expect first_result(report) == "ack: succeeded after 1 attempt"
  expect report.passes[0].pass.closes == fake_time(closes)
}

fn fail_until_14(arrival: Arrival) {
  Station.note(arrival.files[0].name)
  if fake_elapsed() < 14m { fail Refused {} }
}

test "a second read lets the files settle too" {
  next = heron([(1, 0m, 15m), (2, 90m, 100m)])
  report = run_ack(later: [(13m + 10s, next)], settling: 2m, read: read_photo, ack: fail_until_14)
  expect Station.times("read") == [12m, 17m, 102m]
  expect Station.times("ack") == [12m, 12m + 30s, 13m, 17m, 102m]
  expect Station.times("read at {17m}") == [17m]
  expect first_result(report) == "ack: succeeded after 4 attempts (last failure: Refused)"
}

test "a pass that still closes by the time of its read isn't read again, and no retry waits" {
  closes = each(11m + 30s, 12m)
  next = heron([(1, 0m, closes), (2, 90m, 100m)])
  _ = run_ack(later: [(12m + 10s, next)], settling: 2m, read: read_photo, ack: fail_until_14)
  expect Station.times("read") == [12m, 102m]
  expect Station.times("ack") == [12m, 12m + 30s, 13m, 13m + 30s, 14m, 102m]
}

test "a running handler goes on while its files settle again, and they aren't read if it returns" {
  next = heron([(1, 0m, 13m + 30s), (2, 90m, 100m)])
  report = run_ack(later: [(14m, next)], settling: 2m, ack: _ => { _ = tasks.sleep(3m) })
  expect Station.times("read") == [12m, 102m]
  expect first_result(report) == "ack: succeeded after 1 attempt"
}

test "after a failed read and a new close, the next read waits for its spacing and for settling" {
  (closes, read_at) = each((9m, 12m + 30s), (11m, 13m), (15m, 17m))
  next = heron([(1, 0m, closes), (2, 90m, 100m)])
  _ = run_ack(later: [(12m + 10s, next)], settling: 2m, read: fail_first_read)
  expect Station.times("read") == [12m, read_at, 102m]
}

test "a cancel while files settle ends the run at once, and counts as no attempt or failure" {
  report = tasks.limit_waits(11m, () => run_ack(settling: 2m))
  expect fake_elapsed() == 11m and Station.times("read").is_empty() and Station.saved().is_empty()
  expect report.results().map(result => "{result}")
    == List.filled(2, Text("ack: unfinished after 0 attempts"))
  expect report.passes.all(entry => entry.read_failure is none)
}

test "a window that's too short for its files to settle in still gives its handler a turn" {
  (ends, read_at) = each(
    (10m + 1s, 10m),
    (11m, 10m),
    (12m, 10m),
    (12m + 200ms, 10m),
    (12m + 201ms, 10m),
    (14m - 1ms, 10m),
    (14m, 12m),
  )

  plan = each(heron([(1, 0m, 10m), (2, ends, 100m)]), heron([(1, 0m, 10m), (2, 90m, 100m)], ends))
  report = run_ack(plan, settling: 2m)
  expect Station.times("read")[0] == read_at and Station.times("ack")[0] == read_at
  expect first_result(report) == "ack: succeeded after 1 attempt"
}

test "settling doesn't cost a slow read its only turn" {
  (next_opens, read_at) = each((12m + 5s, 10m), (13m + 59s, 10m), (14m, 12m))
  report = run_ack(heron([(1, 0m, 10m), (2, next_opens, 100m)]), settling: 2m, read: pass => {
    _ = tasks.sleep(10s)
    no_files(pass)
  })

  expect Station.times("read")[0] == read_at and Station.times("ack")[0] == read_at + 10s
  expect first_result(report) == "ack: succeeded after 1 attempt"
}

test "settling doesn't have a slow handler cut short by the end of the schedule" {
  plan = heron([(1, 0m, 10m)], until: 12m + 3s)
  report = run_ack(plan, settling: 2m, ack: _ => { _ = tasks.sleep(5s) })
  expect Station.times("ack") == [10m] and fake_elapsed() == 10m + 5s
  expect first_result(report) == "ack: succeeded after 1 attempt"
}

test "a settling time that's longer than any window costs no turn" {
  _ = run_ack(settling: each(24h, forever))
  expect Station.times("ack") == [10m, 100m]
}

test "if a new schedule leaves no time to settle, the files are read at once" {
  next = heron([(1, 0m, 10m), (2, 11m + 30s, 100m)])
  report = run_ack(later: [(11m, next)], settling: 2m)
  expect Station.times("ack") == [11m, 102m]
  expect first_result(report) == "ack: succeeded after 1 attempt"
}

test "a second read that has no time to settle doesn't cost a handler its retries" {
  next = heron([(1, 0m, 15m), (2, 16m, 100m)])
  report = run_ack(later: [(13m + 10s, next)], settling: 2m, read: read_photo, ack: fail_until_14)
  expect Station.times("read") == [12m, 15m, 102m]
  expect first_result(report) == "ack: succeeded after 4 attempts (last failure: Refused)"
}

test "files only settle if the schedule that leaves time for it comes before they're read" {
  (given, read_at, attempts) = each((9m, 12m, 2), (11m, 10m, 6))
  report = run_ack(
    heron([(1, 0m, 10m), (2, 90m, 100m)], until: 13m),
    [(given, usual())],
    settling: 2m,
    read: read_photo,
    ack: arrival => {
      Station.note(arrival.files[0].name)
      if fake_elapsed() < 12m + 15s { fail Refused {} }
    },
  )

  starts = List.filled_by(attempts, at => read_at + at * 30s)
  expect Station.times("read") == [read_at, 102m] and starts.last() == 12m + 30s
  expect Station.times("ack") == starts + [102m] and Station.times("read at {read_at}") == starts
  expect first_result(report) == "ack: succeeded after {attempts} attempts (last failure: Refused)"
}
