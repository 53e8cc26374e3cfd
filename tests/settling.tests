// A run lets each pass's files settle for 2 minutes. Unless a test says otherwise, Heron has passes
// at 0–10 and 90–100, and one handler, `ack`, and every schedule ends at 240.

import postpass { Arrival, File, HandlerResult, Pass, Report, Schedule, Settling }
import postpass { fake_elapsed, fake_file, fake_schedule_with_ids, fake_time, fake_wait_until }
import tasks

// What happened and when, and what `on_result` was given.
shared port Station = Records { note, save, times, saved }
type Records { events: List<(Text, Duration)> = [], results: List<HandlerResult> = [] }

fn Records.note(edit self, event: Str) { @events.push((event, fake_elapsed())) }
fn Records.save(edit self, take result: HandlerResult) { @results.push(result) }
fn Records.saved(self) -> List<HandlerResult> { @results }

fn Records.times(self, event: Str) -> List<Duration> {
  @events.filter(it => it.0 == event).map(it => it.1)
}

with postpass, Station = Records {}

data Refused {}

fn heron(closes: Duration = 10m, next_opens: Duration = 90m, until: Duration = 240m) -> Schedule {
  fake_schedule_with_ids([("heron", 1, 0m, closes), ("heron", 2, next_opens, 100m)], until)
}

// The file has three chunks until minute 11, and then all five.
fn read_files(_pass: Pass) -> List<File> {
  [fake_file("read at {fake_elapsed()}", if fake_elapsed() < 11m { "###.." } else { "#####" })]
}

fn run_ack<E: Shown>(
  first: Schedule = heron(),
  later: [(Duration, Schedule)] = [],
  settling: Settling = 2m,
  failed_reads: Int = 0,
  read_time: Duration = 0s,
  ack: scope concurrent fn(Arrival) fails E,
) -> Report {
  postpass.run(
    first,
    pass => {
      Station.note("read")
      if Station.times("read").size <= failed_reads { fail Refused {} }
      files = read_files(pass)
      _ = tasks.sleep(read_time)
      files
    },
    on_result: result => Station.save(result),
    register: handlers => handlers.add("heron", "ack", arrival => {
      Station.note("ack")
      ack(arrival)
    }),
    new_schedules: schedules => for (time, next) in later {
      if fake_wait_until(time) { expect schedules.give(next) succeeds }
    },
    settling: settling,
  )
}

fn first_result(report: Report) -> Text { "{report.results()[0]}" }

fn note_chunks(arrival: Arrival) {
  Station.note(
    "pass {arrival.pass.id} has {arrival.files[0].received}, lacks {arrival.files[0].missing}"
  )
}

test "files are read once they've settled, and the pass keeps its own times" {
  report = run_ack(ack: arrival => {
    expect heron().passes.has(arrival.pass)
    note_chunks(arrival)
  })

  expect Station.times("read") == [12m, 102m] and Station.times("ack") == [12m, 102m]
  expect Station.times("pass 1 has [0..5], lacks []") == [12m] and fake_elapsed() == 102m
  expect first_result(report) == "ack: succeeded after 1 attempt"
  expect report.passes.map(entry => entry.pass) == heron().passes
  expect Station.saved().map(result => result.pass) == heron().passes
}

test "with no settling time, files are read at the close" {
  _ = postpass.run(
    heron(),
    read_files,
    register: handlers => handlers.add("heron", "ack", note_chunks),
  )
  expect Station.times("pass 1 has [0..3], lacks [3..5]") == [10m] and fake_elapsed() == 100m
}

test "a settling time can't be negative" {
  expect Settling.of(-1ms) is none and Settling.of(0s) is not none
}

test "a failed read or attempt waits out only its spacing" {
  report = run_ack(failed_reads: 1, ack: _ => if Station.times("ack").size <= 2 { fail Refused {} })
  expect Station.times("read") == [12m, 12m + 30s, 102m]
  expect Station.times("ack") == [12m + 30s, 13m, 13m + 30s, 102m]
  expect first_result(report) == "ack: succeeded after 3 attempts (last failure: Refused)"
}

test "a run that starts later waits only for what's left of the settling time" {
  (starts_at, reads, ending) = each(
    (11m, [12m, 102m].list(), "ack: succeeded after 1 attempt"),
    (30m, [30m, 102m].list(), "ack: succeeded after 1 attempt"),
    (95m, [102m].list(), "ack: expired after 0 attempts"),
  )

  _ = fake_wait_until(starts_at)
  expect first_result(run_ack(ack: _ => {})) == ending
  expect Station.times("read") == reads and Station.times("ack") == reads
}

test "settling holds up no other pass" {
  plan = fake_schedule_with_ids(
    [("heron", 1, 0m, 10m), ("tern", 1, 1m, 11m), ("heron", 2, 90m, 100m)],
    until: 240m,
  )

  _ = postpass.run(plan, read_files, settling: 2m, register: handlers => {
    handlers.add("heron", "ack", _ => Station.note("heron"))
    handlers.add("tern", "ack", _ => Station.note("tern"))
  })

  expect Station.times("heron") == [12m, 102m] and Station.times("tern") == [13m]
}

test "settling counts from the close by the pass's latest times" {
  (closes, read_at) = each((15m, 17m), (8m, 11m))
  report = run_ack(later: [(11m, heron(closes))], ack: _ => {})
  expect Station.times("read") == [read_at, 102m] and Station.times("ack") == [read_at, 102m]
  expect first_result(report) == "ack: succeeded after 1 attempt"
  expect report.passes[0].pass.closes == fake_time(closes)
}

fn fail_until_14(arrival: Arrival) {
  Station.note(arrival.files[0].name)
  if fake_elapsed() < 14m { fail Refused {} }
}

test "a second read lets the files settle too" {
  report = run_ack(later: [(13m + 10s, heron(closes: 15m))], ack: fail_until_14)
  expect Station.times("read") == [12m, 17m, 102m]
  expect Station.times("ack") == [12m, 12m + 30s, 13m, 17m, 102m]
  expect Station.times("read at {17m}") == [17m]
  expect first_result(report) == "ack: succeeded after 4 attempts (last failure: Refused)"
}

test "a pass that still closes by the time of its read isn't read again, and no retry waits" {
  _ = run_ack(later: [(12m + 10s, heron(closes: each(11m + 30s, 12m)))], ack: fail_until_14)
  expect Station.times("read") == [12m, 102m]
  expect Station.times("ack") == [12m, 12m + 30s, 13m, 13m + 30s, 14m, 102m]
}

test "a running handler goes on while its files settle again, and they aren't read if it returns" {
  report = run_ack(later: [(14m, heron(closes: 13m + 30s))], ack: _ => { _ = tasks.sleep(3m) })
  expect Station.times("read") == [12m, 102m]
  expect first_result(report) == "ack: succeeded after 1 attempt"
}

test "after a failed read and a new close, the next read waits for its spacing and for settling" {
  (closes, read_at) = each((9m, 12m + 30s), (11m, 13m), (15m, 17m))
  _ = run_ack(later: [(12m + 10s, heron(closes))], failed_reads: 1, ack: _ => {})
  expect Station.times("read") == [12m, read_at, 102m]
}

test "a cancel while files settle ends the run at once, and counts as no attempt or failure" {
  report = tasks.limit_waits(11m, () => run_ack(ack: _ => {}))
  expect fake_elapsed() == 11m and Station.times("read").is_empty() and Station.saved().is_empty()
  expect report.results().map(result => "{result}")
    == List.filled(2, Text("ack: unfinished after 0 attempts"))
  expect report.passes.all(entry => entry.read_failure is none)
}

test "a window that's too short for its files to settle in still gives its handler a turn" {
  (ends, read_at) = each(
    (10m + 1s, 10m),
    (11m, 10m),
    (12m, 10m),
    (12m + 200ms, 10m),
    (12m + 201ms, 10m),
    (14m - 1ms, 10m),
    (14m, 12m),
  )

  report = run_ack(each(heron(next_opens: ends), heron(until: ends)), ack: _ => {})
  expect Station.times("read")[0] == read_at and Station.times("ack")[0] == read_at
  expect first_result(report) == "ack: succeeded after 1 attempt"
}

test "settling doesn't cost a slow read its only turn" {
  (next_opens, read_at) = each((12m + 5s, 10m), (13m + 59s, 10m), (14m, 12m))
  report = run_ack(heron(next_opens: next_opens), read_time: 10s, ack: _ => {})
  expect Station.times("read")[0] == read_at and Station.times("ack")[0] == read_at + 10s
  expect first_result(report) == "ack: succeeded after 1 attempt"
}

test "settling doesn't have a slow handler cut short by the end of the schedule" {
  plan = fake_schedule_with_ids([("heron", 1, 0m, 10m)], until: 12m + 3s)
  report = run_ack(plan, ack: _ => { _ = tasks.sleep(5s) })
  expect Station.times("ack") == [10m] and fake_elapsed() == 10m + 5s
  expect first_result(report) == "ack: succeeded after 1 attempt"
}

test "a settling time that's longer than any window costs no turn" {
  _ = run_ack(settling: each(24h, forever), ack: _ => {})
  expect Station.times("ack") == [10m, 100m]
}

test "if a new schedule leaves no time to settle, the files are read at once" {
  report = run_ack(later: [(11m, heron(next_opens: 11m + 30s))], ack: _ => {})
  expect Station.times("ack") == [11m, 102m]
  expect first_result(report) == "ack: succeeded after 1 attempt"
}

test "a second read that has no time to settle doesn't cost a handler its retries" {
  report = run_ack(later: [(13m + 10s, heron(closes: 15m, next_opens: 16m))], ack: fail_until_14)
  expect Station.times("read") == [12m, 15m, 102m]
  expect first_result(report) == "ack: succeeded after 4 attempts (last failure: Refused)"
}
