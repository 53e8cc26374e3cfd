// The clock is wrong, and is put right.

import postpass { Failure, File, HandlerResult, Pass, Schedule, fake_file, fake_time }
import tasks
import ./station {
  Records, Refused, Station, ack_result, exact_clock, first_result, heron, no_files, note_chunks,
  photo, run_ack, usual, wait_until,
}

with Clock = exact_clock(), Station = Records.new()

// The clock is this much ahead from now until `put_right_at`.
fn set_clock_fast(by: Duration, put_right_at: Duration) {
  Clock.ms += by.ms()
  Clock.jump_after(put_right_at - Station.elapsed(), -by)
}

fn given_again(times: [Duration], plan: Schedule = usual()) -> List<(Duration, Schedule)> {
  times.map(time => (time, plan))
}

fn failed_ten_times(last_at: Duration) -> HandlerResult {
  ack_result(1, :unfinished, 10, Failure { at: fake_time(last_at), reason: "Refused" })
}

test "a failure that's dated in the future waits out its spacing from the start of the run" {
  (failed_at, retried_at) = each((89m + 30s, 30m + 30s), (29m + 50s, 30m + 20s))
  later = given_again(each(List<Duration>(), [30m + 10s, 30m + 20s].list()))
  earlier = failed_ten_times(failed_at)
  _ = wait_until(30m)
  report = run_ack(later: later, earlier: [earlier])
  expect Station.times("ack") == [retried_at, 100m]
  expect report.results()[0] == HandlerResult { ..earlier, outcome: :succeeded, attempts: 11 }
}

test "it does so even if only a later schedule brings its pass in" {
  _ = wait_until(30m)
  _ = run_ack(heron([]), given_again([30m + 20s]), earlier: [failed_ten_times(89m + 30s)])

  expect Station.times("ack") == [30m + 30s, 100m]
}

test "a restart begins that wait afresh, and the failure keeps its date" {
  earlier = failed_ten_times(89m + 30s)
  _ = wait_until(30m)
  first = tasks.limit_waits(20s, () => run_ack(earlier: [earlier]))
  expect first.results()[0] == earlier and Station.saved().is_empty()

  second = run_ack(earlier: first.results())
  expect Station.times("ack") == [30m + 50s, 100m]
  expect second.results()[0] == HandlerResult { ..earlier, outcome: :succeeded, attempts: 11 }
}

test "a refused schedule corrects no date" {
  _ = wait_until(25m)
  set_clock_fast(1h, put_right_at: 25m + 10s)
  report = run_ack(
    later: [(25m + 15s, heron([(7, 5m, 12m)])), (27m, usual())],
    may_refuse: true,
    ack: _ => if Station.times("ack").size == 1 { fail Refused {} },
  )

  expect Station.times("heron pass 7 opens before heron pass 1 has closed") == [25m + 15s]
  expect Station.times("read") == [25m, 27m, 100m]
    and Station.times("ack") == [25m, 27m + 30s, 100m]
  expect first_result(report) == "ack: succeeded after 2 attempts (last failure: Refused)"
}

test "a read that failed under a fast clock waits out its spacing from the next schedule" {
  _ = wait_until(25m)
  set_clock_fast(1h, put_right_at: 29m + 45s)
  report = run_ack(later: given_again([29m + 50s]), read: pass => if Station.elapsed() < 29m + 40s {
    fail Refused {}
  } else {
    no_files(pass)
  })

  expect Station.times("read").last_items(3) == [29m + 30s, 30m + 20s, 100m]
  expect Station.times("ack") == [30m + 20s, 100m]
  expect first_result(report) == "ack: succeeded after 1 attempt"
}

test "a failure that's still being saved as the schedule comes is no different" {
  (save_time, retried_at) = each((20s, 25m + 45s), (50s, 25m + 50s))
  _ = wait_until(25m)
  set_clock_fast(1h, put_right_at: 25m + 10s)
  _ = run_ack(
    later: given_again([25m + 15s, 25m + 18s]),
    save_time: save_time,
    ack: _ => if Station.times("ack").size == 1 { fail Refused {} },
  )

  expect Station.times("ack") == [25m, retried_at, 100m]
}

// Pass 1 is at 30–40, and the file's five chunks arrive during it.
fn later_passes() -> Schedule { heron([(1, 30m, 40m), (2, 120m, 130m)]) }
fn read_photo(_pass: Pass) -> List<File> { photo(".....", whole_at: 40m) }

test "files that a fast clock had read before their pass are read again after it" {
  set_clock_fast(1h, put_right_at: 10s)
  report = run_ack(
    later_passes(),
    given_again([15s], later_passes()),
    read: read_photo,
    ack: arrival => {
      note_chunks(arrival)
      if Station.times("ack").size == 1 { fail Refused {} }
    },
  )

  expect Station.times("read") == [0m, 40m, 130m] and Station.times("ack") == [0m, 40m, 130m]
  expect Station.times("has [0..5], lacks []") == [40m, 130m]
  expect first_result(report) == "ack: succeeded after 2 attempts (last failure: Refused)"
}

test "so are those of a read that's still under way as the schedule comes" {
  _ = wait_until(39m)
  set_clock_fast(1h, put_right_at: 40m + 10s)
  _ = run_ack(
    later_passes(),
    given_again([40m + 15s], later_passes()),
    read: pass => {
      files = read_photo(pass)
      _ = tasks.sleep(2m)
      files
    },
    ack: note_chunks,
  )

  expect Station.times("read") == [39m, 41m, 130m]
  expect Station.times("has [0..5], lacks []") == [43m, 132m]
}

test "so are those of a pass that's dropped, and comes back after the date of their read" {
  set_clock_fast(1h, put_right_at: 10s)
  later = [(15s, heron([])), (70m, later_passes())]
  _ = run_ack(later_passes(), later, read: read_photo, ack: arrival => {
    note_chunks(arrival)
    if Station.times("ack").size == 1 { fail Refused {} }
  })

  expect Station.times("read") == [0m, 70m, 130m]
  expect Station.times("has [0..5], lacks []") == [70m, 130m]
}

type Seconds = Int where 0 <= it <= 40
type Failures = Int where 0 <= it <= 3

// A schedule is given `after` the one before it, just as the clock is set back.
data Correction { after: Seconds, back_by: Seconds, and_an_hour: Bool }
type Corrections = List<Correction> where it.size <= 5

// When each is made, and by how much. The odd milliseconds keep them apart from anything else.
fn lay_out(corrections: [Correction]) -> List<(Duration, Duration)> {
  List.filled_by(corrections.size, at => {
    Correction { back_by, and_an_hour, .. } = corrections[at]
    time = corrections[..at + 1].sum(it => it.after) * 1s + 2.pow(at) * 1ms
    (time, back_by * 1s + if and_an_hour { 1h } else { 0s })
  })
}

// The clock starts out as fast as all the corrections together.
fn plan_corrections(corrections: [(Duration, Duration)]) {
  for (time, back_by) in corrections { set_clock_fast(back_by, put_right_at: time) }
}

// When the attempt after a failure should start. Setting the clock back puts it off, but never to
// more than the spacing after a schedule.
fn retry_time(
  failed_at: Duration,
  save_time: Duration,
  corrections: [(Duration, Duration)],
) -> Duration {
  var due = failed_at + 30s
  for (time, back_by) in corrections {
    if failed_at < time < max(due, failed_at + save_time) { due = min(due + back_by, time + 30s) }
  }

  max(due, failed_at + save_time)
}

test "a retry keeps its spacing, and waits no longer than that after a schedule" (
  drawn: Corrections,
  failed_reads: Failures,
  failed_acks: Failures,
  fails_after: Seconds,
  save_time: Seconds,
) {
  corrections = lay_out(drawn)
  plan_corrections(corrections)
  plan = heron([(1, -10m, 0m)], until: 24h)
  _ = run_ack(
    plan,
    given_again(corrections.map(it => it.0), plan),
    save_time: save_time * 1s,
    read: pass => {
      if Station.times("read").size > failed_reads { return no_files(pass) }
      _ = tasks.sleep(fails_after * 1s)
      fail Refused {}
    },
    ack: _ => if Station.times("ack").size <= failed_acks {
      _ = tasks.sleep(fails_after * 1s)
      fail Refused {}
    },
  )

  var time = 0s
  for at in 0..failed_reads {
    expect Station.times("read")[at] == time
    time = retry_time(time + fails_after * 1s, 0s, corrections)
  }

  expect Station.times("ack").size == failed_acks + 1
  for start in Station.times("ack") {
    expect start == time
    time = retry_time(time + fails_after * 1s, save_time * 1s, corrections)
  }
}

// What the clock reads at this true time.
fn date_of(time: Duration, corrections: [(Duration, Duration)]) -> Duration {
  time + corrections.filter(it => it.0 > time).sum(it => it.1)
}

// Whether, by `time`, a schedule has come while the clock was behind this read's date.
fn is_misdated(read_at: Duration, time: Duration, corrections: [(Duration, Duration)]) -> Bool {
  corrections.any(((given_at, _)) => {
    read_at < given_at <= time and date_of(given_at, corrections) < date_of(read_at, corrections)
  })
}

test "files are read again just when their read is seen to be misdated, and no attempt gets those" (
  drawn: Corrections,
  closes: Seconds,
  settling: Seconds,
  read_time: Seconds,
  failed_acks: Failures,
) {
  corrections = lay_out(drawn)
  plan_corrections(corrections)
  plan = heron([(1, -10m, closes * 3s)], until: 24h)
  report = run_ack(
    plan,
    given_again(corrections.map(it => it.0), plan),
    settling: settling * 1s,
    read: _ => {
      name = "{Station.times("read").size - 1}"
      _ = tasks.sleep(read_time * 1s)
      [fake_file(name, "#")].list()
    },
    ack: arrival => {
      Station.note("got read {arrival.files[0].name}")
      if Station.times("ack").size <= failed_acks { fail Refused {} }
    },
  )

  expect report.results()[0].outcome is :succeeded
  reads = Station.times("read")
  for at, read_at in reads {
    expect date_of(read_at, corrections) >= closes * 3s + settling * 1s
    if reads.get(at + 1) is some(again) { expect is_misdated(read_at, again, corrections) }
    for time in Station.times("got read {at}") {
      expect not is_misdated(read_at, time, corrections)
    }
  }
}
