// A run starts after an outage, with many expiries to save. Heron's passes last 10 minutes, open
// every 90, and have one handler, `ack`.

import postpass { File, HandlerResult, Outcome, Pass, Report, Schedule }
import postpass { fake_elapsed, fake_schedule, fake_wait_until }
import tasks

// Each call of `on_result`, in the order that they began.
shared port Station = Records { begin_save, saves }
type Records { calls: List<Save> = [] }
data Save { result: HandlerResult, began: Duration }

fn Records.begin_save(edit self, take result: HandlerResult) {
  @calls.push(Save { result, began: fake_elapsed() })
}

fn Records.saves(self) -> List<Save> { @calls }

with postpass, Station = Records {}

fn heron(passes: Size, until: Duration) -> Schedule {
  listed: List<(Text, Duration, Duration)> =
    List.filled_by(passes, at => ("heron", at * 90m, at * 90m + 10m))
  fake_schedule(listed, until)
}

fn no_files(_pass: Pass) -> List<File> { [] }

fn save_for_a_minute(result: HandlerResult) {
  Station.begin_save(result)
  _ = tasks.sleep(1m)
}

fn catch_up(plan: Schedule) -> Report {
  postpass.run(
    plan,
    no_files,
    on_result: save_for_a_minute,
    register: handlers => handlers.add("heron", "ack", _ => {}),
  )
}

fn times_of(outcome: Outcome) -> List<Duration> {
  Station.saves().filter(save => save.result.outcome == outcome).map(save => save.began)
}

fn saved_by_pass() -> List<HandlerResult> {
  Station.saves().map(save => save.result).sorted_by(result => result.pass.id)
}

test "missed passes' expiries are handed over eight at a time, and a success at once" {
  _ = fake_wait_until(1815m)
  report = catch_up(heron(21, until: 2000m))
  expect times_of(:succeeded) == [1815m] and fake_elapsed() == 1818m
  expect times_of(:expired) == List.filled(8, 1815m) + List.filled(8, 1816m) + List.filled(4, 1817m)
  expect saved_by_pass() == report.results()
}

test "expiries that are still to be saved at a cancel are each handed over once" {
  passes = each(21, 20_000)
  _ = fake_wait_until(passes * 90m - 75m)
  plan = heron(passes, until: passes * 90m + 110m)

  // Unlike main, a unit of work is stopped if one of its tasks goes on waiting after a cancel.
  report = tasks.isolated(f: () => tasks.limit_waits(30s, () => catch_up(plan)))
  expect times_of(:expired).size == passes - 1 and saved_by_pass() == report.results()
}

data Refused {}

test "an expiry that a failure has to follow goes at once, and the retry waits for no other" {
  _ = fake_wait_until(6000m)

  // The last expiry is one of those that wait, and pass 3's is being saved.
  id = each(3, 65)
  missed = heron(66, until: 7000m)
  corrected = Schedule.new(
    missed.passes.map(pass => if pass.id <= id {
      pass
    } else {
      Pass { ..pass, opens: pass.opens + 7000m, closes: pass.closes + 7000m }
    }),
    missed.until,
  )

  _ = postpass.run(
    missed,
    no_files,
    on_result: save_for_a_minute,
    register: handlers => handlers.add("heron", "ack", arrival => {
      if arrival.pass.id == id and fake_elapsed() < 6001m { fail Refused {} }
    }),
    new_schedules: schedules => if tasks.sleep(10s) is :woke {
      expect schedules.give(corrected) succeeds
    },
  )

  first = if id == 3 { 6000m } else { 6000m + 10s }
  own = Station.saves().filter(save => save.result.pass.id == id)
  expect own.map(save => (save.result.outcome, save.began))
    == [(:expired, first), (:unfinished, first + 1m), (:succeeded, first + 2m)]
  expect times_of(:expired).count(time => time == 6001m) == 8
}
