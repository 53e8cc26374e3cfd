// A run starts after an outage, with many untried expiries to save.

import postpass { HandlerResult, Outcome, Pass, Schedule, fake_elapsed }
import tasks
import ./station { Records, Refused, Station, regular_passes, run_ack, wait_until }

with postpass, Station = Records.new()

fn times_of(outcome: Outcome) -> List<Duration> {
  Station.saves().filter(save => save.result.outcome == outcome).map(save => save.at)
}

fn saved_by_pass() -> List<HandlerResult> { Station.saved().sorted_by(result => result.pass.id) }

test "after a late start, quick saves are made in the order of their passes" {
  count = each(2..20)
  _ = wait_until(count * 90m - 1m)
  _ = run_ack(regular_passes(count, until: count * 90m))
  expect Station.saved().map(result => result.pass.id) == List.filled_by(count, at => at + 1)
}

test "missed passes' expiries are handed over eight at a time, and a success at once" {
  _ = wait_until(1815m)
  report = run_ack(regular_passes(21, until: 2000m), save_time: 1m)
  expect times_of(:succeeded) == [1815m] and fake_elapsed() == 1818m
  expect times_of(:expired) == List.filled(8, 1815m) + List.filled(8, 1816m) + List.filled(4, 1817m)
  expect saved_by_pass() == report.results()
}

test "expiries that are still to be saved at a cancel are each handed over once" {
  passes = each(21, 20_000)
  _ = wait_until(passes * 90m - 75m)
  plan = regular_passes(passes, until: passes * 90m + 110m)

  // Unlike main, a unit of work is stopped if one of its tasks goes on waiting after a cancel.
  report = tasks.isolated(f: () => tasks.limit_waits(30s, () => run_ack(plan, save_time: 1m)))
  expect times_of(:expired).size == passes - 1 and saved_by_pass() == report.results()
}

test "an expiry that a failure has to follow goes at once, and the retry waits for no other" {
  _ = wait_until(6000m)

  // The last expiry is one of those that wait, and pass 3's is being saved.
  id = each(3, 65)
  missed = regular_passes(66, until: 7000m)
  corrected = Schedule.new(
    missed.passes.map(pass => if pass.id <= id {
      pass
    } else {
      Pass { ..pass, opens: pass.opens + 7000m, closes: pass.closes + 7000m }
    }),
    missed.until,
  )

  _ = run_ack(missed, [(6000m + 10s, corrected)], save_time: 1m, ack: arrival => {
    if arrival.pass.id == id and fake_elapsed() < 6001m { fail Refused {} }
  })

  first = if id == 3 { 6000m } else { 6000m + 10s }
  own = Station.saves().filter(save => save.result.pass.id == id)
  expect own.map(save => (save.result.outcome, save.at))
    == [(:expired, first), (:unfinished, first + 1m), (:succeeded, first + 2m)]
  expect times_of(:expired).count(time => time == 6001m) == 8
}
