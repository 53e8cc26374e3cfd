// Runs two satellites' handlers over a radio that loses and delays calls, with a restart on the
// way.

import postpass { Arrival, fake_file, fake_schedule, fake_time }
import sim
import tasks
import ./station { Records, Station }

port Radio {
  send(message: Str) within 20s -> sent | busy
}

shared type FakeRadio {}

FakeRadio is Radio {
  fn send(self, _message: Str) -> Radio.send {
    if sim.should_fail("send") { :busy } else { :sent }
  }
}

with postpass, Radio = FakeRadio {}, Station = Records.new()

data NotSent {}

fn transmit(arrival: Arrival, name: Str) {
  Station.note(arrival.pass.satellite)
  if Radio.send(name) is not :sent { fail NotSent {} }
  Station.note("{arrival.pass} sent {name}")
}

fn run_station(plan: postpass.Schedule) -> postpass.Report {
  postpass.run(
    plan,
    _ => [fake_file("photo", "#.#")].list(),
    spacing: 10s,
    earlier: Station.saved(),
    on_result: result => Station.save(result),
    register: handlers => for satellite in ["heron", "tern"] {
      handlers.add(satellite, "acknowledge", arrival => transmit(arrival, "acknowledge"))
      handlers.add(satellite, "resend", arrival => transmit(arrival, "resend"))
    },
  )
}

test "whatever fails, no handler starts during a pass or succeeds twice, and the report is true" {
  sim.set_max_delay(50ms)
  plan = fake_schedule([("heron", 0s, 60s), ("tern", 30s, 60s), ("heron", 85s, 120s)], until: 5m)

  // A jump between the package's reading of the clock and the handler's own can't be seen by the
  // package. retry.tests has the jumps that can.
  report = simulate(except: [:clock_jump], () => {
    _ = tasks.limit_waits(each(30s, 60s + 40ms, 75s), () => run_station(plan))
    run_station(plan)
  })

  for pass in plan.passes {
    expect not Station.times(pass.satellite).any(at => pass.opens <= fake_time(at) < pass.closes)
  }

  expect report.results().size == 6
  for result in report.results() {
    times_sent = Station.times("{result.pass} sent {result.name}").size

    // These handlers only return once they've sent, even if a cancel has reached them.
    has_returned = result.outcome is :succeeded or result.last_failure?.reason == "it was cut short"
    expect times_sent == if has_returned { 1 } else { 0 }
    expect result.outcome != if result.pass.id == 1 { :unfinished } else { :expired }
  }
}

test "whatever fails, saves that overlap lose no turn, and each final result is saved once" {
  sim.set_max_delay(50ms)
  plan = fake_schedule([("heron", 0m, 1m), ("heron", 4m, 5m), ("heron", 8m, 9m)], until: 12m)
  report = simulate(
    except: [:clock_jump],
    () => postpass.run(
      plan,
      _ => [fake_file("photo", "#.#")].list(),
      on_result: result => {
        _ = tasks.sleep(10m)
        Station.save(result)
      },
      register: handlers => for name in ["acknowledge", "resend"] {
        handlers.add("heron", name, arrival => transmit(arrival, name))
      },
    ),
  )

  expect report.results().size == 6
  for result in report.results() {
    expect result.attempts == 1 and Station.saved().count(saved => saved == result) == 1
  }
}

shared port InForce = LatestSchedule { set, get }
type LatestSchedule { plan: postpass.Schedule }

fn LatestSchedule.set(edit self, take plan: postpass.Schedule) { @plan = plan }
fn LatestSchedule.get(self) -> postpass.Schedule { @plan }

fn passes_at(closes: Duration, opens: Duration) -> postpass.Schedule {
  fake_schedule([("heron", 0s, closes), ("heron", opens, opens + 30s)], until: 10m)
}

fn give_each(schedules: postpass.Schedules, plans: [postpass.Schedule], every_so_often: Duration) {
  for plan in plans {
    _ = tasks.sleep(every_so_often)
    schedules.give(plan) catch _ { panic("no pass is left out") }
    InForce.set(plan)
  }
}

test "whatever fails, schedules from two sources start nothing in a pass, and repeat no result"
    with InForce = LatestSchedule { plan: passes_at(60s, 60s) } {
  sim.set_max_delay(50ms)
  settling = each(0s, 25s)
  sources = [
    [passes_at(60s, 61s), passes_at(60s, 60s), passes_at(60s, 150s), passes_at(70s, 5m)].list(),
    [passes_at(60s, 60s), passes_at(60s, 2m), passes_at(95s, 100s)].list(),
  ]

  report = simulate(
    except: [:clock_jump],
    () => postpass.run(
      InForce.get(),
      _ => [fake_file("photo", "#.#")].list(),
      spacing: 10s,
      on_result: result => {
        _ = tasks.sleep(if result.outcome is :expired { 40s } else { 1s })
        Station.save(result)
      },
      register: handlers => for name in ["acknowledge", "resend"] {
        handlers.add("heron", name, arrival => {
          now = Clock.now()
          expect InForce.get().passes.all(pass => not (pass.opens <= now < pass.closes))
          expect InForce.get().passes.has(arrival.pass)
          if name == "resend" and tasks.sleep(20s) is not :woke { fail NotSent {} }
          transmit(arrival, name)
        })
      },
      new_schedules: schedules => tasks.each_index(2, at => give_each(schedules, sources[at], 30s)),
      settling: settling,
    ),
  )

  expect report.passes.map(entry => entry.pass) == InForce.get().passes
  for result in report.results() {
    has_returned = result.outcome is :succeeded or result.last_failure?.reason == "it was cut short"
    expect Station.times("{result.pass} sent {result.name}").size
      == if has_returned { 1 } else { 0 }

    // Only an untried expiry is followed by another final result.
    own = Station.saved().filter(it => it.pass.id == result.pass.id and it.name == result.name)
    finals = own.filter(it => it.outcome is not :unfinished and it.attempts > 0)
    expect own.map(it => it.attempts).is_sorted()
    if result.outcome is not :unfinished and result.attempts > 0 {
      expect finals.map(it => "{it}") == ["{result}"] and own.last() == finals.last()
    } else {
      expect finals.is_empty()
    }
  }
}
