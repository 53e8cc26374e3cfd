// What only a built program on the real clock shows: handlers that overrun or compute for long, and
// large inputs.

import postpass { File, Handlers, Pass, Schedule, Settling }
import tasks

data WrongAnswer { about: Text }

fn main() {
  stop_handlers_that_overrun()
  stop_handlers_while_schedules_come()
  stop_a_handler_before_it_acts_in_the_next_pass()
  give_others_a_turn_during_long_work()
  split_a_large_file()
  catch_up_on_a_long_schedule(settling: 0s)
  catch_up_on_a_long_schedule(settling: 1s)
  begin_a_long_schedule_with_slow_saves()
  replace_a_long_schedule()
  take_many_schedules()
}

fn no_files(_pass: Pass) -> List<File> { [] }

fn stop_handlers_that_overrun() {
  start = Clock.now()
  passes = [
    Pass { satellite: "heron", id: 1, opens: start - 1m, closes: start },
    Pass { satellite: "heron", id: 2, opens: start + 2s, closes: start + 1h },
  ]

  report = postpass.run(Schedule.new(passes, until: start + 2s), no_files, register: handlers => {
    handlers.add("heron", "ignore", _ => while Clock.now() < start + 30s { _ = tasks.sleep(1h) })
    handlers.add("heron", "spin", _ => compute_until(start + 30s))
  })

  Console.print("two handlers overran until {Clock.now() - start}")
  expected: List<Text> = [
    "ignore: expired after 1 attempt (last failure: it had to be stopped)",
    "spin: expired after 1 attempt (last failure: it had to be stopped)",
    "ignore: unfinished after 0 attempts",
    "spin: unfinished after 0 attempts",
  ]
  if report.results().map(result => "{result}") != expected {
    fail WrongAnswer { about: "{report}" }
  }
}

// The next pass is first due in 1 s, and is then moved to open in `opens_in`.
fn run_with_moved_pass(opens_in: Duration, handle: scope concurrent fn()) -> Text {
  start = Clock.now()
  last = Pass { satellite: "heron", id: 1, opens: start - 1m, closes: start }
  next = Pass { satellite: "heron", id: 2, opens: start + 1s, closes: start + 1h }
  first = Schedule.new([last, next], until: start + 1h)
  moved = Schedule.new([Pass { ..next, opens: start + opens_in }], until: start + opens_in)

  report = postpass.run(
    first,
    no_files,
    register: handlers => handlers.add("heron", "work", _ => handle()),
    new_schedules: schedules => if tasks.sleep(200ms) is :woke {
      schedules.give(moved) catch _ { panic("the passes are apart") }
    },
  )

  "{report.results()[0]}"
}

fn stop_handlers_while_schedules_come() {
  end = Clock.now() + 30s
  stopped = "work: expired after 1 attempt (last failure: it had to be stopped)"
  answers = [
    (run_with_moved_pass(1s, () => compute_until(end)), stopped),
    (run_with_moved_pass(100ms, () => while Clock.now() < end { _ = tasks.sleep(1h) }), stopped),
    (run_with_moved_pass(5s, () => { _ = tasks.sleep(1.5s) }), "work: succeeded after 1 attempt"),
  ]

  for (answer, expected) in answers {
    if answer != expected { fail WrongAnswer { about: answer } }
  }
}

// This handler would act 60 ms into the next pass, and never waits, so it hears of no cancel.
fn stop_a_handler_before_it_acts_in_the_next_pass() {
  start = Clock.now()
  passes = [
    Pass { satellite: "heron", id: 1, opens: start - 1m, closes: start },
    Pass { satellite: "heron", id: 2, opens: start + 2s, closes: start + 1h },
  ]

  report = postpass.run(Schedule.new(passes, until: start + 3s), no_files, register: handlers => {
    handlers.add("heron", "late", _ => {
      compute_until(start + 2060ms)
      fail WrongAnswer { about: "acting during the pass" }
    })
  })

  expected = "late: expired after 1 attempt (last failure: it had to be stopped)"
  if "{report.results()[0]}" != expected { fail WrongAnswer { about: "{report}" } }
}

fn compute_until(end: Moment) {
  while Clock.now() < end {}
}

// Heron's handlers would compute through the whole of Tern's window, and Tern's would never run.
// They use the two ways that README.md gives to prevent that.
fn give_others_a_turn_during_long_work() {
  start = Clock.now()
  passes = [
    Pass { satellite: "heron", id: 1, opens: start - 2m, closes: start },
    Pass { satellite: "tern", id: 1, opens: start - 1m, closes: start + 50ms },
    Pass { satellite: "tern", id: 2, opens: start + 3s, closes: start + 1h },
  ]

  report = postpass.run(Schedule.new(passes, until: start + 6s), no_files, register: handlers => {
    handlers.add("heron", "yield", _ => while Clock.now() < start + 4s and tasks.yield_now() {})
    handlers.add("heron", "limit", _ => {
      tasks.isolated(tasks.Limits { cpu: :per_slice(100ms) }, f: () => compute_until(start + 30s))
    })

    handlers.add("tern", "acknowledge", _ => {})
  })

  expected: List<Text> = ["succeeded", "unfinished", "succeeded", "unfinished"]
  if report.results().map(result => "{result.outcome}") != expected {
    fail WrongAnswer { about: "{report}" }
  }
}

// Every other chunk has arrived, which makes the most ranges.
fn split_a_large_file() {
  start = Clock.now()
  file = File.new("survey", 8_000_000, List.filled(1_000_000, u8(0b0101_0101)))
  Console.print("8,000,000 chunks took {Clock.now() - start}")
  if file.received.size != 4_000_000 or file.missing.size != 4_000_000 {
    fail WrongAnswer { about: "the large file's ranges" }
  }
}

// Twenty satellites have 5,000 passes each, 90 minutes apart.
fn many_passes(last_closes: Moment) -> List<Pass> {
  List.filled_by(100_000, at => {
    closes = last_closes - (4999 - at / 20) * 90m
    Pass { satellite: "sat{at % 20}", id: at, opens: closes - 10m, closes }
  })
}

fn add_acknowledgments(edit handlers: Handlers) {
  for satellite in 0..20 {
    handlers.add("sat{satellite}", "acknowledge", _ => {})
  }
}

// Only each satellite's last pass can still be followed up.
fn catch_up_on_a_long_schedule(settling: Settling) {
  start = Clock.now()
  passes = many_passes(last_closes: start).reversed()  // A schedule may be in any order.
  plan = Schedule.new(passes, until: start + 1h)
  report = postpass.run(plan, no_files, settling: settling, register: add_acknowledgments)

  took = Clock.now() - start
  Console.print("100,000 passes that settle for {settling} took {took}")
  if took < settling { fail WrongAnswer { about: "the settling time" } }

  results = report.results()
  succeeded = results.count(result => result.outcome is :succeeded)
  expired = results.count(result => result.outcome is :expired)
  if succeeded != 20 or expired != 99_980 { fail WrongAnswer { about: "the long schedule" } }
}

// Half of the passes have been missed, and saving each result takes longer than the run is given.
fn begin_a_long_schedule_with_slow_saves() {
  start = Clock.now()
  passes = many_passes(last_closes: start + 2499 * 90m)
  report = tasks.limit_waits(
    4s,
    () => postpass.run(
      Schedule.new(passes, until: start + 4000h),
      no_files,
      on_result: _ => { _ = tasks.sleep(5s) },
      register: add_acknowledgments,
    ),
  )

  Console.print("100,000 passes with saves of 5 s took {Clock.now() - start}")
  results = report.results()
  succeeded = results.count(result => result.outcome is :succeeded)
  expired = results.count(result => result.outcome is :expired)
  if succeeded != 20 or expired != 50_000 { fail WrongAnswer { about: "the slow saves" } }
}

// Every pass is moved by a minute, after half of them have been missed.
fn replace_a_long_schedule() {
  start = Clock.now()
  passes = many_passes(last_closes: start + 2499 * 90m)
  moved = passes.map(pass => Pass { ..pass, opens: pass.opens - 1m, closes: pass.closes - 1m })
  next = Schedule.new(moved, until: start)
  report = postpass.run(
    Schedule.new(passes, until: start + 4000h),
    no_files,
    register: add_acknowledgments,
    new_schedules: schedules => if tasks.sleep(2s) is :woke {
      given_at = Clock.now()
      schedules.give(next) catch _ { panic("no pass is left out") }
      Console.print("taking a schedule of 100,000 passes took {Clock.now() - given_at}")
    },
  )

  expired = report.results().count(result => result.outcome is :expired)
  if report.passes.map(entry => entry.pass) != next.passes or expired != 50_000 {
    fail WrongAnswer { about: "the long schedule's times" }
  }
}

// One handler runs through them all, and waits until the last has been given.
fn take_many_schedules() {
  start = Clock.now()
  pass = Pass { satellite: "heron", id: 1, opens: start - 1m, closes: start }
  plans = List.filled_by(100_000, at => Schedule.new([pass], until: start + 1h + at * 1s))
  all_given = tasks.Notify.new()
  report = postpass.run(
    plans[0],
    no_files,
    register: handlers => handlers.add("heron", "wait", _ => { _ = all_given.wait() }),
    new_schedules: schedules => {
      _ = tasks.sleep(100ms)
      for next in plans {
        _ = tasks.sleep(0s)
        schedules.give(next) catch _ { panic("no pass is left out") }
      }

      all_given.wake_all()
    },
  )

  Console.print("100,000 schedules took {Clock.now() - start}")
  if "{report.results()}" != "[wait: succeeded after 1 attempt]" {
    fail WrongAnswer { about: "{report}" }
  }
}
