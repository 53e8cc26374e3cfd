// Starts after a week's outage, with 1,640 expiries and 40 handlers still due, and saves each
// result to a real log.

import cores
import exec
import io
import json
import postpass { File, HandlerResult, Pass, Report, Schedule }
import tasks

data WrongAnswer { about: Text }

fn main() {
  if Env.args().is_empty() {
    io.with_temp_folder(folder => cancel_and_restart("{folder}/log"))

    few_files = exec.ResourceLimit { resource: :files, soft: 1024, hard: 1024 }
    Console.print(exec.output("/proc/self/exe few-files", exec.Start { limits: [few_files] }))
  } else {
    for may_stall in [true, false] {
      io.with_temp_folder(folder => save_everything("{folder}/log", may_stall))
    }
  }
}

fn missed_week() -> Schedule {
  now = Clock.now()
  passes = List.filled_by(20 * 42, at => {
    closes = now - 1m - (at / 20) * 4h
    Pass { satellite: "sat{at % 20}", id: at, opens: closes - 10m, closes }
  })

  Schedule.new(passes, until: now + 1h)
}

// README.md advises `cores.without_blocking` for a disk that may stall.
fn save(log: Path, result: HandlerResult, may_stall: Bool) {
  line = json.encode(result)
  if may_stall {
    cores.without_blocking(() => io.append_lines(log, line))
  } else {
    io.append_lines(log, line)
  }
}

fn run_station(plan: Schedule, log: Path, may_stall: Bool) -> Report {
  postpass.run(
    plan,
    _ => List<File>(),
    on_result: result => save(log, result, may_stall) catch _ {},
    register: handlers => for satellite in 0..20 {
      for name in ["acknowledge", "resend"] {
        handlers.add("sat{satellite}", name, _ => {})
      }
    },
  )
}

fn saved_in(log: Path) -> List<HandlerResult> {
  io.read_text(log).lines().map(line => json.decode<HandlerResult>(line))
}

fn successes(results: [HandlerResult]) -> Int {
  results.count(result => result.outcome is :succeeded)
}

fn cancel_and_restart(log: Path) {
  plan = missed_week()
  _ = tasks.limit_waits(5s, () => run_station(plan, log, may_stall: true))
  saved = saved_in(log)
  if successes(saved) != 40 {
    fail WrongAnswer { about: "{successes(saved)} successes were saved" }
  }

  restarted = postpass.run(
    plan,
    _ => List<File>(),
    earlier: saved,
    on_result: result => if result.attempts > 0 { panic("a handler ran again") },
    register: handlers => for satellite in 0..20 {
      for name in ["acknowledge", "resend"] {
        handlers.add("sat{satellite}", name, _ => {})
      }
    },
  )

  if successes(restarted.results()) != 40 { fail WrongAnswer { about: "the restart" } }
}

fn save_everything(log: Path, may_stall: Bool) {
  start = Clock.now()
  results = run_station(missed_week(), log, may_stall).results()
  Console.print("1,680 saves took {Clock.now() - start}")

  saved = saved_in(log)
  if saved.size != 1680 or Set.of(saved.map(describe)) != Set.of(results.map(describe)) {
    fail WrongAnswer { about: "{saved.size} results were saved" }
  }
}

fn describe(result: HandlerResult) -> Text { "{result.pass} {result}" }
