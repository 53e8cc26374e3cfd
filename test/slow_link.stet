// A handler makes many short writes that block, to a pipe that takes a line every 10 ms, and its
// next pass opens in 2 s. It follows each of README.md's remedies for that in turn.

import exec
import postpass { File, Pass, Schedule }
import tasks

data WrongAnswer { about: Text }
data Canceled {}

type Remedy = sleep | yield_now

fn main() {
  if Env.args() is [remedy, source] {
    transmit(Remedy.from_name("{remedy}") else panic("it's one of ours"), "{source}" == "source")
    return
  }

  for remedy in Remedy.all {
    for source in ["source", "no-source"] {
      listen(exec.any_command(["/proc/self/exe", remedy.name, source].map(word => Text(word))))
    }
  }
}

// Each line is about 4,000 bytes, and begins with the milliseconds that are left until the pass.
fn write_lines(opens: Moment, remedy: Remedy) {
  part = "x".repeat(996)  // The log cuts a longer value short.
  for _ in 0..1000 {
    may_go_on = match remedy {
      :sleep => tasks.sleep(1ms) is :woke
      :yield_now => tasks.yield_now()
    }

    if not may_go_on { fail Canceled {} }
    Log.line("{(opens - Clock.now()).ms()} {part} {part} {part} {part}")
  }
}

fn transmit(remedy: Remedy, has_source: Bool) {
  start = Clock.now()
  opens = start + 2s
  passes = [
    Pass { satellite: "heron", id: 1, opens: start - 1m, closes: start },
    Pass { satellite: "heron", id: 2, opens, closes: start + 1h },
  ]

  report = postpass.run(
    Schedule.new(passes, until: opens),
    _ => List<File>(),
    register: handlers => handlers.add("heron", "ack", _ => write_lines(opens, remedy)),
    new_schedules: _ => if has_source { _ = tasks.sleep(2s) },
  )

  result = report.results()[0]
  if result.outcome is not :expired or result.attempts != 1 {
    fail WrongAnswer { about: "{result}" }
  }
}

fn listen(command: exec.Command) {
  :started(child) = exec.start(command, exec.Start { error: :pipe }) else panic("it can run itself")
  link = Exec.stream(child, :error) else panic("it's a pipe")

  var received = List<u8>()
  while Net.read(link, edit received, 4000) is :ok(_) { _ = tasks.sleep(10ms) }

  lines = received.utf8_lossy().lines()
  margins = lines.filter_map(line => line.cut(' ').0.to_int())
  margin = margins.min() else fail WrongAnswer { about: "nothing was written" }
  Console.print("the last write began {margin} ms before the pass")
  if margin <= 0 {
    fail WrongAnswer { about: "a write began {-margin} ms into the pass" }
  }

  if exec.wait_for_end(child) is not :exited(0) { fail WrongAnswer { about: lines.last() else "" } }
}
