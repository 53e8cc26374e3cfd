// The helpers that the tests of whole runs share. Importers don't get this file.
//
// Unless a test says otherwise, Heron has passes at 0–10 and 90–100 minutes, and one handler,
// `ack`, and every schedule ends at 240. Times are true times, whatever the clock says.

import clock { FakeClock }
import postpass {
  Arrival, Failure, File, HandlerResult, Handlers, Outcome, Pass, Report, Schedule, Schedules,
  Settling, Spacing, fake_file, fake_schedule_with_ids, fake_time,
}
import sim
import tasks

// What happened and when, and what `on_result` was given.
pub shared port Station = Records { elapsed, restart_at, note, times, journal, save, saves, saved }
pub type Records { began: MonotonicTime, events: List<Event> = [], calls: List<Save> = [] }

data Event { what: Text, at: Duration }
pub data Save { result: HandlerResult, at: Duration }

pub fn Records.new() -> Records { Records { began: Clock.monotonic() } }

fn Records.elapsed(self) -> Duration { Clock.monotonic() - @began }

// Forgets what has happened so far, and takes it that the true time is `time`.
fn Records.restart_at(edit self, time: Duration) {
  self = Records { began: Clock.monotonic() - time }
}

fn Records.note(edit self, what: Str) { @events.push(Event { what, at: @elapsed() }) }

fn Records.times(self, what: Str) -> List<Duration> {
  @events.filter(event => event.what == what).map(event => event.at)
}

// Each event, after the minute in which it happened.
fn Records.journal(self) -> List<Text> { @events.map(event => "{event.at / 1m}m {event.what}") }

fn Records.save(edit self, take result: HandlerResult) {
  @calls.push(Save { result, at: @elapsed() })
}

fn Records.saves(self) -> List<Save> { @calls }
fn Records.saved(self) -> List<HandlerResult> { @calls.map(call => call.result) }

// The clock that `with postpass` gives, for a test that has to set it.
pub fn exact_clock() -> FakeClock {
  sim.set_max_delay(0ms)
  FakeClock { ms: fake_time(0m).ms() }
}

// Returns false if it's canceled first.
pub fn wait_until(time: Duration) -> Bool {
  tasks.sleep(max(time - Station.elapsed(), 0s)) is :woke
}

// Each of Heron's passes is an id, and the times at which it opens and closes.
pub fn heron(passes: [(Int, Duration, Duration)], until: Duration = 240m) -> Schedule {
  listed: List<(Text, Int, Duration, Duration)> =
    passes.map(((id, opens, closes)) => ("heron", id, opens, closes))
  fake_schedule_with_ids(listed, until)
}

pub fn usual() -> Schedule { heron([(1, 0m, 10m), (2, 90m, 100m)]) }
pub fn short_window() -> Schedule { heron([(1, 0m, 10m), (2, 30m, 40m)], until: 55m) }

// Heron has this many passes, which open every 90 minutes and last 10.
pub fn regular_passes(count: Size, until: Duration) -> Schedule {
  heron(List.filled_by(count, at => (at + 1, at * 90m, at * 90m + 10m)), until)
}

// What a run would have saved of `ack` for one of those.
pub fn ack_result(
  id: Int,
  outcome: Outcome,
  attempts: Size,
  last_failure: Failure? = none,
) -> HandlerResult {
  opens = fake_time((id - 1) * 90m)
  pass = Pass { satellite: "heron", id, opens, closes: opens + 10m }
  HandlerResult { pass, name: "ack", outcome, attempts, last_failure }
}

pub data Refused {}
pub data DiskOffline {}

pub fn no_files(_pass: Pass) -> List<File> { [] }
pub fn unreadable(_pass: Pass) -> List<File> { fail DiskOffline {} }

// One file of five chunks, which is named for the time of this read. Until `whole_at` it only has
// those that are drawn in `so_far`.
pub fn photo(so_far: Str, whole_at: Duration) -> List<File> {
  now = Station.elapsed()
  [fake_file("read at {now}", if now < whole_at { so_far } else { "#####" })]
}

pub fn note_chunks(arrival: Arrival) {
  Station.note("has {arrival.files[0].received}, lacks {arrival.files[0].missing}")
}

// Fails if it's canceled, and notes when.
pub fn work_for(time: Duration) {
  if tasks.sleep(time) is not :woke {
    Station.note("canceled")
    fail Refused {}
  }
}

// Two handlers that note their names. The second fails until minute 20.
pub fn add_steady_and_flaky(edit added: Handlers) {
  added.add("heron", "steady", _ => Station.note("steady"))
  added.add("heron", "flaky", _ => {
    Station.note("flaky")
    if Station.elapsed() < 20m { fail Refused {} }
  })
}

// Gives each schedule at its time. A refusal fails the test, unless it's expected and is noted.
pub fn give_in_turn(schedules: Schedules, later: [(Duration, Schedule)], may_refuse: Bool = false) {
  for (time, next) in later {
    if not wait_until(time) { return }
    schedules.give(next) catch refusal {
      expect may_refuse
      Station.note("{refusal}")
    }
  }
}

// Follows `first`, and then the `later` schedules. Each "read", each "ack" and each save is noted
// as it begins.
pub fn run_ack(
  first: Schedule = usual(),
  later: [(Duration, Schedule)] = [],
  may_refuse: Bool = false,
  earlier: [HandlerResult] = [],
  spacing: Spacing = 30s,
  settling: Settling = 0s,
  save_time: Duration = 0s,
  read: scope concurrent fn(Pass) -> List<File> fails DiskOffline | Refused = no_files,
  ack: scope concurrent fn(Arrival) fails Refused = return_at_once,
) -> Report {
  postpass.run(
    first,
    pass => {
      Station.note("read")
      read(pass)
    },
    spacing,
    earlier,
    on_result: result => {
      Station.save(result)
      if save_time > 0s { _ = tasks.sleep(save_time) }
    },
    register: handlers => handlers.add("heron", "ack", arrival => {
      Station.note("ack")
      ack(arrival)
    }),
    new_schedules: schedules => give_in_turn(schedules, later, may_refuse),
    settling: settling,
  )
}

pub fn return_at_once(_arrival: Arrival) {}

// What the report says of the first pass's first handler.
pub fn first_result(report: Report) -> Text { "{report.results()[0]}" }

// Each result in full, after its pass.
pub fn results_in(report: Report) -> List<Text> {
  report.results().map(result => "{result.pass} {result}")
}

// Each result's pass, handler, outcome and attempts.
pub fn summaries(report: Report) -> List<Text> { report.results().map(summary) }

// The same for each save, after the minute in which it began.
pub fn save_summaries() -> List<Text> {
  Station.saves().map(save => "{save.at / 1m}m {summary(save.result)}")
}

fn summary(result: HandlerResult) -> Text {
  "{result.pass.id} {result.name} {result.outcome} {result.attempts}"
}
