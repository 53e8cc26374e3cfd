// Draws slow saves, a cancel, and schedules that expire many handlers and undo that. Then checks
// when each result was handed over.

import postpass { Outcome, Schedule, fake_elapsed, fake_schedule_with_ids, fake_wait_until }
import tasks
import ./station { no_files }

const satellites = 14

type Seconds = Int where 0 <= it <= 6

// What a schedule says of a satellite's first pass. Its second stays open for the whole test.
table FirstPass | closes: Duration | next_opens: Duration {
  missed        | -10m             | -5m
  due           | -10m             | 2h
  still_open    | 1h               | 2h
}

// It's given `after` the one before it, and has the first `missed` satellites as missed anyway.
data Plan { after: Seconds, missed: Missed, passes: [FirstPass; satellites] }
type Missed = Int where 0 <= it <= satellites
type Plans = List<Plan> where it.size <= 5
type SaveTimes = [Seconds; satellites]

fn Plan.of(self, satellite: Int) -> FirstPass {
  if satellite < @missed { :missed } else { @passes[satellite] }
}

fn Plan.schedule(self) -> Schedule {
  var listed = List<(Text, Int, Duration, Duration)>()
  for satellite in 0..satellites {
    listed.push(("{satellite}", 1, -20m, @of(satellite).closes))
    listed.push(("{satellite}", 2, @of(satellite).next_opens, 3h))
  }

  fake_schedule_with_ids(listed, until: 1m)
}

data Known { outcome: Outcome, at: Duration }
data Save { outcome: Outcome, began: Duration, ended: Duration }

// For each satellite, when its results became known, and when they were saved.
shared port Diary = Entries { note_plan, note_save, known, saves }

type Entries {
  owed: List<Bool> = List.filled(satellites, true),
  results: List<List<Known>> = List.filled(satellites, []),
  calls: List<List<Save>> = List.filled(satellites, []),
}

fn Entries.note_plan(edit self, plan: Plan) {
  for satellite, edit results in @results {
    if results.last()?.outcome == :succeeded { continue }
    match plan.of(satellite) {
      :missed => if @owed[satellite] {
        results.push(Known { outcome: :expired, at: fake_elapsed() })
      }
      :due => results.push(Known { outcome: :succeeded, at: fake_elapsed() })
      :still_open => {}
    }

    @owed[satellite] = plan.of(satellite) is :still_open
  }
}

fn Entries.note_save(edit self, satellite: Int, save: Save) { @calls[satellite].push(save) }
fn Entries.known(self) -> List<List<Known>> { @results }
fn Entries.saves(self) -> List<List<Save>> { @calls }

with postpass, Diary = Entries {}

// The odd milliseconds keep schedules, the ends of saves and the cancel apart.
fn run_station(first: Plan, later: [Plan], save_times: SaveTimes) {
  Diary.note_plan(first)
  _ = postpass.run(
    first.schedule(),
    no_files,
    on_result: result => {
      satellite = result.pass.satellite.to_int() else panic("a satellite is named by its position")
      began = fake_elapsed()
      _ = tasks.sleep((save_times[satellite] + 1) * 1s)
      Diary.note_save(satellite, Save { outcome: result.outcome, began, ended: fake_elapsed() })
    },
    register: handlers => for satellite in 0..satellites {
      handlers.add("{satellite}", "ack", _ => {})
    },
    new_schedules: schedules => for plan in later {
      if not fake_wait_until(fake_elapsed() + plan.after * 1s + 10ms) { return }
      expect schedules.give(plan.schedule()) succeeds
      Diary.note_plan(plan)
    },
  )
}

fn under_way(saves: [Save], time: Duration) -> Int {
  saves.count(save => save.began <= time < save.ended)
}

test "only an expiry that nothing follows waits for other passes, and only behind eight more" (
  first: Plan,
  later: Plans,
  save_times: SaveTimes,
  cancel: Seconds?,
) {
  lasts = cancel.map(seconds => seconds * 1s + 500ms) else forever
  tasks.limit_waits(lasts, () => run_station(first, later, save_times))

  // Which expiries began with nothing to follow them, and from when until when any was put off.
  var unfollowed = List<Save>(), waits = List<(Duration, Duration)>()
  for satellite, saves in Diary.saves() {
    known = Diary.known()[satellite]
    expect saves.map(save => save.outcome) == known.map(result => result.outcome)

    for at, save in saves {
      ready = max(known[at].at, saves.get(at - 1)?.ended else 0s)
      followed_at = known.get(at + 1)?.at else forever
      latest = if save.outcome is :expired { max(ready, followed_at) } else { ready }
      expect ready <= save.began <= latest

      if save.outcome is :expired and save.began < followed_at { unfollowed.push(save) }
      waits.push((ready, save.began))
    }
  }

  for save in unfollowed { expect under_way(unfollowed, save.began) <= 8 }
  for (from, until) in waits {
    for time in [from] + unfollowed.map(save => save.ended) {
      if from <= time < until { expect under_way(unfollowed, time) == 8 }
    }
  }
}
