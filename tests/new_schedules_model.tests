// Gives a run generated schedules, and compares it with a model that steps from moment to moment.

import postpass {
  File, HandlerResult, Outcome, Schedule, Settling, fake_elapsed, fake_file, fake_time,
  fake_wait_until,
}
import tasks
import ./station { Refused, heron }

type Minutes = Int where 0 <= it <= 6
type Failures = Int where 0 <= it <= 3
type Shortening = Int where 0 <= it <= 45

// A pass opens `gap` after the one before it closed, and lasts a minute more than `length`.
data PlannedPass { gap: Minutes, length: Minutes, is_left_out: Bool }

// It's given `after` the one before it, and ends `ends_early` before minute 45.
data Plan { after: Minutes, passes: [PlannedPass; 4], is_reversed: Bool, ends_early: Shortening? }
type Plans = List<Plan> where it.size <= 3

data Behavior { failures: Failures, is_slow: Bool, returns_if_canceled: Bool }
type Behaviors = [Behavior; 2]

// The odd milliseconds here and in `times_given` keep apart what could otherwise go either way,
// such as a retry and a new schedule.
const spacing = 62s + 3ms
const slow_time = 150s

data Times { id: Int, opens: Duration, closes: Duration }

fn Plan.listed(self) -> List<Times> {
  var listed = List<Times>(), free_from = 0s
  for at, pass in @passes {
    opens = free_from + pass.gap * 1m
    free_from = opens + (pass.length + 1) * 1m
    id = if @is_reversed { 3 - at } else { at }
    if not pass.is_left_out { listed.push(Times { id, opens, closes: free_from }) }
  }

  listed
}

fn Plan.until(self) -> Duration { 45m - (@ends_early else 0) * 1m }

fn Plan.schedule(self) -> Schedule {
  heron(@listed().map(pass => (pass.id, pass.opens, pass.closes)), @until())
}

fn times_given(later: [Plan]) -> List<Duration> {
  List.filled_by(later.size, at => later[..at + 1].sum(plan => plan.after) * 1m + (200 + at) * 1ms)
}

// What happened to each pass or handler, in order.
shared port Diary = Entries { note, count, all }
type Entries { lines: Map<Text, List<Text>> = Map() }

fn Entries.note(edit self, topic: Str, time: Duration, line: Str) {
  @lines.get_or_insert(topic, []).push("{time} {line}")
}

fn Entries.count(self, topic: Str) -> Size { @lines.get(topic)?.size else 0 }
fn Entries.all(self) -> Map<Text, List<Text>> { @lines }

type Handler {
  outcome: Outcome = :unfinished,
  attempts: Int = 0,
  ready_at: Duration = 0s,
  finishes_at: Duration? = none,
}

type Model {
  passes: List<Times>,
  until: Duration,
  settling: Duration,
  handlers: List<List<Handler>> = List.filled(4, List.filled(2, Handler {})),
  read_at: List<Duration?> = [none, none, none, none],
  diary: Entries = Entries {},
}

fn Model.next_opens(self, pass: Times) -> Duration {
  @passes.map(other => other.opens).filter(opens => opens > pass.opens).min() else 24h
}

fn Model.has_files(self, pass: Times) -> Bool { (@read_at[pass.id] else -1s) >= pass.closes }

// Returns whether it was taken.
fn Model.give(edit self, plan: Plan, now: Duration) -> Bool {
  listed = plan.listed()
  kept = @passes.filter(pass => pass.opens <= now and listed.all(other => other.id != pass.id))
  if kept.any(a => listed.any(b => a.opens < b.closes and b.opens < a.closes)) {
    @diary.note("refusals", now, "")
    return false
  }

  @passes = (kept + listed).sorted_by(pass => pass.opens)
  @until = plan.until()
  for pass in copy @passes {
    if now >= @next_opens(pass) { continue }
    for edit state in @handlers[pass.id] {
      if state.outcome is :expired and state.attempts == 0 { state = Handler {} }
    }
  }

  true
}

fn Model.record(edit self, pass: Times, handler: Int, now: Duration, outcome: Outcome) {
  edit state = @handlers[pass.id][handler]
  state = Handler { outcome, attempts: state.attempts, ready_at: now + spacing }
  @diary.note("saves {pass.id} {handler}", now, "{outcome} {state.attempts} of {pass.closes}")
}

// Does what's due for one handler and pass.
fn Model.step(
  edit self,
  pass: Times,
  handler: Int,
  behavior: Behavior,
  now: Duration,
  is_new: Bool,
) {
  next_opens = @next_opens(pass)
  ends = min(next_opens, @until)
  is_inside = pass.closes <= now < ends
  state = copy @handlers[pass.id][handler]
  if state.outcome is not :unfinished { return }

  is_settling = now < pass.closes + @settling and pass.closes + @settling * 2 <= ends
  if is_inside and not @has_files(pass) and not is_settling {
    @read_at[pass.id] = now
    @diary.note("reads {pass.id}", now, "")
  }

  if state.finishes_at == some(now) {
    @record(
      pass,
      handler,
      now,
      if state.attempts > behavior.failures { :succeeded } else { :unfinished },
    )
  } else if state.finishes_at is not none {
    if is_inside and now < ends - 200ms { return }
    returned: Outcome = if now + 200ms >= next_opens { :expired } else { :cut_short }
    @record(pass, handler, now, if behavior.returns_if_canceled { returned } else { :unfinished })
  } else if now >= next_opens and (is_new or now <= @until) {
    @record(pass, handler, now, :expired)
  } else if is_inside and @has_files(pass) and now >= state.ready_at {
    @handlers[pass.id][handler].attempts += 1
    @handlers[pass.id][handler].finishes_at = now + if behavior.is_slow { slow_time } else { 0s }
    @diary.note("starts {pass.id} {handler}", now, "read at {@read_at[pass.id] else 24h}")
  } else {
    return
  }

  @step(pass, handler, behavior, now, is_new)
}

// Every time at which something could be due.
fn Model.moments(self) -> List<Duration> {
  var moments: List<Duration> = [@until - 200ms, @until]
  for pass in @passes {
    moments.extend([pass.opens - 200ms, pass.opens, pass.closes, pass.closes + @settling])
  }

  for handlers in @handlers {
    for state in handlers { moments.push(state.finishes_at else state.ready_at) }
  }

  moments
}

fn model_of(first: Plan, later: [Plan], behaviors: Behaviors, settling: Duration) -> Model {
  var model = Model { passes: first.listed(), until: first.until(), settling }, now = 0s
  given = times_given(later)
  loop {
    is_new = given.find(now) is some(at) and model.give(later[at], now)
    for pass in copy model.passes {
      for handler, behavior in behaviors { model.step(pass, handler, behavior, now, is_new) }
    }

    now = (model.moments() + given).filter(time => time > now).min() else return model
  }
}

fn note_save(result: HandlerResult) {
  line = "{result.outcome} {result.attempts} of {result.pass.closes - fake_time(0s)}"
  Diary.note("saves {result.pass.id} {result.name}", fake_elapsed(), line)
}

test "reads, starts, saves, refusals and the report are as the model says" (
  first: Plan,
  later: Plans,
  behaviors: Behaviors,
) with postpass, Diary = Entries {} {
  compare_with_model(first, later, behaviors, settling: 0s)
}

test "they're as the model says with a settling time too" (
  first: Plan,
  later: Plans,
  behaviors: Behaviors,
  settling: Minutes,
) with postpass, Diary = Entries {} {
  compare_with_model(first, later, behaviors, (settling + 1) * 1m)
}

fn compare_with_model(first: Plan, later: [Plan], behaviors: Behaviors, settling: Settling) {
  report = postpass.run(
    first.schedule(),
    pass => {
      Diary.note("reads {pass.id}", fake_elapsed(), "")
      [fake_file("read at {fake_elapsed()}", "#")].list()
    },
    spacing,
    on_result: note_save,
    register: handlers => for handler, behavior in behaviors {
      handlers.add("heron", "{handler}", arrival => {
        topic = "starts {arrival.pass.id} {handler}"
        Diary.note(topic, fake_elapsed(), arrival.files[0].name)
        if behavior.is_slow and tasks.sleep(slow_time) is not :woke {
          if not behavior.returns_if_canceled { fail Refused {} }
        } else if Diary.count(topic) <= behavior.failures {
          fail Refused {}
        }
      })
    },
    new_schedules: schedules => for at, time in times_given(later) {
      _ = fake_wait_until(time)
      schedules.give(later[at].schedule()) catch _ { Diary.note("refusals", time, "") }
    },
    settling: settling,
  )

  model = model_of(first, later, behaviors, settling)
  expect Diary.all() == model.diary.all()
  expect report.passes.size == model.passes.size
  for at, pass in model.passes {
    entry = report.passes[at]
    expect (entry.pass.id, entry.pass.opens, entry.pass.closes)
      == (pass.id, fake_time(pass.opens), fake_time(pass.closes))
    expect entry.handlers.map(it => (it.outcome, Int(it.attempts)))
      == model.handlers[pass.id].map(state => (state.outcome, state.attempts))
  }
}
