fn minute(count: Int) -> Moment { Moment.epoch() + count * 1m }

fn pass_of(satellite: Str, id: Int, opens: Int, closes: Int) -> Pass {
  Pass { satellite, id, opens: minute(opens), closes: minute(closes) }
}

test "a window lasts until the same satellite's next pass, or the end of the schedule" {
  passes = [pass_of("heron", 2, 90, 100), pass_of("tern", 1, 5, 15), pass_of("heron", 1, 0, 10)]
  windows = Schedule.new(passes, until: minute(200)).windows()
  expect windows.map(window => ("{window.pass}", window.ends()))
    == [("heron pass 1", minute(90)), ("tern pass 1", minute(200)), ("heron pass 2", minute(200))]
}

test "a window has its first instant, and not its last" {
  passes = [pass_of("heron", 1, 0, 10), pass_of("heron", 2, 90, 100)]
  window = Schedule.new(passes, until: minute(200)).windows()[0]
  expect not window.has(minute(10) - 1us) and window.has(minute(10))
  expect window.has(minute(90) - 1us) and not window.has(minute(90))
}

test "a window ends with the schedule, even if a later pass is known" {
  passes = [pass_of("heron", 1, 0, 10), pass_of("heron", 2, 90, 100)]
  expect Schedule.new(passes, until: minute(50)).windows()[0].ends() == minute(50)
}

test "a schedule may be empty" {
  expect Schedule.new([], until: minute(0)).windows().is_empty()
}

fn refusal_of(first: Pass, second: Pass) -> Text {
  _ = Schedule.new([first, second], until: minute(200)) catch problem { return "{problem}" }
  ""
}

test "a refusal names the passes at fault" {
  first = pass_of("heron", 1, 0, 10)
  expect refusal_of(first, pass_of("heron", 2, 10, 20)) == ""
  expect refusal_of(first, pass_of("heron", 2, 9, 20))
    == "heron pass 2 opens before heron pass 1 has closed"
  expect refusal_of(first, pass_of("heron", 1, 30, 40)) == "heron pass 1 is listed twice"
  expect refusal_of(first, pass_of("tern", 1, 30, 30)) == "tern pass 1 has to open before it closes"
}

fn two_passes_each() -> Schedule {
  heron = [pass_of("heron", 1, 0, 10), pass_of("heron", 2, 90, 100)]
  tern = [pass_of("tern", 1, 5, 25), pass_of("tern", 2, 25, 30)]
  Schedule.new(heron.list() + tern.list(), until: minute(200))
}

test "a new schedule keeps the passes that it leaves out only if they have opened" {
  moved = pass_of("heron", 1, 1, 11)
  next = Schedule.new([moved], until: minute(50))

  in_force = two_passes_each().replaced_by(next, minute(25) - 1us)
  expect in_force.passes == [moved, pass_of("tern", 1, 5, 25)] and in_force.until == minute(50)
  expect two_passes_each().replaced_by(next, minute(25)).passes
    == in_force.passes + [pass_of("tern", 2, 25, 30)]
}

test "a new schedule is refused if it overlaps a kept pass, and not if that one is dropped" {
  late = pass_of("heron", 7, 95, 105)
  next = Schedule.new([late], until: minute(200))
  expect two_passes_each().replaced_by(next, minute(89)) succeeds
  expect two_passes_each().replaced_by(next, minute(90)) fails ScheduleError.overlap(
    pass_of("heron", 2, 90, 100),
    late,
  )
}

// With so few values, ties and overlaps are common.
type Few = Int where 0 <= it <= 7
data SmallPass { is_heron: Bool, id: Few, opens: Few, closes: Few }
type SmallPasses = List<SmallPass> where it.size <= 4

fn clash(a: SmallPass, b: SmallPass) -> Bool {
  a.is_heron == b.is_heron and (a.id == b.id or (a.opens < b.closes and b.opens < a.closes))
}

test "a schedule is refused only if a pass is empty, or two of them clash" (small: SmallPasses) {
  var is_valid = true
  for at, pass in small {
    if pass.closes <= pass.opens or small[..at].any(other => clash(pass, other)) {
      is_valid = false
    }
  }

  passes =
    small.map(it => pass_of(if it.is_heron { "heron" } else { "tern" }, it.id, it.opens, it.closes))
  if is_valid {
    expect Schedule.new(passes, until: minute(9)) succeeds
  } else {
    expect Schedule.new(passes, until: minute(9)) fails _
  }
}
