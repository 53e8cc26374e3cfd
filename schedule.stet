// The pass schedule, and the window that it leaves for each pass's handlers.

import json { Json }

// A pass is open from `opens` up to `closes`, which isn't included. `id` tells it from the
// satellite's other passes, even if its times are corrected, so it must never be used again for
// another. An orbit number will do.
pub data Pass { satellite: Text, id: Int, opens: Moment, closes: Moment }

Pass is Json

Pass is Shown {
  fn text(self) -> Text { "{@satellite} pass {@id}" }
}

// What a pass is matched by, since a new schedule may have corrected its times.
internal data PassKey { satellite: Text, id: Int }

internal fn Pass.key(self) -> PassKey { PassKey { satellite: @satellite, id: @id } }

// `passes` are in the order that they open, and include every pass that's open before `until`.
pub type Schedule { pub readonly passes: List<Pass>, pub readonly until: Moment }
  claim every pass in @passes { pass.opens < pass.closes }
  claim every j in 0..@passes.size {
    every i in 0..j { may_follow(@passes[i], @passes[j]) }
  }
  claim have_distinct_ids(@passes)

pub type ScheduleError = empty_pass(Pass) | repeated_id(Pass) | overlap(Pass, Pass)

ScheduleError is Shown {
  fn text(self) -> Text {
    match self {
      :empty_pass(pass) => "{pass} has to open before it closes"
      :repeated_id(pass) => "{pass} is listed twice"
      :overlap(first, second) => "{second} opens before {first} has closed"
    }
  }
}

// The passes may come in any order. Nothing runs from `until` on, since a pass that isn't listed
// could be open by then.
pub fn Schedule.new(passes: [Pass], until: Moment) -> Schedule fails ScheduleError {
  claim succeeds == is_valid(passes)
  claim if succeeds {
    is_permutation(result.passes, passes) and result.until == until
  }

  in_order = passes.sorted_by(pass => pass.opens)
  check_ids(in_order)
  check_times(in_order)
  Schedule { passes: in_order, until }
}

internal fn Schedule.empty() -> Schedule { Schedule { passes: [], until: Moment.epoch() } }

// What's in force once `next` is taken at `now`: its passes and its end, and each pass that it
// leaves out and that has already opened.
internal fn Schedule.replaced_by(self, next: Schedule, now: Moment) -> Schedule
    fails ScheduleError {
  claim fails == @clashes_with(next, now)
  claim if succeeds { @is_replaced_as(result, next, now) }

  listed = Set.of(next.passes.map(pass => pass.key()))
  kept = @passes.filter(pass => pass.opens <= now and not listed.has(pass.key()))
  Schedule.new(kept + next.passes, next.until)
}

fn check_ids(passes: [Pass]) fails ScheduleError {
  claim succeeds == have_distinct_ids(passes)

  var seen = Set<(Text, Int)>()
  for at, pass in passes {
    invariant every key: (Text, Int) {
      seen.has(key) == any i in 0..at { key == (passes[i].satellite, passes[i].id) }
    }

    if not seen.add((pass.satellite, pass.id)) { fail :repeated_id(pass) }
  }
}

fn check_times(passes: [Pass]) fails ScheduleError {
  proved require every j in 0..passes.size {
    every i in 0..j { passes[i].opens <= passes[j].opens }
  }

  claim succeeds
    == ((every pass in passes { pass.opens < pass.closes }) and every j in 0..passes.size {
      every i in 0..j { may_follow(passes[i], passes[j]) }
    })

  for at, pass in passes {
    invariant every i in 0..at {
      every j in i + 1..passes.size { may_follow(passes[i], passes[j]) }
    }

    if pass.closes <= pass.opens { fail :empty_pass(pass) }
    if next_pass(passes, at) is some(next) and next.opens < pass.closes {
      fail :overlap(pass, next)
    }
  }
}

// The same satellite's next pass after the one at this position.
fn next_pass(passes: [Pass], at: Size) -> read Pass? {
  require at < passes.size

  passes[at + 1..].first_where(later => later.satellite == passes[at].satellite)
}

// When a pass's handlers may run: from its close until the satellite's next pass opens, or the
// schedule ends.
pub data Window { pass: Pass, next_opens: Moment?, until: Moment }

pub fn Window.ends(self) -> Moment {
  claim result <= @until and (result == @until or @next_opens == some(result))
  claim if @next_opens is some(opens) { result <= opens }

  if @next_opens is some(opens) { min(opens, @until) } else { @until }
}

pub fn Window.has(self, now: Moment) -> Bool {
  spec has_next_begun = @next_opens is some(opens) and now >= opens

  claim result == (now >= @pass.closes and now < @until and not has_next_begun)

  @pass.closes <= now < @ends()
}

pub fn Window.has_expired(self, now: Moment) -> Bool { @next_opens is some(opens) and now >= opens }

// One window for each pass, in the same order.
internal fn Schedule.windows(self) -> List<Window> {
  claim result.size == @passes.size
  claim every at, window in result { window.pass == @passes[at] and window.until == @until }
  claim every window in result { is_next_opening(window.next_opens, window.pass, @passes) }

  // No pass of the satellite is open at any time in a window.
  claim every window in result {
    every now: Moment {
      if window.has(now) {
        every pass in @passes {
          pass.satellite != window.pass.satellite or now < pass.opens or now >= pass.closes
        }
      }
    }
  }

  List.filled_by(@passes.size, at => {
    Window { pass: @passes[at], next_opens: next_pass(@passes, at)?.opens, until: @until }
  })
}

// The same windows, with a list for each satellite.
internal fn Schedule.windows_by_satellite(self) -> List<List<Window>> {
  claim every group in result {
    every window in group {
      @passes.has(window.pass) and every now: Moment {
        if window.has(now) { @is_follow_up_time(window.pass, now) }
      }
    }
  }

  claim every group in result {
    every window in group {
      every now: Moment {
        window.has_expired(now) == @has_next_opened(window.pass, now)
      }
    }
  }

  // No pass is left out or repeated.
  claim result.sum(group => group.size) == @passes.size
  claim every pass in @passes {
    any group in result {
      any window in group { window.pass == pass }
    }
  }

  all = @windows()
  groups = all.group_by(window => window.pass.satellite)
  proof sum_by_groups(all, window => window.pass.satellite, groups, _ => 1)
  groups.values()
}

// Passes that open together go in the order of their satellites' first passes.
internal fn Schedule.in_report_order(self) -> List<Pass> {
  claim is_permutation(result, @passes)
  claim every j in 0..result.size {
    every i in 0..j { result[i].opens <= result[j].opens }
  }

  var ranks = Map<Text, Size>()
  for pass in @passes {
    if not ranks.has(pass.satellite) { ranks[pass.satellite] = ranks.size }
  }

  @passes.sorted_by(pass => (pass.opens, ranks[pass.satellite]))
}

// By this time `pass` has closed, no later pass of its satellite has opened, and no other is open.
internal spec fn Schedule.is_follow_up_time(self, pass: Pass, now: Moment) -> Bool {
  pass.closes <= now < @until and every other in @passes {
    other.satellite != pass.satellite
      or now < other.opens
      or (other.opens <= pass.opens and other.closes <= now)
  }
}

internal spec fn Schedule.has_next_opened(self, pass: Pass, now: Moment) -> Bool {
  any other in @passes { is_later_pass(other, pass) and other.opens <= now }
}

internal spec fn Schedule.clashes_with(self, next: Schedule, now: Moment) -> Bool {
  any kept in @passes {
    is_kept(kept, next, now) and any listed in next.passes { overlap(kept, listed) }
  }
}

internal spec fn Schedule.is_replaced_as(
  self,
  in_force: Schedule,
  next: Schedule,
  now: Moment,
) -> Bool {
  in_force.until == next.until and every pass: Pass {
    in_force.passes.has(pass)
      == (next.passes.has(pass) or (@passes.has(pass) and is_kept(pass, next, now)))
  }
}

// Every pass opens before it closes, and no two of one satellite overlap or share an id.
spec fn is_valid(passes: [Pass]) -> Bool {
  (every pass in passes { pass.opens < pass.closes }) and every j in 0..passes.size {
    every i in 0..j { are_apart(passes[i], passes[j]) }
  }
}

spec fn are_apart(a: Pass, b: Pass) -> Bool {
  a.satellite != b.satellite or (a.id != b.id and (a.closes <= b.opens or b.closes <= a.opens))
}

spec fn overlap(a: Pass, b: Pass) -> Bool {
  a.satellite == b.satellite and a.opens < b.closes and b.opens < a.closes
}

spec fn is_kept(pass: Pass, next: Schedule, now: Moment) -> Bool {
  pass.opens <= now
    and every listed in next.passes { listed.satellite != pass.satellite or listed.id != pass.id }
}

spec fn have_distinct_ids(passes: [Pass]) -> Bool {
  every j in 0..passes.size {
    every i in 0..j {
      passes[i].satellite != passes[j].satellite or passes[i].id != passes[j].id
    }
  }
}

spec fn may_follow(first: Pass, second: Pass) -> Bool {
  first.opens <= second.opens
    and (first.satellite != second.satellite or first.closes <= second.opens)
}

spec fn is_later_pass(other: Pass, pass: Pass) -> Bool {
  other.satellite == pass.satellite and other.opens > pass.opens
}

// `opening` is the earliest that a later pass of this satellite opens, or none if it has none.
spec fn is_next_opening(opening: Moment?, pass: Pass, passes: [Pass]) -> Bool {
  match opening {
    none => every other in passes { not is_later_pass(other, pass) }
    some(opens) => (any other in passes { is_later_pass(other, pass) and other.opens == opens })
      and every other in passes {
        if is_later_pass(other, pass) { opens <= other.opens }
      }
  }
}
