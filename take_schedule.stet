// How the Ledger takes its first schedule, and each new one.

part of ledger

// Takes the first schedule.
fn Books.begin(edit self, take names: Map<Text, List<Text>>, take plan: Schedule, now: Moment) {
  require @passes.is_empty()
  claim identical(@names, names)
    and identical(@plan, plan)
    and @numbering.in_force == old @numbering.in_force
  claim is_taken_up(plan, now, old @passes, @passes, @past)
  claim @dates.earlier_runs == now and @dates.are_all_by(now)

  @names = names
  @put_in_force(plan, now)
  @dates = Dates.new(now)
}

// Takes a new schedule.
fn Books.replace(edit self, next: Schedule, now: Moment) fails ScheduleError {
  claim if fails { identical(self, old self) }
  claim if succeeds {
    @numbering.in_force == old @numbering.in_force + 1
      and identical(@names, old @names)
      and (old @plan).is_replaced_as(@plan, next, now)
      and is_taken_up(@plan, now, old @passes, @passes, @past)
  }

  claim fails == (old @plan).clashes_with(next, now)
  claim if succeeds { @is_all_dated_by(now) }

  plan = @plan.replaced_by(next, now)

  // Every window ends here, and those of the passes that stay are then set again.
  for pass in @plan.passes { @passes[pass.key()].end_window(pass, now) }

  @put_in_force(plan, now)
  @correct_dates(now)
  @numbering.advance()
}

// A pass that has been dropped is corrected too, since it may come back.
fn Books.correct_dates(edit self, now: Moment) {
  claim @is_all_dated_by(now)
  claim identical(self, Books { ..old self, passes: @passes, dates: @dates })
  claim every key, record in old @passes {
    @passes.get(key) is some(same) and same.handlers == record.handlers
  }

  @dates.correct(now)
  for _, edit record in @passes { record.drop_misdated_files(now) }
}

fn Books.put_in_force(edit self, take plan: Schedule, now: Moment) {
  claim identical(@plan, plan)
    and identical(@names, old @names)
    and @numbering.in_force == old @numbering.in_force
  claim is_taken_up(plan, now, old @passes, @passes, @past)

  windows = plan.windows()
  prove every window in windows {
    window.has_expired(now) == plan.has_next_opened(window.pass, now)
  }

  for at, window in windows {
    invariant identical(@names, old @names)
      and identical(@past, old @past)
      and @numbering.in_force == old @numbering.in_force
    invariant every key, record in @passes { record.window.pass.key() == key }
    invariant every i in 0..at {
      @passes.get(windows[i].pass.key()) is some(record)
        and carries_on(
          record.handlers,
          (old @passes).get(windows[i].pass.key()),
          windows[i].pass,
          windows[i].has_expired(now),
          @past,
        )
    }

    invariant every other: PassKey {
      (any i in 0..at { windows[i].pass.key() == other })
        or identical(@passes.get(other), (old @passes).get(other))
    }

    prove every i in 0..at { windows[i].pass.key() != window.pass.key() }
    key = window.pass.key()
    if edit @passes.get(key) is some(record) {
      record.move_to(window, now)
    } else {
      added: [Text] = @names.get(key.satellite) else []
      @passes[key] = PassRecord.new(window, added, @past, now)
    }
  }

  @plan = plan
}

spec fn Books.is_all_dated_by(self, now: Moment) -> Bool {
  @dates.are_all_by(now) and every _, record in @passes {
    if record.reading.found is some(found) { found.began_at <= now }
  }
}

// Each pass of `plan` carries on from what this run knows of it, or else from what earlier ones
// did. Nothing changes for a pass that's left out.
spec fn is_taken_up(
  plan: Schedule,
  now: Moment,
  before: Map<PassKey, PassRecord>,
  after: Map<PassKey, PassRecord>,
  past: History,
) -> Bool {
  (every pass in plan.passes {
    after.get(pass.key()) is some(record)
      and carries_on(
        record.handlers,
        before.get(pass.key()),
        pass,
        plan.has_next_opened(pass, now),
        past,
      )
  })
    and every key, record in before {
      (any pass in plan.passes { pass.key() == key })
        or (after.get(key) is some(same) and same.handlers == record.handlers)
    }
}

spec fn carries_on(
  handlers: [HandlerRecord],
  before: PassRecord?,
  pass: Pass,
  has_next_opened: Bool,
  past: History,
) -> Bool {
  match before {
    some(was) => handlers.size == was.handlers.size and every at, handler in was.handlers {
      handlers[at] == reconsidered(handler, has_next_opened)
    }
    none => every handler in handlers {
      handler.progress == past.progress_of(pass, handler.name, has_next_opened)
        and handler.inherited == handler.progress
        and handler.issued.is_empty()
        and not handler.is_in_turn
    }
  }
}
