// Numbers a run's schedules from 0, so that a task can tell whether its own is still in force.

import tasks { Notify }

// `changed` is woken when either of the others changes.
internal type Numbering {
  pub readonly in_force: Int = 0,
  pub readonly is_closed: Bool = false,
  pub readonly changed: Notify,
}

internal fn Numbering.new() -> Numbering { Numbering { changed: Notify.new() } }

internal fn Numbering.advance(edit self) {
  claim @in_force == old @in_force + 1

  @in_force += 1
  @changed.wake_all()
}

// Notes that no more schedules will come.
internal fn Numbering.close(edit self) {
  @is_closed = true
  @changed.wake_all()
}

// Whether the schedule with this number has come, even if it has since been replaced.
internal fn Numbering.has_reached(self, number: Int) -> Bool { @in_force >= number }

internal fn Numbering.is_awaiting(self, number: Int) -> Bool {
  not @has_reached(number) and not @is_closed
}
