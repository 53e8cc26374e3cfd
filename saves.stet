// Gets each result to `on_result` exactly once, and a handler's results for a pass in order.

import tasks { Notify }
import ./report { HandlerResult }
import ./schedule { PassKey }

// A result that `on_result` has yet to get. The compiler refuses code that copies or drops one,
// whichever tasks it passes through, and only `save` takes one apart.
internal unique type Unsaved { pub readonly entry: HandlerResult } must finish

internal fn Unsaved.new(take entry: HandlerResult) -> Unsaved { Unsaved { entry } }

// A success has to be saved even during a shutdown, or the next run would repeat it.
fn save(take unsaved: Unsaved, on_result: fn(HandlerResult)) {
  claim call_on_result.calls.size == 1 and call_on_result(unsaved.entry) called

  Unsaved { entry } = take unsaved
  as_cleanup(() => call_on_result(entry, on_result))
}

// A claim can't name a parameter's calls, so it names this.
fn call_on_result(entry: HandlerResult, on_result: fn(HandlerResult)) { on_result(entry) }

// A handler that's owed afresh doesn't wait for its expiry to be saved, so its next result may have
// to. The task that's saving then saves that too, which keeps them in order even after a cancel.
internal fn hand_over(take unsaved: Unsaved, at: Size, on_result: fn(HandlerResult)) {
  // It saves this result and then each one that has lined up, once each, or else leaves it in line.
  claim Saves.queue.calls.size == 1
    and Saves.queue(LineKey { pass: unsaved.entry.pass.key(), at }, unsaved) called
  claim before save(saved) {
    Saves.queue returned :go_ahead(_)
      and save.calls.size == Saves.next.calls.size
      and if save called {
        any Saves.next returned some(next) { next == saved }
      } else {
        saved == unsaved
      }
  }

  claim before Saves.next(asked) {
    asked.pass == unsaved.entry.pass.key()
      and asked.at == at
      and save.calls.size == Saves.next.calls.size + 1
      and not Saves.next returned none
  }

  claim Saves.queue returned :in_line(_) or Saves.next returned none

  key = LineKey { pass: unsaved.entry.pass.key(), at }
  match take Saves.queue(key, unsaved) {
    :go_ahead(own) => {
      save(own, on_result)
      while take Saves.next(key) is some(next) { save(next, on_result) }
    }
    :in_line(emptied) => {
      _ = emptied.wait_until(() => not Saves.has_line(key, emptied))
    }
  }
}

// A pass, and a handler's position.
internal data LineKey { pass: PassKey, at: Size }

internal type Place = go_ahead(Unsaved) | in_line(Notify)

internal port Saves {
  // Gives the result back if the caller is to save it now. Otherwise it's left for the task that's
  // saving.
  queue(key: LineKey, take unsaved: Unsaved) -> Place
    claim if result is :go_ahead(own) { own == unsaved }

  // Notes that a save has ended, and returns the result to save next.
  next(key: LineKey) -> Unsaved?

  // Whether the line that will wake `emptied` is still there, and not just a later one.
  has_line(key: LineKey, emptied: Notify) readonly -> Bool
}

// There's a line for each save that's under way.
internal shared type Lines { lines: Map<LineKey, Line> }

// `waiting` has the oldest first.
type Line { waiting: List<Unsaved>, emptied: Notify }

internal fn Lines.new() -> Lines { Lines { lines: Map() } }

pub Lines is Saves {
  fn queue(edit self, key: LineKey, take unsaved: Unsaved) -> Place {
    claim (result is :in_line(_)) == (old @lines).has(key) and @lines.has(key)
    claim @lines[key].waiting
      == if (old @lines).get(key) is some(line) { line.waiting + [unsaved] } else { [] }
    claim changes_only(key, old @lines, @lines)

    if edit @lines.get(key) is some(line) {
      line.waiting.push(unsaved)
      return :in_line(line.emptied)
    }

    if take @lines.put(key, Line { waiting: [], emptied: Notify.new() }) is some(_old) {
      panic("there was no line")
    }

    :go_ahead(unsaved)
  }

  fn next(edit self, key: LineKey) -> Unsaved? {
    claim match result {
      some(next) => @lines.has(key) and (old @lines)[key].waiting == [next] + @lines[key].waiting
      none => (old @lines)[key].waiting.is_empty() and not @lines.has(key)
    }

    claim changes_only(key, old @lines, @lines)

    edit line = @lines[key]
    if not line.waiting.is_empty() { return line.waiting.remove(0) }

    Line { waiting, emptied } = @lines.swap_remove(key) else panic("there was a line")
    waiting.drop_empty()
    emptied.wake_all()
    none
  }

  fn has_line(self, key: LineKey, emptied: Notify) -> Bool {
    @lines.get(key) is some(line) and line.emptied == emptied
  }
}

// A task that's saving empties its line, so nothing is left once they've all ended. But no proof
// can follow that across tasks, and with this none has to.
internal fn save_what_is_left(take left: Lines, on_result: fn(HandlerResult)) {
  for _, line in take left.lines {
    for unsaved in take line.waiting { save(unsaved, on_result) }
  }
}

spec fn changes_only(key: LineKey, before: Map<LineKey, Line>, after: Map<LineKey, Line>) -> Bool {
  every other: LineKey { other == key or after.get(other) == before.get(other) }
}
