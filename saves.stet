// Gets each result to `on_result` exactly once, and a handler's results for a pass in order.
//
// While one of a handler's results for a pass is being saved, its later ones wait in a *line*. An
// untried expiry that has nothing behind it is put off to the *backlog* instead, and is only saved
// once it has one of eight *slots*.

import tasks { Notify }
import ./report { HandlerResult }
import ./schedule { PassKey }

// A result that `on_result` has yet to get. The compiler refuses code that copies or drops one,
// whichever tasks it passes through, and only `save` takes one apart.
internal unique type Unsaved { pub readonly entry: HandlerResult } must finish

internal fn Unsaved.new(take entry: HandlerResult) -> Unsaved { Unsaved { entry } }

// A success has to be saved even during a shutdown, or the next run would repeat it.
fn save(take unsaved: Unsaved, on_result: fn(HandlerResult)) {
  claim call_on_result.calls.size == 1 and call_on_result(unsaved.entry) called

  Unsaved { entry } = take unsaved
  as_cleanup(() => call_on_result(entry, on_result))
}

// A claim can't name a parameter's calls, so it names this.
fn call_on_result(entry: HandlerResult, on_result: fn(HandlerResult)) { on_result(entry) }

// An outage can leave thousands of untried expiries to save. If they all began at once, they'd use
// up the disk's time or the open files, and the results that keep a handler from running twice
// would be lost among them. So only this many are saved at a time.
const slot_count = 8

fn can_be_put_off(entry: HandlerResult) -> Bool {
  entry.outcome is :expired and entry.attempts == 0
}

// Only a task that brings an untried expiry works on the backlog, since any other may have a retry
// to make.
internal fn hand_over(take unsaved: Unsaved, at: Size, on_result: concurrent fn(HandlerResult)) {
  claim join_line.calls.size == 1
    and join_line(LineKey { pass: unsaved.entry.pass.key(), at }, unsaved) called
  claim (save_backlog called) == is_untried_expiry(unsaved)

  is_expiry = can_be_put_off(unsaved.entry)
  join_line(LineKey { pass: unsaved.entry.pass.key(), at }, unsaved, on_result)
  if is_expiry { save_backlog(on_result) }
}

// A handler that's owed afresh doesn't wait for its expiry to be saved, so its next result may have
// to. The task that's saving then saves that too, which keeps them in order even after a cancel.
fn join_line(key: LineKey, take unsaved: Unsaved, on_result: fn(HandlerResult)) {
  // It saves what's first in line and then the rest, or else leaves this result to another task.
  claim Saves.queue.calls.size == 1 and Saves.queue(key, unsaved) called
  claim before save(saved) {
    any Saves.queue returned :go_ahead(first) { save called or saved == first }
  }

  claim before save_rest_of_line(asked) { asked == key and save.calls.size == 1 }
  claim (save_rest_of_line called) == (Saves.queue returned :go_ahead(_))

  match take Saves.queue(key, unsaved) {
    :go_ahead(first) => {
      save(first, on_result)
      save_rest_of_line(key, on_result)
    }
    :in_line(emptied) => {
      _ = emptied.wait_until(() => not Saves.has_line(key, emptied))
    }
    :put_off => {}
  }
}

// Saves each result that has lined up behind a save that has just ended.
fn save_rest_of_line(key: LineKey, on_result: fn(HandlerResult)) {
  claim before save(saved) {
    save.calls.size + 1 == Saves.next.calls.size
      and any Saves.next returned some(next) { next == saved }
  }

  claim before Saves.next(asked) {
    asked == key and save.calls.size == Saves.next.calls.size and not Saves.next returned none
  }

  claim Saves.next returned none

  while take Saves.next(key) is some(next) { save(next, on_result) }
}

// No task waits for a slot, since a cancel would end that wait. The one that frees a slot fills it.
// If results have lined up behind its expiry, neither they nor the backlog wait for the other.
// allow(may-not-terminate): it only goes on once it has saved an expiry.
fn save_backlog(on_result: concurrent fn(HandlerResult)) {
  :rest_of_line(key) = save_expiries(Int.max_value(), on_result) else return
  _ = tasks.all(
    () => save_backlog(on_result),
    () => {
      save_rest_of_line(key, on_result)
      save_backlog(on_result)
    },
  )
}

// Saves up to `limit` expiries, one after another, and returns what's to be saved next.
//
// A plain loop won't do, since a task that waits 1,000 times after a cancel can be stopped, even if
// it only waits for other tasks. So this one saves one expiry, and hands on batches that double.
// allow(may-not-terminate): each batch has a lower limit.
fn save_expiries(limit: Int, on_result: concurrent fn(HandlerResult)) -> NextSave {
  var next = save_an_expiry(on_result), saved = 1
  while next is :another_expiry and saved < limit {
    batch = saved
    (_, next) = tasks.all(() => {}, () => save_expiries(batch, on_result))
    saved += batch
  }

  next
}

fn save_an_expiry(on_result: fn(HandlerResult)) -> NextSave {
  // It's saved once, and holds its slot for just that long.
  claim Saves.begin_expiry.calls.size == 1
  claim before save(saved) {
    any Saves.begin_expiry returned some(next) { next.unsaved == saved }
  }

  claim before Saves.end_expiry(ended) {
    save.calls.size == 1 and any Saves.begin_expiry returned some(next) { next.key == ended }
  }

  claim Saves.end_expiry.calls.size == if Saves.begin_expiry returned none { 0 } else { 1 }
  claim if Saves.begin_expiry returned none {
    result is :nothing
  } else {
    any Saves.end_expiry returned next { next == result }
  }

  Expiry { key, unsaved } = Saves.begin_expiry() else return :nothing
  save(unsaved, on_result)
  Saves.end_expiry(key)
}

// A pass, and a handler's position.
internal data LineKey { pass: PassKey, at: Size }

// What became of a result that was queued.
internal type Queued = go_ahead(Unsaved) | in_line(Notify) | put_off

// What a task that has been working on the backlog has to save next.
internal type NextSave = another_expiry | rest_of_line(LineKey) | nothing

internal data Expiry { key: LineKey, unsaved: Unsaved }

internal port Saves {
  // Gives back a result if the caller is to save it now. That's this one, or the expiry from the
  // backlog that it has to follow. Otherwise it's left for the task that's saving, or put off.
  queue(key: LineKey, take unsaved: Unsaved) -> Queued

  // Notes that a save has ended, and returns the result to save next.
  next(key: LineKey) -> Unsaved?

  // Whether the line that will wake `emptied` is still there, and not just a later one.
  has_line(key: LineKey, emptied: Notify) readonly -> Bool

  // Takes an expiry from the backlog, if there's a free slot.
  begin_expiry() -> Expiry?

  // Frees its slot. Any results that have lined up behind it are the caller's to save.
  end_expiry(key: LineKey) -> NextSave
}

// There's a line for each save that's under way, and `slots` has those that hold a slot.
internal shared type Lines {
  lines: Map<LineKey, Line>,
  backlog: Map<LineKey, Unsaved>,
  slots: Set<LineKey>,
}
  claim @slots.size <= 8

  // No result of an attempt is ever put off, and nor is an expiry that one has to follow.
  claim every key, unsaved in @backlog { is_untried_expiry(unsaved) and not @lines.has(key) }

// `waiting` has the oldest first.
type Line { waiting: List<Unsaved>, emptied: Notify }

internal fn Lines.new() -> Lines { Lines { lines: Map(), backlog: Map(), slots: Set() } }

pub Lines is Saves {
  fn queue(edit self, key: LineKey, take unsaved: Unsaved) -> Queued {
    spec all = (old self).waiting_at(key) + [old unsaved]

    claim (result is :in_line(_)) == (old @lines).has(key)
    claim (result is :put_off)
      == (all.size == 1 and not (old @lines).has(key) and is_untried_expiry(unsaved))
    claim @lines.has(key) == (result is not :put_off)
    claim all
      == if result is :go_ahead(first) { [first] + @waiting_at(key) } else { @waiting_at(key) }
    claim changes_only(key, old self, self) and @slots == old @slots

    if edit @lines.get(key) is some(line) {
      line.waiting.push(unsaved)
      return :in_line(line.emptied)
    }

    if take @backlog.swap_remove(key) is some(expiry) {
      open_line(edit @lines, key, [unsaved])
      return :go_ahead(expiry)
    }

    if can_be_put_off(unsaved.entry) {
      put_off(edit @backlog, key, unsaved)
      return :put_off
    }

    open_line(edit @lines, key, [])
    :go_ahead(unsaved)
  }

  fn next(edit self, key: LineKey) -> Unsaved? {
    spec waited = (old @lines)[key].waiting

    claim (result is none)
      == (waited.is_empty() or (waited.size == 1 and is_untried_expiry(waited[0])))
    claim match result {
      some(next) => @lines.has(key) and (old self).waiting_at(key) == [next] + @waiting_at(key)
      none => not @lines.has(key) and (old self).waiting_at(key) == @waiting_at(key)
    }

    claim changes_only(key, old self, self) and @slots == old @slots

    edit line = @lines[key]
    if not line.waiting.is_empty() {
      next = line.waiting.remove(0)
      if not line.waiting.is_empty() or not can_be_put_off(next.entry) { return next }
      put_off(edit @backlog, key, next)
    }

    close_line(edit @lines, key)
    none
  }

  fn has_line(self, key: LineKey, emptied: Notify) -> Bool {
    @lines.get(key) is some(line) and line.emptied == emptied
  }

  fn begin_expiry(edit self) -> Expiry? {
    claim (result is none) == ((old @backlog).is_empty() or (old @slots).size == 8)
    claim match result {
      some(next) => (old @backlog).get(next.key) == some(next.unsaved)
        and @lines.has(next.key)
        and @waiting_at(next.key).is_empty()
        and @slots.has(next.key)
        and changes_only(next.key, old self, self)
      none => @lines == old @lines and @backlog == old @backlog
    }

    if @backlog.is_empty() or @slots.size >= slot_count { return none }

    key = copy @backlog.key_at(0)
    unsaved = @backlog.swap_remove(key) else panic("it's the first entry")
    open_line(edit @lines, key, [])
    _ = @slots.add(key)
    Expiry { key, unsaved }
  }

  fn end_expiry(edit self, key: LineKey) -> NextSave {
    spec is_followed = not (old self).waiting_at(key).is_empty()

    claim result
      == if is_followed {
        :rest_of_line(key)
      } else if @backlog.is_empty() {
        :nothing
      } else {
        :another_expiry
      }

    claim @lines.has(key) == is_followed and @waiting_at(key) == (old self).waiting_at(key)
    claim changes_only(key, old self, self) and not @slots.has(key)

    _ = @slots.swap_remove(key)
    if not @lines[key].waiting.is_empty() { return :rest_of_line(key) }

    close_line(edit @lines, key)
    if @backlog.is_empty() { :nothing } else { :another_expiry }
  }
}

fn open_line(edit lines: Map<LineKey, Line>, key: LineKey, take waiting: List<Unsaved>) {
  if take lines.put(key, Line { waiting, emptied: Notify.new() }) is some(_old) {
    panic("there was no line")
  }
}

fn close_line(edit lines: Map<LineKey, Line>, key: LineKey) {
  Line { waiting, emptied } = lines.swap_remove(key) else panic("there was a line")
  waiting.drop_empty()
  emptied.wake_all()
}

fn put_off(edit backlog: Map<LineKey, Unsaved>, key: LineKey, take expiry: Unsaved) {
  if take backlog.put(key, expiry) is some(_old) { panic("nothing was put off for this line") }
}

// The tasks that save empty their lines and the backlog, so nothing is left once they've all ended.
// But no proof can follow that across tasks, and with this none has to.
internal fn save_what_is_left(take left: Lines, on_result: fn(HandlerResult)) {
  Lines { lines, backlog, .. } = take left
  for _, line in take lines {
    for unsaved in take line.waiting { save(unsaved, on_result) }
  }

  for _, expiry in take backlog { save(expiry, on_result) }
}

spec fn is_untried_expiry(unsaved: Unsaved) -> Bool {
  unsaved.entry.outcome is :expired and unsaved.entry.attempts == 0
}

// The results for this line whose saves have yet to begin, oldest first.
spec fn Lines.waiting_at(self, key: LineKey) -> [Unsaved] {
  if @backlog.get(key) is some(expiry) { [expiry] } else { @lines.get(key)?.waiting else [] }
}

spec fn changes_only(key: LineKey, before: Lines, after: Lines) -> Bool {
  every other: LineKey {
    other == key
      or (after.lines.get(other) == before.lines.get(other)
        and after.backlog.get(other) == before.backlog.get(other)
        and after.slots.has(other) == before.slots.has(other))
  }
}
