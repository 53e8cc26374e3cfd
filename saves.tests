import ./progress { Progress }
import ./schedule { Pass }

shared port Saved = SavedAttempts { add, all }
type SavedAttempts { attempts: List<Int> = [] }

fn SavedAttempts.add(edit self, result: HandlerResult) { @attempts.push(result.attempts) }
fn SavedAttempts.all(self) -> List<Int> { @attempts }

with Saved = SavedAttempts {}

fn failure(attempts: Size) -> Unsaved {
  pass = Pass { satellite: "heron", id: 1, opens: Moment.epoch(), closes: Moment.epoch() + 10m }
  Unsaved.new(HandlerResult.new(pass, "ack", Progress { attempts }))
}

test "results that come during a save wait their turn, and none is left at the end" {
  var lines = Lines.new()
  with Saves = edit lines {
    tasks.each_index(4, at => {
      _ = tasks.sleep(at * 1m)
      hand_over(failure(at + 1), 0, result => {
        _ = tasks.sleep(10m / result.attempts)
        Saved.add(result)
      })
    })
  }

  expect Saved.all() == [1, 2, 3, 4] and lines.lines.is_empty()
  save_what_is_left(lines, result => Saved.add(result))
  expect Saved.all() == [1, 2, 3, 4]
}

test "a result that no task took from its line would still be saved" {
  var lines = Lines.new()
  key = LineKey { pass: PassKey { satellite: "heron", id: 1 }, at: 0 }
  with Saves = edit lines {
    for attempts in 1..=3 {
      if take Saves.queue(key, failure(attempts)) is :go_ahead(own) {
        save(own, result => Saved.add(result))
      }
    }
  }

  save_what_is_left(lines, result => Saved.add(result))
  expect Saved.all() == [1, 2, 3]
}

test "a task whose result was saved from the line goes on, though another save begins at once" {
  var lines = Lines.new()
  with Saves = edit lines {
    tasks.each_index(2, at => {
      _ = tasks.sleep(at * 1m)
      hand_over(failure(at + 1), 0, save_slowly)
      if at == 0 { hand_over(failure(3), 0, save_slowly) }
    })
  }

  save_what_is_left(lines, save_slowly)
  expect Saved.all() == [1, 2, 3]
}

fn save_slowly(result: HandlerResult) {
  _ = tasks.sleep(10m)
  Saved.add(result)
}

test "an expiry that no task took from the backlog would still be saved" {
  var lines = Lines.new()
  pass = Pass { satellite: "heron", id: 1, opens: Moment.epoch(), closes: Moment.epoch() + 10m }
  expiry = Unsaved.new(HandlerResult.new(pass, "ack", Progress { outcome: :expired }))
  with Saves = edit lines {
    join_line(LineKey { pass: pass.key(), at: 0 }, expiry, save_slowly)
  }

  expect Saved.all().is_empty()
  save_what_is_left(lines, save_slowly)
  expect Saved.all() == [0]
}
