// What earlier runs did, so that a restart doesn't do it again.

import ./progress { Progress }
import ./report { HandlerResult }
import ./schedule { Pass }

// A pass's times are left out, since a new schedule may have corrected them.
data HandlerKey { satellite: Text, pass_id: Int, handler: Text }

// Each handler's results for each pass, in the order that they were given to the run.
internal type History { results: Map<HandlerKey, List<HandlerResult>> }

internal fn History.new(results: [HandlerResult]) -> History {
  claim result.follows(results)
  claim every pass: Pass {
    every handler: Text {
      result.is_done(pass, handler) == is_done_in(results, pass, handler)
    }
  }

  // A handler that's still owed carries on from where it was left.
  claim every pass: Pass {
    every handler: Text {
      every has_next_opened: Bool {
        progress = result.progress_of(pass, handler, has_next_opened)
        if standing(results, pass, handler, has_next_opened) is none {
          match left_at(results, pass, handler) {
            some(left) if left.attempts > 0 or has_next_opened => says(left, progress)
            else => progress == Progress {}
          }
        }
      }
    }
  }

  // Nothing that was saved holds up a handler that has never been tried, if there's still time.
  claim every pass: Pass {
    every handler: Text {
      if has_no_attempts(results, pass, handler) {
        result.progress_of(pass, handler, false) == Progress {}
      }
    }
  }

  past = History { results: results.group_by(earlier => key_of(earlier.pass, earlier.name)) }
  prove every pass: Pass {
    every handler: Text {
      own: [HandlerResult] = past.results.get(key_of(pass, handler)) else []
      own == results.filter(earlier => is_about(earlier, pass, handler))
    }
  }

  past
}

// Where a handler stands, as a schedule brings its pass in.
internal fn History.progress_of(self, pass: Pass, handler: Str, has_next_opened: Bool) -> Progress {
  own: [HandlerResult] = @results.get(key_of(pass, handler)) else []
  latest = own.last() else return Progress {}
  if own.first_where(earlier => earlier.progress().is_done()) is some(done) {
    return done.progress()
  }

  // An untried expiry gives way to a result with attempts, and to nothing else.
  counted = match own.last_where(earlier => earlier.outcome is :expired) {
    some(expiry) => own.last_where(earlier => earlier.attempts > 0) else expiry
    none => latest
  }

  // A wrong clock or schedule can expire a handler before its turn, and misdate a failed read.
  if counted.attempts == 0 and not has_next_opened { return Progress {} }
  counted.progress()
}

// Whether an earlier run says that this handler is done with this pass.
internal fn History.is_done(self, pass: Pass, handler: Str) -> Bool {
  @results.get(key_of(pass, handler)) is some(own)
    and own.any(earlier => earlier.progress().is_done())
}

fn key_of(pass: Pass, handler: Str) -> HandlerKey {
  HandlerKey { satellite: pass.satellite, pass_id: pass.id, handler }
}

// A handler is let off exactly when a final result of its own still stands.
internal spec fn History.follows(self, results: [HandlerResult]) -> Bool {
  every pass: Pass {
    every handler: Text {
      every has_next_opened: Bool {
        progress = @progress_of(pass, handler, has_next_opened)
        match standing(results, pass, handler, has_next_opened) {
          some(kept) => says(kept, progress)
          none => progress.outcome is :unfinished
        }
      }
    }
  }
}

// The result that a new run has to repeat for this handler and pass, or none if it's still owed.
internal spec fn standing(
  results: [HandlerResult],
  pass: Pass,
  handler: Text,
  has_next_opened: Bool,
) -> HandlerResult? {
  claim if result is some(kept) { kept.outcome is not :unfinished }
  claim if is_done_in(results, pass, handler) { result is not none }

  if has_no_attempts(results, pass, handler) and has_next_opened {
    results.last_where(earlier => is_about(earlier, pass, handler) and earlier.outcome is :expired)
  } else {
    results.first_where(earlier => is_about(earlier, pass, handler) and is_done(earlier))
  }
}

// A handler's last result, or its last with attempts if it has ever been said to have expired.
spec fn left_at(results: [HandlerResult], pass: Pass, handler: Text) -> HandlerResult? {
  has_expiry = any earlier in results {
    is_about(earlier, pass, handler) and earlier.outcome is :expired
  }

  results.last_where(
    earlier => is_about(earlier, pass, handler) and (earlier.attempts > 0 or not has_expiry)
  )
}

internal spec fn is_done_in(results: [HandlerResult], pass: Pass, handler: Text) -> Bool {
  any earlier in results { is_about(earlier, pass, handler) and is_done(earlier) }
}

spec fn has_no_attempts(results: [HandlerResult], pass: Pass, handler: Text) -> Bool {
  not is_done_in(results, pass, handler) and every earlier in results {
    if is_about(earlier, pass, handler) { earlier.attempts == 0 }
  }
}

spec fn is_done(earlier: HandlerResult) -> Bool {
  earlier.outcome is not :unfinished and not (earlier.outcome is :expired and earlier.attempts == 0)
}

spec fn is_about(earlier: HandlerResult, pass: Pass, handler: Text) -> Bool {
  earlier.pass.satellite == pass.satellite
    and earlier.pass.id == pass.id
    and earlier.name == handler
}

internal spec fn says(entry: HandlerResult, so_far: Progress) -> Bool {
  entry.outcome == so_far.outcome
    and entry.attempts == so_far.attempts
    and entry.last_failure == so_far.last_failure
}
