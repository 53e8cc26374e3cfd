// What earlier runs did, so that a restart or a new schedule doesn't do it again.

import ./progress { Progress }
import ./report { HandlerResult }
import ./schedule { Pass }

// A pass's times are left out, since a new schedule may have corrected them.
data Job { satellite: Text, pass_id: Int, handler: Text }

internal type History { jobs: Map<Job, Progress> }

// A later result replaces an earlier one only if that was unfinished.
internal fn History.new(results: [HandlerResult]) -> History {
  claim every pass: Pass {
    every handler: Text {
      result.progress_of(pass, handler) == recorded(results, pass, handler)
    }
  }

  var jobs = Map<Job, Progress>()
  for at, earlier in results {
    invariant every asked: Pass {
      every handler: Text {
        (jobs.get(job_of(asked, handler)) else Progress {})
          == recorded(results[..at], asked, handler)
      }
    }

    HandlerResult { pass, name, outcome, attempts, last_failure } = earlier
    edit known = jobs.get_or_insert(job_of(pass, name), Progress {})
    if known.outcome is :unfinished { known = Progress { outcome, attempts, last_failure } }
  }

  History { jobs }
}

internal fn History.progress_of(self, pass: Pass, handler: Str) -> Progress {
  @jobs.get(job_of(pass, handler)) else Progress {}
}

fn job_of(pass: Pass, handler: Str) -> Job {
  Job { satellite: pass.satellite, pass_id: pass.id, handler }
}

// How far these results say that a handler had got after a pass.
internal spec fn recorded(results: [HandlerResult], pass: Pass, handler: Text) -> Progress {
  // A handler is let off only by a result of its own, and no later result makes it owed again.
  claim (result.outcome is not :unfinished) == is_settled(results, pass, handler)

  last = results.last() else return Progress {}
  before = recorded(results[..results.size - 1], pass, handler)
  if is_about(last, pass, handler) and before.outcome is :unfinished {
    Progress { outcome: last.outcome, attempts: last.attempts, last_failure: last.last_failure }
  } else {
    before
  }
}

internal spec fn is_settled(results: [HandlerResult], pass: Pass, handler: Text) -> Bool {
  any earlier in results {
    is_about(earlier, pass, handler) and earlier.outcome is not :unfinished
  }
}

spec fn is_about(earlier: HandlerResult, pass: Pass, handler: Text) -> Bool {
  earlier.pass.satellite == pass.satellite
    and earlier.pass.id == pass.id
    and earlier.name == handler
}
