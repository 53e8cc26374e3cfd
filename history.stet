// What earlier runs did, so that a restart or a new schedule doesn't do it again.

import ./progress { Progress }
import ./report { HandlerResult }
import ./schedule { Pass }

// A pass's times are left out, since a new schedule may have corrected them.
data Job { satellite: Text, pass_id: Int, handler: Text }

internal type History { jobs: Map<Job, Progress> }

// A later result replaces an earlier one only if that was unfinished.
internal fn History.new(results: [HandlerResult]) -> History {
  var jobs = Map<Job, Progress>()
  for result in results {
    HandlerResult { pass, name, outcome, attempts, last_failure } = result
    edit known = jobs.get_or_insert(job_of(pass, name), Progress {})
    if known.outcome is :unfinished { known = Progress { outcome, attempts, last_failure } }
  }

  History { jobs }
}

internal fn History.progress_of(self, pass: Pass, handler: Str) -> Progress {
  @jobs.get(job_of(pass, handler)) else Progress {}
}

fn job_of(pass: Pass, handler: Str) -> Job {
  Job { satellite: pass.satellite, pass_id: pass.id, handler }
}
