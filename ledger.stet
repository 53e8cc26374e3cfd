// What a run knows of each pass, which all of its tasks share.

import ./history { History }
import ./progress { Progress }
import ./report { HandlerResult, PassReport, Report }
import ./schedule { PassKey, Schedule, Window }

internal shared port Ledger = Books { begin, is_owed, end_read, begin_turn, end_turn, report }

// `names` has each satellite's handlers, in the order that they were added.
internal type Books {
  past: History,
  plan: Schedule = Schedule.empty(),
  names: Map<Text, List<Text>> = Map(),
  passes: Map<PassKey, Record> = Map(),
}

// There's a job for each of the satellite's handlers, which is named by its position.
type Record { jobs: List<Job>, reading: Progress = Progress {} }

type Job { name: Text, progress: Progress }

internal fn Books.new(take past: History) -> Books { Books { past } }

// Takes the first schedule.
fn Books.begin(edit self, take names: Map<Text, List<Text>>, take plan: Schedule, now: Moment) {
  @names = names
  for window in plan.windows() {
    added: [Text] = @names.get(window.pass.satellite) else []
    jobs = added.map(name => Job { name, progress: @past.progress_of(window, name, now) })
    @passes[window.pass.key()] = Record { jobs }
  }

  @plan = plan
}

// Whether any handler is owed for this pass.
fn Books.is_owed(self, key: PassKey) -> Bool {
  @passes[key].jobs.any(job => job.progress.outcome is :unfinished)
}

fn Books.end_read(edit self, key: PassKey, take reading: Progress) {
  @passes[key].reading = if reading.outcome is :succeeded { Progress {} } else { reading }
}

// How far the handler at this position has got, or none if it isn't owed.
fn Books.begin_turn(self, key: PassKey, at: Size) -> Progress? {
  job = @passes[key].jobs[at]
  if job.progress.outcome is :unfinished { job.progress } else { none }
}

fn Books.end_turn(edit self, key: PassKey, at: Size, take progress: Progress) {
  @passes[key].jobs[at].progress = progress
}

fn Books.report(self) -> Report {
  // The report has each pass once, in order.
  claim is_permutation(result.passes.map(entry => entry.pass), @plan.passes)
  claim every j in 0..result.passes.size {
    every i in 0..j { result.passes[i].pass.opens <= result.passes[j].pass.opens }
  }

  passes = @plan.in_report_order().map(pass => {
    record = @passes[pass.key()]
    handlers = record.jobs.map(job => HandlerResult.new(pass, job.name, job.progress))
    PassReport { pass, handlers, read_failure: record.reading.last_failure }
  })

  Report { passes }
}
