// Corrects for a clock that was fast. Whatever happened before a run started or took a schedule had
// happened by then, however it was dated.

import ./progress { Job }
import ./schedule { PassKey }

internal data JobKey { pass: PassKey, job: Job }

// Each time here starts out as a date, and goes back to that of any schedule that's then taken at
// an earlier one. `jobs` has each job's latest event in this run, which is a failure or the start
// of a read. `earlier_runs` starts out as the start of this one.
internal type Dates { pub readonly earlier_runs: Moment, pub readonly jobs: Map<JobKey, Moment> }

internal fn Dates.new(now: Moment) -> Dates {
  claim result.earlier_runs == now and result.jobs.is_empty()

  Dates { earlier_runs: now, jobs: Map() }
}

internal fn Dates.note(edit self, job: JobKey, date: Moment) { @jobs[job] = date }

// Notes that a schedule is taken at `now`.
internal fn Dates.correct(edit self, now: Moment) {
  claim @are_all_by(now)

  // A later schedule never puts a retry off again.
  claim @earlier_runs == min(old @earlier_runs, now)
  claim every job, time in old @jobs { @jobs.get(job) == some(min(time, now)) }

  @earlier_runs = min(@earlier_runs, now)
  for _, edit time in @jobs { time = min(time, now) }
}

// A time by which the job's latest event had happened, whether in this run or an earlier one.
internal fn Dates.happened_by(self, job: JobKey) -> Moment {
  claim every now: Moment {
    if @are_all_by(now) { result <= now }
  }

  @jobs.get(job) else @earlier_runs
}

internal spec fn Dates.are_all_by(self, now: Moment) -> Bool {
  @earlier_runs <= now and every _, time in @jobs { time <= now }
}
