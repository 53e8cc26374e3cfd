// How far reading one pass's files has got, and what it found.

import ./chunks { File }
import ./progress { Progress }

// What a read found, and when it began.
internal data Found { files: List<File>, began_at: Moment }

// `progress` starts again once a read has worked, since there may have to be a second. A read can
// outlast the schedule that it began under, and the next one's then has to wait for it.
internal type ReadRecord {
  pub readonly progress: Progress = Progress {},
  pub readonly is_under_way: Bool = false,
  pub readonly found: Found? = none,
}

internal fn ReadRecord.new() -> ReadRecord { ReadRecord {} }

// A read that began before the pass closed may have missed chunks.
internal fn ReadRecord.has_files_since(self, closes: Moment) -> Bool {
  @found is some(found) and found.began_at >= closes
}

// How far it has got, or none if it's under way already.
internal fn ReadRecord.begin(edit self) -> Progress? {
  if @is_under_way { return none }

  @is_under_way = true
  Progress { ..@progress, outcome: :unfinished }
}

// The read had begun by `happened_by`. If it's dated later, the clock was fast, and it may have
// come before the pass.
internal fn ReadRecord.end(
  edit self,
  take progress: Progress,
  take found: Found?,
  happened_by: Moment,
) {
  @is_under_way = false
  @progress = if found is none { progress } else { Progress {} }
  if take found is some(read) and read.began_at <= happened_by { @found = read }
}

// The same goes for files that were found before a schedule is taken at `now`.
internal fn ReadRecord.drop_misdated_files(edit self, now: Moment) {
  claim identical(
    @found,
    if (old @found) is some(found) and found.began_at <= now { old @found } else { none },
  )

  if @found is some(found) and found.began_at > now { @found = none }
}

internal fn ReadRecord.drop_files(edit self) { @found = none }

internal fn ReadRecord.undo_expiry(edit self) {
  if @progress.outcome is :expired { @progress = Progress {} }
}
