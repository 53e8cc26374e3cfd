# Notes

## Open questions
None.

## Rules that must always hold
1. A handler never runs while a pass of its satellite is open, and never starts then by the schedule
   that's in force at that moment.
2. A handler that has never been tried for a pass gets its turn if a run finds its window open,
   whatever was saved before, however long other passes' saves take, and however long the settling
   time is. Once it has succeeded, it never runs for that pass again, whatever schedules follow.
3. A handler that fails is tried again, never sooner than its spacing, until that satellite's next
   pass opens. Then it's reported as expired.
4. Only chunks that arrived are acknowledged, and all of them are: the received ranges are sorted
   and disjoint, and their total length is the number of set bits.
5. The missing ranges are exactly the rest of the file.
6. The report lists every listed or kept pass once, with its latest times, and says what really
   happened to each of its handlers.
7. A run hands over each new final result exactly once, and one handler's results for a pass in
   order.
8. A new schedule never interrupts a handler that still has time under it, and never loses one
   that's owed for a pass that it keeps.
9. With no settling time, nothing is put off. Settling is never counted as an attempt or a failure,
   and holds up no other pass.
10. No read, no handler and no result of an attempt waits for another pass's save.
11. Once a run starts or takes a schedule, no earlier failure holds back a retry for longer than the
    spacing.
12. Settling never takes more than half of a window.

The owner accepts these limits to rules 1, 2, 8 and 10, so long as README.md warns of them:
- There's no default limit on how long a handler computes. One that computes without waiting, or
  blocks, holds up every other handler, of any satellite. One that's held up for its whole window
  expires after 0 attempts, and one that had already begun can resume for a moment during its pass.
  A save or a read that blocks or computes holds up the rest in the same way.
- A blocking call, a cleanup and `tasks.uncanceled` can't be interrupted, so they can reach into the
  next pass. The handler is then reported as expired.
- A handler that makes many blocking calls, and never waits or yields, isn't stopped in time. While
  more schedules may come, it may not be stopped at all. README.md only gives remedies that have
  been tried on such a handler.
- While more schedules may come, the stop of a handler that computes without waiting can't move. If
  it waited first, it can compute into the next pass, or be stopped though it was given more time.
- A read and handlers that need longer than what settling leaves of a window may expire.
- The time from an attempt's cancel to its stop is fixed as it starts: 100 ms, or less in a window's
  last 400 ms.

## Other rules
- Nothing runs from the schedule's `until` on. A handler that's still owed then is reported as
  unfinished, and not as expired, unless a new schedule carries it on or expires it.
- A running handler is canceled 200 ms before the next pass opens, stopped 100 ms before, and
  reported as expired, even if it would just have made it.
- A handler that a shutdown interrupts is still owed if it fails. If it returns normally, it's
  reported as `cut_short` and isn't run again, though it may have done only part of its work.
- A pass is open at the instant that it opens, and closed at the instant that it closes. If the next
  one opens at that same instant, the first one's handlers expire without running.
- A schedule is refused if a pass doesn't open before it closes, or if two passes of one satellite
  overlap or share an id. Passes of different satellites may overlap.
- Spacing is 30 s unless it's given, has to be above zero, and counts from the end of the failed
  attempt. There's no limit on the number of attempts, or on how long one takes inside its window.
- A failure that's dated in the future counts from the earliest moment at which the run then started
  or took a schedule, even if its pass wasn't listed yet. A refused schedule doesn't count, and a
  restart begins that wait afresh.
- The end of the schedule cancels a running handler as early as a pass does. An attempt that starts
  in a window's last 400 ms is canceled halfway to the end, and stopped at three quarters.
- If the run is canceled, so is each running handler, and one that's still going 100 ms later is
  stopped.
- A pass's files are read once they've settled, and all of its handlers and their retries see the
  same ones. A read that fails is retried as a handler is. If none works, no handler runs, and the
  pass's `read_failure` says why. Nothing is read if no handler is owed. A later run reads them again
  as soon as they've settled, if a handler is still owed.
- The settling time is zero unless it's given, and can't be negative. It counts from the pass's
  close, by the schedule in force, and only ever puts off a read. So if a new schedule moves the
  close after a read has failed, the next one waits for both its spacing and the new settling.
- The window that settling may take half of is the one in the schedule that's in force. If a new
  schedule leaves too little, the files are read at once, though the wait so far can't be undone.
- A run reads the files again only if a new schedule has the pass close later than that read began,
  whether or not they had settled by the new times, or is taken while that read is dated in the
  future. A misdated read that's still under way goes on, and its files aren't used. The new read
  lets them settle too, and no attempt starts until it has worked. A handler that's running counts
  as owed, and keeps the files that it was given.
- Only a read that failed in the run that expires a handler becomes its last failure. Reads that
  failed before a restart aren't saved.
- If a run starts late, a pass whose next pass has already opened is reported with its handlers
  expired after 0 attempts. One whose window is still open is followed up at once.
- Two handlers of one satellite can't share a name. A satellite that has no pass in the schedule may
  have handlers, and a pass that has no handlers is still in the report.
- A bitmap may be shorter than its file, and the rest is then missing. It may be longer too, if the
  extra bits are clear.
- If the clock is set to a time outside a running handler's window, the handler is canceled within
  a second, once it waits. Setting it back doesn't give a running handler more time. A handler
  that's waiting for its turn notices a change within a minute.
- Among `earlier` results for one handler and pass, the first success, `cut_short` or expiry after
  one or more attempts is final. Failing that, if there's an expiry after 0 attempts, the last result
  with attempts counts, or else the last such expiry. Otherwise the last one counts. Results for a
  pass that isn't in the schedule count once a new schedule brings it in.
- Whether an expiry after 0 attempts stands is decided by the clock as the run begins, and again as
  each new schedule is taken. If the handler is owed afresh, it doesn't wait for its expiry to be
  saved, and its read has no spacing to wait out. If it expires again, that's a new result, and is
  handed over.
- A pass that a new schedule leaves out is kept if it has opened by its latest times, even at that
  very instant, and even if that was after the old schedule's end.
- If a new schedule ends a running handler's window in under 200 ms, it's canceled at once.
- If a second read fails and every handler then returns, it's given up, and isn't a `read_failure`.
- An expiry after 0 attempts goes at once, outside the eight, if any later result has to follow it,
  even another such expiry. One that's already among the eight keeps its place until its save ends.
- A result that's handed over has the pass's times as they were when the result became known.
