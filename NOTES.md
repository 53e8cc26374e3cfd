# Notes

## Open questions
- **Is it acceptable that a save which blocks or computes, and doesn't wait, still holds up other
  passes?** That breaks rule 2. `on_result` shares one thread with the handlers, most calls on files
  block it, and Stet doesn't let a package use another. The owner has accepted this limit for
  handlers, but hasn't been asked about saves or reads. README.md says how to avoid it.

## Rules that must always hold
1. A handler never runs while a pass of its satellite is open.
2. A handler that has never been tried for a pass gets its turn if a run finds its window open,
   whatever was saved before and however long other passes' saves take. Once it has succeeded, it
   never runs for that pass again.
3. A handler that fails is tried again, never sooner than its spacing, until that satellite's next
   pass opens. Then it's reported as expired.
4. Only chunks that arrived are acknowledged, and all of them are: the received ranges are sorted
   and disjoint, and their total length is the number of set bits.
5. The missing ranges are exactly the rest of the file.
6. The report lists every pass, and says what really happened to each of its handlers.
7. A run hands over each new final result exactly once.

The owner accepts these limits to rules 1 and 2, so long as README.md warns of them:
- There's no default limit on how long a handler computes. One that computes without waiting, or
  blocks, holds up every other handler, of any satellite. One that's held up for its whole window
  expires after 0 attempts, and one that had already begun can resume for a moment during its pass.
- A blocking call, a cleanup and `tasks.uncanceled` can't be interrupted, so they can reach into the
  next pass. The handler is then reported as expired.

## Other rules
- Nothing runs from the schedule's `until` on. A handler that's still owed then is reported as
  unfinished, and not as expired.
- A running handler is canceled 200 ms before the next pass opens, stopped 100 ms before, and
  reported as expired, even if it would just have made it.
- A handler that a shutdown interrupts is still owed if it fails. If it returns normally, it's
  reported as `cut_short` and isn't run again, though it may have done only part of its work.
- A pass is open at the instant that it opens, and closed at the instant that it closes. If the next
  one opens at that same instant, the first one's handlers expire without running.
- A schedule is refused if a pass doesn't open before it closes, or if two passes of one satellite
  overlap or share an id. Passes of different satellites may overlap.
- Spacing is 30 s unless it's given, has to be above zero, and counts from the end of the failed
  attempt. There's no limit on the number of attempts, or on how long one takes inside its window.
- The end of the schedule cancels a running handler as early as a pass does. An attempt that starts
  in a window's last 400 ms is canceled halfway to the end, and stopped at three quarters.
- If the run is canceled, so is each running handler, and one that's still going 100 ms later is
  stopped.
- A pass's files are read once, after it closes, and all of its handlers and their retries see the
  same ones. A read that fails is retried as a handler is. If none works, no handler runs, and the
  pass's `read_failure` says why. Nothing is read if no handler is owed. A later run reads them
  again at once, if a handler is still owed.
- Only a read that failed in the run that expires a handler becomes its last failure. Reads that
  failed before a restart aren't saved.
- If a run starts late, a pass whose next pass has already opened is reported with its handlers
  expired after 0 attempts. One whose window is still open is followed up at once.
- Two handlers of one satellite can't share a name. A satellite that has no pass in the schedule may
  have handlers, and a pass that has no handlers is still in the report.
- A bitmap may be shorter than its file, and the rest is then missing. It may be longer too, if the
  extra bits are clear.
- If the clock is set to a time outside a running handler's window, the handler is canceled within
  a second, once it waits. Setting it back doesn't give a running handler more time. A handler
  that's waiting for its turn notices a change within a minute.
- Among `earlier` results for one handler and pass, the first success, `cut_short` or expiry after
  one or more attempts is final. Failing that, if there's an expiry after 0 attempts, the last result
  with attempts counts, or else the last such expiry. Otherwise the last one counts. Results for
  passes that aren't in the schedule are ignored.
- Whether an expiry after 0 attempts stands is decided once, by the clock as the run begins. If the
  handler is owed afresh and expires again, that's a new result, and is handed over.
