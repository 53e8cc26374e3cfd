# Notes

## Open questions
- **Should a handler be stopped if it computes for long without waiting?** Today it isn't, and it
  holds up every other handler, of any satellite, for as long as its own window lasts. That can
  break rules 1 and 2: one that's held up for its whole window expires after 0 attempts, and one
  that had already begun can resume for a moment during its pass. Stet can't pause code that uses
  ports, or move it to another thread. It could only be stopped, and then an honest handler that
  needs longer than the limit would never succeed. So the limit is left to each handler's author,
  and README.md says how to yield or set one.
- **When do retries stop after a satellite's last scheduled pass?** SPEC.md doesn't say. Retrying
  for ever would run into a pass that the package was never told of. So a schedule says `until`
  when it's complete, and a handler that's still owed then is reported as unfinished, not expired.
- **What of a handler that's in the middle of its work as the next pass opens?** Stopping it takes
  time, so it's canceled 200 ms early, stopped 100 ms early, and reported as expired. "Never during
  a pass" wins over a handler that would just have made it. A blocking call, a cleanup and
  `tasks.uncanceled` can't be interrupted, so they can still reach into the pass, which breaks
  rule 1. The handler is then reported as expired too.
- **Is a handler run again if a shutdown interrupts it?** If it fails, yes. If it returns normally,
  nobody can tell how much of its work it did. "Runs once" wins, so it's reported as `cut_short`,
  and isn't run again.

## Rules that must always hold
1. A handler never runs while a pass of its satellite is open.
2. A handler that has never been tried for a pass gets its turn if a run finds its window open,
   whatever was saved before and however long other passes' saves take. Once it has succeeded, it
   never runs for that pass again.
3. A handler that fails is tried again, never sooner than its spacing, until that satellite's next
   pass opens. Then it's reported as expired.
4. Only chunks that arrived are acknowledged, and all of them are: the received ranges are sorted
   and disjoint, and their total length is the number of set bits.
5. The missing ranges are exactly the rest of the file.
6. The report lists every pass, and says what really happened to each of its handlers.
7. A run hands over each new final result exactly once.

## Other rules
- A pass is open at the instant that it opens, and closed at the instant that it closes. If the next
  one opens at that same instant, the first one's handlers expire without running.
- A schedule is refused if a pass doesn't open before it closes, or if two passes of one satellite
  overlap or share an id. Passes of different satellites may overlap.
- Spacing is 30 s unless it's given, has to be above zero, and counts from the end of the failed
  attempt. There's no limit on the number of attempts, or on how long one takes inside its window.
- The end of the schedule cancels a running handler as early as a pass does. An attempt that starts
  in a window's last 400 ms is canceled halfway to the end, and stopped at three quarters.
- If the run is canceled, so is each running handler, and one that's still going 100 ms later is
  stopped.
- A pass's files are read once, after it closes, and all of its handlers and their retries see the
  same ones. A read that fails is retried as a handler is. If none works, no handler runs, and the
  pass's `read_failure` says why. Nothing is read if no handler is owed. A later run reads them
  again at once, if a handler is still owed.
- If a run starts late, a pass whose next pass has already opened is reported with its handlers
  expired after 0 attempts. One whose window is still open is followed up at once.
- Two handlers of one satellite can't share a name. A satellite that has no pass in the schedule may
  have handlers, and a pass that has no handlers is still in the report.
- A bitmap may be shorter than its file, and the rest is then missing. It may be longer too, if the
  extra bits are clear.
- If the clock is set to a time outside a running handler's window, the handler is canceled within
  a second, once it waits. Setting it back doesn't give a running handler more time. A handler
  that's waiting for its turn notices a change within a minute.
- Among `earlier` results for one handler and pass, the first success, `cut_short` or expiry after
  one or more attempts is final. Failing that, if there's an expiry after 0 attempts, the last result
  with attempts counts, or else the last such expiry. Otherwise the last one counts. Results for
  passes that aren't in the schedule are ignored.
- Whether an expiry after 0 attempts stands is decided once, by the clock as the run begins. If the
  handler is owed afresh and expires again, that's a new result, and is handed over.
