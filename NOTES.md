# Notes

## Open questions
None.

## Rules that must always hold
1. A handler never runs while a pass of its satellite is open, and never starts then by the schedule
   that's in force at that moment.
2. A handler that has never been tried for a pass gets its turn if a run finds its window open,
   whatever was saved before, and however long the settling time is. No read, no handler and no
   result of an attempt waits for another pass's save.
3. Once a handler has succeeded, it never runs for that pass again, whatever schedules follow.
4. A handler that fails is tried again, never sooner than its spacing, until that satellite's next
   pass opens. Then it's reported as expired. Once a run starts or takes a schedule, no earlier
   failure holds back a retry for longer than the spacing.
5. Only chunks that arrived are acknowledged, and all of them are: the received ranges are sorted
   and disjoint, and their total length is the number of set bits. The missing ranges are exactly
   the rest of the file.
6. The report lists every listed or kept pass once, with its latest times, and says what really
   happened to each of its handlers.
7. A run hands over each new final result exactly once, and one handler's results for a pass in
   order.
8. A new schedule never interrupts a handler that still has time under it, and never loses one
   that's owed for a pass that it keeps.
9. Settling takes at most half of a window, is never counted as an attempt or a failure, and holds
   up no other pass.

The owner accepts the limits to rules 1, 2 and 8 that README.md gives, so long as it warns of them,
and gives only remedies that have been tried.

## Other rules
Passes and files:
- A pass is open at the instant that it opens, and closed at the instant that it closes. If the next
  one opens at that same instant, the first one's handlers expire without running.
- Passes of different satellites may overlap. A pass that has no handlers is still in the report.
- A bitmap may be shorter than its file, and the rest is then missing. It may be longer too, if the
  extra bits are clear.

Attempts:
- The spacing has to be above zero, and counts from the end of the failed attempt. There's no limit
  on the number of attempts, or on how long one takes inside its window.
- A handler that's canceled for the next pass, or runs into it, is reported as expired, even if it
  would just have made it. One that's owed as the schedule ends stays unfinished, unless a new
  schedule carries it on or expires it.
- An attempt that starts in a window's last 400 ms is canceled halfway to the end, and stopped at
  three quarters.
- A handler that's canceled by a shutdown or a new schedule is stopped 100 ms later too. If it
  fails, it's still owed.

Reads:
- Nothing is read if no handler is owed.
- The settling time is zero unless it's given, and can't be negative. It counts from the close by
  the schedule in force, even for a run that starts later, and reports keep the schedule's times.
- A second read lets the files settle too, and no attempt starts until it has worked. A handler
  that's running counts as owed, and keeps the files that it was given. If a second read fails and
  every handler then returns, it's given up, and isn't a `read_failure`.
- If a new schedule moves the close after a read has failed, the next one waits for both its spacing
  and the new settling. If it leaves too little time to settle, the files are read at once.
- Only a read that failed in the run that expires a handler becomes its last failure. One that's
  left unfinished keeps its own. Reads that failed before a restart aren't saved.

New schedules:
- `give` never waits. From a schedule's end on, the run waits for the next, if more may come.
- A pass that's left out is kept if it has opened by its latest times, even at that very instant,
  and even if that was after the old schedule's end. One that's dropped isn't followed up or
  reported, but has its results again if it comes back.
- A running attempt's cancel and stop move with its window's end. If that's now in under 200 ms,
  it's canceled at once.

Results:
- A result that's handed over has the pass's times as they were when the result became known. A
  change of times alone hands nothing over, and nor does an untried expiry that stands.
- Among `earlier` results for one handler and pass, the first that says it's done counts. Failing
  that, if there's an untried expiry, the last result with attempts counts, or else the last such
  expiry. Otherwise the last one counts. Results for a pass that isn't in the schedule count once a
  new schedule brings it in.
- A handler whose untried expiry is undone has no last failure, and doesn't wait for that expiry to
  be saved. Neither it nor its read has any spacing to wait out. If it expires again, that's a new
  result, and is handed over.
- An untried expiry goes outside the eight slots even if what follows it is another. One that already
  has a slot keeps it until its save ends.

The clock:
- If it's set to a time outside a running handler's window, the handler is canceled within a second,
  once it waits. Setting it back doesn't give a running handler more time. A handler that's waiting
  for its turn notices a change within a minute.
- A failure that's dated in the future keeps its date. Its spacing counts from the earliest moment
  at which the run then started or took a schedule, even if its pass wasn't listed yet. A refused
  schedule doesn't count, and a restart begins that wait afresh.
- A misdated read that's still under way goes on, and its files aren't used.
