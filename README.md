# postpass
Runs a ground station's handlers after each downlink pass, such as one that acknowledges the chunks that arrived and one that asks for the gaps again. A handler runs once per pass. If it fails, it's retried until that satellite's next pass opens, and is then reported as expired.

Add it with `stet add PATH/TO/THIS/FOLDER station/postpass`, and put this line below its entry in package.stet:

    may use tasks, Clock, Timer, clock.sleep_until

## A first program
```stet
import station/postpass { File, Pass, Schedule }

fn main() {
  now = Clock.now()
  pass = Pass { satellite: "heron", id: 1, opens: now, closes: now + 2s }
  schedule = Schedule.new([pass], until: now + 1h)

  report = postpass.run(schedule, read_files, spacing: 30s, register: handlers => {
    handlers.add("heron", "acknowledge", arrival => {
      for file in arrival.files { Console.print("got {file.received}") }  // [0..3, 6..8]
    })

    handlers.add("heron", "resend", arrival => {
      for file in arrival.files { Console.print("lost {file.missing}") }  // [3..6, 8..10]
    })
  })

  Console.print("{report}")
}

// What the station has of each file after this pass: its name, chunk count and bitmap.
fn read_files(_pass: Pass) -> List<File> { [File.new("coast.jpg", 10, [0b1100_0111, 0])] }
```
demo/main.stet adds a second satellite, retries and an expiry. Build it with `stet build demo/main.stet -o tmp/demo`, and run tmp/demo.

- **The schedule** has to list every pass that's open before `until`, in any order. Nothing runs from `until` on, since a pass that isn't listed could be open by then. `run` returns once there's no more to do and no more schedules will come, or when it's canceled.
- **A bitmap** has chunk n in bit `n % 8` of byte `n / 8`, counted from the lowest bit. Chunks are numbered from 0, and a range leaves out its `end`. If a file takes several passes, include the chunks from the earlier ones, or they'll count as missing.
- **A handler** may use your ports, wait, panic, and fail with any type that can be printed. A pass's handlers run side by side, so put steps that need an order in one handler. A retry starts from the top, so make each step safe to repeat.
- **One handler can hold up all the rest,** even other satellites', since they share a thread and take turns only when one waits. While it computes or blocks, another can miss its whole window and expire after 0 attempts, or be canceled too late to keep out of its pass. So in long work, call `tasks.yield_now()` often, and fail when that returns false. If it only computes, and might never end, put it in `tasks.isolated(tasks.Limits { cpu: :per_slice(1s) }, f: () => …)`, which fails the attempt instead. That doesn't count time spent blocking, and doesn't keep a handler out of its pass. `read_files`, `on_result` and `new_schedules` run on that thread too, so a read or a save that blocks or computes holds up the rest in the same way.
- **200 ms before the next pass opens,** a handler that's still running is canceled, which ends its waits at once. It should then fail. If it's still going 100 ms later, it's stopped. But it isn't stopped inside a cleanup, which gets 5 s, or inside `tasks.uncanceled`, which gets all the time that it asks for, so don't transmit from either. A call that blocks, such as a write to a stuck disk, can't be interrupted.
- **A handler that blocks again and again isn't stopped in time,** however short each call is, as when it prints or logs to a slow link. A stop goes by CPU time, and blocking uses next to none. One whose writes took 10 ms each wrote on for up to about a second of the next pass, and slower writes go on for longer. While more schedules may come there's in effect no limit, and it can write through the whole pass. **So wait before each such call,** with `if tasks.sleep(1ms) is not :woke { fail Canceled {} }`. Then none begins once the cancel is due. Failing when `tasks.yield_now()` returns false also works for writes of 10 ms, but it can let one more call begin. A CPU limit or `tasks.is_canceled()` isn't enough.

## Letting files settle
If chunks are still being written after a pass closes, give the run a `settling` time. Each pass's files are then read that long after it closes, and its handlers follow the read. It's zero unless it's given, and can't be negative.
```stet
report = postpass.run(schedule, read_files, register: add_handlers, settling: 2m)
```
- **It counts from the pass's close,** by its latest times. A run that starts later waits only for what's left of it. Reports and results still have the schedule's times.
- **It only puts off reads.** It isn't an attempt or a failure, and holds up no other pass. A failed read or attempt waits out only its spacing.
- **A second read lets the files settle too.** One is only made if a new schedule has the pass close later than the first began, or finds the first dated in the future (below). A smaller correction doesn't bring one on.
- **A window that's too short isn't left to settle,** since its handlers might not finish. Files settle only if the settling time is at most half of the window, from the close until the next pass opens or the schedule ends. Otherwise they're read as if there were no settling time.
- **The wait comes out of the window.** A read and handlers that need longer than what's left may still expire or be cut short, though they'd have finished with no settling. So may any work, if a new schedule shortens the window after some of it has gone on settling.

## New schedules during a run
Pass `new_schedules`, which runs alongside the handlers and can `give` the run any number of schedules. It says that no more will come by returning. Here `wait_for_orbit_data` is your own, and returns none when there's no more, or once it's canceled.
```stet
report = postpass.run(schedule, read_files, register: add_handlers, new_schedules: schedules => {
  while wait_for_orbit_data() is some(next) {
    schedules.give(next) catch refusal { Log.line("keeping the old schedule: {refusal}") }
  }
})
```
- **It takes effect at once,** with its own `until`, and `give` never waits. Passes are matched by satellite and id, and take their new times. One that's left out is kept if it has already opened. Otherwise it's dropped, and isn't followed up or reported.
- **It's refused** if a pass that it lists overlaps a kept one of the same satellite. `give` then fails with `:overlap(first, second)`, and the run goes on as it was.
- **A handler or read that's running** goes on if the present moment is still inside its window, and its cancel and stop move with the window's end. Otherwise it's canceled at once, and stopped 100 ms later. It's then expired if the next pass has opened. If not, a handler that fails is still owed, and one that returns is `cut_short`.
- **An owed handler** keeps its attempts, last failure and spacing. If its pass now closes later than the read of its files began, they're read again once it has closed and they've settled, and later attempts get those. So are files whose read is dated in the future, as after a fast clock is put right.
- **Final results stand,** even for a pass that's dropped and comes back, except that each expiry after 0 attempts is looked at again, as at a restart (below). A change of times alone hands nothing to `on_result`.
- **From a schedule's end on,** nothing runs, but the run waits for the next one, and then carries on what's owed. `run` waits for `new_schedules` to return, even after a cancel, and a panic there isn't isolated.

**While more schedules may come, long work has to wait or yield often, as above.** An attempt has no deadline then, since a package can't move one, so `tasks.deadline_left()` tells it nothing. One that never waits is stopped only once it has used, at a stretch, as much CPU time as its window had left when it started. Time spent blocking doesn't count, so one that mostly blocks may never be stopped. If it waited first, or the machine is busy, the stop can come during the next pass too. It can come too soon if a new schedule gave it more time. The time from a cancel to the stop is fixed as an attempt starts, too. It's under 100 ms for one that began in a window's last 400 ms, and the stop can come just inside a pass that's moved to open in under 100 ms.

## The report
`report.passes` has each listed or kept pass once, with its latest times, in the order that they open, and for each of its handlers the `outcome`, the number of `attempts` and the `last_failure`. It can be printed, or written as JSON.

| Outcome | What it means |
|-|-|
| `succeeded` | The handler returned. |
| `expired` | It hadn't finished in time for the satellite's next pass. |
| `unfinished` | It's still owed. In a report, that's because the schedule ended or the run was canceled, and a later run can carry it on. |
| `cut_short` | It was canceled for another reason, such as a shutdown, and then returned without failing. It may have done only part of its work, and isn't run again. |

If a handler expires because its pass's files couldn't be read, its `last_failure` is the last failed read, with a reason such as `its files couldn't be read: DiskOffline`. Reads don't count among its attempts. One that's left unfinished keeps its own last failure.

## Restarts
The package saves nothing itself. To carry on without repeating a handler, give the next `run` the results so far, as in `earlier: report.results()`, and keep each satellite's latest pass in the schedule. A report only has its own run's passes and handlers, so keep the older results too if one that you've left out may come back.

Passes are matched by satellite and id, so their times may be corrected.

**If the clock or the schedule was wrong, put it right, and restart or give the run a new schedule.** Either looks again at each expiry that came after 0 attempts. If, by the clock and the schedule then, the satellite's next pass has opened, that result stands, and isn't handed to `on_result` again. Otherwise the handler is owed afresh, with no last failure and no spacing to wait out. A result with any attempts outranks such an expiry, in whatever order they're given. An expiry after one or more attempts is final, and so is a success, even if a wrong clock brought it about.

A failed attempt or read that's dated in the future, as the run starts or takes a schedule, waits out its spacing from that moment. Further schedules don't put it off again, and the failure keeps its date in results and the report. Files whose read is dated in the future are read again for any handler that's owed, once the pass has closed and they've settled.

**A run only notices a fast clock by a date that's still in the future as it takes a schedule.** So give the schedule as soon as you've put the clock right. Until then, retries may wait for as long as the clock was fast. If no schedule comes before the true time reaches a read's date, that read passes for a good one, and handlers get its files even if it was made before their pass. A restart always reads them again.

To survive a crash, pass `on_result: result => …`, which gets each result as soon as it's known, apart from a backlog of expiries (below): an `unfinished` one after each attempt that fails, and then the final one. If an expiry after 0 attempts is undone, more follow it. Save them there, and pass them as `earlier`, oldest first. You only need each handler's latest for a pass. If the program dies before an attempt's result is saved, that attempt isn't counted, and is made again even if it had succeeded.

Keep `on_result` quick, since that handler's retry waits for its failure to be saved, and can expire meanwhile. No read and no other handler waits for it, and nor does the same handler for another pass, or one that's owed afresh. One handler's results for one pass are handed over one after another, but other calls may overlap while one waits. `run` returns only once every save has ended.

After a late start, every handler of every missed pass has an expiry after 0 attempts. Those are handed over at most eight at a time, in any order, so that they can't crowd out the results that keep a handler from running twice. One that a later result has to follow goes at once, outside the eight. The result of an attempt never waits for another pass's save.

All of that is for a save that waits, as one over the network does. One that computes or blocks holds up everything, as a handler would, and most calls on files block. So if your disk may stall, save inside `cores.without_blocking(() => …)`. Once the run is canceled, `on_result` has 5 s for all of its saves. Expiries that are left after that are still handed over, but their waits and file calls fail at once. A restart expires those handlers again. `on_result` mustn't panic, since only handlers and reads are isolated.

## Testing your handlers
In a .tests file, `with postpass` gives a test a fake clock, on which hours pass at once.
```stet
import station/postpass { fake_file, fake_schedule }

data UplinkDown {}

test "a request that never gets through expires" with postpass {
  schedule = fake_schedule([("heron", 0m, 10m), ("heron", 90m, 100m)], until: 95m)
  report = postpass.run(schedule, _ => [fake_file("photo", "##..#")].list(), register: handlers => {
    handlers.add("heron", "resend", _ => fail UplinkDown {})
  })

  expect report.passes[0].handlers[0].outcome is :expired
}
```
`fake_elapsed()` says how long ago the test began, and `fake_time(10m)` is the moment ten minutes in. To test new schedules, make them with `fake_schedule_with_ids`, and give each after a `fake_wait_until`.
```stet
import station/postpass { fake_elapsed, fake_file, fake_schedule_with_ids, fake_wait_until }

test "a pass that's moved is followed up at its new time" with postpass {
  first = fake_schedule_with_ids([("heron", 1, 0m, 10m), ("heron", 2, 90m, 100m)], until: 4h)
  moved = fake_schedule_with_ids([("heron", 2, 88m, 98m)], until: 4h)
  report = postpass.run(
    first,
    _ => [fake_file("photo", "##..#")].list(),
    register: handlers => handlers.add("heron", "acknowledge", _ => {}),
    new_schedules: schedules => if fake_wait_until(20m) { expect schedules.give(moved) succeeds },
  )

  expect report.passes.size == 2 and fake_elapsed() == 98m
}
```

## What's proved
- **Chunks.** A file's received ranges are sorted and disjoint, hold exactly the chunks whose bits are set, and have a total length equal to the number of set bits. Its missing ranges are sorted and disjoint too, and hold exactly the other chunks below the chunk count. A bitmap is refused exactly when it marks a chunk that the file doesn't have.
- **Schedules.** One is refused exactly when a pass doesn't open before it closes, or two passes of one satellite overlap or share an id. Otherwise it keeps all of its passes. A handler is refused exactly when its satellite already has one of that name.
- **Taking a new schedule.** It's refused exactly when a pass that it lists overlaps a kept one, and then nothing changes. Otherwise the run has the new end, the new passes, and the old ones that were left out but have already opened. Taking it changes no handler's outcome, attempts or last failure, apart from an expiry after 0 attempts.
- **Never starting during a pass.** A handler only starts for a listed or kept pass of its own satellite, after that pass has closed, and before the next one opens or the schedule ends. That's checked on every call, just before the handler starts, by the clock and the schedule then in force.
- **Once per pass.** A handler is *done* with a pass once it's recorded as succeeded, cut short, or expired after one or more attempts. That result never changes, whatever schedules follow, and the handler isn't tried again. Nor does it run twice at once for one pass.
- **Not repeating an earlier run.** If `earlier` says that a handler is done with a pass, the run takes up that result, matched by satellite, pass id and name. It never starts that handler for that pass, whatever schedules it's given, because it checks `earlier` first.
- **An expiry after 0 attempts.** If the handler has never been tried for that pass, the expiry stands if the satellite's next pass has opened. Otherwise it's undone, as if nothing had been saved. That's decided when a schedule first brings the pass in, and again by each new schedule that has it.
- **Retries.** A handler or a read is only tried when the retry rule says so, and each attempt that began is counted. The rule says so exactly when it's still owed, its window is open, the spacing since its last failure has passed and, for a read, its settling time is over. The spacing counts from the failure's date, or from a time by which it's known to have happened, if that's earlier. The rule says that an owed one has expired exactly when the next pass has opened. The times that are worked out for canceling and stopping an attempt are no later than the end of the window.
- **A corrected clock.** Just after a run takes a new schedule, every failure so far counts as having happened by then, and no files are kept whose read is dated later. It's only tested that further schedules don't put a retry off, and that a misdated read which is still under way isn't used.
- **Settling.** A read's settling time is the one that's given, if that's at most half of the window, and otherwise zero. Handlers have no settling time of their own, and the wait isn't counted as an attempt.
- **The report** has each listed or kept pass once, with its latest times, in the order that they open, and with exactly its satellite's handlers, as the run last recorded them. A handler is recorded as succeeded only if the call to it returned, or `earlier` says so.
- **Saving.** In a run that returns, whatever schedules it's given, each new final result reaches the step that calls `on_result` exactly once. Each final result in the report got there, or came from `earlier`. Once a handler is done with a pass, in this run or an earlier one, no other final result follows.
- **The order of saves.** A handler's results for a pass are saved one at a time, in order. Each failed attempt is announced before the handler waits or is tried again.
- **The backlog.** Only an expiry after 0 attempts is put off, and only while no later result has to follow it. At most eight such expiries are handed over at a time, and one is refused a place only if all eight are in use.

### Where the proofs stop
- **They can't follow a function that you pass in.** It's only tested that your handlers and `on_result` are really called, once each time, and that a handler's failure is passed back. The proofs end at the small helpers that make those calls, and wouldn't see new code that went around them.
- **A success is never made up, but one could be missed.** It's only tested that a handler which returns in time is recorded as succeeded, and so isn't run again.
- **The retry rule is proved for what it's told.** It's only tested that it's told the true time, the spacing and settling time that you gave or their defaults, the attempts and last failure from before a restart or a new schedule, and the time by which that failure had happened.
- **Most rules are proved a step at a time,** including the order of saves, the backlog, and not repeating a success of the same run. It's only tested that the steps add up when tasks run side by side, and that `run` passes on its arguments and the time at which each schedule comes. Two things are proved of a whole run, however its tasks interleave: that a handler which `earlier` says is done never starts, and that each new final result is saved exactly once.
- **"Exactly once" trusts saves.stet.** The compiler refuses code that copies or drops a result on its way to be saved. Only that file can change one or use it up, and it isn't proved that only the save does.
- **They're about when a handler starts,** and not how long it goes on, or whether it's held up.
- **They assume** that every task gets to run, and that your handlers don't call `run` themselves. They're made for the failure types and closures in this repository.

## What's only tested
- That an owed handler does run, on time, and is retried until it expires, with each failure's time and reason recorded. Also that each announced failure reaches `on_result`, and only once.
- That a new schedule leaves a running handler or read alone while it has time, moves its cancel or cancels it, and that each owed handler then gets to run. Also that a result which is handed over has its pass's latest times, which passes a refusal names, and when the run returns.
- That files are read as soon as they've settled, and that settling leaves no failure behind and holds up no other pass.
- That a slow save holds up nothing but the backlog, and its own handler's retry and results for that pass, and that `run` waits for it. Also that each expiry in the backlog starts as soon as there's a place for it, even after a cancel.
- That a running handler is canceled and stopped in time, that one which returns too late is reported as expired, and that one which is stopped just after it has returned isn't run again. Also that one which waits before each blocking call begins none during its pass.
- That the files are read once, or again if the pass closes later or their read was misdated, and reach each handler, what happens if they can't be read, and noticing that the clock was set.
- The report's text and JSON, and the fakes.

The tests compare generated schedules with a plain model, with and without restarts, crashes, slow saves, new schedules, settling and a clock that's set back, try generated `earlier` results, and simulate lost calls, races and stopped tasks. A script tries handlers that overrun or compute for long on the real clock. It also tries a file of 8,000,000 chunks and a schedule of 100,000 passes of 20 satellites, which each take well under a second, such a schedule with settling or slow saves, replacing one, and 100,000 new schedules. Another saves a week's missed passes to a real log, with a cancel, and with only 1,024 open files. A third tries both remedies on a handler that logs to a slow pipe, with and without new schedules.
