# Reviews

## 2027-01-07, at 28c7c9b
Unless a case says otherwise, times are in minutes, Heron's passes 1 and 2 are at 0–10 and 90–100,
the schedule ends at 240, the spacing is 30 s, and there's one handler, `ack`.

### Bugs
**1. A handler that makes many short blocking writes goes on through the next pass.**
- Input: a built program, on the real clock. Pass 1 has just closed, and pass 2 opens in 2 s. The
  handler makes 1,000 `Log.line` calls of 4,000 bytes to a pipe whose reader takes a line every
  10 ms, as a slow serial link would. It never waits or yields. `new_schedules` only sleeps for 2 s.
- Right: no write begins much after 1.9 s. SPEC.md says that handlers never run during a pass. The
  owner accepts that a blocking call overruns if README.md warns of it. But README.md only says that
  a call can't be interrupted, and that the stop of a handler which never waited is "about on time".
- Seen: it was never stopped, and began its last write at 10.0 s, or at 49.7 s with a reader of
  50 ms. It was reported as expired, with "it was cut short". README.md's remedy of a CPU limit,
  `:per_slice(1s)`, didn't stop such a loop either. Its other one, `tasks.yield_now()`, did.
- Without `new_schedules` it's stopped, but mostly late. In 8 runs of that input, its last write
  began 1.0 to 2.5 s into the pass.

**2. Once a fast clock is put right, what failed under it isn't retried for as long as it was fast.**
- Input: at 25, a run starts with the clock an hour fast, and `ack` fails 10 times. At 29:45 the run
  is canceled, the clock is put right, and a new run gets its results, as README.md advises. `ack`
  would now work.
- Right: `ack` runs at about 30, and succeeds. A failed handler is retried with spacing until the
  next pass (SPEC.md, and rule 3 in NOTES.md), and an hour of the window is left.
- Seen: it never ran again, and was "expired after 10 attempts" at 90. With the same steps from 15,
  the retry came at 80 and not at 20.
- The same goes for reads, in one run. It starts at 25 with that clock, and its reads fail until
  29:40. The clock is put right at 29:45, and the schedule is given again at 29:50. No more reads
  were made, and `ack` was "expired after 0 attempts" with "its files couldn't be read". By rule 2
  it should have had its turn.

**3. Once a fast clock is put right, a handler gets files that were read before its pass.**
- Input: the passes are at 30–40 and 120–130. A run starts at 0 with the clock an hour fast. Its read
  finds none of a file's 5 chunks, and `ack` fails once. The clock is put right at 0:10, and the
  schedule is given again at 0:15, as README.md advises. All 5 chunks arrive during pass 1.
- Right: the files are read after 40, and `ack` gets 0..5 received. Handlers run against what
  arrived (SPEC.md), and the pass closed later than the read began.
- Seen: pass 1 had no second read. `ack` ran at 60:30 with nothing received and 0..5 missing, and was
  reported as succeeded, with no warning.

### For the owner to decide
These are gaps that README.md or NOTES.md names, or that could be meant. I saw each of them. The
first four have a settling time of 2 minutes.
- **Settling can cost a handler its only turn.** If pass 2 opens at 12:03 and a read takes 5 s, `ack`
  expires after 0 attempts, though the window was two minutes long. It also does if a schedule that
  comes at 11 says that pass 2 opened at 10:50.
- **Settling can leave work half done for good.** If the schedule ends at 12:03, and `ack` takes 5 s
  and returns when it's canceled, it's `cut_short`. Started at the close, it would have finished.
- **A schedule that ends soon turns settling off, even while more may come.** If it ends at 11, and
  is extended at 10:10, the files were read at 10, and aren't read again.
- **If that read fails,** the next is at 12 and not 10:30, though the close didn't move. README.md
  says that a failed read waits out only its spacing.
- **A schedule's end cuts a handler short for good, even if the next schedule comes at that moment.**
  It has to come more than 200 ms before the end.
- **A handler that waits and then computes runs into the next pass,** as the owner accepted for while
  more schedules may come. It ran 1.4 s into it after a window of 2 s, and 0.5 s with the CPU limit
  that README.md suggests. It also did so when `new_schedules` had returned just after the attempt
  began, so that no more could come.

### Tried, with nothing found
- On the fake clock: windows from 1 µs long, a spacing from 1 µs to `forever`, a schedule that never
  ends, a handler with a time limit of its own, and a report written as JSON and read back.
- On the real clock: handlers that spin, yield, start tasks or panic, a schedule that ends in 7,000
  years, and a save inside `cores.without_blocking` after a cancel.
- Size: 200,000 passes, 20,000 satellites, and 5,000 handlers for one pass, each with a restart from
  its report. Each run took about a second or less, and each restart gave the same report.

### What's called proved
A scratch copy with all six of these slips still proved its 152 claims. I didn't run its tests.
- `run` passes on `discard` in place of `on_result`.
- `call_on_result` calls `on_result` twice.
- `Handlers.add` swallows a handler's failure, so that it counts as a success.
- `start` calls a handler that returned in time a failure, so that it's run again.
- The retry loop tells its rule that it's a minute later than it is.
- `follow_handler` starts each turn with no attempts and no last failure.

## 2027-01-07, at 4d40b0a
This looked where the review above didn't: a separate project that adds the package, and real saves,
child processes and signals. The same defaults apply. The three bugs above are still open.

### Bugs
All three were seen in a built program, on the real clock.

**1. After a late start, the save that README.md advises takes minutes, and successes are lost.**
- Input: 20 satellites have 6 passes a day, and two handlers that return at once. The run starts
  after a week's outage, so 1,640 results are expiries, and 40 handlers are still due. `on_result` is
  `cores.without_blocking(() => io.append_lines(log, line))`, and only counts a save that fails. The
  disk is healthy. SIGTERM cancels the run after 5 s, and a new run gets the log as `earlier`.
- Right: the 40 successes are saved, and no handler runs twice for its pass (SPEC.md). Without
  `cores.without_blocking`, all 1,680 saves took about 3 s. README.md says that saves may overlap,
  but also that no other handler waits for one, and not that this can lose any.
- Seen: 81 results were saved, and **38 of the 40 handlers ran again** after the restart. With no
  cancel, the saves took 50 s, and 30 of the successes weren't saved until after 40 s. After two
  weeks' outage, only 554 of 3,360 results had been saved when I canceled it at 200 s.
- With a hard limit of 1,024 open files, it needs no cancel. 665 saves failed with "too many files
  are open", and 14 handlers ran again after a restart. That limit also lost successes without
  `cores.without_blocking` (8), and with an `io.save` of one file for each result (7).

**2. A handler that runs a program can transmit for 0.8 s of the next pass.**
- Input: pass 1 has just closed, and pass 2 opens in 1 s. The handler is just
  `exec.run("sh uplink.sh")`. The script writes a line every 100 ms for 4 s, and begins with
  `trap '' TERM`, as one might that finishes its burst before it exits.
- Right: nothing is written after 0.9 s. Handlers never run during a pass (SPEC.md), and README.md
  says that one is stopped 100 ms before it. Its exceptions are a cleanup, `tasks.uncanceled` and a
  call that blocks, and this handler's author wrote none of those.
- Seen: 8 lines were written during the pass, the last 758 ms into it, with or without
  `new_schedules`. It was reported as expired, with "it had to be stopped". It stopped in time
  without the `trap`, or with `stop: exec.StopOptions { grace: 0s }`.

**3. A handler that panics inside one of its own ports ends the whole program.**
- Input: Heron's handler calls `Radio.send(arrival)`, an `edit self` method of a `shared port`, which
  reads `arrival.files[0]`. The pass brought no files. Tern's pass closes 200 ms later.
- Right: the attempt fails and is retried, and Tern's handler runs. README.md says that a handler
  "may use your ports, wait, panic", and that handlers are isolated, with no exception.
- Seen: the program exited with 101. Tern's handler never ran, and `on_result` got nothing, so a
  restart has nothing to tell it of the attempt. This is Stet's rule for any shared port, but that's
  how handlers keep state, and neither README.md nor NOTES.md warns of it.

### For the owner to decide
I saw each of these on the fake clock, apart from the panic's message. They may be meant.
- **A schedule that numbers its passes afresh silently skips one.** At 20, a new one lists 90–100 as
  pass 1, and 180–190 as pass 2. It's accepted, and `ack` never runs after 90–100. The report says
  that it succeeded for 90–100, and no longer has 0–10. `fake_schedule` numbers passes that way, and
  a restart with two of its schedules skipped a pass too. README.md says that passes are matched by
  id, but not that an id mustn't be used again.
- **A read that a correction cancels waits out the spacing, which can cost the only turn.** A read
  takes 5 s, the spacing is 5 minutes, and pass 2 opens at 15. At 10:02, the close is corrected to
  10:03. There was no other read, and `ack` expired after 0 attempts with 5 minutes unused.
- **A shutdown during a handler's last `as_cleanup` leaves its finished work owed.** The cleanup
  ended 0.5 s after the cancel, and `ack` was `unfinished`, with "it had to be stopped". A type's
  own `cleanup` didn't do that, on the real clock.
- **That cleanup also uses up `on_result`'s 5 s.** When it ended 4.9 s after the cancel, a save of
  300 ms timed out.
- **A handler is `unfinished` long after its next pass,** if the schedule ends at 60 but lists pass 2,
  and the run waits until 200 for another that never comes. SPEC.md would call it expired.
- **The printed report has a failure's text as it came,** with its newlines and terminal escapes. So
  a reply that a handler quotes can add a line such as "resend: succeeded after 1 attempt". A panic's
  message is left out, and the report only says "the work panicked".

### Tried, with nothing found
- README.md's first program, its two tests and its `may use` line, in a project that adds the package.
- 20,000 generated runs in steps of 50 ms, which mix two satellites, slow and failing reads, handlers
  and saves, settling, up to 7 new schedules and a cancel. I checked that nothing ran during a pass,
  and the spacing, the files' age, the saves and the report. They only found the canceled read above.
- Handlers that use races, `cancel_siblings`, a nested `tasks.isolated`, `cores.compute` or `backoff`,
  or that run out of stack or memory. Saves that start tasks after a cancel.
- 360 handlers that return once they're canceled, on the real clock. All were reported as expired.
- The largest and smallest ids, and odd names, through JSON. A month of hung or failing handlers on
  the fake clock. A schedule of 100,000 passes, given again and again, 100 ms apart.
- Memory stayed under 3 MB over 400,000 attempts, and under 12 MB over 1,500 new schedules.
