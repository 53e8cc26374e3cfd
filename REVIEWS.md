# Reviews

## 2027-01-07, at 28c7c9b
Unless a case says otherwise, times are in minutes, Heron's passes 1 and 2 are at 0–10 and 90–100,
the schedule ends at 240, the spacing is 30 s, and there's one handler, `ack`.

### Bugs
**1. A handler that makes many short blocking writes goes on through the next pass.**
- Input: a built program, on the real clock. Pass 1 has just closed, and pass 2 opens in 2 s. The
  handler makes 1,000 `Log.line` calls of 4,000 bytes to a pipe whose reader takes a line every
  10 ms, as a slow serial link would. It never waits or yields. `new_schedules` only sleeps for 2 s.
- Right: no write begins much after 1.9 s. SPEC.md says that handlers never run during a pass. The
  owner accepts that a blocking call overruns if README.md warns of it. But README.md only says that
  a call can't be interrupted, and that the stop of a handler which never waited is "about on time".
- Seen: it was never stopped, and began its last write at 10.0 s, or at 49.7 s with a reader of
  50 ms. It was reported as expired, with "it was cut short". README.md's remedy of a CPU limit,
  `:per_slice(1s)`, didn't stop such a loop either. Its other one, `tasks.yield_now()`, did.
- Without `new_schedules` it's stopped, but mostly late. In 8 runs of that input, its last write
  began 1.0 to 2.5 s into the pass.

**2. Once a fast clock is put right, what failed under it isn't retried for as long as it was fast.**
- Input: at 25, a run starts with the clock an hour fast, and `ack` fails 10 times. At 29:45 the run
  is canceled, the clock is put right, and a new run gets its results, as README.md advises. `ack`
  would now work.
- Right: `ack` runs at about 30, and succeeds. A failed handler is retried with spacing until the
  next pass (SPEC.md, and rule 3 in NOTES.md), and an hour of the window is left.
- Seen: it never ran again, and was "expired after 10 attempts" at 90. With the same steps from 15,
  the retry came at 80 and not at 20.
- The same goes for reads, in one run. It starts at 25 with that clock, and its reads fail until
  29:40. The clock is put right at 29:45, and the schedule is given again at 29:50. No more reads
  were made, and `ack` was "expired after 0 attempts" with "its files couldn't be read". By rule 2
  it should have had its turn.

**3. Once a fast clock is put right, a handler gets files that were read before its pass.**
- Input: the passes are at 30–40 and 120–130. A run starts at 0 with the clock an hour fast. Its read
  finds none of a file's 5 chunks, and `ack` fails once. The clock is put right at 0:10, and the
  schedule is given again at 0:15, as README.md advises. All 5 chunks arrive during pass 1.
- Right: the files are read after 40, and `ack` gets 0..5 received. Handlers run against what
  arrived (SPEC.md), and the pass closed later than the read began.
- Seen: pass 1 had no second read. `ack` ran at 60:30 with nothing received and 0..5 missing, and was
  reported as succeeded, with no warning.

### For the owner to decide
These are gaps that README.md or NOTES.md names, or that could be meant. I saw each of them. The
first four have a settling time of 2 minutes.
- **Settling can cost a handler its only turn.** If pass 2 opens at 12:03 and a read takes 5 s, `ack`
  expires after 0 attempts, though the window was two minutes long. It also does if a schedule that
  comes at 11 says that pass 2 opened at 10:50.
- **Settling can leave work half done for good.** If the schedule ends at 12:03, and `ack` takes 5 s
  and returns when it's canceled, it's `cut_short`. Started at the close, it would have finished.
- **A schedule that ends soon turns settling off, even while more may come.** If it ends at 11, and
  is extended at 10:10, the files were read at 10, and aren't read again.
- **If that read fails,** the next is at 12 and not 10:30, though the close didn't move. README.md
  says that a failed read waits out only its spacing.
- **A schedule's end cuts a handler short for good, even if the next schedule comes at that moment.**
  It has to come more than 200 ms before the end.
- **A handler that waits and then computes runs into the next pass,** as the owner accepted for while
  more schedules may come. It ran 1.4 s into it after a window of 2 s, and 0.5 s with the CPU limit
  that README.md suggests. It also did so when `new_schedules` had returned just after the attempt
  began, so that no more could come.

### Tried, with nothing found
- On the fake clock: windows from 1 µs long, a spacing from 1 µs to `forever`, a schedule that never
  ends, a handler with a time limit of its own, and a report written as JSON and read back.
- On the real clock: handlers that spin, yield, start tasks or panic, a schedule that ends in 7,000
  years, and a save inside `cores.without_blocking` after a cancel.
- Size: 200,000 passes, 20,000 satellites, and 5,000 handlers for one pass, each with a restart from
  its report. Each run took about a second or less, and each restart gave the same report.

### What's called proved
A scratch copy with all six of these slips still proved its 152 claims. I didn't run its tests.
- `run` passes on `discard` in place of `on_result`.
- `call_on_result` calls `on_result` twice.
- `Handlers.add` swallows a handler's failure, so that it counts as a success.
- `start` calls a handler that returned in time a failure, so that it's run again.
- The retry loop tells its rule that it's a minute later than it is.
- `follow_handler` starts each turn with no attempts and no last failure.
