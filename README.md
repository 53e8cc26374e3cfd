# postpass
This package runs a ground station's handlers after each downlink pass. One handler might acknowledge the chunks that arrived, while another asks for the gaps again. Each runs once per pass. If it fails, it's retried until that satellite's next pass opens, and is then reported as expired.

Start with [Getting started](#getting-started), and read [Limits](#limits) before a handler uses a real radio. The last sections say [what's proved](#whats-proved) and [what's only tested](#whats-only-tested).

## Getting started
In your Stet program's folder, run `stet add PATH/TO/THIS/FOLDER station/postpass`. Then put this line below the package's entry in package.stet:

    may use tasks, Clock, Timer, clock.sleep_until

Save this as src/main.stet, and run it with `stet run src/main.stet`.
```stet
import station/postpass { File, Pass, Schedule }

fn main() {
  now = Clock.now()
  pass = Pass { satellite: "heron", id: 1, opens: now, closes: now + 2s }
  schedule = Schedule.new([pass], until: now + 1h)

  report = postpass.run(schedule, read_files, register: handlers => {
    handlers.add("heron", "acknowledge", arrival => {
      for file in arrival.files { Console.print("got {file.received}") }
    })

    handlers.add("heron", "resend", arrival => {
      for file in arrival.files { Console.print("lost {file.missing}") }
    })
  })

  for result in report.results() { Console.print("{result.pass}, {result}") }
}

// What the station has of each file after this pass: its name, chunk count and bitmap.
fn read_files(_pass: Pass) -> List<File> { [File.new("coast.jpg", 10, [0b1100_0111, 0])] }
```
When the pass closes, after two seconds, it prints this:
```
got [0..3, 6..8]
lost [3..6, 8..10]
heron pass 1, acknowledge: succeeded after 1 attempt
heron pass 1, resend: succeeded after 1 attempt
```
demo/main.stet adds a second satellite, retries and an expiry. In this folder, run it with `stet run demo/main.stet`.

## What every station needs
### The schedule
List every pass that's open before `until`, in any order. Nothing runs from `until` on, since a pass that isn't listed could be open by then. A pass's *window* lasts from its close until the satellite's next pass opens or the schedule ends, and its handlers run inside it.

`run` returns once there's no more to do and no more schedules will come, or when it's canceled.

### The files
`read_files` is called when a pass closes, and all of its handlers and their retries get the same files. Chunk n is bit `n % 8` of byte `n / 8` of the bitmap, counted from the lowest bit. Chunks are numbered from 0, and a range leaves out its `end`. If a file takes several passes, include the chunks from the earlier ones, or they'll count as missing.

### The handlers
A handler may use your ports, wait, panic, and fail with any type that can be printed. A pass's handlers run side by side, so put steps that need an order in one handler. A failed handler or read is tried again after the `spacing`, which is 30 s unless you give another. A retry starts from the top, so make each step safe to repeat.

A handler that's still running 200 ms before its window ends is canceled, which ends its waits at once. It should then fail. If it's still going 100 ms later, it's stopped.

### The report
`report.passes` has each pass once, in the order that they open. For each of its handlers it gives the `outcome`, the number of `attempts` and the `last_failure`. You can print it, or write it as JSON.

| Outcome | What it means |
|-|-|
| `succeeded` | The handler returned. |
| `expired` | It hadn't finished in time for the satellite's next pass. |
| `cut_short` | It was canceled for another reason, such as a shutdown, and then returned. It may have left work out, and isn't run again. |
| `unfinished` | It's still *owed*, and a later run or schedule can carry it on. |

The first three outcomes are *final*. An *untried expiry* is an expiry after 0 attempts, as when the station was off. It's undone if a restart or a new schedule finds that the next pass hasn't opened after all. With any other final outcome, the handler is *done* with that pass, and never runs for it again.

If the files can't be read, no handler runs, and the pass's `read_failure` says why. A handler that then expires has that as its last failure. Reads don't count among its attempts.

### Restarts
The package saves nothing itself. To survive a restart or a crash, save each result that `on_result` gets, and give them to the next run as `earlier`, oldest first. Keep each satellite's latest pass in that run's schedule. Passes are matched by satellite and id, so their times may be corrected.
```stet
report = postpass.run(schedule, read_files, register: add_handlers, earlier: saved, on_result: save)
```
`on_result` gets an `unfinished` result after each attempt that fails, and then the final one. You only need to keep each handler's latest result for a pass. After a clean stop, `earlier: report.results()` will do instead.

## Optional features
### New schedules during a run
Pass `new_schedules`, which runs alongside the handlers and can `give` the run any number of schedules. It says that no more will come by returning. Here `wait_for_orbit_data` is your own, and returns none when there's no more, or once it's canceled.
```stet
report = postpass.run(schedule, read_files, register: add_handlers, new_schedules: schedules => {
  while wait_for_orbit_data() is some(next) {
    schedules.give(next) catch refusal { Log.line("keeping the old schedule: {refusal}") }
  }
})
```
A new schedule takes effect at once. Passes are matched by satellite and id, and take their new times. One that's left out is *kept* if it has already opened, and is otherwise dropped. If a listed pass overlaps a kept one of the same satellite, `give` fails and nothing changes.

A running handler or read goes on if it's still inside its window, and is otherwise canceled. An owed handler keeps its attempts and spacing. If its pass now closes later than the read began, the files are read again for its next attempt.

### Letting files settle
If chunks are still being written after a pass closes, give the run a time such as `settling: 2m`. The files are then read that long after the close. Settling isn't an attempt or a failure, and holds up no other pass.

### Correcting a wrong clock
Put the clock right, and then restart or give the run a schedule. Either looks again at each untried expiry. A failure that's dated in the future then waits out its spacing from that moment, and files whose read is dated in the future are read again.

### Testing your handlers
In a .tests file, `with postpass` gives a test a fake clock, on which hours pass at once.
```stet
import station/postpass { fake_file, fake_schedule }

data UplinkDown {}

test "a request that never gets through expires" with postpass {
  schedule = fake_schedule([("heron", 0m, 10m), ("heron", 90m, 100m)], until: 95m)
  report = postpass.run(schedule, _ => [fake_file("photo", "##..#")].list(), register: handlers => {
    handlers.add("heron", "resend", _ => fail UplinkDown {})
  })

  expect report.passes[0].handlers[0].outcome is :expired
}
```
`fake_elapsed()` says how long ago the test began, and `fake_time(10m)` is the moment ten minutes in. To test new schedules, make them with `fake_schedule_with_ids`, and give each after a `fake_wait_until`.

## Limits
### Names and ids
- **Never use an id again for another pass of that satellite.** A new schedule that numbers its passes afresh, as `fake_schedule` does, can have a real pass skipped and reported as succeeded.
- **Satellite names must match exactly.** A handler for "Heron" never runs for "heron", and nothing says so.

### Handlers that can act during the next pass
- **A cleanup, `tasks.uncanceled` and a call that blocks can't be interrupted.** A cleanup gets 5 s, and `tasks.uncanceled` gets all the time that it asks for, so don't transmit from either.
- **A handler that blocks again and again isn't stopped in time,** however short each call is, as when it logs to a slow link. Writes of 10 ms went on for about a second of the pass, and slower ones go on for longer. While more schedules may come, they can last the whole pass. So before each such call, write `if tasks.sleep(1ms) is not :woke { fail Canceled {} }`, with a failure of your own. Failing when `tasks.yield_now()` returns false can let one more call begin. A CPU limit or `tasks.is_canceled()` isn't enough.
- **A child process that ignores SIGTERM has 1 s of grace.** To have it killed at once, give `exec.run` the option `stop: exec.StopOptions { grace: 0s }`.
- **While more schedules may come, an attempt has no deadline,** so `tasks.deadline_left()` tells it nothing, and long work has to wait or yield often. Work that doesn't is only stopped once it has used, at a stretch, as much CPU time as its window had left when it started. That can be during the next pass, if it waited first or the machine is busy. It can also be too soon, if a new schedule gave it more time.
- **The time from a cancel to the stop is fixed as an attempt starts.** It's under 100 ms for one that began in a window's last 400 ms. The stop can come just inside a pass that's moved to open in under 100 ms.

### Code that can hold up or end everything
- **Handlers, `read_files`, `on_result` and `new_schedules` share one thread.** While one computes or blocks, any satellite's handler can miss its whole window, or be canceled too late to keep out of its pass. So in long work, call `tasks.yield_now()` often, and fail when it returns false.
- **There's no default limit on how long a handler computes.** If it might never end, put it in `tasks.isolated(tasks.Limits { cpu: :per_slice(1s) }, f: () => …)`, which fails the attempt instead. That doesn't count time spent blocking, and doesn't keep a handler out of its pass.
- **A panic inside an `edit self` method of a shared port ends the whole program,** even in a handler. So do what might panic, such as reading `arrival.files[0]`, in the handler itself, and pass the answer to the port.
- **`on_result` and `new_schedules` mustn't panic,** since only handlers and reads are isolated. `run` waits for both to return, even after a cancel.

### Schedules and settling
- **Give the next schedule well before this one ends.** Otherwise a running handler can be cut short, and files may not be left to settle.
- **A read that a correction cancels waits out the spacing,** as a failed one does. In a short window, that can cost its handlers their turn.
- **A small correction doesn't bring on a second read.** If the pass still closes by the time that the first began, those files are used, even if they hadn't settled by the new times.
- **Files only settle if that takes at most half of the window.** Otherwise they're read as if there were no settling time.
- **Settling comes out of the window.** A read and handlers that need longer than what's left may expire or be cut short. So may any work, if a new schedule shortens the window after some of it has gone on settling.

### Saving results
- **An attempt only counts once its result is saved.** If the program dies before then, the attempt is made again, even if it had succeeded.
- **Keep `on_result` quick.** A handler's retry waits for its failure to be saved, and can expire meanwhile. One handler's results for a pass come in order, but other calls may overlap while one waits.
- **Most calls on files block,** and so hold up everything. If your disk may stall, save inside `cores.without_blocking(() => …)`.
- **Untried expiries are handed over at most eight at a time,** in any order, so that a *backlog* of them can't crowd out the other results. One that a later result has to follow goes at once.
- **After a cancel, `on_result` has 5 s for all of its saves.** Expiries that are left are still handed over, but their waits and file calls fail at once. A restart expires those handlers again.
- **A report only has its own run's passes and handlers.** Keep the older results too, if one that you've left out may come back.

### A wrong clock
- **A run only notices a fast clock by a date that's still in the future as it takes a schedule.** So give one as soon as the clock is right. Until then, retries may wait for as long as it was fast. If none comes before the true time reaches a read's date, handlers get that read's files, even if it was made before their pass. A restart always reads them again.
- **A handler that's done stays done,** even if a wrong clock brought about its success or its expiry.

## What's proved
- **Chunks.** A file's received ranges are sorted and disjoint, hold exactly the chunks whose bits are set, and add up to the number of set bits. Its missing ranges are sorted and disjoint too, and hold exactly the file's other chunks. A bitmap is refused exactly when it marks a chunk that the file doesn't have.
- **Schedules.** One is refused exactly when a pass doesn't open before it closes, or two passes of one satellite overlap or share an id. Otherwise it keeps all of its passes. A handler is refused exactly when its satellite already has one of that name.
- **New schedules.** One is refused exactly when a pass that it lists overlaps a kept one, and then nothing changes. Otherwise the run has its end, its passes and the kept ones. Taking it changes no handler's result, apart from an untried expiry.
- **Never starting during a pass.** A handler only starts inside the window of one of its own satellite's passes. That's checked on every call, just before it starts, by the clock and the schedule then in force.
- **Once per pass.** Once a handler is done, its result never changes, and it isn't tried again. Nor does it run twice at once for one pass. If `earlier` says that it's done, the run takes up that result and never starts it, whatever schedules come.
- **Untried expiries.** If the handler has never been tried for that pass, its expiry stands exactly when the next pass has opened. Each schedule that has the pass decides that again.
- **Retries.** A handler or a read is only tried when the retry rule says so, and each attempt that began is counted. The rule says so exactly when it's still owed, its window is open, its spacing has passed and, for a read, the files have settled. It says that an owed one has expired exactly when the next pass has opened. The times that are worked out for a cancel and a stop are no later than the window's end.
- **A corrected clock.** Just after a run takes a new schedule, every failure so far counts as having happened by then, and no files are kept whose read is dated later.
- **Settling.** The retry rule has a read wait for the settling time if that's at most half of the window, and otherwise not at all. Handlers have no settling time of their own, and the wait isn't counted as an attempt.
- **The report.** It has each listed or kept pass once, in order, with its latest times, and with exactly its satellite's handlers as the run last recorded them. A handler is only recorded as succeeded if the call to it returned, or `earlier` says so.
- **Saving.** In a run that returns, each new final result reaches the step that calls `on_result` exactly once. Each final result in the report got there, or came from `earlier`. Once a handler is done, no other final result follows. Its results for a pass are saved one at a time, in order, and each failure is announced before it waits or is tried again.
- **The backlog.** Only an untried expiry is put off, and only while no later result has to follow it. At most eight are taken from the backlog at a time, and one is only refused a slot if all eight are in use.

### Where the proofs stop
- **They can't follow a function that you pass in.** It's only tested that your handlers and `on_result` are really called, once each time, and that a handler's failure is passed back. The proofs end at the small helpers that make those calls, and wouldn't see new code that went around them.
- **A success is never made up, but one could be missed.** It's only tested that a handler which returns in time is recorded as succeeded.
- **The retry rule is proved for what it's told.** It's only tested that it's told the true time, your spacing and settling time or their defaults, the attempts and last failure so far, and the time by which that failure had happened.
- **Most rules are proved a step at a time.** It's only tested that the steps add up when tasks run side by side, and that `run` passes on its arguments and the time at which each schedule comes. Two are proved of a whole run: a handler that `earlier` says is done never starts, and each new final result is saved exactly once.
- **"Exactly once" trusts saves.stet.** The compiler refuses code that copies or drops a result on its way to be saved. Only that file can change one or use it up, and it isn't proved that only the save does.
- **They're about when a handler starts,** and not how long it goes on, or whether it's held up.
- **They assume** that every task gets to run, and that your handlers don't call `run` themselves. They're made for the failure types and closures in this repository.

## What's only tested
- An owed handler does run, on time, and is retried until it expires. Each failure's time and reason are recorded, and reach `on_result` once.
- A running handler is canceled and stopped in time. One that returns too late is reported as expired, and one that's stopped just after it has returned isn't run again.
- A new schedule leaves running work alone while it has time, and each owed handler then gets to run. Results have their pass's latest times, refusals name the right passes, and the run returns when it should.
- The files are read as soon as they've settled, are read again when they should be, and reach each handler. Settling leaves no failure behind and holds up no other pass. A read that fails is retried and reported.
- A run notices that the clock was set. Further schedules don't put a retry off, and a misdated read that's still under way isn't used.
- A slow save holds up only the backlog and its own handler's work for that pass, and `run` waits for it. Each expiry in the backlog starts as soon as there's a slot, even after a cancel.
- The report's text and JSON are right, and so are the fakes.

The tests compare generated runs with plain models, and simulate lost calls, races and stopped tasks. Scripts on the real clock try handlers that overrun, compute or block, a week's backlog, a file of 8,000,000 chunks and schedules of 100,000 passes. The remedies for a child process and for a panic in a shared port were tried by hand. To run the proofs and the tests, use `stet prove --thorough` and then `stet test --thorough --scripts`.
