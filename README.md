# postpass
Runs a ground station's handlers after each downlink pass, such as one that acknowledges the chunks that arrived and one that asks for the gaps again. A handler runs once per pass. If it fails, it's retried until that satellite's next pass opens, and is then reported as expired.

Add it with `stet add PATH/TO/THIS/FOLDER station/postpass`, and put this line below its entry in package.stet:

    may use tasks, Clock, Timer, clock.sleep_until

## A first program
```stet
import station/postpass { File, Pass, Schedule }

fn main() {
  now = Clock.now()
  pass = Pass { satellite: "heron", id: 1, opens: now, closes: now + 2s }
  schedule = Schedule.new([pass], until: now + 1h)

  report = postpass.run(schedule, read_files, spacing: 30s, register: handlers => {
    handlers.add("heron", "acknowledge", arrival => {
      for file in arrival.files { Console.print("got {file.received}") }  // [0..3, 6..8]
    })

    handlers.add("heron", "resend", arrival => {
      for file in arrival.files { Console.print("lost {file.missing}") }  // [3..6, 8..10]
    })
  })

  Console.print("{report}")
}

// What the station has of each file after this pass: its name, chunk count and bitmap.
fn read_files(_pass: Pass) -> List<File> { [File.new("coast.jpg", 10, [0b1100_0111, 0])] }
```
demo/main.stet adds a second satellite, retries and an expiry. Build it with `stet build demo/main.stet -o tmp/demo`, and run tmp/demo.

- **The schedule** has to list every pass that's open before `until`, in any order. Nothing runs from `until` on, since a pass that isn't listed could be open by then. `run` returns once there's no more to do, or when it's canceled.
- **A bitmap** has chunk n in bit `n % 8` of byte `n / 8`, counted from the lowest bit. Chunks are numbered from 0, and a range leaves out its `end`. If a file takes several passes, include the chunks from the earlier ones, or they'll count as missing.
- **A handler** may use your ports, wait, panic, and fail with any type that can be printed. A pass's handlers run side by side, so put steps that need an order in one handler. A retry starts from the top, so make each step safe to repeat.
- **One handler can hold up all the rest,** even other satellites', since they share a thread and take turns only when one waits. While it computes or blocks, another can miss its whole window and expire after 0 attempts, or be canceled too late to keep out of its pass. So in long work, call `tasks.yield_now()` often, and fail when that returns false. If the work might never end, put it in `tasks.isolated(tasks.Limits { cpu: :per_slice(1s) }, f: () => …)`, which fails the attempt instead. `read_files` and `on_result` run on that thread too.
- **200 ms before the next pass opens,** a handler that's still running is canceled, which ends its waits at once. It should then fail. If it's still going 100 ms later, it's stopped. Its cleanups get 5 s, so don't transmit from one. A call that blocks, such as a write to a stuck disk, can't be interrupted.

## The report
`report.passes` has each pass, and for each of its handlers the `outcome`, the number of `attempts` and the `last_failure`. It can be printed, or written as JSON.

| Outcome | What it means |
|-|-|
| `succeeded` | The handler returned. |
| `expired` | It hadn't finished in time for the satellite's next pass. |
| `unfinished` | It was still owed when the schedule ended or the run was canceled. A later run can carry it on. |
| `cut_short` | It was canceled for another reason, such as a shutdown, and then returned without failing. It may have done only part of its work, and isn't run again. |

## Restarts and new schedules
The package saves nothing itself. To carry on without repeating a handler, give the next `run` the results so far, as in `earlier: report.results()`, and keep each satellite's latest pass in the schedule. Passes are matched by satellite and id, so their times may be corrected.

To survive a crash, pass `on_result: result => …`, which gets each result as soon as it's known. Save it there, and pass the saved ones as `earlier`. Keep it quick, since the handlers of that satellite's next pass wait for it. If the program dies before a success is saved, that handler runs again.

## Testing your handlers
In a .tests file, `with postpass` gives a test a fake clock, on which hours pass at once.
```stet
import station/postpass { fake_file, fake_schedule }

data UplinkDown {}

test "a request that never gets through expires" with postpass {
  schedule = fake_schedule([("heron", 0m, 10m), ("heron", 90m, 100m)], until: 95m)
  report = postpass.run(schedule, _ => [fake_file("photo", "##..#")].list(), register: handlers => {
    handlers.add("heron", "resend", _ => fail UplinkDown {})
  })

  expect report.passes[0].handlers[0].outcome is :expired
}
```
`fake_elapsed()` says how long ago the test began, and `fake_time(10m)` is the moment ten minutes in.

## What's proved
- A file's received ranges are sorted and disjoint, hold exactly the chunks whose bits are set, and have a total length equal to the number of set bits. Its missing ranges are sorted and disjoint too, and hold exactly the other chunks below the chunk count. A bitmap is refused exactly when it marks a chunk that the file doesn't have.
- A schedule keeps all of its passes. The window that's worked out for a pass's handlers overlaps no pass of that satellite, and the next pass that it expires at is the right one.
- The rule for what a handler does next says "run" exactly when it's still owed, its window is open, and the spacing since its last failure has passed. For one that's owed, it says "expired" exactly when the next pass has opened.
- The retry loop makes no attempt after one has succeeded, or for a handler that was already settled. It marks a handler as succeeded exactly when an attempt did.

That no handler starts during a pass is also checked on every call: the clock is compared with the window just before the handler starts.

## What's only tested
Giving each handler the right window and files, acting on the rule's waits and expiries, canceling a handler that overruns, noticing that the clock was set, matching `earlier` results, which schedules are refused, and the report. The tests compare generated schedules with a plain model, and simulate lost calls, races and a restart. A script tries a file of 8,000,000 chunks and a schedule of 100,000 passes, which each take well under a second.
