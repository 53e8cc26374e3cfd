// A fake clock, schedule and files, for the tests of programs that use postpass. A test that says
// `with postpass` gets the clock. Hours pass on it in no real time, and each wait is exact.

import clock { FakeClock }
import sim
import tasks

const start = Moment.from_ms(1_800_000_000_000)

with Clock = replaceable(new_clock())

fn new_clock() -> FakeClock {
  sim.set_max_delay(0ms)
  FakeClock { ms: start.ms() }
}

// What the fake clock reads, this long after the test began.
pub fn fake_time(elapsed: Duration) -> Moment { start + elapsed }

// How long ago the test began, by the fake clock.
pub fn fake_elapsed() -> Duration uses Clock { Clock.now() - start }

// Waits until this long after the test began, and returns false if it's canceled first.
pub fn fake_wait_until(elapsed: Duration) -> Bool uses Clock, tasks {
  tasks.sleep(max(elapsed - fake_elapsed(), 0s)) is :woke
}

// Each pass is a satellite, and how long after the test began it opens and closes. Their ids count
// from 1, in the order that they're given, so this won't do for a schedule that follows another.
pub fn fake_schedule(passes: [(Text, Duration, Duration)], until: Duration) -> Schedule {
  var numbered = List<(Text, Int, Duration, Duration)>()
  for at, (satellite, opens, closes) in passes { numbered.push((satellite, at + 1, opens, closes)) }
  fake_schedule_with_ids(numbered, until)
}

// The same, with each pass's id after its satellite, so that a new schedule can move or leave out
// one.
pub fn fake_schedule_with_ids(
  passes: [(Text, Int, Duration, Duration)],
  until: Duration,
) -> Schedule {
  listed = passes.map(((satellite, id, opens, closes)) => {
    Pass { satellite, id, opens: fake_time(opens), closes: fake_time(closes) }
  })

  Schedule.new(listed, fake_time(until)) catch _ {
    panic("a fake pass is empty, overlaps another or shares its id")
  }
}

// `chunks` has a # for each chunk that arrived and a dot for each that didn't, as in "##..#".
pub fn fake_file(name: Str, chunks: Str) -> File {
  require chunks.bytes.all(mark => mark is '#' | '.')

  var bitmap = List.filled(chunks.size.ceil_div(8), u8(0))
  for chunk, mark in chunks.bytes {
    if mark == '#' { bitmap[chunk / 8] |= u8(1) << (chunk % 8) }
  }

  File.new(name, chunks.size, bitmap) catch _ { panic("every marked chunk is inside the file") }
}
