// A fake clock, schedule and files, for the tests of programs that use postpass. A test that says
// `with postpass` gets the clock. Hours pass on it in no real time, and each wait is exact.

import clock { FakeClock }
import sim

const start = Moment.from_ms(1_800_000_000_000)

with Clock = replaceable(new_clock())

fn new_clock() -> FakeClock {
  sim.set_max_delay(0ms)
  FakeClock { ms: start.ms() }
}

// What the fake clock reads, this long after the test began.
pub fn fake_time(elapsed: Duration) -> Moment { start + elapsed }

// How long ago the test began, by the fake clock.
pub fn fake_elapsed() -> Duration uses Clock { Clock.now() - start }

// Each pass is a satellite, and how long after the test began it opens and closes. Their ids count
// from 1, in the order that they're given.
pub fn fake_schedule(passes: [(Text, Duration, Duration)], until: Duration) -> Schedule {
  var listed = List<Pass>()
  for at, (satellite, opens, closes) in passes {
    listed.push(Pass { satellite, id: at + 1, opens: fake_time(opens), closes: fake_time(closes) })
  }

  Schedule.new(listed, fake_time(until)) catch _ {
    panic("a fake pass is empty, or overlaps another")
  }
}

// `chunks` has a # for each chunk that arrived and a dot for each that didn't, as in "##..#".
pub fn fake_file(name: Str, chunks: Str) -> File {
  require chunks.bytes.all(mark => mark is '#' | '.')

  var bitmap = List.filled(chunks.size.ceil_div(8), u8(0))
  for chunk, mark in chunks.bytes {
    if mark == '#' { bitmap[chunk / 8] |= u8(1) << (chunk % 8) }
  }

  File.new(name, chunks.size, bitmap) catch _ { panic("every marked chunk is inside the file") }
}
