// A few seconds at a ground station, with passes that last half a second. Every acknowledgment gets
// through, but Heron's first request to resend never does, and Tern's needs a second try.

import postpass { Arrival, File, Pass, Schedule }

data UplinkBusy {}

UplinkBusy is Shown {
  fn text(self) -> Text { "the uplink is busy" }
}

fn main() {
  start = Clock.now()
  passes = [
    Pass { satellite: "heron", id: 1, opens: start, closes: start + 500ms },
    Pass { satellite: "tern", id: 1, opens: start + 200ms, closes: start + 700ms },
    Pass { satellite: "heron", id: 2, opens: start + 1.5s, closes: start + 2s },
  ]

  schedule = Schedule.new(passes, until: start + 1m)
  report = postpass.run(schedule, read_files, spacing: 400ms, register: handlers => {
    handlers.add("heron", "acknowledge", acknowledge)
    handlers.add("heron", "resend", arrival => request_resend(arrival, busy_until: start + 2s))
    handlers.add("tern", "acknowledge", acknowledge)
    handlers.add("tern", "resend", arrival => request_resend(arrival, busy_until: start + 1s))
  })

  Console.print("\n{report}")
}

// A real station would read the bitmaps that its receiver keeps.
fn read_files(pass: Pass) -> List<File> {
  if pass.satellite == "tern" { return [File.new("weather.csv", 6, [0b0011_1101])] }
  bitmap: [u8; 2] = if pass.id == 1 {
    [0b1100_0111, 0b0000_0011]
  } else {
    [0b1111_1111, 0b0000_0111]
  }

  [File.new("coast.jpg", 12, bitmap)]
}

fn acknowledge(arrival: Arrival) {
  for file in arrival.files {
    Console.print("{arrival.pass}: acknowledge {file.received} of {file.name}")
  }
}

fn request_resend(arrival: Arrival, busy_until: Moment) {
  if Clock.now() < busy_until { fail UplinkBusy {} }
  for file in arrival.files {
    Console.print("{arrival.pass}: resend {file.missing} of {file.name}")
  }
}
