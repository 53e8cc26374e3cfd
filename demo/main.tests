import postpass
import system { FakeStdout }

test "one request to resend expires, and the rest get through" with postpass {
  var stdout = FakeStdout.new()
  code = with Console = edit stdout { main() }
  expect code == 0
  printed = stdout.out.utf8_lossy()
  expect printed.contains("heron pass 1: acknowledge [0..3, 6..10] of coast.jpg")
  expect printed.contains("resend: expired after 3 attempts (last failure: the uplink is busy)")
  expect printed.contains("tern pass 1: resend [1..2] of weather.csv")
  expect printed.contains("heron pass 2: resend [11..12] of coast.jpg")
}
