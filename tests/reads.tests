// When a pass's files are read, and what happens if they can't be.

import postpass { Failure, fake_time }
import ./station { Records, Station, ack_result, regular_passes, run_ack, unreadable, wait_until }

with postpass, Station = Records.new()

test "an expiry for want of files says so, is handed over once, and survives a restart" {
  plan = regular_passes(2, until: 95m)
  first = run_ack(plan, read: unreadable)

  failed_at = fake_time(89m + 30s)
  failure = Failure { at: failed_at, reason: "its files couldn't be read: DiskOffline" }
  saved = Station.saved()
  expect saved == [ack_result(1, :expired, 0, failure)]
  expect "{saved[0]}"
    == "ack: expired after 0 attempts (last failure: its files couldn't be read: DiskOffline)"
  expect first.passes[0].read_failure == Failure { at: failed_at, reason: "DiskOffline" }

  _ = wait_until(95m)
  expect run_ack(plan, earlier: saved).results()[0] == saved[0] and Station.saved() == saved
}
