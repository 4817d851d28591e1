import system { FakeLog, FakeStdout }

test "the clip fits in the gaps between the readings" {
  var stdout = FakeStdout.new()
  with Console = edit stdout, Log = FakeLog.new() { main() }
  expect stdout.out.utf8_lossy().lines() == [
    "Stored 256 readings: 0 available, 0 awaiting release.",
    "Dropped every other one: 128 available, 0 awaiting release.",
    "A clip of 7000 bytes will cost 118 fragments.",
    "Recorded it in 110 runs, at depth 2: 10 available, 0 awaiting release.",
    "It can't be 9000 bytes long: needed 33 fragments, with 10 available.",
    "Resized it to 1000 bytes, at depth 1: 111 available, 97 awaiting release.",
    "Freed it: 128 available, 109 awaiting release.",
    "The last reading still says \"reading 255\".",
    "Freed the readings: 256 available, 0 awaiting release.",
  ]
}
