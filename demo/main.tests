import system { FakeLog, FakeStdout }

test "shout sleeps on after greet exits, until the shell closes its writer" {
  var stdout_fake = FakeStdout.new()
  code = with Console = edit stdout_fake, Log = FakeLog.new() { main() }
  expect code == 0
  expect stdout_fake.out.utf8_lossy().lines() == [
    "greet starts with descriptors [0, 1]",
    "shout starts with descriptors [0, 1]",
    "shout sleeps",
    "greet sleeps",
    "shout wakes with 8 bytes",
    "greet wakes, having written 20 bytes",
    "shout sleeps",
    "greet exits",
    "the shell closes the last writer",
    "shout wakes and sees the end",
    "shout exits",
    "out.txt has: HELLO THROUGH A PIPE",
  ]
}
