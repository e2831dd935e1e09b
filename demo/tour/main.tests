import system { FakeLog, FakeStdout }

// test/readme.stet checks that the README shows these lines.
test "the README's first example makes up for downtime with one run, and repeats none" {
  var stdout = FakeStdout.new()
  code = with Console = edit stdout, Log = FakeLog.new() { main() }
  expect code == 0
  expect stdout.out.utf8_lossy().lines() == [
    "It's 1970-01-01T01:00:00.000Z.",
    "  Run 1970-01-01T01:00:00.000Z, which stands for 1.",
    "  Sleep until 1970-01-01T02:00:00.000Z.",
    "It's 1970-01-01T04:30:00.000Z.",
    "  Merge 1970-01-01T03:00:00.000Z because of downtime.",
    "  Merge 1970-01-01T04:00:00.000Z because of downtime.",
    "  Run 1970-01-01T02:00:00.000Z, which stands for 3.",
    "  Sleep until 1970-01-01T05:00:00.000Z.",
    "It's 1970-01-01T02:00:00.000Z.",
    "  Sleep until 1970-01-01T05:00:00.000Z.",
  ]
}
