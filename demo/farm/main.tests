import system { FakeLog, FakeStdout }

test "every harvest is paid for once, and turning the clock back earns nothing" {
  var stdout = FakeStdout.new()
  code = with Console = edit stdout, Log = FakeLog.new() { main() }
  expect code == 0
  expect stdout.out.utf8_lossy().lines() == [
    "Four hours later...",
    "Collected 1 harvest: 5 wheat",
    "After a weekend away...",
    "Collected 12 harvests: 65 wheat",
    "With the clock turned back a day...",
    "And forward again...",
    "That evening...",
    "Collected 1 harvest: 70 wheat",
  ]
}
