import system { FakeLog, FakeStdout }

test "every harvest is paid for once, and turning the clock back earns nothing" {
  var stdout = FakeStdout.new()
  code = with Console = edit stdout, Log = FakeLog.new() { main() }
  expect code == 0
  expect stdout.out.utf8_lossy().lines() == [
    "Four hours later...",
    "Collected 1 harvest: 5 wheat",
    "After a weekend away...",
    "Collected 12 harvests: 65 wheat",
    "With the clock turned back a day...",
    "And forward again...",
    "That evening...",
    "Collected 1 harvest: 70 wheat",
  ]
}

type Hour = Int where -100 <= it <= 5000

test "the wheat depends only on the latest time that the clock has shown" (visits: List<Hour>)
    with Console = FakeStdout.new() {
  planted = Moment.epoch()
  var farm = Farm { wheat: 0, harvests: Controller.new("wheat", after: planted) }, latest = 0
  for hour in visits {
    collect_harvests(edit farm, planted + hour * 1h)
    farm = json.decode_saved<Farm>(json.encode(farm))
    latest = max(latest, hour)
    expect farm.wheat == 5 * (latest / 4)
  }
}
