import system { FakeLog, FakeStdout }

test "every harvest is paid for once, and turning the clock back earns nothing" {
  var stdout = FakeStdout.new()
  code = with Console = edit stdout, Log = FakeLog.new() { main() }
  expect code == 0
  expect stdout.out.utf8_lossy().lines() == [
    "Four hours later...",
    "Collected 1 harvest: 5 wheat",
    "After a weekend away...",
    "Collected 12 harvests: 65 wheat",
    "With the clock turned back a day...",
    "And forward again...",
    "That evening...",
    "Collected 1 harvest: 70 wheat",
    "Spreading fertilizer before bed...",
    "The field now ripens every hour",
    "Eight hours later...",
    "Collected 8 harvests: 110 wheat",
  ]
}

type Hour = Int where -100 <= it <= 5000

test "the wheat depends only on the latest time that the clock has shown" (visits: List<Hour>)
    with Console = FakeStdout.new() {
  planted = Moment.epoch()
  var farm = Farm { wheat: 0, harvests: Controller.new("wheat", after: planted) }, latest = 0
  for hour in visits {
    collect_harvests(edit farm, planted + hour * 1h)
    farm = json.decode_saved<Farm>(json.encode(farm))
    latest = max(latest, hour)
    expect farm.wheat == 5 * (latest / 4)
  }
}

test "speeding up pays for no harvest that didn't grow, and loses none that did" (
  visits: List<(Hour, Action)>,
) with Console = FakeStdout.new() {
  planted = Moment.epoch()
  var farm = Farm { wheat: 0, harvests: Controller.new("wheat", after: planted) }
  var latest = 0, sped_up_at: Int? = none
  for (hour, action) in visits {
    visit(edit farm, action, planted + hour * 1h)
    farm = json.decode_saved<Farm>(json.encode(farm))
    latest = max(latest, hour)

    // If the clock has been turned back past the last harvest, the new speed counts from that.
    // Only the visits from here on can find a fast harvest.
    if action is :speed_up and sped_up_at is none {
      latest = max(hour, latest - latest % 4)
      sped_up_at = latest
    }

    slow_hours = sped_up_at else latest
    expect farm.wheat == 5 * (slow_hours / 4 + latest - slow_hours)
  }
}

test "a farm that was saved before there was speeding up opens at the old speed" {
  harvests = Controller.new("wheat", after: Moment.epoch())
  farm = json.decode_saved<Farm>(concat([`{"wheat":5,"harvests":`, harvests.save(), `}`]))
  expect farm.wheat == 5 and farm.growing_time() == 4h
}
