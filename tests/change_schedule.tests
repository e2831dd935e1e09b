// Changing the schedule with `change_schedule`.

import recurring { BadSchedule, NotCaughtUp, Policy, WaitingOutJitter }
import ./helpers { at, clock_time }
import ./jobs { Job, finished, started }
import ./schedules { daily, empty, every_ten, hourly, interval, once, twice_daily }

test "a daily job that's made hourly late in the evening has missed nothing" {
  var job = finished(daily(_, 1h))
  job.change(at(23, 30), to: hourly)
  expect job.tick(at(23, 30)) == "wake 24:00"
  expect job.tick(at(24, 0)) == "start 24:00 x1; wake 25:00"
}

test "a daily job that's made hourly without `change_schedule` has missed each hour since its run" {
  var job = finished(daily(_, 1h))
  job.schedule = hourly
  merges = List.filled_by(21, i => "merge {3 + i}:00 into 2:00 (downtime)").join("; ")
  expect job.tick(at(23, 30)) == "{merges}; start 2:00..23:00 x22; wake 24:00"
}

test "the new schedule begins strictly after the change, and can be missed from then on" {
  var job = finished(daily(_, 1h))
  job.change(at(5, 0), to: hourly)
  expect job.tick(at(5, 0)) == "wake 6:00"
  expect job.tick(at(8, 30))
    == "merge 7:00 into 6:00 (downtime); merge 8:00 into 6:00 (downtime); start 6:00..8:00 x3; wake 9:00"
}

test "an interval counts from the latest change" {
  var job = Job.new(interval(_, 4h), after: at(0, 0))
  expect job.tick(at(4, 0)) == "start 4:00 x1; wake 8:00"
  job.controller.finish(at(4, 0), at(4, 0))
  job.change(at(7, 10), to: interval(_, 1h))
  expect job.tick(at(7, 10)) == "wake 8:10"
  job.change(at(7, 40), to: interval(_, 2h))
  expect job.tick(at(7, 40)) == "wake 9:40"
}

test "a pause lasts through a change" {
  var job = finished(daily(_, 1h), Policy { on_pause: :skip })
  job.pause(at(2, 30))
  job.change(at(5, 30), to: hourly)
  expect job.controller.is_paused()
  job.resume(at(6, 30))
  expect job.tick(at(6, 30)) == "skip 6:00 (pause); wake 7:00"
}

test "a change keeps a retry, and the run that's waiting behind it" {
  var job = started(hourly, Policy { max_attempts: 2, first_wait: 1h })
  job.controller.report_failure(at(1, 0), at(1, 30))
  expect job.tick(at(2, 0)) == "wake 2:30"
  job.change(at(2, 10), to: daily(_, 9h))
  expect job.tick(at(2, 10)) == "wake 2:30"
  expect job.tick(at(2, 30)) == "retry 1:00 x1 #2; wake 9:00"
  job.controller.finish(at(1, 0), at(2, 35), 2)
  expect job.tick(at(2, 35)) == "start 2:00 x1; wake 9:00"
}

test "a schedule that has ended can be changed" {
  var job = finished(once)
  expect job.tick(at(1, 5)) == "idle"
  job.change(at(10, 15), to: hourly)
  expect job.tick(at(10, 15)) == "wake 11:00"
}

test "what the old schedule had due still counts, up to the moment of the change" {
  var job = finished(hourly, Policy { batch_size: 3 })
  job.change(at(4, 0), to: daily(_, 9h))
  expect job.tick(at(4, 0))
    == "merge 3:00 into 2:00 (downtime); merge 4:00 into 2:00 (overlap); start 2:00..4:00 x3; wake 9:00"
}

test "what a replaced schedule had due still counts, even if no tick ever saw that schedule" {
  var job = finished(daily(_, 1h))
  job.change(at(5, 30), to: hourly)
  job.change(at(7, 30), to: daily(_, 9h))
  expect job.tick(at(7, 30)) == "merge 7:00 into 6:00 (downtime); start 6:00..7:00 x2; wake 9:00"
}

test "an old occurrence counts if it's scheduled by the change, whenever it's due" {
  var job = Job.new(daily(_, 1h), Policy { max_jitter: 30m })
  due = at(1, 0) + job.controller.jitter(at(1, 0))
  now = each(at(1, 0) - 1us, at(1, 0), due - 1us, due)
  job.change(now, to: daily(_, 9h))
  expect job.tick(due)
    .starts_with(if now < at(1, 0) { "wake 9:" } else { "start 1:00 x1; wake 9:" })
}

test "a change of schedule needs a tick first if the backlog is more than a batch" {
  var job = finished(hourly, Policy { batch_size: 2 })
  before = copy job.controller
  expect job.change(at(4, 30), to: daily(_, 9h)) fails NotCaughtUp {}
  expect job.controller == before
  expect job.tick(at(4, 30)) == "merge 3:00 into 2:00 (downtime); now"
  job.change(at(4, 30), to: daily(_, 9h))
  expect job.tick(at(4, 30)) == "merge 4:00 into 2:00 (downtime); start 2:00..4:00 x3; wake 9:00"
}

test "a change of schedule that's refused says whether a tick would help" {
  policy = Policy { max_jitter: 1h, batch_size: 2 }
  var job = Job.new(every_ten, policy, after: at(0, 0))
  expect job.change(at(1, 20), to: daily(_, 9h)) fails NotCaughtUp {}
  expect job.tick(at(1, 20)) == "merge 0:20 into 0:10 (downtime); now"
  expect job.tick(at(1, 20)) == "merge 0:30 into 0:10 (downtime); start 0:10..0:30 x3; wake 1:20:52"

  // That leaves five, from 0:40 to 1:20.
  until = at(0, 40) + job.controller.jitter(at(0, 40))
  for batch_size in [2, 4] {
    job.controller.set_policy(Policy { ..policy, batch_size }, at(1, 20))
    before = copy job.controller
    expect job.change(at(1, 20), to: daily(_, 9h)) fails WaitingOutJitter { until }
    expect job.controller == before
  }

  job.controller.set_policy(Policy { ..policy, batch_size: 5 }, at(1, 20))
  job.change(at(1, 20), to: daily(_, 9h))
}

test "what earlier changes left outstanding counts towards the batch" {
  var job = finished(hourly, Policy { batch_size: 2 })
  job.change(at(3, 0), to: every_ten)
  job.change(at(3, 9), to: every_ten)
  expect job.change(at(3, 10), to: daily(_, 9h)) fails NotCaughtUp {}
}

test "an occurrence behind a hung attempt isn't skipped as an overlap" {
  var job = started(hourly, Policy { time_limit: 10m, on_overlap: :skip })
  job.change(at(2, 30), to: daily(_, 9h))
  expect job.tick(at(2, 30)) == "time out 1:00 #1, given up; start 2:00 x1; wake 2:40"
}

test "a change of schedule leaves a deadline where it was, even if it has passed" {
  var job = started(daily(_, 1h), Policy { time_limit: 10m })
  job.change(at(1, 5), to: hourly)
  expect job.tick(at(1, 5)) == "wake 1:10"
  job.change(at(1, 30), to: daily(_, 9h))
  expect job.tick(at(1, 30)) == "time out 1:00 #1, given up; wake 9:00"
}

test "a change with the clock set back reopens nothing" {
  var job = finished(daily(_, 1h))
  job.change(at(0, 40), to: hourly)
  expect job.tick(at(1, 0)) == "wake 2:00"
  job.change(at(1, 50), to: daily(_, 9h))
  job.change(at(1, 20), to: interval(_, 10m))
  expect job.tick(at(1, 50)) == "wake 2:00"
}

test "a second change with the clock set back keeps what the first one carried over" {
  var job = finished(hourly)
  job.change(at(3, 30), to: every_ten)
  job.change(at(2, 30), to: interval(_, 1h))
  expect job.tick(at(3, 30)) == "merge 3:00 into 2:00 (downtime); start 2:00..3:00 x2; wake 4:30"
}

test "a change doesn't bring a future start forward" {
  var job = Job.new(daily(_, 1h), after: at(240, 0))
  job.change(at(0, 30), to: hourly)
  expect job.tick(at(0, 30)) == "wake 241:00"
}

test "an old schedule that doesn't move forward fails the change, which does nothing" {
  var job = finished(daily(_, 1h)).controller
  before = copy job
  expect job.change_schedule(at(5, 0), from: _ => at(2, 0)) fails BadSchedule { .. }
  expect job == before
}

test "a night that's waiting out its jitter at a change still starts, at the same time" {
  var job = Job.new(daily(_, 1h), Policy { max_jitter: 30m })
  expect job.tick(at(1, 0)) == "wake 1:08:01"
  (changes, wake): (List<fn(Moment) -> Moment?>, Str) =
    each(([twice_daily], "wake 13:26:44"), ([empty], "idle"), ([twice_daily, empty], "idle"))

  for i, schedule in changes {
    job.change(at(1, 1 + i), to: schedule)
    expect job.tick(at(1, 1 + i)) == "wake 1:08:01"
  }

  expect job.tick(at(1, 0) + job.controller.jitter(at(1, 0))) == "start 1:00 x1; {wake}"
}

test "a change keeps the occurrences that wait for an earlier one's jitter, and no later ones" {
  var job = Job.new(every_ten, Policy { max_jitter: 1h }, after: at(0, 0))
  job.change(at(1, 20), to: daily(_, 9h))
  expect job.follow(at(1, 20), until: at(9, 0)) == [
    "0:10 x3 at 1:20",
    "0:40 x2 at 1:20:52",
    "1:00 x2 at 1:38:01",
    "1:20 x1 at 1:55:28",
    "wake 9:52:12",
  ]
}

// 9:00 on January 4. The three nights before it are 25:00, 49:00 and 73:00.
const after_crash = at(81, 0)

const makes_up_three_nights =
  "merge 49:00 into 25:00 (downtime); merge 73:00 into 25:00 (downtime); start 25:00..73:00 x3"

test "after a crash, the missed nights get a run, whether the change or `abandon` comes first" {
  var job = started(daily(_, 1h), Policy { on_overlap: :skip })
  abandons_first = each(false, true)
  if abandons_first { job.controller.abandon(at(1, 0)) }
  job.change(after_crash, to: twice_daily)
  if not abandons_first { job.controller.abandon(at(1, 0)) }
  expect job.tick(after_crash) == "{makes_up_three_nights}; wake 85:00"
}

test "after a crash and a change, a tick skips the missed nights if the run is never abandoned" {
  var job = started(daily(_, 1h), Policy { on_overlap: :skip })
  job.change(after_crash, to: twice_daily)
  expect job.tick(after_crash)
    == "skip 25:00 (overlap); skip 49:00 (overlap); skip 73:00 (overlap); wake 85:00"
}

test "after a crash and a change, the missed nights get a run if the lost one times out" {
  var job = started(daily(_, 1h), Policy { on_overlap: :skip, time_limit: 1h })
  job.change(after_crash, to: twice_daily)
  expect job.tick(after_crash) == "time out 1:00 #1, given up; {makes_up_three_nights}; wake 82:00"
}

test "a carried occurrence that less jitter moves back past the grace period still runs" {
  policy = Policy { on_downtime: :skip }
  var job = Job.new(daily(_, 1h), Policy { ..policy, max_jitter: 30m })
  job.change(at(1, 1), to: twice_daily)
  job.set_policy(policy, at(1, 5))
  expect job.tick(at(1, 5)) == "start 1:00 x1; wake 13:00"
}

test "a carried occurrence that comes due in a later pause gets the rule for a pause" {
  var job = Job.new(daily(_, 1h), Policy { max_jitter: 30m, on_pause: :skip })
  job.change(at(1, 1), to: twice_daily)
  job.pause(at(1, 5))
  job.resume(at(1, 10))
  expect job.tick(at(1, 10)) == "skip 1:00 (pause); wake 13:26:44"
}

test "with more than a batch carried over, a change is refused until ticks have read enough" {
  var job = Job.new(hourly)
  now = at(3, 30)
  job.change(now, to: daily(_, 9h))
  job.set_policy(Policy { batch_size: 1 }, now)
  expect job.change(now, to: hourly) fails NotCaughtUp {}
  expect job.tick(now) == "now"
  expect job.change(now, to: hourly) fails NotCaughtUp {}
  expect job.tick(now) == "merge 2:00 into 1:00 (downtime); now"
  job.change(now, to: hourly)
}

test "a new schedule's occurrence waits for the jitter of one that was carried over" {
  var job = Job.new(daily(_, 1h), Policy { max_jitter: 1h })
  job.change(at(1, 1), to: every_ten)
  expect clock_time(at(1, 10) + job.controller.jitter(at(1, 10))) == "1:12:01"
  expect job.tick(at(1, 1)) == "wake 1:38:01"
  expect job.tick(at(1, 38) + 2s)
    == "merge 1:10 into 1:00 (overlap); start 1:00..1:10 x2; wake 1:55:28"
}
