// Retries and time limits.

import recurring { BadSchedule, Due, NotRunning, Policy, Retry, Run }
import ./helpers { at, clock_time }
import ./jobs { Job, started }
import ./schedules { daily, hourly, once }

test "the wait doubles up to the longest, and the last failure gives the run up" {
  var job = started(daily(_, 1h), Policy { max_attempts: 4, first_wait: 10m, longest_wait: 30m })
  expect job.fails_at(at(1, 5)) == "due 1:15"
  expect job.tick(at(1, 14)) == "wake 1:15"
  expect job.tick(at(1, 15)) == "retry 1:00 x1 #2; wake 25:00"
  expect job.fails_at(at(1, 20), 2) == "due 1:40"
  expect job.tick(at(1, 40)) == "retry 1:00 x1 #3; wake 25:00"
  expect job.fails_at(at(1, 45), 3) == "due 2:15"
  expect job.tick(at(2, 15)) == "retry 1:00 x1 #4; wake 25:00"
  expect job.fails_at(at(2, 20), 4) == "given up"
  expect job.tick(at(2, 20)) == "wake 25:00"
}

test "a run keeps its place while it waits for a retry, and nothing merges into it" {
  var job = started(hourly, Policy { max_attempts: 2, first_wait: 1h })
  expect job.fails_at(at(1, 30)) == "due 2:30"
  expect job.tick(at(2, 0)) == "wake 2:30"
  expect job.controller.waiting().map(run => run.scheduled) == [at(2, 0)]
  expect job.controller.running().is_empty()
  run = Run { scheduled: at(1, 0), latest: at(1, 0), count: 1, attempt: 2 }
  expect job.controller.retrying() == [Retry { run, due: :at(at(2, 30)) }]
  expect job.tick(at(2, 30)) == "retry 1:00 x1 #2; wake 3:00"
  job.finish(at(2, 35), 2)
  expect job.tick(at(2, 35)) == "start 2:00 x1; wake 3:00"
}

test "an occurrence that falls in the wait for a retry is skipped, if overlaps are" {
  var job = started(hourly, Policy { max_attempts: 2, first_wait: 1h, on_overlap: :skip })
  expect job.fails_at(at(1, 30)) == "due 2:30"
  expect job.tick(at(2, 0)) == "skip 2:00 (overlap); wake 2:30"
}

test "a retry waits out a pause, and wakes nobody during it" {
  var job = started(hourly, Policy { max_attempts: 2 })
  expect job.fails_at(at(1, 5)) == "due 1:06"
  job.pause(at(1, 5))
  expect job.tick(at(1, 5)) == "wake 2:00"
  expect job.tick(at(1, 10)) == "wake 2:00"
  job.resume(at(1, 30))
  expect job.tick(at(1, 30)) == "retry 1:00 x1 #2; wake 2:00"
}

test "retries keep to a limit that has been lowered" {
  var job = started(hourly, Policy { max_attempts: 2, max_running: 2 })
  expect job.tick(at(2, 0)) == "start 2:00 x1; wake 3:00"
  for run in [at(1, 0), at(2, 0)] { expect job.fails_at(at(2, 10), run: run) == "due 2:11" }
  job.set_policy(Policy { max_attempts: 2 }, at(2, 10))
  expect job.tick(at(2, 11)) == "retry 1:00 x1 #2; wake 3:00"
  job.finish(at(2, 15), 2)
  expect job.tick(at(2, 15)) == "retry 2:00 x1 #2; wake 3:00"
}

test "a run gets all of its two hundred attempts, even after the schedule has ended" {
  var job = started(once, Policy { max_attempts: 200 }), now = at(1, 0)
  for attempt in 1..200 {
    due = now + ([1m, 2m, 4m, 8m, 16m, 32m].get(attempt - 1) else 1h)
    expect job.fails_at(now, attempt) == "due {clock_time(due)}"
    expect job.tick(now) == "wake {clock_time(due)}"
    expect job.tick(due) == "retry 1:00 x1 #{attempt + 1}; idle"
    now = due
  }

  expect job.fails_at(now, 200) == "given up"
  expect job.tick(now) == "idle"
}

test "the oldest run is retried first, whichever was due first" {
  var job = started(hourly, Policy { max_attempts: 2, max_running: 2 })
  expect job.tick(at(2, 0)) == "start 2:00 x1; wake 3:00"
  expect job.fails_at(at(2, 5), run: at(2, 0)) == "due 2:06"
  expect job.fails_at(at(2, 10)) == "due 2:11"
  expect job.tick(at(2, 11)) == "retry 1:00 x1 #2; retry 2:00 x1 #2; wake 3:00"
}

test "the longest wait caps the first, and a retry that isn't due holds up no newer run's" {
  policy = Policy { max_running: 2, max_attempts: 2, first_wait: 1h, longest_wait: 10m }
  var job = started(hourly, policy)
  expect job.tick(at(2, 0)) == "start 2:00 x1; wake 3:00"
  expect job.fails_at(at(2, 5), run: at(2, 0)) == "due 2:15"
  expect job.fails_at(at(2, 10)) == "due 2:20"
  expect job.tick(at(2, 15)) == "retry 2:00 x1 #2; wake 2:20"
}

test "neither a later policy nor the clock moves or cancels a retry" {
  var job = started(hourly, Policy { max_attempts: 2, first_wait: 10m })
  expect job.fails_at(at(1, 5)) == "due 1:15"
  job.set_policy(Policy { first_wait: 0s }, at(1, 6))
  expect job.tick(at(0, 0)) == "wake 1:15"
  expect job.tick(at(1, 15)) == "retry 1:00 x1 #2; wake 2:00"
  expect job.fails_at(at(1, 16), 2) == "given up"
}

test "a report that names no attempt means the first" {
  var job = started(hourly, Policy { max_attempts: 2 })
  expect job.controller.finish(at(1, 0), at(1, 5), each(-1, 0, 2)) fails NotRunning { .. }
  job.controller.report_failure(at(1, 0), at(1, 5))
  expect job.tick(at(1, 6)) == "retry 1:00 x1 #2; wake 2:00"
  expect job.controller.finish(at(1, 0), at(1, 7)) fails NotRunning { attempt: 1, .. }
  expect job.controller.report_failure(at(1, 0), at(1, 7)) fails NotRunning { attempt: 1, .. }
  expect job.controller.abandon(at(1, 0)) fails NotRunning { attempt: 1, .. }
}

test "an abandoned attempt is retried at the next tick, and the time since is downtime" {
  var job = started(hourly, Policy { max_attempts: 2, on_overlap: :skip })
  expect job.abandon() == "due at the next tick"
  expect job.controller.retrying().map(retry => retry.due) == [Due.next_tick]
  expect job.tick(at(4, 30))
    == "merge 3:00 into 2:00 (downtime); merge 4:00 into 2:00 (downtime); retry 1:00 x1 #2; wake 5:00"
  job.finish(at(4, 35), 2)
  expect job.tick(at(4, 35)) == "start 2:00..4:00 x3; wake 5:00"
}

test "abandoning uses up attempts, even with the clock set back" {
  var job = started(hourly, Policy { max_attempts: 2 })
  expect job.abandon() == "due at the next tick"
  expect job.tick(at(0, 0)) == "retry 1:00 x1 #2; wake 2:00"
  expect job.abandon(2) == "given up"
}

// Runs for 1:00 and 2:00 are unfinished, and only one is allowed now.
fn crowded() -> Job {
  policy = Policy { max_attempts: 2, first_wait: 1h, on_overlap: :skip }
  var job = started(hourly, Policy { ..policy, max_running: 2 })
  expect job.tick(at(2, 0)) == "start 2:00 x1; wake 3:00"
  job.set_policy(policy, at(2, 10))
  job
}

test "losing every run forgives the overlap, though their retries fill every place" {
  var job = crowded()
  for run in [at(1, 0), at(2, 0)] { expect job.abandon(run: run) == "due at the next tick" }
  expect job.tick(at(3, 30)) == "retry 1:00 x1 #2; wake 4:00"
  expect job.controller.waiting().map(run => run.scheduled) == [at(3, 0)]
}

test "losing one run doesn't forgive the place that another kept for its retry" {
  var job = crowded()
  expect job.fails_at(at(2, 20)) == "due 3:20"
  expect job.abandon(run: at(2, 0)) == "due at the next tick"
  expect job.tick(at(3, 30)) == "skip 3:00 (overlap); retry 1:00 x1 #2; wake 4:00"
}

test "an attempt times out at its deadline, and a late report on it can't end the next" {
  var job = started(hourly, Policy { max_attempts: 2, time_limit: 20m })
  expect job.tick(at(1, 20) - 1us) == "wake 1:20"
  expect job.tick(at(1, 20)) == "time out 1:00 #1, due 1:21; wake 1:21"
  expect job.tick(at(1, 21)) == "retry 1:00 x1 #2; wake 1:41"
  expect job.finish(at(1, 25), 1) fails NotRunning { .. }
  expect job.tick(at(1, 41)) == "time out 1:00 #2, given up; wake 2:00"
}

const one_hour = Policy { time_limit: 1h, on_overlap: :skip }

test "a time-out frees the place for an occurrence in the same tick" {
  var job = started(hourly, one_hour)
  expect job.tick(at(2, 0)) == "time out 1:00 #1, given up; start 2:00 x1; wake 3:00"
}

test "a time-out counts towards the batch" {
  var job = started(hourly, Policy { ..one_hour, batch_size: 1 })
  expect job.tick(at(2, 0)) == "time out 1:00 #1, given up; now"
  expect job.tick(at(2, 0)) == "start 2:00 x1; wake 3:00"
}

test "a report is accepted after the deadline, until a tick has reported the time-out" {
  var job = started(hourly, one_hour)
  job.finish(at(2, 10))
  expect job.tick(at(2, 10)) == "skip 2:00 (overlap); wake 3:00"
}

test "a time-out that will be retried forgives a missed occurrence, but not one that's on time" {
  (now, expected) = each(
    (at(2, 0), "due 2:01; skip 2:00 (overlap); wake 2:01"),
    (at(2, 1), "due 2:02; skip 2:00 (overlap); wake 2:02"),
    (at(2, 2), "due 2:03; wake 2:03"),
  )

  var job = started(hourly, Policy { ..one_hour, max_attempts: 2 })
  expect job.tick(now) == "time out 1:00 #1, {expected}"
}

test "an attempt times out during a pause, by the limit that it started with" {
  var job = started(hourly, Policy { time_limit: 20m })
  job.set_policy(Policy { max_attempts: 2, time_limit: each(1m, 1h) }, at(1, 1))
  job.pause(at(1, 1))
  expect job.tick(at(0, 0)) == "wake 1:20"
  expect job.tick(at(1, 30)) == "time out 1:00 #1, due 1:31; wake 2:00"
}

test "with no wait, the tick that reports a time-out starts the retry" {
  var job = started(once, Policy { max_attempts: 2, first_wait: 0s, time_limit: 20m })
  expect job.tick(at(1, 20)) == "time out 1:00 #1, due 1:20; retry 1:00 x1 #2; wake 1:40"
}

test "a tick whose schedule fails loses no time-out" {
  var job = started(hourly, Policy { time_limit: 20m })
  expect job.controller.tick(at(1, 20), after => after) fails BadSchedule { .. }
  expect job.tick(at(1, 20)) == "time out 1:00 #1, given up; wake 2:00"
}
