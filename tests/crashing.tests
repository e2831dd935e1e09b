// What a program reports when it restarts, before its first tick.

import recurring { Policy }
import ./helpers { controller, minute, tick_at }

test "downtime doesn't overlap a lost run, even if another run's end is reported first" {
  var job = controller(Policy { on_overlap: :skip, max_running: 2 })
  for now in [10, 20] { expect tick_at(edit job, now) == "start {now}" }
  job.finish(minute(20), minute(45))
  job.abandon(minute(10))
  expect tick_at(edit job, 45) == "merge 40 into 30 (downtime), start 30..40 x2"
}

test "downtime doesn't overlap a lost run, even if more runs are allowed first" {
  var job = controller(Policy { on_overlap: :skip })
  expect tick_at(edit job, 10) == "start 10"
  job.set_policy(Policy { ..job.policy, max_running: 2 }, minute(35))
  job.abandon(minute(10))
  expect tick_at(edit job, 35) == "merge 30 into 20 (downtime), start 20..30 x2"
}
