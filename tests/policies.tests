import recurring { NotRunning, Policy }
import ./helpers { controller, minute, tick_at }

test "by default, one run makes up for downtime" {
  var job = controller()
  expect tick_at(edit job, 35)
    == "merge 0:20 into 0:10 (downtime); merge 0:30 into 0:10 (downtime); start 0:10..0:30 x3"
}

test "a backlog of several batches still merges into one run" {
  var job = controller(Policy { batch_size: 2 })
  expect tick_at(edit job, 55) == "merge 0:20 into 0:10 (downtime)"
  expect tick_at(edit job, 55) == "merge 0:30 into 0:10 (downtime); merge 0:40 into 0:10 (downtime)"
  expect tick_at(edit job, 55) == "merge 0:50 into 0:10 (downtime); start 0:10..0:50 x5"
}

test "missed occurrences may each wait for a run" {
  var job = controller(Policy { on_downtime: :wait })
  for scheduled in [10, 20, 30] {
    expect tick_at(edit job, 35) == "start 0:{scheduled} x1"
    job.finish(minute(scheduled), minute(35))
  }

  expect tick_at(edit job, 35) == ""
}

test "missed occurrences may be skipped, but one within the grace period still runs" {
  var job = controller(Policy { on_downtime: :skip, grace: 5m })
  expect tick_at(edit job, 25) == "skip 0:10 (downtime); start 0:20 x1"
  job.finish(minute(20), minute(26))
  expect tick_at(edit job, 36) == "skip 0:30 (downtime)"
}

test "an occurrence that's due during a run follows `on_overlap`" {
  (policy, at_20, at_30, afterward) = each(
    (Policy { on_overlap: :wait }, "", "", "start 0:20 x1"),
    (Policy { on_overlap: :merge }, "", "merge 0:30 into 0:20 (overlap)", "start 0:20..0:30 x2"),
    (Policy { on_overlap: :skip }, "skip 0:20 (overlap)", "skip 0:30 (overlap)", ""),
  )

  var job = controller(policy)
  expect tick_at(edit job, 10) == "start 0:10 x1"
  expect tick_at(edit job, 20) == at_20
  expect tick_at(edit job, 30) == at_30
  job.finish(minute(10), minute(35))
  expect tick_at(edit job, 35) == afterward
}

test "an occurrence that's on time overlaps the catch-up run ahead of it" {
  var job = controller()
  expect tick_at(edit job, 20) == "merge 0:20 into 0:10 (overlap); start 0:10..0:20 x2"
}

test "time in the queue isn't downtime" {
  var job = controller(Policy { on_overlap: :wait, on_downtime: :skip })
  expect tick_at(edit job, 10) == "start 0:10 x1"
  expect tick_at(edit job, 20) == ""
  job.finish(minute(10), minute(29))
  expect tick_at(edit job, 29) == "start 0:20 x1"
}

test "a full queue merges further occurrences into its last run" {
  var job = controller(Policy { on_downtime: :wait, max_waiting: 2 })
  expect tick_at(edit job, 35) == "merge 0:30 into 0:20 (full_queue); start 0:10 x1"
  expect job.waiting().map(run => run.count) == [2]
}

test "a full queue skips further occurrences, if `on_full_queue` says so" {
  var job = controller(Policy { on_downtime: :wait, max_waiting: 2, on_full_queue: :skip })
  expect tick_at(edit job, 35) == "skip 0:30 (full_queue); start 0:10 x1"
}

test "a short queue doesn't turn away occurrences that can start on time" {
  var job = controller(Policy { max_running: 3, max_waiting: 1, on_full_queue: :skip, grace: 1h })
  expect tick_at(edit job, 30) == "start 0:10 x1; start 0:20 x1; start 0:30 x1"
}

test "an occurrence that fell during a run is an overlap, even if no tick came until it ended" {
  var job = controller(Policy { on_overlap: :skip, on_downtime: :wait })
  expect tick_at(edit job, 10) == "start 0:10 x1"
  job.finish(minute(10), minute(35))
  expect tick_at(edit job, 45) == "skip 0:20 (overlap); skip 0:30 (overlap); start 0:40 x1"
}

test "a run that ends just as the next is due doesn't overlap it" {
  var job = controller(Policy { on_overlap: :skip })
  expect tick_at(edit job, 10) == "start 0:10 x1"
  job.finish(minute(10), minute(20))
  expect tick_at(edit job, 20) == "start 0:20 x1"
}

test "the time after a crash is downtime, and doesn't overlap the run that was lost" {
  var job = controller(Policy { on_overlap: :skip })
  expect tick_at(edit job, 10) == "start 0:10 x1"
  job.abandon(minute(10))
  expect job.abandon(minute(10)) fails NotRunning { .. }
  expect tick_at(edit job, 35) == "merge 0:30 into 0:20 (downtime); start 0:20..0:30 x2"
}

test "a run that ended while the clock was far ahead doesn't block the job once it's put right" {
  var job = controller(Policy { on_overlap: :skip })
  expect tick_at(edit job, 10) == "start 0:10 x1"
  job.finish(minute(10), minute(1_000_000))
  expect tick_at(edit job, 12) == ""
  expect tick_at(edit job, 20) == "start 0:20 x1"
}

test "a tighter policy keeps the runs that were accepted" {
  var job = controller(Policy { on_downtime: :wait, max_running: 2 })
  expect tick_at(edit job, 45) == "start 0:10 x1; start 0:20 x1"
  job.set_policy(Policy { max_waiting: 1, on_overlap: :skip }, minute(46))
  job.finish(minute(10), minute(47))
  expect tick_at(edit job, 50) == "skip 0:50 (overlap)"
  expect job.waiting().map(run => run.scheduled) == [minute(30), minute(40)]
}

test "allowing more runs ends the overlap from then on" {
  var job = controller(Policy { on_overlap: :skip })
  expect tick_at(edit job, 10) == "start 0:10 x1"
  job.set_policy(Policy { ..job.policy, max_running: 2 }, minute(25))
  expect tick_at(edit job, 30) == "skip 0:20 (overlap); start 0:30 x1"
}
