import recurring { Policy }
import ./helpers { controller, minute, tick_at }

test "an occurrence in a pause follows `on_pause`, even if no tick comes until it's over" {
  (policy, afterward) = each(
    (Policy { on_pause: :wait }, "start 0:10 x1"),
    (Policy { on_pause: :merge }, "merge 0:20 into 0:10 (pause); start 0:10..0:20 x2"),
    (Policy { on_pause: :skip }, "skip 0:10 (pause); skip 0:20 (pause)"),
  )

  var job = controller(policy)
  job.pause(minute(5))
  job.resume(minute(25))
  expect tick_at(edit job, 25) == afterward
}

test "nothing starts during a pause, not even a run from before it" {
  var job = controller(Policy { on_pause: :skip })
  job.pause(minute(11))
  expect tick_at(edit job, 11) == "" and job.is_paused()
  expect tick_at(edit job, 20) == "skip 0:20 (pause)"
  job.resume(minute(22))
  expect tick_at(edit job, 22) == "start 0:10 x1" and not job.is_paused()
}

test "a pause includes its first moment and not its last" {
  var job = controller(Policy { on_pause: :skip })
  job.pause(minute(10))
  job.resume(minute(20))
  expect tick_at(edit job, 20) == "skip 0:10 (pause); start 0:20 x1"
}

test "pauses and downtime in one backlog each get their own rule" {
  var job = controller(Policy { on_pause: :skip, batch_size: 3 })
  for (from, to) in [(15, 25), (35, 45)] {
    job.pause(minute(from))
    job.resume(minute(to))
  }

  expect tick_at(edit job, 55) == "skip 0:20 (pause); merge 0:30 into 0:10 (downtime)"
  expect tick_at(edit job, 55)
    == "skip 0:40 (pause); merge 0:50 into 0:10 (downtime); start 0:10..0:50 x3"
}

test "pausing twice keeps the first time, and needs one resume" {
  var job = controller(Policy { on_pause: :skip })
  job.pause(minute(5))
  job.pause(minute(15))
  job.resume(minute(16))
  expect tick_at(edit job, 20) == "skip 0:10 (pause); start 0:20 x1"
}

test "a pause outranks an unfinished run" {
  var job = controller(Policy { on_pause: :skip, on_overlap: :wait })
  expect tick_at(edit job, 10) == "start 0:10 x1"
  job.pause(minute(15))
  expect tick_at(edit job, 20) == "skip 0:20 (pause)"
}

test "a job stays paused when the clock steps back to before the pause" {
  var job = controller(Policy { on_pause: :skip })
  job.pause(minute(1000))
  expect tick_at(edit job, 5) == ""
  expect tick_at(edit job, 10) == "skip 0:10 (pause)"
  job.resume(minute(2))
  expect tick_at(edit job, 20) == "start 0:20 x1"
}

test "a backward step that's first seen by pause or resume also corrects when a run ended" {
  var job = controller(Policy { on_overlap: :skip })
  expect tick_at(edit job, 10) == "start 0:10 x1"
  job.finish(minute(10), minute(25))
  if each(true, false) { job.pause(minute(15)) }
  job.resume(minute(15))
  expect tick_at(edit job, 20) == "start 0:20 x1"
}
