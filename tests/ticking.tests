import recurring { BadSchedule, NotRunning, Policy, Tick }
import ./helpers { controller, minute, tick_at }
import ./schedules { every_ten }

test "an occurrence starts when it's due, and only once" {
  var job = controller()
  expect job.tick(minute(10) - 1us, every_ten) == Tick { decisions: [], wake: :at(minute(10)) }
  expect tick_at(edit job, 10) == "start 0:10 x1"
  job.finish(minute(10), minute(10))
  expect job.tick(minute(10), every_ten) == Tick { decisions: [], wake: :at(minute(20)) }
}

test "a clock that steps back reopens nothing" {
  var job = controller()
  expect tick_at(edit job, 10) == "start 0:10 x1"
  job.finish(minute(10), minute(10))
  for now in [-500, 9, 10, 19] { expect tick_at(edit job, now) == "" }
  expect tick_at(edit job, 20) == "start 0:20 x1"
}

test "a run waits for the one before it" {
  var job = controller()
  expect tick_at(edit job, 10) == "start 0:10 x1"
  expect tick_at(edit job, 20) == ""
  expect job.running().map(run => run.scheduled) == [minute(10)]
  expect job.waiting().map(run => run.scheduled) == [minute(20)]
  job.finish(minute(10), minute(21))
  expect tick_at(edit job, 21) == "start 0:20 x1"
}

test "several runs may be allowed at once, and may end in any order" {
  var job = controller(Policy { max_running: 3 })
  for now in [10, 20, 30] { expect tick_at(edit job, now) == "start 0:{now} x1" }
  expect tick_at(edit job, 40) == ""
  job.finish(minute(20), minute(41))
  expect tick_at(edit job, 41) == "start 0:40 x1"
  job.finish(minute(10), minute(42))
  expect job.running().map(run => run.scheduled) == [minute(30), minute(40)]
}

test "a completion that's repeated or made up is refused" {
  var job = controller()
  _ = tick_at(edit job, 10)
  job.finish(minute(10), minute(11))
  _ = tick_at(edit job, 20)
  scheduled = minute(each(10, 15, 30))
  expect job.finish(scheduled, minute(21)) fails NotRunning { .. }
  expect job.running().size == 1
}

test "a tick reads one batch, and asks to be called again at once" {
  var job = controller(Policy { batch_size: 3 }), calls = 0
  tick = job.tick(minute(1000), after => {
    calls += 1
    every_ten(after)
  })

  expect tick.wake == :now and calls == 4 and job.accounted_until() == minute(30)
}

test "a tick starts at most a batch of runs" {
  var job = controller(Policy { batch_size: 2, max_running: 9, on_downtime: :wait })
  expect tick_at(edit job, 30) == ""
  tick = job.tick(minute(30), every_ten)
  expect tick.decisions.size == 2 and tick.wake == :now
  expect tick_at(edit job, 30) == "start 0:30 x1"
}

test "a schedule may end" {
  var job = controller()
  tick = job.tick(minute(5), after => if after < minute(5) { minute(5) } else { none })
  expect tick.decisions.size == 1 and tick.wake == :idle
}

test "a schedule that only adds an interval doesn't drift with the calls" {
  var job = controller()
  expect job.tick(minute(3), after => after + 7m).wake == :at(minute(7))
  expect job.tick(minute(8), after => after + 7m).wake == :at(minute(14))
}

test "a schedule that doesn't move forward is refused, and nothing is lost" {
  var job = controller()
  stuck = minute(each(10, 5))
  expect job.tick(minute(10), after => if after < minute(10) {
    minute(10)
  } else {
    stuck
  }) fails BadSchedule { .. }

  expect tick_at(edit job, 10) == "start 0:10 x1"
}

data NoCalendar {}

test "a schedule's own failure passes through, and nothing is lost" {
  var job = controller()
  expect job.tick(minute(10), after => {
    if after >= minute(10) { fail NoCalendar {} }
    every_ten(after)
  }) fails NoCalendar {}

  expect tick_at(edit job, 10) == "start 0:10 x1"
}
