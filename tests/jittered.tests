import recurring { Controller, Policy }
import ./helpers { minute }
import ./schedules { every_ten }

fn jittered(seed: u64, window: Duration) -> Controller {
  policy = Policy { max_jitter: window, grace: 0s, on_downtime: :skip, max_running: 100 }
  Controller.new("backup", after: minute(0), policy: policy, seed: seed)
}

test "a run starts at its jittered time, which isn't late" (seed: u64) {
  var job = jittered(seed, 5m)
  due = minute(10) + job.jitter(minute(10))
  early = job.tick(due - 1us, every_ten)
  expect early.decisions.is_empty() and early.wake == :at(due)
  expect job.tick(due, every_ten).decisions is [:started(run)] and run.scheduled == minute(10)
}

test "jitter that's longer than the period keeps the order, and makes nothing late" (seed: u64) {
  var job = jittered(seed, 1h), now = minute(0), started = 0
  while started < 20 {
    tick = job.tick(now, every_ten)
    for decision in tick.decisions {
      started += 1
      expect decision is :started(run) and run.scheduled == minute(10 * started)
      expect minute(10 * started) <= now < minute(10 * started) + 1h
    }

    :at(wake) = tick.wake else panic("the schedule doesn't end")
    now = wake
  }
}

test "a pause is judged by the jittered time" {
  var job = jittered(1, 5m)
  due = minute(10) + job.jitter(minute(10))
  job.pause(minute(0))
  job.resume(due)
  expect due > minute(10) and job.tick(due, every_ten).decisions is [:started(_)]
}
