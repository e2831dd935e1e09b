// A new `max_jitter`, or a schedule that's swapped without `change_schedule`, can make an
// occurrence due before ticks that have been made.

import recurring { Controller, Policy }
import ./helpers { controller, minute, tick_at }
import ./schedules { every_ten }

test "an occurrence that a new schedule puts in a past pause gets the rule for a pause" {
  var job = controller(Policy { on_pause: :skip })
  job.pause(minute(5))
  job.resume(minute(15))
  expect job.tick(minute(16), after => after + 1h).decisions.is_empty()
  expect tick_at(edit job, 20) == "skip 0:10 (pause); start 0:20 x1"
}

test "an occurrence that a new schedule puts in a past run overlaps it, though the old one ended" {
  var job = controller(Policy { on_overlap: :skip })
  expect tick_at(edit job, 10) == "start 0:10 x1"
  job.finish(minute(10), minute(25))
  expect job.tick(minute(26), _ => none).wake == :idle
  expect tick_at(edit job, 30) == "skip 0:20 (overlap); start 0:30 x1"
}

// The occurrence at minute 10 is due after minute 13.
fn delayed(policy: Policy) -> Controller {
  job = controller(Policy { ..policy, max_jitter: 1h })
  expect job.jitter(minute(10)) > 3m
  job
}

test "an occurrence that less jitter moves into a past pause gets the rule for a pause" {
  policy = Policy { on_pause: :skip }
  var job = delayed(policy)
  job.pause(minute(9))
  job.resume(minute(11))
  if each(true, false) { expect tick_at(edit job, 12) == "" }
  job.set_policy(policy, minute(13))
  expect tick_at(edit job, 13) == "skip 0:10 (pause)"
}

test "an occurrence that less jitter moves back past the grace period still runs" {
  policy = Policy { on_downtime: :skip }
  var job = delayed(policy)
  expect tick_at(edit job, 13) == ""
  job.set_policy(policy, minute(13))
  expect tick_at(edit job, 13) == "start 0:10 x1"
}

test "an occurrence that more jitter moves back past the grace period still runs" {
  policy = Policy { on_downtime: :skip, max_jitter: 7m }
  var job = Controller.new("backup", after: minute(0), policy: policy, seed: 4)
  expect tick_at(edit job, 14) == ""
  job.set_policy(Policy { ..policy, max_jitter: 9m }, minute(14))
  expect job.jitter(minute(10)) < 1m
  expect tick_at(edit job, 14) == "start 0:10 x1"
}

test "downtime still counts after a change of jitter, once the old window has passed too" {
  policy = Policy { on_downtime: :skip, on_overlap: :wait }
  var job = controller(Policy { ..policy, max_jitter: 15m })
  job.set_policy(policy, minute(36))
  expect tick_at(edit job, 36) == "skip 0:10 (downtime); start 0:20 x1"
}

test "a replaced `max_jitter` is forgotten once a tick has caught up" {
  policy = Policy { on_downtime: :skip }
  var job = delayed(policy)
  job.set_policy(policy, minute(5))
  expect tick_at(edit job, 5) == ""
  expect job == controller(policy)
  expect tick_at(edit job, 13) == "skip 0:10 (downtime)"
}

type Window = Int where 0 <= it <= 60
type Batch = Int where 1 <= it <= 3

// The caller sleeps until it's told to tick, or for `nap` minutes if that's sooner. Then it sets
// each of the `windows` as `max_jitter`, and ticks.
data Visit { nap: Window, windows: List<Window>, restarts: Bool }

test "a caller who's never late has no downtime, however the jitter changes" (
  seed: u64,
  batch_size: Batch,
  visits: List<Visit>,
) {
  policy = Policy { on_downtime: :skip, grace: 0s, max_jitter: 1h, batch_size }
  var job = Controller.new("backup", after: minute(0), policy: policy, seed: seed)
  var now = minute(0), wake = minute(0)
  for visit in visits {
    now = min(wake, now + visit.nap * 1m)
    for window in visit.windows {
      job.set_policy(Policy { ..policy, max_jitter: window * 1m }, now)
    }

    loop {
      if visit.restarts { job = Controller.restore(job.save()) }
      tick = job.tick(now, every_ten)
      expect not tick.decisions.any(decision => decision is :skipped(_, _))
      for run in job.running() { job.finish(run.scheduled, now) }
      if tick.wake is :at(time) and tick.decisions.is_empty() {
        wake = time
        break
      }
    }
  }
}
