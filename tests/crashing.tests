// What a program reports when it restarts, before its first tick.

import recurring { Controller, Policy, Rule }
import ./helpers { controller, minute, tick_at }

test "downtime doesn't overlap a lost run, even if another run's end is reported first" {
  var job = controller(Policy { on_overlap: :skip, max_running: 2 })
  for now in [10, 20] { expect tick_at(edit job, now) == "start 0:{now} x1" }
  job.finish(minute(20), minute(45))
  job.abandon(minute(10))
  expect tick_at(edit job, 45) == "merge 0:40 into 0:30 (downtime); start 0:30..0:40 x2"
}

test "downtime doesn't overlap a lost run, even if more runs are allowed first" {
  var job = controller(Policy { on_overlap: :skip })
  expect tick_at(edit job, 10) == "start 0:10 x1"
  job.set_policy(Policy { ..job.policy, max_running: 2 }, minute(35))
  job.abandon(minute(10))
  expect tick_at(edit job, 35) == "merge 0:30 into 0:20 (downtime); start 0:20..0:30 x2"
}

type Places = Int where 1 <= it <= 3

data Crash {
  on_pause: Rule,
  on_overlap: Rule,
  on_downtime: Rule,
  max_running: Places,

  // Whether each of the runs that were unfinished at the crash is lost.
  is_lost: [Bool; 3],
}

// `end` reports on one of the runs, and `allow` sets `max_running`.
type Call = end(Places) | allow(Places) | pause | resume | restore
type Minutes = Int where 0 <= it <= 40

test "a lost run counts as if it had ended at once, whatever is reported before or after it" (
  crash: Crash,
  calls: List<(Minutes, Call)>,
) {
  var job = controller(Policy {
    on_pause: crash.on_pause,
    on_overlap: crash.on_overlap,
    on_downtime: crash.on_downtime,
    max_running: crash.max_running,
  })

  for n in 1..=crash.max_running { _ = tick_at(edit job, 10 * n) }
  var now = 10 * crash.max_running

  // The twin is told of the lost runs' ends at the crash, so it never needs `abandon`.
  var twin = copy job
  for n in 1..=crash.max_running {
    if crash.is_lost[n - 1] { twin.finish(minute(10 * n), minute(now)) }
  }

  last_calls: List<(Minutes, Call)> = [(25, :end(1)), (0, :end(2)), (0, :end(3)), (0, :resume)]
  for (elapsed, call) in calls + last_calls {
    now += elapsed
    match call {
      :end(n) => if job.running().any(run => run.scheduled == minute(10 * n)) {
        if crash.is_lost[n - 1] {
          job.abandon(minute(10 * n))
        } else {
          job.finish(minute(10 * n), minute(now))
          twin.finish(minute(10 * n), minute(now))
        }
      }
      :allow(places) => {
        // Below the number of unfinished runs, the order does matter, as NOTES.md says.
        policy = Policy { ..job.policy, max_running: max(places, job.running().size) }
        job.set_policy(policy, minute(now))
        twin.set_policy(policy, minute(now))
      }
      :pause => {
        job.pause(minute(now))
        twin.pause(minute(now))
      }
      :resume => {
        job.resume(minute(now))
        twin.resume(minute(now))
      }
      :restore => job = Controller.restore(job.save())
    }
  }

  expect tick_at(edit job, now) == tick_at(edit twin, now)
}
