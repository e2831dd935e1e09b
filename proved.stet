// This file is only here for its proofs, and the package's users can't import it.

import ./recurring { Controller, Decision, Policy, times_ahead, times_reported }

// Everything that a user can do. Each call has its own time, so the clock may move in any way.
pub type Call =
  | tick(now: Moment)
  | finish(scheduled: Moment, now: Moment)
  | abandon(scheduled: Moment)
  | pause(now: Moment)
  | resume(now: Moment)
  | set_policy(policy: Policy, now: Moment)

pub data Outcome { job: Controller, decisions: List<Decision> }

// Makes the calls on a new controller, and collects all of its decisions.
fn replay<E>(
  name: Str,
  start: Moment,
  policy: Policy,
  seed: u64,
  calls: [Call],
  next: fn(Moment) -> Moment? fails E,
) -> Outcome {
  // Each occurrence up to `accounted_until` is in the queue or was reported, exactly once. No other
  // time is.
  claim every time: Moment {
    times_reported(result.decisions, time) + result.job.times_waiting(time)
      == if time <= result.job.accounted_until() { times_ahead(next, start, time) } else { 0 }
  }

  // So no time is in two decisions, whatever the schedule means.
  claim every time: Moment { times_reported(result.decisions, time) <= 1 }

  var job = Controller.new(name, after: start, policy: policy, seed: seed)
  var decisions = List<Decision>()
  for call in calls {
    invariant every time: Moment {
      times_reported(decisions, time) + job.times_pending(next, time)
        == times_ahead(next, start, time)
    }

    invariant every time: Moment {
      if time > job.accounted_until() { times_reported(decisions, time) == 0 }
    }

    match call {
      :tick(now) => {
        tick = job.tick(now, next) catch _ { continue }
        decisions += tick.decisions
      }
      :finish(scheduled, now) => job.finish(scheduled, now) catch _ {}
      :abandon(scheduled) => job.abandon(scheduled) catch _ {}
      :pause(now) => job.pause(now)
      :resume(now) => job.resume(now)
      :set_policy(changed, now) => job.set_policy(changed, now)
    }
  }

  Outcome { job, decisions }
}

pub type Answer = occurrence(Moment) | failure
pub data ScheduleFailed {}

// Claims are only proved for the closures that are passed. This one looks up its answers in any
// table, so it can stand for any schedule, even one that ends, fails or doesn't move forward.
pub fn replay_any_schedule(
  name: Str,
  start: Moment,
  policy: Policy,
  seed: u64,
  calls: [Call],
  answers: Map<Moment, Answer>,
) -> Outcome {
  replay(name, start, policy, seed, calls, after => match try answers.get(after) {
    :occurrence(scheduled) => scheduled
    :failure => fail ScheduleFailed {}
  })
}

// A tick never fails on a schedule that moves forward.
pub fn tick_on_sound_schedule(edit job: Controller, now: Moment, answers: Map<Moment, Moment>) {
  claim succeeds

  _ = job.tick(now, after => {
    answer = try answers.get(after)
    if answer > after { answer } else { none }
  })
}

pub proof fn restoring_gives_what_was_saved(job: Controller) {
  claim Controller.restore(job.save()) == job
}

pub proof fn jitter_ignores_the_rest_of_the_state(a: Controller, b: Controller, scheduled: Moment) {
  require a.seed == b.seed, a.job == b.job, a.policy.max_jitter == b.policy.max_jitter
  claim a.jitter(scheduled) == b.jitter(scheduled)
}
