// What becomes of the occurrences, after any sequence of calls.

part of proved

pub data Outcome { job: Controller, decisions: List<Decision> }

// The general rules, on order, counts and the queue's size. They hold after any calls on a new
// controller, even if each is given a different schedule.
pub fn replay_any_calls(
  name: Str,
  start: Moment,
  policy: Policy,
  seed: u64,
  steps: [Step],
) -> Outcome {
  // No time is reported twice, or is both reported and waiting.
  claim every time: Moment {
    times_reported(result.decisions, time) + result.job.times_waiting(time) <= 1
  }

  // Nothing is waiting or reported until some tick has been given its jittered time, or a later
  // one.
  claim if keeps_jitter(policy, steps) {
    every time: Moment {
      if times_reported(result.decisions, time) + result.job.times_waiting(time) > 0 {
        has_reached(steps, time + jitter.delay(seed, name, time, policy.max_jitter))
      }
    }
  }

  // Runs start in the order that they were scheduled, and ahead of all that are still waiting.
  claim starts_in_order(result.decisions, start.micros() + 1, result.job.queue_front())

  // A run's count is one more than the occurrences that were ever reported as merged into it.
  claim every decision in result.decisions {
    if decision is :started(run) {
      run.count == 1 + merges_into(result.decisions, run.scheduled)
    }
  }

  claim every run in result.job.queue() {
    run.count == 1 + merges_into(result.decisions, run.scheduled)
  }

  // No merged occurrence is stranded: its run has started, or is still waiting.
  claim every id: Moment {
    if merges_into(result.decisions, id) > 0 {
      times_started(result.decisions, id) + result.job.times_waiting(id) == 1
    }
  }

  // The queue is never longer than the most generous of the policies allows.
  claim every limit: Int {
    if are_limited_to(limit, policy, steps) { result.job.waiting_count() <= limit }
  }

  var job = Controller.new(name, after: start, policy: policy, seed: seed)
  var decisions = List<Decision>(), ended = List<Moment>()
  for step in steps {
    invariant every time: Moment {
      times_reported(decisions, time) + job.times_waiting(time) + job.times_carried(time)
        <= Int(time <= job.accounted_until())
    }

    invariant every id: Moment {
      extras_started(decisions, id) + job.extras_waiting(id) == merges_into(decisions, id)
    }

    invariant if keeps_jitter(policy, steps) { job.policy.max_jitter == policy.max_jitter }
    invariant if keeps_jitter(policy, steps) {
      every time: Moment {
        if times_reported(decisions, time) + job.times_waiting(time) > 0 {
          has_reached(steps, time + job.jitter(time))
        }
      }
    }

    invariant start.micros() < job.queue_front()
    invariant every limit: Int {
      if are_limited_to(limit, policy, steps) {
        job.waiting_count() <= limit and is_limited_to(limit, job.policy)
      }
    }

    decisions += take_step(edit job, edit ended, step)
  }

  prove every id: Moment { has_true_count(job, decisions, id) } by {
    counts_follow(job, decisions, id)
  }

  Outcome { job, decisions }
}

spec fn keeps_jitter(first: Policy, steps: [Step]) -> Bool {
  every step in steps {
    if step.call is :set_policy(policy, _) { policy.max_jitter == first.max_jitter }
  }
}

spec fn has_reached(steps: [Step], time: Moment) -> Bool {
  any step in steps { step.call is :tick(now) and now >= time }
}

spec fn is_limited_to(limit: Int, policy: Policy) -> Bool {
  policy.max_waiting <= limit and policy.max_running <= limit
}

spec fn are_limited_to(limit: Int, first: Policy, steps: [Step]) -> Bool {
  is_limited_to(limit, first) and every step in steps {
    if step.call is :set_policy(policy, _) { is_limited_to(limit, policy) }
  }
}

// Makes the calls on a new controller that keeps one schedule, and collects all of its decisions.
fn replay_one_schedule<E>(
  name: Str,
  start: Moment,
  policy: Policy,
  seed: u64,
  calls: [Call],
  next: fn(Moment) -> Moment? fails E,
) -> Outcome {
  proved require keeps_schedule(calls)

  // Each occurrence up to `accounted_until` is in the queue or was reported, exactly once. No other
  // time is.
  claim every time: Moment {
    times_reported(result.decisions, time) + result.job.times_waiting(time)
      == if time <= result.job.accounted_until() { times_ahead(next, start, time) } else { 0 }
  }

  var job = Controller.new(name, after: start, policy: policy, seed: seed)
  var decisions = List<Decision>(), ended = List<Moment>()
  for call in calls {
    invariant every time: Moment {
      times_reported(decisions, time) + job.times_pending(next, time)
        == times_ahead(next, start, time)
    }

    invariant every time: Moment {
      if time > job.accounted_until() { times_reported(decisions, time) == 0 }
    }

    invariant every time: Moment { job.times_carried(time) == 0 }

    decisions += make_call(edit job, edit ended, call, next)
  }

  Outcome { job, decisions }
}

// A claim is only proved for the closures that are passed. This is here to pass one that can stand
// for any schedule, so it has no use for the result.
pub fn prove_replay_one_schedule(
  name: Str,
  start: Moment,
  policy: Policy,
  seed: u64,
  calls: [Call],
  answers: Map<Moment, Answer>,
) {
  proved require keeps_schedule(calls)

  _ = replay_one_schedule(name, start, policy, seed, calls, after => look_up(answers, after))
}
