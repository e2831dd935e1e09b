// Shows that each call keeps a run's stage in step with all that has been said about the run.

part of proved

// `ends` is how often a report has ended the run.
spec fn fits(stage: Stage, id: Moment, history: [Decision], ends: Int, limit: Int) -> Bool {
  opaque
  attempts = attempts_of(history, id)
  is_consistent = match stage {
    :absent => times_started(history, id) > 0 or attempts == 0
    :running(run, _) =>
      run.scheduled == id and run.attempt == attempts and was_started(history, run)
    :retrying(run, _) => run.scheduled == id
      and run.attempt == attempts + 1
      and attempts < limit
      and was_started(history, run)
    :impossible => false
  }

  is_consistent
    and attempts <= limit
    and ends >= 0
    and Int(stage is not :absent) + ends + times_given_up(history, id) == times_started(history, id)
    and every decision in history {
      if decision is :retried(run) and run.scheduled == id { was_started(history, run) }
    }
}

// All that one call can do to a run.
spec fn is_step(
  before: Controller,
  after: Controller,
  id: Moment,
  call: Call,
  made: [Decision],
  ends: Int,
) -> Bool {
  from = before.stage(id)
  to = after.stage(id)
  if made.size > 0 {
    return ends == 0
      and call is :tick(now)
      and to == after_decisions(from, id, made, before.policy, now)
  }

  if to == from { return ends == 0 }
  :running(run, _) = from else return false
  match to {
    :absent => ends == 1
    :retrying(next, _) => ends == 0
      and run.attempt < before.policy.max_attempts
      and next == Run { ..run, attempt: run.attempt + 1 }
    else => false
  }
}

proof fn decision_fits(
  stage: Stage,
  history: [Decision],
  decision: Decision,
  ends: Int,
  limit: Int,
  policy: Policy,
  now: Moment,
) {
  spec id = decision.scheduled()

  require fits(stage, id, history, ends, limit), policy.max_attempts <= limit
  require times_started(history + [decision], id) <= 1
  require after_decision(stage, decision, policy, now) is not :impossible

  claim fits(after_decision(stage, decision, policy, now), id, history + [decision], ends, limit)
}

proof fn other_decision_fits(
  stage: Stage,
  id: Moment,
  history: [Decision],
  decision: Decision,
  ends: Int,
  limit: Int,
) {
  require fits(stage, id, history, ends, limit), decision.scheduled() != id
  claim fits(stage, id, history + [decision], ends, limit)
}

proof fn tick_fits(
  stage: Stage,
  id: Moment,
  history: [Decision],
  made: [Decision],
  ends: Int,
  limit: Int,
  policy: Policy,
  now: Moment,
) {
  require fits(stage, id, history, ends, limit), policy.max_attempts <= limit
  require times_started(history + made, id) <= 1
  require after_decisions(stage, id, made, policy, now) is not :impossible
  claim fits(after_decisions(stage, id, made, policy, now), id, history + made, ends, limit)

  if made.last() is some(last) {
    earlier = made[..made.size - 1]
    between = after_decisions(stage, id, earlier, policy, now)
    tick_fits(stage, id, history, earlier, ends, limit, policy, now)
    if last.scheduled() == id {
      decision_fits(between, history + earlier, last, ends, limit, policy, now)
    } else {
      other_decision_fits(between, id, history + earlier, last, ends, limit)
    }
  }
}

proof fn step_fits(
  before: Controller,
  after: Controller,
  id: Moment,
  call: Call,
  history: [Decision],
  made: [Decision],
  ends_before: Int,
  ends: Int,
  limit: Int,
) {
  require fits(before.stage(id), id, history, ends_before, limit),
    before.policy.max_attempts <= limit
  require is_step(before, after, id, call, made, ends - ends_before)
  require times_reported(history + made, id) <= 1
  claim fits(after.stage(id), id, history + made, ends, limit)

  if made.size > 0 and call is :tick(now) {
    extras_of_started(history + made, id)
    tick_fits(before.stage(id), id, history, made, ends, limit, before.policy, now)
  }
}
