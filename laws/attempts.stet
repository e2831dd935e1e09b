// What becomes of the runs that start, after any sequence of calls.

part of proved

pub data History { job: Controller, decisions: List<Decision>, ended: List<Moment> }

// Makes the calls on a new controller. `limit` is any number that no `max_attempts` is above.
pub fn replay_attempts(
  name: Str,
  start: Moment,
  policy: Policy,
  seed: u64,
  steps: [Step],
  limit: Int,
) -> History {
  proved require policy.max_attempts <= limit and every step in steps {
    if step.call is :set_policy(changed, _) { changed.max_attempts <= limit }
  }

  // A run that has started is running, is waiting for a retry, or has ended exactly once.
  claim every id: Moment {
    times_started(result.decisions, id) <= 1
      and Int(result.job.stage(id) is :running(_, _) | :retrying(_, _))
          + times_ended(result.decisions, result.ended, id)
        == times_started(result.decisions, id)
  }

  // No run is tried more often than the most generous of the policies allows.
  claim every id: Moment { attempts_of(result.decisions, id) <= limit }

  // The attempt that's running is the latest: its number is how many have been started.
  claim every id: Moment {
    if result.job.stage(id) is :running(run, _) { run.attempt == attempts_of(result.decisions, id) }
  }

  // A retry is of a run that has started, and has the same count.
  claim every decision in result.decisions {
    if decision is :retried(run) { was_started(result.decisions, run) }
  }

  var job = Controller.new(name, after: start, policy: policy, seed: seed)
  var decisions = List<Decision>(), ended = List<Moment>()
  for step in steps {
    invariant job.policy.max_attempts <= limit
    invariant every time: Moment {
      times_reported(decisions, time) + job.times_waiting(time) + job.times_carried(time)
        <= Int(time <= job.accounted_until())
    }

    invariant every id: Moment {
      fits(job.stage(id), id, decisions, ended.count_of(id), limit)
    }

    spec before = job
    spec ended_before = ended
    made = take_step(edit job, edit ended, step)
    prove every id: Moment { times_reported(decisions + made, id) <= 1 }
    prove every id: Moment {
      is_step(before, job, id, step.call, made, ended.count_of(id) - ended_before.count_of(id))
    }

    prove every id: Moment {
      fits(job.stage(id), id, decisions + made, ended.count_of(id), limit)
    } by {
      step_fits(
        before,
        job,
        id,
        step.call,
        decisions,
        made,
        ended_before.count_of(id),
        ended.count_of(id),
        limit,
      )
    }

    decisions += made
  }

  prove every decision in decisions {
    if decision is :retried(run) { was_started(decisions, run) }
  } by {
    prove fits(
      job.stage(decision.scheduled()),
      decision.scheduled(),
      decisions,
      ended.count_of(decision.scheduled()),
      limit,
    )
  }

  History { job, decisions, ended }
}

spec fn attempts_of(decisions: [Decision], id: Moment) -> Int {
  times_started(decisions, id)
    + decisions.count(decision => decision is :retried(run) and run.scheduled == id)
}

spec fn times_given_up(decisions: [Decision], id: Moment) -> Int {
  decisions.count(decision => decision is :timed_out(scheduled, _, :given_up) and scheduled == id)
}

spec fn times_ended(decisions: [Decision], ended: [Moment], id: Moment) -> Int {
  ended.count_of(id) + times_given_up(decisions, id)
}

spec fn was_started(decisions: [Decision], run: Run) -> Bool {
  decisions.has(:started(Run { ..run, attempt: 1 }))
}
