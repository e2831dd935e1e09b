// What holds after `change_schedule`, whatever calls follow it.

part of proved

// Changes any controller's schedule, and returns what's decided then and later.
// The steps may have any schedules, and make further changes.
fn replay_after_change<E>(
  edit job: Controller,
  now: Moment,
  from: fn(Moment) -> Moment? fails E,
  steps: [Step],
) -> List<Decision> {
  // Up to the time of the change, there's exactly what was waiting or unread before it.
  claim if succeeds {
    every time: Moment {
      if time <= now {
        times_reported(result, time) + job.times_waiting(time) + job.times_carried(time)
          == (old job).times_pending(from, time)
      }
    }
  }

  job.change_schedule(now, from)
  var decisions = List<Decision>(), ended = List<Moment>()
  for step in steps {
    invariant job.accounted_until() >= now

    decisions += take_step(edit job, edit ended, step)
  }

  decisions
}

// A claim is only proved for the closures that are passed. This is here to pass one that can stand
// for any schedule, so it has no use for the result.
pub fn prove_replay_after_change(
  edit job: Controller,
  now: Moment,
  from: Map<Moment, Answer>,
  steps: [Step],
) {
  _ = replay_after_change(edit job, now, after => look_up(from, after), steps)
}

// Changes any controller's schedule to `next`, and returns what's decided while it keeps to that.
fn follow_new_schedule<E>(
  edit job: Controller,
  now: Moment,
  from: Map<Moment, Answer>,
  calls: [Call],
  next: fn(Moment) -> Moment? fails E,
) -> List<Decision> {
  proved require keeps_schedule(calls)
  spec start = max(now, (old job).accounted_until())

  // The new schedule counts from the change. Each of its occurrences up to `accounted_until` is in
  // the queue or was reported, exactly once, and no other time after the change is.
  claim if succeeds {
    every time: Moment {
      if time > start {
        times_reported(result, time) + job.times_waiting(time)
          == if time <= job.accounted_until() { times_ahead(next, start, time) } else { 0 }
      }
    }
  }

  job.change_schedule(now, after => look_up(from, after))
  var decisions = List<Decision>(), ended = List<Moment>()
  for call in calls {
    invariant every time: Moment {
      if time > start {
        times_reported(decisions, time) + job.times_pending(next, time)
          == times_ahead(next, start, time)
      }
    }

    invariant every time: Moment {
      if time > job.accounted_until() { times_reported(decisions, time) == 0 }
    }

    invariant every time: Moment {
      if time > start { job.times_carried(time) == 0 }
    }

    decisions += make_call(edit job, edit ended, call, next)
  }

  decisions
}

// This too is only here to pass a closure that can stand for any schedule.
pub fn prove_follow_new_schedule(
  edit job: Controller,
  now: Moment,
  from: Map<Moment, Answer>,
  calls: [Call],
  answers: Map<Moment, Answer>,
) {
  proved require keeps_schedule(calls)

  _ = follow_new_schedule(edit job, now, from, calls, after => look_up(answers, after))
}
