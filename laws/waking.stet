// What a caller gets for ticking when it's told to.

part of proved

// A job that's free and not paused goes to sleep, and is woken within the grace period, with an
// occurrence due. Whatever its policy and its past, that occurrence gets a run, which starts at
// once unless there's more to do first. It's only left for the next tick if time-outs fill the
// batch. This knows nothing of causes, so it can't share their mistakes.
fn wake_on_time<E>(
  edit job: Controller,
  now: Moment,
  woken: Moment,
  next: fn(Moment) -> Moment? fails E,
) -> ProofOnly<Bool> {
  claim if succeeds { result }

  :at(told) = job.tick(now, next).wake else return proof_only(true)
  is_free =
    not job.is_paused() and job.running().size + job.retrying().size < job.policy.max_running
  is_on_time = told <= woken and woken - told <= job.policy.grace
  if not is_free or not is_on_time { return proof_only(true) }

  // The first unread occurrence is one that was carried over, or else the schedule's next.
  on_schedule = next(job.accounted_until()) catch _ { none }
  spec first = job.carried_times().first() else on_schedule
  spec asleep = job
  tick = job.tick(woken, next)
  spec lost = losses(tick.decisions)
  spec is_read = job.read_until() > asleep.read_until()
  proof if first is some(scheduled) {
    if asleep.carried_times().size > 0 { nothing_is_carried_before(asleep, scheduled) }

    due = max(scheduled + asleep.jitter(scheduled), asleep.last_due())
    prove asleep.next_due(next) == due and told <= due
    prove due <= woken or asleep.has_alarm_at(told)
    prove asleep.waiting_count() == 0 and scheduled > asleep.read_until()
    prove asleep.due_time(next, scheduled) == due
    prove asleep.times_pending(next, scheduled) == 1
    prove every cause: Cause { not asleep.is_cause(cause, scheduled, due, woken, 0, lost) }
    prove every time: Moment {
      if time < scheduled {
        times_reported(tick.decisions, time) + job.times_waiting(time) == 0
      }
    }

    first_gets_run(asleep, job, tick.decisions, scheduled, woken, next)
    prove if is_read { job.read_until() >= scheduled }
    prove if is_read { job.times_unread(next, scheduled) == 0 }

    // If it has been read, the lemma leaves it no fate but a run.
    prove if is_read {
      times_reported(tick.decisions, scheduled) + job.times_waiting(scheduled) == 1
    }
  }

  // If no occurrence is due, it was woken for a deadline or a retry.
  proof_only(
    if first is some(scheduled) {
      times_started(tick.decisions, scheduled) == 1
        or (tick.wake is :now and job.times_waiting(scheduled) == 1)
        or (tick.wake is :now and not is_read and lost.timed_out == job.policy.batch_size)
        or (max(scheduled + asleep.jitter(scheduled), asleep.last_due()) > woken
          and asleep.has_alarm_at(told))
    } else {
      asleep.has_alarm_at(told)
    }
  )
}

// A claim is only proved for the closures that are passed. This is here to pass one that can stand
// for any schedule, so it has no use for the result.
pub fn prove_wake_on_time(
  edit job: Controller,
  now: Moment,
  woken: Moment,
  answers: Map<Moment, Answer>,
) {
  _ = wake_on_time(edit job, now, woken, after => look_up(answers, after))
}
