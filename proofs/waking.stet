// Shows that the occurrence which a caller was woken for gets a run.

part of proved

// If nothing comes before an occurrence, and nothing holds it up, it can only start or wait. If it
// waits, so does everything else.
proof fn first_gets_run<E>(
  before: Controller,
  job: Controller,
  decisions: [Decision],
  first: Moment,
  now: Moment,
  next: fn(Moment) -> Moment? fails E,
) {
  require every time: Moment {
    if time < first {
      times_reported(decisions, time) + job.times_waiting(time) == 0
    }
  }

  require job.gives_true_causes(decisions, before, now, next)
  require every cause: Cause {
    not before.is_cause(cause, first, before.due_time(next, first), now, 0, losses(decisions))
  }

  require starts_in_order(decisions, before.queue_front(), job.queue_front())
  claim times_started(decisions, first) == times_reported(decisions, first)
  claim if job.times_waiting(first) > 0 { starts(decisions) == 0 and job.waiting_count() > 0 }

  prove every decision in decisions {
    if is_about_occurrence(decision) { decision.scheduled() >= first }
  }

  prove every run in job.queue() { run.scheduled >= first } by {
    prove job.times_waiting(run.scheduled) > 0
  }

  prove job.runs_ahead(decisions, first) == 0

  prove if job.times_waiting(first) > 0 { job.queue_front() <= first.micros() }
}
