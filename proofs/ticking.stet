// Carries what `enter_all` claims about each occurrence through to the end of a tick. A tick is
// proved again for each schedule that it's given, so these long steps are kept out of it.

part of recurring

proof fn entering_is_not_early(
  before: Controller,
  after: Controller,
  occurrences: [Occurrence],
  decisions: [Decision],
  now: Moment,
) {
  require every occurrence in occurrences {
    occurrence.scheduled + before.jitter(occurrence.scheduled) <= now
  }

  require every time: Moment {
    times_reported(decisions, time) + after.times_waiting(time)
      == before.times_waiting(time) + times_read(occurrences, time)
  }

  claim after.reads_nothing_early(decisions, before, now)
}

proof fn starting_keeps_accounts(
  before: Controller,
  entered: Controller,
  after: Controller,
  decisions: [Decision],
  started: [Decision],
  now: Moment,
) {
  require entered.reads_nothing_early(decisions, before, now),
    entered.accounts_for_merges(decisions, before)
  require every decision in started { decision is :started(_) }
  require every id: Moment {
    times_reported(started, id) + after.times_waiting(id) == entered.times_waiting(id)
  }

  require every id: Moment {
    times_started(started, id) + after.times_waiting(id) == entered.times_waiting(id)
  }

  require every id: Moment {
    extras_started(started, id) + after.extras_waiting(id) == entered.extras_waiting(id)
  }

  claim after.reads_nothing_early(decisions + started, before, now)
  claim after.accounts_for_merges(decisions + started, before)
}

// The two states would judge any occurrence that's due by `now` in the same way.
spec fn Controller.judges_like(self, before: Controller, now: Moment) -> Bool {
  @policy == before.policy
    and @replaced_jitter() == before.replaced_jitter()
    and @running_count() == before.running_count()
    and @is_paused() == before.is_paused()
    and every time: Moment {
      if time < now {
        @was_paused(time) == before.was_paused(time) and @was_busy(time) == before.was_busy(time)
      }
    }
}

proof fn judged_alike(
  a: Controller,
  b: Controller,
  occurrence: Occurrence,
  now: Moment,
  ahead: Int,
) {
  require a.judges_like(b, now)
  claim agree_on(a, b, occurrence, now, ahead)
}

spec fn agree_on(
  a: Controller,
  b: Controller,
  occurrence: Occurrence,
  now: Moment,
  ahead: Int,
) -> Bool {
  time = occurrence.scheduled
  due = occurrence.due
  a.is_owed_run(time, due, now, ahead) == b.is_owed_run(time, due, now, ahead)
    and every cause: Cause {
      a.is_cause(cause, time, due, now, ahead) == b.is_cause(cause, time, due, now, ahead)
    }
}

// Reading a batch gives each of its occurrences the right fate.
proof fn entering_is_fair<E>(
  before: Controller,
  after: Controller,
  occurrences: [Occurrence],
  decisions: [Decision],
  now: Moment,
  next: fn(Moment) -> Moment? fails E,
) {
  require after.judges_like(before, now), starts(decisions) == 0
  require every occurrence in occurrences {
    occurrence.due == before.due_time(next, occurrence.scheduled)
      and after.is_rightly_queued(occurrence, now)
  }

  require every decision in decisions {
    any occurrence in occurrences { after.has_true_cause(decision, occurrence, now) }
  }

  require every time: Moment {
    if time > before.accounted_until() {
      after.times_waiting(time) <= times_read(occurrences, time)
    }
  }

  claim after.gives_true_causes(decisions, before, now, next)
  claim after.queues_only_owed_runs(decisions, before, now, next)

  prove every time: Moment {
    started_before(decisions, time) == 0 and times_started(decisions, time) == 0
  }

  prove every occurrence in occurrences {
    agree_on(after, before, occurrence, now, after.waiting_before(occurrence.scheduled))
  } by {
    judged_alike(after, before, occurrence, now, after.waiting_before(occurrence.scheduled))
  }
}

// Starting runs moves them from the queue to the decisions, so the same ones are ahead of each
// time.
proof fn starting_is_fair<E>(
  before: Controller,
  entered: Controller,
  after: Controller,
  decisions: [Decision],
  started: [Decision],
  now: Moment,
  next: fn(Moment) -> Moment? fails E,
) {
  require entered.gives_true_causes(decisions, before, now, next)
  require entered.queues_only_owed_runs(decisions, before, now, next)
  require every decision in started { decision is :started(_) }
  require every time: Moment {
    after.runs_ahead(started, time) == entered.waiting_before(time)
  }

  require every id: Moment {
    times_started(started, id) + after.times_waiting(id) == entered.times_waiting(id)
  }

  claim after.gives_true_causes(decisions + started, before, now, next)
  claim after.queues_only_owed_runs(decisions + started, before, now, next)
}
