// Carries what `enter_all` claims about each occurrence through to the end of a tick. A tick is
// proved again for each schedule that it's given, so these long steps are kept out of it.

part of recurring

proof fn entering_is_not_early(
  before: Controller,
  after: Controller,
  occurrences: [Occurrence],
  timed_out: [Decision],
  decisions: [Decision],
  now: Moment,
) {
  require every occurrence in occurrences {
    occurrence.scheduled + before.jitter(occurrence.scheduled) <= now
  }

  require every time: Moment {
    times_reported(decisions, time) + after.times_waiting(time)
      == before.times_waiting(time) + times_read(occurrences, time)
  }

  require every decision in timed_out { decision is :timed_out(_, _, _) }
  claim after.reads_nothing_early(timed_out + decisions, before, now)
  claim every time: Moment {
    times_reported(timed_out + decisions, time) == times_reported(decisions, time)
  }
}

proof fn entering_keeps_accounts(
  before: Controller,
  relieved: Controller,
  after: Controller,
  timed_out: [Decision],
  decisions: [Decision],
  now: Moment,
) {
  require every decision in timed_out { decision is :timed_out(_, _, _) }
  require every decision in decisions { decision is :merged(_, _, _) | :skipped(_, _) }
  require relieved.follows_decisions(timed_out, before, now), after.has_same_attempts(relieved)
  require relieved.policy == before.policy,
    identical(relieved.ledger.waiting, before.ledger.waiting)
  require after.accounts_for_merges(decisions, relieved)
  claim after.accounts_for_merges(timed_out + decisions, before)
  claim after.follows_decisions(timed_out + decisions, before, now)
  claim losses(timed_out + decisions) == losses(timed_out)
  claim starts(timed_out + decisions) == 0 and retries(timed_out + decisions) == 0

  prove every id: Moment {
    extras_started(timed_out, id) == 0 and merges_into(timed_out, id) == 0
  }

  prove every id: Moment {
    after_decisions(relieved.stage(id), id, decisions, before.policy, now) == relieved.stage(id)
  } by {
    fates_change_no_stage(relieved.stage(id), id, decisions, before.policy, now)
  }

  follows_on(before, relieved, after, timed_out, decisions, now)
}

proof fn starting_keeps_accounts(
  before: Controller,
  entered: Controller,
  after: Controller,
  decisions: [Decision],
  started: [Decision],
  now: Moment,
) {
  require entered.reads_nothing_early(decisions, before, now),
    entered.accounts_for_merges(decisions, before)
  require every decision in started { decision is :started(_) | :retried(_) }
  require every id: Moment {
    times_reported(started, id) + after.times_waiting(id) == entered.times_waiting(id)
  }

  require every id: Moment {
    times_started(started, id) + after.times_waiting(id) == entered.times_waiting(id)
  }

  require every id: Moment {
    extras_started(started, id) + after.extras_waiting(id) == entered.extras_waiting(id)
  }

  claim after.reads_nothing_early(decisions + started, before, now)
  claim after.accounts_for_merges(decisions + started, before)
}

// This state, after the losses, would judge any occurrence that's due by `now` as `before` would if
// it were told of them.
spec fn Controller.judges_like(self, before: Controller, now: Moment, lost: Losses) -> Bool {
  @policy == before.policy
    and @former_jitter() == before.former_jitter()
    and @places_taken() == before.places_taken() - lost.given_up
    and @is_paused() == before.is_paused()
    and every time: Moment {
      if time < now {
        @was_paused(time) == before.was_paused(time)
          and @was_busy(time) == (before.was_busy(time) and not before.forgives(lost.timed_out))
      }
    }
}

spec fn agree_on(
  a: Controller,
  b: Controller,
  occurrence: Occurrence,
  now: Moment,
  ahead: Int,
  lost: Losses,
) -> Bool {
  time = occurrence.scheduled
  due = occurrence.due
  a.is_owed_run(time, due, now, ahead, Losses {}) == b.is_owed_run(time, due, now, ahead, lost)
    and every cause: Cause {
      a.is_cause(cause, time, due, now, ahead, Losses {})
        == b.is_cause(cause, time, due, now, ahead, lost)
    }
}

// Reading a batch gives each of its occurrences the right fate.
proof fn entering_is_fair<E>(
  before: Controller,
  after: Controller,
  occurrences: [Occurrence],
  timed_out: [Decision],
  decisions: [Decision],
  now: Moment,
  next: fn(Moment) -> Moment? fails E,
) {
  spec all = timed_out + decisions

  require after.judges_like(before, now, losses(all)), starts(all) == 0
  require every decision in timed_out { decision is :timed_out(_, _, _) }
  require every occurrence in occurrences {
    occurrence.due == before.due_time(next, occurrence.scheduled)
      and after.is_rightly_queued(occurrence, now)
  }

  require every decision in decisions {
    any occurrence in occurrences { after.has_true_cause(decision, occurrence, now) }
  }

  require every time: Moment {
    if time > before.read_until() { after.times_waiting(time) <= times_read(occurrences, time) }
  }

  claim after.gives_true_causes(all, before, now, next)
  claim after.queues_only_owed_runs(all, before, now, next)

  prove every time: Moment {
    started_before(all, time) == 0 and times_started(all, time) == 0
  }

  prove every occurrence in occurrences {
    agree_on(
      after,
      before,
      occurrence,
      now,
      after.waiting_before(occurrence.scheduled),
      losses(all),
    )
  }
}

// Starting runs moves them from the queue to the decisions, so the same ones are ahead of each
// time.
proof fn starting_is_fair<E>(
  before: Controller,
  entered: Controller,
  after: Controller,
  decisions: [Decision],
  started: [Decision],
  now: Moment,
  next: fn(Moment) -> Moment? fails E,
) {
  require entered.gives_true_causes(decisions, before, now, next)
  require entered.queues_only_owed_runs(decisions, before, now, next)
  require every decision in started { decision is :started(_) | :retried(_) }
  require every time: Moment {
    after.runs_ahead(started, time) == entered.waiting_before(time)
  }

  require every id: Moment {
    times_started(started, id) + after.times_waiting(id) == entered.times_waiting(id)
  }

  claim losses(decisions + started) == losses(decisions)
  claim after.gives_true_causes(decisions + started, before, now, next)
  claim after.queues_only_owed_runs(decisions + started, before, now, next)
}

// Forgetting what's too old to matter, and recording the present again, keeps the rest of the past.
proof fn recording_again(
  before: Controller,
  entered: Controller,
  done: Controller,
  after: Controller,
  now: Moment,
  lost: Int,
) {
  require entered.has_recorded(now, before, lost), after.has_recorded(now, done, lost: 0)
  require after.last_due == entered.last_due
  require every time: Moment {
    if time >= entered.last_due {
      done.was_paused(time) == entered.was_paused(time)
        and done.was_busy(time) == entered.was_busy(time)
    }
  }

  claim after.has_recorded(now, before, lost)
}
