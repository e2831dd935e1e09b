// Carries what each step of a tick claims through to the whole tick. A tick is proved again for
// each schedule that it's given, so these long steps are kept out of it.
//
// Each half of a tick has two lemmas, since one that takes `next` is of no use if `next` has side
// effects.

part of recurring

// The time-outs led from `before` to `relieved`, and entering the batch led on to `after`.
proof fn entering_keeps_accounts(
  before: Controller,
  relieved: Controller,
  after: Controller,
  overdue: [Alarm],
  batch: Batch,
  timed_out: [Decision],
  fates: [Decision],
  now: Moment,
) {
  spec all = timed_out + fates

  // What's known of the time-outs.
  require every decision in timed_out { decision is :timed_out(_, _, _) }
  require losses(timed_out).timed_out == overdue.size
  require every alarm in overdue { time_outs_of(timed_out, alarm.id) > 0 }
  require overdue.size >= before.policy.batch_size or every id: Moment {
    if before.ledger.deadlines.time_of(id) is some(time) and time <= now {
      overdue.has(Alarm { id, time })
    }
  }

  require relieved.follows_decisions(timed_out, before, now), relieved.policy == before.policy
  require identical(relieved.ledger.waiting, before.ledger.waiting)

  // What's known of the occurrences, and of their fates.
  require every occurrence in batch.occurrences {
    occurrence.scheduled + before.jitter(occurrence.scheduled) <= now
  }

  require every decision in fates { decision is :merged(_, _, _) | :skipped(_, _) }
  require every time: Moment {
    times_reported(fates, time) + after.times_waiting(time)
      == before.times_waiting(time) + times_read(batch.occurrences, time)
  }

  require after.read_until() == end_of(batch.occurrences, before.read_until())
  require after.has_same_attempts(relieved), after.accounts_for_merges(fates, relieved)

  claim every time: Moment { times_reported(all, time) == times_reported(fates, time) }
  claim if after.read_until() > before.read_until() {
    times_read(batch.occurrences, after.read_until()) >= 1
  }

  claim losses(all) == losses(timed_out) and starts(all) == 0 and retries(all) == 0
  claim after.reads_nothing_early(all, before, now)
  claim after.accounts_for_merges(all, before)
  claim after.follows_decisions(all, before, now)
  claim before.misses_no_deadline(all, now)

  prove every id: Moment {
    extras_started(timed_out, id) == 0 and merges_into(timed_out, id) == 0
  }

  prove every id: Moment {
    after_decisions(relieved.stage(id), id, fates, before.policy, now) == relieved.stage(id)
  } by {
    fates_change_no_stage(relieved.stage(id), id, fates, before.policy, now)
  }

  follows_on(before, relieved, after, timed_out, fates, now)
}

// The tick made `decisions` on its way from `before` to `entered`, and then `started`.
proof fn starting_keeps_accounts(
  before: Controller,
  entered: Controller,
  after: Controller,
  decisions: [Decision],
  started: [Decision],
  now: Moment,
) {
  spec all = decisions + started

  // What's known of the tick so far.
  require entered.reads_nothing_early(decisions, before, now)
  require entered.accounts_for_merges(decisions, before)
  require entered.follows_decisions(decisions, before, now), entered.policy == before.policy
  require before.misses_no_deadline(decisions, now)
  require if entered.has_overdue_attempt(now) { decisions.size == before.policy.batch_size }

  // What's known of the starts.
  require decisions.size + started.size <= before.policy.batch_size
  require if started.size == 0 { after.has_same_attempts(entered) }
  require every decision in started { decision is :started(_) | :retried(_) }
  require after.moves_from_queue(started, entered), after.follows_decisions(started, entered, now)

  claim losses(all) == losses(decisions)
  claim if entered.has_overdue_attempt(now) { after.has_overdue_attempt(now) }
  claim after.reads_nothing_early(all, before, now)
  claim after.accounts_for_merges(all, before)
  claim after.follows_decisions(all, before, now)
  claim before.misses_no_deadline(all, now)

  follows_on(before, entered, after, decisions, started, now)
}

// This state, after the losses, would judge any occurrence that's due by `now` as `before` would if
// it were told of them.
spec fn Controller.judges_like(self, before: Controller, now: Moment, lost: Losses) -> Bool {
  @policy == before.policy
    and @former_jitter() == before.former_jitter()
    and @places_taken() == before.places_taken() - lost.given_up
    and @is_paused() == before.is_paused()
    and every time: Moment {
      if time < now {
        @was_paused(time) == before.was_paused(time)
          and @was_busy(time) == (before.was_busy(time) and not before.forgives(lost.timed_out))
      }
    }
}

spec fn agree_on(
  a: Controller,
  b: Controller,
  occurrence: Occurrence,
  now: Moment,
  ahead: Int,
  lost: Losses,
) -> Bool {
  time = occurrence.scheduled
  due = occurrence.due
  a.is_owed_run(time, due, now, ahead, Losses {}) == b.is_owed_run(time, due, now, ahead, lost)
    and every cause: Cause {
      a.is_cause(cause, time, due, now, ahead, Losses {})
        == b.is_cause(cause, time, due, now, ahead, lost)
    }
}

// Reading a batch gives each of its occurrences the right fate.
proof fn entering_is_fair<E>(
  before: Controller,
  after: Controller,
  occurrences: [Occurrence],
  timed_out: [Decision],
  decisions: [Decision],
  now: Moment,
  next: fn(Moment) -> Moment? fails E,
) {
  spec all = timed_out + decisions

  require after.judges_like(before, now, losses(all)), starts(all) == 0
  require every decision in timed_out { decision is :timed_out(_, _, _) }
  require every occurrence in occurrences {
    occurrence.due == before.due_time(next, occurrence.scheduled)
      and after.is_rightly_queued(occurrence, now)
  }

  require every decision in decisions {
    any occurrence in occurrences { after.has_true_cause(decision, occurrence, now) }
  }

  require every time: Moment {
    if time > before.read_until() { after.times_waiting(time) <= times_read(occurrences, time) }
  }

  claim after.gives_true_causes(all, before, now, next)
  claim after.queues_only_owed_runs(all, before, now, next)

  prove every time: Moment {
    started_before(all, time) == 0 and times_started(all, time) == 0
  }

  prove every occurrence in occurrences {
    agree_on(
      after,
      before,
      occurrence,
      now,
      after.waiting_before(occurrence.scheduled),
      losses(all),
    )
  }
}

// Starting runs moves them from the queue to the decisions, so the same ones are ahead of each
// time.
proof fn starting_is_fair<E>(
  before: Controller,
  entered: Controller,
  after: Controller,
  decisions: [Decision],
  started: [Decision],
  now: Moment,
  next: fn(Moment) -> Moment? fails E,
) {
  require entered.gives_true_causes(decisions, before, now, next)
  require entered.queues_only_owed_runs(decisions, before, now, next)
  require every decision in started { decision is :started(_) | :retried(_) }
  require every time: Moment {
    after.runs_ahead(started, time) == entered.waiting_before(time)
  }

  require every id: Moment {
    times_started(started, id) + after.times_waiting(id) == entered.times_waiting(id)
  }

  claim losses(decisions + started) == losses(decisions)
  claim after.gives_true_causes(decisions + started, before, now, next)
  claim after.queues_only_owed_runs(decisions + started, before, now, next)
}
