// Queues, merges or skips each occurrence of a batch, by what held it up.

part of recurring

// A batch begins with the carried occurrences, and may stop among them or go on to the schedule's.
fn Controller.release_carried(edit self, batch: Batch) {
  count = min(batch.occurrences.size, @carried_count())
  if edit @handover is some(handover) { handover.release(count) }
}

fn Controller.enter_all(edit self, occurrences: [Occurrence], now: Moment) -> List<Decision> {
  proved require are_in_order(occurrences, @read_until())
  proved require every scheduled in @carried_times() {
    scheduled > end_of(occurrences, @read_until())
  }

  proved require @is_up_to_date(now) and every occurrence in occurrences { occurrence.due <= now }
  claim identical(self, Controller { ..old self, ledger: @ledger, last_due: @last_due })
  claim @has_same_attempts(old self)
  claim @read_until() == end_of(occurrences, old @read_until())
  claim @last_due == (occurrences.last()?.due else old @last_due)
  claim every decision in result { decision.scheduled() <= @read_until() }
  claim result.size <= occurrences.size and starts(result) == 0
  claim every decision in result {
    decision is :merged(_, _, _) | :skipped(_, _) and is_allowed(decision, @policy)
  }

  claim @keeps_queue_limit(old self) and old @queue_front() <= @queue_front()
  claim every time: Moment {
    times_reported(result, time) + @times_waiting(time)
      == (old self).times_waiting(time) + times_read(occurrences, time)
  }

  claim every time: Moment { @times_waiting(time) >= (old self).times_waiting(time) }
  claim @accounts_for_merges(result, old self)
  claim every decision in result {
    any occurrence in occurrences { @has_true_cause(decision, occurrence, now) }
  }

  claim every occurrence in occurrences { @is_rightly_queued(occurrence, now) }

  var decisions = List<Decision>()
  for done, occurrence in occurrences {
    // Each occurrence so far has gone into either a decision or the queue.
    invariant every time: Moment {
      times_reported(decisions, time) + @times_waiting(time)
        == (old self).times_waiting(time) + times_read(occurrences[..done], time)
    }

    invariant every id: Moment {
      @extras_waiting(id) == (old self).extras_waiting(id) + merges_into(decisions, id)
    }

    invariant every decision in decisions {
      if decision is :merged(scheduled, _, into) { into < scheduled and @times_waiting(into) >= 1 }
    }

    invariant every decision in decisions {
      any earlier in occurrences[..done] { @has_true_cause(decision, earlier, now) }
    }

    invariant every earlier in occurrences[..done] {
      earlier.scheduled <= @read_until() and @is_rightly_queued(earlier, now)
    }

    if @enter(occurrence, now) is some(decision) { decisions.push(decision) }
  }

  decisions
}

// Accounts for the next occurrence. If it's left waiting, there's no decision yet.
fn Controller.enter(edit self, occurrence: Occurrence, now: Moment) -> Decision? {
  require occurrence.scheduled > @ledger.read_until
  proved require every scheduled in @carried_times() { scheduled > occurrence.scheduled }
  proved require @is_up_to_date(now) and occurrence.due <= now
  claim identical(self, Controller { ..old self, ledger: @ledger, last_due: occurrence.due })
  claim @has_same_attempts(old self)
  claim @read_until() == occurrence.scheduled
  claim @keeps_queue_limit(old self) and old @queue_front() <= @queue_front()
  claim if result is some(decision) {
    decision is :merged(_, _, _) | :skipped(_, _)
      and decision.scheduled() == occurrence.scheduled
      and is_allowed(decision, @policy)
  }

  claim every time: Moment {
    @times_waiting(time)
      == (old self).times_waiting(time) + Int(result is none and time == occurrence.scheduled)
  }

  claim every id: Moment {
    @extras_waiting(id)
      == (old self).extras_waiting(id) + Int(result is some(:merged(_, _, into)) and into == id)
  }

  claim if result is some(:merged(scheduled, _, into)) {
    into < scheduled and @times_waiting(into) >= 1
  }

  claim if result is some(decision) { @has_true_cause(decision, occurrence, now) }
  claim @is_rightly_queued(occurrence, now)
  claim every time: Moment {
    if time <= occurrence.scheduled { @waiting_before(time) == (old self).waiting_before(time) }
  }

  Occurrence { scheduled, due } = occurrence
  @last_due = due
  fate = @hindrance(scheduled, due, now).map(cause => @policy.fate(cause, @ledger.waiting.size))
  match fate else :queued {
    :queued => {
      @ledger.enqueue(scheduled)
      none
    }
    :merged(cause) => :merged(scheduled, cause, @ledger.merge(scheduled))
    :skipped(cause) => {
      @ledger.skip(scheduled)
      :skipped(scheduled, cause)
    }
  }
}

// What kept an occurrence from starting at `due`, if anything did.
fn Controller.hindrance(self, scheduled: Moment, due: Moment, now: Moment) -> Cause? {
  if @paused.was_on(due) { return :pause }
  if @busy.was_on(due) { return :overlap }
  expected_by = max(due, scheduled + (@former_jitter else 0s))
  if now - expected_by > @policy.grace { return :downtime }

  // The runs that are waiting have first claim on the free places.
  if @ledger.unfinished() + @ledger.waiting.size >= @policy.max_running { return :overlap }
  none
}
