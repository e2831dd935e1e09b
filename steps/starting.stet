// Starts retries and new runs, and works out when the caller should tick again.

part of recurring

// Starts the retries that may start, and then the new runs.
fn Controller.start_all(edit self, now: Moment, at_most: Int) -> List<Decision> {
  proved require at_most >= 0
  claim identical(self, Controller { ..old self, ledger: @ledger, paused: @paused, busy: @busy })
  claim @is_paused() == (old self).is_paused() and @has_recorded(now, old self, lost: 0)
  claim @read_until() == old @read_until()
  claim every decision in result {
    decision is :started(_) | :retried(_) and decision.scheduled() <= @read_until()
  }

  claim result.size <= at_most and starts(result) + retries(result) == result.size
  claim losses(result) == Losses {}
  claim @counts_places(result, old self) and @follows_decisions(result, old self, now)
  claim @waiting_count() == old @waiting_count() - starts(result)
  claim old @queue_front() <= @queue_front()
  claim starts_in_order(result, old @queue_front(), @queue_front())
  claim if result.size > 0 { not @is_paused() and @running_count() <= @policy.max_running }
  claim if starts(result) > 0 { @places_taken() <= @policy.max_running }
  claim if result.size == 0 {
    @has_same_attempts(old self) and (at_most == 0 or not (@can_start() or @can_retry_at(now)))
  }

  claim @moves_from_queue(result, old self)

  retried = @start_retries(now, at_most)
  spec between = self
  started = @start_runs(now, at_most - retried.size)
  @record(now)
  proof follows_on(old self, between, self, retried, started, now)
  retried + started
}

fn Controller.start_retries(edit self, now: Moment, at_most: Int) -> List<Decision> {
  claim identical(self, Controller { ..old self, ledger: @ledger })
  claim @read_until() == old @read_until() and identical(@ledger.waiting, old @ledger.waiting)
  claim result.size <= max(at_most, 0)
  claim every decision in result { decision is :retried(run) and run.scheduled <= @read_until() }

  claim @running_count() == old @running_count() + result.size
    and @places_taken() == old @places_taken()
  claim @follows_decisions(result, old self, now)
  claim if result.size > 0 { not @is_paused() and @running_count() <= @policy.max_running }
  claim if result.size == 0 {
    identical(self, old self) and (at_most <= 0 or not @can_retry_at(now))
  }

  due = @ledger.retry_times.due(now, min(at_most, @room_for_retries()))
  var decisions = List<Decision>()
  for done, alarm in due {
    invariant identical(self, Controller { ..old self, ledger: @ledger })
    invariant decisions.size == done and (done > 0 or identical(self, old self))
    invariant every i in done..due.size { @ledger.retry_times.time_of(due[i].id) == due[i].time }
    invariant every id: Moment {
      @stage(id) == after_decisions((old self).stage(id), id, decisions, @policy, now)
    }

    decisions.push(:retried(@ledger.retry(alarm.id, @policy.deadline(now))))
  }

  decisions
}

fn Controller.start_runs(edit self, now: Moment, at_most: Int) -> List<Decision> {
  claim identical(self, Controller { ..old self, ledger: @ledger })
  claim @read_until() == old @read_until()
  claim every decision in result { decision.scheduled() <= @read_until() }
  claim result.size <= max(at_most, 0) and every decision in result { decision is :started(_) }
  claim @running_count() == old @running_count() + result.size
  claim @places_taken() == old @places_taken() + result.size
  claim @waiting_count() == old @waiting_count() - result.size
  claim old @queue_front() <= @queue_front()
  claim starts_in_order(result, old @queue_front(), @queue_front())
  claim result.size >= at_most or not @can_start()
  claim if result.size > 0 { not @is_paused() and @places_taken() <= @policy.max_running }
  claim if result.size == 0 { identical(self, old self) }
  claim @moves_from_queue(result, old self) and @follows_decisions(result, old self, now)

  var decisions = List<Decision>()
  while @can_start() and decisions.size < at_most {
    decreases at_most - decisions.size
    invariant identical(self, Controller { ..old self, ledger: @ledger })
    invariant decisions.size > 0 or identical(self, old self)
    invariant every time: Moment {
      times_reported(decisions, time) + @times_waiting(time) == (old self).times_waiting(time)
    }

    invariant every id: Moment {
      times_started(decisions, id) + @times_waiting(id) == (old self).times_waiting(id)
    }

    invariant every id: Moment {
      extras_started(decisions, id) + @extras_waiting(id) == (old self).extras_waiting(id)
    }

    invariant every time: Moment {
      @runs_ahead(decisions, time) == (old self).waiting_before(time)
    }

    invariant every id: Moment {
      @stage(id) == after_decisions((old self).stage(id), id, decisions, @policy, now)
    }

    decisions.push(:started(@ledger.start(@policy.deadline(now))))
  }

  decisions
}

// When a tick that has read the backlog asks for the next.
fn Controller.wake(self, next_due: Moment?, now: Moment) -> Wake {
  claim if @ledger.deadlines.earliest() is some(deadline) and deadline <= now { result is :now }
  claim if result is not :now { not @can_start() and @sleeps_until(result, next_due, now) }
  claim if result is :now {
    @can_start() or any time: Moment { time <= now and (next_due == time or @has_alarm_at(time)) }
  }

  if @can_start() { return :now }
  next_retry = if @room_for_retries() > 0 { @ledger.retry_times.earliest() } else { none }
  time = sooner(next_due, sooner(@ledger.deadlines.earliest(), next_retry)) else return :idle
  if time <= now { :now } else { :at(time) }
}

// A retry has its place already, but the limit may have been lowered since it took it.
fn Controller.room_for_retries(self) -> Int {
  if @is_paused() { 0 } else { @policy.max_running - @ledger.running.size }
}

fn Controller.can_start(self) -> Bool {
  not @ledger.waiting.is_empty() and not @is_paused() and not @is_busy()
}
