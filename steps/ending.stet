// Ends the attempts that time out, or that the caller reports on.

part of recurring

// Without `inline`, the rest of a tick compiles worse, and catching up does about 5% more work.
inline fn Controller.time_out(edit self, overdue: [Alarm], now: Moment) -> List<Decision> {
  proved require is_ascending(overdue)
  proved require every alarm in overdue {
    @ledger.deadlines.time_of(alarm.id) == alarm.time and alarm.time <= now
  }

  claim identical(self, Controller {
    ..old self,
    ledger: @ledger,
    busy: @busy,
    lost_runs: @lost_runs,
  })

  claim @read_until() == old @read_until() and identical(@ledger.waiting, old @ledger.waiting)
  claim result.size == overdue.size and losses(result).timed_out == result.size
  claim every decision in result {
    decision is :timed_out(_, _, _) and decision.scheduled() <= @read_until()
  }

  claim every alarm in overdue { time_outs_of(result, alarm.id) > 0 }
  claim every alarm in overdue { @ledger.deadlines.time_of(alarm.id) is none }
  claim @follows_decisions(result, old self, now) and @has_forgiven(old self, result.size)
  claim @running_count() == old @running_count() - result.size
  claim @places_taken() == old @places_taken() - losses(result).given_up
  claim @lost_runs() == old @lost_runs() + result.size - losses(result).given_up
  claim every id: Moment {
    if @ledger.deadlines.time_of(id) is some(time) {
      (old self).ledger.deadlines.time_of(id) == time
    }
  }

  var decisions = List<Decision>()
  for done, alarm in overdue {
    invariant identical(self, Controller {
      ..old self,
      ledger: @ledger,
      busy: @busy,
      lost_runs: @lost_runs,
    })

    invariant decisions.size == done and losses(decisions).timed_out == done
    invariant @places_taken() - @lost_runs() == old @places_taken() - old @lost_runs() - done
    invariant every time: Moment {
      @was_busy(time) == ((old self).was_busy(time) and not (old self).forgives(done))
    }

    invariant every i in done..overdue.size {
      @ledger.deadlines.time_of(overdue[i].id) == overdue[i].time
    }

    invariant every earlier in overdue[..done] {
      time_outs_of(decisions, earlier.id) > 0 and @ledger.deadlines.time_of(earlier.id) is none
    }

    invariant every id: Moment {
      @stage(id) == after_decisions((old self).stage(id), id, decisions, @policy, now)
    }

    run = @ledger.running.get(alarm.id) else panic("only a running attempt has a deadline")
    outcome = @lose_attempt(run, @retry_due(run, now))
    decisions.push(:timed_out(run.scheduled, run.attempt, outcome))
  }

  decisions
}

fn Controller.has_overdue_attempt(self, now: Moment) -> Bool {
  @ledger.deadlines.earliest() is some(deadline) and deadline <= now
}

fn Controller.running_attempt(self, scheduled: Moment, attempt: Int) -> Run fails NotRunning {
  if @ledger.running.get(scheduled) is some(run) and run.attempt == attempt { return run }
  fail NotRunning { scheduled, attempt }
}

fn Controller.retry_due(self, failed: Run, now: Moment) -> Due {
  claim result == :at(retry_time(@policy, failed.attempt, now))

  :at(now + @policy.wait_after(failed.attempt))
}

// Ends a running attempt, and has a retry wait until `due` if the policy allows one.
fn Controller.fail_attempt(edit self, run: Run, due: Due) -> AfterFailure {
  require @ledger.running.get(run.scheduled) == run
  claim @has_ended_only(run.scheduled, old self) and identical(@ledger.waiting, old @ledger.waiting)
  claim @stage(run.scheduled)
    == after_failure((old self).stage(run.scheduled), result, @policy, due)
  claim identical(self, Controller { ..old self, ledger: @ledger })

  if run.attempt >= @policy.max_attempts {
    @ledger.stop(run.scheduled, retry_at: none)
    return :given_up
  }

  @ledger.stop(run.scheduled, retry_at: due.time())
  :retry(due)
}

// Fails an attempt that was abandoned or timed out, and forgives the overlap that it caused.
fn Controller.lose_attempt(edit self, run: Run, due: Due) -> AfterFailure {
  require @ledger.running.get(run.scheduled) == run
  claim @has_ended_only(run.scheduled, old self) and identical(@ledger.waiting, old @ledger.waiting)
  claim @stage(run.scheduled)
    == after_failure((old self).stage(run.scheduled), result, @policy, due)
  claim identical(@paused, old @paused) and @has_forgiven(old self, 1)
  claim @lost_runs() == old @lost_runs() + Int(result is :retry(_))

  outcome = @fail_attempt(run, due)
  if outcome is :retry(_) { @lost_runs += 1 }

  // No attempt starts until all that's due has been read, so each lost one held a place whenever an
  // unread occurrence found the job busy, even if another call has ended that period since.
  if @ledger.unfinished() - @lost_runs < @policy.max_running { @busy = Timeline.new() }
  outcome
}
