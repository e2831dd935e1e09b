// Decides when a recurring job starts.
//
// A Controller is a plain value that reads no clock and runs nothing. Call `tick` with the time and
// the job's schedule, save the controller, start the runs that it returned, and report the end of
// each with `finish` or `report_failure`.
//
// This file has the Controller and all of its public calls. The other public types are in
// types.stet, the private steps in steps/, and the words that the claims use in terms.stet.

pub module

part types
part steps/reading, steps/ending, steps/entering, steps/starting, steps/recording
part terms, proofs/carrying, proofs/ticking, proofs/stages

must only panic explicitly

import json { Json }
import ./alarms { Alarm, is_ascending, sooner, start_of_time }
import ./handover { Handover }
import ./jitter
import ./ledger { Ledger }
import ./policy as policies
import ./timeline { Timeline }

pub type Controller {
  pub readonly job: Text,
  pub readonly seed: u64,
  pub readonly policy: Policy,
  ledger: Ledger,

  // When the latest occurrence in the ledger was due.
  last_due: Moment,

  // When the job was paused, and when `max_running` runs were unfinished.
  paused: Timeline,
  busy: Timeline,

  // The longest `max_jitter` that has been replaced since a tick last caught up. The caller may
  // have been told to sleep for that long after an occurrence, which mustn't then count as missed.
  former_jitter: Leeway? = none,

  // How many of the runs that are waiting for a retry have been lost since a tick last caught up.
  lost_runs: Size = 0,

  // It's none until the schedule is changed.
  handover: Handover? = none,
}
  // A carried occurrence hasn't been read.
  claim if @handover is some(handover) {
    every scheduled in handover.carried { scheduled > @ledger.read_until }
  }

// A controller can be a field of the user's own saved state, so that both are saved in one write.
pub Controller is Json {
  is_saved = true
  omits_defaults = true
}

pub Controller is Equal

// Makes a controller for the occurrences of a job that are scheduled strictly after `after`.
// The job's name and the seed fix its jitter, so give each machine that runs it its own seed.
pub fn Controller.new(
  take job: Text,
  after: Moment,
  policy: Policy = Policy {},
  seed: u64 = 0,
) -> Controller {
  claim result.job == job and result.seed == seed and result.policy == policy
  claim result.accounted_until() == after and result.last_due() == after
  claim result.read_until() == after and result.carried_times().size == 0
  claim result.former_jitter() == 0s
  claim result.waiting_count() == 0 and result.places_taken() == 0 and not result.is_paused()
  claim result.lost_runs() == 0 and every id: Moment { result.stage(id) is :absent }
  claim every time: Moment { not result.was_paused(time) and not result.was_busy(time) }

  Controller {
    job,
    seed,
    policy,
    ledger: Ledger.new(after),
    last_due: after,
    paused: Timeline.new(),
    busy: Timeline.new(),
  }
}

// Reads what `save` wrote. It fails on text that's malformed or whose queue is out of order, and on
// fields that a later version added. Any runs that were unfinished still are, until they're
// finished or abandoned.
pub fn Controller.restore(saved: [u8]) -> Controller fails json.Error {
  json.decode_saved<Controller>(saved)
}

// Returns the whole state as JSON. Store it durably before acting on a tick's decisions.
pub fn Controller.save(self) -> Text { json.encode(self) }

// Deals with one batch of what's due at `now`: time-outs, occurrences, retries and then new runs.
//
// `next` returns the first occurrence strictly after the time that it's given, or none if there are
// no more. If it fails, or returns a time that isn't later, the tick fails and changes nothing.
pub fn Controller.tick<E>(edit self, now: Moment, next: fn(Moment) -> Moment? fails E) -> Tick
    fails BadSchedule | E {
  // The call as a whole. It does at most a batch of work, and a failure changes nothing.
  claim terminates
  claim if fails { identical(self, old self) }
  claim if fails BadSchedule(bad) { next(bad.after) == bad.answer and bad.answer <= bad.after }
  claim @job == old @job and @seed == old @seed
  claim identical(@policy, old @policy) and @is_paused() == (old self).is_paused()
  claim if succeeds { result.decisions.size <= @policy.batch_size }

  // Reading. No occurrence is lost, reopened or read early, and only jitter puts one off.
  claim if succeeds { @keeps_each_occurrence(result.decisions, old self, next) }
  claim if succeeds { @agrees_with_read_until(result.decisions, old self) }
  claim old @read_until() <= @read_until() <= max(now, old @read_until())
  claim @accounted_until() == max(@read_until(), old @accounted_until())
  claim @carries_no_more(old self)
  claim if succeeds { @reads_nothing_early(result.decisions, old self, now) }
  claim if succeeds { @last_due() == (old self).due_time(next, @read_until()) }
  claim if succeeds { @reads_what_is_due(result.decisions, old self, now, next) }
  claim if succeeds { @next_moves_forward(next) }

  // Queuing, merging and skipping. Each occurrence gets the policy's rule for what held it up.
  claim if succeeds { are_allowed(result.decisions, @policy) }
  claim if succeeds { @gives_true_causes(result.decisions, old self, now, next) }
  claim if succeeds {
    @queues_only_owed_runs(result.decisions, old self, now, next)
  }

  claim if succeeds { @accounts_for_merges(result.decisions, old self) }
  claim @keeps_queue_limit(old self)

  // Starting and timing out. Runs change only as the decisions say, never early and oldest first.
  claim if succeeds { @follows_decisions(result.decisions, old self, now) }
  claim if succeeds { (old self).misses_no_deadline(result.decisions, now) }
  claim if succeeds { @counts_places(result.decisions, old self) }
  claim if succeeds { @starts_only_when_free(result.decisions, now, next) }
  claim if succeeds and starts(result.decisions) > 0 { @places_taken() <= @policy.max_running }
  claim old @queue_front() <= @queue_front()
  claim if succeeds {
    starts_in_order(result.decisions, old @queue_front(), @queue_front())
  }

  // Remembering. What a backlog is judged by is kept until it has been read, and no longer.
  claim if succeeds {
    @has_recorded(now, old self, losses(result.decisions).timed_out)
  }

  claim if succeeds { @keeps_former_jitter_for_backlog(old self, now, next) }
  claim if succeeds { @keeps_lost_runs_for_backlog(result, old self, now, next) }

  // Waking. The caller only sleeps when there's nothing to do, and is never left spinning.
  claim if succeeds and result.wake is not :now { @has_no_run_to_start() }
  claim if succeeds and result.wake is not :now { @sleeps_until(result.wake, @next_due(next), now) }
  claim if succeeds and result.wake is :now { @has_made_progress(result.decisions, old self) }

  // All that's due is found first, since a failure after a change would lose its decisions.
  overdue = @ledger.deadlines.due(now, @policy.batch_size)
  batch = @read_batch(now, @policy.batch_size - overdue.size, next)

  timed_out = @time_out(overdue, now)
  spec relieved = self
  @record(now)
  @release_carried(batch)
  fates = @enter_all(batch.occurrences, now)
  proof entering_keeps_accounts(old self, relieved, self, overdue, batch, timed_out, fates, now)
  proof entering_is_fair(old self, self, batch.occurrences, timed_out, fates, now, next)
  var decisions = timed_out + fates

  // Nothing starts until the backlog is read, or each batch would be merged into a run of its own.
  if batch.next_due is some(due) and due <= now { return Tick { decisions, wake: :now } }

  spec entered = self
  @forget_backlog(now)
  started = @start_all(now, @policy.batch_size - decisions.size)
  proof starting_keeps_accounts(old self, entered, self, decisions, started, now)
  proof starting_is_fair(old self, entered, self, decisions, started, now, next)
  decisions += started

  Tick { decisions, wake: @wake(batch.next_due, now) }
}

// Reports that an attempt ended at `now`, and that its run needs no other.
pub fn Controller.finish(edit self, scheduled: Moment, now: Moment, attempt: Int = 1)
    fails NotRunning {
  claim fails == not (old self).is_running_attempt(scheduled, attempt)
  claim if fails { identical(self, old self) } else { @has_ended_only(scheduled, old self) }
  claim if succeeds { @stage(scheduled) is :absent }
  claim if succeeds {
    @has_recorded(now, old self, lost: 0) and @lost_runs() == old @lost_runs()
  }

  _ = @running_attempt(scheduled, attempt)
  @ledger.stop(scheduled, retry_at: none)
  @record(now)
}

// Reports that an attempt failed at `now`, and returns whether and when its run is to be retried.
pub fn Controller.report_failure(
  edit self,
  scheduled: Moment,
  now: Moment,
  attempt: Int = 1,
) -> ignorable AfterFailure fails NotRunning {
  claim fails == not (old self).is_running_attempt(scheduled, attempt)
  claim if fails { identical(self, old self) } else { @has_ended_only(scheduled, old self) }
  claim if succeeds {
    @stage(scheduled) == after_failure(
      (old self).stage(scheduled),
      result,
      @policy,
      :at(retry_time(@policy, attempt, now)),
    )
  }

  claim if succeeds {
    @has_recorded(now, old self, lost: 0) and @lost_runs() == old @lost_runs()
  }

  run = @running_attempt(scheduled, attempt)
  outcome = @fail_attempt(run, @retry_due(run, now))
  @record(now)
  outcome
}

// Reports that an attempt ended at an unknown time, as in a crash. It counts as failed, but any
// retry is due at the next tick, and the occurrences that no tick has read yet don't count as
// overlapping it.
pub fn Controller.abandon(edit self, scheduled: Moment, attempt: Int = 1) -> ignorable AfterFailure
    fails NotRunning {
  claim fails == not (old self).is_running_attempt(scheduled, attempt)
  claim if fails { identical(self, old self) } else { @has_ended_only(scheduled, old self) }
  claim if succeeds {
    @stage(scheduled) == after_failure((old self).stage(scheduled), result, @policy, :next_tick)
  }

  claim if succeeds { @has_forgiven(old self, 1) }
  claim if succeeds { @lost_runs() == old @lost_runs() + Int(result is :retry(_)) }

  @lose_attempt(@running_attempt(scheduled, attempt), :next_tick)
}

// Stops runs and retries from starting until `resume`. Attempts that have started carry on, and can
// time out. Pausing a job that's paused already does nothing.
pub fn Controller.pause(edit self, now: Moment) {
  claim @is_paused() and @has_recorded(now, old self, lost: 0)
  claim identical(self, Controller { ..old self, paused: @paused, busy: @busy })

  @paused.set(true, now)
  @record(now)
}

pub fn Controller.resume(edit self, now: Moment) {
  claim not @is_paused() and @has_recorded(now, old self, lost: 0)
  claim identical(self, Controller { ..old self, paused: @paused, busy: @busy })

  @paused.set(false, now)
  @record(now)
}

// Changes the policy for the occurrences that no tick has read yet. Runs that are waiting or
// unfinished are kept, even if there are more than the new limits allow, and so are the times of
// their deadlines and retries.
pub fn Controller.set_policy(edit self, policy: Policy, now: Moment) {
  claim @is_paused() == (old self).is_paused() and @has_recorded(now, old self, lost: 0)
  claim identical(self, Controller {
    ..old self,
    policy,
    paused: @paused,
    busy: @busy,
    former_jitter: @former_jitter,
  })

  claim @former_jitter()
    == if policy.max_jitter == old @policy.max_jitter {
      old @former_jitter()
    } else {
      max(old @former_jitter(), old @policy.max_jitter)
    }

  if policy.max_jitter != @policy.max_jitter {
    @former_jitter = max(@former_jitter else 0s, @policy.max_jitter)
  }

  @policy = policy
  @record(now)
}

// Changes the schedule at `now`. `from` is the old one, and later ticks are given the new one,
// which begins with its first occurrence strictly after `now`, or after `accounted_until` if that's
// later.
//
// The old schedule's occurrences up to `now` are carried over, and ticks deal with them as if there
// had been no change. The rest of it never happens. This call decides nothing.
//
// At most a batch can be carried, counting those from earlier changes. If there are more, it fails
// with NotCaughtUp if any is due, or else with WaitingOutJitter. A failure changes nothing.
pub fn Controller.change_schedule<E>(edit self, now: Moment, from: fn(Moment) -> Moment? fails E)
    fails NotCaughtUp | WaitingOutJitter | BadSchedule | E {
  spec outstanding =
    (old self).carried_times().size + count_ahead(from, old @accounted_until(), now)

  claim terminates
  claim if fails { identical(self, old self) }
  claim if succeeds { @accounted_until() == max(now, old @accounted_until()) }

  // Nothing is queued, merged or skipped, and nothing changes that a tick would judge by.
  claim identical(self, Controller { ..old self, handover: @handover })

  // Each old occurrence up to `now` is kept, and no later one. Each is due when it would have been.
  claim if succeeds {
    every time: Moment {
      @times_carried(time) == (old self).times_outstanding(from, time, now)
    }
  }

  claim if succeeds {
    every time: Moment {
      if @times_carried(time) > 0 { @carried_due(time) == (old self).due_time(from, time) }
    }
  }

  // It's only refused for more than a batch, and then says truly whether a tick would help.
  claim if succeeds { outstanding <= @policy.batch_size }
  claim if fails BadSchedule(bad) { from(bad.after) == bad.answer and bad.answer <= bad.after }
  claim if fails NotCaughtUp(_) { outstanding > @policy.batch_size and @has_backlog(now, from) }
  claim if fails WaitingOutJitter(refusal) {
    outstanding > @policy.batch_size and @next_due(from) == refusal.until and refusal.until > now
  }

  start = @accounted_until()
  room = @policy.batch_size - @carried_count()
  found = @occurrences_to_carry(now, room, from)
  if found.size > room {
    first = @carried_at(0) else found.first() else panic("more than a batch are outstanding")
    due = @due(first, @last_due)
    if due <= now { fail NotCaughtUp {} }
    fail WaitingOutJitter { until: due }
  }

  var handover = @handover.take() else Handover.new(start)
  handover.extend(found, until: max(now, start))
  @handover = handover
  proof handover_delays_nothing(old self, self, @carried_times())
}

// The delay that's added to an occurrence that's scheduled for this time.
pub inline fn Controller.jitter(self, scheduled: Moment) -> Duration {
  claim result == 0s or 0s < result < @policy.max_jitter

  jitter.delay(@seed, @job, scheduled, @policy.max_jitter)
}

pub fn Controller.is_paused(self) -> Bool { @paused.is_on() }

// The runs that are due and haven't started, oldest first.
pub fn Controller.waiting(self) -> List<Run> {
  claim result == @queue()

  @ledger.waiting.map(run => run)
}

// The runs that have an attempt running, oldest first.
pub fn Controller.running(self) -> List<Run> {
  claim result.size == @running_count()
  claim every id: Moment { @is_running(id) == result.any(run => run.scheduled == id) }

  @ledger.running.values().sorted_by(run => run.scheduled)
}

// The runs that are waiting for a retry, oldest first.
pub fn Controller.retrying(self) -> List<Retry> {
  claim result.size == @places_taken() - @running_count()
  claim every retry in result {
    @stage(retry.run.scheduled) == :retrying(retry.run, retry.due.time())
  }

  @ledger.retrying.values().sorted_by(run => run.scheduled).map(run => {
    time = @ledger.retry_times.get(run.scheduled) else panic("each retry has a time")
    Retry { run, due: Due.from_time(time) }
  })
}

// The time of the latest occurrence that has been dealt with, or of the latest change of schedule
// if that's later. At first it's the `after` of `new`.
pub fn Controller.accounted_until(self) -> Moment {
  max(@ledger.read_until, @handover?.time else start_of_time)
}
