// Decides when a recurring job starts.
//
// A Controller is a plain value that reads no clock and runs nothing. Call `tick` with the time and
// the job's schedule, save the controller, start the runs that it returned, and report the end of
// each with `finish` or `report_failure`.

pub module

part terms, proofs/carrying, proofs/ticking, proofs/stages

must only panic explicitly

import json { Json }
import ./alarms { Alarm, is_ascending, sooner, start_of_time }
import ./handover { Handover }
import ./jitter
import ./ledger { Ledger }
import ./policy as policies
import ./timeline { Timeline }

pub type Positive = policies.Positive

pub type Policy = policies.Policy
pub type Rule = policies.Rule
pub type Overflow = policies.Overflow
pub type Leeway = policies.Leeway
pub type TimeLimit = policies.TimeLimit
pub type Cause = policies.Cause
pub type Run = ledger.Run

// When a retry is due. An abandoned attempt ended at an unknown time, so its retry doesn't wait.
pub type Due = at(Moment) | next_tick

// The first `now` at which a tick finds the retry due.
fn Due.time(self) -> Moment {
  match self {
    :at(time) => time
    :next_tick => start_of_time
  }
}

// What follows an attempt that has failed.
pub type AfterFailure = retry(Due) | given_up

// A run that's waiting for its next attempt, which is `run.attempt`.
pub data Retry { run: Run, due: Due }

// What became of one occurrence, or of a run that has started. `started` and `retried` ask the
// caller to do the work, and `timed_out` to stop it.
pub type Decision =
  | started(Run)
  | merged(scheduled: Moment, cause: Cause, into: Moment)  // `into` is a run that starts later.
  | skipped(scheduled: Moment, cause: Cause)
  | retried(Run)
  | timed_out(scheduled: Moment, attempt: Int, outcome: AfterFailure)

// The occurrence or the run that a decision is about.
pub fn Decision.scheduled(self) -> Moment {
  match self {
    :started(run) | :retried(run) => run.scheduled
    :merged(scheduled, _, _) | :skipped(scheduled, _) | :timed_out(scheduled, _, _) => scheduled
  }
}

// When to call `tick` again. Also call it after anything else that changes the controller.
pub type Wake =
  | now         // The batch was full, and there's more to do.
  | at(Moment)  // An occurrence, a deadline or a retry that could start comes due then.
  | idle        // There's none of those to wait for.

pub data Tick { decisions: List<Decision>, wake: Wake }

// The schedule was asked for an occurrence after `after`, and gave one that isn't.
pub data BadSchedule { after: Moment, answer: Moment }

BadSchedule is Shown {
  fn text(self) -> Text {
    "the schedule gave {@answer} as the next occurrence after {@after}"
  }
}

// The attempt has ended already, or was never started.
pub data NotRunning { scheduled: Moment, attempt: Int = 1 }

NotRunning is Shown {
  fn text(self) -> Text {
    "attempt {@attempt} of the run scheduled for {@scheduled} isn't running"
  }
}

// The schedule can't change, since more than a batch of old occurrences are outstanding. Some are
// due, so a tick with the old schedule will help.
pub data NotCaughtUp {}

NotCaughtUp is Shown {
  fn text(self) -> Text {
    "tick with the old schedule until it has caught up, and then change it"
  }
}

// The same, but none of them is due before `until`, so a tick won't help yet.
pub data WaitingOutJitter { until: Moment }

WaitingOutJitter is Shown {
  fn text(self) -> Text {
    "more than `batch_size` occurrences are waiting out their jitter, and none is due until {@until}"
  }
}

pub type Controller {
  pub readonly job: Text,
  pub readonly seed: u64,
  pub readonly policy: Policy,
  ledger: Ledger,

  // When the latest occurrence in the ledger was due.
  last_due: Moment,

  // When the job was paused, and when `max_running` runs were unfinished.
  paused: Timeline,
  busy: Timeline,

  // The longest `max_jitter` that has been replaced since a tick last caught up. The caller may
  // have been told to sleep for that long after an occurrence, which mustn't then count as missed.
  former_jitter: Leeway? = none,

  // How many of the runs that are waiting for a retry have been lost since a tick last caught up.
  lost_runs: Size = 0,

  // It's none until the schedule is changed.
  handover: Handover? = none,
}
  // A carried occurrence hasn't been read.
  claim if @handover is some(handover) {
    every scheduled in handover.carried { scheduled > @ledger.read_until }
  }

// A controller can be a field of the user's own saved state, so that both are saved in one write.
pub Controller is Json {
  is_saved = true
  omits_defaults = true
}

pub Controller is Equal

type Occurrence { scheduled: Moment, due: Moment }

// The occurrences that one tick enters, and when the one after them is due.
type Batch { occurrences: List<Occurrence>, next_due: Moment? }

// Makes a controller for the occurrences of a job that are scheduled strictly after `after`.
// The job's name and the seed fix its jitter, so give each machine that runs it its own seed.
pub fn Controller.new(
  take job: Text,
  after: Moment,
  policy: Policy = Policy {},
  seed: u64 = 0,
) -> Controller {
  claim result.job == job and result.seed == seed and result.policy == policy
  claim result.accounted_until() == after and result.earliest_due() == after
  claim result.last_read() == after and result.carried_times().size == 0
  claim result.replaced_jitter() == 0s
  claim result.waiting_count() == 0 and result.places_taken() == 0 and not result.is_paused()
  claim result.lost_count() == 0 and every id: Moment { result.stage(id) is :absent }
  claim every time: Moment { not result.was_paused(time) and not result.was_busy(time) }

  Controller {
    job,
    seed,
    policy,
    ledger: Ledger.new(after),
    last_due: after,
    paused: Timeline.new(),
    busy: Timeline.new(),
  }
}

// Reads what `save` wrote. It fails on text that's malformed or whose queue is out of order, and on
// fields that a later version added. Any runs that were unfinished still are, until they're
// finished or abandoned.
pub fn Controller.restore(saved: [u8]) -> Controller fails json.Error {
  json.decode_saved<Controller>(saved)
}

// Returns the whole state as JSON. Store it durably before acting on a tick's decisions.
pub fn Controller.save(self) -> Text { json.encode(self) }

// Deals with one batch of what's due at `now`: time-outs, occurrences, retries and then new runs.
//
// `next` returns the first occurrence strictly after the time that it's given, or none if there are
// no more. If it fails, or returns a time that isn't later, the tick fails and changes nothing.
pub fn Controller.tick<E>(edit self, now: Moment, next: fn(Moment) -> Moment? fails E) -> Tick
    fails BadSchedule | E {
  claim terminates
  claim if fails { identical(self, old self) }
  claim if fails BadSchedule(bad) { next(bad.after) == bad.answer and bad.answer <= bad.after }
  claim @job == old @job and @seed == old @seed
  claim identical(@policy, old @policy) and @is_paused() == (old self).is_paused()
  claim if succeeds {
    @has_recorded(now, old self, losses(result.decisions).timed_out)
  }

  // An occurrence only ever moves from the schedule to the queue, or from either to a decision.
  claim if succeeds {
    every time: Moment {
      times_reported(result.decisions, time) + @times_pending(next, time)
        == (old self).times_pending(next, time)
    }
  }

  // Nothing is reopened, and nothing is read before it's scheduled.
  claim if succeeds {
    every decision in result.decisions { decision.scheduled() <= @last_read() }
  }

  claim old @last_read() <= @last_read() <= max(now, old @last_read())
  claim @accounted_until() == max(@last_read(), old @accounted_until())
  claim every time: Moment { @times_carried(time) <= (old self).times_carried(time) }
  claim if @last_read() == old @last_read() { @carried_times() == old @carried_times() }
  claim if succeeds and @last_read() > old @last_read() {
    times_reported(result.decisions, @last_read()) + @times_waiting(@last_read()) >= 1
  }

  // Nothing is read before its jittered time. A run that was read earlier may start at any `now`.
  claim if succeeds { @reads_nothing_early(result.decisions, old self, now) }

  // Only jitter, its own or an earlier occurrence's, ever puts off the time when one is due.
  claim if succeeds { @earliest_due() == (old self).due_time(next, @last_read()) }

  // A `max_jitter` that was replaced counts until all that's due has been read, and no longer.
  claim if succeeds {
    @replaced_jitter() == if @has_backlog(now, next) { old @replaced_jitter() } else { 0s }
  }

  claim if succeeds { result.decisions.size <= @policy.batch_size }
  claim if succeeds {
    every decision in result.decisions { is_allowed(decision, @policy) }
  }

  // The cause that a decision gives is the true one, and an occurrence doesn't get a run of its own
  // if the policy says to merge or skip it.
  claim if succeeds { @gives_true_causes(result.decisions, old self, now, next) }
  claim if succeeds {
    @queues_only_owed_runs(result.decisions, old self, now, next)
  }

  claim if succeeds { @counts_places(result.decisions, old self) }

  // Runs start, time out and are retried only as the decisions say, and none of that comes early.
  claim if succeeds { @follows_decisions(result.decisions, old self, now) }
  claim if succeeds { (old self).misses_no_deadline(result.decisions, now) }

  claim if succeeds and starts(result.decisions) + retries(result.decisions) > 0 {
    not @is_paused() and not @has_backlog(now, next) and @running_count() <= @policy.max_running
  }

  claim if succeeds and starts(result.decisions) > 0 { @places_taken() <= @policy.max_running }

  // A lost run is left out of later forgiving until a tick has caught up, and no longer.
  claim if succeeds {
    lost = losses(result.decisions)
    (@lost_count() == 0 and not @has_backlog(now, next))
      or (result.wake is :now
        and @lost_count() == old @lost_count() + lost.timed_out - lost.given_up)
  }

  // The runs' counts agree with the merges that are reported.
  claim if succeeds { @accounts_for_merges(result.decisions, old self) }

  // The queue only grows past its limit by runs that each have a free place.
  claim @keeps_queue_limit(old self)

  // Runs start oldest first, and none overtakes one that's left waiting.
  claim old @queue_front() <= @queue_front()
  claim if succeeds {
    starts_in_order(result.decisions, old @queue_front(), @queue_front())
  }

  // The caller is only told to sleep when there's nothing to do.
  claim if succeeds and result.wake is not :now {
    @ledger.waiting.is_empty() or @is_paused() or @has_no_free_place()
  }

  claim if succeeds and result.wake is not :now { @sleeps_until(result.wake, @next_due(next), now) }

  claim if succeeds and @carried_times().size == 0 and @next_unread(next) is some(scheduled) {
    scheduled > @accounted_until()
  }

  // Only time-outs come before an occurrence that's due.
  claim if succeeds and (old self).has_backlog(now, next) {
    @last_read() > old @last_read() or losses(result.decisions).timed_out == @policy.batch_size
  }

  // A caller who's told to call again at once isn't left spinning.
  claim if succeeds and result.wake is :now {
    result.decisions.size > 0 or @last_read() > old @last_read()
  }

  // The whole batch is read first, since a failure after a change would lose its decisions.
  overdue = @ledger.deadlines.due(now, @policy.batch_size)
  batch = @read_batch(now, @policy.batch_size - overdue.size, next)
  timed_out = @time_out(overdue, now)
  if edit @handover is some(handover) { handover.release(batch.occurrences.size) }
  spec relieved = self
  @record(now)
  fates = @enter_all(batch.occurrences, now)
  spec entered = self
  proof entering_is_not_early(old self, entered, batch.occurrences, timed_out, fates, now)
  proof entering_keeps_accounts(old self, relieved, entered, timed_out, fates, now)
  proof entering_is_fair(old self, entered, batch.occurrences, timed_out, fates, now, next)
  proof deadlines_are_met(old self, overdue, timed_out, fates, now)
  var decisions = timed_out + fates
  prove losses(decisions).timed_out == overdue.size
  prove @has_recorded(now, old self, overdue.size)
  prove if @last_read() > old @last_read() { times_read(batch.occurrences, @last_read()) >= 1 }

  // Nothing starts until the backlog is read, or each batch would be merged into a run of its own.
  if batch.next_due is some(due) and due <= now { return Tick { decisions, wake: :now } }

  // A new schedule or new jitter could make an occurrence due before `now`, but never before this.
  @paused.forget_until(@last_due)
  @busy.forget_until(@last_due)
  @former_jitter = none

  // If some time-outs didn't fit, the next tick carries on with them. The batch is then full, so
  // nothing starts.
  is_overdue = @has_overdue_attempt(now)
  if not is_overdue { @lost_runs = 0 }

  spec ready = self
  prove if is_overdue { decisions.size == @policy.batch_size }
  started = @start_all(now, @policy.batch_size - decisions.size)
  spec done = self
  @record(now)
  proof starting_keeps_accounts(old self, entered, self, decisions, started, now)
  proof starting_is_fair(old self, entered, self, decisions, started, now, next)
  proof starting_keeps_stages(old self, entered, ready, done, self, decisions, started, now)
  proof recording_again(old self, entered, done, self, now, overdue.size)
  decisions += started
  prove losses(decisions).timed_out == overdue.size
  prove if is_overdue {
    @lost_count() == old @lost_count() + overdue.size - losses(decisions).given_up
  }

  prove decisions.size > 0
    or @last_read() > old @last_read()
    or (not @can_start() and every time: Moment {
      if @has_alarm_at(time) { time > now }
    })

  wake = @wake(batch.next_due, now)
  prove if is_overdue { wake is :now }
  Tick { decisions, wake }
}

// Reports that an attempt ended at `now`, and that its run needs no other.
pub fn Controller.finish(edit self, scheduled: Moment, now: Moment, attempt: Int = 1)
    fails NotRunning {
  claim fails == not (old self).is_running_attempt(scheduled, attempt)
  claim if fails { identical(self, old self) } else { @has_ended_only(scheduled, old self) }
  claim if succeeds { @stage(scheduled) is :absent }
  claim if succeeds {
    @has_recorded(now, old self, lost: 0) and @lost_count() == old @lost_count()
  }

  _ = @running_attempt(scheduled, attempt)
  @ledger.stop(scheduled, retry_at: none)
  @record(now)
}

// Reports that an attempt failed at `now`, and returns whether and when its run is to be retried.
pub fn Controller.report_failure(
  edit self,
  scheduled: Moment,
  now: Moment,
  attempt: Int = 1,
) -> ignorable AfterFailure fails NotRunning {
  claim fails == not (old self).is_running_attempt(scheduled, attempt)
  claim if fails { identical(self, old self) } else { @has_ended_only(scheduled, old self) }
  claim if succeeds {
    @stage(scheduled) == after_failure(
      (old self).stage(scheduled),
      result,
      @policy,
      :at(retry_time(@policy, attempt, now)),
    )
  }

  claim if succeeds {
    @has_recorded(now, old self, lost: 0) and @lost_count() == old @lost_count()
  }

  run = @running_attempt(scheduled, attempt)
  outcome = @fail_attempt(run, @retry_due(run, now))
  @record(now)
  outcome
}

// Reports that an attempt ended at an unknown time, as in a crash. It counts as failed, but any
// retry is due at the next tick, and the occurrences that no tick has read yet don't count as
// overlapping it.
pub fn Controller.abandon(edit self, scheduled: Moment, attempt: Int = 1) -> ignorable AfterFailure
    fails NotRunning {
  claim fails == not (old self).is_running_attempt(scheduled, attempt)
  claim if fails { identical(self, old self) } else { @has_ended_only(scheduled, old self) }
  claim if succeeds {
    @stage(scheduled) == after_failure((old self).stage(scheduled), result, @policy, :next_tick)
  }

  claim if succeeds { @has_forgiven(old self, 1) }
  claim if succeeds {
    @lost_count() == old @lost_count() + Int(result is :retry(_))
  }

  @lose_attempt(@running_attempt(scheduled, attempt), :next_tick)
}

// Stops runs and retries from starting until `resume`. Attempts that have started carry on, and can
// time out. Pausing a job that's paused already does nothing.
pub fn Controller.pause(edit self, now: Moment) {
  claim @is_paused() and @has_recorded(now, old self, lost: 0)
  claim identical(self, Controller { ..old self, paused: @paused, busy: @busy })

  @paused.set(true, now)
  @record(now)
}

pub fn Controller.resume(edit self, now: Moment) {
  claim not @is_paused() and @has_recorded(now, old self, lost: 0)
  claim identical(self, Controller { ..old self, paused: @paused, busy: @busy })

  @paused.set(false, now)
  @record(now)
}

// Changes the policy for the occurrences that no tick has read yet. Runs that are waiting or
// unfinished are kept, even if there are more than the new limits allow, and so are the times of
// their deadlines and retries.
pub fn Controller.set_policy(edit self, policy: Policy, now: Moment) {
  claim @is_paused() == (old self).is_paused() and @has_recorded(now, old self, lost: 0)
  claim identical(self, Controller {
    ..old self,
    policy,
    paused: @paused,
    busy: @busy,
    former_jitter: @former_jitter,
  })

  claim @replaced_jitter()
    == if policy.max_jitter == old @policy.max_jitter {
      old @replaced_jitter()
    } else {
      max(old @replaced_jitter(), old @policy.max_jitter)
    }

  if policy.max_jitter != @policy.max_jitter {
    @former_jitter = max(@former_jitter else 0s, @policy.max_jitter)
  }

  @policy = policy
  @record(now)
}

// Changes the schedule at `now`. `from` is the old one, and later ticks are given the new one,
// which begins with its first occurrence strictly after `now`, or after `accounted_until` if that's
// later.
//
// The old schedule's occurrences up to `now` are carried over, and ticks deal with them as if there
// had been no change. The rest of it never happens. This call decides nothing.
//
// At most a batch can be carried, counting those from earlier changes. If there are more, it fails
// with NotCaughtUp if any is due, or else with WaitingOutJitter. A failure changes nothing.
pub fn Controller.change_schedule<E>(edit self, now: Moment, from: fn(Moment) -> Moment? fails E)
    fails NotCaughtUp | WaitingOutJitter | BadSchedule | E {
  spec outstanding =
    (old self).carried_times().size + count_ahead(from, old @accounted_until(), now)

  claim terminates
  claim if fails { identical(self, old self) }
  claim if succeeds { @accounted_until() == max(now, old @accounted_until()) }

  // Nothing is queued, merged or skipped, and nothing changes that a tick would judge by.
  claim identical(self, Controller { ..old self, handover: @handover })

  // Each old occurrence up to `now` is kept, and no later one. Each is due when it would have been.
  claim if succeeds {
    every time: Moment {
      @times_carried(time) == (old self).times_outstanding(from, time, now)
    }
  }

  claim if succeeds {
    every time: Moment {
      if @times_carried(time) > 0 { @carried_due(time) == (old self).due_time(from, time) }
    }
  }

  // It's only refused for more than a batch, and then says truly whether a tick would help.
  claim if succeeds { outstanding <= @policy.batch_size }
  claim if fails BadSchedule(bad) { from(bad.after) == bad.answer and bad.answer <= bad.after }
  claim if fails NotCaughtUp(_) { outstanding > @policy.batch_size and @has_backlog(now, from) }
  claim if fails WaitingOutJitter(refusal) {
    outstanding > @policy.batch_size and @next_due(from) == refusal.until and refusal.until > now
  }

  start = @accounted_until()
  room = @policy.batch_size - (@handover?.carried.size else 0)
  found = @look_ahead(now, room, from)
  if found.size > room {
    first = @carried_at(0) else found.first() else panic("more than a batch are outstanding")
    due = @due(first, @last_due)
    if due <= now { fail NotCaughtUp {} }
    fail WaitingOutJitter { until: due }
  }

  var handover = @handover.take() else Handover.new(start)
  handover.extend(found, until: max(now, start))
  @handover = handover
  proof handover_delays_nothing(old self, self, @carried_times())
}

// The delay that's added to an occurrence that's scheduled for this time.
pub fn Controller.jitter(self, scheduled: Moment) -> Duration {
  claim result == 0s or 0s < result < @policy.max_jitter

  jitter.delay(@seed, @job, scheduled, @policy.max_jitter)
}

pub fn Controller.is_paused(self) -> Bool { @paused.is_on() }

// The runs that are due and haven't started, oldest first.
pub fn Controller.waiting(self) -> List<Run> {
  claim result == @queue()

  @ledger.waiting.map(run => run)
}

// The runs that have an attempt running, oldest first.
pub fn Controller.running(self) -> List<Run> {
  claim result.size == @running_count()
  claim every id: Moment { @is_running(id) == result.any(run => run.scheduled == id) }

  @ledger.running.values().sorted_by(run => run.scheduled)
}

// The runs that are waiting for a retry, oldest first.
pub fn Controller.retrying(self) -> List<Retry> {
  claim result.size == @places_taken() - @running_count()
  claim every retry in result {
    @stage(retry.run.scheduled) == :retrying(retry.run, retry.due.time())
  }

  @ledger.retrying.values().sorted_by(run => run.scheduled).map(run => {
    time = @ledger.retry_times.get(run.scheduled) else panic("each retry has a time")
    Retry { run, due: if time == start_of_time { :next_tick } else { :at(time) } }
  })
}

// The time of the latest occurrence that has been dealt with, or of the latest change of schedule
// if that's later. At first it's the `after` of `new`.
pub fn Controller.accounted_until(self) -> Moment {
  max(@ledger.read_until, @handover?.time else start_of_time)
}

internal fn Controller.carried_at(self, index: Int) -> Moment? {
  claim result == @carried_times().get(index)

  (try @handover).carried.get(index)
}

// The schedule's unread occurrences up to `now`. It stops once it has more than `limit`.
fn Controller.look_ahead<E>(
  self,
  now: Moment,
  limit: Int,
  next: fn(Moment) -> Moment? fails E,
) -> List<Moment> fails BadSchedule | E {
  claim if fails BadSchedule(bad) { next(bad.after) == bad.answer and bad.answer <= bad.after }
  claim if succeeds {
    every i in 1..result.size { result[i - 1] < result[i] }
  }

  claim if succeeds {
    every scheduled in result { @accounted_until() < scheduled <= now }
  }

  claim if succeeds and result.size > 0 { next(@accounted_until()) == result[0] }
  claim if succeeds {
    (result.size > limit) == (count_ahead(next, @accounted_until(), now) > limit)
  }

  claim if succeeds and result.size <= limit {
    every time: Moment {
      result.count_of(time)
        == if time <= now { times_ahead(next, @accounted_until(), time) } else { 0 }
    }
  }

  claim if succeeds {
    every time: Moment {
      if time <= @accounted_until() or result.has(time) {
        @latest_among(@carried_times() + result, time) == @due_time(next, time)
      }
    }
  }

  var found = List<Moment>(), after = @accounted_until()
  while found.size <= limit {
    decreases limit - found.size + 1
    invariant after == (found.last() else @accounted_until()) and after >= @accounted_until()
    invariant every earlier in found { @accounted_until() < earlier <= min(after, now) }
    invariant found.size + count_ahead(next, after, now)
      == count_ahead(next, @accounted_until(), now)
    invariant every time: Moment {
      found.count_of(time) + times_ahead(next, after, time)
        == times_ahead(next, @accounted_until(), time)
    }

    invariant every time: Moment {
      @latest_due(next, after, @latest_among(@carried_times() + found, time), time)
        == @due_time(next, time)
    }

    scheduled = next(after) else break
    if scheduled <= after { fail BadSchedule { after, answer: scheduled } }
    if scheduled > now { break }
    found.push(scheduled)
    after = scheduled
  }

  found
}

// When an occurrence is due, if the one before it is due at `last_due`. Jitter may be longer than
// the gap between occurrences, but never puts them out of order.
inline fn Controller.due(self, scheduled: Moment, last_due: Moment) -> Moment {
  max(scheduled + @jitter(scheduled), last_due)
}

fn Controller.read_batch<E>(
  self,
  now: Moment,
  at_most: Int,
  next: fn(Moment) -> Moment? fails E,
) -> Batch fails BadSchedule | E {
  claim if fails BadSchedule(bad) { next(bad.after) == bad.answer and bad.answer <= bad.after }
  claim if succeeds { result.occurrences.size <= max(at_most, 0) }
  claim if succeeds and result.next_due is some(due) and due <= now {
    result.occurrences.size >= at_most
  }

  claim if succeeds { are_in_order(result.occurrences, @last_read()) }
  claim if succeeds and result.occurrences.size > 0 {
    end_of(result.occurrences, @last_read()) > @last_read()
  }

  claim if succeeds {
    end_of(result.occurrences, @last_read()) <= max(now, @last_read())
  }

  claim if succeeds {
    every scheduled in @carried_after(result.occurrences.size) {
      scheduled > end_of(result.occurrences, @last_read())
    }
  }

  claim if succeeds {
    every time: Moment {
      times_read(result.occurrences, time)
          + @carried_after(result.occurrences.size).count_of(time)
          + times_ahead(next, @accounted_after(result.occurrences), time)
        == @times_unread(next, time)
    }
  }

  claim if succeeds and result.occurrences.size >= @carried_times().size {
    if @next_after(result.occurrences, next) is some(scheduled) {
      scheduled > @accounted_after(result.occurrences)
    }
  }

  claim if succeeds {
    result.next_due == @next_after(result.occurrences, next).map(scheduled => {
      max(scheduled + @jitter(scheduled), result.occurrences.last()?.due else @last_due)
    })
  }

  claim if succeeds {
    every occurrence in result.occurrences {
      occurrence.scheduled + @jitter(occurrence.scheduled) <= occurrence.due <= now
    }
  }

  // This is kept apart, since a claim that calls `next` is of no use if `next` has side effects.
  claim if succeeds {
    every occurrence in result.occurrences {
      occurrence.due == @due_time(next, occurrence.scheduled)
    }
  }

  var occurrences = List<Occurrence>(), last_due = @last_due
  while @carried_at(occurrences.size) is some(scheduled) {
    decreases at_most - occurrences.size
    invariant occurrences.size <= @carried_times().size
    invariant last_due == (occurrences.last()?.due else @last_due)
    invariant every i, occurrence in occurrences { occurrence.scheduled == @carried_times()[i] }
    invariant every later in @carried_after(occurrences.size) {
      later > end_of(occurrences, @last_read())
    }

    invariant every time: Moment {
      times_read(occurrences, time) == @carried_times()[..occurrences.size].count_of(time)
    }

    invariant every time: Moment {
      if time >= end_of(occurrences, @last_read()) {
        @latest_among(@carried_times()[..occurrences.size], time) == last_due
      }
    }

    proof later_times_delay_nothing(self, @carried_times(), occurrences.size + 1, scheduled)
    due = @due(scheduled, last_due)
    if due > now or occurrences.size >= at_most { return Batch { occurrences, next_due: due } }

    occurrences.push(Occurrence { scheduled, due })
    last_due = due
  }

  var after = @accounted_until()
  loop {
    decreases at_most - occurrences.size
    invariant last_due == (occurrences.last()?.due else @last_due)
    invariant after == @accounted_after(occurrences) and occurrences.size >= @carried_times().size

    // The occurrences that have been read, and those still ahead, make up the whole schedule.
    invariant every time: Moment {
      times_read(occurrences, time) + times_ahead(next, after, time) == @times_unread(next, time)
    }

    invariant every time: Moment {
      if time >= after {
        @due_time(next, time) == @latest_due(next, after, last_due, time)
      }
    }

    scheduled = next(after) else return Batch { occurrences, next_due: none }
    if scheduled <= after { fail BadSchedule { after, answer: scheduled } }

    due = @due(scheduled, last_due)
    if due > now or occurrences.size >= at_most { return Batch { occurrences, next_due: due } }

    occurrences.push(Occurrence { scheduled, due })
    after = scheduled
    last_due = due
  }
}

fn Controller.time_out(edit self, overdue: [Alarm], now: Moment) -> List<Decision> {
  proved require is_ascending(overdue)
  proved require every alarm in overdue {
    @ledger.deadlines.time_of(alarm.id) == alarm.time and alarm.time <= now
  }

  claim identical(self, Controller {
    ..old self,
    ledger: @ledger,
    busy: @busy,
    lost_runs: @lost_runs,
  })

  claim @last_read() == old @last_read() and identical(@ledger.waiting, old @ledger.waiting)
  claim result.size == overdue.size and losses(result).timed_out == result.size
  claim every decision in result {
    decision is :timed_out(_, _, _) and decision.scheduled() <= @last_read()
  }

  claim every alarm in overdue { time_outs_of(result, alarm.id) > 0 }
  claim every alarm in overdue { @ledger.deadlines.time_of(alarm.id) is none }
  claim @follows_decisions(result, old self, now) and @has_forgiven(old self, result.size)
  claim @running_count() == old @running_count() - result.size
  claim @places_taken() == old @places_taken() - losses(result).given_up
  claim @lost_count() == old @lost_count() + result.size - losses(result).given_up
  claim every id: Moment {
    if @ledger.deadlines.time_of(id) is some(time) {
      (old self).ledger.deadlines.time_of(id) == time
    }
  }

  var decisions = List<Decision>()
  for done, alarm in overdue {
    invariant identical(self, Controller {
      ..old self,
      ledger: @ledger,
      busy: @busy,
      lost_runs: @lost_runs,
    })

    invariant decisions.size == done and losses(decisions).timed_out == done
    invariant @places_taken() - @lost_count() == old @places_taken() - old @lost_count() - done
    invariant every time: Moment {
      @was_busy(time) == ((old self).was_busy(time) and not (old self).forgives(done))
    }

    invariant every i in done..overdue.size {
      @ledger.deadlines.time_of(overdue[i].id) == overdue[i].time
    }

    invariant every earlier in overdue[..done] {
      time_outs_of(decisions, earlier.id) > 0 and @ledger.deadlines.time_of(earlier.id) is none
    }

    invariant every id: Moment {
      @stage(id) == after_decisions((old self).stage(id), id, decisions, @policy, now)
    }

    run = @ledger.running.get(alarm.id) else panic("only a running attempt has a deadline")
    outcome = @lose_attempt(run, @retry_due(run, now))
    decisions.push(:timed_out(run.scheduled, run.attempt, outcome))
  }

  decisions
}

fn Controller.enter_all(edit self, occurrences: [Occurrence], now: Moment) -> List<Decision> {
  proved require are_in_order(occurrences, @last_read())
  proved require every scheduled in @carried_times() {
    scheduled > end_of(occurrences, @last_read())
  }

  proved require @is_up_to_date(now) and every occurrence in occurrences { occurrence.due <= now }
  claim identical(self, Controller { ..old self, ledger: @ledger, last_due: @last_due })
  claim @has_same_attempts(old self)
  claim @last_read() == end_of(occurrences, old @last_read())
  claim @last_due == (occurrences.last()?.due else old @last_due)
  claim every decision in result { decision.scheduled() <= @last_read() }
  claim result.size <= occurrences.size and starts(result) == 0
  claim every decision in result {
    decision is :merged(_, _, _) | :skipped(_, _) and is_allowed(decision, @policy)
  }

  claim @keeps_queue_limit(old self) and old @queue_front() <= @queue_front()
  claim every time: Moment {
    times_reported(result, time) + @times_waiting(time)
      == (old self).times_waiting(time) + times_read(occurrences, time)
  }

  claim every time: Moment { @times_waiting(time) >= (old self).times_waiting(time) }
  claim @accounts_for_merges(result, old self)
  claim every decision in result {
    any occurrence in occurrences { @has_true_cause(decision, occurrence, now) }
  }

  claim every occurrence in occurrences { @is_rightly_queued(occurrence, now) }

  var decisions = List<Decision>()
  for done, occurrence in occurrences {
    // Each occurrence so far has gone into either a decision or the queue.
    invariant every time: Moment {
      times_reported(decisions, time) + @times_waiting(time)
        == (old self).times_waiting(time) + times_read(occurrences[..done], time)
    }

    invariant every id: Moment {
      @extras_waiting(id) == (old self).extras_waiting(id) + merges_into(decisions, id)
    }

    invariant every decision in decisions {
      if decision is :merged(scheduled, _, into) { into < scheduled and @times_waiting(into) >= 1 }
    }

    invariant every decision in decisions {
      any earlier in occurrences[..done] { @has_true_cause(decision, earlier, now) }
    }

    invariant every earlier in occurrences[..done] {
      earlier.scheduled <= @last_read() and @is_rightly_queued(earlier, now)
    }

    if @enter(occurrence, now) is some(decision) { decisions.push(decision) }
  }

  decisions
}

// Accounts for the next occurrence. If it's left waiting, there's no decision yet.
fn Controller.enter(edit self, occurrence: Occurrence, now: Moment) -> Decision? {
  require occurrence.scheduled > @ledger.read_until
  proved require every scheduled in @carried_times() { scheduled > occurrence.scheduled }
  proved require @is_up_to_date(now) and occurrence.due <= now
  claim identical(self, Controller { ..old self, ledger: @ledger, last_due: occurrence.due })
  claim @has_same_attempts(old self)
  claim @last_read() == occurrence.scheduled
  claim @keeps_queue_limit(old self) and old @queue_front() <= @queue_front()
  claim if result is some(decision) {
    decision is :merged(_, _, _) | :skipped(_, _)
      and decision.scheduled() == occurrence.scheduled
      and is_allowed(decision, @policy)
  }

  claim every time: Moment {
    @times_waiting(time)
      == (old self).times_waiting(time) + Int(result is none and time == occurrence.scheduled)
  }

  claim every id: Moment {
    @extras_waiting(id)
      == (old self).extras_waiting(id) + Int(result is some(:merged(_, _, into)) and into == id)
  }

  claim if result is some(:merged(scheduled, _, into)) {
    into < scheduled and @times_waiting(into) >= 1
  }

  claim if result is some(decision) { @has_true_cause(decision, occurrence, now) }
  claim @is_rightly_queued(occurrence, now)
  claim every time: Moment {
    if time <= occurrence.scheduled { @waiting_before(time) == (old self).waiting_before(time) }
  }

  Occurrence { scheduled, due } = occurrence
  @last_due = due
  fate = @hindrance(scheduled, due, now).map(cause => @policy.fate(cause, @ledger.waiting.size))
  match fate else :queued {
    :queued => {
      @ledger.enqueue(scheduled)
      none
    }
    :merged(cause) => :merged(scheduled, cause, @ledger.merge(scheduled))
    :skipped(cause) => {
      @ledger.skip(scheduled)
      :skipped(scheduled, cause)
    }
  }
}

// What kept an occurrence from starting at `due`, if anything did.
fn Controller.hindrance(self, scheduled: Moment, due: Moment, now: Moment) -> Cause? {
  if @paused.was_on(due) { return :pause }
  if @busy.was_on(due) { return :overlap }
  expected_by = max(due, scheduled + (@former_jitter else 0s))
  if now - expected_by > @policy.grace { return :downtime }

  // The runs that are waiting have first claim on the free places.
  if @ledger.unfinished() + @ledger.waiting.size >= @policy.max_running { return :overlap }
  none
}

// Starts the retries that may start, and then the new runs.
fn Controller.start_all(edit self, now: Moment, at_most: Int) -> List<Decision> {
  proved require at_most >= 0
  claim identical(self, Controller { ..old self, ledger: @ledger })
  claim @last_read() == old @last_read()
  claim every decision in result {
    decision is :started(_) | :retried(_) and decision.scheduled() <= @last_read()
  }

  claim result.size <= at_most and starts(result) + retries(result) == result.size
  claim losses(result) == Losses {}
  claim @counts_places(result, old self) and @follows_decisions(result, old self, now)
  claim @waiting_count() == old @waiting_count() - starts(result)
  claim old @queue_front() <= @queue_front()
  claim starts_in_order(result, old @queue_front(), @queue_front())
  claim if result.size > 0 { not @is_paused() and @running_count() <= @policy.max_running }
  claim if starts(result) > 0 { @places_taken() <= @policy.max_running }
  claim if result.size == 0 {
    @has_same_attempts(old self) and (at_most == 0 or not (@can_start() or @can_retry_at(now)))
  }

  claim @moves_from_queue(result, old self)

  retried = @start_retries(now, at_most)
  spec between = self
  started = @start_runs(now, at_most - retried.size)
  proof follows_on(old self, between, self, retried, started, now)
  retried + started
}

fn Controller.start_retries(edit self, now: Moment, at_most: Int) -> List<Decision> {
  claim identical(self, Controller { ..old self, ledger: @ledger })
  claim @last_read() == old @last_read() and identical(@ledger.waiting, old @ledger.waiting)
  claim result.size <= max(at_most, 0)
  claim every decision in result { decision is :retried(run) and run.scheduled <= @last_read() }

  claim @running_count() == old @running_count() + result.size
    and @places_taken() == old @places_taken()
  claim @follows_decisions(result, old self, now)
  claim if result.size > 0 { not @is_paused() and @running_count() <= @policy.max_running }
  claim if result.size == 0 {
    identical(self, old self) and (at_most <= 0 or not @can_retry_at(now))
  }

  due = @ledger.retry_times.due(now, min(at_most, @room_for_retries()))
  var decisions = List<Decision>()
  for done, alarm in due {
    invariant identical(self, Controller { ..old self, ledger: @ledger })
    invariant decisions.size == done and (done > 0 or identical(self, old self))
    invariant every i in done..due.size { @ledger.retry_times.time_of(due[i].id) == due[i].time }
    invariant every id: Moment {
      @stage(id) == after_decisions((old self).stage(id), id, decisions, @policy, now)
    }

    decisions.push(:retried(@ledger.retry(alarm.id, @policy.deadline(now))))
  }

  decisions
}

fn Controller.start_runs(edit self, now: Moment, at_most: Int) -> List<Decision> {
  claim identical(self, Controller { ..old self, ledger: @ledger })
  claim @last_read() == old @last_read()
  claim every decision in result { decision.scheduled() <= @last_read() }
  claim result.size <= max(at_most, 0) and every decision in result { decision is :started(_) }
  claim @running_count() == old @running_count() + result.size
  claim @places_taken() == old @places_taken() + result.size
  claim @waiting_count() == old @waiting_count() - result.size
  claim old @queue_front() <= @queue_front()
  claim starts_in_order(result, old @queue_front(), @queue_front())
  claim result.size >= at_most or not @can_start()
  claim if result.size > 0 { not @is_paused() and @places_taken() <= @policy.max_running }
  claim if result.size == 0 { identical(self, old self) }
  claim @moves_from_queue(result, old self) and @follows_decisions(result, old self, now)

  var decisions = List<Decision>()
  while @can_start() and decisions.size < at_most {
    decreases at_most - decisions.size
    invariant identical(self, Controller { ..old self, ledger: @ledger })
    invariant decisions.size > 0 or identical(self, old self)
    invariant every time: Moment {
      times_reported(decisions, time) + @times_waiting(time) == (old self).times_waiting(time)
    }

    invariant every id: Moment {
      times_started(decisions, id) + @times_waiting(id) == (old self).times_waiting(id)
    }

    invariant every id: Moment {
      extras_started(decisions, id) + @extras_waiting(id) == (old self).extras_waiting(id)
    }

    invariant every time: Moment {
      @runs_ahead(decisions, time) == (old self).waiting_before(time)
    }

    invariant every id: Moment {
      @stage(id) == after_decisions((old self).stage(id), id, decisions, @policy, now)
    }

    decisions.push(:started(@ledger.start(@policy.deadline(now))))
  }

  decisions
}

// When a tick that has read the backlog asks for the next.
fn Controller.wake(self, next_due: Moment?, now: Moment) -> Wake {
  claim if @ledger.deadlines.earliest() is some(deadline) and deadline <= now { result is :now }
  claim if result is not :now { not @can_start() and @sleeps_until(result, next_due, now) }
  claim if result is :now {
    @can_start() or any time: Moment { time <= now and (next_due == time or @has_alarm_at(time)) }
  }

  if @can_start() { return :now }
  next_retry = if @room_for_retries() > 0 { @ledger.retry_times.earliest() } else { none }
  time = sooner(next_due, sooner(@ledger.deadlines.earliest(), next_retry)) else return :idle
  if time <= now { :now } else { :at(time) }
}

fn Controller.running_attempt(self, scheduled: Moment, attempt: Int) -> Run fails NotRunning {
  if @ledger.running.get(scheduled) is some(run) and run.attempt == attempt { return run }
  fail NotRunning { scheduled, attempt }
}

fn Controller.retry_due(self, failed: Run, now: Moment) -> Due {
  claim result == :at(retry_time(@policy, failed.attempt, now))

  :at(now + @policy.wait_after(failed.attempt))
}

// Ends a running attempt, and has a retry wait until `due` if the policy allows one.
fn Controller.fail_attempt(edit self, run: Run, due: Due) -> AfterFailure {
  require @ledger.running.get(run.scheduled) == run
  claim @has_ended_only(run.scheduled, old self) and identical(@ledger.waiting, old @ledger.waiting)
  claim @stage(run.scheduled)
    == after_failure((old self).stage(run.scheduled), result, @policy, due)
  claim identical(self, Controller { ..old self, ledger: @ledger })

  if run.attempt >= @policy.max_attempts {
    @ledger.stop(run.scheduled, retry_at: none)
    return :given_up
  }

  @ledger.stop(run.scheduled, retry_at: due.time())
  :retry(due)
}

// Fails an attempt that was abandoned or timed out, and forgives the overlap that it caused.
fn Controller.lose_attempt(edit self, run: Run, due: Due) -> AfterFailure {
  require @ledger.running.get(run.scheduled) == run
  claim @has_ended_only(run.scheduled, old self) and identical(@ledger.waiting, old @ledger.waiting)
  claim @stage(run.scheduled)
    == after_failure((old self).stage(run.scheduled), result, @policy, due)
  claim identical(@paused, old @paused) and @has_forgiven(old self, 1)
  claim @lost_count() == old @lost_count() + Int(result is :retry(_))

  outcome = @fail_attempt(run, due)
  if outcome is :retry(_) { @lost_runs += 1 }

  // No attempt starts until all that's due has been read, so each lost one held a place whenever an
  // unread occurrence found the job busy, even if another call has ended that period since.
  if @ledger.unfinished() - @lost_runs < @policy.max_running { @busy = Timeline.new() }
  outcome
}

// Brings the history up to date with the present state.
fn Controller.record(edit self, now: Moment) {
  @paused.set(@is_paused(), now)
  @busy.set(@is_busy(), now)
}

fn Controller.is_busy(self) -> Bool { @ledger.unfinished() >= @policy.max_running }

fn Controller.has_overdue_attempt(self, now: Moment) -> Bool {
  @ledger.deadlines.earliest() is some(deadline) and deadline <= now
}

// A retry has its place already, but the limit may have been lowered since it took it.
fn Controller.room_for_retries(self) -> Int {
  if @is_paused() { 0 } else { @policy.max_running - @ledger.running.size }
}

fn Controller.can_start(self) -> Bool {
  not @ledger.waiting.is_empty() and not @is_paused() and not @is_busy()
}
