// The definitions that the claims in recurring.stet and steps/ are written in. None is ever run.

part of recurring

// 1 if following the schedule from `after` leads to `time`, and otherwise 0.
pub spec fn times_ahead<E>(
  next: fn(Moment) -> Moment? fails E,
  after: Moment,
  time: Moment,
) -> Int {
  decreases max((time - after).micros(), 0)
  claim 0 <= result <= 1
  claim if time <= after { result == 0 }

  answer = next(after) catch _ { none }
  first = answer else return 0
  if first <= after or first > time { return 0 }
  if first == time { 1 } else { times_ahead(next, first, time) }
}

// How many occurrences the schedule has after `after`, up to `until`.
pub spec fn count_ahead<E>(
  next: fn(Moment) -> Moment? fails E,
  after: Moment,
  until: Moment,
) -> Int {
  decreases max((until - after).micros(), 0)
  claim result >= 0

  answer = next(after) catch _ { none }
  first = answer else return 0
  if first <= after or first > until { 0 } else { 1 + count_ahead(next, first, until) }
}

// The latest occurrence that a tick has read. After a change, `accounted_until` may be later.
pub spec fn Controller.read_until(self) -> Moment { @ledger.read_until }

// The unread occurrences of schedules that have been replaced.
pub spec fn Controller.carried_times(self) -> [Moment] {
  if @handover is some(handover) { handover.carried.items() } else { [] }
}

pub spec fn Controller.times_carried(self, time: Moment) -> Int {
  claim result >= 0
  claim if time <= @read_until() or time > @accounted_until() { result == 0 }

  @carried_times().count_of(time)
}

// 1 if `time` is an occurrence that no tick has read, and otherwise 0.
pub spec fn Controller.times_unread<E>(
  self,
  next: fn(Moment) -> Moment? fails E,
  time: Moment,
) -> Int {
  @times_carried(time) + times_ahead(next, @accounted_until(), time)
}

// The same, but of the present schedule it only counts the occurrences up to `now`.
pub spec fn Controller.times_outstanding<E>(
  self,
  next: fn(Moment) -> Moment? fails E,
  time: Moment,
  now: Moment,
) -> Int {
  if time <= now { @times_unread(next, time) } else { @times_carried(time) }
}

pub spec fn Controller.next_unread<E>(self, next: fn(Moment) -> Moment? fails E) -> Moment? {
  answer = next(@accounted_until()) catch _ { none }
  @carried_times().first() else answer
}

// No unread occurrence is due before this, whatever the schedule or the jitter becomes.
pub spec fn Controller.last_due(self) -> Moment { @last_due }

// The longest `max_jitter` that has been replaced since a tick last caught up, or 0.
pub spec fn Controller.former_jitter(self) -> Duration { @former_jitter else 0s }

// Whether an unread occurrence is due at `now`.
pub spec fn Controller.has_backlog<E>(
  self,
  now: Moment,
  next: fn(Moment) -> Moment? fails E,
) -> Bool {
  @next_due(next) is some(due) and due <= now
}

// When the first unread occurrence is due.
pub spec fn Controller.next_due<E>(self, next: fn(Moment) -> Moment? fails E) -> Moment? {
  scheduled = try @next_unread(next)
  max(scheduled + @jitter(scheduled), @last_due())
}

// When the unread occurrence at `time` is due: once it and all before it have waited out their
// jitter.
pub spec fn Controller.due_time<E>(
  self,
  next: fn(Moment) -> Moment? fails E,
  time: Moment,
) -> Moment {
  @due_on_schedule(next, @accounted_until(), @carried_due(time), time)
}

// When the carried occurrences up to `time` have all waited out their jitter.
pub spec fn Controller.carried_due(self, time: Moment) -> Moment {
  @due_among(@carried_times(), time)
}

// The latest of `last_due` and the jittered times of those of `times` that are up to `time`.
pub spec fn Controller.due_among(self, times: [Moment], time: Moment) -> Moment {
  claim result >= @last_due()
  claim if times.all(scheduled => scheduled > time) { result == @last_due() }

  last = times.last() else return @last_due()
  before = @due_among(times[..times.size - 1], time)
  if last <= time { max(last + @jitter(last), before) } else { before }
}

// The latest of `floor` and the jittered times of the occurrences from `after` up to `time`.
pub spec fn Controller.due_on_schedule<E>(
  self,
  next: fn(Moment) -> Moment? fails E,
  after: Moment,
  floor: Moment,
  time: Moment,
) -> Moment {
  decreases max((time - after).micros(), 0)
  claim result >= floor
  claim if time <= after { result == floor }

  answer = next(after) catch _ { none }
  first = answer else return floor
  if first <= after or first > time { return floor }
  @due_on_schedule(next, first, max(first + @jitter(first), floor), time)
}

pub spec fn Controller.queue(self) -> [Run] { @ledger.waiting.items() }

pub spec fn Controller.times_waiting(self, time: Moment) -> Int {
  @queue().count(run => run.scheduled == time)
}

// How often an occurrence is yet to be reported, whether it's in the queue or still unread.
pub spec fn Controller.times_pending<E>(
  self,
  next: fn(Moment) -> Moment? fails E,
  time: Moment,
) -> Int {
  @times_waiting(time) + @times_unread(next, time)
}

pub spec fn Controller.waiting_count(self) -> Int { @ledger.waiting.size }

pub spec fn Controller.running_count(self) -> Int { @ledger.running.size }

pub spec fn Controller.is_running(self, scheduled: Moment) -> Bool {
  @ledger.running.has(scheduled)
}

// The runs that are running or waiting for a retry.
pub spec fn Controller.places_taken(self) -> Int { @running_count() + @ledger.retrying.size }

pub spec fn Controller.has_no_free_place(self) -> Bool { @places_taken() >= @policy.max_running }

// Where a run stands. It's `absent` before it starts and after it ends, and never `impossible`.
pub spec type Stage =
  | absent
  | running(run: Run, deadline: Moment?)
  | retrying(run: Run, due: Moment)
  | impossible

pub spec fn Controller.stage(self, id: Moment) -> Stage {
  if @ledger.running.get(id) is some(run) { return :running(run, @ledger.deadlines.time_of(id)) }
  run = @ledger.retrying.get(id) else return :absent
  if @ledger.retry_times.time_of(id) is some(due) { :retrying(run, due) } else { :impossible }
}

pub spec fn Controller.is_running_attempt(self, id: Moment, attempt: Int) -> Bool {
  @stage(id) is :running(run, _) and run.attempt == attempt
}

// The time of the retry of an attempt that fails at `now`. This mustn't call `wait_after`.
pub spec fn retry_time(policy: Policy, attempt: Int, now: Moment) -> Moment {
  opaque
  now
    + min(policy.first_wait.micros() * (1 << max(attempt - 1, 0)), policy.longest_wait.micros())
      * 1us
}

// The stage that follows a failure, if `outcome` is the right answer to it.
pub spec fn after_failure(stage: Stage, outcome: AfterFailure, policy: Policy, due: Due) -> Stage {
  :running(run, _) = stage else return :impossible
  if run.attempt >= policy.max_attempts {
    return if outcome is :given_up { :absent } else { :impossible }
  }

  if outcome != :retry(due) { return :impossible }
  :retrying(
    Run { ..run, attempt: run.attempt + 1 },
    if due is :at(time) { time } else { start_of_time },
  )
}

// The stage that follows a decision about a run, if a tick at `now` may make that decision.
pub spec fn after_decision(stage: Stage, decision: Decision, policy: Policy, now: Moment) -> Stage {
  deadline: Moment? = if policy.time_limit is some(limit) { now + limit } else { none }
  match decision {
    :started(run) if stage is :absent and run.attempt == 1 => :running(run, deadline)
    :retried(run) if stage is :retrying(failed, due) and run == failed and due <= now =>
      :running(run, deadline)
    :timed_out(_, attempt, outcome)
      if stage is :running(run, some(time)) and run.attempt == attempt and time <= now =>
        after_failure(stage, outcome, policy, :at(retry_time(policy, attempt, now)))
    :merged(_, _, _) | :skipped(_, _) => stage
    else => :impossible
  }
}

pub spec fn after_decisions(
  stage: Stage,
  id: Moment,
  decisions: [Decision],
  policy: Policy,
  now: Moment,
) -> Stage {
  last = decisions.last() else return stage
  before = after_decisions(stage, id, decisions[..decisions.size - 1], policy, now)
  if last.scheduled() == id { after_decision(before, last, policy, now) } else { before }
}

// Each decision was one that its run's stage allowed, and nothing else has changed any run's stage.
pub spec fn Controller.follows_decisions(
  self,
  decisions: [Decision],
  before: Controller,
  now: Moment,
) -> Bool {
  opaque
  every id: Moment {
    @stage(id) == after_decisions(before.stage(id), id, decisions, before.policy, now)
  }
}

// Whether a deadline falls at `time`, or a retry that could start then.
pub spec fn Controller.has_alarm_at(self, time: Moment) -> Bool {
  could_retry = not @is_paused() and @running_count() < @policy.max_running
  any id: Moment {
    @ledger.deadlines.time_of(id) == time
      or (could_retry and @ledger.retry_times.time_of(id) == time)
  }
}

// Whether `wake` is the earliest of those times and `next_due`, and is still to come.
pub spec fn Controller.sleeps_until(self, wake: Wake, next_due: Moment?, now: Moment) -> Bool {
  opaque
  is_earliest = every time: Moment {
    if next_due == time or @has_alarm_at(time) { wake is :at(told) and told <= time }
  }

  is_earliest and if wake is :at(told) { told > now and (next_due == told or @has_alarm_at(told)) }
}

// Each attempt whose deadline had come has timed out, unless time-outs filled the batch.
pub spec fn Controller.misses_no_deadline(self, decisions: [Decision], now: Moment) -> Bool {
  opaque
  losses(decisions).timed_out >= @policy.batch_size or every id: Moment {
    if @stage(id) is :running(_, some(deadline)) and deadline <= now {
      time_outs_of(decisions, id) > 0
    }
  }
}

// One attempt has ended. Other runs carry on, and so does a pause, and what's yet to run is
// untouched.
pub spec fn Controller.has_ended_only(self, scheduled: Moment, before: Controller) -> Bool {
  identical(self, Controller {
    ..before,
    ledger: @ledger,
    paused: @paused,
    busy: @busy,
    lost_runs: @lost_runs,
  })
    and @read_until() == before.read_until()
    and @queue() == before.queue()
    and @is_paused() == before.is_paused()
    and @stage(scheduled) is not :impossible
    and not @is_running(scheduled)
    and @running_count() == before.running_count() - 1
    and @places_taken() == before.places_taken() - Int(@stage(scheduled) is :absent)
    and every other: Moment { other == scheduled or @stage(other) == before.stage(other) }
}

// How many runs are waiting for the retry of an attempt that was lost since a tick last caught up.
pub spec fn Controller.lost_runs(self) -> Int { @lost_runs }

// Whether losing this many more attempts forgives the overlap: the other runs leave a place free.
pub spec fn Controller.forgives(self, lost: Int) -> Bool {
  lost > 0 and @places_taken() - @lost_runs() - lost < @policy.max_running
}

// How many attempts a tick has timed out, and how many of their runs it has given up.
pub spec data Losses { timed_out: Int = 0, given_up: Int = 0 }

pub spec fn losses(decisions: [Decision]) -> Losses {
  Losses {
    timed_out: decisions.count(decision => decision is :timed_out(_, _, _)),
    given_up: decisions.count(decision => decision is :timed_out(_, _, :given_up)),
  }
}

// What the controller remembers about a time. The next two definitions say how calls change that.
pub spec fn Controller.was_paused(self, time: Moment) -> Bool { @paused.was_on(time) }
pub spec fn Controller.was_busy(self, time: Moment) -> Bool { @busy.was_on(time) }

// The present state counts from `now` onward. The rest of the past is as it was, at every time when
// an occurrence could still be due, unless losing `lost` attempts has forgiven the overlap.
pub spec fn Controller.has_recorded(self, now: Moment, before: Controller, lost: Int) -> Bool {
  every time: Moment {
    if time >= now {
      @was_paused(time) == @is_paused() and @was_busy(time) == @has_no_free_place()
    } else if time >= @last_due() {
      @was_paused(time) == before.was_paused(time)
        and @was_busy(time) == (before.was_busy(time) and not before.forgives(lost))
    }
  }
}

// If the lost attempts are forgiven, no unread occurrence counts as having found the job busy.
pub spec fn Controller.has_forgiven(self, before: Controller, lost: Int) -> Bool {
  every time: Moment {
    @was_paused(time) == before.was_paused(time)
      and @was_busy(time) == (before.was_busy(time) and not before.forgives(lost))
  }
}

// Each start, retry and time-out takes or leaves one place, or changes how it's held.
pub spec fn Controller.counts_places(self, decisions: [Decision], before: Controller) -> Bool {
  lost = losses(decisions)
  @running_count()
      == before.running_count() + starts(decisions) + retries(decisions) - lost.timed_out
    and @places_taken() == before.places_taken() + starts(decisions) - lost.given_up
}

pub spec fn is_about_occurrence(decision: Decision) -> Bool {
  decision is :started(_) | :merged(_, _, _) | :skipped(_, _)
}

pub spec fn times_reported(decisions: [Decision], time: Moment) -> Int {
  decisions.count(decision => is_about_occurrence(decision) and decision.scheduled() == time)
}

pub spec fn retries(decisions: [Decision]) -> Int {
  decisions.count(decision => decision is :retried(_))
}

pub spec fn time_outs_of(decisions: [Decision], id: Moment) -> Int {
  decisions.count(decision => decision is :timed_out(scheduled, _, _) and scheduled == id)
}

pub spec fn starts(decisions: [Decision]) -> Int {
  decisions.count(decision => decision is :started(_))
}

pub spec fn times_started(decisions: [Decision], id: Moment) -> Int {
  decisions.count(decision => decision is :started(run) and run.scheduled == id)
}

pub spec fn merges_into(decisions: [Decision], id: Moment) -> Int {
  decisions.count(decision => decision is :merged(_, _, into) and into == id)
}

// How many occurrences a run's count includes besides its own, if it's the run `id`.
pub spec fn extras(run: Run, id: Moment) -> Int {
  if run.scheduled == id { run.count - 1 } else { 0 }
}

pub spec fn Controller.extras_waiting(self, id: Moment) -> Int {
  @queue().sum(run => extras(run, id))
}

pub spec fn extras_started(decisions: [Decision], id: Moment) -> Int {
  decisions.sum(decision => if decision is :started(run) { extras(run, id) } else { 0 })
}

// In the tick that led from `before` to this state, an occurrence only moved from the schedule to
// the queue, or from either to a decision.
pub spec fn Controller.keeps_each_occurrence<E>(
  self,
  decisions: [Decision],
  before: Controller,
  next: fn(Moment) -> Moment? fails E,
) -> Bool {
  every time: Moment {
    times_reported(decisions, time) + @times_pending(next, time) == before.times_pending(next, time)
  }
}

// No decision is about a time after `read_until`. If that has moved, it's at an occurrence that was
// reported or is waiting.
pub spec fn Controller.agrees_with_read_until(
  self,
  decisions: [Decision],
  before: Controller,
) -> Bool {
  every decision in decisions { decision.scheduled() <= @read_until() }
    and if @read_until() > before.read_until() {
      times_reported(decisions, @read_until()) + @times_waiting(@read_until()) >= 1
    }
}

// Nothing has been added to the carried occurrences, and they only leave by being read.
pub spec fn Controller.carries_no_more(self, before: Controller) -> Bool {
  every time: Moment { @times_carried(time) <= before.times_carried(time) }
    and if @read_until() == before.read_until() { @carried_times() == before.carried_times() }
}

// Only time-outs come before an occurrence that's due.
pub spec fn Controller.reads_what_is_due<E>(
  self,
  decisions: [Decision],
  before: Controller,
  now: Moment,
  next: fn(Moment) -> Moment? fails E,
) -> Bool {
  if before.has_backlog(now, next) {
    @read_until() > before.read_until() or losses(decisions).timed_out == @policy.batch_size
  }
}

// If the next unread occurrence is the schedule's, it's later than all that's accounted for.
pub spec fn Controller.next_moves_forward<E>(self, next: fn(Moment) -> Moment? fails E) -> Bool {
  if @carried_times().size == 0 and @next_unread(next) is some(scheduled) {
    scheduled > @accounted_until()
  }
}

// No run or retry starts during a pause, with a backlog, or beyond `max_running` attempts.
pub spec fn Controller.starts_only_when_free<E>(
  self,
  decisions: [Decision],
  now: Moment,
  next: fn(Moment) -> Moment? fails E,
) -> Bool {
  if starts(decisions) + retries(decisions) > 0 {
    not @is_paused() and not @has_backlog(now, next) and @running_count() <= @policy.max_running
  }
}

// A `max_jitter` that was replaced counts until all that's due has been read, and no longer.
pub spec fn Controller.keeps_former_jitter_for_backlog<E>(
  self,
  before: Controller,
  now: Moment,
  next: fn(Moment) -> Moment? fails E,
) -> Bool {
  @former_jitter() == if @has_backlog(now, next) { before.former_jitter() } else { 0s }
}

// A lost run is left out of later forgiving until a tick has caught up, and no longer.
pub spec fn Controller.keeps_lost_runs_for_backlog<E>(
  self,
  tick: Tick,
  before: Controller,
  now: Moment,
  next: fn(Moment) -> Moment? fails E,
) -> Bool {
  lost = losses(tick.decisions)
  (@lost_runs() == 0 and not @has_backlog(now, next))
    or (tick.wake is :now and @lost_runs() == before.lost_runs() + lost.timed_out - lost.given_up)
}

pub spec fn Controller.has_no_run_to_start(self) -> Bool {
  @waiting_count() == 0 or @is_paused() or @has_no_free_place()
}

pub spec fn Controller.has_made_progress(self, decisions: [Decision], before: Controller) -> Bool {
  decisions.size > 0 or @read_until() > before.read_until()
}

// In the tick that led from `before` to this state, a run's count grew by one for each occurrence
// that's reported as merged into it, and in no other way. Each merge names an earlier run, which is
// waiting or starts in that tick.
pub spec fn Controller.accounts_for_merges(
  self,
  decisions: [Decision],
  before: Controller,
) -> Bool {
  opaque
  counts_agree = every id: Moment {
    extras_started(decisions, id) + @extras_waiting(id)
      == before.extras_waiting(id) + merges_into(decisions, id)
  }

  counts_agree and every decision in decisions {
    if decision is :merged(scheduled, _, into) {
      into < scheduled and @times_waiting(into) + times_started(decisions, into) >= 1
    }
  }
}

// Each occurrence that the tick read had reached its jittered time.
pub spec fn Controller.reads_nothing_early(
  self,
  decisions: [Decision],
  before: Controller,
  now: Moment,
) -> Bool {
  opaque
  every time: Moment {
    if time > before.read_until() and times_reported(decisions, time) + @times_waiting(time) > 0 {
      time + before.jitter(time) <= now
    }
  }
}

// The queue is within `max_waiting`, or is no longer than it was, or every run in it has a place.
pub spec fn Controller.keeps_queue_limit(self, before: Controller) -> Bool {
  @waiting_count() <= max(@policy.max_waiting, before.waiting_count())
    or @places_taken() + @waiting_count() <= @policy.max_running
}

// The earliest time that a run which hasn't started can be scheduled for, in microseconds.
pub spec fn Controller.queue_front(self) -> Int {
  if @ledger.waiting.is_empty() { return @read_until().micros() + 1 }
  @ledger.waiting[0].scheduled.micros()
}

// Each run that starts stands only for times in `from..until`, which are later than all of those
// that the runs before it stand for.
pub spec fn starts_in_order(decisions: [Decision], from: Int, until: Int) -> Bool {
  every i, decision in decisions {
    if decision is :started(run) {
      from <= run.scheduled.micros() and run.latest.micros() < until and every j in 0..i {
        if decisions[j] is :started(earlier) { earlier.latest < run.scheduled }
      }
    }
  }
}

// Whether the policy asks for this, for the cause that the decision gives.
pub spec fn is_allowed(decision: Decision, policy: Policy) -> Bool {
  match decision {
    :started(_) | :retried(_) | :timed_out(_, _, _) => true
    :merged(_, :pause, _) => policy.on_pause == :merge
    :merged(_, :overlap, _) => policy.on_overlap == :merge
    :merged(_, :downtime, _) => policy.on_downtime == :merge
    :merged(_, :full_queue, _) => policy.on_full_queue == :merge
    :skipped(_, :pause) => policy.on_pause == :skip
    :skipped(_, :overlap) => policy.on_overlap == :skip
    :skipped(_, :downtime) => policy.on_downtime == :skip
    :skipped(_, :full_queue) => policy.on_full_queue == :skip
  }
}

pub spec fn are_allowed(decisions: [Decision], policy: Policy) -> Bool {
  every decision in decisions { is_allowed(decision, policy) }
}

pub spec fn Decision.cause(self) -> Cause? {
  match self {
    :started(_) | :retried(_) | :timed_out(_, _, _) => none
    :merged(_, cause, _) | :skipped(_, cause) => cause
  }
}

// Whether `cause` is what holds up the occurrence at `time`, which was due at `due`, and is read at
// `now` with `ahead` runs in the queue, after the tick's time-outs. This follows the table in
// README.md, and mustn't call `hindrance` or `fate`, which it checks.
pub spec fn Controller.is_cause(
  self,
  cause: Cause,
  time: Moment,
  due: Moment,
  now: Moment,
  ahead: Int,
  lost: Losses,
) -> Bool {
  opaque
  was_paused = if due >= now { @is_paused() } else { @was_paused(due) }
  taken = @places_taken() - lost.given_up
  was_busy = if due >= now {
    taken >= @policy.max_running
  } else {
    @was_busy(due) and not @forgives(lost.timed_out)
  }

  is_late = now - due > @policy.grace and now - (time + @former_jitter()) > @policy.grace
  is_crowded_out = not is_late and taken + ahead >= @policy.max_running
  is_overlap = not was_paused and (was_busy or is_crowded_out)
  is_downtime = not was_paused and not was_busy and is_late
  match cause {
    :pause => was_paused
    :overlap => is_overlap
    :downtime => is_downtime
    :full_queue => ahead >= @policy.max_waiting
      and ((was_paused and @policy.on_pause == :wait)
        or (is_overlap and @policy.on_overlap == :wait)
        or (is_downtime and @policy.on_downtime == :wait))
  }
}

// Whether that occurrence is owed a run of its own: no rule that applies says to skip it, or to
// merge it when there's a run to merge it into.
pub spec fn Controller.is_owed_run(
  self,
  time: Moment,
  due: Moment,
  now: Moment,
  ahead: Int,
  lost: Losses,
) -> Bool {
  opaque
  every cause: Cause {
    if @is_cause(cause, time, due, now, ahead, lost) {
      not is_allowed(:skipped(due, cause), @policy)
        and (ahead == 0 or not is_allowed(:merged(due, cause, due), @policy))
    }
  }
}

// In the tick that led from `before` to this state, each merge and skip has the true cause.
pub spec fn Controller.gives_true_causes<E>(
  self,
  decisions: [Decision],
  before: Controller,
  now: Moment,
  next: fn(Moment) -> Moment? fails E,
) -> Bool {
  opaque
  every decision in decisions {
    time = decision.scheduled()
    if decision.cause() is some(cause) {
      before.is_cause(
        cause,
        time,
        before.due_time(next, time),
        now,
        @runs_ahead(decisions, time),
        losses(decisions),
      )
    }
  }
}

// In that tick, each occurrence that got a run of its own was owed one.
pub spec fn Controller.queues_only_owed_runs<E>(
  self,
  decisions: [Decision],
  before: Controller,
  now: Moment,
  next: fn(Moment) -> Moment? fails E,
) -> Bool {
  opaque
  every time: Moment {
    if time > before.read_until() and times_started(decisions, time) + @times_waiting(time) > 0 {
      before.is_owed_run(
        time,
        before.due_time(next, time),
        now,
        @runs_ahead(decisions, time),
        losses(decisions),
      )
    }
  }
}

// How many runs that are scheduled before `time` are waiting, or are started by `decisions`.
pub spec fn Controller.runs_ahead(self, decisions: [Decision], time: Moment) -> Int {
  @waiting_before(time) + started_before(decisions, time)
}

pub spec fn Controller.waiting_before(self, time: Moment) -> Int {
  @queue().count(run => run.scheduled < time)
}

pub spec fn started_before(decisions: [Decision], time: Moment) -> Int {
  decisions.count(decision => decision is :started(run) and run.scheduled < time)
}

spec fn Controller.has_same_attempts(self, other: Controller) -> Bool {
  identical(@ledger.running, other.ledger.running)
    and identical(@ledger.retrying, other.ledger.retrying)
    and @ledger.deadlines == other.ledger.deadlines
    and @ledger.retry_times == other.ledger.retry_times
}

spec fn Controller.can_retry_at(self, now: Moment) -> Bool {
  @room_for_retries() > 0
    and any id: Moment { @ledger.retry_times.time_of(id) is some(due) and due <= now }
}

// The runs that have left the queue are just those that `decisions` start, as they were.
spec fn Controller.moves_from_queue(self, decisions: [Decision], before: Controller) -> Bool {
  every time: Moment {
    times_reported(decisions, time) + @times_waiting(time) == before.times_waiting(time)
  }
    and every id: Moment {
      times_started(decisions, id) + @times_waiting(id) == before.times_waiting(id)
    }
    and every id: Moment {
      extras_started(decisions, id) + @extras_waiting(id) == before.extras_waiting(id)
    }
    and every time: Moment { @runs_ahead(decisions, time) == before.waiting_before(time) }
}

spec fn Controller.is_up_to_date(self, now: Moment) -> Bool {
  @was_paused(now) == @is_paused() and @was_busy(now) == @has_no_free_place()
}

spec fn Controller.has_true_cause(
  self,
  decision: Decision,
  occurrence: Occurrence,
  now: Moment,
) -> Bool {
  decision.scheduled() == occurrence.scheduled
    and decision.cause() is some(cause)
    and @is_cause(
      cause,
      occurrence.scheduled,
      occurrence.due,
      now,
      @waiting_before(occurrence.scheduled),
      Losses {},
    )
}

spec fn Controller.is_rightly_queued(self, occurrence: Occurrence, now: Moment) -> Bool {
  @times_waiting(occurrence.scheduled) == 0
    or @is_owed_run(
      occurrence.scheduled,
      occurrence.due,
      now,
      @waiting_before(occurrence.scheduled),
      Losses {},
    )
}

// The carried occurrences that are left once the first `count` unread ones have been read.
spec fn Controller.carried_after(self, count: Int) -> [Moment] {
  @carried_times()[min(max(count, 0), @carried_times().size)..]
}

// Where the present schedule is followed from, once these have been read.
spec fn Controller.accounted_after(self, occurrences: [Occurrence]) -> Moment {
  max(@accounted_until(), end_of(occurrences, @read_until()))
}

spec fn Controller.next_after<E>(
  self,
  occurrences: [Occurrence],
  next: fn(Moment) -> Moment? fails E,
) -> Moment? {
  answer = next(@accounted_after(occurrences)) catch _ { none }
  @carried_after(occurrences.size).first() else answer
}

spec fn times_read(occurrences: [Occurrence], time: Moment) -> Int {
  occurrences.count(occurrence => occurrence.scheduled == time)
}

spec fn end_of(occurrences: [Occurrence], after: Moment) -> Moment {
  occurrences.last()?.scheduled else after
}

spec fn are_in_order(occurrences: [Occurrence], after: Moment) -> Bool {
  end_of(occurrences, after) >= after and every i, occurrence in occurrences {
    end_of(occurrences[..i], after) < occurrence.scheduled <= end_of(occurrences, after)
  }
}
