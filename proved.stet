// This file is only here for its proofs, and the package's users can't import it.

part proofs/lemmas, proofs/attempts

import ./jitter
import ./recurring {
  Cause, Controller, Decision, Policy, Run, Stage, WaitingOutJitter, after_decision,
  after_decisions, extras, extras_started, merges_into, nothing_is_carried_before, starts,
  starts_in_order, is_about_occurrence, losses, times_ahead, times_reported, times_started,
}

// Everything that a user can do. Each call has its own time, so the clock may move in any way.
pub type Call =
  | tick(now: Moment)
  | finish(scheduled: Moment, now: Moment, attempt: Int)
  | report_failure(scheduled: Moment, now: Moment, attempt: Int)
  | abandon(scheduled: Moment, attempt: Int)
  | pause(now: Moment)
  | resume(now: Moment)
  | set_policy(policy: Policy, now: Moment)
  | change_schedule(now: Moment)

pub data Outcome { job: Controller, decisions: List<Decision> }

// Makes one call, and returns any decisions. The caller carries on if it fails. A run that a report
// ends, as finished or given up, is added to `ended`.
fn make_call<E>(
  edit job: Controller,
  edit ended: List<Moment>,
  call: Call,
  next: fn(Moment) -> Moment? fails E,
) -> List<Decision> {
  match call {
    :tick(now) => {
      tick = job.tick(now, next) catch _ { return [] }
      return tick.decisions
    }
    :finish(scheduled, now, attempt) => {
      job.finish(scheduled, now, attempt) catch _ { return [] }
      ended.push(scheduled)
    }
    :report_failure(scheduled, now, attempt) => {
      outcome = job.report_failure(scheduled, now, attempt) catch _ { return [] }
      if outcome is :given_up { ended.push(scheduled) }
    }
    :abandon(scheduled, attempt) => {
      outcome = job.abandon(scheduled, attempt) catch _ { return [] }
      if outcome is :given_up { ended.push(scheduled) }
    }
    :pause(now) => job.pause(now)
    :resume(now) => job.resume(now)
    :set_policy(changed, now) => job.set_policy(changed, now)
    :change_schedule(now) => job.change_schedule(now, from: next) catch _ {}
  }

  []
}

// Makes the calls on a new controller that keeps one schedule, and collects all of its decisions.
fn replay<E>(
  name: Str,
  start: Moment,
  policy: Policy,
  seed: u64,
  calls: [Call],
  next: fn(Moment) -> Moment? fails E,
) -> Outcome {
  proved require keeps_schedule(calls)

  // Each occurrence up to `accounted_until` is in the queue or was reported, exactly once. No other
  // time is.
  claim every time: Moment {
    times_reported(result.decisions, time) + result.job.times_waiting(time)
      == if time <= result.job.accounted_until() { times_ahead(next, start, time) } else { 0 }
  }

  // So no time is in two decisions, whatever the schedule means.
  claim every time: Moment { times_reported(result.decisions, time) <= 1 }

  var job = Controller.new(name, after: start, policy: policy, seed: seed)
  var decisions = List<Decision>(), ended = List<Moment>()
  for call in calls {
    invariant every time: Moment {
      times_reported(decisions, time) + job.times_pending(next, time)
        == times_ahead(next, start, time)
    }

    invariant every time: Moment {
      if time > job.accounted_until() { times_reported(decisions, time) == 0 }
    }

    invariant every time: Moment { job.times_carried(time) == 0 }

    decisions += make_call(edit job, edit ended, call, next)
  }

  Outcome { job, decisions }
}

spec fn keeps_schedule(calls: [Call]) -> Bool {
  every call in calls { call is not :change_schedule(_) }
}

pub type Answer = occurrence(Moment) | failure
pub data ScheduleFailed {}

// Claims are only proved for the closures that are passed. Those here look up their answers in any
// table, so they can stand for any schedule, even one that ends, fails or doesn't move forward.
fn look_up(answers: Map<Moment, Answer>, after: Moment) -> Moment? {
  match try answers.get(after) {
    :occurrence(scheduled) => scheduled
    :failure => fail ScheduleFailed {}
  }
}

pub fn replay_any_schedule(
  name: Str,
  start: Moment,
  policy: Policy,
  seed: u64,
  calls: [Call],
  answers: Map<Moment, Answer>,
) -> Outcome {
  proved require keeps_schedule(calls)

  replay(name, start, policy, seed, calls, after => look_up(answers, after))
}

// A call, and the schedule at that time.
pub data Step { call: Call, answers: Map<Moment, Answer> }

fn take_step(edit job: Controller, edit ended: List<Moment>, step: Step) -> List<Decision> {
  // A time only comes to be reported, waiting or carried as `accounted_until` passes it.
  claim every time: Moment {
    times_reported(result, time) + job.times_waiting(time) + job.times_carried(time)
      <= (old job).times_waiting(time)
        + (old job).times_carried(time)
        + Int((old job).accounted_until() < time <= job.accounted_until())
  }

  make_call(edit job, edit ended, step.call, after => look_up(step.answers, after))
}

// These hold even if the schedule changes from one call to the next.
pub fn replay_changing_schedule(
  name: Str,
  start: Moment,
  policy: Policy,
  seed: u64,
  steps: [Step],
) -> Outcome {
  // No time is reported twice, or is both reported and waiting.
  claim every time: Moment {
    times_reported(result.decisions, time) + result.job.times_waiting(time) <= 1
  }

  // Nothing is waiting or reported until some tick has been given its jittered time, or a later
  // one.
  claim if keeps_jitter(policy, steps) {
    every time: Moment {
      if times_reported(result.decisions, time) + result.job.times_waiting(time) > 0 {
        has_reached(steps, time + jitter.delay(seed, name, time, policy.max_jitter))
      }
    }
  }

  // Runs start in the order that they were scheduled, and ahead of all that are still waiting.
  claim starts_in_order(result.decisions, start.micros() + 1, result.job.queue_front())

  // A run's count is one more than the occurrences that were ever reported as merged into it.
  claim every decision in result.decisions {
    if decision is :started(run) {
      run.count == 1 + merges_into(result.decisions, run.scheduled)
    }
  }

  claim every run in result.job.queue() {
    run.count == 1 + merges_into(result.decisions, run.scheduled)
  }

  // No merged occurrence is stranded: its run has started, or is still waiting.
  claim every id: Moment {
    if merges_into(result.decisions, id) > 0 {
      times_started(result.decisions, id) + result.job.times_waiting(id) == 1
    }
  }

  // The queue is never longer than the most generous of the policies allows.
  claim every limit: Int {
    if are_limited_to(limit, policy, steps) { result.job.waiting_count() <= limit }
  }

  var job = Controller.new(name, after: start, policy: policy, seed: seed)
  var decisions = List<Decision>(), ended = List<Moment>()
  for step in steps {
    invariant every time: Moment {
      times_reported(decisions, time) + job.times_waiting(time) + job.times_carried(time)
        <= Int(time <= job.accounted_until())
    }

    invariant every id: Moment {
      extras_started(decisions, id) + job.extras_waiting(id) == merges_into(decisions, id)
    }

    invariant if keeps_jitter(policy, steps) { job.policy.max_jitter == policy.max_jitter }
    invariant if keeps_jitter(policy, steps) {
      every time: Moment {
        if times_reported(decisions, time) + job.times_waiting(time) > 0 {
          has_reached(steps, time + job.jitter(time))
        }
      }
    }

    invariant start.micros() < job.queue_front()
    invariant every limit: Int {
      if are_limited_to(limit, policy, steps) {
        job.waiting_count() <= limit and is_limited_to(limit, job.policy)
      }
    }

    decisions += take_step(edit job, edit ended, step)
  }

  prove every id: Moment { has_true_count(job, decisions, id) } by {
    counts_follow(job, decisions, id)
  }

  Outcome { job, decisions }
}

spec fn keeps_jitter(first: Policy, steps: [Step]) -> Bool {
  every step in steps {
    if step.call is :set_policy(policy, _) { policy.max_jitter == first.max_jitter }
  }
}

spec fn has_reached(steps: [Step], time: Moment) -> Bool {
  any step in steps { step.call is :tick(now) and now >= time }
}

spec fn is_limited_to(limit: Int, policy: Policy) -> Bool {
  policy.max_waiting <= limit and policy.max_running <= limit
}

spec fn are_limited_to(limit: Int, first: Policy, steps: [Step]) -> Bool {
  is_limited_to(limit, first) and every step in steps {
    if step.call is :set_policy(policy, _) { is_limited_to(limit, policy) }
  }
}

// Changes any controller's schedule, and returns what's decided then and later.
// The steps may have any schedules, and make further changes.
fn replay_after_change<E>(
  edit job: Controller,
  now: Moment,
  from: fn(Moment) -> Moment? fails E,
  steps: [Step],
) -> List<Decision> {
  // Up to the time of the change, there's exactly what was waiting or unread before it.
  claim if succeeds {
    every time: Moment {
      if time <= now {
        times_reported(result, time) + job.times_waiting(time) + job.times_carried(time)
          == (old job).times_pending(from, time)
      }
    }
  }

  job.change_schedule(now, from)
  var decisions = List<Decision>(), ended = List<Moment>()
  for step in steps {
    invariant job.accounted_until() >= now

    decisions += take_step(edit job, edit ended, step)
  }

  decisions
}

// Changes any controller's schedule to `next`, and returns what's decided while it keeps to that.
fn follow_new_schedule<E>(
  edit job: Controller,
  now: Moment,
  from: Map<Moment, Answer>,
  calls: [Call],
  next: fn(Moment) -> Moment? fails E,
) -> List<Decision> {
  proved require keeps_schedule(calls)
  spec start = max(now, (old job).accounted_until())

  // The new schedule counts from the change. Each of its occurrences up to `accounted_until` is in
  // the queue or was reported, exactly once, and no other time after the change is.
  claim if succeeds {
    every time: Moment {
      if time > start {
        times_reported(result, time) + job.times_waiting(time)
          == if time <= job.accounted_until() { times_ahead(next, start, time) } else { 0 }
      }
    }
  }

  job.change_schedule(now, after => look_up(from, after))
  var decisions = List<Decision>(), ended = List<Moment>()
  for call in calls {
    invariant every time: Moment {
      if time > start {
        times_reported(decisions, time) + job.times_pending(next, time)
          == times_ahead(next, start, time)
      }
    }

    invariant every time: Moment {
      if time > job.accounted_until() { times_reported(decisions, time) == 0 }
    }

    invariant every time: Moment {
      if time > start { job.times_carried(time) == 0 }
    }

    decisions += make_call(edit job, edit ended, call, next)
  }

  decisions
}

pub fn change_any_schedule(
  edit job: Controller,
  now: Moment,
  from: Map<Moment, Answer>,
  steps: [Step],
) {
  _ = replay_after_change(edit job, now, after => look_up(from, after), steps)
}

pub fn follow_any_new_schedule(
  edit job: Controller,
  now: Moment,
  from: Map<Moment, Answer>,
  calls: [Call],
  answers: Map<Moment, Answer>,
) {
  proved require keeps_schedule(calls)

  _ = follow_new_schedule(edit job, now, from, calls, after => look_up(answers, after))
}

pub data History { job: Controller, decisions: List<Decision>, ended: List<Moment> }

// What becomes of the runs that start. `limit` is any number that no `max_attempts` is above.
pub fn replay_attempts(
  name: Str,
  start: Moment,
  policy: Policy,
  seed: u64,
  steps: [Step],
  limit: Int,
) -> History {
  proved require policy.max_attempts <= limit and every step in steps {
    if step.call is :set_policy(changed, _) { changed.max_attempts <= limit }
  }

  // A run that has started is running, is waiting for a retry, or has ended exactly once.
  claim every id: Moment {
    times_started(result.decisions, id) <= 1
      and Int(result.job.stage(id) is :running(_, _) | :retrying(_, _))
          + times_ended(result.decisions, result.ended, id)
        == times_started(result.decisions, id)
  }

  // No run is tried more often than the most generous of the policies allows.
  claim every id: Moment { attempts_of(result.decisions, id) <= limit }

  // The attempt that's running is the latest: its number is how many have been started.
  claim every id: Moment {
    if result.job.stage(id) is :running(run, _) { run.attempt == attempts_of(result.decisions, id) }
  }

  // A retry is of a run that has started, and has the same count.
  claim every decision in result.decisions {
    if decision is :retried(run) { was_started(result.decisions, run) }
  }

  var job = Controller.new(name, after: start, policy: policy, seed: seed)
  var decisions = List<Decision>(), ended = List<Moment>()
  for step in steps {
    invariant job.policy.max_attempts <= limit
    invariant every time: Moment {
      times_reported(decisions, time) + job.times_waiting(time) + job.times_carried(time)
        <= Int(time <= job.accounted_until())
    }

    invariant every id: Moment {
      fits(job.stage(id), id, decisions, ended.count_of(id), limit)
    }

    spec before = job
    spec ended_before = ended
    made = take_step(edit job, edit ended, step)
    prove every id: Moment { times_reported(decisions + made, id) <= 1 }
    prove every id: Moment {
      is_step(before, job, id, step.call, made, ended.count_of(id) - ended_before.count_of(id))
    }

    prove every id: Moment {
      fits(job.stage(id), id, decisions + made, ended.count_of(id), limit)
    } by {
      step_fits(
        before,
        job,
        id,
        step.call,
        decisions,
        made,
        ended_before.count_of(id),
        ended.count_of(id),
        limit,
      )
    }

    decisions += made
  }

  prove every decision in decisions {
    if decision is :retried(run) { was_started(decisions, run) }
  } by {
    prove fits(
      job.stage(decision.scheduled()),
      decision.scheduled(),
      decisions,
      ended.count_of(decision.scheduled()),
      limit,
    )
  }

  History { job, decisions, ended }
}

spec fn attempts_of(decisions: [Decision], id: Moment) -> Int {
  times_started(decisions, id)
    + decisions.count(decision => decision is :retried(run) and run.scheduled == id)
}

spec fn times_given_up(decisions: [Decision], id: Moment) -> Int {
  decisions.count(decision => decision is :timed_out(scheduled, _, :given_up) and scheduled == id)
}

spec fn times_ended(decisions: [Decision], ended: [Moment], id: Moment) -> Int {
  ended.count_of(id) + times_given_up(decisions, id)
}

spec fn was_started(decisions: [Decision], run: Run) -> Bool {
  decisions.has(:started(Run { ..run, attempt: 1 }))
}

// A tick never fails on a schedule that moves forward.
pub fn tick_on_sound_schedule(edit job: Controller, now: Moment, answers: Map<Moment, Moment>) {
  claim succeeds

  _ = job.tick(now, after => look_up_later(answers, after))
}

fn look_up_later(answers: Map<Moment, Moment>, after: Moment) -> Moment? {
  answer = try answers.get(after)
  if answer > after { answer } else { none }
}

fn change_after_tick(edit job: Controller, now: Moment, next: fn(Moment) -> Moment?) {
  if job.tick(now, next).wake is not :now {
    job.change_schedule(now, from: next) catch WaitingOutJitter(_) {}
  }
}

// Once a tick has caught up on such a schedule, a change at the same time never asks for another,
// so ticking until it stops asking comes to an end.
pub fn change_on_sound_schedule(edit job: Controller, now: Moment, answers: Map<Moment, Moment>) {
  claim succeeds

  change_after_tick(edit job, now, after => look_up_later(answers, after))
}

// A job that's free and not paused goes to sleep, and is woken within the grace period, with an
// occurrence due. Whatever its policy and its past, that occurrence gets a run, which starts at
// once unless there's more to do first. It's only left for the next tick if time-outs fill the
// batch. This knows nothing of causes, so it can't share their mistakes.
fn wake_on_time<E>(
  edit job: Controller,
  now: Moment,
  woken: Moment,
  next: fn(Moment) -> Moment? fails E,
) -> ProofOnly<Bool> {
  claim if succeeds { result }

  :at(told) = job.tick(now, next).wake else return proof_only(true)
  is_free =
    not job.is_paused() and job.running().size + job.retrying().size < job.policy.max_running
  is_on_time = told <= woken and woken - told <= job.policy.grace
  if not is_free or not is_on_time { return proof_only(true) }

  on_schedule = next(job.accounted_until()) catch _ { none }
  spec first = job.carried_times().first() else on_schedule
  spec asleep = job
  tick = job.tick(woken, next)
  spec lost = losses(tick.decisions)
  spec is_read = job.read_until() > asleep.read_until()
  proof if first is some(scheduled) {
    if asleep.carried_times().size > 0 { nothing_is_carried_before(asleep, scheduled) }

    due = max(scheduled + asleep.jitter(scheduled), asleep.last_due())
    prove asleep.next_due(next) == due and told <= due
    prove due <= woken or asleep.has_alarm_at(told)
    prove asleep.waiting_count() == 0 and scheduled > asleep.read_until()
    prove asleep.due_time(next, scheduled) == due
    prove asleep.times_pending(next, scheduled) == 1
    prove every cause: Cause { not asleep.is_cause(cause, scheduled, due, woken, 0, lost) }
    prove every time: Moment {
      if time < scheduled {
        times_reported(tick.decisions, time) + job.times_waiting(time) == 0
      }
    }

    first_gets_run(asleep, job, tick.decisions, scheduled, woken, next)
    prove if is_read { job.read_until() >= scheduled }
    prove if is_read { job.times_unread(next, scheduled) == 0 }

    // If it has been read, the lemma leaves it no fate but a run.
    prove if is_read {
      times_reported(tick.decisions, scheduled) + job.times_waiting(scheduled) == 1
    }
  }

  // If no occurrence is due, it was woken for a deadline or a retry.
  proof_only(
    if first is some(scheduled) {
      times_started(tick.decisions, scheduled) == 1
        or (tick.wake is :now and job.times_waiting(scheduled) == 1)
        or (tick.wake is :now and not is_read and lost.timed_out == job.policy.batch_size)
        or (max(scheduled + asleep.jitter(scheduled), asleep.last_due()) > woken
          and asleep.has_alarm_at(told))
    } else {
      asleep.has_alarm_at(told)
    }
  )
}

pub fn wake_on_any_schedule(
  edit job: Controller,
  now: Moment,
  woken: Moment,
  answers: Map<Moment, Answer>,
) {
  _ = wake_on_time(edit job, now, woken, after => look_up(answers, after))
}

pub proof fn restoring_gives_what_was_saved(job: Controller) {
  claim Controller.restore(job.save()) == job
}

pub proof fn jitter_ignores_the_rest_of_the_state(a: Controller, b: Controller, scheduled: Moment) {
  require a.seed == b.seed, a.job == b.job, a.policy.max_jitter == b.policy.max_jitter
  claim a.jitter(scheduled) == b.jitter(scheduled)
}
