// Compares the controller with a slow model, which has no batches and forgets nothing.

import recurring { Cause, Controller, Decision, Overflow, Policy, Rule, Run }
import ./helpers { every_ten, minute }

type Few = Int where 1 <= it <= 3
type Minutes = Int where 0 <= it <= 40

// Rules are drawn from small ranges, so that a short test reaches each limit.
data Rules {
  on_pause: Rule,
  on_overlap: Rule,
  on_downtime: Rule,
  on_full_queue: Overflow,
  grace: Minutes,
  max_running: Few,
  max_waiting: Few,
  batch_size: Few,
}

fn Rules.policy(self, max_jitter: Minutes) -> Policy {
  Policy {
    on_pause: @on_pause,
    on_overlap: @on_overlap,
    on_downtime: @on_downtime,
    on_full_queue: @on_full_queue,
    grace: @grace * 1m,
    max_jitter: max_jitter * 1m,
    max_running: @max_running,
    max_waiting: @max_waiting,
    batch_size: @batch_size,
  }
}

type Call = tick | restart | finish(Few) | abandon(Few) | pause | resume | set_policy(Rules)

// How far the clock moves before a call. It mostly goes forward.
type Shift = Int where -15 <= it <= 45

data State { since: Moment, is_paused: Bool, is_busy: Bool }

type Model {
  policy: Policy,

  // Each occurrence that's yet to be read, with the time that it's due.
  unread: List<(Moment, Moment)>,

  // A run is the list of its occurrences.
  waiting: List<List<Moment>> = [],
  running: List<List<Moment>> = [],
  is_paused: Bool = false,
  history: List<State> = [],
}

// The jitter is taken from the controller, since jitter.tests checks it.
fn Model.new(job: Controller, count: Size) -> Model {
  var unread = List<(Moment, Moment)>(), due = minute(0)
  for n in 1..=count {
    due = max(due, minute(10 * n) + job.jitter(minute(10 * n)))
    unread.push((minute(10 * n), due))
  }

  Model { policy: job.policy, unread }
}

fn Model.is_busy(self) -> Bool { @running.size >= @policy.max_running }

fn Model.remember(edit self, now: Moment) {
  @history.retain(state => state.since <= now)
  @history.push(State { since: now, is_paused: @is_paused, is_busy: @is_busy() })
}

fn Model.tick(edit self, now: Moment) -> List<Decision> {
  @remember(now)
  var decisions = List<Decision>()
  while @unread[0].1 <= now {
    (scheduled, due) = @unread.remove(0)
    var (cause, rule) = @rule_at(due, now) else {
      @waiting.push([scheduled])
      continue
    }

    if rule == :wait and @waiting.size >= @policy.max_waiting {
      cause = :full_queue
      rule = if @policy.on_full_queue == :skip { :skip } else { :merge }
    }

    if rule == :skip {
      decisions.push(:skipped(scheduled, cause))
    } else if rule == :merge and edit @waiting.last() is some(run) {
      run.push(scheduled)
      decisions.push(:merged(scheduled, cause, run[0]))
    } else {
      @waiting.push([scheduled])
    }
  }

  while not @is_paused and not @is_busy() and @waiting.size > 0 {
    run = @waiting.remove(0)
    decisions.push(:started(summary(run)))
    @running.push(run)
  }

  decisions
}

fn Model.rule_at(self, due: Moment, now: Moment) -> (Cause, Rule)? {
  if @history.last_where(state => state.since <= due) is some(state) {
    if state.is_paused { return (:pause, @policy.on_pause) }
    if state.is_busy { return (:overlap, @policy.on_overlap) }
  }

  if due + @policy.grace < now { return (:downtime, @policy.on_downtime) }
  if (@running + @waiting).size >= @policy.max_running { return (:overlap, @policy.on_overlap) }
  none
}

// The job is taken never to have been busy since it was last free.
fn Model.forgive_overlap(edit self) {
  for i in reverse 0..@history.size {
    if @is_busy() or not @history[i].is_busy { return }
    @history[i].is_busy = false
  }
}

fn summary(run: [Moment]) -> Run {
  Run { scheduled: run[0], latest: run[run.size - 1], count: run.size }
}

// Ticks until the controller stops asking to be called at once.
fn settle(edit job: Controller, now: Moment, next_due: Moment) -> List<Decision> {
  var decisions = List<Decision>()
  loop {
    tick = job.tick(now, every_ten)
    expect tick.decisions.size <= job.policy.batch_size
    decisions.extend(tick.decisions)
    if tick.wake != :now {
      expect tick.wake == :at(next_due)
      return decisions
    }
  }
}

test "the controller agrees with the model, whatever the batch size" (
  rules: Rules,
  seed: u64,
  has_jitter: Bool,
  jitter: Minutes,
  steps: List<(Shift, Call, Bool)>,
) {
  max_jitter: Minutes = if has_jitter { jitter } else { 0 }
  var job = Controller.new("backup", after: minute(0), policy: rules.policy(max_jitter), seed: seed)
  var model = Model.new(job, 5 * steps.size + 1), now = minute(0)
  for (shift, call, then_tick) in steps {
    now += shift * 1m
    match call {
      :tick => {}
      :restart => job = Controller.restore(job.save())
      :finish(n) => if n <= model.running.size {
        job.finish(model.running.remove(n - 1)[0], now)
        model.remember(now)
      }
      :abandon(n) => if n <= model.running.size {
        job.abandon(model.running.remove(n - 1)[0])
        model.forgive_overlap()
      }
      :pause | :resume => {
        model.is_paused = call is :pause
        if model.is_paused { job.pause(now) } else { job.resume(now) }
        model.remember(now)
      }
      :set_policy(changed) => {
        model.policy = changed.policy(max_jitter)
        job.set_policy(model.policy, now)
        model.remember(now)
      }
    }

    if call is :tick or then_tick {
      expected = model.tick(now)
      model.remember(now)
      expect settle(edit job, now, model.unread[0].1) == expected
    }

    expect job.waiting() == model.waiting.map(run => summary(run))
    expect job.running() == model.running.map(run => summary(run))
    expect job.is_paused() == model.is_paused
  }
}
