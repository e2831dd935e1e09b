// Compares the controller with a slow model, which forgets nothing.

import random
import recurring { Cause, Controller, Decision, Overflow, Policy, Rule, Run, Tick }
import ./helpers { every_ten, minute }

type Few = Int where 1 <= it <= 3
type Minutes = Int where 0 <= it <= 40

// Rules are drawn from small ranges, so that a short test reaches each limit.
data Rules {
  on_pause: Rule,
  on_overlap: Rule,
  on_downtime: Rule,
  on_full_queue: Overflow,
  grace: Minutes,
  max_running: Few,
  max_waiting: Few,
  batch_size: Few,
}

fn Rules.policy(self, max_jitter: Minutes) -> Policy {
  Policy {
    on_pause: @on_pause,
    on_overlap: @on_overlap,
    on_downtime: @on_downtime,
    on_full_queue: @on_full_queue,
    grace: @grace * 1m,
    max_jitter: max_jitter * 1m,
    max_running: @max_running,
    max_waiting: @max_waiting,
    batch_size: @batch_size,
  }
}

type Call = nothing | restart | finish(Few) | abandon(Few) | pause | resume | set_policy(Rules)

// What follows a call. A single tick may leave a backlog half read for the next call to meet.
type Ticks = no_tick | one_tick | catch_up

// How far the clock moves before a call. It mostly goes forward.
type Shift = Int where -15 <= it <= 45

data Step { shift: Shift, call: Call, ticks: Ticks }

data State { since: Moment, is_paused: Bool, is_busy: Bool }

type Model {
  policy: Policy,

  // Each occurrence that's yet to be read, with the time that it's due.
  unread: List<(Moment, Moment)>,

  // A run is the list of its occurrences.
  waiting: List<List<Moment>> = [],
  running: List<List<Moment>> = [],
  is_paused: Bool = false,
  history: List<State> = [],
}

// The jitter is taken from the controller, since jitter.tests checks it.
fn Model.new(job: Controller, count: Size) -> Model {
  var unread = List<(Moment, Moment)>(), due = minute(0)
  for n in 1..=count {
    due = max(due, minute(10 * n) + job.jitter(minute(10 * n)))
    unread.push((minute(10 * n), due))
  }

  Model { policy: job.policy, unread }
}

fn Model.is_busy(self) -> Bool { @running.size >= @policy.max_running }

fn Model.remember(edit self, now: Moment) {
  @history.retain(state => state.since <= now)
  @history.push(State { since: now, is_paused: @is_paused, is_busy: @is_busy() })
}

fn Model.can_start(self) -> Bool { not @is_paused and not @is_busy() and @waiting.size > 0 }

// Reads at most `limit` occurrences, and makes at most `limit` decisions.
fn Model.tick(edit self, now: Moment, limit: Int) -> Tick {
  @remember(now)
  var decisions = List<Decision>(), entered = 0
  while @unread[0].1 <= now {
    if entered == limit { return Tick { decisions, wake: :now } }
    entered += 1
    (scheduled, due) = @unread.remove(0)
    var (cause, rule) = @rule_at(due, now) else {
      @waiting.push([scheduled])
      continue
    }

    if rule == :wait and @waiting.size >= @policy.max_waiting {
      cause = :full_queue
      rule = if @policy.on_full_queue == :skip { :skip } else { :merge }
    }

    if rule == :skip {
      decisions.push(:skipped(scheduled, cause))
    } else if rule == :merge and edit @waiting.last() is some(run) {
      run.push(scheduled)
      decisions.push(:merged(scheduled, cause, run[0]))
    } else {
      @waiting.push([scheduled])
    }
  }

  while @can_start() and decisions.size < limit {
    run = @waiting.remove(0)
    decisions.push(:started(summary(run)))
    @running.push(run)
  }

  @remember(now)
  Tick { decisions, wake: if @can_start() { :now } else { :at(@unread[0].1) } }
}

fn Model.rule_at(self, due: Moment, now: Moment) -> (Cause, Rule)? {
  if @history.last_where(state => state.since <= due) is some(state) {
    if state.is_paused { return (:pause, @policy.on_pause) }
    if state.is_busy { return (:overlap, @policy.on_overlap) }
  }

  if due + @policy.grace < now { return (:downtime, @policy.on_downtime) }
  if (@running + @waiting).size >= @policy.max_running { return (:overlap, @policy.on_overlap) }
  none
}

// The job is taken never to have been busy since it was last free.
fn Model.forgive_overlap(edit self) {
  for i in reverse 0..@history.size {
    if @is_busy() or not @history[i].is_busy { return }
    @history[i].is_busy = false
  }
}

fn summary(run: [Moment]) -> Run {
  Run { scheduled: run[0], latest: run[run.size - 1], count: run.size }
}

// Ticks until the controller stops asking to be called at once.
fn catch_up(edit job: Controller, now: Moment) -> Tick {
  var decisions = List<Decision>()
  loop {
    tick = job.tick(now, every_ten)
    expect tick.decisions.size <= job.policy.batch_size
    decisions.extend(tick.decisions)
    if tick.wake != :now { return Tick { decisions, wake: tick.wake } }
  }
}

fn compare(rules: Rules, seed: u64, max_jitter: Minutes, steps: [Step]) {
  var job = Controller.new("backup", after: minute(0), policy: rules.policy(max_jitter), seed: seed)
  var model = Model.new(job, 5 * steps.size + 1), now = minute(0)
  for step in steps {
    now += step.shift * 1m
    match step.call {
      :nothing => {}
      :restart => job = Controller.restore(job.save())
      :finish(n) => if n <= model.running.size {
        job.finish(model.running.remove(n - 1)[0], now)
        model.remember(now)
      }
      :abandon(n) => if n <= model.running.size {
        job.abandon(model.running.remove(n - 1)[0])
        model.forgive_overlap()
      }
      :pause | :resume => {
        model.is_paused = step.call is :pause
        if model.is_paused { job.pause(now) } else { job.resume(now) }
        model.remember(now)
      }
      :set_policy(changed) => {
        model.policy = changed.policy(max_jitter)
        job.set_policy(model.policy, now)
        model.remember(now)
      }
    }

    match step.ticks {
      :no_tick => {}
      :one_tick => expect job.tick(now, every_ten) == model.tick(now, model.policy.batch_size)

      // The model does this in one go, so the batch size mustn't change the decisions.
      :catch_up => expect catch_up(edit job, now) == model.tick(now, Int.max_value())
    }

    expect job.waiting() == model.waiting.map(run => summary(run))
    expect job.running() == model.running.map(run => summary(run))
    expect job.is_paused() == model.is_paused
  }
}

test "the controller agrees with the model, whatever the batch size" (
  rules: Rules,
  seed: u64,
  has_jitter: Bool,
  jitter: Minutes,
  steps: List<Step>,
) {
  compare(rules, seed, if has_jitter { jitter } else { 0 }, steps)
}

test "any two calls may come between the batches of one backlog" {
  rules = Rules {
    on_pause: :skip,
    on_overlap: each(Rule.all),
    on_downtime: :wait,
    on_full_queue: :merge,
    grace: 1,
    max_running: 1,
    max_waiting: 2,
    batch_size: 2,
  }

  // This leaves 40 to 100 unread. They fell during a run, and 50 and 60 during a pause too.
  backlog = [
    Step { shift: 10, call: :nothing, ticks: :catch_up },
    Step { shift: 35, call: :pause, ticks: :no_tick },
    Step { shift: 20, call: :resume, ticks: :no_tick },
    Step { shift: 35, call: :nothing, ticks: :one_tick },
  ]

  looser = Rules { ..rules, on_pause: :merge, max_running: 2, batch_size: 1 }
  var interruptions = List<Step>()
  for call in [Call.restart, :finish(1), :abandon(1), :pause, :resume, :set_policy(looser)] {
    for shift in [Shift(-15), 0, 15] { interruptions.push(Step { shift, call, ticks: :one_tick }) }
  }

  rest = Step { shift: 0, call: :resume, ticks: :catch_up }
  for first in interruptions {
    for second in interruptions { compare(rules, 0, 0, backlog + [first, second, rest]) }
  }
}

fn pick<T: Copy + Owned>(edit rng: random.Rng, choices: [T]) -> T {
  choices[rng.below(choices.size)]
}

fn any_rules(edit rng: random.Rng) -> Rules {
  Rules {
    on_pause: pick(edit rng, Rule.all),
    on_overlap: pick(edit rng, Rule.all),
    on_downtime: pick(edit rng, Rule.all),
    on_full_queue: pick(edit rng, Overflow.all),
    grace: pick(edit rng, [0, 1, 5, 40]),
    max_running: 1 + rng.below(3),
    max_waiting: 1 + rng.below(3),
    batch_size: 1 + rng.below(3),
  }
}

fn any_step(edit rng: random.Rng) -> Step {
  call: Call = match rng.below(12) {
    0 => :restart
    1..=3 => :finish(1 + rng.below(2))
    4 => :abandon(1 + rng.below(2))
    5 => :pause
    6 | 7 => :resume
    8 => :set_policy(any_rules(edit rng))
    else => :nothing
  }

  // These often land on an occurrence, or on the time of the call before.
  shift = pick(edit rng, [-15, -5, -1, 0, 0, 1, 1, 4, 5, 5, 10, 45])
  Step { shift, call, ticks: pick(edit rng, [Ticks.no_tick, :one_tick, :one_tick, :catch_up]) }
}

// Generated lists are mostly too short to fill a queue and then interrupt a backlog.
test "the controller agrees with the model over a long history" (seed: u64) {
  var rng = random.new(seed)
  rules = any_rules(edit rng)
  max_jitter = pick(edit rng, [0, 0, 5, 40])
  compare(rules, seed, max_jitter, List.filled_by(200, _ => any_step(edit rng)))
}
