// Compares the controller with a slow model, which forgets nothing.

import random
import recurring {
  AfterFailure, Cause, Controller, Decision, Due, NotCaughtUp, NotRunning, Overflow, Policy, Retry,
  Rule, Run, Tick, WaitingOutJitter,
}
import ./helpers { minute }

type Few = Int where 1 <= it <= 3
type Attempts = Int where 1 <= it <= 4
type Minutes = Int where 0 <= it <= 40
type Limit = Int where 1 <= it <= 40

// Rules are drawn from small ranges, so that a short test reaches each limit.
pub data Rules {
  on_pause: Rule,
  on_overlap: Rule,
  on_downtime: Rule,
  on_full_queue: Overflow,
  grace: Minutes,
  max_jitter: Minutes?,
  max_running: Few,
  max_waiting: Few,
  batch_size: Few,
  max_attempts: Attempts,
  first_wait: Minutes,
  longest_wait: Minutes,
  time_limit: Limit?,
}

pub fn Rules.policy(self) -> Policy {
  Policy {
    on_pause: @on_pause,
    on_overlap: @on_overlap,
    on_downtime: @on_downtime,
    on_full_queue: @on_full_queue,
    grace: @grace * 1m,
    max_jitter: (@max_jitter else 0) * 1m,
    max_running: @max_running,
    max_waiting: @max_waiting,
    batch_size: @batch_size,
    max_attempts: @max_attempts,
    first_wait: @first_wait * 1m,
    longest_wait: @longest_wait * 1m,
    time_limit: if @time_limit is some(limit) { limit * 1m } else { none },
  }
}

type Period = Int where 3 <= it <= 30

// Each multiple of `period` minutes, up to the minute `end` if there is one.
pub data Schedule { period: Period, end: u16? }

pub const every_ten = Schedule { period: 10, end: none }

pub fn Schedule.next(self, after: Moment) -> Moment? {
  scheduled = after.round_down(@period * 1m) + @period * 1m
  if @end is some(end) and scheduled > minute(end) { none } else { scheduled }
}

pub type Call =
  | nothing
  | restart
  | finish(Few)
  | abandon(Few)
  | report_failure(Few)
  | misreport(Few, Attempts)
  | pause
  | resume
  | set_policy(Rules)
  | set_schedule(Schedule)  // The controller isn't told.
  | change_schedule(Schedule)

// What follows a call. A single tick may leave a backlog half read for the next call to meet.
pub type Ticks = no_tick | one_tick | catch_up

// How far the clock moves before a call. It mostly goes forward.
type Shift = Int where -15 <= it <= 45

pub data Step { shift: Shift, call: Call, ticks: Ticks }

data State { since: Moment, is_paused: Bool, is_busy: Bool }

// A run that has started and hasn't ended. `attempts` is how many of those have started.
data Unfinished {
  occurrences: List<Moment>,
  attempts: Int,
  deadline: Moment?,
  retry_at: Due? = none,

  // Whether its attempt was lost, and no tick has caught up since.
  is_lost: Bool = false,
}

fn Unfinished.run(self) -> Run {
  Run {
    ..summary(@occurrences),
    attempt: if @retry_at is none { @attempts } else { @attempts + 1 },
  }
}

fn Unfinished.is_overdue(self, now: Moment) -> Bool { @deadline is some(time) and now >= time }

type Model {
  seed: u64,
  policy: Policy,
  schedule: Schedule,

  // The last occurrence that was read, and when it was due.
  last: (Moment, Moment) = (minute(0), minute(0)),

  // The time of each change of schedule, and each occurrence that was unread at one.
  changes: List<Moment> = [],
  kept: List<Moment> = [],

  // A run is the list of its occurrences.
  waiting: List<List<Moment>> = [],
  unfinished: List<Unfinished> = [],
  is_paused: Bool = false,
  history: List<State> = [],

  // Each `max_jitter` that has been replaced since a tick last caught up.
  old_windows: List<Duration> = [],
}

// The schedule never counts from before the start, an occurrence that was read, or a change.
fn Model.counts_from(self) -> Moment { max(@last.0, @changes.max() else minute(0)) }

fn Model.outstanding(self) -> List<Moment> { @kept.filter(scheduled => scheduled > @last.0) }

// The first occurrence that's yet to be read, and when it's due. Its jitter is taken from a
// controller that has done nothing, since jitter.tests checks the formula.
fn Model.unread(self) -> (Moment, Moment)? {
  scheduled = try (@outstanding().min() else @schedule.next(@counts_from()))
  fresh = Controller.new("backup", after: minute(0), policy: @policy, seed: @seed)
  (scheduled, max(scheduled + fresh.jitter(scheduled), @last.1))
}

fn Model.is_busy(self) -> Bool { @unfinished.size >= @policy.max_running }

fn Model.running(self) -> List<Run> {
  @unfinished.filter(entry => entry.retry_at is none).map(entry => entry.run())
}

fn Model.retrying(self) -> List<Retry> {
  @unfinished.filter_map(entry => Retry { run: entry.run(), due: try entry.retry_at })
}

fn Model.position(self, run: Run) -> Size {
  @unfinished.find_where(entry => entry.occurrences[0] == run.scheduled) else panic("no such run")
}

fn Model.retry_time(self, run: Run, now: Moment) -> Due {
  var wait: Duration = @policy.first_wait
  for _ in 1..run.attempt { wait += wait }
  :at(now + min(wait, @policy.longest_wait))
}

fn Model.count_failure(edit self, run: Run, due: Due) -> AfterFailure {
  at = @position(run)
  if run.attempt + 1 <= @policy.max_attempts {
    @unfinished[at].retry_at = due
    @unfinished[at].deadline = none
    return :retry(due)
  }

  _ = @unfinished.remove(at)
  :given_up
}

fn due_time(retry: Retry, now: Moment) -> Moment {
  if retry.due is :at(time) { time } else { now }
}

fn Model.can_retry(self) -> Bool { not @is_paused and @running().size < @policy.max_running }

fn Model.remember(edit self, now: Moment) {
  @history.retain(state => state.since <= now)
  @history.push(State { since: now, is_paused: @is_paused, is_busy: @is_busy() })
}

fn Model.can_start(self) -> Bool { not @is_paused and not @is_busy() and @waiting.size > 0 }

// Deals with at most `limit` time-outs and occurrences, and makes at most `limit` decisions.
fn Model.tick(edit self, now: Moment, limit: Int) -> Tick {
  @remember(now)
  var decisions = List<Decision>(), entered = 0
  for entry in copy @unfinished {
    if entry.is_overdue(now) and decisions.size < limit {
      run = entry.run()
      decisions.push(:timed_out(run.scheduled, run.attempt, @lose(run, @retry_time(run, now))))
      @remember(now)
    }
  }

  room = limit - decisions.size
  while @unread() is some((scheduled, due)) and due <= now {
    if entered == room { return Tick { decisions, wake: :now } }
    entered += 1
    @enter(scheduled, due, now, edit decisions)
  }

  @old_windows.clear()
  if @unfinished.any(entry => entry.is_overdue(now)) { return Tick { decisions, wake: :now } }
  deadline = @policy.time_limit.map(allowed => now + allowed)
  for edit entry in @unfinished { entry.is_lost = false }
  for retry in @retrying() {
    if due_time(retry, now) <= now and @can_retry() and decisions.size < limit {
      edit entry = @unfinished[@position(retry.run)]
      entry = Unfinished { occurrences: entry.occurrences, attempts: entry.attempts + 1, deadline }
      decisions.push(:retried(entry.run()))
    }
  }

  while @can_start() and decisions.size < limit {
    occurrences = @waiting.remove(0)
    decisions.push(:started(summary(occurrences)))
    @unfinished.push(Unfinished { occurrences, attempts: 1, deadline })
  }

  @remember(now)
  var times = @unfinished.filter_map(entry => entry.deadline)
  if @unread() is some((_, due)) { times.push(due) }
  if @can_retry() { times += @retrying().map(retry => due_time(retry, now)) }
  if @can_start() or times.any(time => time <= now) { return Tick { decisions, wake: :now } }
  Tick { decisions, wake: if times.min() is some(time) { :at(time) } else { :idle } }
}

fn Model.enter(
  edit self,
  scheduled: Moment,
  due: Moment,
  now: Moment,
  edit decisions: List<Decision>,
) {
  @last = (scheduled, due)
  var (cause, rule) = @rule_at(scheduled, due, now) else {
    @waiting.push([scheduled])
    return
  }

  if rule == :wait and @waiting.size >= @policy.max_waiting {
    cause = :full_queue
    rule = if @policy.on_full_queue == :skip { :skip } else { :merge }
  }

  if rule == :skip {
    decisions.push(:skipped(scheduled, cause))
  } else if rule == :merge and edit @waiting.last() is some(run) {
    run.push(scheduled)
    decisions.push(:merged(scheduled, cause, run[0]))
  } else {
    @waiting.push([scheduled])
  }
}

type Change = accepted | needs_tick | waits_until(Moment)

// Keeps all that the old schedule has up to `now`, unless that leaves more than a batch
// outstanding.
fn Model.change_schedule(edit self, now: Moment, schedule: Schedule) -> Change {
  var changed = Model { ..self, schedule }, after = @counts_from()
  while @schedule.next(after) is some(scheduled) and scheduled <= now {
    changed.kept.push(scheduled)
    after = scheduled
  }

  if changed.outstanding().size > @policy.batch_size {
    (_, due) = @unread() else panic("some are outstanding")
    return if due <= now { :needs_tick } else { :waits_until(due) }
  }

  changed.changes.push(now)
  self = changed
  :accepted
}

fn Model.rule_at(self, scheduled: Moment, due: Moment, now: Moment) -> (Cause, Rule)? {
  if @history.last_where(state => state.since <= due) is some(state) {
    if state.is_paused { return (:pause, @policy.on_pause) }
    if state.is_busy { return (:overlap, @policy.on_overlap) }
  }

  deadlines = [due] + @old_windows.map(window => scheduled + window)
  if deadlines.all(deadline => deadline + @policy.grace < now) {
    return (:downtime, @policy.on_downtime)
  }

  if @unfinished.size + @waiting.size >= @policy.max_running {
    return (:overlap, @policy.on_overlap)
  }

  none
}

// If there'd be a free place without the lost runs, the job is taken never to have been busy.
fn Model.lose(edit self, run: Run, due: Due) -> AfterFailure {
  @unfinished[@position(run)].is_lost = true
  if @unfinished.count(entry => not entry.is_lost) < @policy.max_running {
    for edit state in @history { state.is_busy = false }
  }

  @count_failure(run, due)
}

fn summary(run: [Moment]) -> Run {
  Run { scheduled: run[0], latest: run[run.size - 1], count: run.size }
}

fn tick_once(edit job: Controller, now: Moment, schedule: Schedule) -> Tick {
  var lookups = 0
  tick = job.tick(now, after => {
    lookups += 1
    schedule.next(after)
  })

  expect tick.decisions.size <= job.policy.batch_size and lookups <= job.policy.batch_size + 1
  tick
}

// Ticks until the controller stops asking to be called at once.
fn catch_up(edit job: Controller, now: Moment, schedule: Schedule) -> Tick {
  var decisions = List<Decision>()
  loop {
    tick = tick_once(edit job, now, schedule)
    decisions.extend(tick.decisions)
    if tick.wake != :now { return Tick { decisions, wake: tick.wake } }
  }
}

fn try_change(edit job: Controller, now: Moment, from: Schedule) -> Change {
  before = copy job
  var lookups = 0, change = Change.accepted
  job.change_schedule(now, after => {
    lookups += 1
    from.next(after)
  }) catch e {
    change = match e {
      NotCaughtUp(_) => :needs_tick
      WaitingOutJitter(refusal) => :waits_until(refusal.until)
      else => panic("the schedule is sound")
    }
  }

  expect lookups <= job.policy.batch_size + 1
  if change is not :accepted { expect job == before }
  change
}

fn expect_refusal(edit job: Controller, scheduled: Moment, attempt: Int, now: Moment) {
  before = copy job
  expect job.finish(scheduled, now, attempt) fails NotRunning { .. }
  expect job.report_failure(scheduled, now, attempt) fails NotRunning { .. }
  expect job.abandon(scheduled, attempt) fails NotRunning { .. }
  expect job == before
}

fn compare(rules: Rules, schedule: Schedule, seed: u64, steps: [Step]) {
  var job = Controller.new("backup", after: minute(0), policy: rules.policy(), seed: seed)
  var model = Model { seed, policy: rules.policy(), schedule }, now = minute(0)
  for step in steps {
    now += step.shift * 1m
    match step.call {
      :nothing => {}
      :restart => job = Controller.restore(job.save())
      :finish(n) => if model.running().get(n - 1) is some(run) {
        job.finish(run.scheduled, now, run.attempt)
        _ = model.unfinished.remove(model.position(run))
        model.remember(now)
      }
      :abandon(n) => if model.running().get(n - 1) is some(run) {
        expect job.abandon(run.scheduled, run.attempt) == model.lose(run, :next_tick)
      }
      :report_failure(n) => if model.running().get(n - 1) is some(run) {
        expect job.report_failure(run.scheduled, now, run.attempt)
          == model.count_failure(run, model.retry_time(run, now))
        model.remember(now)
      }
      :misreport(n, attempt) => if model.unfinished.get(n - 1) is some(entry) {
        if entry.retry_at is not none or entry.attempts != attempt {
          expect_refusal(edit job, entry.occurrences[0], attempt, now)
        }
      }
      :pause | :resume => {
        model.is_paused = step.call is :pause
        if model.is_paused { job.pause(now) } else { job.resume(now) }
        model.remember(now)
      }
      :set_policy(changed) => {
        window = model.policy.max_jitter
        model.policy = changed.policy()
        if model.policy.max_jitter != window { model.old_windows.push(window) }
        job.set_policy(model.policy, now)
        model.remember(now)
      }
      :set_schedule(changed) => model.schedule = changed
      :change_schedule(changed) => {
        change = try_change(edit job, now, model.schedule)
        expect change == model.change_schedule(now, changed)
      }
    }

    match step.ticks {
      :no_tick => {}
      :one_tick => {
        expect tick_once(edit job, now, model.schedule) == model.tick(now, model.policy.batch_size)
      }

      // The model does this in one go, so the batch size mustn't change the decisions.
      :catch_up => {
        expect catch_up(edit job, now, model.schedule) == model.tick(now, Int.max_value())
      }
    }

    expect job.waiting() == model.waiting.map(run => summary(run))
    expect job.running() == model.running()
    expect job.retrying() == model.retrying()
    expect job.is_paused() == model.is_paused
    expect job.accounted_until() == model.counts_from()
  }
}

test "the controller agrees with the model, whatever the batch size" (
  rules: Rules,
  schedule: Schedule,
  seed: u64,
  steps: List<Step>,
) {
  compare(rules, schedule, seed, steps)
}

test "any two calls may come between the batches of one backlog" {
  rules = Rules {
    on_pause: :skip,
    on_overlap: each(Rule.all),
    on_downtime: :wait,
    on_full_queue: :merge,
    grace: 1,
    max_jitter: none,
    max_running: 1,
    max_waiting: 2,
    batch_size: 2,
    max_attempts: each(1, 2),
    first_wait: 1,
    longest_wait: 1,
    time_limit: none,
  }

  // This leaves 40 to 100 unread. They fell during a run, and 50 and 60 during a pause too.
  backlog = [
    Step { shift: 10, call: :nothing, ticks: :catch_up },
    Step { shift: 35, call: :pause, ticks: :no_tick },
    Step { shift: 20, call: :resume, ticks: :no_tick },
    Step { shift: 35, call: :nothing, ticks: :one_tick },
  ]

  looser = Rules { ..rules, on_pause: :merge, max_running: 2, batch_size: 1 }
  calls: List<Call> = [
    :restart,
    :finish(1),
    :abandon(1),
    :report_failure(1),
    :pause,
    :resume,
    :set_policy(looser),
    :set_policy(Rules { ..rules, max_jitter: 25 }),
    :set_schedule(Schedule { period: 7, end: none }),
    :set_schedule(Schedule { period: 10, end: 60 }),
    :change_schedule(Schedule { period: 7, end: none }),
  ]

  var interruptions = List<Step>()
  for call in calls {
    for shift in [Shift(-15), 0, 15] { interruptions.push(Step { shift, call, ticks: :one_tick }) }
  }

  rest = Step { shift: 0, call: :resume, ticks: :catch_up }
  for first in interruptions {
    for second in interruptions {
      compare(rules, every_ten, 0, backlog + [first, second, rest])
    }
  }
}

fn pick<T: Copy + Owned>(edit rng: random.Rng, choices: [T]) -> T {
  choices[rng.below(choices.size)]
}

pub fn any_rules(edit rng: random.Rng) -> Rules {
  Rules {
    on_pause: pick(edit rng, Rule.all),
    on_overlap: pick(edit rng, Rule.all),
    on_downtime: pick(edit rng, Rule.all),
    on_full_queue: pick(edit rng, Overflow.all),
    grace: pick(edit rng, [0, 1, 5, 40]),
    max_jitter: pick(edit rng, [0, 0, 5, 40]),
    max_running: 1 + rng.below(3),
    max_waiting: 1 + rng.below(3),
    batch_size: 1 + rng.below(3),
    max_attempts: 1 + rng.below(4),
    first_wait: pick(edit rng, [0, 1, 5, 20]),
    longest_wait: pick(edit rng, [0, 3, 40, 40]),
    time_limit: if rng.below(2) == 0 { pick(edit rng, [1, 5, 10, 40]) } else { none },
  }
}

fn any_schedule(edit rng: random.Rng) -> Schedule {
  Schedule {
    period: pick(edit rng, [3, 5, 10, 30]),
    end: if rng.below(3) == 0 { u16(rng.below(1000)) } else { none },
  }
}

pub fn any_step(edit rng: random.Rng) -> Step {
  call: Call = match rng.below(18) {
    0 => :restart
    1..=3 => :finish(1 + rng.below(2))
    4 => :abandon(1 + rng.below(2))
    5 => :pause
    6 | 7 => :resume
    8 => :set_policy(any_rules(edit rng))
    9 => :set_schedule(any_schedule(edit rng))
    10..=12 => :report_failure(1 + rng.below(2))
    13 => :misreport(1 + rng.below(2), 1 + rng.below(3))
    14 => :change_schedule(any_schedule(edit rng))
    else => :nothing
  }

  // These often land on an occurrence, or on the time of the call before.
  shift = pick(edit rng, [-15, -5, -1, 0, 0, 1, 1, 4, 5, 5, 10, 45])
  Step { shift, call, ticks: pick(edit rng, [Ticks.no_tick, :one_tick, :one_tick, :catch_up]) }
}

// Generated lists are mostly too short to fill a queue and then interrupt a backlog.
test "the controller agrees with the model over a long history" (seed: u64) {
  var rng = random.new(seed)
  rules = any_rules(edit rng)
  compare(rules, every_ten, seed, List.filled_by(200, _ => any_step(edit rng)))
}
