// A slow model of the controller, which forgets nothing. comparing.tests checks the controller
// against it, so it mustn't share the controller's code, however alike they look.

import recurring { AfterFailure, Cause, Controller, Decision, Due, Policy, Retry, Rule, Run, Tick }
import ./helpers { minute }
import ./histories { Schedule }

pub data State { since: Moment, is_paused: Bool, is_busy: Bool }

// A run that has started and hasn't ended. `attempts` is how many of those have started.
pub data Unfinished {
  occurrences: List<Moment>,
  attempts: Int,
  deadline: Moment?,
  retry_at: Due? = none,

  // Whether its attempt was lost, and no tick has caught up since.
  is_lost: Bool = false,
}

fn Unfinished.run(self) -> Run {
  Run {
    ..summary(@occurrences),
    attempt: if @retry_at is none { @attempts } else { @attempts + 1 },
  }
}

fn Unfinished.is_overdue(self, now: Moment) -> Bool { @deadline is some(time) and now >= time }

pub data Model {
  seed: u64,
  policy: Policy,
  schedule: Schedule,

  // The last occurrence that was read, and when it was due.
  last: (Moment, Moment) = (minute(0), minute(0)),

  // The time of each change of schedule, and each occurrence that was unread at one.
  changes: List<Moment> = [],
  kept: List<Moment> = [],

  // A run is the list of its occurrences.
  waiting: List<List<Moment>> = [],
  unfinished: List<Unfinished> = [],
  is_paused: Bool = false,
  history: List<State> = [],

  // Each `max_jitter` that has been replaced since a tick last caught up.
  old_windows: List<Duration> = [],
}

// The schedule never counts from before the start, an occurrence that was read, or a change.
pub fn Model.counts_from(self) -> Moment { max(@last.0, @changes.max() else minute(0)) }

fn Model.outstanding(self) -> List<Moment> { @kept.filter(scheduled => scheduled > @last.0) }

// The first occurrence that's yet to be read, and when it's due. Its jitter is taken from a
// controller that has done nothing, since jitter.tests checks the formula.
fn Model.unread(self) -> (Moment, Moment)? {
  scheduled = try (@outstanding().min() else @schedule.next(@counts_from()))
  fresh = Controller.new("backup", after: minute(0), policy: @policy, seed: @seed)
  (scheduled, max(scheduled + fresh.jitter(scheduled), @last.1))
}

fn Model.is_busy(self) -> Bool { @unfinished.size >= @policy.max_running }

pub fn Model.waiting_runs(self) -> List<Run> { @waiting.map(run => summary(run)) }

pub fn Model.running(self) -> List<Run> {
  @unfinished.filter(entry => entry.retry_at is none).map(entry => entry.run())
}

pub fn Model.retrying(self) -> List<Retry> {
  @unfinished.filter_map(entry => Retry { run: entry.run(), due: try entry.retry_at })
}

fn Model.position(self, run: Run) -> Size {
  @unfinished.find_where(entry => entry.occurrences[0] == run.scheduled) else panic("no such run")
}

fn Model.retry_time(self, run: Run, now: Moment) -> Due {
  var wait: Duration = @policy.first_wait
  for _ in 1..run.attempt { wait += wait }
  :at(now + min(wait, @policy.longest_wait))
}

fn Model.count_failure(edit self, run: Run, due: Due) -> AfterFailure {
  at = @position(run)
  if run.attempt + 1 <= @policy.max_attempts {
    @unfinished[at].retry_at = due
    @unfinished[at].deadline = none
    return :retry(due)
  }

  _ = @unfinished.remove(at)
  :given_up
}

fn due_time(retry: Retry, now: Moment) -> Moment {
  if retry.due is :at(time) { time } else { now }
}

fn Model.can_retry(self) -> Bool { not @is_paused and @running().size < @policy.max_running }

fn Model.remember(edit self, now: Moment) {
  @history.retain(state => state.since <= now)
  @history.push(State { since: now, is_paused: @is_paused, is_busy: @is_busy() })
}

fn Model.can_start(self) -> Bool { not @is_paused and not @is_busy() and @waiting.size > 0 }

pub fn Model.finish(edit self, run: Run, now: Moment) {
  _ = @unfinished.remove(@position(run))
  @remember(now)
}

pub fn Model.report_failure(edit self, run: Run, now: Moment) -> AfterFailure {
  outcome = @count_failure(run, @retry_time(run, now))
  @remember(now)
  outcome
}

pub fn Model.abandon(edit self, run: Run) -> AfterFailure { @lose(run, :next_tick) }

pub fn Model.set_paused(edit self, is_paused: Bool, now: Moment) {
  @is_paused = is_paused
  @remember(now)
}

pub fn Model.set_policy(edit self, policy: Policy, now: Moment) {
  if policy.max_jitter != @policy.max_jitter { @old_windows.push(@policy.max_jitter) }
  @policy = policy
  @remember(now)
}

// Deals with at most `limit` time-outs and occurrences, and makes at most `limit` decisions.
pub fn Model.tick(edit self, now: Moment, limit: Int) -> Tick {
  @remember(now)
  var decisions = List<Decision>(), entered = 0
  for entry in copy @unfinished {
    if entry.is_overdue(now) and decisions.size < limit {
      run = entry.run()
      decisions.push(:timed_out(run.scheduled, run.attempt, @lose(run, @retry_time(run, now))))
      @remember(now)
    }
  }

  room = limit - decisions.size
  while @unread() is some((scheduled, due)) and due <= now {
    if entered == room { return Tick { decisions, wake: :now } }
    entered += 1
    @enter(scheduled, due, now, edit decisions)
  }

  @old_windows.clear()
  if @unfinished.any(entry => entry.is_overdue(now)) { return Tick { decisions, wake: :now } }
  deadline = @policy.time_limit.map(allowed => now + allowed)
  for edit entry in @unfinished { entry.is_lost = false }
  for retry in @retrying() {
    if due_time(retry, now) <= now and @can_retry() and decisions.size < limit {
      edit entry = @unfinished[@position(retry.run)]
      entry = Unfinished { occurrences: entry.occurrences, attempts: entry.attempts + 1, deadline }
      decisions.push(:retried(entry.run()))
    }
  }

  while @can_start() and decisions.size < limit {
    occurrences = @waiting.remove(0)
    decisions.push(:started(summary(occurrences)))
    @unfinished.push(Unfinished { occurrences, attempts: 1, deadline })
  }

  @remember(now)
  var times = @unfinished.filter_map(entry => entry.deadline)
  if @unread() is some((_, due)) { times.push(due) }
  if @can_retry() { times += @retrying().map(retry => due_time(retry, now)) }
  if @can_start() or times.any(time => time <= now) { return Tick { decisions, wake: :now } }
  Tick { decisions, wake: if times.min() is some(time) { :at(time) } else { :idle } }
}

fn Model.enter(
  edit self,
  scheduled: Moment,
  due: Moment,
  now: Moment,
  edit decisions: List<Decision>,
) {
  @last = (scheduled, due)
  var (cause, rule) = @rule_at(scheduled, due, now) else {
    @waiting.push([scheduled])
    return
  }

  if rule == :wait and @waiting.size >= @policy.max_waiting {
    cause = :full_queue
    rule = if @policy.on_full_queue == :skip { :skip } else { :merge }
  }

  if rule == :skip {
    decisions.push(:skipped(scheduled, cause))
  } else if rule == :merge and edit @waiting.last() is some(run) {
    run.push(scheduled)
    decisions.push(:merged(scheduled, cause, run[0]))
  } else {
    @waiting.push([scheduled])
  }
}

pub type Change = accepted | needs_tick | waits_until(Moment)

// Keeps all that the old schedule has up to `now`, unless that leaves more than a batch
// outstanding.
pub fn Model.change_schedule(edit self, now: Moment, schedule: Schedule) -> Change {
  var changed = Model { ..self, schedule }, after = @counts_from()
  while @schedule.next(after) is some(scheduled) and scheduled <= now {
    changed.kept.push(scheduled)
    after = scheduled
  }

  if changed.outstanding().size > @policy.batch_size {
    (_, due) = @unread() else panic("some are outstanding")
    return if due <= now { :needs_tick } else { :waits_until(due) }
  }

  changed.changes.push(now)
  self = changed
  :accepted
}

fn Model.rule_at(self, scheduled: Moment, due: Moment, now: Moment) -> (Cause, Rule)? {
  if @history.last_where(state => state.since <= due) is some(state) {
    if state.is_paused { return (:pause, @policy.on_pause) }
    if state.is_busy { return (:overlap, @policy.on_overlap) }
  }

  deadlines = [due] + @old_windows.map(window => scheduled + window)
  if deadlines.all(deadline => deadline + @policy.grace < now) {
    return (:downtime, @policy.on_downtime)
  }

  if @unfinished.size + @waiting.size >= @policy.max_running {
    return (:overlap, @policy.on_overlap)
  }

  none
}

// If there'd be a free place without the lost runs, the job is taken never to have been busy.
fn Model.lose(edit self, run: Run, due: Due) -> AfterFailure {
  @unfinished[@position(run)].is_lost = true
  if @unfinished.count(entry => not entry.is_lost) < @policy.max_running {
    for edit state in @history { state.is_busy = false }
  }

  @count_failure(run, due)
}

fn summary(run: [Moment]) -> Run {
  Run { scheduled: run[0], latest: run[run.size - 1], count: run.size }
}
