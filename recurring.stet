// Decides when a recurring job starts.
//
// A Controller is a plain value that reads no clock and runs nothing. Call `tick` with the time and
// the job's schedule, save the controller, start the runs that it returned, and report the end of
// each with `finish`.

pub module

import json { Json }
import ./jitter
import ./ledger { Ledger }
import ./policy as policies
import ./timeline { Timeline }

pub type Positive = policies.Positive

pub type Policy = policies.Policy
pub type Rule = policies.Rule
pub type Overflow = policies.Overflow
pub type Leeway = policies.Leeway
pub type Cause = policies.Cause
pub type Run = ledger.Run

// What became of one occurrence. Only `started` asks the caller to do anything.
pub type Decision =
  | started(Run)
  | merged(scheduled: Moment, cause: Cause, into: Moment)  // `into` is a run that starts later.
  | skipped(scheduled: Moment, cause: Cause)

// When to call `tick` again. Also call it after anything else that changes the controller.
pub type Wake =
  | now         // The batch was full, and there's more to do.
  | at(Moment)  // The next occurrence comes due then.
  | idle        // The schedule has ended.

pub data Tick { decisions: List<Decision>, wake: Wake }

// The schedule was asked for an occurrence after `after`, and gave one that isn't.
pub data BadSchedule { after: Moment, answer: Moment }

BadSchedule is Shown {
  fn text(self) -> Text {
    "the schedule gave {@answer} as the next occurrence after {@after}"
  }
}

// The run has ended already, or was never started.
pub data NotRunning { scheduled: Moment }

NotRunning is Shown {
  fn text(self) -> Text { "the run scheduled for {@scheduled} isn't running" }
}

pub type Controller {
  pub readonly job: Text,
  pub readonly seed: u64,
  pub readonly policy: Policy,
  ledger: Ledger,

  // When the latest occurrence in the ledger was due.
  last_due: Moment,

  // When the job was paused, and when `max_running` runs were unfinished.
  paused: Timeline,
  busy: Timeline,
}

// A controller can be a field of the user's own saved state, so that both are saved in one write.
pub Controller is Json { is_saved = true }
pub Controller is Equal

type Occurrence { scheduled: Moment, due: Moment }

// The occurrences that one tick enters, and when the one after them is due.
type Batch { occurrences: List<Occurrence>, next_due: Moment? }

// Makes a controller for the occurrences of a job that are scheduled strictly after `after`.
// The job's name and the seed fix its jitter, so give each machine that runs it its own seed.
pub fn Controller.new(
  take job: Text,
  after: Moment,
  policy: Policy = Policy {},
  seed: u64 = 0,
) -> Controller {
  Controller {
    job,
    seed,
    policy,
    ledger: Ledger.new(after),
    last_due: after,
    paused: Timeline.new(),
    busy: Timeline.new(),
  }
}

// Reads what `save` wrote. It fails on text that's malformed or contradicts itself, and on fields
// that a later version added. Any runs that were unfinished still are, until they're finished or
// abandoned.
pub fn Controller.restore(saved: [u8]) -> Controller fails json.Error {
  json.decode_saved<Controller>(saved)
}

// Returns the whole state as JSON. Store it durably before acting on a tick's decisions.
pub fn Controller.save(self) -> Text { json.encode(self) }

// Deals with one batch of the occurrences that are due at `now`, and starts the runs that may
// start.
//
// `next` returns the first occurrence strictly after the time that it's given, or none if there are
// no more. If it fails, or returns a time that isn't later, the tick fails and changes nothing.
pub fn Controller.tick<E>(edit self, now: Moment, next: fn(Moment) -> Moment? fails E) -> Tick
    fails BadSchedule | E {
  // The whole batch is read first, since a failure after a change would lose its decisions.
  batch = @read_batch(now, next)
  @record(now)

  var decisions = List<Decision>()
  for occurrence in batch.occurrences {
    if @enter(occurrence, now) is some(decision) { decisions.push(decision) }
  }

  // Nothing starts until the backlog is read, or each batch would be merged into a run of its own.
  if batch.next_due is some(due) and due <= now { return Tick { decisions, wake: :now } }

  // Every unread occurrence is in the future, so the past is no longer needed.
  @paused.forget_past()
  @busy.forget_past()

  while @can_start() and decisions.size < @policy.batch_size {
    decisions.push(:started(@ledger.start()))
  }

  @record(now)
  if @can_start() { return Tick { decisions, wake: :now } }
  Tick { decisions, wake: if batch.next_due is some(due) { :at(due) } else { :idle } }
}

// Reports that a run ended at `now`, whether or not its work succeeded.
pub fn Controller.finish(edit self, scheduled: Moment, now: Moment) fails NotRunning {
  if not @ledger.finish(scheduled) { fail NotRunning { scheduled } }
  @record(now)
}

// Reports that a run ended at an unknown time, as in a crash. Unlike `finish`, this doesn't make
// the occurrences since the last tick count as overlapping it. The run isn't started again.
pub fn Controller.abandon(edit self, scheduled: Moment) fails NotRunning {
  if not @ledger.finish(scheduled) { fail NotRunning { scheduled } }
  if not @is_busy() { @busy.erase_current() }
}

// Stops runs from starting until `resume`. Those that have started carry on. Pausing a job that's
// paused already does nothing.
pub fn Controller.pause(edit self, now: Moment) {
  @paused.set(true, now)
  @record(now)
}

pub fn Controller.resume(edit self, now: Moment) {
  @paused.set(false, now)
  @record(now)
}

// Changes the policy for the occurrences that no tick has read yet. Runs that are waiting or
// unfinished are kept, even if there are more than the new limits allow.
pub fn Controller.set_policy(edit self, policy: Policy, now: Moment) {
  @policy = policy
  @record(now)
}

// The delay that's added to an occurrence that's scheduled for this time.
pub fn Controller.jitter(self, scheduled: Moment) -> Duration {
  jitter.delay(@seed, @job, scheduled, @policy.max_jitter)
}

pub fn Controller.is_paused(self) -> Bool { @paused.is_on() }

// The runs that are due and haven't started, oldest first.
pub fn Controller.waiting(self) -> List<Run> { @ledger.waiting.map(run => run) }

// The runs that have started and haven't ended, oldest first.
pub fn Controller.running(self) -> List<Run> {
  @ledger.running.values().sorted_by(run => run.scheduled)
}

// The time of the latest occurrence that has been dealt with, or at first the `after` of `new`.
pub fn Controller.accounted_until(self) -> Moment { @ledger.read_until }

fn Controller.read_batch<E>(self, now: Moment, next: fn(Moment) -> Moment? fails E) -> Batch
    fails BadSchedule | E {
  var occurrences = List<Occurrence>(), after = @ledger.read_until, last_due = @last_due
  loop {
    decreases @policy.batch_size - occurrences.size

    scheduled = next(after) else return Batch { occurrences, next_due: none }
    if scheduled <= after { fail BadSchedule { after, answer: scheduled } }

    // Jitter may be longer than the gap between occurrences, but never puts them out of order.
    due = max(scheduled + @jitter(scheduled), last_due)
    if due > now or occurrences.size >= @policy.batch_size {
      return Batch { occurrences, next_due: due }
    }

    occurrences.push(Occurrence { scheduled, due })
    after = scheduled
    last_due = due
  }
}

// Accounts for the next occurrence. If it's left waiting, there's no decision yet.
fn Controller.enter(edit self, occurrence: Occurrence, now: Moment) -> Decision? {
  Occurrence { scheduled, due } = occurrence
  @last_due = due
  fate = @hindrance(due, now).map(cause => @policy.fate(cause, @ledger.waiting.size))
  match fate else :queued {
    :queued => {
      @ledger.enqueue(scheduled)
      none
    }
    :merged(cause) => :merged(scheduled, cause, @ledger.merge(scheduled))
    :skipped(cause) => {
      @ledger.skip(scheduled)
      :skipped(scheduled, cause)
    }
  }
}

// What kept an occurrence from starting at `due`, if anything did.
fn Controller.hindrance(self, due: Moment, now: Moment) -> Cause? {
  if @paused.was_on(due) { return :pause }
  if @busy.was_on(due) { return :overlap }
  if now - due > @policy.grace { return :downtime }

  // The runs that are waiting have first claim on the free places.
  if @ledger.running.size + @ledger.waiting.size >= @policy.max_running { return :overlap }
  none
}

// Brings the history up to date with the present state.
fn Controller.record(edit self, now: Moment) {
  @paused.set(@is_paused(), now)
  @busy.set(@is_busy(), now)
}

fn Controller.is_busy(self) -> Bool { @ledger.running.size >= @policy.max_running }

fn Controller.can_start(self) -> Bool {
  not @ledger.waiting.is_empty() and not @is_paused() and not @is_busy()
}
