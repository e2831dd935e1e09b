// The types that the controller's calls take, return and fail with.

part of recurring

pub type Positive = policies.Positive

pub type Policy = policies.Policy
pub type Rule = policies.Rule
pub type Overflow = policies.Overflow
pub type Leeway = policies.Leeway
pub type TimeLimit = policies.TimeLimit
pub type Cause = policies.Cause
pub type Run = ledger.Run

// When a retry is due. An abandoned attempt ended at an unknown time, so its retry doesn't wait.
pub type Due = at(Moment) | next_tick

// The first `now` at which a tick finds the retry due. The ledger and the saved form hold just
// this, so `:next_tick` is a time that no clock can be set back past.
fn Due.time(self) -> Moment {
  match self {
    :at(time) => time
    :next_tick => start_of_time
  }
}

fn Due.from_time(time: Moment) -> Due {
  if time == start_of_time { :next_tick } else { :at(time) }
}

// What follows an attempt that has failed.
pub type AfterFailure = retry(Due) | given_up

// A run that's waiting for its next attempt, which is `run.attempt`.
pub data Retry { run: Run, due: Due }

// What became of one occurrence, or of a run that has started. `started` and `retried` ask the
// caller to do the work, and `timed_out` to stop it.
pub type Decision =
  | started(Run)
  | merged(scheduled: Moment, cause: Cause, into: Moment)  // `into` is a run that starts later.
  | skipped(scheduled: Moment, cause: Cause)
  | retried(Run)
  | timed_out(scheduled: Moment, attempt: Int, outcome: AfterFailure)

// The occurrence or the run that a decision is about.
pub fn Decision.scheduled(self) -> Moment {
  match self {
    :started(run) | :retried(run) => run.scheduled
    :merged(scheduled, _, _) | :skipped(scheduled, _) | :timed_out(scheduled, _, _) => scheduled
  }
}

// When to call `tick` again. Also call it after anything else that changes the controller.
pub type Wake =
  | now         // The batch was full, and there's more to do.
  | at(Moment)  // An occurrence, a deadline or a retry that could start comes due then.
  | idle        // There's none of those to wait for.

pub data Tick { decisions: List<Decision>, wake: Wake }

// The schedule was asked for an occurrence after `after`, and gave one that isn't.
pub data BadSchedule { after: Moment, answer: Moment }

BadSchedule is Shown {
  fn text(self) -> Text {
    "the schedule gave {@answer} as the next occurrence after {@after}"
  }
}

// The attempt has ended already, or was never started.
pub data NotRunning { scheduled: Moment, attempt: Int = 1 }

NotRunning is Shown {
  fn text(self) -> Text {
    "attempt {@attempt} of the run scheduled for {@scheduled} isn't running"
  }
}

// The schedule can't change, since more than a batch of old occurrences are outstanding. Some are
// due, so a tick with the old schedule will help.
pub data NotCaughtUp {}

NotCaughtUp is Shown {
  fn text(self) -> Text {
    "tick with the old schedule until it has caught up, and then change it"
  }
}

// The same, but none of them is due before `until`, so a tick won't help yet.
pub data WaitingOutJitter { until: Moment }

WaitingOutJitter is Shown {
  fn text(self) -> Text {
    "more than `batch_size` occurrences are waiting out their jitter, and none is due until {@until}"
  }
}
