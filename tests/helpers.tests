// Tells the time and describes decisions. Times count from the start of 1970, and the second day
// begins at 24:00.

import recurring { AfterFailure, Controller, Decision, Policy, Tick }
import ./schedules { every_ten }

pub fn minute(n: Int) -> Moment { Moment.epoch() + n * 1m }

pub fn at(hours: Int, minutes: Int) -> Moment { minute(60 * hours + minutes) }

// This leaves out any fraction of a second, and the seconds if they're 0.
pub fn clock_time(time: Moment) -> Text {
  seconds = (time - minute(0)) / 1s
  text = "{seconds / 3600}:{(seconds / 60 % 60).zero_pad(2)}"
  if seconds % 60 == 0 { text } else { "{text}:{(seconds % 60).zero_pad(2)}" }
}

pub fn controller(policy: Policy = Policy {}) -> Controller {
  Controller.new("backup", after: minute(0), policy: policy)
}

// Ticks once on the ten-minute schedule, and describes what was decided.
pub fn tick_at(edit job: Controller, now: Int) -> Text {
  job.tick(minute(now), every_ten).decisions.map(describe).join("; ")
}

// Describes the decisions, and then when to wake.
pub fn describe_tick(tick: Tick) -> Text {
  wake = match tick.wake {
    :now => "now"
    :at(time) => "wake {clock_time(time)}"
    :idle => "idle"
  }

  (tick.decisions.map(describe) + [wake]).join("; ")
}

fn describe(decision: Decision) -> Text {
  id = clock_time(decision.scheduled())
  match decision {
    :started(run) if run.latest == run.scheduled => "start {id} x{run.count}"
    :started(run) => "start {id}..{clock_time(run.latest)} x{run.count}"
    :merged(_, cause, into) => "merge {id} into {clock_time(into)} ({cause.name})"
    :skipped(_, cause) => "skip {id} ({cause.name})"
    :retried(run) => "retry {id} x{run.count} #{run.attempt}"
    :timed_out(_, attempt, outcome) => "time out {id} #{attempt}, {describe_outcome(outcome)}"
  }
}

pub fn describe_outcome(outcome: AfterFailure) -> Text {
  match outcome {
    :retry(:at(time)) => "due {clock_time(time)}"
    :retry(:next_tick) => "due at the next tick"
    :given_up => "given up"
  }
}
