// Helpers for the tests that tell the time in hours and minutes. The second day begins at 24:00.

import recurring { AfterFailure, Decision, Tick }
import ./helpers { minute }

pub fn at(hours: Int, minutes: Int) -> Moment { minute(60 * hours + minutes) }

// This leaves out any fraction of a second, and the seconds if they're 0.
pub fn clock_time(time: Moment) -> Text {
  seconds = (time - minute(0)) / 1s
  text = "{seconds / 3600}:{(seconds / 60 % 60).zero_pad(2)}"
  if seconds % 60 == 0 { text } else { "{text}:{(seconds % 60).zero_pad(2)}" }
}

// Describes the decisions, and then when to wake.
pub fn describe_tick(tick: Tick) -> Text {
  wake = match tick.wake {
    :now => "now"
    :at(time) => "wake {clock_time(time)}"
    :idle => "idle"
  }

  (tick.decisions.map(describe) + [wake]).join("; ")
}

pub fn describe(decision: Decision) -> Text {
  id = clock_time(decision.scheduled())
  match decision {
    :started(run) => "start {id} x{run.count}"
    :merged(_, cause, into) => "merge {id} into {clock_time(into)} ({cause.name})"
    :skipped(_, cause) => "skip {id} ({cause.name})"
    :retried(run) => "retry {id} x{run.count} #{run.attempt}"
    :timed_out(_, attempt, outcome) => "time out {id} #{attempt}, {describe_outcome(outcome)}"
  }
}

pub fn describe_outcome(outcome: AfterFailure) -> Text {
  match outcome {
    :retry(:at(time)) => "due {clock_time(time)}"
    :retry(:next_tick) => "due at the next tick"
    :given_up => "given up"
  }
}
