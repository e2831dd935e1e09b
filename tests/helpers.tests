import recurring { Controller, Decision, Policy }
import ./schedules { every_ten }

// The tests count time in minutes since 1970.
pub fn minute(n: Int) -> Moment { Moment.epoch() + n * 1m }

pub fn controller(policy: Policy = Policy {}) -> Controller {
  Controller.new("backup", after: minute(0), policy: policy)
}

// Ticks once on the ten-minute schedule, and describes what was decided.
pub fn tick_at(edit job: Controller, now: Int) -> Text {
  job.tick(minute(now), every_ten).decisions.map(describe).join(", ")
}

fn describe(decision: Decision) -> Text {
  match decision {
    :started(run) if run.count == 1 => "start {minutes(run.scheduled)}"
    :started(run) => "start {minutes(run.scheduled)}..{minutes(run.latest)} x{run.count}"
    :merged(scheduled, cause, into) =>
      "merge {minutes(scheduled)} into {minutes(into)} ({cause.name})"
    :skipped(scheduled, cause) => "skip {minutes(scheduled)} ({cause.name})"
    :retried(run) => "retry {minutes(run.scheduled)} x{run.count} as attempt {run.attempt}"
    :timed_out(scheduled, _, _) => "time out {minutes(scheduled)}"
  }
}

fn minutes(time: Moment) -> Int { (time - Moment.epoch()) / 1m }
