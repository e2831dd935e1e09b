// Stands in for a user, who may make any calls with any schedules.

part of proved

// Everything that a user can do. Each call has its own time, so the clock may move in any way.
pub type Call =
  | tick(now: Moment)
  | finish(scheduled: Moment, now: Moment, attempt: Int)
  | report_failure(scheduled: Moment, now: Moment, attempt: Int)
  | abandon(scheduled: Moment, attempt: Int)
  | pause(now: Moment)
  | resume(now: Moment)
  | set_policy(policy: Policy, now: Moment)
  | change_schedule(now: Moment)

// Makes one call, and returns any decisions. The caller carries on if it fails. A run that a report
// ends, as finished or given up, is added to `ended`.
fn make_call<E>(
  edit job: Controller,
  edit ended: List<Moment>,
  call: Call,
  next: fn(Moment) -> Moment? fails E,
) -> List<Decision> {
  match call {
    :tick(now) => {
      tick = job.tick(now, next) catch _ { return [] }
      return tick.decisions
    }
    :finish(scheduled, now, attempt) => {
      job.finish(scheduled, now, attempt) catch _ { return [] }
      ended.push(scheduled)
    }
    :report_failure(scheduled, now, attempt) => {
      outcome = job.report_failure(scheduled, now, attempt) catch _ { return [] }
      if outcome is :given_up { ended.push(scheduled) }
    }
    :abandon(scheduled, attempt) => {
      outcome = job.abandon(scheduled, attempt) catch _ { return [] }
      if outcome is :given_up { ended.push(scheduled) }
    }
    :pause(now) => job.pause(now)
    :resume(now) => job.resume(now)
    :set_policy(changed, now) => job.set_policy(changed, now)
    :change_schedule(now) => job.change_schedule(now, from: next) catch _ {}
  }

  []
}

spec fn keeps_schedule(calls: [Call]) -> Bool {
  every call in calls { call is not :change_schedule(_) }
}

pub type Answer = occurrence(Moment) | failure
pub data ScheduleFailed {}

// The table may hold anything, so this can stand for any schedule, even one that ends, fails or
// doesn't move forward.
fn look_up(answers: Map<Moment, Answer>, after: Moment) -> Moment? {
  match try answers.get(after) {
    :occurrence(scheduled) => scheduled
    :failure => fail ScheduleFailed {}
  }
}

// A call, and the schedule at that time.
pub data Step { call: Call, answers: Map<Moment, Answer> }

fn take_step(edit job: Controller, edit ended: List<Moment>, step: Step) -> List<Decision> {
  // A time only comes to be reported, waiting or carried as `accounted_until` passes it.
  claim every time: Moment {
    times_reported(result, time) + job.times_waiting(time) + job.times_carried(time)
      <= (old job).times_waiting(time)
        + (old job).times_carried(time)
        + Int((old job).accounted_until() < time <= job.accounted_until())
  }

  make_call(edit job, edit ended, step.call, after => look_up(step.answers, after))
}
