// A controller together with its schedule. A test that makes one runs twice: with and without a
// save and a restore between its calls.

import recurring { Controller, Policy }
import ./helpers { at, clock_time, describe_outcome, describe_tick }

pub data Job { controller: Controller, schedule: fn(Moment) -> Moment?, restarts: Bool }

pub fn Job.new(
  take schedule: fn(Moment) -> Moment?,
  policy: Policy = Policy {},
  after: Moment = at(0, 30),
) -> Job {
  controller = Controller.new("snapshot", after: after, policy: policy)
  Job { controller, schedule, restarts: each(false, true) }
}

// A job whose run for 1:00 has just started.
pub fn started(take schedule: fn(Moment) -> Moment?, policy: Policy = Policy {}) -> Job {
  wake = if policy.time_limit is some(limit) { at(1, 0) + limit } else { schedule(at(1, 0)) }
  var job = Job.new(schedule, policy)
  expect job.tick(at(1, 0))
    == "start 1:00 x1; {wake.map(time => "wake {clock_time(time)}") else "idle"}"
  job
}

// A job whose run for 1:00 finished at 1:05.
pub fn finished(take schedule: fn(Moment) -> Moment?, policy: Policy = Policy {}) -> Job {
  var job = started(schedule, policy)
  job.finish(at(1, 5))
  job
}

fn Job.restart(edit self) {
  if @restarts { @controller = Controller.restore(@controller.save()) }
}

pub fn Job.tick(edit self, now: Moment) -> Text {
  @restart()
  tick = @controller.tick(now, @schedule)
  @restart()
  describe_tick(tick)
}

// Ticks at `from` and then whenever it's told to, and finishes each run at once. It describes the
// runs, and the first wake time that's after `until`.
pub fn Job.follow(edit self, from: Moment, until: Moment) -> List<Text> {
  var now = from, story = List<Text>()
  loop {
    @restart()
    tick = @controller.tick(now, @schedule)
    @restart()
    for run in @controller.running() {
      story.push("{clock_time(run.scheduled)} x{run.count} at {clock_time(now)}")
      @controller.finish(run.scheduled, now)
    }

    if tick.decisions.size > 0 or tick.wake is :now { continue }
    :at(time) = tick.wake else return story + ["idle"]
    if time > until { return story + ["wake {clock_time(time)}"] }
    now = time
  }
}

pub fn Job.fails_at(edit self, now: Moment, attempt: Int = 1, run: Moment = at(1, 0)) -> Text {
  outcome = @controller.report_failure(run, now, attempt)
  @restart()
  describe_outcome(outcome)
}

pub fn Job.finish(edit self, now: Moment, attempt: Int = 1, run: Moment = at(1, 0)) {
  @controller.finish(run, now, attempt)
  @restart()
}

pub fn Job.abandon(edit self, attempt: Int = 1, run: Moment = at(1, 0)) -> Text {
  outcome = @controller.abandon(run, attempt)
  @restart()
  describe_outcome(outcome)
}

pub fn Job.set_policy(edit self, policy: Policy, now: Moment) {
  @controller.set_policy(policy, now)
  @restart()
}

pub fn Job.pause(edit self, now: Moment) {
  @controller.pause(now)
  @restart()
}

pub fn Job.resume(edit self, now: Moment) {
  @controller.resume(now)
  @restart()
}

pub fn Job.change(edit self, now: Moment, take to: fn(Moment) -> Moment?) {
  @restart()
  @controller.change_schedule(now, from: @schedule)
  @schedule = to
  @restart()
}
