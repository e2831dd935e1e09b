// Makes the same calls on the controller and on the slow model, and compares all that they answer.

import recurring { Controller, Decision, NotCaughtUp, NotRunning, Rule, Tick, WaitingOutJitter }
import ./helpers { minute }
import ./histories { Call, History, Rules, Schedule, Shift, Step, long_history }
import ./model { Change, Model }

fn tick_once(edit job: Controller, now: Moment, schedule: Schedule) -> Tick {
  var lookups = 0
  tick = job.tick(now, after => {
    lookups += 1
    schedule.next(after)
  })

  expect tick.decisions.size <= job.policy.batch_size and lookups <= job.policy.batch_size + 1
  tick
}

// Ticks until the controller stops asking to be called at once.
fn catch_up(edit job: Controller, now: Moment, schedule: Schedule) -> Tick {
  var decisions = List<Decision>()
  loop {
    tick = tick_once(edit job, now, schedule)
    decisions.extend(tick.decisions)
    if tick.wake != :now { return Tick { decisions, wake: tick.wake } }
  }
}

fn try_change(edit job: Controller, now: Moment, from: Schedule) -> Change {
  before = copy job
  var lookups = 0, change = Change.accepted
  job.change_schedule(now, after => {
    lookups += 1
    from.next(after)
  }) catch e {
    change = match e {
      NotCaughtUp(_) => :needs_tick
      WaitingOutJitter(refusal) => :waits_until(refusal.until)
      else => panic("the schedule is sound")
    }
  }

  expect lookups <= job.policy.batch_size + 1
  if change is not :accepted { expect job == before }
  change
}

fn expect_refusal(edit job: Controller, scheduled: Moment, attempt: Int, now: Moment) {
  before = copy job
  expect job.finish(scheduled, now, attempt) fails NotRunning { .. }
  expect job.report_failure(scheduled, now, attempt) fails NotRunning { .. }
  expect job.abandon(scheduled, attempt) fails NotRunning { .. }
  expect job == before
}

fn compare(history: History) {
  History { rules, schedule, seed, steps } = history
  var job = Controller.new("backup", after: minute(0), policy: rules.policy(), seed: seed)
  var model = Model { seed, policy: rules.policy(), schedule }, now = minute(0)
  for step in steps {
    now += step.shift * 1m
    match step.call {
      :nothing => {}
      :restart => job = Controller.restore(job.save())
      :finish(n) => if model.running().get(n - 1) is some(run) {
        job.finish(run.scheduled, now, run.attempt)
        model.finish(run, now)
      }
      :abandon(n) => if model.running().get(n - 1) is some(run) {
        expect job.abandon(run.scheduled, run.attempt) == model.abandon(run)
      }
      :report_failure(n) => if model.running().get(n - 1) is some(run) {
        expect job.report_failure(run.scheduled, now, run.attempt) == model.report_failure(run, now)
      }
      :misreport(n, attempt) => if model.unfinished.get(n - 1) is some(entry) {
        if entry.retry_at is not none or entry.attempts != attempt {
          expect_refusal(edit job, entry.occurrences[0], attempt, now)
        }
      }
      :pause | :resume => {
        model.set_paused(step.call is :pause, now)
        if step.call is :pause { job.pause(now) } else { job.resume(now) }
      }
      :set_policy(changed) => {
        job.set_policy(changed.policy(), now)
        model.set_policy(changed.policy(), now)
      }
      :set_schedule(changed) => model.schedule = changed
      :change_schedule(changed) => {
        change = try_change(edit job, now, model.schedule)
        expect change == model.change_schedule(now, changed)
      }
    }

    match step.ticks {
      :no_tick => {}
      :one_tick => {
        expect tick_once(edit job, now, model.schedule) == model.tick(now, model.policy.batch_size)
      }

      // The model does this in one go, so the batch size mustn't change the decisions.
      :catch_up => {
        expect catch_up(edit job, now, model.schedule) == model.tick(now, Int.max_value())
      }
    }

    expect job.waiting() == model.waiting_runs()
    expect job.running() == model.running()
    expect job.retrying() == model.retrying()
    expect job.is_paused() == model.is_paused
    expect job.accounted_until() == model.counts_from()
  }
}

test "the controller agrees with the model, whatever the batch size" (
  rules: Rules,
  schedule: Schedule,
  seed: u64,
  steps: List<Step>,
) {
  compare(History { rules, schedule, seed, steps })
}

test "any two calls may come between the batches of one backlog" {
  rules = Rules {
    on_pause: :skip,
    on_overlap: each(Rule.all),
    on_downtime: :wait,
    on_full_queue: :merge,
    grace: 1,
    max_jitter: none,
    max_running: 1,
    max_waiting: 2,
    batch_size: 2,
    max_attempts: each(1, 2),
    first_wait: 1,
    longest_wait: 1,
    time_limit: none,
  }

  // This leaves 40 to 100 unread. They fell during a run, and 50 and 60 during a pause too.
  backlog = [
    Step { shift: 10, call: :nothing, ticks: :catch_up },
    Step { shift: 35, call: :pause, ticks: :no_tick },
    Step { shift: 20, call: :resume, ticks: :no_tick },
    Step { shift: 35, call: :nothing, ticks: :one_tick },
  ]

  looser = Rules { ..rules, on_pause: :merge, max_running: 2, batch_size: 1 }
  calls: List<Call> = [
    :restart,
    :finish(1),
    :abandon(1),
    :report_failure(1),
    :pause,
    :resume,
    :set_policy(looser),
    :set_policy(Rules { ..rules, max_jitter: 25 }),
    :set_schedule(Schedule { period: 7, end: none }),
    :set_schedule(Schedule { period: 10, end: 60 }),
    :change_schedule(Schedule { period: 7, end: none }),
  ]

  var interruptions = List<Step>()
  for call in calls {
    for shift in [Shift(-15), 0, 15] { interruptions.push(Step { shift, call, ticks: :one_tick }) }
  }

  schedule = Schedule { period: 10, end: none }
  rest = Step { shift: 0, call: :resume, ticks: :catch_up }
  for first in interruptions {
    for second in interruptions {
      compare(History { rules, schedule, seed: 0, steps: backlog + [first, second, rest] })
    }
  }
}

test "the controller agrees with the model over a long history" (seed: u64) {
  compare(long_history(seed))
}
