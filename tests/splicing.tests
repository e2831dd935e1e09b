// A change of schedule should do nothing but splice two schedules together. So a controller that's
// told of changes is compared with a twin that never is, and that follows the spliced schedule.

import recurring { Controller }
import ./helpers { minute }
import ./histories { History, Rules, Schedule, Step, long_history }

// A schedule that has been replaced. Only its occurrences after `from` and up to `until` count.
data Era { schedule: Schedule, from: Moment, until: Moment }

type Splice { past: List<Era> = [], schedule: Schedule, from: Moment }

fn Splice.next(self, after: Moment) -> Moment? {
  for era in @past {
    if era.schedule.next(max(after, era.from)) is some(scheduled) and scheduled <= era.until {
      return scheduled
    }
  }

  @schedule.next(max(after, @from))
}

// Makes a call that doesn't involve the schedule.
fn report(edit job: Controller, step: Step, now: Moment) {
  match step.call {
    :restart => job = Controller.restore(job.save())
    :finish(n) => if job.running().get(n - 1) is some(run) {
      job.finish(run.scheduled, now, run.attempt)
    }
    :abandon(n) => if job.running().get(n - 1) is some(run) {
      job.abandon(run.scheduled, run.attempt)
    }
    :report_failure(n) => if job.running().get(n - 1) is some(run) {
      job.report_failure(run.scheduled, now, run.attempt)
    }
    :pause => job.pause(now)
    :resume => job.resume(now)
    :set_policy(rules) => job.set_policy(rules.policy(), now)
    :nothing | :misreport(_, _) | :set_schedule(_) | :change_schedule(_) => {}
  }
}

fn compare(history: History) {
  History { rules, schedule, seed, steps } = history
  var job = Controller.new("backup", after: minute(0), policy: rules.policy(), seed: seed)
  var twin = copy job, splice = Splice { schedule, from: minute(0) }, now = minute(0)
  for step in steps {
    now += step.shift * 1m
    report(edit job, step, now)
    report(edit twin, step, now)
    if step.call is :change_schedule(changed) | :set_schedule(changed) {
      // The model says when a change may be refused.
      {
        job.change_schedule(now, from: after => splice.schedule.next(after))
        splice.past.push(Era { schedule: splice.schedule, from: splice.from, until: now })
        splice.schedule = changed
        splice.from = max(now, max(splice.from, twin.accounted_until()))
      } catch _ {}
    }

    while step.ticks is not :no_tick {
      tick = job.tick(now, after => splice.schedule.next(after))
      expect tick == twin.tick(now, after => splice.next(after))
      if step.ticks is :one_tick or tick.wake is not :now { break }
    }

    expect job.waiting() == twin.waiting()
    expect job.running() == twin.running() and job.retrying() == twin.retrying()
  }
}

test "ticks decide what they would if the schedules had been spliced from the start" (
  rules: Rules,
  schedule: Schedule,
  seed: u64,
  steps: List<Step>,
) {
  compare(History { rules, schedule, seed, steps })
}

test "ticks decide what they would on a spliced schedule over a long history" (seed: u64) {
  compare(long_history(seed))
}
