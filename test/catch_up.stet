// Catches up on backlogs of millions, and checks that each occurrence is accounted for. Work that
// grew with the square of the backlog would take hours.

import recurring { Controller, Policy }

data Totals {
  runs: Int = 0,
  covered: Int = 0,
  merged: Int = 0,
  skipped: Int = 0,
  retried: Int = 0,
  timed_out: Int = 0,
}

fn second(n: Int) -> Moment { Moment.epoch() + n * 1s }

// Ticks a job that's due every second until it has nothing left to do.
fn catch_up(edit job: Controller, now: Moment, finishes_runs: Bool = true) -> Totals {
  var totals = Totals {}
  loop {
    var lookups = 0
    tick = job.tick(now, after => {
      lookups += 1
      after + 1s
    })

    if lookups > job.policy.batch_size + 1 { panic("a tick read more than one batch") }
    for decision in tick.decisions {
      match decision {
        :started(run) => {
          totals.runs += 1
          totals.covered += run.count
          if finishes_runs { job.finish(run.scheduled, now) }
        }
        :merged(_, _, _) => totals.merged += 1
        :skipped(_, _) => totals.skipped += 1
        :retried(run) => {
          totals.retried += 1
          if finishes_runs { job.finish(run.scheduled, now, run.attempt) }
        }
        :timed_out(_, _, _) => totals.timed_out += 1
      }
    }

    if tick.wake != :now and tick.decisions.is_empty() { return totals }
  }
}

fn check<E>(name: Str, expected: Totals, scenario: fn() -> Totals fails E) {
  began = Clock.monotonic()
  totals = scenario()
  Console.print("{name}: {(Clock.monotonic() - began).ms()} ms")
  if totals != expected { panic("{name}: expected {expected}, got {totals}") }
}

fn main() {
  year = 365 * 24 * 60 * 60
  million = 1_000_000

  check("a year of seconds, merged", Totals { runs: 1, covered: year, merged: year - 1 }, () => {
    var job = Controller.new("job", after: second(0), policy: Policy { max_jitter: 1ms })
    catch_up(edit job, second(year) + 1ms)
  })

  check(
    "a million waiting runs, saved and restored",
    Totals { runs: million, covered: million },
    () => {
      var job = Controller.new("job", after: second(0), policy: Policy {
        on_pause: :wait,
        max_waiting: million,
      })

      job.pause(second(0))
      _ = catch_up(edit job, second(million))
      job = Controller.restore(job.save())
      job.resume(second(million))
      catch_up(edit job, second(million))
    },
  )

  check("a million runs at once", Totals { runs: million, covered: million }, () => {
    policy = Policy { on_downtime: :wait, max_waiting: million, max_running: million }
    var job = Controller.new("job", after: second(0), policy: policy)
    totals = catch_up(edit job, second(million), finishes_runs: false)
    for run in job.running() { job.finish(run.scheduled, second(million)) }
    totals
  })

  // Each retry takes a tick of its own, while all the others are due too.
  many = 200_000
  check(
    "many time-outs at once, retried one at a time",
    Totals { retried: many, skipped: 1 },
    () => {
      policy = Policy {
        on_downtime: :wait,
        max_waiting: many,
        max_running: many,
        max_attempts: 2,
        first_wait: 1s,
        time_limit: 1s,
      }

      var job = Controller.new("job", after: second(0), policy: policy)
      _ = catch_up(edit job, second(many), finishes_runs: false)
      job.set_policy(Policy { ..policy, max_running: 1, on_overlap: :skip }, second(many))
      lost = catch_up(edit job, second(many + 1))
      if lost != Totals { timed_out: many, skipped: 1 } { panic("the time-outs gave {lost}") }
      job = Controller.restore(job.save())
      catch_up(edit job, second(many + 2))
    },
  )

  check(
    "a change of schedule behind a million occurrences",
    Totals { runs: 1, covered: million, merged: million - 1 },
    () => {
      var job = Controller.new("job", after: second(0), policy: Policy { batch_size: million })
      job.change_schedule(second(million), from: after => after + 1s)
      job = Controller.restore(job.save())

      // Small batches show that a tick doesn't go through all that's carried.
      job.set_policy(Policy { batch_size: 1 }, second(million))
      catch_up(edit job, second(million))
    },
  )

  // Each change carries one occurrence, behind all of those before it.
  check(
    "a million changes of schedule with no tick",
    Totals { runs: million, covered: million },
    () => {
      policy = Policy {
        on_downtime: :wait,
        on_overlap: :wait,
        max_waiting: million,
        batch_size: million,
      }

      var job = Controller.new("job", after: second(0), policy: policy)
      for n in 1..=million {
        job.change_schedule(second(3 * n), from: after => after + 2s)
      }

      catch_up(edit job, second(3 * million))
    },
  )

  check(
    "a million pauses with no tick",
    Totals { runs: 1, covered: million, merged: million - 1, skipped: million },
    () => {
      var job = Controller.new("job", after: second(0), policy: Policy { on_pause: :skip })
      for n in 0..million {
        job.pause(second(2 * n + 1))
        job.resume(second(2 * n + 2))
      }

      catch_up(edit job, second(2 * million))
    },
  )
}
