// The README's first example. test/readme.stet checks that it's the same.

import recurring { Controller }

fn hourly(after: Moment) -> Moment? { after.round_down(1h) + 1h }

fn do_what_is_due(edit job: Controller, now: Moment) {
  Console.print("It's {now}.")
  loop {
    tick = job.tick(now, hourly)
    var wake = tick.wake
    for decision in tick.decisions {
      if decision is :merged(scheduled, cause, _) {
        Console.print("  Merge {scheduled} because of {cause}.")
      } else if decision is :started(run) {
        Console.print("  Run {run.scheduled}, which stands for {run.count}.")
        job.finish(run.scheduled, now)
        wake = :now  // A run that has ended may let another start.
      }
    }

    if wake is :at(time) { Console.print("  Sleep until {time}.") }
    if wake is not :now { return }
  }
}

fn main() {
  midnight = Moment.epoch()
  var job = Controller.new("report", after: midnight)
  do_what_is_due(edit job, midnight + 1h)        // It's on time.
  do_what_is_due(edit job, midnight + 4h + 30m)  // The program has been down since then.
  do_what_is_due(edit job, midnight + 2h)        // The clock has been set back.
}
