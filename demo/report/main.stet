// The README's first program. test/readme.stet checks that it's the same.

import clock
import io
import recurring { Controller }

fn load() -> Controller {
  saved = io.read("job.json") catch io.Error { reason: :missing, .. } {
    return Controller.new("report", after: Clock.now())
  }

  Controller.restore(saved)
}

fn main() {
  var job = load()

  // A crash interrupted these.
  for run in job.running() { job.abandon(run.scheduled, run.attempt) }

  loop {
    tick = job.tick(Clock.now(), after => after.round_down(1h) + 1h)
    io.save("job.json", job.save())  // Save first, and then act.

    var wake = tick.wake
    for decision in tick.decisions {
      :started(run) | :retried(run) = decision else continue
      Console.print("reporting on {run.count} hours, up to {run.latest}")
      job.finish(run.scheduled, Clock.now(), run.attempt)
      wake = :now
    }

    match wake {
      :now => {}
      :at(time) => if clock.sleep_until(time) is not :woke { return }
      :idle => return
    }
  }
}
