// The README's hourly program. test/readme.stet checks that it's the same.

import clock
import io
import recurring { Controller, Policy }

fn load() -> Controller {
  saved = io.read("job.json") catch io.Error { reason: :missing, .. } {
    return Controller.new("report", after: Clock.now())
  }

  Controller.restore(saved)
}

fn main() {
  var job = load()
  job.set_policy(Policy { ..job.policy, max_attempts: 3 }, Clock.now())

  // A crash interrupted these.
  for run in job.running() {
    if job.abandon(run.scheduled, run.attempt) is :given_up {
      io.write_stdout("gave up on {run.count} hours, up to {run.latest}\n")
    }
  }

  loop {
    tick = job.tick(Clock.now(), after => after.round_down(1h) + 1h)
    io.save("job.json", job.save())  // Save first, and then act.

    var wake = tick.wake
    for decision in tick.decisions {
      :started(run) | :retried(run) = decision else continue
      io.write_stdout("reporting on {run.count} hours, up to {run.latest}\n")
      job.finish(run.scheduled, Clock.now(), run.attempt)
      wake = :now
    }

    match wake {
      :now => {}
      :at(time) => if clock.sleep_until(time) is not :woke { return }
      :idle => return
    }
  }
}
