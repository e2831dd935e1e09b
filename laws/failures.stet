// Which failures can't happen if the schedule moves forward.

part of proved

// A tick never fails on a schedule that moves forward.
pub fn tick_on_sound_schedule(edit job: Controller, now: Moment, answers: Map<Moment, Moment>) {
  claim succeeds

  _ = job.tick(now, after => look_up_later(answers, after))
}

fn look_up_later(answers: Map<Moment, Moment>, after: Moment) -> Moment? {
  answer = try answers.get(after)
  if answer > after { answer } else { none }
}

fn change_after_tick(edit job: Controller, now: Moment, next: fn(Moment) -> Moment?) {
  if job.tick(now, next).wake is not :now {
    job.change_schedule(now, from: next) catch WaitingOutJitter(_) {}
  }
}

// Once a tick has caught up on such a schedule, a change at the same time never asks for another,
// so ticking until it stops asking comes to an end.
pub fn change_on_sound_schedule(edit job: Controller, now: Moment, answers: Map<Moment, Moment>) {
  claim succeeds

  change_after_tick(edit job, now, after => look_up_later(answers, after))
}
