// The README's example of changing the schedule. test/readme.stet checks that it's the same.

import recurring { Controller, Decision, NotCaughtUp }

fn daily(after: Moment) -> Moment? { after.round_down(24h) + 24h }

// This fails with WaitingOutJitter if no tick can help. Even then, save and act on `decisions`.
fn stop_being_daily(edit job: Controller, now: Moment, edit decisions: List<Decision>) {
  loop {
    job.change_schedule(now, from: daily) catch NotCaughtUp(_) {
      decisions += job.tick(now, daily).decisions
      continue
    }

    return
  }
}

type Days = Int where 0 <= it <= 20
type Batch = Int where 1 <= it <= 3

test "the README's change of schedule ends, and loses no day, whatever the backlog and jitter" (
  seed: u64,
  days: Days,
  jitter: Days,
  batch_size: Batch,
) {
  policy = recurring.Policy { max_jitter: jitter * 24h, batch_size }
  var job = Controller.new("snapshot", after: Moment.epoch(), policy: policy, seed: seed)
  var decisions = List<Decision>()
  now = Moment.epoch() + days * 24h
  stop_being_daily(edit job, now, edit decisions) catch recurring.WaitingOutJitter(refusal) {
    expect refusal.until > now
    job.set_policy(recurring.Policy { ..policy, batch_size: 20 }, now)
    stop_being_daily(edit job, now, edit decisions)
  }

  later = now + jitter * 24h
  loop {
    for run in job.running() { job.finish(run.scheduled, later) }
    tick = job.tick(later, _ => none)
    decisions += tick.decisions
    if tick.wake is :idle and job.running().is_empty() { break }
  }

  expect decisions.map(decision => decision.scheduled()).sorted()
    == List.filled_by(days, day => Moment.epoch() + (day + 1) * 24h)
}
