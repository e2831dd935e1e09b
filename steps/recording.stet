// Keeps the record of the past by which an occurrence that's read late is judged.

part of recurring

// Brings the history up to date with the present state.
fn Controller.record(edit self, now: Moment) {
  @paused.set(@is_paused(), now)
  @busy.set(@is_busy(), now)
}

// Forgets what was only kept to judge the backlog by, once all of that has been read.
fn Controller.forget_backlog(edit self, now: Moment) {
  // A new schedule or new jitter could make an occurrence due before `now`, but never before this.
  @paused.forget_until(@last_due)
  @busy.forget_until(@last_due)
  @former_jitter = none

  // If some time-outs didn't fit, the next tick carries on with them. This tick's batch is then
  // full, so nothing starts.
  if not @has_overdue_attempt(now) { @lost_runs = 0 }
}

fn Controller.is_busy(self) -> Bool { @ledger.unfinished() >= @policy.max_running }
