// Keeps the record of the past by which an occurrence that's read late is judged.

part of recurring

// Brings the history up to date with the present state.
fn Controller.record(edit self, now: Moment) {
  @paused.set(@is_paused(), now)
  @busy.set(@is_busy(), now)
}

fn Controller.is_busy(self) -> Bool { @ledger.unfinished() >= @policy.max_running }
