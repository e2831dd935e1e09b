// Shows that a run's count agrees with the merges that were reported.

part of proved

// If a run is in a list at most once, the extras that are found under its id are its own.
proof fn extras_of_waiting(runs: [Run], id: Moment) {
  claim if runs.count(run => run.scheduled == id) == 0 { runs.sum(run => extras(run, id)) == 0 }
  claim every found in runs {
    if found.scheduled == id and runs.count(run => run.scheduled == id) <= 1 {
      runs.sum(run => extras(run, id)) == found.count - 1
    }
  }

  if runs.size > 0 { extras_of_waiting(runs[..runs.size - 1], id) }
}

// The same, for the runs that have started.
proof fn extras_of_started(decisions: [Decision], id: Moment) {
  claim times_started(decisions, id) <= times_reported(decisions, id)
  claim if times_started(decisions, id) == 0 { extras_started(decisions, id) == 0 }
  claim every decision in decisions {
    if decision is :started(run) and run.scheduled == id and times_started(decisions, id) <= 1 {
      extras_started(decisions, id) == run.count - 1
    }
  }

  if decisions.size > 0 { extras_of_started(decisions[..decisions.size - 1], id) }
}

spec fn has_true_count(job: Controller, decisions: [Decision], id: Moment) -> Bool {
  merges = merges_into(decisions, id)
  if merges > 0 and times_started(decisions, id) + job.times_waiting(id) != 1 { return false }
  every run in job.queue() {
    if run.scheduled == id { run.count == 1 + merges }
  }
    and every decision in decisions {
      if decision is :started(run) and run.scheduled == id { run.count == 1 + merges }
    }
}

proof fn counts_follow(job: Controller, decisions: [Decision], id: Moment) {
  require times_reported(decisions, id) + job.times_waiting(id) <= 1
  require extras_started(decisions, id) + job.extras_waiting(id) == merges_into(decisions, id)
  claim has_true_count(job, decisions, id)

  extras_of_waiting(job.queue(), id)
  extras_of_started(decisions, id)
}
