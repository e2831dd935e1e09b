// The claims that are about more than one call. Each is on a function that makes the real calls.
// None of this is ever run, and the package's users can't import it.

part laws/calls            // Stands in for a user, who may make any calls with any schedules.
part laws/occurrences      // Each is accounted for once, in order and not early.
part laws/attempts         // Each run ends once, and isn't tried too often.
part laws/change_schedule  // A change loses no old occurrence, and the new ones count from it.
part laws/waking           // A caller who ticks on time gets its run.
part laws/failures         // A schedule that moves forward never fails a tick.

// The lemmas that those need.
part proofs/counts, proofs/attempts, proofs/waking

import ./jitter
import ./recurring {
  Cause, Controller, Decision, Policy, Run, Stage, WaitingOutJitter, after_decision,
  after_decisions, extras, extras_started, merges_into, nothing_is_carried_before, starts,
  starts_in_order, is_about_occurrence, losses, times_ahead, times_reported, times_started,
}

pub proof fn restoring_gives_what_was_saved(job: Controller) {
  claim Controller.restore(job.save()) == job
}

pub proof fn jitter_ignores_the_rest_of_the_state(a: Controller, b: Controller, scheduled: Moment) {
  require a.seed == b.seed, a.job == b.job, a.policy.max_jitter == b.policy.max_jitter
  claim a.jitter(scheduled) == b.jitter(scheduled)
}
