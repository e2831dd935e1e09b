// What a user chooses about a job, and what those choices mean for one occurrence.

import time

pub type Positive = Int where it >= 1
pub type Leeway = time.Seconds where it >= 0s
pub type TimeLimit = time.Seconds where it > 0s

// What to do with an occurrence that couldn't start when it was due.
pub type Rule =
  | wait   // It gets a run of its own, later.
  | merge  // It joins the newest waiting run. If there's none, it waits, and others may join it.
  | skip   // It never runs.

// What to do with an occurrence that would wait, when the queue has no room for it.
pub type Overflow = merge | skip

// Why an occurrence was merged or skipped.
pub type Cause = pause | overlap | downtime | full_queue

// The defaults drop nothing: whatever was missed is made up for by one run. If more than one rule
// fits an occurrence, the first of them applies.
pub data Policy {
  // For an occurrence that falls while the job is paused.
  on_pause: Rule = :merge,

  // For an occurrence that falls while no more runs may start.
  on_overlap: Rule = :merge,

  // For an occurrence that no tick reads until more than `grace` after it was due. If
  // `max_jitter` has just changed, the old one's window has to have passed by that much too.
  on_downtime: Rule = :merge,
  grace: Leeway = 1m,

  // Each occurrence is due some time less than this after it's scheduled.
  max_jitter: Leeway = 0s,

  // How many runs may be unfinished at once, counting those that are waiting for a retry.
  max_running: Positive = 1,

  // How many runs the rules may leave waiting, and what happens to further occurrences.
  max_waiting: Positive = 1000,
  on_full_queue: Overflow = :merge,

  // The most occurrences that one tick reads, and the most decisions that it returns. It's also
  // the most that a change of schedule may leave outstanding.
  batch_size: Positive = 1000,

  // How many times a run may be tried. A retry is due `first_wait` after the failure, doubled for
  // each earlier attempt, and at most `longest_wait` after it.
  max_attempts: Positive = 1,
  first_wait: Leeway = 1m,
  longest_wait: Leeway = 1h,

  // How long an attempt may run before a tick reports that it has timed out.
  time_limit: TimeLimit? = none,
}

// What becomes of an occurrence as it's read.
pub type Fate = queued | merged(Cause) | skipped(Cause)

// Decides the fate of an occurrence that was held up by `cause`, with `waiting` runs in the queue.
internal fn Policy.fate(self, cause: Cause, waiting: Size) -> Fate {
  overflows = @rule_for(cause) == :wait and waiting >= @max_waiting
  deciding: Cause = if overflows { :full_queue } else { cause }
  match @rule_for(deciding) {
    :skip => :skipped(deciding)
    :merge => if waiting == 0 { :queued } else { :merged(deciding) }
    :wait => :queued
  }
}

// When an attempt that starts at `now` times out, if it ever does.
internal fn Policy.deadline(self, now: Moment) -> Moment? { now + try @time_limit }

// How long a run waits for its retry, once this attempt has failed.
internal fn Policy.wait_after(self, attempt: Positive) -> Duration {
  claim result.micros() == min(@first_wait.micros() * (1 << (attempt - 1)), @longest_wait.micros())

  // 60 doublings take even a microsecond to the longest Duration, where multiplying stops.
  min(@first_wait * (1 << min(attempt - 1, 60)), @longest_wait)
}

fn Policy.rule_for(self, cause: Cause) -> Rule {
  match cause {
    :pause => @on_pause
    :overlap => @on_overlap
    :downtime => @on_downtime
    :full_queue => match @on_full_queue {
      :merge => :merge
      :skip => :skip
    }
  }
}
