// Keeps account of a job's occurrences: how far the schedule has been read, which runs are waiting,
// and which are unfinished. It knows nothing of clocks or policies.

import json { Json }

// One execution of the job. `scheduled` is the time of its own occurrence, which no other run of
// the job shares, so it also serves as the run's id.
//
// It stands for `count` occurrences: its own, and those that were merged into it, of which the last
// was scheduled for `latest`.
pub data Run { scheduled: Moment, latest: Moment, count: Int }
  where 1 <= count <= (latest - scheduled).micros() + 1

pub type Ledger {
  // Every occurrence up to this time has been entered, and none after it. It never goes back.
  pub readonly read_until: Moment,
  pub readonly waiting: Deque<Run>,
  pub readonly running: Map<Moment, Run>,
}
  claim every i in 1..@waiting.size { @waiting[i - 1].latest < @waiting[i].scheduled },
    "the waiting runs must be in order"
  claim every run in @waiting { run.latest <= @read_until }, "a waiting run must have been read"
  claim every scheduled, run in @running {
    scheduled == run.scheduled
      and run.latest <= @read_until
      and (@waiting.is_empty() or run.latest < @waiting[0].scheduled)
  },
    "an unfinished run must have been read, and come before the waiting ones"

pub Ledger is Json
pub Ledger is Equal

pub fn Ledger.new(after: Moment) -> Ledger {
  Ledger { read_until: after, waiting: Deque(), running: Map() }
}

// Enters the next occurrence as a run of its own, at the back of the queue.
pub fn Ledger.enqueue(edit self, scheduled: Moment) {
  require scheduled > @read_until

  @waiting.push_back(Run { scheduled, latest: scheduled, count: 1 })
  @read_until = scheduled
}

// Enters the next occurrence as part of the newest waiting run, and returns that run's id.
pub fn Ledger.merge(edit self, scheduled: Moment) -> Moment {
  require scheduled > @read_until, not @waiting.is_empty()

  newest = @waiting.size - 1
  run = @waiting[newest]
  @waiting[newest] = Run { ..run, latest: scheduled, count: run.count + 1 }
  @read_until = scheduled
  run.scheduled
}

// Enters the next occurrence as one that won't run.
pub fn Ledger.skip(edit self, scheduled: Moment) {
  require scheduled > @read_until

  @read_until = scheduled
}

// Starts the run that has waited longest.
pub fn Ledger.start(edit self) -> Run {
  require not @waiting.is_empty()

  run = @waiting[0]
  @waiting.pop_front()
  @running[run.scheduled] = run
  run
}

// Returns false if no such run is unfinished.
pub fn Ledger.finish(edit self, scheduled: Moment) -> Bool {
  @running.swap_remove(scheduled) is not none
}
