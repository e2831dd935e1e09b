// Keeps account of a job's occurrences: how far the schedule has been read, which runs are waiting,
// running or between attempts. It knows nothing of clocks or policies.

import json { Json }
import ./alarms { Alarms }
import ./policy { Positive }

// One execution of the job. `scheduled` is the time of its own occurrence, which no other run of
// the job shares, so it also serves as the run's id.
//
// It stands for `count` occurrences: its own, and those that were merged into it, of which the last
// was scheduled for `latest`. `attempt` is the one that's running, or else the next to start.
pub data Run { scheduled: Moment, latest: Moment, count: Int, attempt: Positive = 1 }
  where 1 <= count <= (latest - scheduled).micros() + 1

pub Run is Json { omits_defaults = true }

pub type Ledger {
  // Every occurrence up to this time has been entered, and none after it. It never goes back.
  pub readonly read_until: Moment,
  pub readonly waiting: Deque<Run>,
  pub readonly running: Map<Moment, Run>,
  pub readonly deadlines: Alarms = Alarms.new(),

  // The runs that are between attempts, and when their retries are due. One that's due at the next
  // tick has the time `start_of_time`, which `Due.time` and `Due.from_time` convert.
  pub readonly retrying: Map<Moment, Run> = Map(),
  pub readonly retry_times: Alarms = Alarms.new(),
}
  claim every i in 1..@waiting.size { @waiting[i - 1].latest < @waiting[i].scheduled },
    "the waiting runs must be in order"
  claim every run in @waiting { run.latest <= @read_until }, "a waiting run must have been read"
  claim every run in @waiting { run.attempt == 1 }, "a waiting run can't have been tried"
  claim every scheduled, run in @running {
    scheduled == run.scheduled
      and run.latest <= @read_until
      and (@waiting.is_empty() or run.latest < @waiting[0].scheduled)
  },
    "an unfinished run must have been read, and come before the waiting ones"
  claim every scheduled, run in @retrying {
    scheduled == run.scheduled
      and run.latest <= @read_until
      and (@waiting.is_empty() or run.latest < @waiting[0].scheduled)
  },
    "a run that's to be retried must have been read, and come before the waiting ones"
  claim every scheduled, run in @retrying { run.attempt > 1 and not @running.has(scheduled) },
    "a run that's to be retried must have been tried, and not be running"
  claim every scheduled, _ in @retrying { @retry_times.get(scheduled) is not none },
    "each retry must have a time"
  claim @retry_times.are_all_in(@retrying), "each retry's time must have a run"
  claim @deadlines.are_all_in(@running), "each deadline must have a running attempt"

pub Ledger is Json { omits_defaults = true }
pub Ledger is Equal

pub fn Ledger.new(after: Moment) -> Ledger {
  Ledger { read_until: after, waiting: Deque(), running: Map() }
}

// Enters the next occurrence as a run of its own, at the back of the queue.
pub fn Ledger.enqueue(edit self, scheduled: Moment) {
  require scheduled > @read_until

  @waiting.push_back(Run { scheduled, latest: scheduled, count: 1 })
  @read_until = scheduled
}

// Enters the next occurrence as part of the newest waiting run, and returns that run's id.
pub fn Ledger.merge(edit self, scheduled: Moment) -> Moment {
  require scheduled > @read_until, not @waiting.is_empty()

  newest = @waiting.size - 1
  run = @waiting[newest]
  @waiting[newest] = Run { ..run, latest: scheduled, count: run.count + 1 }
  @read_until = scheduled
  run.scheduled
}

// Enters the next occurrence as one that won't run.
pub fn Ledger.skip(edit self, scheduled: Moment) {
  require scheduled > @read_until

  @read_until = scheduled
}

// Starts the run that has waited longest.
pub fn Ledger.start(edit self, deadline: Moment?) -> Run {
  require not @waiting.is_empty()

  run = @waiting[0]
  @waiting.pop_front()
  @running[run.scheduled] = run
  @deadlines.set(run.scheduled, deadline)
  run
}

// Starts the next attempt of a run that's waiting for it.
pub fn Ledger.retry(edit self, scheduled: Moment, deadline: Moment?) -> Run {
  require @retrying.has(scheduled)

  run = @retrying.swap_remove(scheduled) else panic("the run is waiting for a retry")
  @retry_times.set(scheduled, none)
  @running[scheduled] = run
  @deadlines.set(scheduled, deadline)
  run
}

// Ends a run's attempt. That ends the run too, unless there's a time for a retry.
pub fn Ledger.stop(edit self, scheduled: Moment, retry_at: Moment?) {
  require @running.get(scheduled) is some(run)
    and (retry_at is none or run.attempt < Int.max_value())

  run = @running.swap_remove(scheduled) else panic("the run is running")
  @deadlines.set(scheduled, none)
  if retry_at is none { return }
  @retrying[scheduled] = Run { ..run, attempt: run.attempt + 1 }
  @retry_times.set(scheduled, retry_at)
}

// How many places are taken. A run keeps its place between attempts.
pub fn Ledger.unfinished(self) -> Int { @running.size + @retrying.size }
