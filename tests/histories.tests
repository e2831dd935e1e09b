// The inputs that are drawn for comparing.tests and splicing.tests.

import random
import recurring { Overflow, Policy, Rule }
import ./helpers { minute }

type Few = Int where 1 <= it <= 3
type Attempts = Int where 1 <= it <= 4
type Minutes = Int where 0 <= it <= 40
type Limit = Int where 1 <= it <= 40

// Rules are drawn from small ranges, so that a short test reaches each limit.
pub data Rules {
  on_pause: Rule,
  on_overlap: Rule,
  on_downtime: Rule,
  on_full_queue: Overflow,
  grace: Minutes,
  max_jitter: Minutes?,
  max_running: Few,
  max_waiting: Few,
  batch_size: Few,
  max_attempts: Attempts,
  first_wait: Minutes,
  longest_wait: Minutes,
  time_limit: Limit?,
}

pub fn Rules.policy(self) -> Policy {
  Policy {
    on_pause: @on_pause,
    on_overlap: @on_overlap,
    on_downtime: @on_downtime,
    on_full_queue: @on_full_queue,
    grace: @grace * 1m,
    max_jitter: (@max_jitter else 0) * 1m,
    max_running: @max_running,
    max_waiting: @max_waiting,
    batch_size: @batch_size,
    max_attempts: @max_attempts,
    first_wait: @first_wait * 1m,
    longest_wait: @longest_wait * 1m,
    time_limit: if @time_limit is some(limit) { limit * 1m } else { none },
  }
}

type Period = Int where 3 <= it <= 30

// Each multiple of `period` minutes, up to the minute `end` if there is one.
pub data Schedule { period: Period, end: u16? }

pub fn Schedule.next(self, after: Moment) -> Moment? {
  scheduled = after.round_down(@period * 1m) + @period * 1m
  if @end is some(end) and scheduled > minute(end) { none } else { scheduled }
}

pub type Call =
  | nothing
  | restart
  | finish(Few)
  | abandon(Few)
  | report_failure(Few)
  | misreport(Few, Attempts)
  | pause
  | resume
  | set_policy(Rules)
  | set_schedule(Schedule)  // The controller isn't told.
  | change_schedule(Schedule)

// What follows a call. A single tick may leave a backlog half read for the next call to meet.
pub type Ticks = no_tick | one_tick | catch_up

// How far the clock moves before a call. It mostly goes forward.
pub type Shift = Int where -15 <= it <= 45

pub data Step { shift: Shift, call: Call, ticks: Ticks }

// How a job is set up, and all that's then done to it.
pub data History { rules: Rules, schedule: Schedule, seed: u64, steps: List<Step> }

// Generated lists are mostly too short to fill a queue and then interrupt a backlog.
pub fn long_history(seed: u64) -> History {
  var rng = random.new(seed)
  rules = any_rules(edit rng)
  steps = List.filled_by(200, _ => any_step(edit rng))
  History { rules, schedule: Schedule { period: 10, end: none }, seed, steps }
}

fn pick<T: Copy + Owned>(edit rng: random.Rng, choices: [T]) -> T {
  choices[rng.below(choices.size)]
}

fn any_rules(edit rng: random.Rng) -> Rules {
  Rules {
    on_pause: pick(edit rng, Rule.all),
    on_overlap: pick(edit rng, Rule.all),
    on_downtime: pick(edit rng, Rule.all),
    on_full_queue: pick(edit rng, Overflow.all),
    grace: pick(edit rng, [0, 1, 5, 40]),
    max_jitter: pick(edit rng, [0, 0, 5, 40]),
    max_running: 1 + rng.below(3),
    max_waiting: 1 + rng.below(3),
    batch_size: 1 + rng.below(3),
    max_attempts: 1 + rng.below(4),
    first_wait: pick(edit rng, [0, 1, 5, 20]),
    longest_wait: pick(edit rng, [0, 3, 40, 40]),
    time_limit: if rng.below(2) == 0 { pick(edit rng, [1, 5, 10, 40]) } else { none },
  }
}

fn any_schedule(edit rng: random.Rng) -> Schedule {
  Schedule {
    period: pick(edit rng, [3, 5, 10, 30]),
    end: if rng.below(3) == 0 { u16(rng.below(1000)) } else { none },
  }
}

fn any_step(edit rng: random.Rng) -> Step {
  call: Call = match rng.below(18) {
    0 => :restart
    1..=3 => :finish(1 + rng.below(2))
    4 => :abandon(1 + rng.below(2))
    5 => :pause
    6 | 7 => :resume
    8 => :set_policy(any_rules(edit rng))
    9 => :set_schedule(any_schedule(edit rng))
    10..=12 => :report_failure(1 + rng.below(2))
    13 => :misreport(1 + rng.below(2), 1 + rng.below(3))
    14 => :change_schedule(any_schedule(edit rng))
    else => :nothing
  }

  // These often land on an occurrence, or on the time of the call before.
  shift = pick(edit rng, [-15, -5, -1, 0, 0, 1, 1, 4, 5, 5, 10, 45])
  Step { shift, call, ticks: pick(edit rng, [Ticks.no_tick, :one_tick, :one_tick, :catch_up]) }
}
