// The schedules that tests use by name. Fix a second argument as in `daily(_, 9h)`.

pub fn every_ten(after: Moment) -> Moment? { after.round_down(10m) + 10m }

pub fn hourly(after: Moment) -> Moment? { after.round_down(1h) + 1h }

// At 1:00 and 13:00.
pub fn twice_daily(after: Moment) -> Moment? { (after - 1h).round_down(12h) + 13h }

pub fn daily(after: Moment, time_of_day: Duration) -> Moment? {
  (after - time_of_day).round_down(24h) + 24h + time_of_day
}

pub fn interval(after: Moment, length: Duration) -> Moment? { after + length }

// At 1:00 on the first day.
pub fn once(after: Moment) -> Moment? {
  only = Moment.epoch() + 1h
  if after < only { only } else { none }
}

pub fn empty(_after: Moment) -> Moment? { none }
