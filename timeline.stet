// Remembers when a condition was on, so that an occurrence which is read late can be judged by what
// was true when it was due.

import json { Json }

// The condition is off at first, and changes at each of the flips. A period includes its start and
// not its end.
pub type Timeline { flips: List<Moment> }
  claim @flips.is_sorted(), "must be in order"

pub Timeline is Json
pub Timeline is Equal

pub fn Timeline.new() -> Timeline {
  claim not result.is_on() and every at: Moment { not result.was_on(at) }

  Timeline { flips: [] }
}

pub fn Timeline.is_on(self) -> Bool { @flips.size % 2 == 1 }

pub fn Timeline.was_on(self, at: Moment) -> Bool { @flips_until(at) % 2 == 1 }

// Records the condition from `now` onward. If the clock has stepped back, this replaces what was
// recorded for later times. Otherwise a period that ended while the clock was years ahead would
// cover all of those years.
pub fn Timeline.set(edit self, is_on: Bool, now: Moment) {
  claim @is_on() == is_on
  claim every at: Moment {
    @was_on(at) == if at >= now { is_on } else { (old self).was_on(at) }
  }

  @flips.truncate(@flips_until(now))
  if @is_on() != is_on { @flips.push(now) }
}

// Forgets the periods that had ended by `until`.
pub fn Timeline.forget_until(edit self, until: Moment) {
  claim @is_on() == (old self).is_on()
  claim every at: Moment {
    if at >= until { @was_on(at) == (old self).was_on(at) }
  }

  passed = @flips_until(until)
  if passed >= 2 { @flips = copy @flips[passed - passed % 2..] }
}

fn Timeline.flips_until(self, at: Moment) -> Size { @flips.partition_point(flip => flip <= at) }
