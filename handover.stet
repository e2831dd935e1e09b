// Holds what a change of schedule leaves for later ticks.

import json { Json }

// The present schedule counts from `time`. `carried` has the occurrences that earlier schedules had
// up to then, and that no tick has read yet. Only their scheduled times are kept, so that all else
// about them is decided as it would have been without the change.
pub type Handover { pub readonly time: Moment, pub readonly carried: Deque<Moment> }
  claim every i in 1..@carried.size { @carried[i - 1] < @carried[i] }, "must be in order"
  claim every scheduled in @carried { scheduled <= @time }, "can't be later than the change"

pub Handover is Json
pub Handover is Equal

pub fn Handover.new(time: Moment) -> Handover { Handover { time, carried: Deque() } }

// Moves on to `until`, and carries the occurrences that are passed on the way.
pub fn Handover.extend(edit self, occurrences: [Moment], until: Moment) {
  proved require until >= @time
  proved require every i in 1..occurrences.size { occurrences[i - 1] < occurrences[i] }
  proved require every scheduled in occurrences { @time < scheduled <= until }
  claim @time == until and @carried.items() == (old self).carried.items() + occurrences

  @time = until
  for scheduled in occurrences { @carried.push_back(scheduled) }
}

// Lets go of the first `count` occurrences, which a tick has read.
pub fn Handover.release(edit self, count: Size) {
  proved require count <= @carried.size
  claim @time == old @time
  claim @carried.items() == (old self).carried.items()[count..]

  for _ in 0..count { @carried.pop_front() }
}
