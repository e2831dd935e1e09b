// Finds the occurrences that no tick has read, and when they are due. It changes nothing.

part of recurring

type Occurrence { scheduled: Moment, due: Moment }

// The occurrences that one tick enters, and when the one after them is due.
type Batch { occurrences: List<Occurrence>, next_due: Moment? }

internal fn Controller.carried_at(self, index: Int) -> Moment? {
  claim result == @carried_times().get(index)

  (try @handover).carried.get(index)
}

// The schedule's unread occurrences up to `now`. It stops once it has more than `limit`.
fn Controller.look_ahead<E>(
  self,
  now: Moment,
  limit: Int,
  next: fn(Moment) -> Moment? fails E,
) -> List<Moment> fails BadSchedule | E {
  claim if fails BadSchedule(bad) { next(bad.after) == bad.answer and bad.answer <= bad.after }
  claim if succeeds {
    every i in 1..result.size { result[i - 1] < result[i] }
  }

  claim if succeeds {
    every scheduled in result { @accounted_until() < scheduled <= now }
  }

  claim if succeeds and result.size > 0 { next(@accounted_until()) == result[0] }
  claim if succeeds {
    (result.size > limit) == (count_ahead(next, @accounted_until(), now) > limit)
  }

  claim if succeeds and result.size <= limit {
    every time: Moment {
      result.count_of(time)
        == if time <= now { times_ahead(next, @accounted_until(), time) } else { 0 }
    }
  }

  claim if succeeds {
    every time: Moment {
      if time <= @accounted_until() or result.has(time) {
        @due_among(@carried_times() + result, time) == @due_time(next, time)
      }
    }
  }

  var found = List<Moment>(), after = @accounted_until()
  while found.size <= limit {
    decreases limit - found.size + 1
    invariant after == (found.last() else @accounted_until()) and after >= @accounted_until()
    invariant every earlier in found { @accounted_until() < earlier <= min(after, now) }
    invariant found.size + count_ahead(next, after, now)
      == count_ahead(next, @accounted_until(), now)
    invariant every time: Moment {
      found.count_of(time) + times_ahead(next, after, time)
        == times_ahead(next, @accounted_until(), time)
    }

    invariant every time: Moment {
      @due_on_schedule(next, after, @due_among(@carried_times() + found, time), time)
        == @due_time(next, time)
    }

    scheduled = next(after) else break
    if scheduled <= after { fail BadSchedule { after, answer: scheduled } }
    if scheduled > now { break }
    found.push(scheduled)
    after = scheduled
  }

  found
}

// When an occurrence is due, if the one before it is due at `last_due`. Jitter may be longer than
// the gap between occurrences, but never puts them out of order.
inline fn Controller.due(self, scheduled: Moment, last_due: Moment) -> Moment {
  max(scheduled + @jitter(scheduled), last_due)
}

fn Controller.read_batch<E>(
  self,
  now: Moment,
  at_most: Int,
  next: fn(Moment) -> Moment? fails E,
) -> Batch fails BadSchedule | E {
  claim if fails BadSchedule(bad) { next(bad.after) == bad.answer and bad.answer <= bad.after }
  claim if succeeds { result.occurrences.size <= max(at_most, 0) }
  claim if succeeds and result.next_due is some(due) and due <= now {
    result.occurrences.size >= at_most
  }

  claim if succeeds { are_in_order(result.occurrences, @read_until()) }
  claim if succeeds and result.occurrences.size > 0 {
    end_of(result.occurrences, @read_until()) > @read_until()
  }

  claim if succeeds {
    end_of(result.occurrences, @read_until()) <= max(now, @read_until())
  }

  claim if succeeds {
    every scheduled in @carried_after(result.occurrences.size) {
      scheduled > end_of(result.occurrences, @read_until())
    }
  }

  claim if succeeds {
    every time: Moment {
      times_read(result.occurrences, time)
          + @carried_after(result.occurrences.size).count_of(time)
          + times_ahead(next, @accounted_after(result.occurrences), time)
        == @times_unread(next, time)
    }
  }

  claim if succeeds and result.occurrences.size >= @carried_times().size {
    if @next_after(result.occurrences, next) is some(scheduled) {
      scheduled > @accounted_after(result.occurrences)
    }
  }

  claim if succeeds {
    result.next_due == @next_after(result.occurrences, next).map(scheduled => {
      max(scheduled + @jitter(scheduled), result.occurrences.last()?.due else @last_due)
    })
  }

  claim if succeeds {
    every occurrence in result.occurrences {
      occurrence.scheduled + @jitter(occurrence.scheduled) <= occurrence.due <= now
    }
  }

  // This is kept apart, since a claim that calls `next` is of no use if `next` has side effects.
  claim if succeeds {
    every occurrence in result.occurrences {
      occurrence.due == @due_time(next, occurrence.scheduled)
    }
  }

  var occurrences = List<Occurrence>(), last_due = @last_due
  while @carried_at(occurrences.size) is some(scheduled) {
    decreases at_most - occurrences.size
    invariant occurrences.size <= @carried_times().size
    invariant last_due == (occurrences.last()?.due else @last_due)
    invariant every i, occurrence in occurrences { occurrence.scheduled == @carried_times()[i] }
    invariant every later in @carried_after(occurrences.size) {
      later > end_of(occurrences, @read_until())
    }

    invariant every time: Moment {
      times_read(occurrences, time) == @carried_times()[..occurrences.size].count_of(time)
    }

    invariant every time: Moment {
      if time >= end_of(occurrences, @read_until()) {
        @due_among(@carried_times()[..occurrences.size], time) == last_due
      }
    }

    proof later_times_delay_nothing(self, @carried_times(), occurrences.size + 1, scheduled)
    due = @due(scheduled, last_due)
    if due > now or occurrences.size >= at_most { return Batch { occurrences, next_due: due } }

    occurrences.push(Occurrence { scheduled, due })
    last_due = due
  }

  var after = @accounted_until()
  loop {
    decreases at_most - occurrences.size
    invariant last_due == (occurrences.last()?.due else @last_due)
    invariant after == @accounted_after(occurrences) and occurrences.size >= @carried_times().size

    // The occurrences that have been read, and those still ahead, make up the whole schedule.
    invariant every time: Moment {
      times_read(occurrences, time) + times_ahead(next, after, time) == @times_unread(next, time)
    }

    invariant every time: Moment {
      if time >= after {
        @due_time(next, time) == @due_on_schedule(next, after, last_due, time)
      }
    }

    scheduled = next(after) else return Batch { occurrences, next_due: none }
    if scheduled <= after { fail BadSchedule { after, answer: scheduled } }

    due = @due(scheduled, last_due)
    if due > now or occurrences.size >= at_most { return Batch { occurrences, next_due: due } }

    occurrences.push(Occurrence { scheduled, due })
    after = scheduled
    last_due = due
  }
}
