// Finds the occurrences that no tick has read, and when they are due. It changes nothing.

part of recurring

type Occurrence { scheduled: Moment, due: Moment }

// The occurrences that one tick enters, and when the one after them is due.
type Batch { occurrences: List<Occurrence>, next_due: Moment? }

fn Controller.carried_count(self) -> Size { @handover?.carried.size else 0 }

fn Controller.carried_at(self, index: Int) -> Moment? {
  claim result == @carried_times().get(index)

  (try @handover).carried.get(index)
}

// Every call of the user's schedule is made here, since one that doesn't move forward would give an
// occurrence twice.
inline fn ask_schedule<E>(next: fn(Moment) -> Moment? fails E, after: Moment) -> Moment?
    fails BadSchedule | E {
  scheduled = try next(after)
  if scheduled <= after { fail BadSchedule { after, answer: scheduled } }
  scheduled
}

// The schedule's unread occurrences up to `now`. It stops once it has more than `limit`.
fn Controller.occurrences_to_carry<E>(
  self,
  now: Moment,
  limit: Int,
  next: fn(Moment) -> Moment? fails E,
) -> List<Moment> fails BadSchedule | E {
  claim if fails BadSchedule(bad) { next(bad.after) == bad.answer and bad.answer <= bad.after }
  claim if succeeds {
    every i in 1..result.size { result[i - 1] < result[i] }
  }

  claim if succeeds {
    every scheduled in result { @accounted_until() < scheduled <= now }
  }

  claim if succeeds and result.size > 0 { next(@accounted_until()) == result[0] }
  claim if succeeds {
    (result.size > limit) == (count_ahead(next, @accounted_until(), now) > limit)
  }

  claim if succeeds and result.size <= limit {
    every time: Moment {
      result.count_of(time)
        == if time <= now { times_ahead(next, @accounted_until(), time) } else { 0 }
    }
  }

  claim if succeeds {
    every time: Moment {
      if time <= @accounted_until() or result.has(time) {
        @due_among(@carried_times() + result, time) == @due_time(next, time)
      }
    }
  }

  var found = List<Moment>(), after = @accounted_until()
  while found.size <= limit {
    decreases limit - found.size + 1
    invariant after == (found.last() else @accounted_until()) and after >= @accounted_until()
    invariant every earlier in found { @accounted_until() < earlier <= min(after, now) }
    invariant found.size + count_ahead(next, after, now)
      == count_ahead(next, @accounted_until(), now)
    invariant every time: Moment {
      found.count_of(time) + times_ahead(next, after, time)
        == times_ahead(next, @accounted_until(), time)
    }

    invariant every time: Moment {
      @due_on_schedule(next, after, @due_among(@carried_times() + found, time), time)
        == @due_time(next, time)
    }

    scheduled = ask_schedule(next, after) else break
    if scheduled > now { break }
    found.push(scheduled)
    after = scheduled
  }

  found
}

// When an occurrence is due, if the one before it is due at `last_due`. Jitter may be longer than
// the gap between occurrences, but never puts them out of order.
inline fn Controller.due(self, scheduled: Moment, last_due: Moment) -> Moment {
  max(scheduled + @jitter(scheduled), last_due)
}

// The first `at_most` unread occurrences that are due: those carried over, and then the schedule's.
fn Controller.read_batch<E>(
  self,
  now: Moment,
  at_most: Int,
  next: fn(Moment) -> Moment? fails E,
) -> Batch fails BadSchedule | E {
  claim if fails BadSchedule(bad) { next(bad.after) == bad.answer and bad.answer <= bad.after }
  claim if succeeds { result.occurrences.size <= max(at_most, 0) }
  claim if succeeds and result.next_due is some(due) and due <= now {
    result.occurrences.size >= at_most
  }

  claim if succeeds { are_in_order(result.occurrences, @read_until()) }
  claim if succeeds and result.occurrences.size > 0 {
    end_of(result.occurrences, @read_until()) > @read_until()
  }

  claim if succeeds {
    end_of(result.occurrences, @read_until()) <= max(now, @read_until())
  }

  claim if succeeds {
    every scheduled in @carried_after(result.occurrences.size) {
      scheduled > end_of(result.occurrences, @read_until())
    }
  }

  claim if succeeds {
    every time: Moment {
      times_read(result.occurrences, time)
          + @carried_after(result.occurrences.size).count_of(time)
          + times_ahead(next, @accounted_after(result.occurrences), time)
        == @times_unread(next, time)
    }
  }

  claim if succeeds and result.occurrences.size >= @carried_times().size {
    if @next_after(result.occurrences, next) is some(scheduled) {
      scheduled > @accounted_after(result.occurrences)
    }
  }

  claim if succeeds {
    result.next_due == @next_after(result.occurrences, next).map(scheduled => {
      max(scheduled + @jitter(scheduled), result.occurrences.last()?.due else @last_due)
    })
  }

  claim if succeeds {
    every occurrence in result.occurrences {
      occurrence.scheduled + @jitter(occurrence.scheduled) <= occurrence.due <= now
    }
  }

  // This is kept apart, since a claim that calls `next` is of no use if `next` has side effects.
  claim if succeeds {
    every occurrence in result.occurrences {
      occurrence.due == @due_time(next, occurrence.scheduled)
    }
  }

  var occurrences = List<Occurrence>(), last_due = @last_due, after = @accounted_until()
  loop {
    decreases at_most - occurrences.size
    invariant last_due == (occurrences.last()?.due else @last_due)
    invariant after == @accounted_after(occurrences)
    invariant every later in @carried_after(occurrences.size) {
      later > end_of(occurrences, @read_until())
    }

    // Each unread occurrence is in the batch, is still carried, or is still ahead in the schedule.
    invariant every time: Moment {
      times_read(occurrences, time)
          + @carried_after(occurrences.size).count_of(time)
          + times_ahead(next, after, time)
        == @times_unread(next, time)
    }

    // `last_due` has all the delay that the batch so far puts on later occurrences.
    invariant every time: Moment {
      if occurrences.size <= @carried_times().size and time >= end_of(occurrences, @read_until()) {
        @due_among(@carried_times()[..occurrences.size], time) == last_due
      }
    }

    invariant every time: Moment {
      if occurrences.size >= @carried_times().size and time >= after {
        @due_time(next, time) == @due_on_schedule(next, after, last_due, time)
      }
    }

    unread = @carried_at(occurrences.size) else ask_schedule(next, after)
    scheduled = unread else return Batch { occurrences, next_due: none }
    proof if occurrences.size < @carried_times().size {
      later_times_delay_nothing(self, @carried_times(), occurrences.size + 1, scheduled)
    }

    due = @due(scheduled, last_due)
    if due > now or occurrences.size >= at_most { return Batch { occurrences, next_due: due } }

    occurrences.push(Occurrence { scheduled, due })
    after = max(after, scheduled)  // A carried occurrence is from before the present schedule.
    last_due = due
  }
}
