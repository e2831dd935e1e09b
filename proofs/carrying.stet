// Facts about when the occurrences that a change of schedule carries over are due.

part of recurring

proof fn later_times_delay_nothing(job: Controller, times: [Moment], count: Int, time: Moment) {
  require 0 <= count <= times.size, every i in count..times.size { times[i] > time }
  claim job.due_among(times, time) == job.due_among(times[..count], time)

  if count < times.size {
    later_times_delay_nothing(job, times[..times.size - 1], count, time)
  }
}

proof fn handover_delays_nothing(before: Controller, after: Controller, times: [Moment]) {
  require identical(after, Controller { ..before, handover: after.handover })
  claim every time: Moment {
    after.due_among(times, time) == before.due_among(times, time)
  }

  if times.size > 0 {
    handover_delays_nothing(before, after, times[..times.size - 1])
  }
}

pub proof fn nothing_is_carried_before(job: Controller, first: Moment) {
  require job.carried_times().first() == first
  claim job.times_carried(first) == 1
  claim every time: Moment {
    if time < first { job.times_carried(time) == 0 }
  }

  claim job.carried_due(first) == max(first + job.jitter(first), job.last_due())

  later_times_delay_nothing(job, job.carried_times(), 1, first)
}
