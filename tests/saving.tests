import json { Json }
import recurring { Controller, Policy }
import ./helpers { controller, minute, tick_at }
import ./schedules { every_ten }

// A controller with something in every part of its state.
fn eventful() -> Controller {
  policy = Policy { on_downtime: :wait, max_waiting: 3, max_jitter: 1.5s }
  var job = Controller.new("backup", after: minute(0), policy: policy, seed: u64.max_value())
  _ = tick_at(edit job, 45)
  job.pause(minute(46))
  job.resume(minute(55))
  job
}

// What the first release wrote for `eventful`. Every later one has to read it.
const first_format = concat([
  `{"job":"backup","seed":18446744073709551615,"policy":{"on_pause":"merge","on_overlap":"merge",`,
  `"on_downtime":"wait","grace":60,"max_jitter":1.5,"max_running":1,"max_waiting":3,`,
  `"on_full_queue":"merge","batch_size":1000},"ledger":{"read_until":"1970-01-01T00:40:00.000Z",`,
  `"waiting":[{"scheduled":"1970-01-01T00:20:00.000Z","latest":"1970-01-01T00:20:00.000Z",`,
  `"count":1},{"scheduled":"1970-01-01T00:30:00.000Z","latest":"1970-01-01T00:40:00.000Z",`,
  `"count":2}],"running":[["1970-01-01T00:10:00.000Z",{"scheduled":"1970-01-01T00:10:00.000Z",`,
  `"latest":"1970-01-01T00:10:00.000Z","count":1}]]},"last_due":"1970-01-01T00:40:00.336988Z",`,
  `"paused":{"flips":["1970-01-01T00:46:00.000Z","1970-01-01T00:55:00.000Z"]},`,
  `"busy":{"flips":["1970-01-01T00:45:00.000Z"]}}`,
])

test "a saved controller reads back, and carries on where it stopped" {
  expect eventful().save().bytes
    == first_format
      .replace(`1000}`, `1000,"max_attempts":1,"first_wait":60,"longest_wait":3600}`)
      .replace(`]]}`, `]],"deadlines":[],"retry_times":[]}`)
  var job = Controller.restore(first_format)
  expect job == eventful()
  job.abandon(minute(10))
  expect tick_at(edit job, 56) == "merge 0:50 into 0:30 (pause); start 0:20 x1"
}

test "a saved state that contradicts itself is refused" {
  (right, wrong) = each(
    (`"read_until":"1970-01-01T00:40`, `"read_until":"1970-01-01T00:39`),
    (`"latest":"1970-01-01T00:20`, `"latest":"1970-01-01T00:30`),
    (`"latest":"1970-01-01T00:10`, `"latest":"1970-01-01T00:20`),
    (`[["1970-01-01T00:10`, `[["1970-01-01T00:11`),
    (`"count":1`, `"count":2`),
    (`"count":2`, `"count":0`),
    (`T00:46`, `T00:56`),
    (`"batch_size":1000`, `"batch_size":0`),
    (`"max_jitter":1.5`, `"max_jitter":-1.5`),
    (`"grace"`, `"added_later":1,"grace"`),
  )

  expect Controller.restore(first_format.replace(right, wrong)) fails json.Error { .. }
}

test "an old save's unfinished run is a first attempt, with no time limit" {
  var job = Controller.restore(first_format)
  job.set_policy(Policy { ..job.policy, max_attempts: 2, time_limit: 1s }, minute(55))
  expect tick_at(edit job, 59) == "merge 0:50 into 0:30 (pause)"
  expect job.report_failure(minute(10), minute(59), attempt: 1) == :retry(:at(minute(60)))
}

// The run for minute 10 is waiting for a retry, 20 has a deadline, and 30 is waiting to start.
fn retrying() -> Controller {
  var job =
    controller(Policy { on_downtime: :wait, max_running: 2, max_attempts: 3, time_limit: 9m })
  _ = tick_at(edit job, 35)
  job.abandon(minute(10))
  job
}

// What the first release with retries wrote for that.
const retrying_format = concat([
  `{"job":"backup","seed":0,"policy":{"on_pause":"merge","on_overlap":"merge",`,
  `"on_downtime":"wait","grace":60,"max_jitter":0,"max_running":2,"max_waiting":1000,`,
  `"on_full_queue":"merge","batch_size":1000,"max_attempts":3,"first_wait":60,"longest_wait":3600,`,
  `"time_limit":540},"ledger":{"read_until":"1970-01-01T00:30:00.000Z",`,
  `"waiting":[{"scheduled":"1970-01-01T00:30:00.000Z","latest":"1970-01-01T00:30:00.000Z",`,
  `"count":1}],"running":[["1970-01-01T00:20:00.000Z",{"scheduled":"1970-01-01T00:20:00.000Z",`,
  `"latest":"1970-01-01T00:20:00.000Z","count":1}]],"deadlines":[{"id":"1970-01-01T00:20:00.000Z",`,
  `"time":"1970-01-01T00:44:00.000Z"}],"retrying":[["1970-01-01T00:10:00.000Z",`,
  `{"scheduled":"1970-01-01T00:10:00.000Z","latest":"1970-01-01T00:10:00.000Z","count":1,`,
  `"attempt":2}]],"retry_times":[{"id":"1970-01-01T00:10:00.000Z",`,
  `"time":"-016298-09-08T13:14:56.576512Z"}]},"last_due":"1970-01-01T00:30:00.000Z",`,
  `"paused":{"flips":[]},"busy":{"flips":[]},"lost_runs":1}`,
])

test "retries and deadlines read back" {
  expect retrying().save().bytes == retrying_format
  expect Controller.restore(retrying_format) == retrying()
}

test "saved retries and deadlines that contradict the runs are refused" {
  (right, wrong) = each(
    (`"deadlines":[{"id":"1970-01-01T00:20`, `"deadlines":[{"id":"1970-01-01T00:10`),
    (`"retry_times":[{"id":"1970-01-01T00:10`, `"retry_times":[{"id":"1970-01-01T00:20`),
    (
      `"retry_times":[`,
      `"retry_times":[{"id":"1970-01-01T00:20:00Z","time":"1970-01-01T00:50:00Z"},`,
    ),
    (`T00:20`, `T00:10`),
    (`"attempt":2`, `"attempt":1`),
    (`"count":1}],`, `"count":1,"attempt":2}],`),
    (`"time_limit":540`, `"time_limit":0`),
    (`"max_attempts":3`, `"max_attempts":0`),
  )

  expect Controller.restore(retrying_format.replace(right, wrong)) fails json.Error { .. }
}

// What the first release with `change_schedule` wrote, after a change at minute 25.
const changed_format = concat([
  `{"job":"backup","seed":0,"policy":{"on_pause":"merge","on_overlap":"merge",`,
  `"on_downtime":"merge","grace":60,"max_jitter":0,"max_running":1,"max_waiting":1000,`,
  `"on_full_queue":"merge","batch_size":1000,"max_attempts":1,"first_wait":60,`,
  `"longest_wait":3600},"ledger":{"read_until":"1970-01-01T00:25:00.000Z",`,
  `"waiting":[{"scheduled":"1970-01-01T00:10:00.000Z","latest":"1970-01-01T00:20:00.000Z",`,
  `"count":2}],"running":[],"deadlines":[],"retry_times":[]},`,
  `"last_due":"1970-01-01T00:20:00.000Z","paused":{"flips":[]},"busy":{"flips":[]}}`,
])

test "a save from after an earlier release's change of schedule carries on from that change" {
  var job = Controller.restore(changed_format)
  expect job.accounted_until() == minute(25)
  expect tick_at(edit job, 25) == "start 0:10..0:20 x2"
}

// A change at minute 25 has carried 10 and 20 over.
const carrying_format = concat([
  `{"job":"backup","seed":0,"policy":{},"ledger":{"read_until":"1970-01-01T00:00:00.000Z",`,
  `"waiting":[],"running":[]},"last_due":"1970-01-01T00:00:00.000Z","paused":{"flips":[]},`,
  `"busy":{"flips":[]},"handover":{"time":"1970-01-01T00:25:00.000Z",`,
  `"carried":["1970-01-01T00:10:00.000Z","1970-01-01T00:20:00.000Z"]}}`,
])

test "the occurrences that a change carried over read back" {
  var job = controller()
  job.change_schedule(minute(25), from: every_ten)
  expect Controller.restore(carrying_format) == job
}

test "carried occurrences that are out of order, read already or after the change are refused" {
  (right, wrong) = each(
    (`T00:20`, `T00:10`),
    (`"read_until":"1970-01-01T00:00`, `"read_until":"1970-01-01T00:10`),
    (`T00:25`, `T00:19`),
  )

  expect Controller.restore(carrying_format.replace(right, wrong)) fails json.Error { .. }
}

test "a save that was cut short is refused" {
  for size in 0..first_format.size {
    expect Controller.restore(first_format[..size]) fails json.Error { .. }
  }
}

data Farm is Json { wheat: Int, harvest: Controller }

test "a controller can be saved inside the user's own state" {
  farm = Farm { wheat: 3, harvest: eventful() }
  expect json.decode<Farm>(json.encode(farm)) == farm
}

test "the saved form doesn't grow with use" {
  var job = controller()
  for n in 1..=500 {
    _ = tick_at(edit job, 10 * n)
    job.pause(minute(10 * n + 1))
    job.finish(minute(10 * n), minute(10 * n + 2))
    job.resume(minute(10 * n + 3))
  }

  expect job.save().size < 600
}

test "the ends of time can be saved" {
  after = each(Moment.from_seconds(-576_460_752_303), Moment.from_seconds(576_460_752_303))
  job = Controller.new("\"é\n", after: after, policy: Policy {
    grace: Duration.from_ms(Int.max_value()),
  })

  expect Controller.restore(job.save()) == job
}
