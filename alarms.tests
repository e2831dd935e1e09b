import json { Json }

data Saved is Json { alarms: Alarms }

fn second(n: Int) -> Moment { Moment.epoch() + n * 1s }

test "the oldest runs come first, among those whose times have come" {
  var alarms = Alarms.new()
  for (id, time) in [(3, 10), (1, 40), (2, 20), (4, 15)] { alarms.set(second(id), second(time)) }
  expect alarms.earliest() == second(10)
  expect alarms.due(second(9), 9).is_empty()
  expect alarms.due(second(20), 2).map(alarm => alarm.id) == [second(2), second(3)]
}

type Small = Int where -4 <= it <= 4

// Times that are next to each other, at the middle and at each end of the range.
fn edge(n: Small) -> Moment {
  if n < -2 { return start_of_time + (n + 4) * 1us }
  if n > 2 { return end_of_time + (n - 4) * 1us }
  Moment.epoch() + n * 1us
}

test "the tree agrees with a Map, and reads back as it was" (
  changes: List<(Small, Small?)>,
  now: Small,
  at_most: Small,
) {
  var alarms = Alarms.new(), times = Map<Moment, Moment>()
  for (id, time) in changes {
    alarms.set(edge(id), time.map(edge))
    if time is some(at) { times[edge(id)] = edge(at) } else { _ = times.swap_remove(edge(id)) }

    all = times.map((run, at) => Alarm { id: run, time: at }).sorted_by(alarm => alarm.id)
    expect alarms.due(edge(now), at_most)
      == all.filter(alarm => alarm.time <= edge(now)).first_items(max(at_most, 0))
    expect alarms.earliest() == times.values().min()
    expect alarms.get(edge(now)) == times.get(edge(now))
    expect alarms.are_all_in(times)
    expect json.decode<Saved>(json.encode(Saved { alarms })).alarms == alarms
  }

  if times.swap_remove(edge(now)) is not none { expect not alarms.are_all_in(times) }
}
