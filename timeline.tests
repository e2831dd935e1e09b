type Second = Int where 0 <= it < 8

test "a timeline agrees with a flag for each second, in any order of times" (
  changes: List<(Bool, Second)>,
) {
  var timeline = Timeline.new(), flags = [false; 8]
  for (is_on, now) in changes {
    timeline.set(is_on, Moment.from_seconds(now))
    for second in now..8 { flags[second] = is_on }
    expect timeline.is_on() == is_on
    for second, flag in flags { expect timeline.was_on(Moment.from_seconds(second)) == flag }
  }
}

test "only the current period outlasts forget_past" {
  var timeline = Timeline.new()
  for second in 1..=101 { timeline.set(second % 2 == 1, Moment.from_seconds(second)) }
  timeline.forget_past()
  expect timeline.flips == [Moment.from_seconds(101)]
}
