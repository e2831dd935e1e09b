type Second = Int where 0 <= it < 8

test "a timeline agrees with a flag for each second, in any order of times" (
  changes: List<(Bool, Second)>,
) {
  var timeline = Timeline.new(), flags = [false; 8]
  for (is_on, now) in changes {
    timeline.set(is_on, Moment.from_seconds(now))
    for second in now..8 { flags[second] = is_on }
    expect timeline.is_on() == is_on
    for second, flag in flags { expect timeline.was_on(Moment.from_seconds(second)) == flag }
  }
}

test "only the periods that hadn't ended outlast forget_until" {
  (until, kept) = each((101, 101), (500, 101), (100, 101), (99, 99), (98, 99), (1, 1), (0, 1))
  var timeline = Timeline.new()
  for second in 1..=101 { timeline.set(second % 2 == 1, Moment.from_seconds(second)) }
  timeline.forget_until(Moment.from_seconds(until))
  expect timeline.flips == List.filled_by(102 - kept, i => Moment.from_seconds(kept + i))
}
