// Shows that the tree in alarms.stet gives the answers that a search of all its leaves would.

part of alarms

spec fn Span.has(self, id: Moment) -> Bool { @first <= id <= @last }

spec fn is_valid(tree: Tree, span: Span) -> Bool {
  match tree {
    :empty => true
    :leaf(alarm) => span.has(alarm.id)
    :fork(_, older, newer) => span.first < span.last
      and is_valid(older, span.older())
      and is_valid(newer, span.newer())
      and tree == join(older, newer)
  }
}

spec fn time_in(tree: Tree, id: Moment) -> Moment? {
  match tree {
    :empty => none
    :leaf(alarm) => if alarm.id == id { alarm.time } else { none }
    :fork(_, older, newer) => time_in(older, id) else time_in(newer, id)
  }
}

spec fn due_in(tree: Tree, now: Moment) -> [Alarm] {
  match tree {
    :empty => []
    :leaf(alarm) => if alarm.time <= now { [alarm] } else { [] }
    :fork(earliest, older, newer) => if earliest <= now {
      due_in(older, now) + due_in(newer, now)
    } else {
      []
    }
  }
}

spec fn lists(alarms: [Alarm], tree: Tree) -> Bool {
  every alarm in alarms { time_in(tree, alarm.id) == alarm.time } and every id: Moment {
    if time_in(tree, id) is some(time) { alarms.has(Alarm { id, time }) }
  }
}

proof fn keeps_to_span(tree: Tree, span: Span) {
  claim every id: Moment {
    if is_valid(tree, span) and not span.has(id) { time_in(tree, id) is none }
  }

  if tree is :fork(_, older, newer) {
    keeps_to_span(older, span.older())
    keeps_to_span(newer, span.newer())
  }
}

spec fn are_halves(older: Tree, newer: Tree, tree: Tree, span: Span) -> Bool {
  is_valid(older, span.older())
    and is_valid(newer, span.newer())
    and tree == join(older, newer)
    and every id: Moment {
      time_in(older, id) == (if id <= span.middle() { time_in(tree, id) } else { none })
        and time_in(newer, id) == (if id <= span.middle() { none } else { time_in(tree, id) })
    }
}

proof fn joins(older: Tree, newer: Tree, span: Span) {
  require span.first < span.last, is_valid(older, span.older()), is_valid(newer, span.newer())
  claim is_valid(join(older, newer), span) and are_halves(older, newer, join(older, newer), span)

  keeps_to_span(older, span.older())
  keeps_to_span(newer, span.newer())
}

proof fn splits(tree: Tree, span: Span) {
  require span.first < span.last, is_valid(tree, span)
  claim are_halves(split(tree, span).0, split(tree, span).1, tree, span)

  joins(split(tree, span).0, split(tree, span).1, span)
}

// The same alarms always make the same tree, so a restored one equals the one that was saved.
proof fn same_tree(a: Tree, b: Tree, span: Span) {
  require span.first <= span.last, is_valid(a, span), is_valid(b, span)
  require every id: Moment { time_in(a, id) == time_in(b, id) }
  decreases (span.last - span.first).micros()
  claim a == b

  if span.first < span.last {
    splits(a, span)
    splits(b, span)
    same_tree(split(a, span).0, split(b, span).0, span.older())
    same_tree(split(a, span).1, split(b, span).1, span.newer())
  }
}

proof fn has_earliest(tree: Tree, span: Span) {
  require is_valid(tree, span)
  claim every id: Moment {
    if time_in(tree, id) is some(time) { tree.earliest() is some(earliest) and earliest <= time }
  }

  claim if tree is not :empty {
    any id: Moment { time_in(tree, id) == tree.earliest() }
  }

  if tree is :fork(_, older, newer) {
    joins(older, newer, span)
    has_earliest(older, span.older())
    has_earliest(newer, span.newer())
  }
}

proof fn finds_due(tree: Tree, span: Span, now: Moment) {
  require is_valid(tree, span)

  spec due = due_in(tree, now)
  claim is_ascending(due)
  claim every alarm in due { time_in(tree, alarm.id) == alarm.time and alarm.time <= now }
  claim every id: Moment {
    if time_in(tree, id) is some(time) and time <= now { due.has(Alarm { id, time }) }
  }

  if tree is :fork(_, older, newer) {
    joins(older, newer, span)
    has_earliest(tree, span)
    finds_due(older, span.older(), now)
    finds_due(newer, span.newer(), now)
  }
}
