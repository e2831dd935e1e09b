// Keeps a time for each of some runs, and finds the oldest runs whose times have come.
//
// Any number of runs may be unfinished, and a tick mustn't look at them all. A queue that's sorted
// by time wouldn't do, since runs are dealt with in the order of their ids, and the clock may step
// back. So there's a tree that's sorted by id, in which each branch knows its earliest time.

part proofs/indexing

pub data Alarm { id: Moment, time: Moment }

pub type Alarms { tree: Tree }
  claim is_valid(@tree, all_ids)

pub Alarms is Equal

// Only the list of alarms is saved, and the tree is built again from that.
pub Alarms is StandIn {
  fn stand_in(self) -> List<Alarm> {
    claim lists(result, @tree)

    @due(end_of_time, Int.max_value())
  }

  fn from_stand_in(take list: List<Alarm>) -> Alarms? {
    claim every saved: Alarms {
      if lists(list, saved.tree) { result == saved }
    } by {
      if result is some(built) { same_tree(built.tree, saved.tree, all_ids) }
    }

    var alarms = Alarms.new()
    for done, alarm in list {
      invariant every id: Moment {
        if alarms.time_of(id) is some(time) { list[..done].has(Alarm { id, time }) }
      }

      invariant every earlier in list[..done] { alarms.time_of(earlier.id) is not none }

      alarms.set(alarm.id, alarm.time)
    }

    alarms
  }
}

// A fork halves its span of ids, so no path is longer than a Moment has bits.
type Tree = empty | leaf(Alarm) | fork(earliest: Moment, older: Tree, newer: Tree)

data Span { first: Moment, last: Moment }

// Arithmetic on a Moment stops at the ends of its range.
pub const start_of_time = Moment.epoch() - Duration.from_ms(Int.max_value())
const end_of_time = Moment.epoch() + Duration.from_ms(Int.max_value())
const all_ids = Span { first: start_of_time, last: end_of_time }

pub spec fn Alarms.time_of(self, id: Moment) -> Moment? { time_in(@tree, id) }

pub fn Alarms.new() -> Alarms {
  claim every id: Moment { result.time_of(id) is none }

  Alarms { tree: :empty }
}

// Sets the time of the run `id`, or clears it if that's none.
pub fn Alarms.set(edit self, id: Moment, time: Moment?) {
  claim every other: Moment {
    @time_of(other) == if other == id { time } else { (old self).time_of(other) }
  }

  if time is none and @tree is :empty { return }
  @tree = with_time(replace(edit @tree, :empty), all_ids, id, time)
}

pub fn Alarms.get(self, id: Moment) -> Moment? {
  claim result == @time_of(id)

  alarm = try @tip_at(id).0
  if alarm.id == id { alarm.time } else { none }
}

pub fn Alarms.earliest(self) -> Moment? {
  claim every id: Moment {
    if @time_of(id) is some(time) { result is some(earliest) and earliest <= time }
  }

  claim if result is not none {
    any id: Moment { @time_of(id) == result }
  }

  proof has_earliest(@tree, all_ids)
  @tree.earliest()
}

// The alarms of the oldest runs whose times are no later than `now`, oldest first.
pub fn Alarms.due(self, now: Moment, at_most: Int) -> List<Alarm> {
  claim result.size <= max(at_most, 0) and is_ascending(result)
  claim every alarm in result { @time_of(alarm.id) == alarm.time and alarm.time <= now }
  claim every id: Moment {
    if @time_of(id) is some(time) and time <= now and not result.has(Alarm { id, time }) {
      result.size >= at_most and every older in result { older.id < id }
    }
  }

  var found = List<Alarm>()
  @tree.collect_due(now, at_most, edit found)
  proof finds_due(@tree, all_ids, now)
  found
}

// Whether each alarm belongs to one of these runs.
pub fn Alarms.are_all_in<T>(self, runs: Map<Moment, T>) -> Bool {
  claim result == every id: Moment {
    if @time_of(id) is not none { runs.has(id) }
  }

  var from = start_of_time
  loop {
    decreases (end_of_time - from).micros()
    invariant every id: Moment {
      if id < from and @time_of(id) is not none { runs.has(id) }
    }

    (found, span) = @tip_at(from)
    if found is some(alarm) and not runs.has(alarm.id) { return false }
    if span.last == end_of_time { return true }
    from = span.last + 1us
  }
}

// Follows the forks towards `id`, and returns the span where they end and the alarm that's in it.
// A saved ledger is checked with this as it's read, and such a check mustn't recurse.
fn Alarms.tip_at(self, id: Moment) -> (Alarm?, Span) {
  claim result.1.has(id)
  claim if result.0 is some(alarm) { @time_of(alarm.id) == alarm.time }
  claim every other: Moment {
    if result.1.has(other) and @time_of(other) is not none { result.0?.id == other }
  }

  var branch: read Tree = @tree
  var span = all_ids
  while branch is :fork(_, older, newer) {
    decreases (span.last - span.first).micros()
    invariant span.has(id) and is_valid(branch, span)
    invariant every other: Moment {
      if span.has(other) { time_in(branch, other) == @time_of(other) }
    }

    proof joins(older, newer, span)
    if id <= span.middle() {
      branch = older
      span = span.older()
    } else {
      branch = newer
      span = span.newer()
    }
  }

  (if branch is :leaf(alarm) { alarm } else { none }, span)
}

fn Tree.earliest(self) -> Moment? {
  match self {
    :empty => none
    :leaf(alarm) => alarm.time
    :fork(earliest, _, _) => earliest
  }
}

fn Tree.collect_due(self, now: Moment, at_most: Int, edit found: List<Alarm>) {
  claim found == old found + due_in(self, now).first_items(max(at_most - old found.size, 0))

  if found.size >= at_most { return }
  match self {
    :empty => {}
    :leaf(alarm) => if alarm.time <= now { found.push(alarm) }
    :fork(earliest, older, newer) => if earliest <= now {
      older.collect_due(now, at_most, edit found)
      newer.collect_due(now, at_most, edit found)
    }
  }
}

// Sets or clears the time of `id`, which is in the span that the tree covers.
fn with_time(take tree: Tree, span: Span, id: Moment, time: Moment?) -> Tree {
  proved require span.has(id) and is_valid(tree, span)
  decreases (span.last - span.first).micros()
  claim is_valid(result, span)
  claim every other: Moment {
    time_in(result, other) == if other == id { time } else { time_in(old tree, other) }
  }

  if span.first >= span.last {
    return if time is some(at) { :leaf(Alarm { id, time: at }) } else { :empty }
  }

  var (older, newer) = split(tree, span)
  if id <= span.middle() {
    older = with_time(older, span.older(), id, time)
  } else {
    newer = with_time(newer, span.newer(), id, time)
  }

  proof joins(older, newer, span)
  join(older, newer)
}

fn split(take tree: Tree, span: Span) -> (Tree, Tree) {
  match take tree {
    :empty => (:empty, :empty)
    :leaf(alarm) if alarm.id <= span.middle() => (:leaf(alarm), :empty)
    :leaf(alarm) => (:empty, :leaf(alarm))
    :fork(_, older, newer) => (older, newer)
  }
}

// A lone leaf needs no forks above it.
fn join(take older: Tree, take newer: Tree) -> Tree {
  if older is :empty and newer is not :fork(_, _, _) { return newer }
  if newer is :empty and older is not :fork(_, _, _) { return older }
  earliest = sooner(older.earliest(), newer.earliest()) else return :empty
  :fork(earliest, older, newer)
}

pub fn sooner(a: Moment?, b: Moment?) -> Moment? {
  if a is some(x) and b is some(y) { min(x, y) } else { a else b }
}

fn Span.middle(self) -> Moment { @first + (@last - @first) / 2 }
fn Span.older(self) -> Span { Span { first: @first, last: @middle() } }
fn Span.newer(self) -> Span { Span { first: @middle() + 1us, last: @last } }

pub spec fn is_ascending(alarms: [Alarm]) -> Bool {
  every i, alarm in alarms {
    every j in 0..i { alarms[j].id < alarm.id }
  }
}
